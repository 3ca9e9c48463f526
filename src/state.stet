// What the server saves, and the rules that it follows. Rows are held in memory, and each change is
// synced to a log on disk before the reply is sent.
import server/members
import server/saved_state
import server/store
import ../share/inscription { Field }
import ./events { Event }
import ./plate { Plate }
import ./roles { Role }
import ./rules
import ./sealing { Envelopes }

// A form shows the message that follows each `where`.
pub type UserName = Text
  where not it.is_blank() and it.char_count() <= 100, "Enter a name of up to 100 characters."

pub data PlateIndexes { speller: store.Index<Text> }

pub PlateIndexes is store.Indexes<Text, Plate> {
  fn add_keys(edit self, _id: Text, plate: Plate) {
    @speller.add(plate.spellers.first)
    @speller.add(plate.spellers.second)
  }
}

pub type State {
  // By user id. Show these to others, and not email addresses.
  pub names: store.Table<Text, UserName> = store.Table(),
  // By id.
  pub plates: store.Table<Text, Plate, store.InMemory, PlateIndexes> = store.Table(),
  // The sealed answers, by plate id.
  pub envelopes: store.Table<Text, Envelopes> = store.Table(),
  // By plate id, and then in the order that they happened.
  pub history: store.Table<(Text, Text), Event> = store.Table(),
}

pub State is store.Tables

pub fn State.envelopes_of(self, id: Str) -> Envelopes {
  // The rules and the code both call this, so only this claim would notice a mistake in it.
  claim match @envelopes.row(id) {
    some(saved) => result == saved
    none => every field: Field { result.get(field) is none }
  }

  @envelopes.get(id) else Envelopes {}
}

pub const database = saved_state.Database<State>.new()

// Users sign in with an email address that they've shown is theirs. Their session is in a cookie.
pub const store_options: saved_state.Options = saved_state.Options {
  members: members.Options {
    token_transport: :cookie,
    names: :confirmed_emails,
    // So that an admin who leaves can be removed by another. Any admin can then demote or disable
    // the rest, so say that in your README.
    top_role: Role.admin.rank(),
  },
}

pub State is saved_state.Stored {
  keeps_members = true
  keeps_jobs = true
  staff_role = Role.painter.rank()  // The lowest rank for an export that takes `Staff`.

  // This runs after every change, whichever mutation or job made it. If a rule is broken, nothing
  // is saved. state.tests breaks each one on purpose.
  //
  // A proved rule takes three steps:
  // 1. Work out whether it holds, from just the rows that changed.
  // 2. `keeps_rule` names it, and refuses a change that breaks it as the server runs.
  // 3. `proved require` has the prover show that no mutation or job can break it. That line never
  //    runs, so it can't make the call in step 2, and is given its `kept_…` result.
  //
  // A helper could take the last two steps, but a failed proof would then point at the helper and
  // not at a rule, and `stet review` would no longer see the rules. The first rule has no proof, so
  // it only calls `guard_rule`.
  fn rules(before: State, after: State, edit tx: saved_state.Tx) {
    State { names, plates, envelopes, history } = after
    is_painter = tx.role >= Role.painter.rank()

    only_own_name = names.all_changes(before.names, (member_id, _, _) => member_id == tx.user_id)
    tx.guard_rule("only a painter can set someone else's name", only_own_name or is_painter)

    by_right_person = plates.all_changes(before.plates, (_, was, now) => match (was, now) {
      (none, some(added)) => is_painter and rules.begins_blank(added)
      (some(old_plate), some(edited)) => old_plate == edited
        or (is_painter and not rules.is_speller(old_plate, tx.user_id))
        or rules.is_relatives_change(old_plate, edited, tx.user_id)
      (_, none) => was is none
    })

    kept_by_right_person =
      tx.keeps_rule("only a painter starts a plate or manages it", by_right_person)
    proved require kept_by_right_person

    only_relatives = plates.all_changes(before.plates, (_, was, now) => {
      rules.all_newcomers(was, now, id => {
        tx.members.get(id) is some(member) and member.role < Role.painter.rank()
      })
    })

    kept_only_relatives = tx.keeps_rule("a painter isn't asked to spell", only_relatives)
    proved require kept_only_relatives

    own_answers = envelopes.all_changes(before.envelopes, (id, _, _) => {
      (was, now) = (before.envelopes_of(id), after.envelopes_of(id))
      rules.seals_own_answers(before.plates.get(id), was, now, tx.user_id)
    })

    kept_own_answers = tx.keeps_rule("nobody answers in another's name", own_answers)
    proved require kept_own_answers

    from_both = all_edits(before, after, (id, was, now) => {
      (sealed, left) = (before.envelopes_of(id), after.envelopes_of(id))
      now.spellers != was.spellers or rules.lines_come_from_both(was, now, sealed, left, tx.user_id)
    })

    kept_from_both =
      tx.keeps_rule("a line is only settled by a new answer from each relative", from_both)
    proved require kept_from_both

    // That rule leaves a change of relatives to this one.
    starts_over = all_edits(
      before,
      after,
      (_, was, now) => now.spellers == was.spellers
        or (rules.begins_blank(now) and now.fields == was.fields),
    )
    kept_starts_over = tx.keeps_rule("every line is blank when a newcomer takes over", starts_over)
    proved require kept_starts_over

    answers_last = envelopes.all_changes(before.envelopes, (id, _, _) => {
      (sealed, left) = (before.envelopes_of(id), after.envelopes_of(id))
      rules.discards_fairly(before.plates.get(id), plates.get(id), sealed, left, tx.user_id)
    })

    kept_answers_last = tx.keeps_rule("nobody discards another's answer at will", answers_last)
    proved require kept_answers_last

    none_outlast = all_edits(
      before,
      after,
      (id, was, now) => rules.leaves_no_stale_answer(was, now, after.envelopes_of(id)),
    )
    kept_none_outlast =
      tx.keeps_rule("a sealed answer doesn't outlast what it was for", none_outlast)
    proved require kept_none_outlast

    changes_show = all_edits(before, after, (_, was, now) => rules.revision_shows_changes(was, now))
    kept_changes_show =
      tx.keeps_rule("every change to an inscription raises its revision", changes_show)
    proved require kept_changes_show

    in_order = all_edits(before, after, (_, was, now) => rules.moves_in_order(was, now))
    kept_in_order = tx.keeps_rule("a plate is agreed, then locked, then fired", in_order)
    proved require kept_in_order

    stays_locked = all_edits(before, after, (_, was, now) => rules.stays_as_locked(was, now))
    kept_stays_locked = tx.keeps_rule("a locked inscription never changes", stays_locked)
    proved require kept_stays_locked

    // What was typed for a birth doesn't answer a wedding's questions.
    same_questions = all_edits(before, after, (_, was, now) => now.occasion == was.occasion)
    kept_same_questions = tx.keeps_rule("a plate keeps its occasion", same_questions)
    proved require kept_same_questions

    new_lines = plates.all_changes(before.plates, (_, was, now) => {
      now is not some(edited) or rules.adds_only_new_lines(was, edited)
    })

    kept_new_lines = tx.keeps_rule("the original lines stay, and an added one is new", new_lines)
    proved require kept_new_lines

    only_added = history.all_old_rows(before.history, _ => false)
    kept_only_added = tx.keeps_rule("the history is only ever added to", only_added)
    proved require kept_only_added
  }
}

// Tests each plate that a change has edited, as it was and as it is now.
fn all_edits(before: State, after: State, holds: fn(Str, Plate, Plate) -> Bool) -> Bool {
  after.plates.all_changes(before.plates, (id, was, now) => {
    if was is some(old_plate) and now is some(new_plate) {
      holds(id, old_plate, new_plate)
    } else {
      true
    }
  })
}
