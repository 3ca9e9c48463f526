// How a plate may change. State.rules holds every change to these. They call none of the code that
// makes the changes, so that one slip can't be in both.
import server/private_rows
import ../share/inscription { Field, original_fields }
import ./plate { Line, Plate, Spellers }
import ./sealing { Envelope, Envelopes }

pub fn begins_blank(plate: Plate) -> Bool {
  plate.stage == :open and plate.fields.all(field => plate.line(field) == :blank)
}

// Whether the original lines are still there, and each line that's new is blank and has a number
// that the plate has never given out. A field has its label and kind in it, so those can't change.
pub fn adds_only_new_lines(was: Plate?, now: Plate) -> Bool {
  (earlier, numbers_used) = (was?.fields else original_fields, was?.extras_added else 0)
  now.extras_added >= numbers_used
    and earlier.all(field => field is :extra(_) or now.fields.has(field))
    and now.fields.all(field => {
      earlier.has(field)
        or (field is :extra(extra)
          and numbers_used < extra.number <= now.extras_added
          and now.line(field) == :blank)
    })
}

pub fn is_speller(plate: Plate, user_id: Str) -> Bool {
  user_id == plate.spellers.first or user_id == plate.spellers.second
}

// Tests each person who spells the plate now, and didn't before.
pub fn all_newcomers(was: Plate?, now: Plate?, holds: fn(Str) -> Bool) -> Bool {
  Spellers { first, second } = now?.spellers else return true
  (was is some(earlier) and is_speller(earlier, first) or holds(first))
    and (was is some(earlier) and is_speller(earlier, second) or holds(second))
}

// Whether the only changes are those that a relative may make.
pub fn is_relatives_change(was: Plate, now: Plate, user_id: Str) -> Bool {
  is_speller(was, user_id) and now == Plate { ..was, lines: now.lines, revision: now.revision }
}

pub fn revision_shows_changes(was: Plate, now: Plate) -> Bool {
  now.revision > was.revision or (now.revision == was.revision and is_same_inscription(was, now))
}

fn is_same_inscription(was: Plate, now: Plate) -> Bool {
  has_same_lines(was, now)
    and now.occasion == was.occasion
    and now.date_style == was.date_style
    and now.spellers == was.spellers
}

pub fn has_same_lines(was: Plate, now: Plate) -> Bool {
  now.fields == was.fields and now.fields.all(field => now.line(field) == was.line(field))
}

// An inscription can't change in the change that locks it either.
pub fn stays_as_locked(was: Plate, now: Plate) -> Bool {
  (was.stage == :open and now.stage == :open) or is_same_inscription(was, now)
}

pub fn moves_in_order(was: Plate, now: Plate) -> Bool {
  match (was.stage, now.stage) {
    (:open, :locked) => now.fields.all(field => now.line(field) is :agreed(_))
    (:locked, :fired) | (:open, :canceled) | (:locked, :canceled) => true
    else => now.stage == was.stage
  }
}

// Whether each new envelope is the user's own, for a line of an open plate that they have to
// answer.
pub fn seals_own_answers(plate: Plate?, was: Envelopes, now: Envelopes, user_id: Str) -> Bool {
  now.by_field.all((field, envelope) => {
    if was.get(field) == now.get(field) { return true }
    asked = plate else return false
    envelope.owner == user_id
      and is_speller(asked, user_id)
      and asked.stage == :open
      and asked.fields.has(field)
      and asked.line(field) is not :agreed(_)
  })
}

// Whether each answer that's gone was taken back by its author, was compared, or had to go because
// of what a painter did to the plate.
pub fn discards_fairly(
  saved: Plate?,
  edited: Plate?,
  sealed: Envelopes,
  left: Envelopes,
  user_id: Str,
) -> Bool {
  (some(was), some(now)) = (saved, edited) else return true
  sealed.by_field.all((field, envelope) => {
    author_id = envelope.owner
    if left.get(field) == sealed.get(field) or not is_speller(was, author_id) { return true }
    line = now.line(field)
    author_id == user_id
      or (line != was.line(field) and has_others_answer(was, line, sealed.get(field), user_id))
      or not may_outlast(was, now, field, author_id)
  })
}

pub fn leaves_no_stale_answer(was: Plate, now: Plate, left: Envelopes) -> Bool {
  left.by_field.all((field, envelope) => may_outlast(was, now, field, envelope.owner))
}

// Canceling a plate ends every sealed answer, and removing a line ends its own. Replacing a
// relative ends all but the first entry of the one who stays, since any later answer was typed
// after seeing the leaver's.
fn may_outlast(was: Plate, now: Plate, field: Field, author_id: Str) -> Bool {
  if was.fields.has(field) and not now.fields.has(field) { return false }
  if now.stage == :canceled and was.stage != :canceled { return false }
  now.spellers == was.spellers
    or (begins_blank(was) and is_speller(was, author_id) and is_speller(now, author_id))
}

// Whether each line that has changed was compared by one relative with the other's sealed answer,
// which is then used up, or else was reopened. A new line is left to `adds_only_new_lines`.
pub fn lines_come_from_both(
  was: Plate,
  now: Plate,
  sealed: Envelopes,
  left: Envelopes,
  user_id: Str,
) -> Bool {
  now.fields.all(field => {
    (old_line, line) = (was.line(field), now.line(field))
    line == old_line
      or not was.fields.has(field)
      or (old_line is :agreed(text)
        and line is :reopened(doubt)
        and doubt.text == text
        and doubt.by_id == user_id)
      or (old_line is not :agreed(_)
        and left.get(field) is none
        and has_others_answer(was, line, sealed.get(field), user_id))
  })
}

fn has_others_answer(plate: Plate, line: Line, sealed: Envelope?, user_id: Str) -> Bool {
  (first, second) = match line {
    :agreed(text) => (text, text)
    :disputed(dispute) if dispute.first != dispute.second => (dispute.first, dispute.second)
    else => return false
  }

  (user_id == plate.spellers.first and holds_answer(sealed, plate.spellers.second, second))
    or (user_id == plate.spellers.second and holds_answer(sealed, plate.spellers.first, first))
}

fn holds_answer(envelope: Envelope?, author_id: Str, text: Str) -> Bool {
  envelope?.read(private_rows.read_as(author_id)) == text
}
