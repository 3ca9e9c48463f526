// What `spelling.send` has to do, for its claims. Like rules.stet, this calls none of the code that
// does it, apart from `answers.problem` and `history.person`, which have claims of their own.
import unicode
import server/backend { Tx }
import server/private_rows
import ../share/inscription { Field }
import ./answers
import ./events { Event }
import ./history
import ./notices { News }
import ./plate { Plate }
import ./rules
import ./sealing { Envelopes }
import ./state { State }

// Whether a relative of the plate, who has seen it as it is, gives a fit answer for each line that
// waits for them, and for no other.
pub spec fn is_valid(db: State, tx: Tx, id: Text, revision: Int, typed: Map<Field, Text>) -> Bool {
  plate = db.plates.row(id) else return false
  rules.is_speller(plate, tx.user_id)
    and plate.revision == revision
    and is_their_turn(plate, db.envelopes_of(id), tx.user_id, typed)
    and plate.fields.all(field => {
      typed.get(field) is not some(answer)
        or answers.problem(plate.occasion, field, answer, tx.now) is none
    })
}

// Whether the plate is open and some lines wait for this relative, and they've typed just those.
spec fn is_their_turn(
  plate: Plate,
  sealed: Envelopes,
  user_id: Str,
  typed: Map<Field, Text>,
) -> Bool {
  plate.stage == :open
    and plate.fields.any(field => typed.has(field))
    and typed.all((field, _) => plate.fields.has(field))
    and plate.fields.all(field => {
      typed.has(field)
        == (plate.line(field) is not :agreed(_) and sealed.get(field)?.owner != user_id)
    })
}

// Whether what's sealed, agreed or disputed is what they typed, and the other lines are left alone.
pub spec fn records_all(
  before: State,
  after: State,
  id: Text,
  user_id: Str,
  typed: Map<Field, Text>,
) -> Bool {
  (some(was), some(now)) = (before.plates.row(id), after.plates.row(id)) else return false
  (sealed, left) = (before.envelopes_of(id), after.envelopes_of(id))
  every field: Field {
    records(was, now, sealed, left, user_id, field, typed.get(field))
  }
}

// The same for one line. The plate `was` with `sealed` beside it, and is `now` with `left`.
pub spec fn records(
  was: Plate,
  now: Plate,
  sealed: Envelopes,
  left: Envelopes,
  user_id: Str,
  field: Field,
  typed: Text?,
) -> Bool {
  (old_line, line) = (was.line(field), now.line(field))
  answer = typed else return line == old_line and left.get(field) == sealed.get(field)
  mine = unicode.trim(answer)
  is_first = user_id == was.spellers.first
  other_id = if is_first { was.spellers.second } else { was.spellers.first }
  theirs = sealed.get(field)?.read(private_rows.read_as(other_id))
    else return line == old_line and left.get(field)?.read(private_rows.read_as(user_id)) == mine

  tries = if old_line is :disputed(earlier) { earlier.tries + 1 } else { 1 }
  left.get(field) is none and match line {
    :agreed(text) => text == mine and text == theirs
    :disputed(dispute) if dispute.tries != tries => false
    :disputed(dispute) if is_first =>
      mine != theirs and dispute.first == mine and dispute.second == theirs
    :disputed(dispute) => mine != theirs and dispute.first == theirs and dispute.second == mine
    else => false
  }
}

// Whether the rest of the plate is as it was, apart from a revision that counts any comparison.
pub spec fn changes_only_lines(before: State, after: State, id: Text) -> Bool {
  (some(was), some(now)) = (before.plates.row(id), after.plates.row(id)) else return false
  now == Plate { ..was, lines: now.lines, revision: now.revision }
    and now.revision == was.revision + (if rules.has_same_lines(was, now) { 0 } else { 1 })
}

// Whether every name, and every other plate with its sealed answers, is as it was.
pub spec fn leaves_others_alone(before: State, after: State, id: Text) -> Bool {
  identical(after.names, before.names)
    and after.plates.differs_only_at(before.plates, id)
    and after.envelopes.differs_only_at(before.envelopes, id)
}

// Whether the history keeps its entries, and any new one has just lines as they're now on the
// plate, under the relatives' own names and addresses.
pub spec fn adds_only_comparisons(before: State, after: State, tx: Tx, id: Text) -> Bool {
  every key: (Text, Text) {
    after.history.row(key) == before.history.row(key)
      or (before.history.row(key) is none
        and after.plates.row(id) is some(now)
        and after.history.row(key)
          is some(Event { at: _, by, what: :compared(first, second, lines) })
        and by == history.person(before, tx, tx.user_id)
        and first == history.person(before, tx, now.spellers.first)
        and second == history.person(before, tx, now.spellers.second)
        and every compared in lines { compared.line == now.line(compared.field) })
  }
}

// Whether this is an email that a comparison calls for, given the plate as it left it.
pub spec fn is_due(plate: Plate, user_id: Str, news: News) -> Bool {
  if plate.fields.all(field => plate.line(field) is :agreed(_)) {
    user_id == plate.painter_id and news == :agreed
  } else {
    rules.is_speller(plate, user_id) and news == :your_turn
  }
}

// Whether a comparison is told once to whoever is next: the painter if the plate is now agreed, and
// otherwise both relatives.
pub spec fn tells_who_is_next(before: State, after: State, id: Text) -> Bool {
  before.plates.row(id) is some(was)
    and after.plates.row(id) is some(now)
    and if rules.has_same_lines(was, now) {
      notices.tell never called
    } else if now.is_agreed() {
      notices.tell.calls.size == 1
    } else {
      notices.tell.calls.size == 2
        and notices.tell(user_id: now.spellers.first) called
        and notices.tell(user_id: now.spellers.second) called
    }
}
