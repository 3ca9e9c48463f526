// What `spelling.send` has to do, for its claims. Like rules.stet, this calls none of the code that
// does it, apart from `answers.problem`, which has claims of its own.
import unicode
import server/private_rows { Private }
import ../share/inscription { Field }
import ./answers
import ./notices { News }
import ./plate { Line, Plate }
import ./rules
import ./sealing { Envelope, Envelopes }

// Whether a relative of an open plate, who has seen it as it is, gives a fit answer for each line
// that waits for them, and for no other.
pub spec fn is_valid(
  plate: Plate,
  sealed: Envelopes,
  user_id: Str,
  revision: Int,
  typed: Map<Field, Text>,
  now: Moment,
) -> Bool {
  rules.is_speller(plate, user_id)
    and plate.revision == revision
    and is_their_turn(plate, sealed, user_id, typed)
    and plate.fields.all(field => {
      typed.get(field) is not some(answer)
        or answers.problem(plate.occasion, field, answer, now) is none
    })
}

// Whether the plate is open and some lines wait for this relative, and they've typed just those.
pub spec fn is_their_turn(
  plate: Plate,
  sealed: Envelopes,
  user_id: Str,
  typed: Map<Field, Text>,
) -> Bool {
  plate.stage == :open
    and plate.fields.any(field => typed.has(field))
    and typed.all((field, _) => plate.fields.has(field))
    and plate.fields.all(field => {
      typed.has(field)
        == (plate.line(field) is not :agreed(_) and sealed.get(field)?.owner != user_id)
    })
}

// A line of a plate, with the answer that's sealed for it.
pub data Slot { line: Line, envelope: Envelope? }

// Whether a line went from `was` to `now` as it should, given what this relative typed for it.
pub spec fn records(plate: Plate, user_id: Str, typed: Text?, was: Slot, now: Slot) -> Bool {
  answer = typed else return now == was
  mine = unicode.trim(answer)
  is_first = user_id == plate.spellers.first
  other_id = if is_first { plate.spellers.second } else { plate.spellers.first }
  theirs = was.envelope?.read(private_rows.read_as(other_id))
    else return now.line == was.line and now.envelope?.read(private_rows.read_as(user_id)) == mine

  tries = if was.line is :disputed(earlier) { earlier.tries + 1 } else { 1 }
  now.envelope is none and match now.line {
    :agreed(text) => text == mine and text == theirs
    :disputed(dispute) if dispute.tries != tries => false
    :disputed(dispute) if is_first =>
      mine != theirs and dispute.first == mine and dispute.second == theirs
    :disputed(dispute) => mine != theirs and dispute.first == theirs and dispute.second == mine
    else => false
  }
}

// Whether this is an email that a comparison calls for, given the plate as it left it.
pub spec fn is_due(plate: Plate, user_id: Str, news: News) -> Bool {
  if plate.fields.all(field => plate.line(field) is :agreed(_)) {
    user_id == plate.painter_id and news == :agreed
  } else {
    rules.is_speller(plate, user_id) and news == :your_turn
  }
}
