// How far a plate has come, as the painter and both relatives may all see it.
import ../share/inscription { Field }
import ./account
import ./plate { Dispute, Line, Plate }
import ./sealing { Envelopes }
import ./state { State }

pub table Status | label: Str {
  disputed       | "Being retyped"
  blank          | "Being spelled"
  agreed         | "Agreed"
}

pub fn status(plate: Plate) -> Status {
  if plate.lines.all(line => line.is_agreed()) { return :agreed }
  if plate.lines.all(line => line == :blank) { :blank } else { :disputed }
}

pub type Verdict = blank | agreed(Text) | disputed(first: Text, second: Text)

pub fn verdict(line: Line) -> Verdict {
  match line {
    :blank => :blank
    :agreed(text) => :agreed(text)
    :disputed(Dispute { first, second, .. }) => :disputed(first, second)
  }
}

// Whether any line is waiting for this relative.
pub fn is_awaited(user_id: Str, plate: Plate, envelopes: Envelopes) -> Bool {
  Field.all.any(field => sealing.waits_for(user_id, plate.lines.get(field), envelopes.get(field)))
}

pub data Speller { name: Text, is_awaited: Bool }

pub fn speller(db: State, id: Str, plate: Plate, user_id: Str) -> Speller {
  Speller {
    name: account.name_of(db, user_id),
    is_awaited: is_awaited(user_id, plate, db.envelopes_of(id)),
  }
}
