// How far a plate has come, as the painter and both relatives may all see it.
import ../share/inscription { Field }
import ./account
import ./disputes/differences { Comparison }
import ./disputes/explaining { explain }
import ./plate { Doubt, Plate }
import ./sealing { Envelopes }
import ./state { State }
import ./turns

// These are in the order in which they need the painter.
pub table Status | label: Str {
  agreed         | "Agreed"
  locked         | "Locked"
  disputed       | "Being retyped"
  blank          | "Being spelled"
  fired          | "Fired"
  canceled       | "Canceled"
}

pub fn status(plate: Plate) -> Status {
  match plate.stage {
    :open if plate.is_agreed() => :agreed
    :open if plate.fields.any(field => plate.line(field).is_to_retype()) => :disputed
    :open => :blank
    :locked => :locked
    :fired => :fired
    :canceled => :canceled
  }
}

// `tries` tells a dispute from an earlier one that came out the same.
pub type Verdict =
  | blank
  | agreed(Text)
  | disputed(comparison: Comparison, tries: Int)
  | reopened(Objection)

// Why a line that had been agreed is open again. `by` is a name, and anyone may take any name.
pub data Objection { text: Text, by: Text, is_by_painter: Bool, reason: Text }

pub data ShownLine { key field: Field, verdict: Verdict }

// In the painter's order.
pub fn shown_lines(db: State, plate: Plate) -> List<ShownLine> {
  claim result.map(line => line.field) == plate.fields
  claim every line in result { identical(line.verdict, verdict(db, plate, line.field)) }

  plate.fields.map(field => ShownLine { field, verdict: verdict(db, plate, field) })
}

pub fn verdict(db: State, plate: Plate, field: Field) -> Verdict {
  match plate.line(field) {
    :blank => :blank
    :agreed(text) => :agreed(text)
    :disputed(dispute) => :disputed(explain(plate, field, dispute), dispute.tries)
    :reopened(Doubt { text, by_id, reason }) => :reopened(Objection {
      text,
      by: account.name_of(db, by_id),
      // Their role may have changed since, but no line stays reopened if the relatives change.
      is_by_painter: not plate.spellers.has(by_id),
      reason,
    })
  }
}

pub data Speller { id: Text, name: Text, is_awaited: Bool }

pub fn speller(db: State, plate: Plate, envelopes: Envelopes, user_id: Str) -> Speller {
  Speller {
    id: user_id,
    name: account.name_of(db, user_id),
    is_awaited: turns.is_awaited(user_id, plate, envelopes),
  }
}
