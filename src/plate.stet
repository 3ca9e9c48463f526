// A plate, as it's saved.
import calls
import time
import server/store
import ../share/dates { DateStyle }
import ../share/inscription { Field, original_fields }
import ../share/occasions { Occasion }
import ./four_lines { PerField }

// A form shows the message that follows each `where`.
pub type OrderName = Text
  where not it.is_blank() and it.char_count() <= 80, "Name the order, in up to 80 characters."

pub type Message = Text
  where not it.is_blank() and it.char_count() <= 120,
    "Say which plate this is, in up to 120 characters."

// Relatives see the message but not the name, which is likely to have a spelling in it.
pub data Order { name: OrderName, message: Message, firing_day: time.Date? = none }

// The account ids of the two relatives who spell a plate.
pub data Spellers { first: Text, second: Text } where first != second

pub fn Spellers.has(self, id: Str) -> Bool { id == @first or id == @second }

pub fn Spellers.other(self, id: Str) -> Text {
  if id == @first { @second } else { @first }
}

// What's known of a line once both relatives have answered. An answer that's still waiting for the
// other one is kept apart from the plate (sealing.stet).
pub type Line = blank | agreed(Text) | disputed(Dispute) | reopened(Doubt)

// `tries` counts the comparisons in a row that failed. It makes each of them a change to the line,
// even if both relatives type just what they did before.
pub data Dispute { first: Text, second: Text, tries: Int }

pub type Reason = Text
  where not it.is_blank() and it.char_count() <= 300,
    "Say what may be wrong, in up to 300 characters."

// `text` is what had been agreed.
pub data Doubt { text: Text, by_id: Text, reason: Reason }

pub fn Line.is_agreed(self) -> Bool { self is :agreed(_) }

pub fn Line.is_to_retype(self) -> Bool { self is :disputed(_) | :reopened(_) }

// What the relatives had typed when it was last compared.
pub fn Line.answers(self) -> List<Text> {
  match self {
    :blank => []
    :agreed(text) => [text]
    :disputed(dispute) => [dispute.first, dispute.second]
    :reopened(doubt) => [doubt.text]
  }
}

// Lines can only change while a plate is open.
pub type Stage = open | locked | fired | canceled

pub data Plate {
  occasion: Occasion,
  date_style: DateStyle = :dutch,
  order: Order,
  painter_id: Text,
  spellers: Spellers,
  // Its lines, in the painter's order.
  fields: List<Field> = original_fields,
  // A line that isn't here is blank.
  lines: Map<Field, Line> = Map(),
  // How many lines have ever been added, which is the latest one's number.
  extras_added: Int = 0,
  // This goes up whenever the inscription changes, so it also tells of one that was changed back.
  revision: Int = 0,
  stage: Stage = :open,
}

pub Plate is store.Row {
  version = 2
  fn upgrade(take old: PlateV1) -> Plate {
    Plate {
      occasion: old.occasion,
      date_style: old.date_style,
      order: old.order,
      painter_id: old.painter_id,
      spellers: old.spellers,
      lines: old.lines.by_field(),
      revision: old.revision,
      stage: old.stage,
    }
  }
}

data PlateV1 {
  occasion: Occasion,
  date_style: DateStyle = :dutch,
  order: Order,
  painter_id: Text,
  spellers: Spellers,
  lines: PerField<Line> = PerField {
    first_name: :blank,
    second_name: :blank,
    date: :blank,
    place: :blank,
  },
  revision: Int = 0,
  stage: Stage = :open,
}

pub fn Plate.line(self, field: Field) -> Line {
  // The rules and the code both call this, so only this claim would notice a mistake in it.
  claim match @lines.get(field) {
    some(saved) => result == saved
    none => result == :blank
  }

  @lines.get(field) else :blank
}

pub fn Plate.is_agreed(self) -> Bool { @fields.all(field => @line(field).is_agreed()) }

// Whether nothing has been compared yet.
pub fn Plate.is_blank(self) -> Bool { @fields.all(field => @line(field) == :blank) }

pub const out_of_date = "This plate has changed since you saw it. Please look again."

pub fn Plate.check_open(self) {
  match @stage {
    :open => {}
    :locked => fail calls.invalid(
      "The inscription is locked, so it can't be changed. If it's wrong, tell the painter at once."
    )
    :fired => fail calls.invalid("This plate has already been fired.")
    :canceled => fail calls.invalid("This plate has been canceled.")
  }
}

// Refuses a call unless the plate is still open, and is as its sender saw it.
pub fn Plate.check_revision(self, seen: Int) {
  @check_open()
  if seen != @revision { fail calls.invalid(out_of_date) }
}

pub fn Plate.check_has(self, field: Field) {
  if not @fields.has(field) { fail calls.invalid("That line is no longer on this plate.") }
}
