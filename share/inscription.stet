// The short form that both relatives fill in. Each of its fields is one line on the plate.
import ./dates { DateStyle }
import ./measures
import ./occasions { Occasion }

pub table Kind | title: Str {
  words        | "Words"
  date         | "Date"
  time         | "Time"
  weight       | "Weight"
  length       | "Length"
}

// A line that the painter added. No other line of its plate ever has its number, even once it's
// removed, so an answer for it can't be taken for another's.
pub data Extra { number: Int, label: Text, kind: Kind }

pub type Field = first_name | second_name | date | place | extra(Extra)

// Every plate has these, and starts with them in this order.
pub const original_fields: List<Field> = [:first_name, :second_name, :date, :place]

pub const max_extra_lines = 8

pub fn label(occasion: Occasion, field: Field) -> Text {
  match (occasion, field) {
    (_, :extra(extra)) => extra.label
    (:birth, :first_name) => "Given names"
    (:birth, :second_name) => "Family name"
    (:birth, :date) => "Date of birth"
    (:birth, :place) => "Place of birth"
    (:wedding, :first_name) => "First partner"
    (:wedding, :second_name) => "Second partner"
    (:wedding, :date) => "Wedding date"
    (:wedding, :place) => "Wedding place"
  }
}

// What the page calls its box, and so where a refusal is shown.
pub fn Field.name(self) -> HtmlName {
  match self {
    :first_name => "first_name"
    :second_name => "second_name"
    :date => "date"
    :place => "place"
    :extra(extra) => "extra_{extra.number}"
  }
}

pub fn Field.kind(self) -> Kind {
  match self {
    :extra(extra) => extra.kind
    :date => :date
    else => :words
  }
}

// An answer as it's painted. Words are just as they were typed, and so is an empty answer.
pub fn lettering(field: Field, answer: Str, style: DateStyle) -> Text {
  claim if field.kind() == :words { result == answer }

  match field.kind() {
    :date if dates.parse(answer) is some(date) => dates.written(date, style)
    :time if measures.parse_time(answer) is some((hour, minutes)) =>
      measures.written_time(hour, minutes, style)
    :weight if measures.is_weight(answer) => measures.written_weight(answer, style)
    :length if measures.is_length(answer) => measures.written_length(answer, style)
    else => answer
  }
}

fn in_each_style(kind: Kind, answer: Str) -> List<Text> {
  field: Field = :extra(Extra { number: 1, label: "Any", kind })
  DateStyle.all.map(style => lettering(field, answer, style))
}

test "each kind is painted in the Dutch, English and digits styles" {
  expect in_each_style(:words, "03-04-2026") == ["03-04-2026", "03-04-2026", "03-04-2026"]
  expect in_each_style(:date, "05-06-2030") == ["5 juni 2030", "5 June 2030", "05-06-2030"]
  expect in_each_style(:time, "09:05") == ["9.05 uur", "9:05 am", "09:05"]
  expect in_each_style(:time, "00:30") == ["0.30 uur", "12:30 am", "00:30"]
  expect in_each_style(:time, "12:00") == ["12.00 uur", "12:00 pm", "12:00"]
  expect in_each_style(:time, "23:59") == ["23.59 uur", "11:59 pm", "23:59"]
  expect in_each_style(:weight, "3450") == ["3450 gram", "3450 grams", "3450 g"]
  expect in_each_style(:length, "50½") == ["50,5 cm", "50.5 cm", "50,5 cm"]
  expect in_each_style(:length, "51") == ["51 cm", "51 cm", "51 cm"]
}

test "an empty answer has no unit to paint" (kind: Kind) {
  expect in_each_style(kind, "") == ["", "", ""]
}
