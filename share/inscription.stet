// The short form that both relatives fill in. Each of its fields is one line on the plate.
import ./dates { DateStyle }
import ./occasions { Occasion }

pub type Field = first_name | second_name | date | place

// Every plate has these, and starts with them in this order.
pub const original_fields: List<Field> = [:first_name, :second_name, :date, :place]

pub table label(occasion: Occasion, field: Field) -> Str {
  :birth   | :first_name  => "Given names"
  :birth   | :second_name => "Family name"
  :birth   | :date        => "Date of birth"
  :birth   | :place       => "Place of birth"
  :wedding | :first_name  => "First partner"
  :wedding | :second_name => "Second partner"
  :wedding | :date        => "Wedding date"
  :wedding | :place       => "Wedding place"
}

// An answer as it's painted, which is just as it was typed unless it's the date.
pub fn lettering(field: Field, answer: Str, style: DateStyle) -> Text {
  claim if field != :date { result == answer }

  if field == :date and dates.parse(answer) is some(date) {
    dates.written(date, style)
  } else {
    answer
  }
}
