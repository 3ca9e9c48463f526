// The short form that both relatives fill in. Each of its fields is one line on the plate.
import json { Json }
import ./dates { DateStyle }
import ./occasions { Occasion }

pub type Field = first_name | second_name | date | place

pub table label(occasion: Occasion, field: Field) -> Str {
  :birth   | :first_name  => "Given names"
  :birth   | :second_name => "Family name"
  :birth   | :date        => "Date of birth"
  :birth   | :place       => "Place of birth"
  :wedding | :first_name  => "First partner"
  :wedding | :second_name => "Second partner"
  :wedding | :date        => "Wedding date"
  :wedding | :place       => "Wedding place"
}

// An answer as it's painted, which is just as it was typed unless it's the date.
pub fn lettering(field: Field, answer: Str, style: DateStyle) -> Text {
  claim if field != :date { result == answer }

  if field == :date and dates.parse(answer) is some(date) {
    dates.written(date, style)
  } else {
    answer
  }
}

// One value for each field, so that none can be missing or come twice.
pub data PerField<T> { first_name: T, second_name: T, date: T, place: T }

pub PerField<T: Json> is Json

pub fn per_field<T: Owned>(make: fn(Field) -> T) -> PerField<T> {
  PerField {
    first_name: make(:first_name),
    second_name: make(:second_name),
    date: make(:date),
    place: make(:place),
  }
}

pub fn PerField.get<T>(self, field: Field) -> read T {
  // The rules and the code both call this, so only these claims would notice a mistake in it.
  claim if field == :first_name { identical(result, @first_name) }
  claim if field == :second_name { identical(result, @second_name) }
  claim if field == :date { identical(result, @date) }
  claim if field == :place { identical(result, @place) }

  match field {
    :first_name => @first_name
    :second_name => @second_name
    :date => @date
    :place => @place
  }
}

pub fn PerField.set<T>(edit self, field: Field, take value: T) {
  match field {
    :first_name => @first_name = value
    :second_name => @second_name = value
    :date => @date = value
    :place => @place = value
  }
}

pub fn PerField.all<T>(self, holds: fn(T) -> Bool) -> Bool {
  holds(@first_name) and holds(@second_name) and holds(@date) and holds(@place)
}
