// How a plate's lines and its envelopes were saved while every plate had just the original four.
import ../share/inscription { Field }

pub data PerField<T> { first_name: T, second_name: T, date: T, place: T }

pub fn PerField.by_field<T: Copy>(self) -> Map<Field, T> {
  Map.of_pairs([
    (Field.first_name, @first_name),
    (Field.second_name, @second_name),
    (Field.date, @date),
    (Field.place, @place),
  ])
}
