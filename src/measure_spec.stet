// What a typed time, weight and length are, and how they have to be painted, for the claims to
// compare the code with. These go by the characters that were typed, and call nothing in
// share/measures.stet, so that one slip can't be in both.
import ../share/dates { DateStyle }
import ../share/measures
import ./date_spec

// From 00:00 to 23:59.
pub spec fn is_time(typed: [u8]) -> Bool {
  typed.size == 5
    and typed[2] == ':'
    and is_between(typed[..2], 0, 23)
    and is_between(typed[3..], 0, 59)
}

pub spec fn is_weight(typed: [u8]) -> Bool { is_between(typed, 200, 7000) and typed[0] != '0' }

// Two digits, with or without a ½ after them.
pub spec fn is_length(typed: [u8]) -> Bool {
  typed.size >= 2 and is_between(typed[..2], 20, 70) and (typed.size == 2 or typed[2..] == "½")
}

spec fn is_between(digits: [u8], least: Int, most: Int) -> Bool {
  digits.size > 0 and digits.parse_digits(10) is some(number) and least <= number <= most
}

pub spec fn painted_time(typed: [u8], style: DateStyle) -> [u8] {
  if style == :digits or typed.size != 5 { return typed }
  hour = if typed[0] == '0' { typed[1..2] } else { typed[..2] }
  if style == :dutch { return hour + "." + typed[3..] + " uur" }
  match value_of_digits(typed[..2], 10) {
    0 => "12:".bytes + typed[3..] + " am"
    1..=11 => hour + ":" + typed[3..] + " am"
    12 => "12:".bytes + typed[3..] + " pm"
    late => signed_decimal(late - 12) + ":" + typed[3..] + " pm"
  }
}

pub spec fn painted_weight(typed: [u8], style: DateStyle) -> [u8] {
  if style == :dutch { return typed + " gram" }
  if style == :english { typed + " grams" } else { typed + " g" }
}

pub spec fn painted_length(typed: [u8], style: DateStyle) -> [u8] {
  if typed.size <= 2 { return typed + " cm" }
  if style == :english { typed[..2] + ".5 cm" } else { typed[..2] + ",5 cm" }
}

pub proof fn accepts_just_measures(typed: Str) {
  claim (measures.parse_time(typed) is not none) == is_time(typed)
  claim measures.is_weight(typed) == is_weight(typed)
  claim measures.is_length(typed) == is_length(typed)

  has_two_digits(measures.length_parts(typed).0)
}

proof fn has_two_digits(digits: [u8]) {
  claim if is_between(digits, 20, 70) { (digits.size == 2) == (digits[0] != '0') }

  one_decimal(digits)
}

pub proof fn time_is_written_as_typed(typed: Str, style: DateStyle) {
  claim if measures.parse_time(typed) is some((hour, minutes)) {
    measures.written_time(hour, minutes, style) == painted_time(typed, style)
  }

  if measures.parse_time(typed) is some((hour, minutes)) {
    accepts_just_measures(typed)
    prove typed[..2].parse_digits(10) == hour
    prove typed[3..].parse_digits(10) == minutes
    date_spec.two_digits(typed[..2], hour)
    date_spec.two_digits(typed[3..], minutes)
    prove typed == typed[..2] + ":" + typed[3..]
    prove measures.written_time(hour, minutes, :digits) == typed
    prove measures.written_time(hour, minutes, :dutch) == painted_time(typed, :dutch)
    prove measures.written_time(hour, minutes, :english) == painted_time(typed, :english)
  }
}

pub proof fn length_is_written_as_typed(typed: Str, style: DateStyle) {
  claim if is_length(typed) {
    measures.written_length(typed, style) == painted_length(typed, style)
  }
}
