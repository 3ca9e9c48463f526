// What a typed time, weight and length are, and how they have to be painted, for the claims to
// compare the code with. This goes by the characters that were typed, and calls nothing in
// share/measures.stet, so that one slip can't be in both.
import ../share/dates { DateStyle }

// From 00:00 to 23:59.
pub spec fn is_time(typed: [u8]) -> Bool {
  typed.size == 5
    and typed[2] == ':'
    and is_between(typed[..2], 0, 23)
    and is_between(typed[3..], 0, 59)
}

pub spec fn is_weight(typed: [u8]) -> Bool { is_between(typed, 200, 7000) and typed[0] != '0' }

// Two digits, with or without a ½ after them.
pub spec fn is_length(typed: [u8]) -> Bool {
  typed.size >= 2 and is_between(typed[..2], 20, 70) and (typed.size == 2 or typed[2..] == "½")
}

spec fn is_between(digits: [u8], least: Int, most: Int) -> Bool {
  digits.size > 0 and digits.parse_digits(10) is some(number) and least <= number <= most
}

pub spec fn painted_time(typed: [u8], style: DateStyle) -> [u8] {
  if style == :digits or typed.size != 5 { return typed }
  hour = if typed[0] == '0' { typed[1..2] } else { typed[..2] }
  if style == :dutch { return hour + "." + typed[3..] + " uur" }
  match value_of_digits(typed[..2], 10) {
    0 => "12:".bytes + typed[3..] + " am"
    1..=11 => hour + ":" + typed[3..] + " am"
    12 => "12:".bytes + typed[3..] + " pm"
    late => signed_decimal(late - 12) + ":" + typed[3..] + " pm"
  }
}

pub spec fn painted_weight(typed: [u8], style: DateStyle) -> [u8] {
  if style == :dutch { return typed + " gram" }
  if style == :english { typed + " grams" } else { typed + " g" }
}

pub spec fn painted_length(typed: [u8], style: DateStyle) -> [u8] {
  if typed.size <= 2 { return typed + " cm" }
  if style == :english { typed[..2] + ".5 cm" } else { typed[..2] + ",5 cm" }
}
