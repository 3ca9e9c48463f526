// What a typed date is, and how it has to be painted, for the claims to compare the code with. This
// goes by the ten characters that were typed. It calls nothing in share/dates.stet and has its own
// month names, so that one slip can't be in both.
import time
import ../share/dates { DateStyle }

// The day that this names, if it's DD-MM-YYYY and is in the calendar.
pub spec fn day(typed: [u8]) -> time.Date? {
  if typed.size != 10 or typed[2] != '-' or typed[5] != '-' or typed[6] == '0' { return none }
  time.Date.of(
    try typed[6..].parse_digits(10),
    try typed[3..5].parse_digits(10),
    try typed[..2].parse_digits(10),
  )
}

// The day loses its leading zero and the month gets its name, unless the style is all digits.
pub spec fn painted(typed: [u8], style: DateStyle) -> [u8] {
  if style == :digits or typed.size != 10 { return typed }
  day_number = if typed[0] == '0' { typed[1..2] } else { typed[..2] }
  (dutch, english) = month_names(value_of_digits(typed[3..5], 10))
  day_number + " " + (if style == :dutch { dutch } else { english }) + " " + typed[6..]
}

spec fn month_names(month: Int) -> ([u8], [u8]) {
  match month {
    1 => ("januari", "January")
    2 => ("februari", "February")
    3 => ("maart", "March")
    4 => ("april", "April")
    5 => ("mei", "May")
    6 => ("juni", "June")
    7 => ("juli", "July")
    8 => ("augustus", "August")
    9 => ("september", "September")
    10 => ("oktober", "October")
    11 => ("november", "November")
    else => ("december", "December")
  }
}

pub proof fn parses_just_days(typed: Str) { claim dates.parse(typed) == day(typed) }

pub proof fn is_written_as_typed(typed: Str, style: DateStyle) {
  claim if dates.parse(typed) is some(date) { dates.written(date, style) == painted(typed, style) }

  if dates.parse(typed) is some(date) {
    parses_just_days(typed)
    prove typed[..2].parse_digits(10) == date.day
    prove typed[3..5].parse_digits(10) == date.month
    prove typed[6..].parse_digits(10) == date.year
    two_digits(typed[..2], date.day)
    two_digits(typed[3..5], date.month)
    one_decimal(typed[6..])
    prove signed_decimal(date.year) == typed[6..]
    prove typed == typed[..2] + "-" + typed[3..5] + "-" + typed[6..]
    prove dates.written(date, :digits) == typed
    prove dates.written(date, :dutch) == painted(typed, :dutch) by { cases date.month }
    prove dates.written(date, :english) == painted(typed, :english) by { cases date.month }
  }
}

pub proof fn two_digits(digits: [u8], number: Int) {
  require digits.size == 2, digits.parse_digits(10) == number
  claim zero_padded(number, 2) == digits
  claim signed_decimal(number) == if digits[0] == '0' { digits[1..] } else { digits }

  one_decimal(digits)
  one_decimal(digits[1..])
}
