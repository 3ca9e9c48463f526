// How two dates, times or other numbers differ.
import ../../share/dates
import ../../share/measures
import ./alignment { characters }
import ./differences { Column, Comparison, Difference }

pub fn of_dates(first: Str, second: Str) -> Comparison {
  (day, month, year) = dates.parts(first) else panic("only a date is accepted for this line")
  (other_day, other_month, other_year) = dates.parts(second) else panic("so is the other")

  var differences = List<Difference>()
  if day != month and (day, month) == (other_month, other_day) {
    differences.push(:day_and_month)
  } else {
    if day != other_day { differences.push(:day) }
    if month != other_month { differences.push(:month) }
  }

  if year != other_year { differences.push(:year) }
  Comparison { columns: digit_columns(first, second), differences }
}

pub fn of_times(first: Str, second: Str) -> Comparison {
  (hour, minutes) = measures.parse_time(first) else panic("only a time is accepted for this line")
  (other_hour, other_minutes) = measures.parse_time(second) else panic("so is the other")

  var differences = List<Difference>()
  if minutes == other_minutes and (hour - other_hour).abs() == 12 {
    differences.push(:morning_or_evening)
  } else {
    if hour != other_hour { differences.push(:hour) }
    if minutes != other_minutes { differences.push(:minutes) }
  }

  Comparison { columns: digit_columns(first, second), differences }
}

// If two numbers have the same shape, each digit is compared with the one in the same place.
pub fn digit_columns(first: Str, second: Str) -> List<Column> {
  (upper, lower) = (characters(first), characters(second))
  if upper.size != lower.size { return alignment.columns(first, second) }
  List.filled_by(upper.size, i => Column { first: upper[i], second: lower[i] })
}
