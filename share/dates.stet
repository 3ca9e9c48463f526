// A date is sent and compared as text, in the Dutch order: 03-04-2026 is the third of April. Each
// day has just one such text, so two match exactly if they're the same day.
import time

// Joins what was typed in the three boxes, whether or not that's a date.
pub fn join(day: Str, month: Str, year: Str) -> Text {
  "{day.trim().pad_start(2, '0')}-{month.trim().pad_start(2, '0')}-{year.trim()}"
}

// Returns the day, the month and the year, which needn't exist.
pub fn parts(text: Str) -> (Int, Int, Int)? {
  [day, month, year] = text.split('-').list() else return none
  if day.size != 2 or month.size != 2 or year.size != 4 or year.starts_with("0") { return none }
  (try day.parse_digits(10), try month.parse_digits(10), try year.parse_digits(10))
}

pub fn parse(text: Str) -> time.Date? {
  (day, month, year) = try parts(text)
  time.Date.of(year, month, day)
}

test "the boxes make one text for each day" {
  expect join(each("3", " 03 "), each("4", "04"), "2026") == "03-04-2026"
  expect parse("03-04-2026") == time.Date.of(2026, 4, 3)
  expect parse(each("3-4-2026", "03-04-26", "03-04-0026", "+3-04-2026", "03-04-2026-", "")) is none
}
