// A date is sent and compared as text, in the Dutch order: 03-04-2026 is the third of April. Each
// day has just one such text, so two match exactly if they're the same day.
import time

// Joins what was typed in the three boxes, whether or not that's a date.
pub fn join(day: Str, month: Str, year: Str) -> Text {
  if day.is_blank() and month.is_blank() and year.is_blank() { return "" }
  "{day.trim().pad_start(2, '0')}-{month.trim().pad_start(2, '0')}-{year.trim()}"
}

// Returns the day, the month and the year, which needn't exist.
pub fn parts(text: Str) -> (Int, Int, Int)? {
  [day, month, year] = text.split('-').list() else return none
  if day.size != 2 or month.size != 2 or year.size != 4 or year.starts_with("0") { return none }
  (try day.parse_digits(10), try month.parse_digits(10), try year.parse_digits(10))
}

pub fn parse(text: Str) -> time.Date? {
  (day, month, year) = try parts(text)
  time.Date.of(year, month, day)
}

// How the painter writes the date on a plate.
pub type DateStyle = dutch | english | digits

const dutch_months: [Str; 12] = [
  "januari", "februari", "maart", "april", "mei", "juni",
  "juli", "augustus", "september", "oktober", "november", "december",
]

pub fn written(date: time.Date, style: DateStyle) -> Text {
  match style {
    :dutch => "{date.day} {dutch_months[date.month - 1]} {date.year}"
    :english => "{date.day} {time.month_names[date.month - 1]} {date.year}"
    :digits => "{date.day.zero_pad(2)}-{date.month.zero_pad(2)}-{date.year}"
  }
}

test "a date is written with its day first, in each style" {
  date = parse("05-03-2027") else never
  expect DateStyle.all.map(style => written(date, style))
    == ["5 maart 2027", "5 March 2027", "05-03-2027"]
}

test "each month has its Dutch name" {
  days = List.filled_by(12, i => time.Date.of(2027, i + 1, i + 1) else never)
  expect days.map(day => written(day, :dutch)) == [
    "1 januari 2027", "2 februari 2027", "3 maart 2027", "4 april 2027", "5 mei 2027",
    "6 juni 2027", "7 juli 2027", "8 augustus 2027", "9 september 2027", "10 oktober 2027",
    "11 november 2027", "12 december 2027",
  ]
}

test "what's painted can be read back as the same day" (date: time.Date) {
  if date.year >= 1000 { expect parse(written(date, :digits)) == date }
}

test "the boxes make one text for each day" {
  expect join(each("3", " 03 "), each("4", "04"), "2026") == "03-04-2026"
  expect join("", " ", "") == "" and join("", "", "2026") != ""
  expect parse("03-04-2026") == time.Date.of(2026, 4, 3)
  expect parse(each("3-4-2026", "03-04-26", "03-04-0026", "+3-04-2026", "03-04-2026-", "")) is none
}
