// A time, a weight and a length are sent and compared as text: 09:05, 3450 and 50½. As with a date,
// each has just one such text, so two match exactly if they mean the same.
import ./dates { DateStyle }

// Joins what was typed in the two boxes, whether or not that's a time. A missing hour isn't 0.
pub fn join_time(hour: Str, minutes: Str) -> Text {
  if hour.is_blank() and minutes.is_blank() { return "" }
  "{if hour.trim().size == 1 { "0" } else { "" }}{hour.trim()}:{minutes.trim()}"
}

// Returns the hour and the minutes.
pub fn parse_time(text: Str) -> (Int, Int)? {
  (before, some(after)) = text.cut(':') else return none
  if before.size != 2 or after.size != 2 { return none }
  (hour, minutes) = (try before.parse_digits(10), try after.parse_digits(10))
  if hour > 23 or minutes > 59 { none } else { (hour, minutes) }
}

pub fn written_time(hour: Int, minutes: Int, style: DateStyle) -> Text {
  match style {
    :dutch => "{hour}.{minutes.zero_pad(2)} uur"
    :english => {
      on_the_dial = if hour % 12 == 0 { 12 } else { hour % 12 }
      "{on_the_dial}:{minutes.zero_pad(2)} {if hour < 12 { "am" } else { "pm" }}"
    }
    :digits => "{hour.zero_pad(2)}:{minutes.zero_pad(2)}"
  }
}

pub fn is_weight(text: Str) -> Bool { is_number_between(text, 200, 7000) }

pub fn written_weight(grams: Str, style: DateStyle) -> Text {
  match style {
    :dutch => "{grams} gram"
    :english => "{grams} grams"
    :digits => "{grams} g"
  }
}

// Joins the box and its tick. A ½ that's typed in the box mustn't pass for the tick.
pub fn join_length(centimeters: Str, has_half: Bool) -> Text {
  "{centimeters.trim().replace("½", "1/2")}{if has_half { "½" } else { "" }}"
}

// Returns what was in the box, and whether the half was ticked.
pub fn length_parts(text: Str) -> (Str, Bool) {
  if text.strip_suffix("½") is some(whole) { (whole, true) } else { (text, false) }
}

pub fn is_length(text: Str) -> Bool { is_number_between(length_parts(text).0, 20, 70) }

pub fn written_length(text: Str, style: DateStyle) -> Text {
  (whole, has_half) = length_parts(text)
  if not has_half { return "{whole} cm" }
  if style == :english { "{whole}.5 cm" } else { "{whole},5 cm" }
}

fn is_number_between(text: Str, least: Int, most: Int) -> Bool {
  not text.starts_with("0") and text.parse_digits(10) is some(number) and least <= number <= most
}

test "the boxes make one text for each time, and none is made up" {
  expect join_time(each("9", "09", " 9 "), each("05", " 05")) == "09:05"
  expect join_time(each("", " "), each("", " ")) == ""
  (hour, minutes) = each(
    ("24", "00"),
    ("9", "60"),
    ("9", "5"),
    ("9", ""),
    ("", "05"),
    ("009", "05"),
    ("9", "005"),
    ("+9", "05"),
    ("09:05", ""),
    ("٩", "05"),
  )

  expect parse_time(join_time(hour, minutes)) is none
}

test "no two times of the day are painted alike, and each reads back" {
  style = DateStyle.all[each(0..3)]
  var painted = Set<Text>()
  for hour in 0..24 {
    for minutes in 0..60 {
      expect parse_time(join_time("{hour}", minutes.zero_pad(2))) == (hour, minutes)
      expect painted.add(written_time(hour, minutes, style))
    }
  }
}

test "only the tick makes a half" {
  expect join_length(" 50 ", true) == "50½" and join_length("50", false) == "50"
  expect not is_length(join_length(each("50½", "50,5", "50.5", "050", "½"), each(true, false)))
  expect join_length("", false) == "" and not is_length(join_length("", true))
}
