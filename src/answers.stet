// What a relative may type for a line. Nothing here changes a letter, since that's for them to do.
import time
import unicode
import ../share/dates
import ../share/inscription { Field }
import ../share/measures
import ../share/occasions { Occasion }
import ./date_spec
import ./measure_spec

const max_characters = 60

// Returns why this can't go on the plate, in words for the person who typed it.
pub fn problem(occasion: Occasion, field: Field, typed: Str, now: Moment) -> Text? {
  claim (result is none) == is_fit(occasion, field, unicode.trim(typed), now)

  text = unicode.trim(typed)
  proof measure_spec.accepts_just_measures(text)
  if text.is_empty() and field is :place | :extra(_) { return none }
  match field.kind() {
    :words => words_problem(text)
    :date => date_problem(text, now, is_birth: occasion == :birth and field == :date)
    :time if measures.parse_time(text) is none =>
      "Type an hour from 0 to 23, and the minutes as two digits, from 00 to 59."
    :weight if not measures.is_weight(text) =>
      "Type whole grams from 200 to 7000, in digits alone and with no zero in front."
    :length if not measures.is_length(text) => "Type whole centimeters from 20 to 70, in digits alone and with no zero in front. For a half, tick the box too."
    :time | :weight | :length => none
  }
}

// Which characters count as invisible is only tested, since the code shares `is_invisible`.
spec fn is_fit(occasion: Occasion, field: Field, text: Str, now: Moment) -> Bool {
  match field {
    :date =>
      date_spec.day(text) is some(day) and (occasion != :birth or day <= time.date(now + 14h))
    :place => text.is_empty() or is_line(text)
    :extra(extra) => text.is_empty() or match extra.kind {
      :words => is_line(text)
      :date => date_spec.day(text) is not none
      :time => measure_spec.is_time(text)
      :weight => measure_spec.is_weight(text)
      :length => measure_spec.is_length(text)
    }
    else => is_line(text)
  }
}

spec fn is_line(text: Str) -> Bool {
  text.char_count() <= 60
    and (every character in text.chars { not is_invisible(character) })
    and any character in text.chars { unicode.is_letter(character) or unicode.is_digit(character) }
}

fn words_problem(text: Str) -> Text? {
  claim (result is none) == is_line(text)

  if text.char_count() > max_characters { return "Only {max_characters} characters fit on a line." }

  if text.chars.any(is_invisible) {
    return "This has an invisible character in it. Please type it, rather than pasting it."
  }

  has_letter = text.chars.any(it => unicode.is_letter(it) or unicode.is_digit(it))
  if has_letter { none } else { "Type the name as it should be painted." }
}

fn is_invisible(character: Char) -> Bool {
  // Joiners and variation selectors decide how some Persian, Indic and Japanese letters are drawn.
  if character is '\u{200c}' | '\u{200d}' | '\u{fe00}'..='\u{fe0f}' | '\u{e0100}'..='\u{e01ef}' {
    return false
  }

  // Unicode counts these as symbols or letters, but they're drawn as a blank.
  if character is '\u{2800}' | '\u{fffc}' | '\u{13441}' | '\u{13442}' | '\u{16fe4}' | '\u{1d159}' {
    return true
  }

  unicode.is_default_ignorable(character)
    or unicode.category(character) is :control | :format | :line_separator | :paragraph_separator
}

fn date_problem(text: Str, now: Moment, is_birth: Bool) -> Text? {
  claim (result is none)
    == (date_spec.day(text) is some(typed) and (not is_birth or typed <= time.date(now + 14h)))

  proof date_spec.parses_just_days(text)
  (day, month, _) =
    dates.parts(text) else return "Enter the day, the month and a four-digit year as numbers."
  if month > 12 and 1 <= day <= 12 {
    return "There's no month {month}. Did you swap the day and the month?"
  }

  date = dates.parse(text) else return "There's no such day in the calendar."

  // The family may live anywhere, and no clock is more than 14 hours ahead of UTC.
  if is_birth and date > time.date(now + 14h) { return "That day hasn't come yet." }
  none
}
