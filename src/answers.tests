import ./differences
import ./letter_notes

// It's already 2 March in Auckland.
fn problem_with(field: Field, typed: Str, occasion: Occasion = :birth) -> Text? {
  problem(occasion, field, typed, time.parse("2027-03-01T12:00:00Z") else never)
}

test "a name in any script is accepted, with or without spaces around it" {
  name =
    each("Zoë", " 't Hart\u{a0}", "Nguyễn", "美咲", "علی\u{200c}رضا", "辻\u{e0100}", "Willem III")
  expect problem_with(:first_name, name) is none
}

test "only the place may be left empty" {
  expect problem_with(:place, each("", "  ")) is none
  expect problem_with(each(:first_name, :second_name), each("", " ", "-", "\u{200d}"))
    == "Type the name as it should be painted."
  expect problem_with(:date, "") is not none
}

test "a line has up to 60 characters, and none that can't be seen" {
  expect problem_with(:place, " " + "é".repeat(60)) is none
  expect problem_with(:place, "é".repeat(61)) == "Only 60 characters fit on a line."
  expect problem_with(:place, each("Del\nft", "Del\u{200b}ft", "\u{202e}Delft", "\u{3164}"))
      is some(why)
    and why.contains("invisible")
}

test "the blank that's left where a picture was pasted can't be seen either" {
  expect problem_with(:first_name, "Zoë\u{fffc}") is some(why) and why.contains("invisible")
}

// Those that Unicode says to leave undrawn, and those that its charts show as a blank.
fn characters_without_ink() -> List<Char> {
  var found: List<Char> = [
    '\u{2800}', '\u{fffc}', '\u{13441}', '\u{13442}', '\u{16fe4}', '\u{1d159}',
  ]
  for code in 0..=0x10ffff {
    if Char.of(code) is some(it) and unicode.is_default_ignorable(it) { found.push(it) }
  }

  found
}

fn notes_on(line: Str) -> List<Text> { letter_notes.letters(line).filter_map(it => it.note) }

test "a character without ink is refused, or else is named in a dispute and hides no accent" {
  (before, after) = each(("", "Zoë"), ("Zo", "ë"), ("Zoë", ""), ("Zoë ", "An"), ("लक्", "ष्मी"))
  for character in characters_without_ink() {
    (plain, typed) = ("{before}{after}", Text(unicode.trim("{before}{character}{after}")))
    if typed == plain or problem_with(:first_name, typed) is not none { continue }
    expect differences.of_words(plain, typed).differences is [it] and it.note.contains("invisible")
    expect differences.of_words("{plain} de", "{typed} De").differences.has(:capital)
    expect notes_on(typed) == notes_on(plain)
  }
}

test "a date has to exist" {
  expect problem_with(:date, "29-02-2024") is none
  expect problem_with(:date, each("29-02-2025", "00-01-2025", "13-13-2025"))
    == "There's no such day in the calendar."
  expect problem_with(:date, "04-13-2026")
    == "There's no month 13. Did you swap the day and the month?"
}

test "a wedding may be in the future, but not a birth" {
  expect problem_with(:date, "02-03-2027") is none
  expect problem_with(:date, "03-03-2027") == "That day hasn't come yet."
  expect problem_with(:date, each("03-03-2027", "31-12-9999", "01-05-1977"), :wedding) is none
}
