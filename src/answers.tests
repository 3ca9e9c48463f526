import ../share/inscription { Extra, Kind }
import ./disputes/words { of_words }
import ./letter_notes

// It's already 2 March in Auckland.
fn problem_with(field: Field, typed: Str, occasion: Occasion = :birth) -> Text? {
  problem(occasion, field, typed, time.parse("2027-03-01T12:00:00Z") else never)
}

test "a name in any script is accepted, with or without spaces around it" {
  name =
    each("Zoë", " 't Hart\u{a0}", "Nguyễn", "美咲", "علی\u{200c}رضا", "辻\u{e0100}", "Willem III")
  expect problem_with(:first_name, name) is none
}

test "of the original four, only the place may be left empty" {
  expect problem_with(:place, each("", "  ")) is none
  expect problem_with(each(:first_name, :second_name), each("", " ", "-", "\u{200d}"))
    == "Type the name as it should be painted."
  expect problem_with(:date, "") is not none
}

test "a line has up to 60 characters, and none that can't be seen" {
  expect problem_with(:place, " " + "é".repeat(60)) is none
  expect problem_with(:place, "é".repeat(61)) == "Only 60 characters fit on a line."
  expect problem_with(:place, each("Del\nft", "Del\u{200b}ft", "\u{202e}Delft", "\u{3164}"))
      is some(why)
    and why.contains("invisible")
}

test "the blank that's left where a picture was pasted can't be seen either" {
  expect problem_with(:first_name, "Zoë\u{fffc}") is some(why) and why.contains("invisible")
}

// Those that Unicode says to leave undrawn, and those that its charts show as a blank.
fn characters_without_ink() -> List<Char> {
  var found: List<Char> = [
    '\u{2800}', '\u{fffc}', '\u{13441}', '\u{13442}', '\u{16fe4}', '\u{1d159}',
  ]
  for code in 0..=0x10ffff {
    if Char.of(code) is some(it) and unicode.is_default_ignorable(it) { found.push(it) }
  }

  found
}

fn notes_on(line: Str) -> List<Text> { letter_notes.letters(line).filter_map(it => it.note) }

test "a character without ink is refused, or else is named in a dispute and hides no accent" {
  (before, after) = each(("", "Zoë"), ("Zo", "ë"), ("Zoë", ""), ("Zoë ", "An"), ("लक्", "ष्मी"))
  for character in characters_without_ink() {
    (plain, typed) = ("{before}{after}", Text(unicode.trim("{before}{character}{after}")))
    if typed == plain or problem_with(:first_name, typed) is not none { continue }
    expect of_words(plain, typed).differences is [it] and it.note.contains("invisible")
    expect of_words("{plain} de", "{typed} De").differences.has(:capital)
    expect notes_on(typed) == notes_on(plain)
  }
}

test "a date has to exist" {
  expect problem_with(:date, "29-02-2024") is none
  expect problem_with(:date, each("29-02-2025", "00-01-2025", "13-13-2025"))
    == "There's no such day in the calendar."
  expect problem_with(:date, "04-13-2026")
    == "There's no month 13. Did you swap the day and the month?"
}

test "a wedding may be in the future, but not a birth" {
  expect problem_with(:date, "02-03-2027") is none
  expect problem_with(:date, "03-03-2027") == "That day hasn't come yet."
  expect problem_with(:date, each("03-03-2027", "31-12-9999", "01-05-1977"), :wedding) is none
}

fn extra(kind: Kind) -> Field { :extra(Extra { number: 1, label: "Any", kind }) }

test "any extra line may be left empty" (kind: Kind) {
  expect problem_with(extra(kind), each("", " \u{a0}")) is none
}

test "extra words are like a name, and an extra date may be in the future" {
  typed = each("Daan en Renée", "-", "Del\u{200b}ft", "é".repeat(60), "é".repeat(61))
  expect problem_with(extra(:words), typed) == problem_with(:first_name, typed)
  expect problem_with(extra(:date), "05-06-2030") is none
  expect problem_with(extra(:date), "29-02-2025") == "There's no such day in the calendar."
}

test "a time, a weight or a length that doesn't fit is refused, saying what to type" {
  for (kind, accepted, refused, what) in [
    (
      Kind.time,
      "00:00|09:05|23:59",
      "24:00|09:60|09:5|09:|:05|9:05|0905|09.05",
      "hour from 0 to 23",
    ),
    (:weight, "200|7000| 3450 ", "199|7001|3.450|3,45|0450|+450|3 450|3450g|٣٤٥٠", "200 to 7000"),
    (:length, "20|70|20½|70½", "19|71|19½|½|050|50,5|50.5|50 ½|50½½", "20 to 70"),
  ] {
    for typed in accepted.split('|') { expect problem_with(extra(kind), typed) is none }
    for typed in refused.split('|') {
      expect problem_with(extra(kind), typed) is some(why) and why.contains(what)
    }
  }

  expect problem_with(extra(:weight), "9".repeat(30)) is not none
}
