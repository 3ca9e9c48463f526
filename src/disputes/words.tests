import ./alignment { characters }

// The columns that differ, each written as "first/second".
pub fn marked(comparison: Comparison) -> List<Text> {
  comparison.columns.filter(it => it.first != it.second).map(it => "{it.first}/{it.second}")
}

fn check_words(first: Str, second: Str, columns: List<Text>, differences: List<Difference>) {
  comparison = of_words(first, second)
  expect marked(comparison) == columns
  expect comparison.differences == differences
}

test "just the characters that differ are marked, and each kind is named" {
  check_words("Zoë", "Zoë", [], [])
  check_words("Zoë", "Zoe", ["ë/e"], [:accent])
  check_words("Renée", "Renèe", ["é/è"], [:accent])
  check_words("Søren", "Soren", ["ø/o"], [:accent])
  check_words("van Dijk", "Van Dijk", ["v/V"], [:capital])
  check_words("IJsbrand", "Ijsbrand", ["J/j"], [:capital])
  check_words("de Vries", "deVries", [" /"], [:space])
  check_words("Anne-Marie", "Anne Marie", ["-/ "], [:punctuation])
  check_words("'t Hart", "’t Hart", ["'/’"], [:two_apostrophes])
  check_words("Mathijs", "Matthijs", ["/t"], [:extra_letter])
  check_words("Carel", "Karel", ["C/K"], [:letter])
  check_words(
    "Chloë de Wit",
    "Chloé De Witt",
    ["ë/é", "d/D", "/t"],
    [:accent, :capital, :extra_letter],
  )
  check_words("", "Ee", ["/E", "/e"], [:left_empty])
}

test "a missing letter is named beside a hyphen or a space that also differs" {
  check_words("Anne Marie", "Ann-Marie", ["e/", " /-"], [:punctuation, :extra_letter])
  expect of_words("Annemarie", "Ann-marie").differences == [:punctuation, :extra_letter]
  expect of_words("Annemarie", "Ann marie").differences == [:space, :extra_letter]
  check_words("Anne Marie", "Anne-Marie", [" /-"], [:punctuation])
}

test "a difference that can't be seen is explained" {
  check_words("Zoë", "Zoe\u{308}", ["ë/e\u{308}"], [:two_accents])
  check_words("Dĳk", "Dijk", ["ĳ/i", "/j"], [:look_alike])
  check_words("de Wit", "De\u{a0}Wit", ["d/D", " /\u{a0}"], [:two_spaces, :capital])
  check_words("de Wit", "De\u{2009}Wit", ["d/D", " /\u{2009}"], [:capital, :look_alike])
}

test "a joiner that only one answer has isn't blamed on the letter before it" {
  expect of_words("Zoë", "Zoë\u{200d}").differences is [difference]
    and difference.note.contains("invisible")
}

test "a look-alike is named as one even if it has a joiner too" {
  check_words("de Ａ", "De A\u{200d}", ["d/D", "Ａ/A\u{200d}"], [:capital, :look_alike])
}

fn notes_on(first: Str, second: Str) -> List<Text> {
  of_words(first, second).differences.map(it => Text(it.note))
}

const swap_note = "Two letters are swapped."

test "two letters that have changed places are said to be swapped" {
  expect notes_on("Marie", "Maire") == [swap_note] and notes_on("Thijs", "Thjis") == [swap_note]
  expect notes_on("Anne", "Ane") == [Difference.extra_letter.note]
}

test "a capital that stays at the front isn't part of a swap" {
  check_words("Eline", "Leine", ["E/L", "l/e"], [:swapped_letters])
  check_words("Eline", "leine", ["E/l", "l/e"], [:swapped_letters, :capital])
}

test "an accent doesn't hide a capital on the same letter" {
  check_words("Émile", "emile", ["É/e"], [:accent, :capital])
}

fn check_nothing_is_hidden(first: Str, second: Str) {
  comparison = of_words(first, second)
  expect comparison.columns.map(it => it.first).join("") == first
  expect comparison.columns.map(it => it.second).join("") == second
  expect marked(comparison).is_empty() == (first == second)
  expect comparison.differences.is_empty() == (first == second)
}

test "both answers are shown whole, and are marked just if they differ" (
  first: Text,
  second: Text,
) {
  check_nothing_is_hidden(first, second)
}

test "answers that are nearly the same are shown whole, and are marked just if they differ" (
  first: List<u8>,
  second: List<u8>,
) {
  pieces: [Str] = ["e", "é", "E", "\u{301}", " ", "-", "n", "ĳ"]
  check_nothing_is_hidden(
    first.map(n => pieces[n % 8]).join(""),
    second.map(n => pieces[n % 8]).join(""),
  )
}

// ## Letters beside spaces and signs

const some_letters: [Str] = ["a", "n", "e", "7", "ש", "कि", "Ⅲ"]
const some_signs: [Str] = [" ", "-", ",", "'", "’", "–", "\u{a0}", ".", "&"]

// Returns an answer, and its letters.
fn letters_and_signs(picks: [u8]) -> (Text, List<Text>) {
  pieces =
    picks.map(n => Text(if n % 2 == 0 { some_letters[n / 2 % 7] } else { some_signs[n / 2 % 9] }))
  ("x{pieces.join("")}x", pieces.filter(it => some_letters.has(it)))
}

fn names_a_letter(found: [Difference]) -> Bool { found.has(:extra_letter) or found.has(:letter) }

test "other letters are always named, whatever spaces and signs there are" (
  one: List<u8>,
  other: List<u8>,
) {
  ((first, first_letters), (second, second_letters)) =
    (letters_and_signs(one), letters_and_signs(other))
  found = of_words(first, second).differences
  if first_letters.sorted() != second_letters.sorted() { expect names_a_letter(found) }
  if first_letters != second_letters {
    expect names_a_letter(found) or found.has(:swapped_letters) or found.has(:word_order)
  }
}

test "a letter that only one has stands over a gap, whatever is beside it" {
  joints = some_signs.map(it => Text(it)) + [""]
  for letter in some_letters {
    for one in joints {
      for other in joints {
        for first in ["Bo{letter}{one}Jo", "Bo{one}{letter}Jo"] {
          comparison = of_words(first, "Bo{other}Jo")
          expect marked(comparison).has("{letter}/") and comparison.differences.has(:extra_letter)
        }
      }
    }
  }
}

test "a space or a sign that's one place off isn't put down to a letter" {
  for sign in some_signs {
    (meant, slip) = ("Anne{sign}Marie", "Ann{sign}eMarie")
    expect of_words(meant, slip).differences is [:space | :punctuation]
    expect of_words(slip, meant).differences is [:space | :punctuation]
  }
}

// ## Slips that are made on purpose

// These have double letters, repeated pairs, accents and other scripts.
const names: [Str] = [
  "Marie", "Thijs", "Hannah", "Anna", "Barbara", "Renée", "Zoë", "Nguye\u{302}\u{303}n", "Sanne",
  "Anne-Marije", "D'Hondt", "Aaron", "Наташа", "שרה",
]

fn has_letter(character: Str) -> Bool { character.chars.any(it => unicode.is_letter(it)) }

// Each way of swapping two neighboring letters that aren't the same.
fn swaps_of(name: Str) -> List<Text> {
  var found = List<Text>()
  for i in 1..characters(name).size {
    var letters = characters(name)
    if letters[i - 1] == letters[i] or not letters[i - 1..i + 1].all(it => has_letter(it)) {
      continue
    }

    letters.swap(i - 1, i)
    found.push(letters.join(""))
  }

  found
}

test "a swap is named and marked wherever it is" {
  name = names[each(0..names.size)]
  for swapped in swaps_of(name) {
    expect notes_on(name, swapped) == [swap_note] and notes_on(swapped, name) == [swap_note]
    expect marked(of_words(name, swapped)).size == 2
    for again in swaps_of("Fleur") {
      expect notes_on("{name} Fleur", "{swapped} {again}") == [swap_note]
    }
  }
}

test "a swap and another slip are both named, whichever comes first" {
  (meant, slip, kind) = each(
    ("Wit", "wit", Difference.capital),
    ("Wít", "Wit", Difference.accent),
    ("Wit", "Witt", Difference.extra_letter),
    ("Wit", "Wid", Difference.letter),
    ("de Wit", "deWit", Difference.space),
    ("'t Wit", "’t Wit", Difference.two_apostrophes),
  )

  for name in names {
    for swapped in swaps_of(name) {
      expected = [Text(swap_note), Text(kind.note)].sorted()
      expect notes_on("{name} {meant}", "{swapped} {slip}").sorted() == expected
      expect notes_on("{slip} {name}", "{meant} {swapped}").sorted() == expected
    }
  }
}

test "a letter that's dropped or changed isn't taken for a swap" {
  name = names[each(0..names.size)]
  for i, letter in characters(name) {
    if not has_letter(letter) { continue }
    (before, after) = (characters(name)[..i].join(""), characters(name)[i + 1..].join(""))
    expect notes_on(name, before + after) == [Difference.extra_letter.note]
    expect notes_on(name, "{before}x{after}") == [Difference.letter.note]
  }
}

test "on one letter, an accent and a capital are each named just if they differ" {
  // The accent, and whether it's a capital.
  forms: [(Str, Str, Bool)] = [
    ("e", "", false), ("E", "", true), ("é", "acute", false), ("É", "acute", true),
    ("e\u{301}", "acute", false), ("E\u{301}", "acute", true), ("è", "grave", false),
    ("E\u{300}", "grave", true),
  ]

  for (one, accent, is_capital) in forms {
    for (other, other_accent, is_other_capital) in forms {
      found = of_words("{one}mile", "{other}mile").differences
      expect found.has(:accent) == (accent != other_accent)
      expect found.has(:capital) == (is_capital != is_other_capital)
    }
  }
}
