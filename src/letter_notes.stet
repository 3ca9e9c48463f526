// Points out the characters that are easy to paint wrong, since an accent is small on paper.
import unicode
import ./ink { inked }

// `note` is for an accent that has a name here.
pub data Letter { text: Text, needs_care: Bool, note: Text? }

// What a painter reads by going from each letter to the next.
pub spec fn spelled(found: [Letter]) -> [u8] { found.flat_map(letter => letter.text.bytes) }

pub fn letters(line: Str) -> List<Letter> {
  claim spelled(result) == line

  // This starts afresh at each letter, since a proof can't tell that a `for` would reach the end.
  var found = List<Letter>(), rest = line
  while unicode.graphemes(rest).first() is some(text) {
    invariant spelled(found) + rest == line

    rest = rest[text.size..]
    found.push(Letter {
      text,
      needs_care: not plain.has(text[0]) or text.size > 1,
      note: note(text),
    })
  }

  found
}

const plain = ascii_set_where(c => c is 'a'..='z' | 'A'..='Z' | '0'..='9' | ' ')

// A letter with several accents only gets a note if they all have names, since it would otherwise
// seem to have fewer.
fn note(letter: Str) -> Text? {
  parts = inked(unicode.nfd(letter)).chars.list()
  if parts.size < 2 { return none }

  names = parts[1..].filter_map(mark => accent_name(mark, parts[0]))
  if names.size < parts.size - 1 { none } else { "{parts[0]} with {names.join(" and ")}" }
}

// On some Czech, Slovak and Latvian letters, a caron or a cedilla is drawn as another shape.
table accent_name(mark: Char, base: Char) -> Str? {
  '\u{300}' | _                               => "a grave accent, falling to the right"
  '\u{301}' | _                               => "an acute accent, rising to the right"
  '\u{302}' | _                               => "a circumflex, pointing up"
  '\u{303}' | _                               => "a tilde"
  '\u{304}' | _                               => "a bar above"
  '\u{306}' | _                               => "a breve, like a small cup"
  '\u{307}' | _                               => "one dot above"
  '\u{308}' | _                               => "two dots above"
  '\u{30a}' | _                               => "a ring above"
  '\u{30b}' | _                               => "two acute accents"
  '\u{30c}' | 'd' or 'l' or 't' or 'L'        => "a small apostrophe at its upper right"
  '\u{30c}' | _                               => "a caron"
  '\u{323}' | _                               => "one dot below"
  '\u{326}' | _                               => "a comma below"
  '\u{327}' | 'g'                             => "a turned comma above"
  '\u{327}' | 'k' or 'l' or 'n' or 'r'        => "a comma below"
  '\u{327}' | 'G' or 'K' or 'L' or 'N' or 'R' => "a comma below"
  '\u{327}' | _                               => "a cedilla"
  '\u{328}' | _                               => "a hook below, open to the right"
  _         | _                               => none
}

test "accents are named, and other unusual characters are only pointed out" {
  found = letters("Zoé-Søe\u{308} 2 ệẳ").filter(letter => letter.needs_care)
  expect found.map(letter => letter.text) == ["é", "-", "ø", "e\u{308}", "ệ", "ẳ"]
  expect found.filter_map(letter => letter.note) == [
    "e with an acute accent, rising to the right",
    "e with two dots above",
    "e with one dot below and a circumflex, pointing up",
  ]
}

test "a Latvian ģ has its mark above" { expect note("ģ") is some(said) and said.contains("above") }

// These are the accented letters of Europe's Latin alphabets, grouped by eye.
test "each note says how its accent is drawn" {
  for (drawn, alike) in [
    ("a grave accent", "àèìòùẁỳÀÈÌÒÙẀỲ"),
    ("an acute accent", "áćéíĺńóŕśúẃýźÁĆÉÍĹŃÓŔŚÚẂÝŹ"),
    ("a circumflex", "âêîôûŵŷÂÊÎÔÛŴŶ"),
    ("a tilde", "ãñõÃÑÕ"),
    ("a bar above", "āēīōūĀĒĪŌŪ"),
    ("a breve", "ăğĂĞ"),
    ("one dot above", "ċėġżĊĖĠİŻ"),
    ("two dots above", "äëïöüẅÿÄËÏÖÜẄŸ"),
    ("a ring above", "åůÅŮ"),
    ("two acute accents", "őűŐŰ"),
    ("a caron", "čěňřšžČĎĚŇŘŠŤŽ"),
    ("a small apostrophe", "ďľťĽ"),
    ("a cedilla", "çşţÇŞŢ"),
    ("a comma below", "ķļņŗșțĢĶĻŅŖȘȚ"),
    ("a turned comma above", "ģ"),
    ("a hook below", "ąęįųĄĘĮŲ"),
  ] {
    for letter in letters(alike) + letters(unicode.nfd(alike)) {
      expect letter.note is some(said) and said[1..].starts_with(" with {drawn}")
    }
  }
}

test "the letters spell the whole line" (line: Text) {
  expect letters(line).map(letter => letter.text).join("") == line
}

test "the letters are those that a person would count" (noise: Text) {
  line =
    noise + each("", "e\u{308}\u{301}", "🇳🇱🇧🇪🇳", "👩\u{200d}👧", "क्षि", "\u{1112}\u{1161}\u{11ab}")
  expect letters(line).map(letter => letter.text) == unicode.graphemes(line).map(it => Text(it))
}
