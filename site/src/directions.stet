// Which way each character of an answer runs. A browser works that out for text, as on the sheet,
// but not for tiles. This follows its rules, which are in Unicode's annex 9, and leaves out those
// for the direction marks that no answer may have.
import unicode

// 0 runs from left to right, 1 from right to left, and 2 from left to right again inside that.
pub type Level = Int where 0 <= it <= 2

// The annex calls these L, R, AL, EN, AN, ES, CS, ET and ON.
type Class =
  | left_to_right
  | right_to_left
  | arabic_letter
  | digit
  | arabic_digit
  | plus_or_minus
  | separator
  | unit
  | neutral

pub fn levels(characters: [Text]) -> List<Level> {
  var classes = characters.map(it => class_of(it))
  main = if classes.first_where(is_letter) is some(:right_to_left | :arabic_letter) {
    Class.right_to_left
  } else {
    Class.left_to_right
  }

  settle_numbers(edit classes, main)
  settle_brackets(edit classes, bracket_pairs(characters), main)
  List.filled_by(classes.size, i => level_of(settled(classes, i, main), main))
}

// Whether the last of these characters is drawn to the left of the first.
pub fn is_reversed(from_first_to_last: [Level]) -> Bool { from_first_to_last.min() == 1 }

// A sign such as a bracket is drawn the other way round where it runs from right to left.
pub fn may_be_mirrored(character: Str) -> Bool { class_of(character) == :neutral }

table level_of(class: Class, main: Class) -> Level {
  :left_to_right | :left_to_right => 0
  :right_to_left | _              => 1
  _              | _              => 2
}

fn is_letter(class: Class) -> Bool { class is :left_to_right | :right_to_left | :arabic_letter }

// A number takes in the signs that belong to it, and is part of a left-to-right text that it
// follows. These are the rules W2 to W7.
fn settle_numbers(edit classes: List<Class>, main: Class) {
  last_letters = List.filled_by(classes.size, i => classes[..i].last_where(is_letter) else main)
  for i, letter in last_letters {
    if classes[i] == :digit and letter == :arabic_letter { classes[i] = :arabic_digit }
  }

  for i in 2..classes.size {
    match (classes[i - 2], classes[i - 1], classes[i]) {
      (:digit, :plus_or_minus | :separator, :digit) => classes[i - 1] = :digit
      (:arabic_digit, :separator, :arabic_digit) => classes[i - 1] = :arabic_digit
      else => {}
    }
  }

  for i in 0..classes.size {
    if classes[i] != :unit { continue }
    before = classes[..i].last_where(it => it != :unit)
    if before == :digit or classes[i..].first_where(it => it != :unit) == :digit {
      classes[i] = :digit
    }
  }

  for i, letter in last_letters {
    match classes[i] {
      :digit if letter == :left_to_right => classes[i] = :left_to_right
      :arabic_letter => classes[i] = :right_to_left
      :plus_or_minus | :separator | :unit => classes[i] = :neutral
      else => {}
    }
  }
}

// The way that a character pulls the signs beside it.
table pull(class: Class) -> Class? {
  :neutral       => none
  :left_to_right => :left_to_right
  else           => :right_to_left
}

// Both brackets of a pair run the same way (N0).
fn settle_brackets(edit classes: List<Class>, pairs: [(Size, Size)], main: Class) {
  for (open, close) in pairs {
    inside = classes[open..close].filter_map(pull)
    if inside.is_empty() { continue }
    way = if inside.has(main) { main } else { classes[..open].filter_map(pull).last() else main }
    (classes[open], classes[close]) = (way, way)
  }
}

// Where each pair of brackets opens and closes, in the order in which they open.
fn bracket_pairs(characters: [Text]) -> List<(Size, Size)> {
  var pairs = List<(Size, Size)>(), opened = List<(Size, Char)>()
  for i, character in characters {
    sign = character.chars.first() else continue
    match unicode.category(sign) {
      :open_punctuation => opened.push((i, sign))

      // In Unicode, a closing bracket comes one or two after its partner.
      :close_punctuation => {
        at = opened.find_last_where(it => Int(sign) - Int(it.1) is 1 | 2) else continue
        pairs.push((opened[at].0, i))
        opened.truncate(at)
      }
      else => {}
    }
  }

  pairs.sorted()
}

// A space or a sign runs as both its neighbors do, or else as the whole answer does (N1 and N2).
fn settled(classes: [Class], at: Size, main: Class) -> Class {
  if classes[at] != :neutral { return classes[at] }
  before = classes[..at].filter_map(pull).last() else main
  if before == (classes[at..].filter_map(pull).first() else main) { before } else { main }
}

// Stet has no table of these classes, so a rare sign that isn't listed here counts as neutral.
fn class_of(character: Str) -> Class {
  first = character.chars.first() else return :neutral
  match first {
    '0'..='9' | '¹' | '²' | '³' | '\u{6f0}'..='\u{6f9}' | '０'..='９' => :digit
    '⁰' | '⁴'..='⁹' | '₀'..='₉' | '\u{1d7ce}'..='\u{1d7ff}' => :digit
    '\u{660}'..='\u{669}' | '\u{66b}' | '\u{66c}' | '\u{10d30}'..='\u{10d39}' => :arabic_digit
    '+' | '-' | '−' | '＋' | '－' | '\u{fb29}' | '\u{fe62}' | '\u{fe63}' => :plus_or_minus
    ',' | '.' | '/' | ':' | '\u{2044}' | '\u{a0}' | '\u{202f}' | '\u{60c}' => :separator
    '，' | '．' | '\u{ff0f}' | '：' => :separator
    '#' | '%' | '°' | '±' | '‰'..='‴' | '\u{609}' | '\u{60a}' | '\u{66a}' => :unit
    '\u{2b9}' | '\u{2ba}' | '\u{2c6}'..='\u{2cf}' | '\u{fd3e}'..='\u{fd4f}' => :neutral
    _ if unicode.category(first) is :nonspacing_mark | :enclosing_mark => :neutral
    '\u{600}'..='\u{7bf}' | '\u{860}'..='\u{8ff}' => :arabic_letter
    '\u{fb50}'..='\u{fdfc}' | '\u{fe70}'..='\u{fefc}' | '\u{10d00}'..='\u{10d2f}' => :arabic_letter
    '\u{590}'..='\u{85f}' | '\u{fb1d}'..='\u{fb4f}' => :right_to_left
    '\u{10800}'..='\u{10fff}' | '\u{1e800}'..='\u{1efff}' => :right_to_left
    _ if unicode.category(first) == :currency_symbol => :unit
    _ if unicode.is_word_char(first) => :left_to_right
    else => :neutral
  }
}
