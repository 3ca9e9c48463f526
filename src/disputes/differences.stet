// Says in words how two answers differ. This only explains a dispute. Whether there is one is
// decided in sealing.stet.
import text_search
import unicode
import ../../share/dates
import ../../share/inscription { Kind }
import ../../share/measures
import ./alignment { characters, Column, is_space_or_sign, Piece }
import ./keyboards
import ./word_order

pub table Difference | note: Str {
  day_and_month      | "The day and the month are swapped."
  day                | "The day differs."
  month              | "The month differs."
  year               | "The year differs."
  morning_or_evening | "One may have meant the morning, and the other the evening."
  hour               | "The hour differs."
  minutes            | "The minutes differ."
  weight             | "The weight differs."
  length             | "The length differs."
  order              | "The two names are the other way round."
  left_empty         | "One answer is empty."
  word_order         | "The words are in another order."
  swapped_letters    | "Two letters are swapped."
  two_apostrophes    | "The two keyboards made the apostrophe differently."
  two_hyphens        | "The two keyboards made the hyphen differently."
  two_spaces         | "The two keyboards made the space differently."
  two_accents        | "The two keyboards made a letter with an accent differently."
  accent             | "An accent differs."
  capital            | "One has a capital where the other doesn't."
  space              | "The spaces differ."
  punctuation        | "A hyphen, an apostrophe or another sign differs."
  extra_letter       | "One has a letter that the other doesn't."
  letter             | "A letter differs."
  look_alike         | "These only look alike: two keyboards made them in different ways. Type them afresh, without pasting."
  invisible          | "One has an invisible character, which some scripts use to shape a letter. Type them afresh, without pasting."
}

// `keys` has each character that the two keyboards made differently, in the form that both can use.
pub data Comparison { columns: List<Column>, differences: List<Difference>, keys: List<Text> = [] }

pub fn of_answers(kind: Kind, first: Str, second: Str) -> Comparison {
  // A missing number is explained as missing words are.
  if first.is_empty() or second.is_empty() { return of_words(first, second) }
  match kind {
    :words => of_words(first, second)
    :date => of_dates(first, second)
    :time => of_times(first, second)
    :weight => Comparison { columns: digit_columns(first, second), differences: [:weight] }
    :length => Comparison { columns: digit_columns(first, second), differences: [:length] }
  }
}

// What each of the two relatives has for one name, or for a part of one.
pub data Pair { first: Text, second: Text }

// If one of the plate's `other` names has these two the other way round, as partners or twins may,
// the notes and keys come from each name and its counterpart there.
pub fn of_name(name: Pair, others: [Pair]) -> Comparison {
  comparison = of_words(name.first, name.second)
  other = others.filter(it => are_other_way_round(name, it)).min_by(it => crosswise_slips(name, it))
    else return comparison
  (one, another) = (of_words(name.first, other.second), of_words(other.first, name.second))
  Comparison {
    columns: comparison.columns,
    differences: each_once([Difference.order] + one.differences + another.differences),
    keys: one.keys + another.keys.filter(key => not one.keys.has(key)),
  }
}

fn are_other_way_round(name: Pair, other: Pair) -> Bool {
  (first, second) = (bare_letters(name.first), bare_letters(name.second))
  if first != bare_letters(other.second) or second != bare_letters(other.first) { return false }
  first != second
    or crosswise_slips(name, other)
      < slips(name.first, name.second) + slips(other.first, other.second)
}

fn crosswise_slips(name: Pair, other: Pair) -> Int {
  slips(name.first, other.second) + slips(other.first, name.second)
}

// Two names or words are taken to be the same one just if they have these in common.
pub fn bare_letters(text: Str) -> Text {
  characters(inked(text))
    .map(it => alignment.outline(it))
    .filter(it => not is_space_or_sign(it))
    .join("")
}

// How far apart two spellings are. An accent and a capital on one letter count as two.
pub fn slips(first: Str, second: Str) -> Int {
  alignment.line_up(first, second)
    .flat_map(piece => piece.columns())
    .sum(column => differences_in_column(column).size)
}

fn each_once(found: [Difference]) -> List<Difference> {
  Difference.all.filter(kind => found.has(kind))
}

pub fn of_words(first: Str, second: Str) -> Comparison {
  var pieces = alignment.line_up(first, second)
  columns = pieces.flat_map(piece => piece.columns())
  if first.is_empty() != second.is_empty() {
    return Comparison { columns, differences: [:left_empty] }
  }

  // Words and letters that have moved are put back, to see what else differs.
  var found = List<Difference>()
  if word_order.put_back(first, second) is some(parts) {
    found.push(:word_order)
    pieces = parts.flat_map(it => alignment.line_up(it.first, it.second))
  }

  if pieces.any(piece => piece is :swap(_, _)) { found.push(:swapped_letters) }

  var keys = List<Text>(), rest = List<Column>()
  for column in pieces.flat_map(piece => with_letters_put_back(piece)) {
    match keyboards.key_for(column.first, column.second) {
      some(key) => if not keys.has(key) { keys.push(key) }
      none => rest.push(column)
    }
  }

  found += keys.map(it => settled_by(it)) + differences_in(rest)
  Comparison { columns, differences: each_once(found), keys }
}

fn with_letters_put_back(piece: Piece) -> List<Column> {
  :swap(left, right) = piece else return piece.columns()
  columns: List<Column> = [
    Column { first: left.first, second: right.second },
    Column { first: right.first, second: left.second },
  ]

  // In Eline against Leine, the capital has stayed where it was.
  if columns.any(has_one_capital) and not piece.columns().any(has_one_capital) {
    return columns.map(it => Column { first: small(it.first), second: small(it.second) })
  }

  columns
}

fn has_one_capital(column: Column) -> Bool { is_capital(column.first) != is_capital(column.second) }

fn small(letter: Str) -> Text { unicode.nfc(unicode.lower(letter)) }

table settled_by(key: Str) -> Difference {
  "'"  => :two_apostrophes
  "-"  => :two_hyphens
  " "  => :two_spaces
  else => :two_accents
}

fn differences_in(columns: [Column]) -> List<Difference> {
  (first, second) = (columns.map(it => it.first).join(""), columns.map(it => it.second).join(""))
  if first != second and unicode.nfkc(first) == unicode.nfkc(second) { return [:look_alike] }

  // A joiner can change where one character ends, so the columns needn't show this.
  if first != second and inked(first) == inked(second) { return [:invisible] }
  columns.flat_map(differences_in_column)
}

// If two numbers have the same shape, each digit is compared with the one in the same place.
fn digit_columns(first: Str, second: Str) -> List<Column> {
  (upper, lower) = (characters(first), characters(second))
  if upper.size != lower.size {
    return alignment.line_up(first, second).flat_map(piece => piece.columns())
  }

  List.filled_by(upper.size, i => Column { first: upper[i], second: lower[i] })
}

fn of_times(first: Str, second: Str) -> Comparison {
  (hour, minutes) = measures.parse_time(first) else panic("only a time is accepted for this line")
  (other_hour, other_minutes) = measures.parse_time(second) else panic("so is the other")

  var differences = List<Difference>()
  if minutes == other_minutes and (hour - other_hour).abs() == 12 {
    differences.push(:morning_or_evening)
  } else {
    if hour != other_hour { differences.push(:hour) }
    if minutes != other_minutes { differences.push(:minutes) }
  }

  Comparison { columns: digit_columns(first, second), differences }
}

fn of_dates(first: Str, second: Str) -> Comparison {
  (day, month, year) = dates.parts(first) else panic("only a date is accepted for this line")
  (other_day, other_month, other_year) = dates.parts(second) else panic("so is the other")

  var differences = List<Difference>()
  if day != month and (day, month) == (other_month, other_day) {
    differences.push(:day_and_month)
  } else {
    if day != other_day { differences.push(:day) }
    if month != other_month { differences.push(:month) }
  }

  if year != other_year { differences.push(:year) }
  Comparison { columns: digit_columns(first, second), differences }
}

fn differences_in_column(column: Column) -> List<Difference> {
  if column.first == column.second { return [] }
  (first, second) = (inked(column.first), inked(column.second))
  if first == second { return [:invisible] }
  if unicode.nfkc(first) == unicode.nfkc(second) { return [:look_alike] }
  if unicode.trim(first + second).is_empty() { return [:space] }
  if is_space_or_sign(first) or is_space_or_sign(second) { return [:punctuation] }
  if first.is_empty() or second.is_empty() { return [:extra_letter] }
  if unicode.equals_no_case(unicode.nfc(first), unicode.nfc(second)) { return [:capital] }
  if text_search.fold(first) != text_search.fold(second) { return [:letter] }
  if has_one_capital(column) { [:accent, :capital] } else { [:accent] }
}

fn is_capital(character: Str) -> Bool { character.chars.any(it => unicode.is_upper(it)) }

// Leaves out the joiners and variation selectors that an answer may have.
fn inked(text: Str) -> Text {
  var kept = ""
  for character in text.chars {
    if not unicode.is_default_ignorable(character) { kept.push_char(character) }
  }

  kept
}
