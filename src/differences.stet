// Lines up two answers character by character, and says in words how they differ. This only
// explains a dispute. Whether there is one is decided in sealing.stet.
import diff
import text_search
import unicode
import ../share/dates
import ./keyboards

// A character of each answer, as a person would count them. One that's missing is "".
pub data Column { first: Text, second: Text }

pub table Difference | note: Str {
  day_and_month      | "The day and the month are swapped."
  day                | "The day differs."
  month              | "The month differs."
  year               | "The year differs."
  order              | "The two names are the other way round."
  left_empty         | "One answer is empty."
  two_apostrophes    | "The two keyboards made the apostrophe differently."
  two_hyphens        | "The two keyboards made the hyphen differently."
  two_spaces         | "The two keyboards made the space differently."
  two_accents        | "The two keyboards made a letter with an accent differently."
  accent             | "An accent differs."
  capital            | "One has a capital where the other doesn't."
  space              | "The spaces differ."
  punctuation        | "A hyphen, an apostrophe or another sign differs."
  extra_letter       | "One has a letter that the other doesn't."
  letter             | "A letter differs."
  look_alike         | "These only look alike: two keyboards made them in different ways. Type them afresh, without pasting."
  invisible          | "One has an invisible character, which some scripts use to shape a letter. Type them afresh, without pasting."
}

// `keys` has each character that the two keyboards made differently, in the form that both can use.
pub data Comparison { columns: List<Column>, differences: List<Difference>, keys: List<Text> = [] }

pub fn of_words(first: Str, second: Str) -> Comparison {
  columns = align(characters(first), characters(second))
  if first.is_empty() != second.is_empty() {
    return Comparison { columns, differences: [:left_empty] }
  }

  var keys = List<Text>(), rest = List<Column>()
  for column in columns {
    match keyboards.key_for(column.first, column.second) {
      some(key) => if not keys.has(key) { keys.push(key) }
      none => rest.push(column)
    }
  }

  found = keys.map(it => settled_by(it)) + differences_in(rest)
  Comparison { columns, differences: Difference.all.filter(kind => found.has(kind)), keys }
}

table settled_by(key: Str) -> Difference {
  "'"  => :two_apostrophes
  "-"  => :two_hyphens
  " "  => :two_spaces
  else => :two_accents
}

fn differences_in(columns: [Column]) -> List<Difference> {
  (first, second) = (columns.map(it => it.first).join(""), columns.map(it => it.second).join(""))
  if first != second and unicode.nfkc(first) == unicode.nfkc(second) { return [:look_alike] }

  // A joiner can change where one character ends, so the columns needn't show this.
  if first != second and inked(first) == inked(second) { return [:invisible] }
  columns.filter_map(difference_in)
}

// Dates all have the same shape, so each digit is compared with the one in the same place.
pub fn of_dates(first: Str, second: Str) -> Comparison {
  var columns = List<Column>()
  add_side_by_side(edit columns, characters(first), characters(second))
  (day, month, year) = dates.parts(first) else panic("only a date is accepted for this line")
  (other_day, other_month, other_year) = dates.parts(second) else panic("so is the other")

  var differences = List<Difference>()
  if day != month and (day, month) == (other_month, other_day) {
    differences.push(:day_and_month)
  } else {
    if day != other_day { differences.push(:day) }
    if month != other_month { differences.push(:month) }
  }

  if year != other_year { differences.push(:year) }
  Comparison { columns, differences }
}

fn characters(text: Str) -> List<Text> {
  var found = List<Text>()
  for character in unicode.graphemes(text) { found.push(character) }
  found
}

// What a character is lined up by, so that an ë goes above an e, and a dash above a hyphen.
fn outline(character: Str) -> Text {
  keyboards.plain_sign(character) else text_search.fold(character)
}

fn align(first: [Text], second: [Text]) -> List<Column> {
  var columns = List<Column>(), next_first = 0, next_second = 0
  for change in diff.items(first.map(it => outline(it)), second.map(it => outline(it))) {
    :same(i, j) = change else continue
    add_side_by_side(edit columns, first[next_first..i], second[next_second..j])
    columns.push(Column { first: first[i], second: second[j] })
    (next_first, next_second) = (i + 1, j + 1)
  }

  add_side_by_side(edit columns, first[next_first..], second[next_second..])
  columns
}

fn add_side_by_side(edit columns: List<Column>, first: [Text], second: [Text]) {
  for i in 0..max(first.size, second.size) {
    columns.push(Column { first: first.get(i) else "", second: second.get(i) else "" })
  }
}

fn difference_in(column: Column) -> Difference? {
  if column.first == column.second { return none }
  (first, second) = (inked(column.first), inked(column.second))
  if first == second { return :invisible }
  if unicode.nfkc(first) == unicode.nfkc(second) { return :look_alike }
  if unicode.trim(first + second).is_empty() { return :space }
  if is_sign(first) or is_sign(second) { return :punctuation }
  if first.is_empty() or second.is_empty() { return :extra_letter }
  if unicode.equals_no_case(first, second) { return :capital }
  if text_search.fold(first) == text_search.fold(second) { :accent } else { :letter }
}

// Leaves out the joiners and variation selectors that an answer may have.
fn inked(text: Str) -> Text {
  var kept = ""
  for character in text.chars {
    if not unicode.is_default_ignorable(character) { kept.push_char(character) }
  }

  kept
}

fn is_sign(character: Str) -> Bool {
  for part in character.chars {
    if unicode.is_punctuation_or_symbol(part) { return true }
  }

  false
}
