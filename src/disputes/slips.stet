// What differs in characters that are lined up, and so how alike two spellings are.
import text_search
import unicode
import ../ink { inked }
import ./alignment { characters, is_space_or_sign }
import ./differences { Column, Difference }

// What each of the two relatives has for one name, or for a part of one.
pub data Pair { first: Text, second: Text }

// Two names or words are taken to be the same one just if they have these in common.
pub fn bare_letters(text: Str) -> Text {
  characters(inked(text))
    .map(it => alignment.outline(it))
    .filter(it => not is_space_or_sign(it))
    .join("")
}

// How far apart two spellings are. An accent and a capital on one letter count as two.
pub fn between(first: Str, second: Str) -> Int {
  alignment.columns(first, second).sum(column => differences_in_column(column).size)
}

pub fn differences_in(columns: [Column]) -> List<Difference> {
  (first, second) = (columns.map(it => it.first).join(""), columns.map(it => it.second).join(""))

  // One column needn't show either of these. A joiner can change where a character ends, and the
  // look-alike of ĳ is two characters. No two answers pass both tests.
  if first != second {
    if inked(first) == inked(second) { return [:invisible] }
    if unicode.nfkc(first) == unicode.nfkc(second) { return [:look_alike] }
  }

  columns.flat_map(differences_in_column)
}

fn differences_in_column(column: Column) -> List<Difference> {
  if column.first == column.second { return [] }

  // The same two tests find one that's beside other slips. A joiner comes first, since the rest
  // look at the characters without it.
  (first, second) = (inked(column.first), inked(column.second))
  if first == second { return [:invisible] }
  if unicode.nfkc(first) == unicode.nfkc(second) { return [:look_alike] }
  if unicode.trim(first + second).is_empty() { return [:space] }
  if is_space_or_sign(first) or is_space_or_sign(second) { return [:punctuation] }
  if first.is_empty() or second.is_empty() { return [:extra_letter] }
  if unicode.equals_no_case(unicode.nfc(first), unicode.nfc(second)) { return [:capital] }
  if text_search.fold(first) != text_search.fold(second) { return [:letter] }
  if has_one_capital(column) { [:accent, :capital] } else { [:accent] }
}

pub fn has_one_capital(column: Column) -> Bool {
  is_capital(column.first) != is_capital(column.second)
}

fn is_capital(character: Str) -> Bool { character.chars.any(it => unicode.is_upper(it)) }
