// How two lines of words differ.
import unicode
import ./alignment { Piece }
import ./differences { Column, Comparison, Difference, each_once }
import ./keyboards { Key }
import ./slips { differences_in, has_one_capital }
import ./word_order

pub fn of_words(first: Str, second: Str) -> Comparison {
  var pieces = alignment.line_up(first, second)
  columns = pieces.flat_map(piece => piece.columns())
  if first.is_empty() != second.is_empty() {
    return Comparison { columns, differences: [:left_empty] }
  }

  // Words and letters that have moved are put back, to see what else differs.
  var found = List<Difference>()
  if word_order.put_back(first, second) is some(parts) {
    found.push(:word_order)
    pieces = parts.flat_map(it => alignment.line_up(it.first, it.second))
  }

  if pieces.any(piece => piece is :swap(_, _)) { found.push(:swapped_letters) }

  var keys = List<Key>(), rest = List<Column>()
  for column in pieces.flat_map(piece => with_letters_put_back(piece)) {
    match keyboards.key_for(column.first, column.second) {
      some(key) => if not keys.has(key) { keys.push(key) }
      none => rest.push(column)
    }
  }

  found += keys.map(it => it.settles) + differences_in(rest)
  Comparison { columns, differences: each_once(found), keys: keys.map(it => it.text) }
}

fn with_letters_put_back(piece: Piece) -> List<Column> {
  :swap(left, right) = piece else return piece.columns()
  columns: List<Column> = [
    Column { first: left.first, second: right.second },
    Column { first: right.first, second: left.second },
  ]

  // In Eline against Leine, the capital has stayed where it was.
  if columns.any(has_one_capital) and not piece.columns().any(has_one_capital) {
    return columns.map(it => Column { first: small(it.first), second: small(it.second) })
  }

  columns
}

fn small(letter: Str) -> Text { unicode.nfc(unicode.lower(letter)) }
