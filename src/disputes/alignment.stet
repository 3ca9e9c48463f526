// Lines up two answers, in the way that takes the fewest slips to explain.
import text_search
import unicode
import ../../share/rare_letters
import ./differences { Column }
import ./keyboards

// In a swap, two neighboring letters have changed places.
pub type Piece = single(Column) | swap(Column, Column)

pub fn Piece.columns(self) -> List<Column> {
  match self {
    :single(column) => [column]
    :swap(left, right) => [left, right]
  }
}

pub fn characters(text: Str) -> List<Text> {
  var found = List<Text>()
  for character in unicode.graphemes(text) { found.push(character) }
  found
}

// What's left of a character without its accent or capital, or its keyboard's way of making it.
pub fn outline(character: Str) -> Text {
  keyboards.plain_sign(character) else text_search.fold(rare_letters.fold(character))
}

// Anything but a space or a sign counts as a letter, even a digit.
pub fn is_space_or_sign(character: Str) -> Bool {
  character.chars.any(it => it.is_space() or unicode.is_punctuation_or_symbol(it))
    and not character.chars.any(it => unicode.is_letter(it) or unicode.is_digit(it))
}

// A swap costs less than two accents, so that Renée against Reneé is one. A missing sign costs less
// than a missing letter, so that in Anne-Marie against Ann-eMarie it's the hyphen that has moved.
const keyboard_cost = 1
const accent_or_capital_cost = 3
const swap_cost = 5
const missing_sign_cost = 9
const missing_letter_cost = 10

// `plain` is the same however a keyboard made the character.
data Character { text: Text, plain: Text, outline: Text, is_letter: Bool }

fn Character.new(text: Str) -> Character {
  plain = keyboards.plain_sign(text) else unicode.nfc(text)
  Character { text, plain, outline: outline(text), is_letter: not is_space_or_sign(text) }
}

fn Character.gap_cost(self) -> Int {
  if @is_letter { missing_letter_cost } else { missing_sign_cost }
}

// How many characters the next piece takes from each answer, and the cost from there to the end.
data Step { first: Size, second: Size, cost: Int }

pub fn line_up(first: Str, second: Str) -> List<Piece> {
  upper = characters(first).map(it => Character(it))
  lower = characters(second).map(it => Character(it))
  steps = cheapest_steps(upper, lower)

  var pieces = List<Piece>(), i = 0, j = 0
  while i < upper.size or j < lower.size {
    step = steps[i][j]
    column = Column {
      first: if step.first > 0 { upper[i].text } else { "" },
      second: if step.second > 0 { lower[j].text } else { "" },
    }

    if step.first == 2 {
      pieces.push(:swap(column, Column { first: upper[i + 1].text, second: lower[j + 1].text }))
    } else {
      pieces.push(:single(column))
    }

    (i, j) = (i + step.first, j + step.second)
  }

  pieces
}

pub fn columns(first: Str, second: Str) -> List<Column> {
  line_up(first, second).flat_map(piece => piece.columns())
}

// The best step from each pair of places in the two answers, worked out from their ends.
fn cheapest_steps(upper: [Character], lower: [Character]) -> List<List<Step>> {
  var steps =
    List.filled(upper.size + 1, List.filled(lower.size + 1, Step { first: 0, second: 0, cost: 0 }))
  for i in reverse 0..=upper.size {
    for j in reverse 0..=lower.size {
      var best: Step? = none
      for (first, second) in [(1, 1), (2, 2), (1, 0), (0, 1)] {
        if i + first > upper.size or j + second > lower.size { continue }
        here = cost_of(upper[i..i + first], lower[j..j + second]) else continue
        cost = here + steps[i + first][j + second].cost
        if best is not some(step) or cost < step.cost { best = Step { first, second, cost } }
      }

      if best is some(step) { steps[i][j] = step }
    }
  }

  steps
}

// Returns none if these characters can't make one piece.
fn cost_of(upper: [Character], lower: [Character]) -> Int? {
  match (upper, lower) {
    ([a], [b]) => column_cost(a, b)
    ([a, b], [c, d]) => {
      if not (a.is_letter and b.is_letter and a.outline == d.outline and b.outline == c.outline) {
        return none
      }

      swap_cost + (try column_cost(a, d)) + (try column_cost(b, c))
    }
    else => upper.sum(it => it.gap_cost()) + lower.sum(it => it.gap_cost())
  }
}

fn column_cost(first: Character, second: Character) -> Int? {
  if first.text == second.text { return 0 }
  if first.outline == second.outline {
    return if first.plain == second.plain { keyboard_cost } else { accent_or_capital_cost }
  }

  // A letter above a sign would be two slips that pass for one.
  if first.is_letter != second.is_letter { return none }

  // This is just under two gaps, so that a character is put above the one that it replaces.
  first.gap_cost() + second.gap_cost() - 1
}
