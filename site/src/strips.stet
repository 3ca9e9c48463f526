// Lays out a dispute's two rows, so that each reads as the sheet would show it.
import ../../src/disputes/differences { Column }
import ./directions { Level }

// The tiles that stand above each other, one for each row of a strip.
pub data Stack { characters: List<Text>, differs: Bool, level: Level }

// Both rows or just one. Its stacks are in the order of typing.
pub data Strip { authors: List<Text>, stacks: List<Stack> }

// The two answers share a strip if both then read rightly, and otherwise each has its own.
pub fn of_columns(columns: [Column], first_author: Str, second_author: Str) -> List<Strip> {
  (upper, lower) = (Row(columns.map(it => it.first)), Row(columns.map(it => it.second)))
  for levels in [upper.levels_with(lower), lower.levels_with(upper)] {
    if not (upper.reads_rightly(levels) and lower.reads_rightly(levels)) { continue }
    stacks = List.filled_by(columns.size, at => {
      Column { first, second } = columns[at]
      Stack { characters: [first, second], differs: first != second, level: levels[at] }
    })

    return [Strip { authors: [first_author, second_author], stacks }]
  }

  [upper.alone(columns, first_author), lower.alone(columns, second_author)]
}

// An answer without its gaps. `places` says which column each character is in.
type Row { characters: List<Text>, places: List<Size>, levels: List<Level> }

fn Row.new(tiles: [Text]) -> Row {
  var places = List<Size>()
  for at, tile in tiles {
    if not tile.is_empty() { places.push(at) }
  }

  characters = places.map(at => tiles[at])
  Row { levels: directions.levels(characters), characters, places }
}

// A level for each column, which is the other row's wherever this one has a gap.
fn Row.levels_with(self, other: Row) -> List<Level> {
  var levels = Map<Size, Level>()
  for row in [other, self] {
    for i, at in row.places { levels[at] = row.levels[i] }
  }

  List.filled_by(levels.size, at => levels.get(at) else panic("no column is two gaps"))
}

// `levels` has one for each column.
fn Row.reads_rightly(self, levels: [Level]) -> Bool {
  for i, at in @places {
    if directions.may_be_mirrored(@characters[i]) and @levels[i] % 2 != levels[at] % 2 {
      return false
    }

    for j in i + 1..@places.size {
      is_reversed = directions.is_reversed(@levels[i..j + 1])
      if directions.is_reversed(levels[at..@places[j] + 1]) != is_reversed { return false }
    }
  }

  true
}

fn Row.alone(self, columns: [Column], author: Str) -> Strip {
  stacks = List.filled_by(@places.size, i => {
    column = columns[@places[i]]
    Stack {
      characters: [@characters[i]],
      differs: column.first != column.second,
      level: @levels[i],
    }
  })

  Strip { authors: [author], stacks }
}
