// Two answers as rows of tiles, one above the other, with the columns that differ marked.
import ../../src/disputes/differences { Comparison }
import ./strips { Stack }

// Who gave the upper answer and who gave the lower one.
pub data Authors { first: Text, second: Text }

pub view Tiles(comparison: Comparison, authors: Authors) {
  <p class="sr-only">{spelled_out(comparison, authors)}</p>

  for i, strip in strips.of_columns(comparison.columns, authors.first, authors.second) key i {
    <div class="tiles" aria-hidden="true">
      <div class="authors">
        for j, author in strip.authors key j { <span>{author}</span> }
      </div>
      <div class="strip" translate="no"><Run stacks={strip.stacks} level={0}/></div>
    </div>
  }
  <ul class="differences">
    for difference in comparison.differences { <li>{difference.note}</li> }
  </ul>
}

// Stacks that run the same way, with any that run against them nested inside. Each column is one
// piece, so the two rows stay lined up when a long name wraps.
view Run(stacks: List<Stack>, level: Int) {
  <span class="run" dir={if level == 1 { "rtl" } else { "ltr" }}>
    for i, part in parts(stacks, level) key i {
      if part[0].level > level {
        <Run stacks={part} level={level + 1}/>
      } else {
        for j, stack in part key j {
          <span class="column" class.differs={stack.differs}>
            for k, character in stack.characters key k { <Tile character={character}/> }
          </span>
        }
      }
    }
  </span>
}

// Splits the stacks wherever they go above this level or come back to it.
fn parts(stacks: [Stack], level: Int) -> List<List<Stack>> {
  var found = List<List<Stack>>()
  for i, stack in stacks {
    if i == 0 or (stack.level > level) != (stacks[i - 1].level > level) { found.push([]) }
    found[found.size - 1].push(stack)
  }

  found
}

view Tile(character: Str) {
  <span class="tile" class.missing={character.is_empty()} class.space={character == " "}>
    {character}
  </span>
}

// For a screen reader, to which two spellings may sound the same.
fn spelled_out(comparison: Comparison, authors: Authors) -> Text {
  first = comparison.columns.filter_map(column => spoken(column.first)).join(", ")
  second = comparison.columns.filter_map(column => spoken(column.second)).join(", ")
  "{authors.first}: {first}. {authors.second}: {second}."
}

fn spoken(character: Str) -> Text? {
  match character {
    "" => none
    " " => "space"
    else => character
  }
}
