// Two answers as rows of tiles, one above the other, with the columns that differ marked.
import ../../src/differences { Comparison }

// Who gave the upper answer and who gave the lower one.
pub data Authors { first: Text, second: Text }

pub view Tiles(comparison: Comparison, authors: Authors) {
  <p class="sr-only">{spelled_out(comparison, authors)}</p>

  // Each column is one piece, so the two rows stay lined up when a long name wraps.
  <div class="tiles" aria-hidden="true">
    <div class="authors"><span>{authors.first}</span> <span>{authors.second}</span></div>
    <div class="strip" dir="auto" translate="no">
      for i, column in comparison.columns key i {
        <div class="column" class.differs={column.first != column.second}>
          <Tile character={column.first}/>
          <Tile character={column.second}/>
        </div>
      }
    </div>
  </div>
  <ul class="differences">
    for difference in comparison.differences { <li>{difference.note}</li> }
  </ul>
}

view Tile(character: Str) {
  <span class="tile" class.missing={character.is_empty()} class.space={character == " "}>
    {character}
  </span>
}

// For a screen reader, to which two spellings may sound the same.
fn spelled_out(comparison: Comparison, authors: Authors) -> Text {
  first = comparison.columns.filter_map(column => spoken(column.first)).join(", ")
  second = comparison.columns.filter_map(column => spoken(column.second)).join(", ")
  "{authors.first}: {first}. {authors.second}: {second}."
}

fn spoken(character: Str) -> Text? {
  match character {
    "" => none
    " " => "space"
    else => character
  }
}
