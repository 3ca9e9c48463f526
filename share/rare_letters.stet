// The data table's search only ignores the usual capitals and accents, but a name may be in any
// alphabet. So a search, and the text that it looks in, both come through here first.
import text_search
import unicode

// Takes out just the capitals and accents that the table would miss. The rest stays as it is, since
// the search box shows the result.
pub fn fold(text: Str) -> Text {
  var folded = ""
  for character in text.chars {
    match character {
      '\0'..='\u{17f}' => folded.push_char(character)  // The table knows Europe's Latin letters.
      // Unicode's blocks of combining accents, apart from the main one.
      '\u{1ab0}'..='\u{1aff}' | '\u{1dc0}'..='\u{1dff}' => {}
      '\u{20d0}'..='\u{20ff}' | '\u{fe20}'..='\u{fe2f}' => {}
      'ϓ' | 'ϔ' => folded.push_char('ϒ')
      else => {
        letter = "{character}"
        folded.add(
          if text_search.fold(letter) == letter { unicode.fold_full(letter) } else { letter }
        )
      }
    }
  }

  folded
}
