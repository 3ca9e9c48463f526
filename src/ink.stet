// What's left of a text on paper.
import unicode

// Leaves out the joiners and variation selectors that an answer may have.
pub fn inked(text: Str) -> Text {
  var kept = ""
  for character in text.chars {
    if not unicode.is_default_ignorable(character) { kept.push_char(character) }
  }

  kept
}
