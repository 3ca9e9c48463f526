// Two keyboards can make one character in different ways, however often it's retyped. So both
// relatives are offered a key for it. Nothing here changes what they typed.
import unicode

// Returns what to put on the key, if these are two keyboards' ways of making one character.
pub fn key_for(one: Str, other: Str) -> Text? {
  if one == other { return none }
  if plain_sign(one) == "'" and plain_sign(other) == "'" { return "'" }
  if is_plain_form(one, other) { return one }
  if is_plain_form(other, one) { other } else { none }
}

fn is_plain_form(plain: Str, other: Str) -> Bool {
  plain_sign(other) == plain
    or (one_piece(plain) is some(letter)
      and unicode.script(letter) == :latin
      and one_piece(other) is none
      and unicode.nfc(other) == plain)
}

// The plain form of an apostrophe, a dash or a space.
pub fn plain_sign(character: Str) -> Text? {
  match try one_piece(character) {
    '\'' | '‘' | '’' => "'"
    ' ' | '\u{a0}' | '\u{2007}' | '\u{202f}' => " "
    sign if unicode.category(sign) == :dash_punctuation => "-"
    else => none
  }
}

fn one_piece(character: Str) -> Char? {
  if character.char_count() == 1 { character.chars.first() } else { none }
}
