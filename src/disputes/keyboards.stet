// Two keyboards can make one character in different ways, however often it's retyped. So both
// relatives are offered a key for it. Nothing here changes what they typed.
import unicode
import ./differences { Difference }

// What's on a key, and the difference that it settles.
pub data Key { text: Text, settles: Difference }

// Returns a key if these are two keyboards' ways of making one character.
pub fn key_for(one: Str, other: Str) -> Key? {
  if one == other { return none }
  if sign_of(one) is some(sign) and sign_of(other) == sign {
    // Two dashes that aren't the plain hyphen may really differ, and so may two such spaces.
    has_key = sign == :apostrophe or one == sign.plain or other == sign.plain
    return if has_key { Key { text: sign.plain, settles: sign.difference } } else { none }
  }

  if is_taken_apart(one, other) { return Key { text: one, settles: :two_accents } }
  if is_taken_apart(other, one) { Key { text: other, settles: :two_accents } } else { none }
}

// Whether `whole` is a Latin letter in one piece, which `pieces` has with an accent stored apart.
fn is_taken_apart(whole: Str, pieces: Str) -> Bool {
  one_piece(whole) is some(letter)
    and unicode.script(letter) == :latin
    and one_piece(pieces) is none
    and unicode.nfc(pieces) == whole
}

table Sign   | plain: Str | difference: Difference {
  apostrophe | "'"        | :two_apostrophes
  dash       | "-"        | :two_hyphens
  space      | " "        | :two_spaces
}

fn sign_of(character: Str) -> Sign? {
  match try one_piece(character) {
    '\'' | '‘' | '’' => :apostrophe
    ' ' | '\u{a0}' | '\u{2007}' | '\u{202f}' => :space
    sign if unicode.category(sign) == :dash_punctuation => :dash
    else => none
  }
}

// The plain form of an apostrophe, a dash or a space.
pub fn plain_sign(character: Str) -> Text? { (try sign_of(character)).plain }

fn one_piece(character: Str) -> Char? {
  if character.char_count() == 1 { character.chars.first() } else { none }
}
