// Whether a search treats the two alike, once the table has folded them too.
fn are_alike(one: Str, other: Str) -> Bool {
  text_search.fold(fold(one)) == text_search.fold(fold(other))
}

// Returns the characters that break a rule. No alphabet with capitals or accents comes later.
fn exceptions(rule: fn(Char) -> Bool) -> Text {
  var found = ""
  for code in 0..0x20000 {
    if Char.of(code) is some(character) and not rule(character) { found.push_char(character) }
  }

  found
}

test "every letter is alike in capitals and in small letters" {
  expect exceptions(it => {
    not unicode.is_letter(it)
      or [unicode.upper_char(it), unicode.lower_char(it), unicode.title_char(it)].all(
        other => are_alike("{it}", "{other}")
      )
  }) == ""
}

test "a letter whose capital is two letters is alike too" {
  has_iota_below = exceptions(it => not unicode.nfd("{it}").contains("\u{345}"))

  // The table already takes ŉ for n, և for the ԵՎ of today's Armenian, and ᾳ for an accented α.
  expect exceptions(
    it => has_iota_below.contains("{it}") or are_alike("{it}", unicode.upper("{it}"))
  ) == "ŉև"
}

test "every accented letter is like its plain one, in one piece or several, apart from й" {
  expect exceptions(it => {
    pieces = unicode.nfd("{it}")
    plain = pieces.chars.first() else never
    is_accented = unicode.is_letter(plain) and unicode.script(plain) is :latin | :greek | :cyrillic
    not is_accented or (are_alike("{it}", pieces) and are_alike("{it}", "{plain}"))
  }) == "Йй"

  expect are_alike("Й", "и\u{306}")
}

test "every combining accent is ignored" {
  for (first, last) in [
    (0x300, 0x36f), (0x1ab0, 0x1aff), (0x1dc0, 0x1dff), (0x20d0, 0x20ff), (0xfe20, 0xfe2f),
  ] {
    for code in first..=last { expect are_alike("Zo{Char.of(code) else never}e", "zoe") }
  }
}

test "whatever the table took to be alike still is" {
  expect exceptions(it => are_alike("{it}", text_search.fold("{it}"))) == ""
}

test "an ordinary search stays as it was typed" {
  typed = "ZOË Rene\u{301}e O’Neil Groß İpek Nguyễn ΝΊΚΟΣ Андрей مُحَمَّد किरण ゆうご 한나"
  expect fold(typed) == typed
}
