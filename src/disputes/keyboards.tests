// Two keyboards can make one character in different ways, however often it's retyped.
import test_tabs { css }
import unicode
import server/scenarios
import ../../share/inscription { Field }
import ../cast { Cast, disputed, retyped, verdict_on }
import ../forms { notes }
import ../main { play }
import ../spelling
import ./differences { Difference }
import ./words { of_words }

with scenarios

fn Cast.is_agreed_as(self, field: Field, text: Str) -> Bool {
  verdict_on(@ann.send(Server.spelling.get(@id)).lines, field) == :agreed(text)
}

test "a straight and a curly apostrophe are settled by a key" with test_tabs {
  play(() => {
    cast = disputed("'s-Hertogenbosch", "’s-Hertogenbosch", field: :place)
    for tab in cast.forms() {
      expect notes(tab) == ["The two keyboards made the apostrophe differently."]
      expect tab.value("Place of birth") == "" and tab.texts(css(".keys button")) == ["'"]
      expect tab.has_text(css("#line-place .keys"), "Please use this key")
      tab.click("Put ' in Place of birth")
      tab.paste("Place of birth", "s-Hertogenbosch")
      tab.click("Send my answers")
    }

    expect cast.is_agreed_as(:place, "'s-Hertogenbosch")
  })
}

test "a capital is named beside an apostrophe, and nobody has to use the key" with test_tabs {
  play(() => {
    cast = disputed("‘t Hart", "’t hart", field: :second_name)
    for tab in cast.forms() {
      expect notes(tab) == [Difference.two_apostrophes.note, Difference.capital.note]
      expect tab.texts(css("#line-second_name .keys button")) == ["'"]
      tab.type("Family name", "’t Hart")
      tab.click("Send my answers")
    }

    expect cast.is_agreed_as(:second_name, "’t Hart")
  })
}

test "each character that two keyboards made differently gets a key, which types at the caret"
    with test_tabs {
  play(() => {
    cast = disputed("Nguy\u{1ec5}n Anne-Marije", "Nguye\u{302}\u{303}n Anne\u{2013}Marije")
    for tab in cast.forms() {
      expect notes(tab) == [Difference.two_hyphens.note, Difference.two_accents.note]
      expect tab.texts(css(".keys button")) == ["\u{1ec5}", "-"]
      tab.type("Given names", "Nguyn")
      tab.press_in("Given names", "arrowleft")
      tab.click("Put \u{1ec5} in Given names")
      expect tab.value("Given names") == "Nguy\u{1ec5}n" and tab.is_focused("Given names")
    }
  })
}

test "the keys are those of the last comparison" with test_tabs {
  play(() => {
    cast = disputed("D'Arcy", "D’Arcy")
    tab = cast.form(cast.ann)
    cast.both_send(retyped("D'Arcy"), retyped("DArcy"))
    tab.reload()
    expect notes(tab) == [Difference.punctuation.note] and tab.count(css(".keys")) == 0
  })
}

test "a slip or another look-alike gets no key" {
  (first, second) = each(
    ("Zoë", "Zoe"),
    ("Zoë", "Zoe\u{301}"),
    ("D'Hondt", "DHondt"),
    ("D'Hondt", "D`Hondt"),
    ("Anne-Marie", "Anne Marie"),
    ("Anne–Marie", "Anne—Marie"),
    ("de Wit", "de\u{2009}Wit"),
    ("Dĳk", "Dijk"),
    ("Åsa", "\u{212b}sa"),
    ("Nguyê\u{303}n", "Nguye\u{302}\u{303}n"),
    ("Андрей", "Андреи\u{306}"),
    ("が", "か\u{3099}"),
  )

  expect of_words(first, second).keys.is_empty()
  expect of_words(second, first).keys.is_empty()
}

test "a letter gets its key even beside a stray one that's like it" {
  expect of_words("Aimeé", "Aime\u{301}").keys == ["é"]
}

test "a letter that has also changed places gets its key as it was typed" {
  expect of_words("ZOË", "ZE\u{308}O").keys == ["Ë"]
  expect of_words("Éline", "Le\u{301}ine").keys.is_empty()
}

test "a look-alike that has no key is still named beside one that has" {
  expect of_words("Zoë Dĳk", "Zoe\u{308} Dijk").differences == [:two_accents, :look_alike]
}

// ## Every such character

// A character as a key gives it, and as each of two keyboards makes it.
data Stroke { key: Text, anns: Text, bos: Text }

fn strokes(key: Str, one: Str, another: Str) -> List<Stroke> {
  [Stroke { key, anns: one, bos: another }, Stroke { key, anns: another, bos: one }]
}

fn awkward_signs() -> List<Stroke> {
  var found = strokes("'", "'", "’") + strokes("'", "'", "‘") + strokes("'", "‘", "’")
  for dash in "‐‑‒–—―֊־᐀᠆⸗⸺⸻⹀〜゠︱︲﹘﹣－".chars { found.extend(strokes("-", "-", "{dash}")) }
  for space in "\u{a0}\u{2007}\u{202f}".chars { found.extend(strokes(" ", " ", "{space}")) }
  found
}

// Each accented letter in Unicode's Latin blocks. A Vietnamese keyboard stores just the last accent
// apart.
fn awkward_letters() -> List<Stroke> {
  var found = strokes("ễ", "ễ", "ê\u{303}")
  for code in 0xc0..=0x1eff {
    letter: Text = "{Char.of(code) else continue}"
    if (code <= 0x24f or code >= 0x1e00) and unicode.nfd(letter) != letter {
      found.extend(strokes(letter, letter, unicode.nfd(letter)))
    }
  }

  found
}

test "every awkward character gets its one key, with or without a letter too many beside it" {
  (before, after) = each(("", ""), ("9", ""), ("", "9"))
  for stroke in awkward_signs() + awkward_letters() {
    comparison = of_words("1{stroke.anns}2", "1{before}{stroke.bos}{after}2")
    expect comparison.keys == [stroke.key]
    expect comparison.differences[0].note.starts_with("The two keyboards made")
    expect comparison.differences[1..] == if before == after { [] } else { [:extra_letter] }
  }
}

data Pick { is_sign: Bool, number: u16, bo_slips_before_it: Bool }

test "whatever their keyboards make, two people who mean one name agree at the next try" (
  picks: [Pick; 3],
) with test_tabs {
  set_time_limit(5m)
  (signs, letters) = (awkward_signs(), awkward_letters())
  var name = List<Stroke>(), anns = "", bos = ""
  for i, pick in picks {
    choices = if pick.is_sign { signs } else { letters }
    stroke = choices[Int(pick.number) % choices.size]

    // Each keyboard always makes a character in the same way.
    known = copy (name.first_where(it => it.key == stroke.key) else stroke)
    anns.add("{i}{known.anns}")
    bos.add("{i}{if pick.bo_slips_before_it { "9" } else { "" }}{known.bos}")
    name.push(known)
  }

  play(() => {
    cast = disputed(anns + "3", bos + "3")
    for tab in cast.forms() {
      expect tab.value("Given names") == ""
      expect tab.count(css(".keys button")) == Set.of(name.map(it => it.key)).size
      for i, stroke in name {
        tab.paste("Given names", "{i}")
        tab.click("Put {if stroke.key == " " { "a space" } else { stroke.key }} in Given names")
      }

      tab.paste("Given names", "3")
      tab.click("Send my answers")
    }

    expect cast.is_agreed_as(:first_name, "0{name[0].key}1{name[1].key}2{name[2].key}3")
  })
}
