// Two keyboards can make one character in different ways, however often it's retyped.
import test_tabs { BrowserTab, css }
import unicode
import server/scenarios
import ../share/inscription { Field, PerField }
import ./cast { Cast, asked, entry }
import ./main { play }
import ./spelling

with scenarios

fn entry_with(field: Field, text: Str) -> PerField<Text?> {
  var typed = entry()
  typed.set(field, Text(text))
  typed
}

// Both relatives send this line, and then open their forms.
fn Cast.dispute(self, field: Field, anns: Str, bos: Str) -> [BrowserTab; 2] {
  @both_send(entry_with(field, anns), entry_with(field, bos))
  [@ann.open_tab("/spell/{@id}"), @bo.open_tab("/spell/{@id}")]
}

fn Cast.is_agreed_as(self, field: Field, text: Str) -> Bool {
  @ann.send(Server.spelling.get(@id)).lines.get(field) == :agreed(text)
}

fn notes(tab: BrowserTab) -> List<Text> { tab.texts(css(".differences li")) }

test "a straight and a curly apostrophe are settled by a key" with test_tabs {
  play(() => {
    cast = asked()
    for tab in cast.dispute(:place, "'s-Hertogenbosch", "’s-Hertogenbosch") {
      expect notes(tab) == ["The two keyboards made the apostrophe differently."]
      expect tab.value("Place of birth") == "" and tab.texts(css(".keys button")) == ["'"]
      expect tab.has_text(css("#line-place .keys"), "Please use this key")
      tab.click("Put ' in Place of birth")
      tab.paste("Place of birth", "s-Hertogenbosch")
      tab.click("Send my answers")
    }

    expect cast.is_agreed_as(:place, "'s-Hertogenbosch")
  })
}

// ## Every such character

// A character as a key gives it, and as each of two keyboards makes it.
data Stroke { key: Text, anns: Text, bos: Text }

fn strokes(key: Str, one: Str, another: Str) -> List<Stroke> {
  [Stroke { key, anns: one, bos: another }, Stroke { key, anns: another, bos: one }]
}

fn awkward_signs() -> List<Stroke> {
  var found = strokes("'", "'", "’") + strokes("'", "'", "‘") + strokes("'", "‘", "’")
  for dash in "‐‑‒–—―־⸺﹣－".chars { found.extend(strokes("-", "-", "{dash}")) }
  for space in "\u{a0}\u{2007}\u{202f}".chars { found.extend(strokes(" ", " ", "{space}")) }
  found
}

// Each accented letter in Unicode's Latin blocks. A Vietnamese keyboard stores just the last accent
// apart.
fn awkward_letters() -> List<Stroke> {
  var found = strokes("ễ", "ễ", "ê\u{303}")
  for code in 0xc0..=0x1eff {
    letter: Text = "{Char.of(code) else continue}"
    if (code <= 0x24f or code >= 0x1e00) and unicode.nfd(letter) != letter {
      found.extend(strokes(letter, letter, unicode.nfd(letter)))
    }
  }

  found
}

data Pick { is_sign: Bool, number: u16, bo_slips_before_it: Bool }

test "whatever their keyboards make, two people who mean one name agree at the next try" (
  picks: [Pick; 3],
) with test_tabs {
  set_time_limit(3m)
  (signs, letters) = (awkward_signs(), awkward_letters())
  var name = List<Stroke>(), anns = "", bos = ""
  for i, pick in picks {
    choices = if pick.is_sign { signs } else { letters }
    stroke = choices[Int(pick.number) % choices.size]

    // Each keyboard always makes a character in the same way.
    known = copy (name.first_where(it => it.key == stroke.key) else stroke)
    anns.add("{i}{known.anns}")
    bos.add("{i}{if pick.bo_slips_before_it { "9" } else { "" }}{known.bos}")
    name.push(known)
  }

  play(() => {
    cast = asked()
    for tab in cast.dispute(:first_name, anns + "3", bos + "3") {
      expect tab.value("Given names") == ""
      expect tab.count(css(".keys button")) == Set.of(name.map(it => it.key)).size
      for i, stroke in name {
        tab.paste("Given names", "{i}")
        tab.click("Put {if stroke.key == " " { "a space" } else { stroke.key }} in Given names")
      }

      tab.paste("Given names", "3")
      tab.click("Send my answers")
    }

    expect cast.is_agreed_as(:first_name, "0{name[0].key}1{name[1].key}2{name[2].key}3")
  })
}
