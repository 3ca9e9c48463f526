// Two keyboards can make one character in different ways, however often it's retyped.
import test_tabs { BrowserTab, css }
import server/scenarios
import ../share/inscription { Field, PerField }
import ./cast { Cast, asked, entry }
import ./main { play }
import ./spelling

with scenarios

fn entry_with(field: Field, text: Str) -> PerField<Text?> {
  var typed = entry()
  typed.set(field, Text(text))
  typed
}

// Both relatives send this line, and then open their forms.
fn Cast.dispute(self, field: Field, anns: Str, bos: Str) -> [BrowserTab; 2] {
  @both_send(entry_with(field, anns), entry_with(field, bos))
  [@ann.open_tab("/spell/{@id}"), @bo.open_tab("/spell/{@id}")]
}

fn Cast.is_agreed_as(self, field: Field, text: Str) -> Bool {
  @ann.send(Server.spelling.get(@id)).lines.get(field) == :agreed(text)
}

fn notes(tab: BrowserTab) -> List<Text> { tab.texts(css(".differences li")) }

test "a straight and a curly apostrophe are settled by a key" with test_tabs {
  play(() => {
    cast = asked()
    for tab in cast.dispute(:place, "'s-Hertogenbosch", "’s-Hertogenbosch") {
      expect notes(tab) == ["The two keyboards made the apostrophe differently."]
      expect tab.value("Place of birth") == "" and tab.texts(css(".keys button")) == ["'"]
      expect tab.has_text(css("#line-place .keys"), "Please use this key")
      tab.click("Put ' in Place of birth")
      tab.paste("Place of birth", "s-Hertogenbosch")
      tab.click("Send my answers")
    }

    expect cast.is_agreed_as(:place, "'s-Hertogenbosch")
  })
}
