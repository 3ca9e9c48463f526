// Anyone may take any name, so a name can't be what says who spoke.
import calls { Edit }
import test_tabs { BrowserTab, css }
import server/scenarios { TestClient }
import ./account
import ./cast { Cast, agreed, asked, entry }
import ./main { play }
import ./reopening

with scenarios

fn rename(person: TestClient, name: Str) {
  _ = person.send(Server.account.rename(Edit.of(person.send(Server.account.my_name()), name)))
}

fn Cast.relatives_tabs(self) -> List<BrowserTab> {
  [@ann.open_tab("/spell/{@id}"), @bo.open_tab("/spell/{@id}")]
}

fn Cast.painters_tab(self) -> BrowserTab { @painter.open_tab("/plates/{@id}") }

fn reopeners(tab: BrowserTab) -> List<Text> { tab.texts(css(".objection strong")) }

const by_relative = "A relative reopened this line"
const by_painter = "A painter reopened this line"

test "a relative who takes the painter's name still reopens a line as a relative" with test_tabs {
  name = each("Admin", "Admin (painter)", "The painter")
  play(() => {
    cast = agreed()
    rename(cast.bo, name)
    reason = "The parents rang me: it's Zoey."
    cast.bo.send(Server.reopening.by_relative(cast.id, 1, :first_name, reason))
    expect reopeners(cast.relatives_tabs()[0]) == [by_relative]
    expect reopeners(cast.painters_tab()) == [by_relative]

    rename(cast.bo, "bo")
    expect cast.painters_tab().texts(css(".history strong"))[0]
      == "bo@example.com ({name}) reopened “Given names”"

    cast.painter.send(Server.reopening.by_painter(cast.id, 2, :date, "The order says January"))
    for tab in cast.relatives_tabs() {
      expect reopeners(tab) == [by_relative, by_painter]
      expect not tab.received_text().contains("@example.com")
    }
  })
}

test "the history tells two relatives with one name apart" with test_tabs {
  play(() => {
    cast = asked()
    rename(cast.ann, "Oma")
    rename(cast.bo, "Oma")
    cast.both_send(entry("Zoë"), entry("Zoe"))
    expect cast.painters_tab().texts(css(".history .detail"))[0]
      == "Given names: ann@example.com (Oma) typed “Zoë”, bo@example.com (Oma) typed “Zoe”"
  })
}
