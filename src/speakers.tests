// Anyone may take any name, so a name can't be what says who spoke.
import calls { Edit, Seen }
import test_tabs { BrowserTab, css }
import server/scenarios { TestClient }
import ./account { UserName }
import ./asking { Contact }
import ./cast { agreed, asked, entry }
import ./main { play }
import ./orders
import ./people { id_of, invited }
import ./reopening
import ./replacing
import ./stages
import ./studio

with scenarios

fn rename(person: TestClient, name: Str) {
  _ = person.send(Server.account.rename(Edit.of(person.send(Server.account.my_name()), name)))
}

fn reopeners(tab: BrowserTab) -> List<Text> { tab.texts(css(".objection strong")) }

const by_relative = "A relative reopened this line"
const by_painter = "A painter reopened this line"

test "a relative who takes the painter's name still reopens a line as a relative" with test_tabs {
  name = each("Admin", "Admin (painter)", "The painter")
  play(() => {
    cast = agreed()
    rename(cast.bo, name)
    reason = "The parents rang me: it's Zoey."
    cast.bo.send(Server.reopening.by_relative(cast.id, 1, :first_name, reason))
    expect reopeners(cast.form(cast.ann)) == [by_relative]
    expect reopeners(cast.plate_screen()) == [by_relative]

    rename(cast.bo, "bo")
    expect cast.plate_screen().texts(css(".history strong"))[0]
      == "bo@example.com ({name}) reopened “Given names”"

    cast.painter.send(Server.reopening.by_painter(cast.id, 2, :date, "The order says January"))
    for tab in cast.forms() {
      expect reopeners(tab) == [by_relative, by_painter]
      expect not tab.received_text().contains("@example.com")
    }
  })
}

test "the history tells two relatives with one name apart" with test_tabs {
  play(() => {
    cast = asked()
    rename(cast.ann, "Oma")
    rename(cast.bo, "Oma")
    cast.both_send(entry("Zoë"), entry("Zoe"))
    expect cast.plate_screen().texts(css(".history .detail"))[0]
      == "Given names: ann@example.com (Oma) typed “Zoë”, bo@example.com (Oma) typed “Zoe”"
  })
}

// ## Whatever the names

// Names are made of these, which copy the page's own words or try to break out of their place.
const disguises: [Str] = [
  "Admin", "Oma", " ", "admin@example.com", "ann@example.com (", ")", by_painter, ": “", "” typed ",
  "\n", "\u{2029}", "\u{202e}", "\u{2069}", "שרה", "<strong>",
]

fn disguised(picks: [u8]) -> Text {
  name = picks.map(it => disguises[Int(it) % disguises.size]).join("")
  if UserName.of(name) is none { "Admin" } else { name }
}

// The addresses in each of an entry's lines, without their domain.
fn addresses(tab: BrowserTab, entry: Int, line: Str) -> Text {
  found = tab.texts(css(".history li:nth-last-child({entry}) {line} .address"))
  found.map(it => it.replace("@example.com", "")).join(" ")
}

test "no names change whom a reopened line or any kind of entry points to" (names: [[u8; 3]; 4])
    with test_tabs {
  set_time_limit(5m)
  play(() => {
    cast = asked()
    (id, painter, bo_id) = (cast.id, cast.painter, id_of(cast.painter, "bo"))
    for i, person in [copy painter, copy cast.ann, copy cast.bo] {
      rename(person, disguised(names[i]))
    }

    painter.send(Server.asking.remind(id, bo_id))
    cast.both_send(entry("Zoë"), entry("Zoe"))
    cast.bo.send(Server.reopening.by_relative(id, 1, :date, by_painter))
    painter.send(Server.reopening.by_painter(id, 2, :place, by_relative))
    tab = cast.plate_screen()
    for screen in cast.forms() + [copy tab] {
      expect reopeners(screen) == [by_relative, by_painter]
    }

    details = painter.send(Server.studio.get(id)).details
    restyled = orders.Details { ..details, date_style: :digits }
    _ = painter.send(Server.orders.change(id, Edit.of(details, restyled)))
    newcomer = Contact { name: disguised(names[3]), email: "cy@example.com" }
    painter.send(Server.replacing.replace(id, Seen.of(4), bo_id, newcomer))
    painter.send(Server.stages.cancel(id))

    tab.reload()
    expected: List<Text> = [
      "admin ann bo", "admin bo", "ann bo", "bo", "admin", "admin", "admin cy bo", "admin",
    ]
    expect List.filled_by(8, i => addresses(tab, i + 1, "strong")) == expected
    expect addresses(tab, 3, ".detail") == "ann bo"
  })
}

test "who reopened a line doesn't change with their role" with test_tabs {
  play(() => {
    cast = agreed()
    (els, els_id) = invited("els", :painter)
    els.send(Server.reopening.by_painter(cast.id, 1, :first_name, "Why?"))
    cast.painter.send(Server.people.set_role(els_id, :relative))
    cast.painter.send(Server.people.set_role(id_of(cast.painter, "bo"), :painter))
    cast.bo.send(Server.reopening.by_relative(cast.id, 2, :date, "Why?"))
    expect reopeners(cast.plate_screen()) == [by_painter, by_relative]
  })
}

// A name that turned the rest of its line around would put each answer beside the wrong address.
test "no name moves an address or an answer in the history" with test_tabs {
  name = each("שרה", "A\u{202e}", "A\u{2069}\u{202e}", "A\u{2029}\u{202e}", "A\n\u{202e}")
  play(() => {
    cast = asked()
    rename(cast.ann, name)
    cast.both_send(entry("Zoë"), entry("Zoe"))
    tab = cast.plate_screen()
    tab.resize(1600, 900)
    boxes =
      tab.bounding_boxes(css(".history .detail:first-of-type :is(.address, bdi[translate=no])"))
    expect boxes.size == 4 and boxes == boxes.sorted_by(box => box.x)
  })
}
