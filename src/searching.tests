// The studio's search, as a painter uses it.
import calls { Edit }
import test_tabs { BrowserTab, css }
import time
import server/scenarios { becomes_true }
import ../share/occasions { Occasion }
import ./account { signed_in }
import ./cast { Cast, contact, entry, new_plate, parents, ready_made, retyped, weight }
import ./choosing { NewLine }
import ./main { play }
import ./orders
import ./people { id_of, new_relative }
import ./reopening
import ./replacing
import ./stages
import ./studio

with scenarios

const box = "Search orders, relatives and lettering"

// Returns the rows that the search leaves, by their orders' names without "Order ".
fn found(tab: BrowserTab, search: Str) -> List<Text> {
  tab.type(box, search)
  tab.texts(css(".row-link")).map(name => name.replace("Order ", ""))
}

fn with_no_plate() -> Cast {
  Cast { painter: signed_in("admin"), ann: new_relative("ann"), bo: new_relative("bo"), id: "" }
}

// Ann and Bo have agreed on Order 101. Ann and Cy have agreed on 102, so its `bo` is Cy.
fn two_plates() -> (Cast, Cast) {
  people = with_no_plate()
  with_cy = Cast { ..people, bo: new_relative("cy") }
  zoe = people.another(new_plate("Order 101"))
  noor = with_cy.another(new_plate("Order 102", second: "cy"))
  zoe.both_send(entry("Zoë", "03-04-2026"), entry("Zoë", "03-04-2026"))
  noors = entry("Noor", "05-06-2026", place: "Gouda")
  noor.both_send(noors, noors)
  (zoe, noor)
}

test "a plate is found by its lettering, if it has every word of the search" with test_tabs {
  play(() => {
    tab = two_plates().0.studio_screen()
    for search in ["zoe", "ZOË", "delft zo"] { expect found(tab, search) == ["101"] }
    for search in ["vries", "de vri", ""] { expect found(tab, search) == ["101", "102"] }
    for search in ["zoe gouda", "zoede"] { expect found(tab, search).is_empty() }
    expect found(tab, "102") == ["102"]
    expect tab.attribute(box, "placeholder") == box
  })
}

test "a plate is found by its relatives' present names, but not their addresses" with test_tabs {
  play(() => {
    (zoe, _) = two_plates()
    tab = zoe.studio_screen()
    expect found(tab, "ann") == ["101", "102"]
    expect found(tab, "cy") == ["102"]
    expect found(tab, "bo vries") == ["101"]
    expect found(tab, "example.com").is_empty()

    _ = zoe.bo.send(Server.account.rename(Edit.of("bo", "Opa Joël")))
    expect becomes_true(15s, () => found(tab, "joel") == ["101"])
    expect found(tab, "bo").is_empty()
  })
}

test "either spelling of a disputed name finds its plate, until both retype" with test_tabs {
  play(() => {
    smit = two_plates().0.another(new_plate("Order 103"))
    smit.both_send(
      entry("Marije", "07-08-2026", "Smit", ""),
      entry("Marijke", "07-08-2026", "Smit", ""),
    )
    tab = smit.studio_screen()
    expect found(tab, "marije") == ["103"] and found(tab, "marijke") == ["103"]

    smit.both_send(retyped("Marijke"), retyped("Marijke"))
    expect becomes_true(15s, () => found(tab, "marije").is_empty())
    expect found(tab, "marijke") == ["103"]
  })
}

test "an extra line of words is searched until it's removed, but no label or number is"
    with test_tabs {
  play(() => {
    (zoe, _) = two_plates()
    zoe.add([parents, weight])
    typed =
      zoe.answers([("Parents", each("Daan en Renée", "Daan en Rene\u{301}e")), ("Weight", "3450")])
    zoe.both_send(typed, typed)
    tab = zoe.studio_screen()
    expect found(tab, "renee") == ["101"]
    for search in ["3450", "parents", "april", "2026"] { expect found(tab, search).is_empty() }

    zoe.painter.send(zoe.removing("Parents"))
    expect found(zoe.studio_screen(), "renee").is_empty()
  })
}

test "a reopened line is searched until the plate starts over" with test_tabs {
  play(() => {
    (zoe, _) = two_plates()
    zoe.bo.send(Server.reopening.by_relative(zoe.id, 1, :first_name, "Perhaps Chloë"))
    before = zoe.studio_screen()
    expect found(before, "zoe") == ["101"] and found(before, "chloe").is_empty()

    bo_id = id_of(zoe.painter, "bo")
    zoe.painter.send(Server.replacing.replace(zoe.id, zoe.seen(), bo_id, contact("cy")))
    after = zoe.studio_screen()
    for search in ["zoe", "delft", "bo"] { expect found(after, search).is_empty() }
    expect found(after, "cy") == ["102", "101"]
  })
}

test "each tab searches its own plates" with test_tabs {
  play(() => {
    (zoe, noor) = two_plates()
    zoe.painter.send(Server.stages.lock(noor.id, 1))
    zoe.painter.send(Server.stages.mark_fired(noor.id))
    zoe.painter.send(Server.stages.cancel(zoe.id))
    tab = zoe.studio_screen()
    expect found(tab, "noor").is_empty() and found(tab, "zoe").is_empty()
    tab.click("Finished")
    expect found(tab, "noor") == ["102"] and found(tab, "zoe") == ["101"]
  })
}

test "a relative has no search, and as a painter doesn't find the plates that they spell"
    with test_tabs {
  play(() => {
    (_, noor) = two_plates()
    cy = noor.bo
    expect cy.open_tab("/").count(css("input")) == 0

    noor.painter.send(Server.people.set_role(id_of(noor.painter, "cy"), :painter))
    tab = cy.open_tab("/")
    expect found(tab, "vries") == ["101"] and found(tab, "noor").is_empty()
  })
}

test "a first answer isn't searched while it's sealed" with test_tabs {
  play(() => {
    smit = two_plates().0.another(new_plate("Order 103"))
    smit.ann.send(smit.sending(smit.ann, entry("Marije", "07-08-2026", "Smit", "Urk")))
    tab = smit.studio_screen()
    for search in ["marije", "smit", "urk"] { expect found(tab, search).is_empty() }

    smit.bo.send(smit.sending(smit.bo, entry("Marijke", "07-08-2026", "Smit", "")))
    expect becomes_true(15s, () => found(tab, "marije marijke smit urk") == ["103"])
  })
}

test "a retyped answer isn't searched while it's sealed, so the last two still count"
    with test_tabs {
  play(() => {
    smit = two_plates().0.another(new_plate("Order 103"))
    smit.both_send(entry("Marije"), entry("Marijke"))
    smit.ann.send(smit.sending(smit.ann, retyped(each("Maaike", "Marije", "Marijke"))))
    tab = smit.studio_screen()
    expect found(tab, "maaike").is_empty()
    expect found(tab, "marije") == ["103"] and found(tab, "marijke") == ["103"]
  })
}

test "the order's name, occasion, firing day and who is waited for still find a plate"
    with test_tabs {
  play(() => {
    (zoe, _) = two_plates()
    _ = zoe.another(new_plate("O’Neil", occasion: :wedding, firing_day: time.Date.of(2027, 3, 9)))
    tab = zoe.studio_screen()
    for search in ["o'neil", "wedding", "ann and bo", "Mar 9, 2027", "2027-03-09"] {
      expect found(tab, search) == ["O’Neil"]
    }

    expect found(tab, "birth order zoe") == ["101"]
  })
}

test "the occasion is found in the words that the list shows" with test_tabs {
  play(() => {
    people = with_no_plate()
    zoe = people.another(new_plate("Order 101"))
    zoe.both_send(entry("Zoë", "03-04-2026"), entry("Zoë", "03-04-2026"))
    _ = people.another(new_plate("Order 102", occasion: :wedding))
    tab = people.studio_screen()
    for search in ["wedding plate", "WEDDING"] { expect found(tab, search) == ["102"] }
    for search in ["birth plate", "birth plate zoe"] { expect found(tab, search) == ["101"] }
    expect found(tab, "plate") == ["101", "102"] and found(tab, "wedding plate zoe").is_empty()
  })
}

test "whatever a searched column shows of a plate finds it" with test_tabs {
  occasion = Occasion.all[each(0..Occasion.all.size)]
  order = new_plate(occasion: occasion, firing_day: time.Date.of(2027, 3, 9))
  play(() => {
    painter = signed_in("admin")
    _ = painter.send(Server.orders.start(order))
    tab = painter.open_tab("/")
    (headings, cells) = (tab.texts(css("thead th")), tab.texts(css("tbody tr > *")))
    for i, heading in headings {
      if heading.starts_with("Status") or heading == "Lines agreed" { continue }
      expect (cells[i], found(tab, cells[i])) == (cells[i], [order.details.name])
    }
  })
}

test "no match runs from one line or name into another" with test_tabs {
  play(() => {
    smit = two_plates().0.another(new_plate("Order 103"))
    smit.both_send(entry("Marije", family_name: "Smit"), entry("Maaike", family_name: "Smit"))
    tab = smit.studio_screen()
    parts = ["103", "birth", "ann", "bo", "marije", "maaike", "smit", "delft"]
    expect found(tab, parts.join(" ")) == ["103"]
    for first in parts {
      for second in parts { expect found(tab, "{first}{second}").is_empty() }
    }
  })
}

test "numbers aren't searched even in a dispute, and nor is the message" with test_tabs {
  play(() => {
    (zoe, _) = two_plates()
    zoe.add(ready_made + [NewLine { label: "Baptized", kind: :date }])
    lines = [
      ("Time of birth", "09:45"), ("Length", "57"), ("Baptized", "08-08-2028"),
      ("Parents", "Jan 3"),
    ]
    zoe.both_send(
      zoe.answers(lines + [("Weight", "3450")]),
      zoe.answers(lines + [("Weight", "2980")]),
    )
    tab = zoe.studio_screen()
    for search in ["45", "57", "2028", "3450", "2980", "baptized", "grandchild"] {
      expect found(tab, search).is_empty()
    }

    expect found(tab, "jan 3") == ["101"]
  })
}

test "a relative whose invitation was deleted has no name to find" with test_tabs {
  play(() => {
    canceled = two_plates().0.another(new_plate("Order 103", second: "wim"))
    canceled.painter.send(Server.stages.cancel(canceled.id))
    canceled.painter.send(Server.people.withdraw(id_of(canceled.painter, "wim")))
    tab = canceled.studio_screen()
    tab.click("Finished")
    expect found(tab, "wim").is_empty() and found(tab, "someone").is_empty()
    expect found(tab, "ann") == ["103"]
  })
}

test "a search leaves the columns, the counts, the rows' order and the plates as they are"
    with test_tabs {
  play(() => {
    (zoe, noor) = two_plates()
    zoe.painter.send(Server.stages.lock(zoe.id, 1))
    _ = zoe.another(new_plate("Order 103"))
    before = [zoe.id, noor.id].map(id => zoe.painter.send(Server.studio.get(id)))
    tab = zoe.studio_screen()
    headings = tab.texts(css("th"))
    expect found(tab, "") == ["102", "101", "103"] and found(tab, "vries") == ["102", "101"]
    expect tab.texts(css(".stats dd")) == ["1", "1", "1", "0"]
    expect tab.texts(css("th")) == headings and headings.size == 6
    expect not tab.screen().contains("Vries")
    expect [zoe.id, noor.id].map(id => zoe.painter.send(Server.studio.get(id))) == before
  })
}

// Each of these is one name, with and without its capitals and accents.
const alike: List<List<Text>> = [
  ["Renée", "RENE\u{301}E", "rènëe", "renee"],
  ["Işık", "IŞIK", "İsik", "isik"],
  ["Groß", "GROSS", "GROẞ", "gröss"],
  ["Søren", "SØREN", "soren"],
  ["Ĳsbrand", "ĳsbrand", "IJSBRAND", "íjsbrand"],
  ["Νίκος", "ΝΙΚΟΣ", "νικοσ"],
  ["Пётр", "ПЕТР", "пе\u{308}тр"],
  ["Ɦaɦɑ", "ꞪAꞪⱭ", "ɦaꞪɑ\u{301}"],
  ["Ade\u{1dc4}bayo", "ADE\u{1dc5}BAYO", "adebayo"],
  ["ᏣᎳᎩ", "Ꮳꮃꭹ", "ꮳꮃꭹ"],
]

test "capitals and accents make no difference, in the search or on the plate" with test_tabs {
  names = alike[each(0..alike.size)]
  play(() => {
    (zoe, _) = two_plates()
    for name in names {
      zoe.another(new_plate("Order L")).both_send(entry(name), entry(name))
    }

    for name in names { _ = zoe.another(new_plate(name)) }
    for i, name in names {
      var order = new_plate(second: "r{i}")
      order.second.name = name
      _ = zoe.another(order)
    }

    tab = zoe.studio_screen()
    for name in names { expect found(tab, name).size == 3 * names.size }
  })
}

test "a search stays in its box as the rows are sorted, starts at the first page, and can be cleared"
    with test_tabs {
  play(() => {
    (zoe, _) = two_plates()
    for number in 200..230 { _ = zoe.another(new_plate("Order {number}")) }
    tab = zoe.studio_screen()
    tab.click("Next page")
    expect found(tab, "BÖ").size == 25
    expect found(tab, "De Vríes") == ["101", "102"]
    tab.click("Order")
    tab.click("Order")
    expect tab.texts(css(".row-link")) == ["Order 102", "Order 101"]
    expect tab.value(box) == "De Vríes"

    expect found(tab, "Daan").is_empty()
    tab.click("Clear filters")
    expect tab.value(box) == "" and tab.count(css(".row-link")) == 25
  })
}
