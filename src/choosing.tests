import test_tabs { css, role }
import server/scenarios { becomes_true, checkpoint }
import ./account { signed_in }
import ./cast { Cast, agreed, asked, entry, length, new_plate, parents, ready_made, weight }
import ./main { play }
import ./notices { has_only, inbox }
import ./orders
import ./people { id_of }
import ./spelling
import ./stages
import ./studio

with scenarios

fn labeled(label: Str) -> NewLine { NewLine { label } }

const original_labels: List<Text> = [
  "Given names", "Family name", "Date of birth", "Place of birth",
]

test "a plate can start with extra lines, which come last, and nobody is emailed twice" {
  play(() => {
    (cast, since) = (asked(), checkpoint())
    second = cast.another(new_plate(lines: ready_made))
    expect second.labels() == original_labels + ["Time of birth", "Weight", "Length", "Parents"]
    expect has_only("ann", since, "Please spell a plate")
  })
}

test "a ninth line is refused, and so is a label that's taken, empty or too long" {
  play(() => {
    cast = asked()
    cast.add([weight, labeled(" {"é".repeat(40)} ")])
    taken = "Another line of this plate has that label."
    unfit = "Label the line, in up to 40 characters."
    refusals: List<(List<NewLine>, Text)> = [
      ([labeled(" weight ")], taken),
      ([labeled("family name")], taken),
      ([labeled("Oma"), labeled("OMA\u{a0}")], taken),
      ([labeled(" ")], unfit),
      ([labeled("e".repeat(41))], unfit),
      ([], "Choose a line to add."),
      (List.filled_by(7, i => labeled("{i}")), "A plate can have up to 8 extra lines."),
    ]

    for (lines, why) in refusals {
      expect cast.painter.send(cast.adding(lines)) fails e and e.message == why
    }

    expect cast.labels() == original_labels + ["Weight", "é".repeat(40)]
    cast.add(List.filled_by(6, i => labeled("{i}")))
    expect cast.painter.send(cast.adding([parents])) fails e and e.message.contains("up to 8")
  })
}

test "a plate isn't started with lines that it couldn't be given" {
  play(() => {
    lines = each(List.filled_by(9, i => labeled("{i}")), [labeled("WEDDING DATE")])
    (cast, order) = (asked(), new_plate(occasion: :wedding, lines: lines))
    expect cast.painter.send(Server.orders.start(order)) fails e and e.kind is :invalid
    expect cast.painter.send(Server.studio.list()).size == 1
  })
}

test "someone who has sent is asked only for the new lines, in one email" {
  play(() => {
    cast = asked()
    cast.ann.send(cast.sending(cast.ann, entry()))
    since = checkpoint()
    cast.add([weight, length])
    expect has_only("ann", since, "what's new") and has_only("bo", since, "by yourself")
    expect cast.ann.send(Server.spelling.get(cast.id)).my_sealed == entry()

    both = [("Weight", "3450"), ("Length", "50½")]
    expect cast.ann.send(cast.sending(cast.ann, cast.with_lines(entry(), both))) fails e
      and e.message == plate.out_of_date
    cast.bo.send(cast.sending(cast.bo, cast.with_lines(entry(), both)))
    expect cast.painter.send(Server.studio.list()) is [listed]
      and (listed.status, listed.agreed_lines, listed.all_lines) == (:blank, 4, 6)
    expect cast.bo.send(Server.spelling.get(cast.id)).my_sealed == cast.answers(both)
    expect cast.to_paint().is_empty()
    expect not (inbox("ann", since) + inbox("bo", since)).any(email => email.contains("again"))

    cast.ann.send(cast.sending(cast.ann, cast.answers(both)))
    expect cast.to_paint()[4..] == ["3450 gram", "50,5 cm"]
    expect has_only("admin", since, "An inscription is agreed")
  })
}

test "an added line has to be agreed before the lock, and is in the history" with test_tabs {
  play(() => {
    cast = agreed()
    cast.add([weight, length, parents])
    expect cast.painter.send(Server.stages.lock(cast.id, 1)) fails e
      and e.message.contains("has changed")
    expect cast.painter.send(Server.stages.lock(cast.id, 2)) fails e
      and e.message.contains("haven't agreed")
    expect cast.plate_screen().texts(css(".history strong"))[0]
      == "admin@example.com (Admin) added “Weight”, “Length” and “Parents”"
  })
}

test "lines aren't changed from a screen that's behind, by a relative, or once it's closed" {
  play(() => {
    cast = asked()
    cast.add([weight])
    (late, whole) = (changes(cast), cast.with_lines(entry(), [("Weight", "3450")]))
    cast.both_send(whole, whole)
    for call in late {
      expect cast.painter.send(call) fails e and e.message == plate.out_of_date
    }

    for call in changes(cast) { expect cast.ann.send(call) fails e and e.kind is :forbidden }
    cast.painter.send(Server.people.set_role(id_of(cast.painter, "ann"), :painter))
    for call in changes(cast) {
      expect cast.ann.send(call) fails e and e.message.contains("another painter")
    }

    cast.painter.send(Server.stages.lock(cast.id, 2))
    for call in changes(cast) {
      expect cast.painter.send(call) fails e and e.message.contains("locked")
    }

    cast.painter.send(Server.stages.cancel(cast.id))
    for call in changes(cast) {
      expect cast.painter.send(call) fails e and e.message.contains("canceled")
    }
  })
}

// Each kind of change to the lines, as the painter's page would send it now.
fn changes(cast: Cast) -> List<calls.ExportCall<()>> {
  [cast.adding([parents]), cast.removing("Weight"), cast.reordering(cast.fields().reversed())]
}

// ## Through the page

test "the painter starts a birth plate with the ready-made lines, and is warned about labels"
    with test_tabs {
  play(() => {
    painter = signed_in("admin")
    tab = painter.open_tab("/new")
    expect tab.has_text(css("form"), "Keep spellings out of it")
    tab.click("Wedding plate")
    expect not tab.is_visible("Weight") and tab.is_visible("A line of your own")
    tab.click("Birth plate")
    for line in ready_made { tab.click(line.label) }
    expect tab.is_disabled("Weight")

    tab.click("A line of your own")
    tab.type("Label 5", "family name")
    tab.type("Order name", "De Vries")
    tab.type("Message to the relatives", "For the baby")
    for (who, name) in [("First", "ann"), ("Second", "bo")] {
      tab.type("{who} relative's name", name)
      tab.type("{who} relative's email", "{name}@example.com")
    }

    tab.click("Ask them both")
    expect tab.texts(css(".new-line .field-error"))
      == ["Another line of this plate has that label."]
    tab.click("Leave out line 5")
    tab.click("Ask them both")
    expect tab.texts(css(".line h3")) == original_labels + ready_made.map(line => line.label)
    lines = painter.send(Server.studio.get(painter.send(Server.studio.list())[0].id)).lines
    expect lines[4..].map(line => line.field.kind()) == [:time, :weight, :length, :words]
  })
}

test "the painter adds lines to an open plate, up to eight" with test_tabs {
  play(() => {
    cast = agreed()
    tab = cast.plate_screen()
    tab.click("Add lines")
    expect tab.has_text(css("dialog"), "Keep spellings out of it")
    tab.click(role(:button, "Weight"))
    tab.click("A line of your own")
    tab.type("Label 2", " weight ")
    tab.type("Kind 2", "date")
    tab.click("Add to the plate")
    expect tab.texts(css(".new-line .field-error"))
      == ["Another line of this plate has that label."]
    tab.type("Label 2", "Baptism")
    tab.click("Add to the plate")
    expect tab.texts(css(".line h3"))[4..] == ["Weight", "Baptism"]
    expect cast.field("Baptism").kind() == :date and tab.count(css("dialog[open]")) == 0

    tab.click("Add lines")
    expect tab.count(css(".new-line")) == 0 and tab.is_disabled(role(:button, "Weight"))
    for _ in 0..6 { tab.click("A line of your own") }
    expect tab.is_disabled("A line of your own") and tab.is_disabled("Parents")
  })
}

test "a change that comes while the painter is adding lines stops her once" with test_tabs {
  play(() => {
    cast = agreed()
    tab = cast.plate_screen()
    tab.click("Add lines")
    tab.click("Parents")
    cast.add([weight])
    expect becomes_true(15s, () => tab.count(css(".line")) == 5)
    tab.click("Add to the plate")
    expect cast.labels()[4..] == ["Weight"]
    tab.click("Add to the plate")
    expect cast.labels()[4..] == ["Weight", "Parents"]
  })
}
