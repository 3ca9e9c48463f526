// Putting a plate's lines in another order.
import test_tabs { BrowserTab, css }
import server/scenarios { becomes_true, checkpoint, wait }
import ./cast { agreed, asked, contact, entry, weight }
import ./choosing { NewLine }
import ./main { play }
import ./people { id_of, new_relative }
import ./plate { out_of_date }
import ./replacing
import ./stages

with scenarios, test_tabs

const twin = "Second child's given names"

// By the keyboard, in the dialog.
fn move_up(tab: BrowserTab, place: Int, steps: Int) {
  tab.focus(css("dialog li:nth-child({place}) button"))
  tab.press("space")
  for _ in 0..steps { tab.press("arrowup") }
  tab.press("space")
}

test "a twin's name is moved to second place, and stays there for a newcomer" {
  play(() => {
    (cast, cy) = (agreed(), new_relative("cy"))
    cast.add([NewLine { label: twin }])
    cast.both_send(cast.answers([(twin, "Noor")]), cast.answers([(twin, "Noor")]))
    wait(20s)
    (opened, since) = (cast.seen().value, checkpoint())

    tab = cast.plate_screen()
    tab.click("Reorder the lines")
    move_up(tab, 5, 3)
    tab.click("Save this order")
    painted: List<Text> = ["Zoë", "Noor", "de Vries", "3 februari 2027", "Delft"]
    expect tab.texts(css(".painted")) == painted and cast.to_paint() == painted
    expect cast.painter.send(Server.stages.lock(cast.id, opened)) fails e
      and e.message.contains("has changed")
    expect tab.texts(css(".history strong"))[0] == "admin@example.com (Admin) reordered the lines"
    expect tab.texts(css(".history .detail"))[0]
      == "“Given names”, “{twin}”, “Family name”, “Date of birth” and “Place of birth”"
    wait(20s)
    expect since.outgoing_calls("MAIL").is_empty()

    bo_id = id_of(cast.painter, "bo")
    cast.painter.send(Server.replacing.replace(cast.id, cast.seen(), bo_id, contact("cy")))
    for relative in [cy, copy cast.ann] {
      form = cast.form(relative)
      expect form.texts(css(".line h3"))
        == ["Given names", twin, "Family name", "Date of birth", "Place of birth"]
      expect form.count(css(".answer")) == 5 and form.count(css(".painted")) == 0
    }
  })
}

test "what's sealed and what's being typed move with their lines" {
  play(() => {
    cast = asked()
    cast.ann.send(cast.sending(cast.ann, entry()))
    bo = cast.form(cast.bo)
    bo.type("Given names", "Zoë")
    bo.type("Place of birth", "Delft")
    late = cast.sending(cast.bo, entry())
    cast.painter.send(cast.reordering(cast.fields().reversed()))
    expect cast.bo.send(late) fails e and e.message == out_of_date

    expect becomes_true(15s, () => bo.texts(css(".line h3"))[0] == "Place of birth")
    expect bo.value("Given names") == "Zoë" and bo.texts(css(".painted")) == ["Delft", "Zoë"]
    cast.bo.send(cast.sending(cast.bo, entry()))
    expect cast.to_paint() == ["Delft", "3 februari 2027", "de Vries", "Zoë"]
  })
}

test "an order has each line once, and the same order changes nothing" {
  play(() => {
    cast = agreed()
    cast.add([weight, NewLine { label: twin }])
    gone = cast.field(twin)
    cast.painter.send(cast.removing(twin))
    (fields, revision) = (cast.fields(), cast.seen().value)
    for wrong in [
      fields[..4] + [],
      fields + fields[..1],
      fields[..4] + fields[..1],
      fields + [copy gone],
      fields[..4] + [gone],
      [],
    ] {
      expect cast.painter.send(cast.reordering(wrong)) fails e and e.message == out_of_date
    }

    cast.painter.send(cast.reordering(fields))
    expect cast.fields() == fields and cast.seen().value == revision
  })
}

test "a painter who is reordering is stopped by another's change, and starts from that" {
  play(() => {
    cast = agreed()
    tab = cast.plate_screen()
    tab.click("Reorder the lines")
    move_up(tab, 2, 1)
    cast.add([weight])
    expect becomes_true(15s, () => tab.count(css("dialog .label")) == 5)
    move_up(tab, 5, 4)
    tab.click("Save this order")
    expect cast.labels()[4] == "Weight"
    tab.click("Save this order")
    expect cast.labels()[..2] == ["Weight", "Given names"]
  })
}
