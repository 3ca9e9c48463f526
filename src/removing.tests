// Removing an extra line, whatever state it's in.
import tasks
import test_tabs { BrowserTab, css }
import server/scenarios { becomes_true, checkpoint, wait }
import ./cast { agreed, asked, entry, length, parents, weight }
import ./choosing { NewLine }
import ./main { play }
import ./notices { has_only, inbox }
import ./people { invited }
import ./plate { out_of_date }
import ./reopening
import ./studio
import ./spelling

with scenarios, test_tabs

fn remove(tab: BrowserTab, label: Str) {
  tab.click("Remove {label}")
  tab.click("Remove the line")
}

test "the original four lines can't be removed" {
  play(() => {
    cast = asked()
    for label in cast.labels() {
      expect cast.painter.send(cast.removing(label)) fails e
        and e.message == "Only an extra line can be removed."
    }

    expect cast.plate_screen().count(css(".remove")) == 0
  })
}

test "a line that's removed and added again starts blank, and the other answers stay" {
  play(() => {
    cast = agreed()
    cast.add([weight, parents])
    both = [("Weight", "3450"), ("Parents", "Daan en Renée")]
    first_answers = cast.answers(both)
    cast.ann.send(cast.sending(cast.ann, first_answers))
    bo = cast.form(cast.bo)
    bo.type("Grams", "3450")
    bo.type("Parents", "Daan en Renée")

    // Bo's send is on its way as she does this.
    bo.set_network(:late_request(5s))
    bo.click("Send my answers")
    cast.painter.send(cast.removing("Weight"))
    cast.add([weight])
    bo.set_network(:ok)
    wait(15s)
    expect bo.is_visible(out_of_date)
    expect bo.value("Parents") == "Daan en Renée" and bo.value("Grams") == ""

    // The latest revision doesn't make it an answer for the new line either.
    expect cast.bo.send(cast.sending(cast.bo, first_answers)) fails e and e.message == out_of_date

    ann = cast.form(cast.ann)
    expect ann.texts(css(".sealed p")) == ["Daan en Renée"] and ann.value("Grams") == ""
    bo.type("Grams", "3450")
    bo.click("Send my answers")
    expect bo.texts(css(".sealed p")) == ["3450 gram"] and bo.count(css(".badge.success")) == 5
    expect cast.to_paint().is_empty() and bo.is_visible("Waiting for ann")
    for tab in [cast.form(cast.ann), cast.plate_screen()] {
      expect not tab.screen().contains("3450")
    }
  })
}

test "removing the last dispute agrees the plate, and the history keeps both answers" {
  play(() => {
    (cast, (els, _)) = (agreed(), invited("els", :painter))
    cast.add([weight])
    cast.both_send(cast.answers([("Weight", "3450")]), cast.answers([("Weight", "3540")]))
    wait(20s)
    (tab, since) = (els.open_tab("/plates/{cast.id}"), checkpoint())
    tab.click("Remove Weight")
    tab.click("Keep it")
    expect cast.labels().size == 5
    remove(tab, "Weight")
    expect tab.is_visible("Read and lock") and has_only("admin", since, "An inscription is agreed")
    expect inbox("ann", since).is_empty() and inbox("bo", since).is_empty()
    expect tab.texts(css(".history strong"))[0] == "els@example.com (els) removed “Weight”"
    expect tab.texts(css(".history .detail"))[0]
      == "Weight: ann@example.com (ann) typed “3450”, bo@example.com (bo) typed “3540”"

    sheet = cast.sheet_screen()
    sheet.click("Lock the inscription")
    els.send(cast.adding([length]))
    els.send(cast.removing("Length"))
    sheet.click("Lock it")
    expect sheet.has_text(css("body"), "has changed since you opened it")
    expect cast.painter.send(Server.studio.get(cast.id)).status == :agreed
    sheet.click("Open the new version")
    sheet.click("Lock the inscription")
    sheet.click("Lock it")
    expect cast.painter.send(Server.studio.get(cast.id)).status == :locked
  })
}

test "a line isn't removed if it has changed while the painter was confirming" {
  play(() => {
    cast = agreed()
    cast.add([weight])
    tab = cast.plate_screen()
    tab.click("Remove Weight")
    cast.both_send(cast.answers([("Weight", "3450")]), cast.answers([("Weight", "3450")]))
    wait(15s)
    tab.click("Remove the line")
    expect tab.is_visible(out_of_date) and cast.labels().size == 5
  })
}

test "an agreed or a reopened line can be removed, and then can't be reopened or removed" {
  play(() => {
    cast = agreed()
    cast.add([weight])
    cast.both_send(cast.answers([("Weight", "3450")]), cast.answers([("Weight", "3450")]))
    field = cast.field("Weight")
    if each(false, true) {
      cast.ann.send(Server.reopening.by_relative(cast.id, 3, field, "Why?"))
    }

    cast.painter.send(cast.removing("Weight"))
    expect cast.to_paint() == ["Zoë", "de Vries", "3 februari 2027", "Delft"]

    gone = "That line is no longer on this plate."
    expect cast.bo.send(
      Server.reopening.by_relative(cast.id, cast.seen().value, field, "Why?")
    ) fails e and e.message == gone
    expect cast.painter.send(Server.choosing.remove(cast.id, cast.seen(), field)) fails e
      and e.message == gone
  })
}

test "a box keeps its typing when its line's note changes because another is removed" {
  play(() => {
    cast = asked()
    cast.add([NewLine { label: "Twin" }])
    cast.both_send(
      cast.with_lines(entry("Zoë"), [("Twin", "Noor")]),
      cast.with_lines(entry("Noor"), [("Twin", "Zoë")]),
    )

    tab = cast.form(cast.ann)
    tab.type("Given names", "Zoë")
    cast.painter.send(cast.removing("Twin"))
    expect becomes_true(15s, () => tab.count(css(".line")) == 4)
    expect tab.value("Given names") == "Zoë"
  })
}

test "if a line is removed just as its answer comes and a painter moves it, exactly one succeeds" {
  play(() => {
    cast = agreed()
    cast.add([weight])
    (typed, before) = (cast.answers([("Weight", "3450")]), cast.fields())
    cast.ann.send(cast.sending(cast.ann, typed))
    requests = [
      cast.painter.new_call(cast.removing("Weight")),
      cast.bo.new_call(cast.sending(cast.bo, typed)),
      cast.painter.new_call(cast.reordering(before.reversed())),
    ]

    simulate(only: [], () => {
      succeeded = tasks.map_index(3, i => requests[i].send().status() < 300)
      expect succeeded.count(it => it) == 1
      expect cast.to_paint().size == if succeeded[0] { 4 } else if succeeded[1] { 5 } else { 0 }
      expect cast.ann.send(Server.spelling.get(cast.id)).my_sealed.is_empty() != succeeded[2]
    })
  })
}
