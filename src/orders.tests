import test_tabs { css }
import server/scenarios { anonymous, wait }
import ./account { signed_in }
import ./cast { agreed, asked, new_plate }
import ./main { play }
import ./people { invited, new_relative }
import ./stages
import ./studio

test "a new studio has no plates, and only a painter may list them" with scenarios {
  play(() => {
    expect signed_in("admin").send(Server.studio.list()).is_empty()
    expect new_relative("ann").send(Server.studio.list()) fails e and e.kind is :forbidden
    expect anonymous().send(Server.studio.list()) fails e and e.kind is :signed_out
  })
}

test "someone who is asked again keeps their account and their name" with scenarios {
  play(() => {
    cast = asked()
    again = NewPlate { ..new_plate(), first: Contact { name: "Anne", email: " ANN@example.com " } }
    _ = cast.painter.send(Server.orders.start(again))
    expect cast.painter.send(Server.studio.list()).size == 2
    expect cast.painter.send(Server.people.list()).size == 3
    expect cast.ann.send(Server.account.my_name()) == "ann"
    expect cast.ann.send(Server.orders.start(again)) fails e and e.kind is :forbidden
  })
}

test "a plate needs two different relatives, and a refusal invites nobody" with scenarios {
  play(() => {
    (painter, (_, gone_id)) = (signed_in("admin"), invited("gone"))
    painter.send(Server.people.set_disabled(gone_id, true))
    for (second, refusal) in [
      ("ANN", "Ask two different people."),
      ("admin", "That's a painter. Ask someone who knows the family."),
      ("gone", "That account is disabled. You can enable it under People."),
      ("no one", "That isn't an email address."),
    ] {
      expect painter.send(Server.orders.start(new_plate(first: "ann", second: second))) fails e
        and e.message == refusal
    }

    expect painter.send(Server.studio.list()).is_empty()
    expect painter.send(Server.people.list()).size == 2
  })
}

test "a firing day can be today, until midnight in the Netherlands" with scenarios {
  play(() => {
    painter = signed_in("admin")
    today = new_plate(firing_day: time.Date.of(2027, 3, 1))
    wait(13h)
    _ = painter.send(Server.orders.start(today))
    wait(1h)
    expect painter.send(Server.orders.start(today)) fails e
      and e.message == "That day has already passed."
  })
}

test "the painter starts a plate, and a mistake keeps what she typed" with scenarios, test_tabs {
  play(() => {
    tab = signed_in("admin").open_tab("/")
    tab.click("New plate")
    tab.click("Wedding plate")
    tab.type("Order name", "Jansen wedding")
    tab.type("Message to the relatives", "For the wedding in June")
    tab.type("First relative's name", "Ann")
    tab.type("First relative's email", "ann@example.com")
    tab.type("Second relative's name", "Bo")
    tab.type("Second relative's email", "ann@example.com")
    tab.click("Ask them both")
    expect tab.texts(css("fieldset .field-error")) == ["Ask two different people."]
    tab.type("Second relative's email", "bo@example.com")
    tab.click("Ask them both")
    expect tab.texts(css("h1, .spellers h2")) == ["Jansen wedding", "Ann", "Bo"]
    expect tab.texts(css(".line h3"))
      == ["First partner", "Second partner", "Wedding date", "Wedding place"]
  })
}

test "the painter edits an order whose firing day has passed" with scenarios, test_tabs {
  set_time_limit(120s)
  play(() => {
    cast = agreed()
    tab = cast.plate_screen()
    tab.click("More")
    tab.click("Edit the order")
    tab.type("Firing day (optional)", "2027-03-01")
    tab.click("Save")

    // A visible tab asks after the relatives' accounts every two seconds, and a jump of the clock
    // would send all of those at once.
    tab.hide()
    wait(48h)
    tab.show()

    tab.click("More")
    tab.click("Edit the order")
    tab.type("Date style on the plate", "english")
    tab.click("Save")
    expect tab.texts(css(".painted.date")) == ["3 February 2027"]

    tab.click("More")
    tab.click("Edit the order")
    tab.type("Firing day (optional)", "2027-03-02")
    tab.click("Save")
    expect tab.is_visible("That day has already passed.")
  })
}

test "how the date is written is part of the inscription, and the order's name isn't"
    with scenarios {
  play(() => {
    cast = agreed()
    dutch = new_plate().details
    english = Details { ..dutch, date_style: :english }
    renamed = Details { ..english, name: "Paid" }
    _ = cast.painter.send(Server.orders.change(cast.id, Edit.of(dutch, english)))
    expect cast.painter.send(Server.stages.lock(cast.id, 1)) fails e
      and e.message.contains("has changed")
    _ = cast.painter.send(Server.orders.change(cast.id, Edit.of(english, renamed)))
    cast.painter.send(Server.stages.lock(cast.id, 2))

    expect cast.painter.send(Server.orders.change(cast.id, Edit.of(renamed, dutch))) fails e
      and e.message == "The inscription is locked, and so is its date."
    _ = cast.painter.send(Server.orders.change(cast.id, Edit.of(renamed, english)))
    cast.painter.send(Server.stages.cancel(cast.id))
    expect cast.painter.send(Server.orders.change(cast.id, Edit.of(english, renamed))) fails e
      and e.message == "This plate has been canceled."
  })
}
