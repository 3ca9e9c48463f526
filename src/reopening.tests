import test_tabs { css }
import server/scenarios { becomes_true }
import ./account { joined }
import ./cast { agreed, asked, entry, retyped }
import ./main { play }
import ./spelling
import ./studio

with scenarios

test "a relative reopens a line, and both have to type it again" with test_tabs {
  play(() => {
    cast = agreed()
    (ann, painter) =
      (cast.ann.open_tab("/spell/{cast.id}"), cast.painter.open_tab("/plates/{cast.id}"))
    ann.click("Reopen Given names")
    ann.type("What's the doubt?", "The card has an accent on the e")
    ann.click("Reopen this line")
    expect ann.count(css("input")) == 1
    expect becomes_true(15s, () => painter.is_visible("ann: “The card has an accent on the e”"))
    expect painter.texts(css(".painted")) == ["de Vries", "3 februari 2027", "Delft"]

    cast.bo.send(cast.sending(cast.bo, retyped("Zoë")))
    expect cast.painter.send(Server.studio.get(cast.id)).status == :disputed
    ann.type("Given names", "Zoë")
    ann.click("Send my answers")
    expect ann.is_visible("You agree on every line")
  })
}

test "the painter reopens a line while another is half retyped, and no answer is lost"
    with test_tabs {
  play(() => {
    cast = asked()
    cast.both_send(entry("Zoë"), entry("Zoe"))
    cast.ann.send(cast.sending(cast.ann, retyped("Zoë")))
    tab = cast.painter.open_tab("/plates/{cast.id}")
    tab.click("Reopen Date of birth")
    tab.type("What's the doubt?", "The order says January")
    tab.click("Reopen this line")

    cast.bo.send(cast.sending(cast.bo, retyped("Zoë", "03-01-2027")))
    anns = cast.ann.send(Server.spelling.get(cast.id))
    expect anns.lines.first_name == :agreed("Zoë") and anns.lines.date is :reopened(_)
    cast.ann.send(cast.sending(cast.ann, retyped(date: "03-01-2027")))
    expect cast.painter.send(Server.studio.get(cast.id)).status == :agreed
  })
}

test "a line isn't reopened by a stranger, twice, or from a screen that's behind" {
  play(() => {
    cast = agreed()
    first = Server.reopening.by_relative(cast.id, 1, :date, "Not sure")
    expect joined("mal").send(first) fails e and e.kind is :not_found
    cast.ann.send(first)
    expect cast.bo.send(Server.reopening.by_relative(cast.id, 2, :date, "Me neither")) fails e
      and e.message == "That line is still open."
    cast.both_send(retyped(date: "04-02-2027"), retyped(date: "04-02-2027"))
    expect cast.bo.send(first) fails e and e.message == plate.out_of_date
  })
}
