import calls { ExportCall, Seen }
import test_tabs { css }
import server/scenarios { checkpoint }
import ./account { signed_in }
import ./cast { Cast, accepted, asked, contact, entry, new_plate, retyped }
import ./main { play }
import ./orders
import ./people { id_of, new_relative }
import ./spelling
import ./stages
import ./studio

with scenarios

fn Cast.replacing(self, leaver: Str, newcomer: Str) -> ExportCall<()> {
  revision = @painter.send(Server.studio.get(@id)).revision
  Server.replacing.replace(@id, Seen.of(revision), id_of(@painter, leaver), contact(newcomer))
}

test "the painter asks someone else, and the other's sealed entry still counts" with test_tabs {
  play(() => {
    cast = asked()
    cast.ann.send(cast.sending(cast.ann, entry()))
    (tab, since) = (cast.plate_screen(), checkpoint())
    expect tab.texts(css(".spellers .email")) == ["ann@example.com", "bo@example.com"]
    tab.click("Replace bo")
    tab.type("Their name", "cy")
    tab.type("Their email", "ann@example.com")
    tab.click("Ask them")
    expect tab.texts(css("dialog .field-error")) == ["They're already asked to spell this plate."]
    tab.type("Their email", "cy@example.com")
    tab.click("Ask them")
    expect tab.texts(css(".spellers h2")) == ["ann", "cy"]
    expect tab.texts(css(".spellers .status")) == ["Has answered", "Hasn't signed in yet"]

    expect cast.bo.send(Server.spelling.get(cast.id)) fails e and e.kind is :not_found
    expect cast.bo.send(Server.spelling.mine()).is_empty()
    cy = accepted("cy", since)
    cy.send(cast.sending(cy, entry()))
    expect cast.painter.send(Server.studio.get(cast.id)).status == :agreed
  })
}

test "a leaver's sealed answers are discarded, even if they're asked again" {
  play(() => {
    cast = asked()
    cast.ann.send(cast.sending(cast.ann, entry()))
    cast.painter.send(cast.replacing("ann", "cy"))
    cast.painter.send(cast.replacing("cy", "ann"))
    expect cast.ann.send(Server.spelling.get(cast.id)).my_sealed.is_empty()
  })
}

test "after a comparison, a newcomer sees nothing of it, and both start over" {
  play(() => {
    (cast, cy) = (asked(), new_relative("cy"))
    cast.both_send(entry("Zoë"), entry("Zoe"))
    cast.ann.send(cast.sending(cast.ann, retyped("Zoë")))
    cast.painter.send(cast.replacing("bo", "cy"))
    seen = cy.post_call(Server.spelling.get(cast.id))
    expect seen.status() == 200 and not seen.contains("Delft") and not seen.contains("Zo")
    cy.send(cast.sending(cy, entry()))
    cast.ann.send(cast.sending(cast.ann, entry()))
    expect cast.painter.send(Server.studio.get(cast.id)).status == :agreed
  })
}

test "nobody is replaced from a screen that's behind, by a relative, or after the lock" {
  play(() => {
    cast = asked()
    late = cast.replacing("bo", "cy")
    expect cast.ann.send(late) fails e and e.kind is :forbidden
    expect cast.painter.send(cast.replacing("admin", "cy")) fails e
      and e.message.contains("no longer asked")
    cast.both_send(entry(), entry())
    expect cast.painter.send(late) fails e and e.message == plate.out_of_date
    cast.painter.send(Server.stages.lock(cast.id, 1))
    expect cast.painter.send(cast.replacing("bo", "cy")) fails e and e.message.contains("locked")
  })
}

test "a painter can't take a relative's place, even one who hasn't accepted her invitation" {
  play(() => {
    cast = asked()
    cast.painter.send(Server.people.invite("Di", "di@example.com", :painter))
    expect cast.painter.send(cast.replacing("bo", each("admin", " ADMIN", "di", "Di"))) fails e
      and e.message == "That's a painter. Ask someone who knows the family."
  })
}

test "an invitation can't be deleted while an open plate needs that person" {
  play(() => {
    painter = signed_in("admin")
    id = painter.send(Server.orders.start(new_plate()))
    deleting = Server.people.withdraw(id_of(painter, "bo"))
    expect painter.send(deleting) fails e and e.message.contains("Replace them there first")
    painter.send(Server.stages.cancel(id))
    painter.send(deleting)
    expect painter.send(Server.studio.get(id)).second.name == "Someone who was removed"
  })
}
