import test_tabs { css }
import server/scenarios { becomes_true }
import ./cast { asked, entry }
import ./main { play }
import ./people { id_of }

with scenarios

test "the painter follows a plate, but sees no answer until both have come" with test_tabs {
  play(() => {
    cast = asked()
    tab = cast.painter.open_tab("/plates/{cast.id}")
    expect tab.texts(css(".spellers .status")) == ["Still to answer", "Still to answer"]

    cast.ann.send(cast.sending(cast.ann, entry("Zoë")))
    expect becomes_true(
      15s,
      () => tab.texts(css(".spellers .status")) == ["Has answered", "Still to answer"],
    )
    expect not tab.screen().contains("Delft")

    cast.bo.send(cast.sending(cast.bo, entry("Zoe")))
    expect becomes_true(15s, () => tab.texts(css(".differs .tile")) == ["ë", "e"])
    expect tab.texts(css(".authors span")) == ["ann", "bo"]
    expect tab.texts(css(".painted")) == ["de Vries", "3 februari 2027", "Delft"]
  })
}

test "a relative can't open the painter's view, even after becoming a painter" {
  play(() => {
    cast = asked()
    expect cast.ann.send(Server.studio.get(cast.id)) fails e and e.kind is :forbidden
    cast.painter.send(Server.people.set_role(id_of(cast.painter, "ann"), :painter))
    expect cast.ann.send(Server.studio.get(cast.id)) fails e
      and e.message.contains("another painter")
    expect cast.ann.send(Server.studio.list()).is_empty()
    cast.ann.send(cast.sending(cast.ann, entry()))
  })
}
