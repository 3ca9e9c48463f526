import calls { Edit, Seen }
import test_tabs { css }
import time
import server/scenarios { becomes_true, wait }
import ./account { signed_in }
import ./cast { agreed, asked, contact, entry, new_plate }
import ./main { play }
import ./orders { NewPlate }
import ./people { id_of, new_relative }
import ./asking
import ./history
import ./reopening
import ./replacing
import ./sheet
import ./stages

with scenarios

test "the painter follows a plate, but sees no answer until both have come" with test_tabs {
  play(() => {
    cast = asked()
    tab = cast.plate_screen()
    expect tab.texts(css(".spellers .status")) == ["Still to answer", "Still to answer"]

    cast.ann.send(cast.sending(cast.ann, entry("Zoë")))
    expect becomes_true(
      15s,
      () => tab.texts(css(".spellers .status")) == ["Has answered", "Still to answer"],
    )
    expect not tab.screen().contains("Delft")

    cast.bo.send(cast.sending(cast.bo, entry("Zoe")))
    expect becomes_true(15s, () => tab.texts(css(".differs .tile")) == ["ë", "e"])
    expect tab.texts(css(".authors span")) == ["ann", "bo"]
    expect tab.texts(css(".painted")) == ["de Vries", "3 februari 2027", "Delft"]
  })
}

test "a relative can't open the painter's view, even after becoming a painter" {
  play(() => {
    cast = asked()
    expect cast.ann.send(Server.studio.get(cast.id)) fails e and e.kind is :forbidden
    cast.painter.send(Server.people.set_role(id_of(cast.painter, "ann"), :painter))
    expect cast.ann.send(Server.studio.get(cast.id)) fails e
      and e.message.contains("another painter")
    expect cast.ann.send(Server.studio.list()).is_empty()
    cast.ann.send(cast.sending(cast.ann, entry()))
  })
}

test "a relative who becomes a painter can't manage their own plate, but can any other" {
  play(() => {
    (cast, _) = (agreed(), new_relative("cy"))
    (ann, id, bo_id) = (cast.ann, cast.id, id_of(cast.painter, "bo"))
    details = cast.painter.send(Server.studio.get(id)).details
    cast.painter.send(Server.people.set_role(id_of(cast.painter, "ann"), each(:painter, :admin)))
    for reply in [
      ann.post_call(Server.sheet.get(id)),
      ann.post_call(Server.history.of_plate(id)),
      ann.post_call(Server.asking.accounts(id)),
      ann.post_call(Server.asking.remind(id, bo_id)),
      ann.post_call(Server.orders.change(id, Edit.of(details, details))),
      ann.post_call(Server.reopening.by_painter(id, 1, :date, "Why?")),
      ann.post_call(Server.replacing.replace(id, Seen.of(1), bo_id, contact("cy"))),
      ann.post_call(Server.stages.lock(id, 1)),
      ann.post_call(Server.stages.mark_fired(id)),
      ann.post_call(Server.stages.cancel(id)),
    ] {
      expect reply.status() == 403 and reply.contains("another painter")
    }

    ann.send(Server.stages.cancel(cast.another(new_plate(first: "bo", second: "cy")).id))
    cast.painter.send(Server.stages.lock(id, 1))
  })
}

fn due_in_march(name: Str, day: Int) -> NewPlate {
  new_plate(name, firing_day: time.Date.of(2027, 3, day))
}

test "the studio counts and lists its plates, with those that need the painter first"
    with test_tabs {
  play(() => {
    cast = asked()
    cast.bo.send(cast.sending(cast.bo, entry()))
    cast.another(due_in_march("Bakker", 2)).both_send(entry("Zoë"), entry("Zoe"))
    cast.another(due_in_march("Smit", 20)).both_send(entry(), entry())
    cast.another(due_in_march("Visser", 3)).both_send(entry(), entry())
    locked = cast.another(due_in_march("Mulder", 9))
    fired = cast.another(due_in_march("Bos", 1))
    for plate in [copy locked, copy fired] {
      plate.both_send(entry(), entry())
      cast.painter.send(Server.stages.lock(plate.id, 1))
    }

    cast.painter.send(Server.stages.mark_fired(fired.id))
    cast.painter.send(Server.stages.cancel(cast.another(due_in_march("Peters", 1)).id))
    wait(48h)

    tab = cast.studio_screen()
    expect tab.texts(css(".stats dt"))
      == ["Ready to lock", "Ready to paint", "With the relatives", "Past their firing day"]
    expect tab.texts(css(".stats dd")) == ["2", "1", "2", "1"]
    expect tab.texts(css(".row-link")) == ["Visser", "Smit", "Mulder", "Bakker", "De Vries baby"]
    expect tab.texts(css("tbody .badge"))
      == ["Agreed", "Agreed", "Locked", "Being retyped", "Being spelled"]
    expect tab.texts(css(".agreed-lines")) == ["4 of 4", "4 of 4", "4 of 4", "3 of 4", "0 of 4"]
    expect tab.texts(css(".waiting-for")) == ["ann and bo", "ann"]
    expect tab.texts(css("tbody .danger")) == ["Mar 2, 2027, passed"]
    tab.click("Finished")
    expect tab.texts(css(".row-link")) == ["Bos", "Peters"]

    badges = cast.bo.open_tab("/").texts(css(".requests .badge"))
    expect badges
      == ["Your turn", "Canceled", "Fired", "Locked", "Agreed", "Agreed", "Waiting for ann"]
  })
}

test "a new studio says how to begin" with test_tabs {
  play(() => {
    expect signed_in("admin").open_tab("/").is_visible("No plates yet")
  })
}
