import calls { Seen }
import test_tabs { css }
import server/scenarios
import ./cast { agreed, asked, contact, entry, retyped }
import ./main { play }
import ./people { id_of }
import ./reopening
import ./replacing
import ./stages

with scenarios

const admin = "admin@example.com (Admin)"
const ann = "ann@example.com (ann)"
const bo = "bo@example.com (bo)"
const cy = "cy@example.com (cy)"

test "the history tells who typed what, newest first" with test_tabs {
  play(() => {
    cast = asked()
    cast.both_send(entry("Zoë"), entry("Zoe", place: ""))
    retyping = retyped("Zoë", place: "Delft")
    cast.both_send(retyping, retyping)
    cast.painter.send(Server.stages.lock(cast.id, 2))
    cast.painter.send(Server.stages.mark_fired(cast.id))

    tab = cast.plate_screen()
    expect tab.texts(css(".history strong")) == [
      "{admin} marked the plate as fired",
      "{admin} locked the inscription",
      "{ann} and {bo} both answered",
      "{ann} and {bo} both answered",
      "{admin} asked {ann} and {bo}",
    ]
    expect tab.texts(css(".history .detail")) == [
      "Given names: both typed “Zoë”",
      "Place of birth: both typed “Delft”",
      "Given names: {ann} typed “Zoë”, {bo} typed “Zoe”",
      "Family name: both typed “de Vries”",
      "Date of birth: both typed “03-02-2027”",
      "Place of birth: {ann} typed “Delft”, {bo} left it empty",
    ]
  })
}

test "the history outlasts a fresh start, and is only for painters" with test_tabs {
  play(() => {
    cast = agreed()
    cast.bo.send(Server.reopening.by_relative(cast.id, 1, :date, "Was it January?"))
    bo_id = id_of(cast.painter, "bo")
    cast.painter.send(Server.replacing.replace(cast.id, Seen.of(2), bo_id, contact("cy")))
    cast.painter.send(Server.stages.cancel(cast.id))

    entries = cast.painter.send(Server.history.of_plate(cast.id))
    expect cast.plate_screen().texts(css(".history strong")) == [
      "{admin} canceled the plate",
      "{admin} asked {cy} in place of {bo}",
      "{bo} reopened “Date of birth”",
      "{ann} and {bo} both answered",
      "{admin} asked {ann} and {bo}",
    ]
    expect entries[2].details == [[:words("“Was it January?”")]]
    expect cast.ann.send(Server.history.of_plate(cast.id)) fails e and e.kind is :forbidden
  })
}
