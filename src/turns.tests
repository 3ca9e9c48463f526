// Whose turn it is, as the form, the emails and the studio's list tell it.
import test_tabs { css }
import server/scenarios { checkpoint, wait }
import ./cast { disputed, retyped, weight }
import ./main { play }
import ./notices { has_only }
import ./studio

with scenarios

test "only someone who still has a line to retype is told to" {
  play(() => {
    cast = disputed("Zoë", "Zoe")
    cast.ann.send(cast.sending(cast.ann, retyped("Zoë")))
    wait(20s)
    since = checkpoint()
    cast.add([weight])
    expect has_only("ann", since, "what's new") and has_only("bo", since, "type it again")
    expect cast.painter.send(Server.studio.get(cast.id)).status == :disputed
  })
}

test "a line that's added while one relative has retyped is each one's own task" with test_tabs {
  play(() => {
    cast = disputed("Zoë", "Zoe")
    cast.ann.send(cast.sending(cast.ann, retyped("Zoë")))
    cast.add([weight])

    (ann, bo) = (cast.form(cast.ann), cast.form(cast.bo))
    expect ann.texts(css("#next-step strong")) == ["Please fill this in by yourself"]
    expect ann.texts(css(".sealed p")) == ["Zoë"]
    expect ann.count(css("input")) == 1 and ann.value("Grams") == ""

    expect bo.texts(css("#next-step strong")) == ["Please check, and type again"]
    expect bo.count(css("input")) == 2
    bo.type("Given names", "Zoë")
    bo.type("Grams", "3450")
    bo.click("Send my answers")
    expect bo.texts(css("#next-step strong")) == ["Waiting for ann"] and bo.count(css("input")) == 0

    studio = cast.studio_screen()
    expect studio.texts(css("tbody .badge, .agreed-lines, .waiting-for"))
      == ["Being spelled", "4 of 5", "ann"]
  })
}
