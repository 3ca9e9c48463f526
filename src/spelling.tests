import calls { Edit }
import tasks
import test_server
import test_tabs { BrowserTab, css }
import server/scenarios { TestClient, anonymous, becomes_true, kill, start, wait }
import ../share/inscription { original_fields }
import ./cast { Answers, Cast, asked, disputed, entry, retyped, verdict_on }
import ./forms { fill_in, notes, type_date }
import ./main { play }
import ./people { new_relative }
import ./orders
import ./reopening
import ./studio

with scenarios

fn Cast.anns_view(self) -> Request { @ann.send(Server.spelling.get(@id)) }
fn Cast.bos_view(self) -> Request { @bo.send(Server.spelling.get(@id)) }

test "an answer stays sealed until the other relative has sent theirs" {
  play(() => {
    cast = asked()
    cast.ann.send(cast.sending(cast.ann, entry("Zoë")))
    expect cast.anns_view().my_sealed == entry("Zoë") and not cast.anns_view().me.is_awaited
    expect not cast.bo.post_call(Server.spelling.get(cast.id)).contains("Delft")
    expect cast.bos_view().me.is_awaited and not cast.bos_view().other.is_awaited

    cast.bo.send(cast.sending(cast.bo, entry("Zoë")))
    expect cast.bos_view().status == :agreed
      and verdict_on(cast.bos_view().lines, :place) == :agreed("Delft")
  })
}

test "spaces around an answer don't count, but every other difference does" {
  play(() => {
    cast = asked()
    cast.both_send(entry(" Zoë An\t"), entry("Zoë  An", date: " 03-02-2027 "))
    expect verdict_on(cast.anns_view().lines, :date) == :agreed("03-02-2027")
    for almost in ["Zoe An", "zoë An", "Zoë-An", "Zoë\u{a0}An", "Zoe\u{308} An", "Zoë An."] {
      expect not (verdict_on(cast.anns_view().lines, :first_name) is :agreed(_))
      cast.both_send(retyped("Zoë An"), retyped(almost))
    }

    cast.both_send(retyped("Zoë An "), retyped("\u{a0}Zoë An"))
    expect verdict_on(cast.anns_view().lines, :first_name) == :agreed("Zoë An")
  })
}

test "both have to retype a disputed line, even the one who was right" {
  play(() => {
    cast = disputed("Zoë", "Zoe")
    cast.bo.send(cast.sending(cast.bo, retyped("Zoë")))
    expect cast.anns_view().status == :disputed and cast.anns_view().me.is_awaited
    expect cast.bo.send(cast.sending(cast.bo, retyped("Zoë"))) fails e
      and e.message == "You've already sent your answers."
    cast.ann.send(cast.sending(cast.ann, retyped("Zoë")))
    expect cast.anns_view().status == :agreed
  })
}

test "a relative can't skip a line, overwrite an agreed one, or answer an earlier round" {
  play(() => {
    cast = asked()
    expect cast.ann.send(cast.sending(cast.ann, retyped("Zoë"))) fails e
      and e.message == out_of_date
    cast.both_send(entry("Zoë"), entry("Zoe"))
    expect cast.ann.send(cast.sending(cast.ann, entry())) fails e and e.message == out_of_date

    late = cast.sending(cast.ann, retyped("Zoë"))
    cast.both_send(retyped("Zoe"), retyped("Zoë"))
    expect cast.ann.send(late) fails e and e.message == out_of_date
  })
}

test "a round counts even if both type just what they did before" {
  play(() => {
    cast = disputed("Zoë", "Zoe")
    late = cast.sending(cast.ann, retyped("Zoë"))
    cast.both_send(retyped("Zoë"), retyped("Zoe"))
    expect cast.ann.send(late) fails e and e.message == out_of_date
  })
}

test "a relative can take back their own answers, until they're compared" {
  play(() => {
    cast = asked()
    take_back = Server.spelling.take_back(cast.id, 0)
    cast.ann.send(cast.sending(cast.ann, entry("Zoe")))
    cast.bo.send(take_back)
    expect cast.anns_view().my_sealed == entry("Zoe")
    cast.ann.send(take_back)
    cast.both_send(entry("Zoë"), entry("Zoë"))
    expect cast.anns_view().status == :agreed
    expect cast.ann.send(take_back) fails e and e.message == out_of_date
  })
}

test "nobody else can see a relative's form or answer it, not even the painter" {
  play(() => {
    cast = asked()
    sending = cast.sending(cast.ann, entry())
    for outsider in [new_relative("mal"), copy cast.painter] {
      expect outsider.send(Server.spelling.mine()).is_empty()
      expect outsider.send(Server.spelling.get(cast.id)) fails e and e.kind is :not_found
      expect outsider.send(sending) fails e and e.kind is :not_found
    }

    expect anonymous().send(sending) fails e and e.kind is :signed_out
  })
}

test "two relatives who send at the same moment are compared" {
  play(() => {
    cast = asked()
    (relatives, sending) = ([copy cast.ann, copy cast.bo], cast.sending(cast.ann, entry()))
    simulate(only: [], () => {
      expect tasks.map_index(2, i => relatives[i].post_call(sending).status()).all(it => it < 300)
    })

    expect cast.anns_view().status == :agreed
  })
}

test "an answer counts once, even if the server crashes or its disk fails as it's sent" {
  play(() => {
    cast = asked()
    cast.ann.send(cast.sending(cast.ann, entry("Zoë")))
    kill()
    start([])
    (bo, sending) =
      (cast.bo.with_header("idempotency-key", "k1"), cast.sending(cast.bo, entry("Zoe")))
    _ = simulate(() => bo.post_call(sending))
    bo.send(sending)
    view = cast.bos_view()
    expect view.revision == 1 and view.status == :disputed and view.me.is_awaited
  })
}

// ## Through the page

test "two relatives fill in the form, and both see the agreed plate" with test_tabs {
  play(() => {
    cast = asked()
    (ann, bo) = (cast.ann.open_tab("/"), cast.form(cast.bo))
    expect ann.texts(css(".requests .badge")) == ["Your turn"]
    expect ann.is_visible("Birth plate, with bo")
    ann.click("For Marijke's first grandchild")
    fill_in(ann, "Zoë")
    expect ann.is_visible("That's Wednesday, February 3, 2027.")
    expect ann.texts(css(".painted")) == ["Zoë", "de Vries", "3 februari 2027"]
    ann.click("Send my answers")
    expect ann.is_visible("Waiting for bo") and ann.count(css(".sealed")) == 4

    wait(15s)
    expect not bo.screen().contains("Zoë") and bo.count(css(".painted")) == 0
    fill_in(bo, "Zoë")
    bo.click("Send my answers")
    expect becomes_true(15s, () => ann.is_visible("You agree on every line"))
    expect ann.texts(css(".lettering")) == ["Zoë", "de Vries", "3 februari 2027"]
    expect ann.is_visible("Left off the plate")
  })
}

test "each mistake is explained at its line, and what was typed stays" with test_tabs {
  play(() => {
    cast = asked()
    tab = cast.form(cast.ann)
    tab.type("Given names", "Zoë")
    type_date(tab, "2", "14", "2027")
    tab.click("Send my answers")
    expect tab.texts(css("#line-second_name .field-error"))
      == ["Type the name as it should be painted."]
    expect tab.texts(css("#line-date .field-error"))
      == ["There's no month 14. Did you swap the day and the month?"]
    expect tab.value("Given names") == "Zoë"
  })
}

test "answers that are taken back return to the form" with test_tabs {
  play(() => {
    cast = asked()
    cast.ann.send(cast.sending(cast.ann, entry("Zoe")))
    tab = cast.form(cast.ann)
    tab.click("Change my answers")
    expect tab.value("Given names") == "Zoe" and tab.value("Month") == "02"
    tab.type("Given names", "Zoë")
    tab.click("Send my answers")
    expect cast.anns_view().my_sealed == entry("Zoë")
  })
}

test "a sealed answer can be taken back while another line waits" with test_tabs {
  play(() => {
    cast = disputed("Zoë", "Zoe")
    cast.ann.send(cast.sending(cast.ann, retyped("Zoe")))
    cast.painter.send(Server.reopening.by_painter(cast.id, 1, :place, "Wasn't it Gouda?"))
    tab = cast.form(cast.ann)
    tab.type("Place of birth", "Gouda")
    tab.click("Change my answers")
    expect tab.value("Given names") == "Zoe" and tab.value("Place of birth") == "Gouda"
  })
}

test "answers count for one round, whatever the network does" with test_tabs {
  play(() => {
    cast = asked()
    cast.bo.send(cast.sending(cast.bo, entry("Zoe")))
    tab = cast.form(cast.ann)
    fill_in(tab, "Zoë")
    tab.set_network(each(:lost_request(1), :lost_reply(1), :repeat(5s)))
    tab.click("Send my answers")
    wait(45s)
    expect cast.anns_view().revision == 1 and cast.anns_view().me.is_awaited
    expect tab.value("Given names") == ""
  })
}

test "a disputed line has to be retyped, even if the page never heard that it was sent"
    with test_tabs {
  play(() => {
    cast = asked()
    cast.bo.send(cast.sending(cast.bo, entry("Zoe")))
    tab = cast.form(cast.ann)
    fill_in(tab, "Zoë")
    tab.set_network(:lost_reply(test_server.every_time))
    tab.click("Send my answers")
    wait(1m)
    tab.set_network(:ok)
    expect becomes_true(30s, () => tab.is_visible("Please check, and type again"))
    expect tab.value("Given names") == ""
  })
}

test "both see what differs, under the right names, and retype just those lines" with test_tabs {
  play(() => {
    cast = asked()
    cast.both_send(entry("Zoë", date: "01-02-2027"), entry("Zoe", date: "02-01-2027"))
    (ann, bo) = (cast.form(cast.ann), cast.form(cast.bo))
    expect ann.texts(css("#line-first_name .authors span")) == ["You", "bo"]
    expect bo.texts(css("#line-first_name .authors span")) == ["ann", "You"]
    expect bo.texts(css(".differs .tile")) == ["ë", "e", "1", "2", "2", "1"]
    expect bo.texts(css("#line-first_name .sr-only")) == ["ann: Z, o, ë. You: Z, o, e."]
    expect notes(ann) == ["An accent differs.", "The day and the month are swapped."]
    expect ann.count(css("input")) == 4 and ann.value("Given names") == ""

    for tab in [copy ann, bo] {
      tab.type("Given names", "Zoë")
      type_date(tab, "1", "2", "2027")
      tab.click("Send my answers")
    }

    expect becomes_true(15s, () => ann.count(css(".badge.success")) == 4)
  })
}

test "an accented letter can be picked, and goes where the caret is" with test_tabs {
  play(() => {
    cast = asked()
    tab = cast.form(cast.ann)
    tab.click("Accents for Given names")
    tab.click("Capitals")
    tab.click("É")
    expect tab.value("Given names") == "É" and tab.is_focused("Given names")

    tab.type("Family name", "Bézée")
    tab.press_in("Family name", "arrowleft")
    tab.click("Accents for Family name")
    tab.click("ñ")
    expect tab.value("Family name") == "Bézéñe"
  })
}

// ## A form that's left open

type Place = Int where 0 <= it < 4

// Ann's form stays open on her laptop, while she sends her answers from her phone.
type Move =
  | ann_types
  | ann_sends
  | ann_takes_back
  | bo_sends(differs: [Bool; 4])
  | painter_reopens(Place)
  | painter_restyles

// A line's box. The date's is its year.
fn box(field: Field) -> Text {
  if field == :date { "Year" } else { inscription.label(:birth, field) }
}

fn awaited_lines(request: Request) -> List<Field> {
  unsettled = request.lines.filter(line => line.verdict is not :agreed(_)).map(line => line.field)
  unsettled.filter(field => not request.my_sealed.has(field))
}

// Sends an answer for each line that waits for this relative, and returns those that it compared.
fn Cast.answer_all(self, relative: TestClient, differs: [Bool; 4]) -> List<Field> {
  awaited = awaited_lines(relative.send(Server.spelling.get(@id)))
  if awaited.is_empty() { return [] }

  var typed = Answers()
  for field in awaited {
    typed.set(
      field,
      Text(
        if differs[original_fields.find(field) else never] { "02-01-2027" } else { "01-02-2027" }
      ),
    )
  }

  relative.send(@sending(relative, typed))
  sealed = relative.send(Server.spelling.get(@id)).my_sealed
  awaited.filter(field => sealed.get(field) is none)
}

// `drafts` has what Ann has typed or taken back on her laptop since each line was last compared.
fn make_move(cast: Cast, laptop: BrowserTab, edit drafts: Map<Field, Text>, move: Move) {
  plate = cast.painter.send(Server.studio.get(cast.id))
  match move {
    :ann_types => for field in awaited_lines(cast.anns_view()) {
      laptop.click(box(field))
      laptop.type(box(field), "2026")
      drafts.set(field, "2026")
    }
    :ann_sends => for field in cast.answer_all(cast.ann, [false; 4]) { drafts.set(field, "") }
    :ann_takes_back => {
      sealed = cast.anns_view().my_sealed
      if not sealed.is_empty() { laptop.click("Change my answers") }
      for field in original_fields {
        if sealed.get(field) is some(answer) {
          drafts.set(field, if field == :date { Text(answer[6..]) } else { answer })
        }
      }
    }
    :bo_sends(differs) => for field in cast.answer_all(cast.bo, differs) { drafts.set(field, "") }
    :painter_reopens(place) => if plate.lines[place].verdict is :agreed(_) {
      field = plate.lines[place].field
      cast.painter.send(Server.reopening.by_painter(cast.id, plate.revision, field, "Why?"))
    }
    :painter_restyles => {
      var details = copy plate.details
      details.date_style = if details.date_style == :dutch { :digits } else { :dutch }
      _ = cast.painter.send(Server.orders.change(cast.id, Edit.of(plate.details, details)))
    }
  }
}

fn check_form_after_each(moves: [Move]) {
  play(() => {
    cast = asked()
    laptop = cast.form(cast.ann)
    var drafts = Map.of(original_fields, field => (field, Text("")))
    for move in moves {
      make_move(cast, laptop, edit drafts, move)
      wait(1s)
      request = cast.anns_view()
      for field in awaited_lines(request) { expect laptop.value(box(field)) == drafts[field] }
      expect laptop.is_visible("Send my answers") == not awaited_lines(request).is_empty()
      expect laptop.is_visible("Change my answers") == not request.my_sealed.is_empty()
    }
  })
}

test "after any moves, the form has just this round's typing, and each button that would work" (
  moves: [Move; 12],
) with test_tabs {
  set_time_limit(3m)
  check_form_after_each(moves)
}

test "the form has just this round's typing when a round ends as the last one did" with test_tabs {
  round: List<Move> = [:bo_sends([true; 4]), :ann_types, :painter_restyles, :ann_sends]
  check_form_after_each(round + round)
}
