import test_tabs { css }
import server/scenarios { becomes_true }
import ../share/inscription { original_fields }
import ./account { joined }
import ./cast { Cast, agreed, asked, entry, retyped, verdict_on }
import ./main { play }
import ./spelling
import ./stages
import ./studio

with scenarios

test "a relative reopens a line, and both have to type it again" with test_tabs {
  play(() => {
    cast = agreed()
    (ann, painter) =
      (cast.ann.open_tab("/spell/{cast.id}"), cast.painter.open_tab("/plates/{cast.id}"))
    ann.click("Reopen Given names")
    ann.type("What's the doubt?", "The card has an accent on the e")
    ann.click("Reopen this line")
    expect ann.count(css("input")) == 1
    expect becomes_true(15s, () => painter.is_visible("ann: “The card has an accent on the e”"))
    expect painter.texts(css(".painted")) == ["de Vries", "3 februari 2027", "Delft"]

    cast.bo.send(cast.sending(cast.bo, retyped("Zoë")))
    expect cast.painter.send(Server.studio.get(cast.id)).status == :disputed
    ann.type("Given names", "Zoë")
    ann.click("Send my answers")
    expect ann.is_visible("You agree on every line")
  })
}

test "the painter reopens a line while another is half retyped, and no answer is lost"
    with test_tabs {
  play(() => {
    cast = asked()
    cast.both_send(entry("Zoë"), entry("Zoe"))
    cast.ann.send(cast.sending(cast.ann, retyped("Zoë")))
    tab = cast.painter.open_tab("/plates/{cast.id}")
    tab.click("Reopen Date of birth")
    tab.type("What's the doubt?", "The order says January")
    tab.click("Reopen this line")

    cast.bo.send(cast.sending(cast.bo, retyped("Zoë", "03-01-2027")))
    anns = cast.ann.send(Server.spelling.get(cast.id))
    expect verdict_on(anns.lines, :first_name) == :agreed("Zoë")
      and verdict_on(anns.lines, :date) is :reopened(_)
    cast.ann.send(cast.sending(cast.ann, retyped(date: "03-01-2027")))
    expect cast.painter.send(Server.studio.get(cast.id)).status == :agreed
  })
}

test "a line isn't reopened by a stranger, twice, or from a screen that's behind" {
  play(() => {
    cast = agreed()
    first = Server.reopening.by_relative(cast.id, 1, :date, "Not sure")
    expect joined("mal").send(first) fails e and e.kind is :not_found
    cast.ann.send(first)
    expect cast.bo.send(Server.reopening.by_relative(cast.id, 2, :date, "Me neither")) fails e
      and e.message == "That line is still open."
    cast.both_send(retyped(date: "04-02-2027"), retyped(date: "04-02-2027"))
    expect cast.bo.send(first) fails e and e.message == plate.out_of_date
  })
}

// ## Against a plain model

type Who = ann | bo
type Place = Int where 0 <= it < 4

// A relative has the choice of two answers for each line, and `odd_one` gets the second.
type Step = send(who: Who, odd_one: Place?) | take_back(Who) | reopen(Who, Place)

// A line in the model: what each has typed since it was last opened.
data Slate { ann: Text? = none, bo: Text? = none }

fn Slate.of(self, who: Who) -> Text? {
  if who == :ann { @ann } else { @bo }
}

fn Slate.write(edit self, who: Who, text: Text?) {
  if who == :ann { @ann = text } else { @bo = text }
}

fn Slate.agreed(self) -> Text? {
  if @ann == @bo { @ann } else { none }
}

// Takes the step on the server and on the slates, and checks that it's refused just if it should
// be.
fn take_step(cast: Cast, edit slates: [Slate; 4], step: Step) {
  (:send(who, _) | :take_back(who) | :reopen(who, _)) = step
  relative = if who == :ann { cast.ann } else { cast.bo }
  revision = relative.send(Server.spelling.get(cast.id)).revision
  match step {
    :send(_, odd_one) => {
      var typed = retyped()
      for i, field in original_fields {
        if slates[i].of(who) is not none { continue }
        answer: Text = if odd_one == i { "02-01-2027" } else { "01-02-2027" }
        typed[field] = answer
        slates[i].write(who, answer)
        if slates[i] is Slate { ann: some(a), bo: some(b) } and a != b { slates[i] = Slate {} }
      }

      expect (relative.send(Server.spelling.send(cast.id, revision, typed)) fails _)
        == (typed == retyped())
    }
    :take_back(_) => {
      relative.send(Server.spelling.take_back(cast.id, revision))
      for edit slate in slates {
        if slate.agreed() is none { slate.write(who, none) }
      }
    }
    :reopen(_, place) => {
      field = original_fields[place]
      is_agreed = slates[place].agreed() is not none
      expect (relative.send(Server.reopening.by_relative(cast.id, revision, field, "Why?")) fails _)
        != is_agreed
      if is_agreed { slates[place] = Slate {} }
    }
  }
}

test "after any steps, the same lines are agreed as in the model, and the plate can be finished" (
  steps: [Step; 12],
) {
  set_time_limit(3m)
  play(() => {
    cast = asked()
    var slates = [Slate {}; 4]
    for step in steps {
      take_step(cast, edit slates, step)
      lines = cast.painter.send(Server.studio.get(cast.id)).lines
      on_server = lines.map(line => if line.verdict is :agreed(text) { some(text) } else { none })
      expect on_server == slates.map(slate => slate.agreed())
    }

    for step in [Step.take_back(:ann), :take_back(:bo), :send(:ann, none), :send(:bo, none)] {
      take_step(cast, edit slates, step)
    }

    cast.painter.send(
      Server.stages.lock(cast.id, cast.painter.send(Server.studio.get(cast.id)).revision)
    )
  })
}
