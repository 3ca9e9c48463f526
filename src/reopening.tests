import test_tabs { css }
import server/scenarios { TestClient, becomes_true }
import ../share/inscription { Field, Kind, original_fields }
import ./cast { Answers, Cast, agreed, asked, disputed, retyped, verdict_on }
import ./choosing { NewLine }
import ./main { play }
import ./people { new_relative }
import ./sheet
import ./spelling
import ./stages
import ./studio

with scenarios

test "a relative reopens a line, and both have to type it again" with test_tabs {
  play(() => {
    cast = agreed()
    (ann, painter) = (cast.form(cast.ann), cast.plate_screen())
    ann.click("Reopen Given names")
    ann.type("What's the doubt?", "The card has an accent on the e")
    ann.click("Reopen this line")
    expect ann.count(css("input")) == 1
    expect becomes_true(15s, () => painter.is_visible("ann: “The card has an accent on the e”"))
    expect painter.texts(css(".painted")) == ["de Vries", "3 februari 2027", "Delft"]

    cast.bo.send(cast.sending(cast.bo, retyped("Zoë")))
    expect cast.painter.send(Server.studio.get(cast.id)).status == :disputed
    ann.type("Given names", "Zoë")
    ann.click("Send my answers")
    expect ann.is_visible("You agree on every line")
  })
}

test "the painter reopens a line while another is half retyped, and no answer is lost"
    with test_tabs {
  play(() => {
    cast = disputed("Zoë", "Zoe")
    cast.ann.send(cast.sending(cast.ann, retyped("Zoë")))
    tab = cast.plate_screen()
    tab.click("Reopen Date of birth")
    tab.type("What's the doubt?", "The order says January")
    tab.click("Reopen this line")

    cast.bo.send(cast.sending(cast.bo, retyped("Zoë", "03-01-2027")))
    anns = cast.ann.send(Server.spelling.get(cast.id))
    expect verdict_on(anns.lines, :first_name) == :agreed("Zoë")
      and verdict_on(anns.lines, :date) is :reopened(_)
    cast.ann.send(cast.sending(cast.ann, retyped(date: "03-01-2027")))
    expect cast.painter.send(Server.studio.get(cast.id)).status == :agreed
  })
}

test "a line isn't reopened by a stranger, twice, or from a screen that's behind" {
  play(() => {
    cast = agreed()
    first = Server.reopening.by_relative(cast.id, 1, :date, "Not sure")
    expect new_relative("mal").send(first) fails e and e.kind is :not_found
    cast.ann.send(first)
    expect cast.bo.send(Server.reopening.by_relative(cast.id, 2, :date, "Me neither")) fails e
      and e.message == "That line is still open."
    cast.both_send(retyped(date: "04-02-2027"), retyped(date: "04-02-2027"))
    expect cast.bo.send(first) fails e and e.message == plate.out_of_date
  })
}

// ## Against a plain model

type Who = ann | bo

// This counts around the lines that the plate has at the time.
type Place = Int where 0 <= it < 12

// A relative has the choice of two answers for each line, and `odd_one` gets the second.
type Step =
  | send(who: Who, odd_one: Place?)
  | take_back(Who)
  | reopen(Who, Place)
  | add(Kind)
  | remove(Place)
  | move(from: Place, to: Place)

// A line in the model: what each has typed since it was last opened.
data Slate { field: Field, ann: Text? = none, bo: Text? = none }

table two_answers(kind: Kind) -> (Str, Str) {
  :words or :date => ("01-02-2027", "02-01-2027")
  :time           => ("09:05", "21:05")
  :weight         => ("3450", "")
  :length         => ("50", "50½")
}

fn Slate.of(self, who: Who) -> Text? {
  if who == :ann { @ann } else { @bo }
}

fn Slate.write(edit self, who: Who, text: Text?) {
  if who == :ann { @ann = text } else { @bo = text }
}

fn Slate.agreed(self) -> Text? {
  if @ann == @bo { @ann } else { none }
}

// Takes the step on the server and on the slates, and checks that it's refused just if it should
// be.
fn take_step(cast: Cast, edit slates: List<Slate>, step: Step) {
  match step {
    :send(who, odd_one) => {
      var typed = Answers()
      for i in 0..slates.size {
        if slates[i].of(who) is not none { continue }
        field = copy slates[i].field
        (usual, odd) = two_answers(field.kind())
        answer: Text = if odd_one is some(place) and place % slates.size == i { odd } else { usual }
        typed[field] = answer
        slates[i].write(who, answer)
        if slates[i].ann is some(a) and slates[i].bo is some(b) and a != b {
          slates[i] = Slate { field }
        }
      }

      expect (cast.of(who).send(cast.sending(cast.of(who), typed)) fails _) == typed.is_empty()
    }
    :take_back(who) => {
      cast.of(who).send(Server.spelling.take_back(cast.id, cast.seen().value))
      for edit slate in slates {
        if slate.agreed() is none { slate.write(who, none) }
      }
    }
    :reopen(who, place) => {
      slate = copy slates[place % slates.size]
      reopening = Server.reopening.by_relative(cast.id, cast.seen().value, slate.field, "Why?")
      expect (cast.of(who).send(reopening) fails _) == (slate.agreed() is none)
      if slate.agreed() is not none { slates[place % slates.size] = Slate { field: slate.field } }
    }
    // The label is the kind's, so a line that was removed often comes back.
    :add(kind) => {
      is_taken = slates.any(slate => inscription.label(:birth, slate.field) == kind.title)
      adding = cast.adding([NewLine { label: kind.title, kind }])
      expect (cast.painter.send(adding) fails _) == is_taken
      if not is_taken { slates.push(Slate { field: cast.field(kind.title) }) }
    }
    :remove(place) => {
      field = copy slates[slates.size - 1 - place % slates.size].field
      is_original = original_fields.has(field)
      expect (cast.painter.send(Server.choosing.remove(cast.id, cast.seen(), field)) fails _)
        == is_original
      if not is_original { slates.retain(slate => slate.field != field) }
    }
    :move(from, to) => {
      moved = slates.remove(from % slates.size)
      slates.insert(to % (slates.size + 1), moved)
      cast.painter.send(cast.reordering(slates.map(slate => slate.field)))
    }
  }
}

fn Cast.of(self, who: Who) -> TestClient {
  if who == :ann { @ann } else { @bo }
}

fn check_against_model(cast: Cast, slates: [Slate]) {
  for who in Who.all {
    request = cast.of(who).send(Server.spelling.get(cast.id))
    expect request.lines.map(line => line.field) == slates.map(slate => slate.field)
    for i, slate in slates {
      agreed_text = if request.lines[i].verdict is :agreed(text) { some(text) } else { none }
      expect agreed_text == slate.agreed()
      expect request.my_sealed.get(slate.field)
        == if agreed_text is none { slate.of(who) } else { none }
    }
  }

  is_whole = slates.all(slate => slate.agreed() is not none)
  expect cast.painter.send(Server.sheet.get(cast.id)).lines.map(line => line.field)
    == if is_whole { slates.map(slate => slate.field) } else { [] }
}

test "after any steps, the lines are as in the model, and the plate can be finished" (
  steps: [Step; 24],
) {
  set_time_limit(5m)
  play(() => {
    cast = asked()
    var slates = original_fields.map(field => Slate { field })
    finishing: [Step] = [:take_back(:ann), :take_back(:bo), :send(:ann, none), :send(:bo, none)]
    for step in steps + finishing {
      take_step(cast, edit slates, step)
      check_against_model(cast, slates)
    }

    cast.painter.send(Server.stages.lock(cast.id, cast.seen().value))
  })
}
