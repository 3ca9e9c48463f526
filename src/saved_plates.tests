// Earlier releases wrote these stores, which still have to open. Their accounts are made up.
import test_tabs { css }
import server/scenarios { TestClient, anonymous, checkpoint }
import ./cast { Cast, accepted, retyped }
import ./choosing { NewLine }
import ./forms { notes, type_date }
import ./main { play_on }
import ./reopening
import ./reset
import ./sheet
import ./spelling
import ./studio

with scenarios

// A scene can't check a password that was hashed outside it.
fn with_new_password(name: Str) -> TestClient {
  since = checkpoint()
  anonymous().send(Server.reset.send_link("{name}@example.com"))
  accepted(name, since)
}

// ## From when every plate had four lines

const old_head: [u8] = embed "../test/saved_with_four_lines/state.0"
const old_journal: [u8] = embed "../test/saved_with_four_lines/state.1"

fn play_saved(order_name: Str, scene: fn(Cast)) {
  play_on([("data/state.0", old_head), ("data/state.1", old_journal)], () => {
    painter = with_new_password("admin")
    plates = painter.send(Server.studio.list())
    id = copy (plates.first_where(it => it.name == order_name)?.id else never)
    scene(Cast { painter, ann: with_new_password("ann"), bo: with_new_password("bo"), id })
  })
}

test "a saved dispute opens with its four lines, its history and its sealed answer" with test_tabs {
  play_saved("De Vries baby", cast => {
    tab = cast.plate_screen()
    expect tab.texts(css(".line h3"))
      == ["Given names", "Family name", "Date of birth", "Place of birth"]
    expect tab.texts(css(".differs .tile")) == ["ë", "e"]
    expect tab.texts(css(".history .detail")) == [
      "Given names: ann@example.com (ann) typed “Zoë”, bo@example.com (bo) typed “Zoe”",
      "Family name: both typed “de Vries”",
      "Date of birth: both typed “03-04-2026”",
      "Place of birth: both typed “Delft”",
    ]

    expect cast.ann.send(Server.spelling.get(cast.id)).my_sealed == retyped("Zoë")
    cast.bo.send(cast.sending(cast.bo, retyped("Zoë")))
    expect cast.painter.send(Server.studio.get(cast.id)).status == :agreed
  })
}

test "a saved plate of four lines can be given an extra date, which may be in the future"
    with test_tabs {
  play_saved("De Vries baby", cast => {
    cast.add([NewLine { label: "Baptism", kind: :date }])
    cast.bo.send(cast.sending(cast.bo, cast.with_lines(retyped("Zoë"), [
      ("Baptism", "05-06-2030"),
    ])))
    ann = cast.form(cast.ann)
    expect ann.texts(css("#line-first_name .lettering")) == ["Zoë"]
    type_date(ann, "6", "5", "2030")
    ann.click("Send my answers")
    for tab in [ann, cast.form(cast.bo)] {
      expect notes(tab) == ["The day and the month are swapped."]
    }
  })
}

test "a saved entry of four lines is still sealed, each answer for its own line" with test_tabs {
  play_saved("Sealed", cast => {
    expect cast.form(cast.bo).texts(css(".sealed p"))
      == ["Zoë", "de Vries", "3 april 2026", "Left off the plate"]
    expect cast.ann.send(Server.spelling.get(cast.id)).my_sealed.is_empty()
  })
}

test "a plate that was locked with four lines has the sheet that it had" {
  play_saved("Locked", cast => {
    locked = cast.painter.send(Server.sheet.get(cast.id))
    expect locked.status == :locked and locked.revision == 1
    expect locked.lines.map(line => line.text) == ["Zoë", "de Vries", "3 april 2026", "Delft"]
  })
}

// ## From before the history had addresses

const first_head: [u8] = embed "../test/saved_before_addresses/state.0"
const first_journal: [u8] = embed "../test/saved_before_addresses/state.1"

test "a plate from before there were addresses opens, with its history as it was" with test_tabs {
  play_on([("data/state.0", first_head), ("data/state.1", first_journal)], () => {
    painter = with_new_password("admin")
    [open, canceled] = painter.send(Server.studio.list()) else panic("it has two plates")

    painter.send(Server.reopening.by_painter(open.id, 3, :second_name, "With a capital?"))
    tab = painter.open_tab("/plates/{open.id}")
    expect tab.texts(css(".history strong")) == [
      "admin@example.com (Admin) reopened “Family name”",
      "Admin reopened “Date of birth”",
      "bo reopened “Given names”",
      "ann and bo both answered",
      "Admin reminded bo",
      "Admin asked ann and bo",
    ]
    expect tab.texts(css(".history .detail")).last()
      == "Place of birth: ann typed “'s-Hertogenbosch”, bo typed “’s-Hertogenbosch”"
    expect tab.texts(css("#line-first_name .objection strong")) == ["A relative reopened this line"]
    expect tab.texts(css("#line-date .objection strong")) == ["A painter reopened this line"]

    expect painter.open_tab("/plates/{canceled.id}").texts(css(".history strong"))
      == ["Admin canceled the plate", "Admin asked cy in place of bo", "Admin asked ann and bo"]
  })
}
