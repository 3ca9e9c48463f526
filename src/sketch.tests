// The drawing of the plate, which is beside the form, the painter's view and the sheet.
import test_tabs { BrowserTab, css }
import server/scenarios { wait }
import ../share/inscription { Field }
import ../share/occasions { Occasion }
import ./cast { Answers, Cast, asked, entry, new_plate, ready_made }
import ./choosing { NewLine }
import ./main { play }

with scenarios, test_tabs

test "a number is sketched once it fits, and only for the relative who is typing it" {
  play(() => {
    cast = asked().another(new_plate(lines: ready_made))
    (ann, bo) = (cast.form(cast.ann), cast.form(cast.bo))
    for (box, text) in [("Hour", "9"), ("Minutes", "5"), ("Grams", "34"), ("Centimeters", "5")] {
      ann.type(box, text)
    }

    expect ann.count(css(".painted")) == 0
    for (box, text) in [("Minutes", "05"), ("Grams", "3450"), ("Centimeters", "50")] {
      ann.type(box, text)
    }

    ann.click("and a half")
    expect ann.texts(css(".painted")) == ["9.05 uur", "3450 gram", "50,5 cm"]
    wait(15s)
    expect bo.count(css(".painted")) == 0
  })
}

fn with_twelve_lines(occasion: Occasion = :birth) -> Cast {
  cast = asked(occasion)
  more: List<NewLine> = [
    NewLine { label: "Twin" },
    NewLine { label: "Baptism", kind: :date },
    NewLine { label: "Siblings" },
    NewLine { label: "Grandparents" },
  ]

  cast.add(ready_made + more)
  cast
}

fn Cast.twelve_answers(self) -> Answers {
  @with_lines(entry("Zoë Renée Wilhelmina", date: "23-09-2026", place: "'s-Hertogenbosch"), [
    ("Time of birth", "21:05"),
    ("Weight", "3450"),
    ("Length", "50½"),
    ("Parents", "Daan de Vries en Renée van der Meer"),
    ("Twin", "Noor Johanna"),
    ("Baptism", "25-12-2026"),
    ("Siblings", "Zusje van Willem en Maarten"),
    ("Grandparents", "Kleindochter van Marijke en Hendrik van den Boogaard"),
  ])
}

// The ring of dots in rim.svg has a radius of 143 in 400.
fn check_inside_the_rim(tab: BrowserTab) {
  plate = tab.bounding_box(css(".plate"))
  boxes = tab.bounding_boxes(css(".painted, .gap"))
  expect boxes.size == 12 and (plate.width - plate.height).abs() < 1.0
  for box in boxes {
    across = (box.x + box.width / 2.0 - plate.x - plate.width / 2.0).abs() + box.width / 2.0
    down = (box.y + box.height / 2.0 - plate.y - plate.height / 2.0).abs() + box.height / 2.0
    expect (across * across + down * down).sqrt() < plate.width * 143.0 / 400.0
  }
}

test "the sketch keeps twelve lines inside its rim, in either order" {
  set_time_limit(3m)
  (occasion, is_reversed) = (each(Occasion.birth, Occasion.wedding), each(false, true))
  play(() => {
    cast = with_twelve_lines(occasion)
    if is_reversed { cast.painter.send(cast.reordering(cast.fields().reversed())) }
    check_inside_the_rim(cast.form(cast.ann))

    cast.both_send(cast.twelve_answers(), cast.twelve_answers())
    tab = cast.sheet_screen()
    check_inside_the_rim(tab)
    tab.resize(390, 800)
    check_inside_the_rim(tab)
    check_inside_the_rim(cast.ann.open_tab("/"))
  })
}

test "a wedding's & only stands between the two partners" {
  play(() => {
    cast = asked(:wedding)
    typed = entry("Daan", family_name: "Noor", place: "")
    cast.both_send(typed, typed)
    orders: List<(List<Field>, Text)> = [
      ([:first_name, :second_name, :date, :place], "Daan|&|Noor|3 februari 2027"),
      ([:date, :second_name, :place, :first_name], "3 februari 2027|Noor|&|Daan"),
      ([:second_name, :date, :first_name, :place], "Noor|3 februari 2027|Daan"),
    ]

    for (fields, sketch) in orders {
      cast.painter.send(cast.reordering(fields))
      tab = cast.sheet_screen()
      expect tab.texts(css(".painted, .and")).join("|") == sketch
    }
  })
}
