// Spelling a plate's extra lines, through the page.
import test_tabs { BrowserTab, css }
import server/scenarios { becomes_true }
import ../share/dates { DateStyle }
import ./cast { Cast, agreed, asked, entry, new_plate, parents, ready_made, weight }
import ./choosing { NewLine }
import ./forms { fill_in, notes }
import ./main { play }
import ./spelling

with scenarios, test_tabs

data Birth {
  hour: Text = "9",
  minutes: Text = "05",
  grams: Text = "3450",
  centimeters: Text = "50",
  has_half: Bool = true,
}

fn type_birth(tab: BrowserTab, birth: Birth) {
  fill_in(tab, "Zoë", date: ("3", "4", "2026"))
  tab.type("Place of birth", "Delft")
  tab.type("Hour", birth.hour)
  tab.type("Minutes", birth.minutes)
  tab.type("Grams", birth.grams)
  tab.type("Centimeters", birth.centimeters)
  if tab.is_checked("and a half") != birth.has_half { tab.click("and a half") }
  tab.type("Parents", "Daan en Renée")
}

// Returns Bo's form.
fn Cast.both_send_by_form(self, anns: Birth, bos: Birth) -> BrowserTab {
  tabs = @forms()
  for i, birth in [anns, bos] {
    type_birth(tabs[i], birth)
    tabs[i].click("Send my answers")
  }

  tabs[1]
}

test "the four ready-made lines reach the sheet, in each style" {
  (style, middle) = each(
    (DateStyle.dutch, "3 april 2026|Delft|9.05 uur|3450 gram|50,5 cm"),
    (DateStyle.english, "3 April 2026|Delft|9:05 am|3450 grams|50.5 cm"),
    (DateStyle.digits, "03-04-2026|Delft|09:05|3450 g|50,5 cm"),
  )

  play(() => {
    cast = asked().another(new_plate(lines: ready_made, date_style: style))
    _ = cast.both_send_by_form(Birth {}, Birth { hour: "09" })
    tab = cast.sheet_screen()
    expect tab.texts(css(".letters")).join("|") == "Zoë|de Vries|{middle}|Daan en Renée"
    expect tab.texts(css(".painted")) == tab.texts(css(".letters"))
    expect tab.texts(css(".line h3"))[4..] == ["Time of birth", "Weight", "Length", "Parents"]
    expect tab.texts(css(".line:last-child .notes li"))
      == ["é: e with an acute accent, rising to the right"]
  })
}

test "a dispute says which number differs, and empties its boxes" {
  (bos, said, marked) = each(
    (Birth { hour: "21" }, "One may have meant the morning, and the other the evening.", "0291"),
    (Birth { hour: "21", minutes: "50" }, "The hour differs. The minutes differ.", "02910550"),
    (Birth { grams: "3540" }, "The weight differs.", "4554"),
    (Birth { has_half: false }, "The length differs.", "½"),
    (Birth { grams: "" }, "One answer is empty.", "3450"),
  )

  play(() => {
    cast = asked().another(new_plate(lines: ready_made))
    tab = cast.both_send_by_form(Birth {}, bos)
    expect notes(tab).join(" ") == said
    expect tab.texts(css(".differs .tile")).join("") == marked
    for box in ["Hour", "Minutes", "Grams", "Centimeters"] {
      if tab.is_visible(box) { expect tab.value(box) == "" }
    }
  })
}

test "lines that both leave empty are agreed, and have nothing to paint" {
  play(() => {
    cast = agreed()
    cast.add(ready_made + [NewLine { label: "Baptism", kind: :date }])
    for form in cast.forms() { form.click("Send my answers") }
    tab = cast.sheet_screen()
    expect tab.texts(css(".letters")) == ["Zoë", "de Vries", "3 februari 2027", "Delft"]
    expect tab.texts(css(".painted")) == tab.texts(css(".letters"))
    expect tab.count(css(".line p.muted")) == 5 and not tab.screen().contains("gram")
  })
}

test "a number that doesn't fit is refused at its line, and nothing of that send is sealed" {
  play(() => {
    cast = asked().another(new_plate(lines: ready_made))
    tab = cast.form(cast.ann)
    for (label, birth) in [
      ("Time of birth", Birth { hour: "24" }),
      ("Time of birth", Birth { minutes: "60" }),
      ("Time of birth", Birth { minutes: "5" }),
      ("Time of birth", Birth { minutes: "" }),
      ("Time of birth", Birth { hour: "" }),
      ("Weight", Birth { grams: "199" }),
      ("Weight", Birth { grams: "7001" }),
      ("Weight", Birth { grams: "3.450" }),
      ("Weight", Birth { grams: "3,45" }),
      ("Weight", Birth { grams: "0450" }),
      ("Length", Birth { centimeters: "19" }),
      ("Length", Birth { centimeters: "71" }),
      ("Length", Birth { centimeters: "" }),
      ("Length", Birth { centimeters: "50½", has_half: false }),
    ] {
      type_birth(tab, birth)
      tab.click("Send my answers")
      expect tab.count(css(".field-error")) == 1
      expect tab.has_text(css("#line-{cast.field(label).name()} .field-error"), "Type ")
      expect cast.ann.send(Server.spelling.get(cast.id)).my_sealed.is_empty()
    }
  })
}

test "numbers at their limits are sealed, and return to their boxes when they're taken back" {
  grams = each("200", "7000")
  play(() => {
    cast = asked().another(new_plate(lines: ready_made))
    tab = cast.form(cast.ann)
    type_birth(tab, Birth { hour: "0", minutes: "30", grams, centimeters: "70" })
    expect tab.is_visible("That's 12:30 am.")
    tab.click("Send my answers")
    expect tab.texts(css(".sealed p"))[4..7] == ["0.30 uur", "{grams} gram", "70,5 cm"]
    tab.click("Change my answers")
    expect ["Hour", "Minutes", "Grams", "Centimeters"].map(box => tab.value(box))
      == ["00", "30", grams, "70"]
    expect tab.is_checked("and a half")
  })
}

test "the form asks only for the new lines, and no screen speaks of typing again" {
  play(() => {
    cast = asked()
    cast.ann.send(cast.sending(cast.ann, entry()))
    (ann, painter) = (cast.form(cast.ann), cast.plate_screen())
    cast.add([weight, parents])
    expect becomes_true(15s, () => ann.is_visible("Grams"))
    expect ann.count(css("input")) == 2 and ann.count(css(".sealed")) == 4

    both = [("Weight", "3450"), ("Parents", "Daan")]
    cast.bo.send(cast.sending(cast.bo, cast.with_lines(entry(), both)))
    for tab in [copy ann, copy painter] {
      expect becomes_true(15s, () => tab.count(css(".badge.success")) == 4)
    }

    expect ann.is_visible("Please fill this in by yourself") and painter.is_visible("Being spelled")
    for tab in [ann, copy painter, cast.form(cast.bo), cast.studio_screen()] {
      expect not tab.screen().contains("again") and not tab.screen().contains("retype")
    }

    // It's still being spelled, but there's now something to lose.
    painter.click("Replace bo")
    expect painter.has_text(css("dialog"), "Every line starts over")
  })
}
