import test_tabs { BrowserTab, css }
import server/scenarios { becomes_true, wait }
import ../share/dates { DateStyle }
import ./cast { Cast, agreed, asked, disputed, entry, new_plate, retyped }
import ./main { play }
import ./reopening
import ./stages

with scenarios

fn Cast.sheet(self) -> Sheet { @painter.send(Server.sheet.get(@id)) }

fn lock(tab: BrowserTab) {
  tab.click("Lock the inscription")
  tab.click("Lock it")
}

test "there's nothing to paint while a line is disputed, or once the plate is canceled" {
  play(() => {
    cast = disputed("Zoë", "Zoe")
    expect cast.sheet().lines.is_empty()
    cast.both_send(retyped("Zoë"), retyped("Zoë"))
    expect cast.sheet().lines.map(line => line.text)
      == ["Zoë", "de Vries", "3 februari 2027", "Delft"]
    cast.painter.send(Server.stages.cancel(cast.id))
    expect cast.sheet().lines.is_empty()
  })
}

test "the painter reads the sheet, locks it and fires the plate" with test_tabs {
  play(() => {
    cast = agreed()
    (tab, ann) = (cast.plate_screen(), cast.form(cast.ann))
    tab.click("Read and lock")
    expect tab.texts(css(".painted")) == ["Zoë", "de Vries", "3 februari 2027", "Delft"]
    expect tab.texts(css(".letters")) == ["Zoë", "de Vries", "3 februari 2027", "Delft"]
    expect tab.texts(css(".count"))
      == ["3 characters", "8 characters", "15 characters", "5 characters"]
    expect tab.texts(css(".care")) == ["ë"]
    expect tab.texts(css(".notes li")) == ["ë: e with two dots above"]
    expect tab.is_visible("Not locked yet. Don't paint from this.") and not tab.is_visible("Print")

    lock(tab)
    expect tab.is_visible("Print") and not tab.is_visible("Not locked yet. Don't paint from this.")
    expect becomes_true(15s, () => ann.is_visible("Locked for painting"))
    expect not ann.is_visible("Reopen Given names")

    tab.visit("/plates/{cast.id}")
    tab.click("Mark as fired")
    tab.click("It's fired")
    expect cast.sheet().status == :fired
  })
}

test "the large letters and the picture both show what was agreed, in each date style"
    with test_tabs {
  (style, date) = each(
    (DateStyle.dutch, "31 augustus 2026"),
    (DateStyle.english, "31 August 2026"),
    (DateStyle.digits, "31-08-2026"),
  )

  play(() => {
    cast = asked().another(new_plate(date_style: style))
    (name, family) = ("Zoe\u{308} Anne-Fleur", "'t Hart <Nguyễn>")
    typed = entry(name, date: "31-08-2026", family_name: family, place: "")
    cast.both_send(typed, typed)
    tab = cast.sheet_screen()
    expect tab.texts(css(".letters")) == [name, family, date]
    expect tab.texts(css(".painted")) == [name, family, date]
    expect tab.is_visible("Left off the plate")
  })
}

fn change_name(cast: Cast) {
  cast.ann.send(Server.reopening.by_relative(cast.id, 1, :first_name, "There's a y"))
  cast.both_send(retyped("Zoey"), retyped("Zoey"))
}

test "a sheet that changes while it's open has to be opened again" with test_tabs {
  play(() => {
    cast = agreed()
    tab = cast.sheet_screen()
    change_name(cast)
    expect becomes_true(15s, () => tab.is_visible("Open the new version"))
    expect not tab.is_visible("Lock the inscription")
    tab.click("Open the new version")
    expect tab.texts(css(".letters"))[0] == "Zoey"
    lock(tab)
    expect cast.sheet().status == :locked
  })
}

test "going Back to a sheet that has changed doesn't count as reading it" with test_tabs {
  play(() => {
    cast = agreed()
    tab = cast.sheet_screen()
    tab.click("Back to the plate")
    change_name(cast)
    tab.back()
    expect becomes_true(15s, () => tab.is_visible("Open the new version"))
    expect not tab.is_visible("Lock the inscription")
  })
}

// The ways in which a sheet can be out of the painter's sight, without her opening it anew.
type Absence = looks_away | hidden | offline | reloaded | back | forward | reloaded_then_back

fn be_absent(tab: BrowserTab, absence: Absence, meanwhile: fn()) {
  match absence {
    :looks_away => {}
    :hidden | :reloaded => tab.hide()
    :offline => tab.set_network(:offline, optional: true)
    :back | :reloaded_then_back => tab.click("People")
    :forward => tab.back()
  }

  meanwhile()
  tab.show()
  match absence {
    :looks_away | :hidden => {}
    :offline => tab.set_network(:ok)
    :reloaded => tab.reload()
    :back => tab.back()
    :forward => tab.forward()
    :reloaded_then_back => {
      tab.reload()
      tab.back()
    }
  }

  wait(15s)
}

test "however she returns to a sheet, she can lock it just if it's the one that she opened"
    with test_tabs {
  set_time_limit(3m)
  (absence, is_changed) = (Absence.all[each(0..Absence.all.size)], each(false, true))
  play(() => {
    cast = agreed()
    tab = cast.plate_screen()
    tab.click("Read and lock")
    be_absent(tab, absence, () => if is_changed { change_name(cast) })
    expect tab.is_visible("Lock the inscription") == not is_changed

    if is_changed {
      tab.click("Open the new version")
      be_absent(tab, absence, () => {})
    }

    lock(tab)
    expect cast.sheet().status == :locked
  })
}

test "a change that comes while the painter is confirming stops the lock" with test_tabs {
  play(() => {
    cast = agreed()
    tab = cast.sheet_screen()
    tab.click("Lock the inscription")
    change_name(cast)

    // The server refuses if her page hasn't heard of the change. If it has, the question goes away.
    if each(true, false) {
      tab.click("Lock it")
    } else {
      wait(20s)
      expect not tab.is_visible("Lock it")
    }

    expect tab.has_text(css("body"), "has changed since you opened it")
    expect cast.sheet().status == :agreed
  })
}

test "the painter cancels a plate, and its relatives see that" with test_tabs {
  play(() => {
    cast = asked()
    tab = cast.plate_screen()
    tab.click("More")
    tab.click("Cancel this plate")
    tab.click("Cancel the plate")
    ann = cast.form(cast.ann)
    expect ann.is_visible("This plate has been canceled") and ann.count(css("input")) == 0
  })
}
