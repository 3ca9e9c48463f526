// Every screen shows an answer as it was typed, in its own direction and never translated.
import test_tabs { BrowserTab, css }
import server/scenarios
import ./cast { Cast, agreed, asked, entry, retyped }
import ./choosing { NewLine }
import ./main { play }
import ./reopening

with scenarios, test_tabs

test "a Hebrew name's last apostrophe is drawn at its end, which is on the left" {
  play(() => {
    cast = asked()
    cast.both_send(entry("ג'ורג'"), entry("ג'ורג'"))
    tab = cast.sheet_screen()
    letters = tab.bounding_boxes(css(".line:first-child .letters span"))
    expect letters.size == 6 and letters == letters.sorted_by(letter => -letter.x)
  })
}

// Every ש on the screen has to be where the browser takes the direction from the text itself, and
// won't translate it. What's only read aloud has no direction, and tiles.tests measures the tiles'.
fn check_shown_as_typed(tab: BrowserTab) {
  protected = css("bdi[translate=no], [dir=auto][translate=no], .strip[translate=no], .sr-only")
  expect count_of_shin(tab, protected) == count_of_shin(tab, css("body"))
  expect count_of_shin(tab, protected) > 0
}

fn count_of_shin(tab: BrowserTab, target: Str) -> Int {
  tab.texts(target).sum(text => text.split_text("ש").size - 1)
}

test "no screen lets the browser reorder or translate an answer" {
  play(() => {
    (cast, sara) = (asked(), entry("שרה"))
    form = cast.form(cast.ann)
    form.type("Given names", "שרה")
    expect form.count(css("input[id^=answer]:not([dir=auto])")) == 0
    check_shown_as_typed(form)

    cast.ann.send(cast.sending(cast.ann, sara))
    check_shown_as_typed(cast.form(cast.ann))

    cast.bo.send(cast.sending(cast.bo, entry("שרי")))
    check_both_sides(cast)

    cast.both_send(retyped("שרה"), retyped("שרה"))
    check_both_sides(cast)
    check_shown_as_typed(cast.ann.open_tab("/"))
    check_shown_as_typed(cast.sheet_screen())

    cast.ann.send(Server.reopening.by_relative(cast.id, 2, :first_name, "Not sure"))
    check_both_sides(cast)
  })
}

test "no screen lets the browser reorder or translate an extra line's answer" {
  play(() => {
    cast = agreed()
    cast.add([NewLine { label: "Twin" }])
    cast.both_send(cast.answers([("Twin", "שרה")]), cast.answers([("Twin", "שרי")]))
    check_both_sides(cast)
    cast.both_send(cast.answers([("Twin", "שרה")]), cast.answers([("Twin", "שרה")]))
    check_both_sides(cast)
    check_shown_as_typed(cast.sheet_screen())
  })
}

fn check_both_sides(cast: Cast) {
  check_shown_as_typed(cast.form(cast.ann))
  check_shown_as_typed(cast.plate_screen())
}
