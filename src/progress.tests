// Two names that are the other way round.
import test_tabs { BrowserTab, css }
import server/scenarios
import ./cast { Cast, asked, entry, with_line }
import ./choosing { NewLine }
import ./differences { Difference }
import ./main { play }

with scenarios

fn check_both_lines(tab: BrowserTab, expected: [Difference], keys: List<Text>) {
  for line in ["#line-first_name", "#line-second_name"] {
    expect tab.texts(css("{line} .differences li")) == expected.map(it => Text(it.note))
    expect tab.texts(css("{line} .keys button")) == keys
  }
}

fn wedding(anns: (Str, Str), bos: (Str, Str)) -> BrowserTab {
  cast = asked(:wedding)
  cast.both_send(entry(anns.0, family_name: anns.1), entry(bos.0, family_name: bos.1))
  cast.bo.open_tab("/spell/{cast.id}")
}

test "partners are the other way round even if an accent differs too" with test_tabs {
  play(() => check_both_lines(wedding(("Zoë", "Daan"), ("Daan", "Zoe")), [:order, :accent], []))
}

test "or a keyboard's apostrophe, whose key both lines offer" with test_tabs {
  play(() => {
    tab = wedding(("Sean O'Brien", "Emma"), ("Emma", "Sean O’Brien"))
    check_both_lines(tab, [:order, :two_apostrophes], ["'"])
  })
}

test "names that match just as well where they stand aren't the other way round" with test_tabs {
  play(() => check_both_lines(wedding(("Sam", "Sam"), ("sam", "sam")), [:capital], []))
}

test "twins are too, and a sealed retyping changes none of it" with test_tabs {
  play(() => {
    cast = asked()
    cast.add([NewLine { label: "Twin" }])
    twin = cast.field("Twin")
    cast.both_send(with_line(entry("Noor"), twin, "Chloé"), with_line(entry("chloé"), twin, "Noor"))
    before = cast.bo.open_tab("/spell/{cast.id}")
    (tiles, notes) = (before.texts(css(".tile")), before.texts(css(".differences li")))
    on_each_line = [Text(Difference.order.note), Text(Difference.capital.note)]
    expect notes == List.filled(2, on_each_line).flat_map(it => it)

    retyping = cast.answers([("Given names", "Chloé"), ("Twin", "Noor")])
    cast.ann.send(cast.sending(cast.ann, retyping))
    after = cast.bo.open_tab("/spell/{cast.id}")
    expect after.texts(css(".tile")) == tiles and after.texts(css(".differences li")) == notes

    cast.bo.send(cast.sending(cast.bo, retyping))
    expect cast.to_paint() == ["Chloé", "de Vries", "3 februari 2027", "Delft", "Noor"]
  })
}
