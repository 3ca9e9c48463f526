// Two names that are the other way round.
import test_tabs { BrowserTab, css }
import server/scenarios
import ../../share/inscription { Extra, original_fields }
import ../cast { asked, entry, parents, with_line }
import ../choosing { NewLine }
import ../forms { notes }
import ../main { play }
import ../plate { Order, Spellers }
import ../progress { verdict }
import ../state { State }

with scenarios

const twin: Field = :extra(Extra { number: 1, label: "Twin", kind: :words })

fn check_both_lines(tab: BrowserTab, expected: [Difference], keys: List<Text>) {
  for line in ["#line-first_name", "#line-second_name"] {
    expect notes(tab, line) == expected.map(it => Text(it.note))
    expect tab.texts(css("{line} .keys button")) == keys
  }
}

fn wedding(anns: (Str, Str), bos: (Str, Str)) -> BrowserTab {
  cast = asked(:wedding)
  cast.both_send(entry(anns.0, family_name: anns.1), entry(bos.0, family_name: bos.1))
  cast.form(cast.bo)
}

test "partners in the opposite order are pointed out" with test_tabs {
  play(() => {
    cast = asked(:wedding)
    cast.both_send(
      entry("Daan", date: "12-06-2027", family_name: "Noor", place: ""),
      entry("Noor", date: "12-06-2027", family_name: "Daan", place: ""),
    )
    expect notes(cast.form(cast.ann))
      == List.filled(2, Text("The two names are the other way round."))
  })
}

test "partners are the other way round even if an accent differs too" with test_tabs {
  play(() => check_both_lines(wedding(("Zoë", "Daan"), ("Daan", "Zoe")), [:order, :accent], []))
}

test "partners are the other way round despite an apostrophe, whose key both lines offer"
    with test_tabs {
  play(() => {
    tab = wedding(("Sean O'Brien", "Emma"), ("Emma", "Sean O’Brien"))
    check_both_lines(tab, [:order, :two_apostrophes], ["'"])
  })
}

test "partners are the other way round even if one's name is joined in another way" with test_tabs {
  play(() => {
    tab = wedding(("Anne-Marie", "Daan"), ("Daan", "Annemarie"))
    check_both_lines(tab, [:order, :capital, :punctuation], [])
  })
}

test "names that match just as well where they stand aren't the other way round" with test_tabs {
  play(() => check_both_lines(wedding(("Sam", "Sam"), ("sam", "sam")), [:capital], []))
}

test "two names that are the other way round get no key for each other's signs" with test_tabs {
  play(() => {
    cast = asked()
    cast.both_send(entry("D'Arcy", family_name: "O’Neil"), entry("O’Neil", family_name: "D'Arcy"))
    expect cast.form(cast.ann).count(css(".keys")) == 0
  })
}

test "twins' names that are the other way round are pointed out" with test_tabs {
  play(() => {
    cast = asked()
    cast.add([NewLine { label: "Twin" }])
    cast.both_send(
      cast.with_lines(entry("Zoë"), [("Twin", "Noor")]),
      cast.with_lines(entry("Noor"), [("Twin", "Zoë")]),
    )

    expect notes(cast.form(cast.ann))
      == List.filled(2, Text("The two names are the other way round."))
  })
}

test "extra words get a name's notes and keys, and not the note of two other names" with test_tabs {
  play(() => {
    cast = asked()
    cast.add([parents])
    cast.both_send(
      cast.with_lines(entry("Zoë", family_name: "Noor"), [("Parents", "D'Arcy")]),
      cast.with_lines(entry("Noor", family_name: "Zoë"), [("Parents", "D’Arcy")]),
    )

    tab = cast.form(cast.ann)
    expect notes(tab, ".line:last-child") == ["The two keyboards made the apostrophe differently."]
    tab.click("Put ' in Parents")
    expect tab.value("Parents") == "'" and tab.value("Given names") == ""
  })
}

test "twins are the other way round despite a capital, whatever is sealed for them" with test_tabs {
  play(() => {
    cast = asked()
    cast.add([NewLine { label: "Twin" }])
    cast.both_send(with_line(entry("Noor"), twin, "Chloé"), with_line(entry("chloé"), twin, "Noor"))
    before = cast.form(cast.bo)
    (tiles, said) = (before.texts(css(".tile")), notes(before))
    on_each_line = [Text(Difference.order.note), Text(Difference.capital.note)]
    expect said == List.filled(2, on_each_line).flat_map(it => it)

    retyping = cast.answers([("Given names", "Chloé"), ("Twin", "Noor")])
    cast.ann.send(cast.sending(cast.ann, retyping))
    after = cast.form(cast.bo)
    expect after.texts(css(".tile")) == tiles and notes(after) == said

    cast.bo.send(cast.sending(cast.bo, retyping))
    expect cast.to_paint() == ["Chloé", "de Vries", "3 februari 2027", "Delft", "Noor"]
  })
}

// ## Any two names

// What each of these lines is told, if Ann and Bo gave these answers for it.
fn explained(answers: [(Field, Str, Str)]) -> List<Comparison> {
  plate = Plate {
    occasion: :birth,
    order: Order { name: "Any", message: "Any" },
    painter_id: "painter",
    spellers: Spellers { first: "ann", second: "bo" },
    fields: original_fields + [twin],
    lines: Map.of(
      answers,
      it => (it.0, :disputed(Dispute { first: it.1, second: it.2, tries: 1 })),
    ),
  }

  answers.map(it => {
    :disputed(comparison, _) = verdict(State {}, plate, it.0) else panic("it's disputed")
    comparison
  })
}

// Each of these is one name, and then the same with one kind of slip.
const spellings: List<List<(Text, Difference?)>> = [
  [
    ("Zoë d'Arc", none), ("ZOË D'Arc", :capital), ("Zoe d'Arc", :accent),
    ("Zoe\u{308} d'Arc", :two_accents), ("Zoë d’Arc", :two_apostrophes),
    ("Zoë\u{a0}d'Arc", :two_spaces), ("Zoë dArc", :punctuation), ("Zoë  d'Arc", :space),
  ],
  [
    ("Jan-Søren", none), ("Jan–Søren", :two_hyphens), ("Jan-Soren", :accent),
    ("Jan Søren", :punctuation), ("Jan-Sø\u{200d}ren", :invisible),
  ],
  [("Пётр", none), ("пётр", :capital), ("Петр", :accent)],
  [("Ɦaɦ", none), ("ɦaꞪ", :capital)],
]

table key_for(slip: Difference) -> Str? {
  :two_accents     => "ë"
  :two_apostrophes => "'"
  :two_hyphens     => "-"
  :two_spaces      => " "
  else             => none
}

test "two names that are the other way round get just that note, and each one's slip and key" {
  (one, other) = each((Field.first_name, Field.second_name), (twin, Field.first_name))
  (names, other_names) = (spellings[each(0..spellings.size)], spellings[each(0..spellings.size)])
  if names == other_names { return }
  for (name, slip) in names {
    for (other_name, other_slip) in other_names {
      slips = [slip, other_slip].filter_map(it => it)
      answers = [(one, name[..], other_name[..]), (other, other_names[0].0[..], names[0].0[..])]
      for i, comparison in explained(answers) {
        expect comparison.differences == Difference.all.filter(it => it == :order or slips.has(it))
        expect comparison.keys.sorted()
          == slips.filter_map(it => key_for(it).map(k => Text(k))).sorted()
        expect comparison.columns == of_words(answers[i].1, answers[i].2).columns
      }
    }
  }
}

test "two spellings of one name are the other way round just if that leaves fewer slips" {
  // The two bits of each one's position say whether it has an accent, and a capital.
  forms: [Str] = ["emile", "émile", "Emile", "Émile"]
  (a, b, c, d) = (each(0..4), each(0..4), each(0..4), each(0..4))
  if a == c or b == d { return }
  is_swapped =
    (a ^ d).count_ones() + (b ^ c).count_ones() < (a ^ c).count_ones() + (b ^ d).count_ones()
  for comparison in explained([(:first_name, forms[a], forms[c]), (twin, forms[b], forms[d])]) {
    expect comparison.differences.has(:order) == is_swapped
  }
}

test "of several names, each is compared with the one that it's closest to" {
  answers: [(Field, Str, Str)] = [
    (:first_name, "Zoë", "Noor"),
    (:second_name, "Noor", "zoe"),
    (twin, "Noor", "Zoë"),
  ]
  expect explained(answers).map(it => it.differences)
    == [[:order], [:order, :accent, :capital], [:order]]
}

test "a place, an empty answer or a name with other letters is explained by itself" {
  (field, anns, bos) = each(
    (Field.place, ("Zoë", "Delft"), ("Delft", "Zoë")),
    (twin, ("Zoë", "Daan"), ("Daan", "Zoey")),
    (twin, ("Zoë", ""), ("Daan", "Zoë")),
  )

  expect explained([(:first_name, anns.0, bos.0), (field, anns.1, bos.1)])
    == [of_words(anns.0, bos.0), of_words(anns.1, bos.1)]
}
