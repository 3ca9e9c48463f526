// Where a dispute's tiles are drawn, as measured in Chromium.
import random { Rng }
import test_tabs { BrowserTab, css }
import server/scenarios
import ./cast { Cast, agreed, asked, disputed, entry, new_plate }
import ./choosing { NewLine }
import ./main { play }

with scenarios, test_tabs

// What each row of these tiles shows from left to right, with _ for a space or a gap.
fn rows(tab: BrowserTab, selector: Str) -> List<List<Text>> {
  (texts, boxes) = (tab.texts(css(selector)), tab.bounding_boxes(css(selector)))
  tiles = List.filled_by(texts.size, i => i).sorted_by(i => boxes[i].x)
  Set.of(boxes.map(box => box.y.to_int_clamped(-9999, 9999)).sorted()).map(y => {
    tiles
      .filter(i => boxes[i].y.to_int_clamped(-9999, 9999) == y)
      .map(i => if texts[i].is_empty() { Text("_") } else { texts[i] })
  })
}

const adar: List<Text> = ["ר", "ד", "א"]
const sara: List<Text> = ["ה", "ר", "ש"]

fn tiles_of(left_to_right: Str) -> List<Text> { left_to_right.chars.map(it => Text("{it}")) }

test "the numbers in a Hebrew date aren't drawn backward, for anyone" {
  play(() => {
    cast = agreed()
    cast.add([NewLine { label: "Hebrew date" }])
    cast.both_send(
      cast.answers([("Hebrew date", "12 אדר 5787")]),
      cast.answers([("Hebrew date", "21 אדר 5787")]),
    )

    for tab in cast.forms() + [cast.plate_screen()] {
      start = tiles_of("5787_") + adar
      expect rows(tab, ".tile") == [start + tiles_of("_12"), start + tiles_of("_21")]
      expect rows(tab, ".differs .tile") == [tiles_of("12"), tiles_of("21")]
    }
  })
}

test "a Latin name after a Hebrew one reads from left to right" {
  play(() => {
    cast = disputed("שרה Cohen", "שרה Kohen")
    tab = cast.form(cast.ann)
    expect rows(tab, ".tile") == [tiles_of("Cohen_") + sara, tiles_of("Kohen_") + sara]
    expect rows(tab, ".differs .tile") == [tiles_of("C"), tiles_of("K")]
  })
}

test "a Hebrew name after a Latin one reads from right to left" {
  play(() => {
    cast = disputed("Sara שרה", "Sarah שרה")
    tab = cast.form(cast.ann)
    expect rows(tab, ".tile") == [tiles_of("Sara__") + sara, tiles_of("Sarah_") + sara]
    expect rows(tab, ".differs .tile") == [tiles_of("_"), tiles_of("h")]
  })
}

test "two answers that run in opposite directions each keep their own" {
  play(() => {
    cast = disputed("12 אדר", "12 Adar")
    tab = cast.form(cast.ann)
    expect rows(tab, ".tile") == [adar + tiles_of("_12"), tiles_of("12_Adar")]
    expect rows(tab, ".differs .tile") == [adar, tiles_of("Adar")]
  })
}

test "an answer that's part of the other stays lined up with it, though they run opposite ways" {
  play(() => {
    cast = disputed("Cohen", "שרה Cohen")
    tab = cast.form(cast.ann)
    expect rows(tab, ".tile") == [tiles_of("Cohen____"), tiles_of("Cohen_") + sara]
  })
}

// The browser mirrors what runs from right to left.
test "a bracket faces as it does on the sheet, even where the other answer's faces the other way" {
  (anns, bos, mirrored) = each(("שרה (א) Co(he)n", "שרה (ב) Co(he)n", 4), ("A א(ב", "A (", 1))
  play(() => {
    cast = disputed(anns, bos)
    right_to_left = cast.form(cast.ann).texts(css("[dir=rtl] > .column .tile"))
    expect right_to_left.count(it => it is "(" | ")") == mirrored
  })
}

test "on a phone, a long name in the other direction goes on at the next line" {
  play(() => {
    cast = disputed("שרה Cohen-Rosenzweig", "שרה Kohen-Rosenzweig")
    tab = cast.form(cast.ann)
    tab.resize(360, 800)
    lines = rows(tab, ".tile:first-child")
    expect lines.size > 1 and lines[0].ends_with(tiles_of("_") + sara)
    expect lines.flat_map(line => line).join("").replace("_{sara.join("")}", "")
      == "Cohen-Rosenzweig"
    expect not tab.overflows_horizontally(css("body"))
  })
}

// ## Any mix of directions

const words: [Str] = ["אב", "שָׁר", "بد", "Ab", "cé", "12", "3", "٤٥", "۶۷"]

const signs: [Str] = [
  " ", " ", " ", "-", ",", ".", "/", "+", "%", "€", "'", "&", "(", ")", "[", "]",
]

fn any_piece(edit rng: Rng) -> Text {
  choices = if rng.chance(0.55) { words } else { signs }
  choices[rng.below(choices.size)]
}

// Two answers that differ in one piece or a few. Each is short enough for one line of the sheet.
fn any_pair(edit rng: Rng) -> (Text, Text) {
  loop {
    var pieces = List<Text>()
    for _ in 0..rng.between(2, 7) { pieces.push(any_piece(edit rng)) }
    first: Text = pieces.join("").trim()
    for _ in 0..rng.between(1, 3) {
      at = rng.below(pieces.size)
      pieces[at] = if rng.chance(0.3) { "" } else { any_piece(edit rng) }
    }

    second: Text = pieces.join("").trim()
    if first != second and [first[..], second[..]].all(it => words.any(word => it.contains(word))) {
      return (first, second)
    }
  }
}

// Returns a new plate, on which each extra line has one of these pairs of answers.
fn Cast.with_pairs(self, pairs: [(Text, Text)]) -> Cast {
  lines = List.filled_by(pairs.size, i => NewLine { label: "Line {i}" })
  cast = @another(new_plate(lines: lines))
  var anns = entry(), bos = entry()
  for i, field in cast.fields()[4..] { (anns[field], bos[field]) = pairs[i] }
  cast.both_send(anns, bos)
  cast
}

// How the sheet shows each of these answers, from left to right.
fn Cast.on_the_sheet(self, answers: [Text]) -> List<List<Text>> {
  tab = @with_pairs(answers.map(it => (it, it))).sheet_screen()
  List.filled_by(answers.size, i => {
    letters = css(".line:nth-child({5 + i}) .letters span")
    (texts, boxes) = (tab.texts(letters), tab.bounding_boxes(letters))
    List
      .filled_by(texts.size, at => at)
      .sorted_by(at => boxes[at].x)
      .map(at => if texts[at].is_empty() { Text("_") } else { texts[at] })
  })
}

test "whatever directions two answers mix, each row reads as the sheet would" {
  set_time_limit(5m)
  var rng = random.new(each(0..12)), pairs = List<(Text, Text)>()
  for _ in 0..8 { pairs.push(any_pair(edit rng)) }
  play(() => {
    cast = asked()
    (anns, bos) =
      (cast.on_the_sheet(pairs.map(it => it.0)), cast.on_the_sheet(pairs.map(it => it.1)))
    tab = cast.with_pairs(pairs).form(cast.ann)
    for i, pair in pairs {
      shown = rows(tab, ".line:nth-child({5 + i}) .tile:not(.missing)")
      expect (pair, shown) == (pair, [anns[i], bos[i]])
    }
  })
}
