// Where a dispute's tiles are drawn, as measured in Chromium.
import test_tabs { BrowserTab, css }
import server/scenarios
import ./cast { Cast, agreed, asked, entry }
import ./choosing { NewLine }
import ./main { play }

with scenarios, test_tabs

// What each row of these tiles shows from left to right, with _ for a space or a gap.
fn rows(tab: BrowserTab, selector: Str) -> List<List<Text>> {
  (texts, boxes) = (tab.texts(css(selector)), tab.bounding_boxes(css(selector)))
  tiles = List.filled_by(texts.size, i => i).sorted_by(i => boxes[i].x)
  Set.of(boxes.map(box => box.y.to_int_clamped(-9999, 9999)).sorted()).map(y => {
    tiles
      .filter(i => boxes[i].y.to_int_clamped(-9999, 9999) == y)
      .map(i => if texts[i].is_empty() { Text("_") } else { texts[i] })
  })
}

fn Cast.screens(self) -> List<BrowserTab> {
  [@ann.open_tab("/spell/{@id}"), @bo.open_tab("/spell/{@id}"), @painter.open_tab("/plates/{@id}")]
}

const adar: List<Text> = ["ר", "ד", "א"]
const sara: List<Text> = ["ה", "ר", "ש"]

fn tiles_of(left_to_right: Str) -> List<Text> { left_to_right.chars.map(it => Text("{it}")) }

test "the numbers in a Hebrew date aren't drawn backward, for anyone" {
  play(() => {
    cast = agreed()
    cast.add([NewLine { label: "Hebrew date" }])
    cast.both_send(
      cast.answers([("Hebrew date", "12 אדר 5787")]),
      cast.answers([("Hebrew date", "21 אדר 5787")]),
    )

    for tab in cast.screens() {
      start = tiles_of("5787_") + adar
      expect rows(tab, ".tile") == [start + tiles_of("_12"), start + tiles_of("_21")]
      expect rows(tab, ".differs .tile") == [tiles_of("12"), tiles_of("21")]
    }
  })
}

fn dispute(anns: Str, bos: Str) -> BrowserTab {
  cast = asked()
  cast.both_send(entry(anns), entry(bos))
  cast.ann.open_tab("/spell/{cast.id}")
}

test "a Latin name after a Hebrew one reads from left to right" {
  play(() => {
    tab = dispute("שרה Cohen", "שרה Kohen")
    expect rows(tab, ".tile") == [tiles_of("Cohen_") + sara, tiles_of("Kohen_") + sara]
    expect rows(tab, ".differs .tile") == [tiles_of("C"), tiles_of("K")]
  })
}

test "a Hebrew name after a Latin one reads from right to left" {
  play(() => {
    tab = dispute("Sara שרה", "Sarah שרה")
    expect rows(tab, ".tile") == [tiles_of("Sara__") + sara, tiles_of("Sarah_") + sara]
    expect rows(tab, ".differs .tile") == [tiles_of("_"), tiles_of("h")]
  })
}

test "two answers that run in opposite directions each keep their own" {
  play(() => {
    tab = dispute("12 אדר", "12 Adar")
    expect rows(tab, ".tile") == [adar + tiles_of("_12"), tiles_of("12_Adar")]
    expect rows(tab, ".differs .tile") == [adar, tiles_of("Adar")]
  })
}
