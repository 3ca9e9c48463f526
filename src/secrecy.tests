// One send can compare one line and seal another. The comparison is news, and the rest isn't.
import test_tabs
import server/scenarios { checkpoint, wait }
import ../share/inscription { Field, original_fields }
import ./cast { Answers, Cast, asked, entry, length, weight, with_line }
import ./main { play }
import ./asking
import ./people { id_of }
import ./reopening
import ./stages

with scenarios

table right_and_wrong(field: Field) -> (Str, Str) {
  :date => ("03-04-2026", "04-03-2026")
  else  => ("Zoë", "Zoe")
}

table two_secrets(field: Field) -> (Str, Str) {
  :date => ("17-05-2026", "18-06-2026")
  else  => ("Noor", "Daan")
}

// They differ on one line, and Ann retypes it. Then the painter reopens another.
fn Cast.wait_for_bo(self, compared: Field, sealed: Field) {
  (right, wrong) = right_and_wrong(compared)
  whole = entry(date: "03-04-2026")
  @both_send(with_line(whole, compared, right), with_line(whole, compared, wrong))
  @ann.send(@sending(@ann, with_line(Answers(), compared, right)))
  @painter.send(Server.reopening.by_painter(@id, 1, sealed, "Why?"))
}

// Each email and each of this plate's screens that Ann and the painter get once Bo has sent this.
fn Cast.others_get(self, typed: Answers) -> List<Text> {
  wait(20s)
  since = checkpoint()
  @bo.send(@sending(@bo, typed))
  wait(20s)
  var got: List<Text> = [@form(@ann).screen(), @plate_screen().screen(), @sheet_screen().screen()]

  @painter.send(Server.asking.remind(@id, id_of(@painter, "ann")))
  wait(20s)
  @painter.send(Server.stages.cancel(@id))
  wait(20s)
  expect since.outgoing_calls("MAIL ann@example.com").size == 3
  for email in since.outgoing_calls("MAIL ann@") + since.outgoing_calls("MAIL admin@") {
    got += email.text.lines()
      .filter(it => it.cut(':').0 is not "Date" | "Message-ID")
      .map(it => Text(it))
  }

  got.map(it => it.replace(@id, "ID"))
}

fn check_others_get_the_same(compared: Field, sealed: Field, bo_agrees: Bool) {
  ((right, wrong), (one, another)) = (right_and_wrong(compared), two_secrets(sealed))
  retyping = with_line(Answers(), compared, if bo_agrees { right } else { wrong })
  play(() => {
    first = asked()
    first.wait_for_bo(compared, sealed)
    got = first.others_get(with_line(retyping, sealed, one))

    second = first.another()
    second.wait_for_bo(compared, sealed)
    expect second.others_get(with_line(retyping, sealed, another)) == got
  })
}

test "a date that's sealed as a name is agreed reaches no email or screen" with test_tabs {
  check_others_get_the_same(:first_name, :date, true)
}

test "nor does any line that's sealed as another is agreed or disputed" with test_tabs {
  set_time_limit(5m)
  (compared, sealed) = (original_fields[each(0..4)], original_fields[each(0..4)])
  if compared != sealed {
    check_others_get_the_same(compared, sealed, each(true, false))
  }
}

test "nor does an extra line that's sealed as the original four are agreed" with test_tabs {
  play(() => {
    first = asked()
    got = ["3450", "2980"].map(grams => {
      cast = first.another()
      cast.ann.send(cast.sending(cast.ann, entry()))
      cast.add([weight, length])
      cast.others_get(cast.with_lines(entry(), [("Weight", grams), ("Length", "50½")]))
    })

    expect got[0] == got[1]
  })
}
