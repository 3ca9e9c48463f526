// Nobody can tell what's sealed, or anything else that isn't theirs to see.
import calls { Seen }
import test_tabs
import server/scenarios { TestClient, anonymous, checkpoint, wait }
import server/two_worlds { Worlds }
import ../share/inscription { Field, original_fields }
import ./account { signed_in }
import ./asking
import ./cast {
  Answers, Cast, asked, contact, disputed, entry, length, new_plate, retyped, weight, with_line,
}
import ./main { play }
import ./orders
import ./people { id_of, invited, new_relative }
import ./reopening
import ./replacing
import ./spelling
import ./stages

with scenarios

// ## Every route
// These tests play a scene twice, changing only a secret, and fail if any route then sends an
// outsider something different.

// A valid answer of Bo's opens Ann's, so here the test doesn't make up sends. The scene has each
// kind that Bo can be refused, and the test of a stranger's send makes up the rest.
test "neither the other relative nor the painter can tell what a sealed answer is" {
  set_time_limit(5m)
  is_retyping = each(false, true)
  two_worlds.run(play, except: ["POST /_calls/spelling/send"], worlds => {
    cast = asked()
    guess =
      seal_either(edit worlds, cast, is_retyping, [copy cast.bo, copy cast.painter, anonymous()])
    send_refused_guesses(cast, guess)
    take_each_step(cast)
  })
}

test "nobody else can tell an answer that was sealed by a send that compared another line" {
  set_time_limit(5m)
  two_worlds.run(play, except: ["POST /_calls/spelling/send"], worlds => {
    cast = disputed("Zoë", "Zoe")
    cast.bo.send(cast.sending(cast.bo, retyped("Zoë")))
    cast.painter.send(Server.reopening.by_painter(cast.id, 1, :date, "Why?"))
    _ = worlds.secretly_either(
      owner: cast.ann,
      outsiders: [copy cast.bo, copy cast.painter, anonymous()],
      () => cast.ann.post_call(cast.sending(cast.ann, retyped("Zoë", "17-05-2026"))),
      () => cast.ann.post_call(cast.sending(cast.ann, retyped("Zoë", "18-06-2026"))),
    )

    cast.bo.send(Server.spelling.take_back(cast.id, 3))
    take_each_step(cast)
  })
}

test "nobody else can tell an extra line's sealed answer, whether the line stays or is removed" {
  set_time_limit(5m)
  is_removed = each(false, true)
  two_worlds.run(play, except: ["POST /_calls/spelling/send"], worlds => {
    cast = asked()
    cast.both_send(entry(), entry())
    cast.add([weight])
    _ = worlds.secretly_either(
      owner: cast.ann,
      outsiders: [copy cast.bo, copy cast.painter, anonymous()],
      () => cast.ann.post_call(cast.sending(cast.ann, cast.answers([("Weight", "3450")]))),
      () => cast.ann.post_call(cast.sending(cast.ann, cast.answers([("Weight", "2980")]))),
    )

    if is_removed {
      // The test has to see that the worlds differ.
      _ = cast.ann.send(Server.spelling.get(cast.id))
      cast.painter.send(cast.removing("Weight"))
      cast.add([weight])
      cast.bo.send(cast.sending(cast.bo, cast.answers([("Weight", "3450")])))
    }

    cast.bo.send(Server.spelling.take_back(cast.id, cast.seen().value))
    take_each_step(cast)
  })
}

test "a painter or a stranger who sends an answer can't tell what's sealed" {
  set_time_limit(5m)
  two_worlds.run(play, worlds => {
    (cast, mal) = (asked(), new_relative("mal"))
    guess = seal_either(edit worlds, cast, false, [copy cast.painter, copy mal, anonymous()])
    for outsider in [copy cast.painter, mal] {
      expect outsider.post_call(Server.spelling.send(cast.id, 0, guess)).status() == 404
    }

    take_each_step(cast)
  })
}

// Ann seals a different answer in each world. Returns the first world's, as someone might guess it.
fn seal_either(
  edit worlds: Worlds,
  cast: Cast,
  is_retyping: Bool,
  outsiders: [TestClient],
) -> Answers {
  if is_retyping { cast.both_send(entry("Zoë"), entry("Zoe")) }
  (one, another) = if is_retyping {
    (retyped("Zoë"), retyped("Zoey"))
  } else {
    (entry("Zoë"), entry("Zoey", date: "02-01-2027"))
  }

  _ = worlds.secretly_either(
    owner: cast.ann,
    outsiders: outsiders,
    () => cast.ann.post_call(cast.sending(cast.ann, one)),
    () => cast.ann.post_call(cast.sending(cast.ann, another)),
  )

  one
}

// Each of these has Ann's answer in one world but not in the other, and a flaw that gets it
// refused.
fn send_refused_guesses(cast: Cast, guess: Answers) {
  revision = cast.bo.send(Server.spelling.get(cast.id)).revision
  var wrong_lines = copy guess
  if wrong_lines.swap_remove(:place) is none { wrong_lines[:place] = "Delft" }
  for (seen, typed) in [
    (revision + 1, copy guess),
    (revision, wrong_lines),
    (revision, with_line(guess, :date, "31-02-2027")),
    (revision, with_line(guess, :first_name, "Zoë\u{200b}")),
  ] {
    expect cast.bo.send(Server.spelling.send(cast.id, seen, typed)) fails e and e.kind is :invalid
  }

  expect cast.painter.post_call(Server.spelling.send(cast.id, revision, guess)).status() == 404
}

// The test can't make up a call whose arguments have to agree, so this sends one of each to copy.
fn take_each_step(cast: Cast) {
  (painter, bo) = (cast.painter, cast.bo)
  (fired, doubted) = (cast.another(), cast.another())
  for plate in [copy fired, copy doubted] { plate.both_agree("Little ann") }
  painter.send(Server.stages.lock(fired.id, 1))
  painter.send(Server.stages.mark_fired(fired.id))
  bo.send(Server.reopening.by_relative(doubted.id, 1, :place, "Why?"))
  painter.send(Server.reopening.by_painter(doubted.id, 2, :date, "Why?"))
  painter.send(Server.asking.remind(doubted.id, id_of(painter, "bo")))
  painter.send(
    Server.replacing.replace(doubted.id, Seen.of(3), id_of(painter, "ann"), contact("cy"))
  )
  doubted.add([weight])
  painter.send(doubted.reordering(doubted.fields().reversed()))
  painter.send(doubted.removing("Weight"))
}

test "a newcomer can't tell what was typed before they were asked" {
  set_time_limit(5m)
  two_worlds.run(play, worlds => {
    (cast, cy) = (asked(), new_relative("cy"))
    cast.ann.send(cast.sending(cast.ann, entry("Zoë")))
    _ = worlds.secretly_either(
      owner: cast.painter,
      outsiders: [copy cy],
      () => cast.bo.post_call(cast.sending(cast.bo, entry("Zoë", date: "04-02-2027"))),
      () => cast.bo.post_call(cast.sending(cast.bo, entry("Zoey", date: "02-01-2027"))),
    )

    bo_id = id_of(cast.painter, "bo")
    cast.painter.send(Server.replacing.replace(cast.id, Seen.of(1), bo_id, contact("cy")))
    cy.send(cast.sending(cy, entry("Zoë")))
    take_each_step(cast)
  })
}

test "a relative can't tell the order's name, or the other relative's email address" {
  set_time_limit(5m)
  two_worlds.run(play, worlds => {
    cast = asked()
    var one = new_plate(first: "amy", second: "bo"), another = new_plate(first: "amy", second: "bo")
    (another.details.name, another.first.email) = ("De Vriesch baby", "amelia@example.com")
    _ = worlds.secretly_either(
      owner: cast.painter,
      outsiders: [copy cast.bo, anonymous()],
      () => cast.painter.post_call(Server.orders.start(one)),
      () => cast.painter.post_call(Server.orders.start(another)),
    )

    cast.bo.send(Server.spelling.take_back(cast.id, 0))
    take_each_step(cast)
  })
}

test "only painters can tell what someone's email address is" {
  set_time_limit(5m)
  two_worlds.run(play, worlds => {
    (admin, (bo, _)) = (signed_in("admin"), invited("bo"))
    _ = worlds.secretly_either(
      owner: admin,
      outsiders: [copy bo, anonymous()],
      () => admin.post_call(Server.people.invite("Ann", "ann@example.com", :relative)),
      () => admin.post_call(Server.people.invite("Ann", "amy@example.com", :relative)),
    )

    for outsider in [bo, anonymous()] {
      _ = outsider.post_call(Server.stages.lock("1", 0))
      _ = outsider.post_call(Server.spelling.send("1", 0, entry()))
    }
  })
}

// ## Emails and screens
// One send can compare one line and seal another. The comparison is news, and the rest isn't.

table right_and_wrong(field: Field) -> (Str, Str) {
  :date => ("03-04-2026", "04-03-2026")
  else  => ("Zoë", "Zoe")
}

table two_secrets(field: Field) -> (Str, Str) {
  :date => ("17-05-2026", "18-06-2026")
  else  => ("Noor", "Daan")
}

// They differ on one line, and Ann retypes it. Then the painter reopens another.
fn Cast.wait_for_bo(self, compared: Field, sealed: Field) {
  (right, wrong) = right_and_wrong(compared)
  whole = entry(date: "03-04-2026")
  @both_send(with_line(whole, compared, right), with_line(whole, compared, wrong))
  @ann.send(@sending(@ann, with_line(Answers(), compared, right)))
  @painter.send(Server.reopening.by_painter(@id, 1, sealed, "Why?"))
}

// Each email and each of this plate's screens that Ann and the painter get once Bo has sent this.
fn Cast.others_get(self, typed: Answers) -> List<Text> {
  wait(20s)
  since = checkpoint()
  @bo.send(@sending(@bo, typed))
  wait(20s)
  var got: List<Text> = [@form(@ann).screen(), @plate_screen().screen(), @sheet_screen().screen()]

  @painter.send(Server.asking.remind(@id, id_of(@painter, "ann")))
  wait(20s)
  @painter.send(Server.stages.cancel(@id))
  wait(20s)
  expect since.outgoing_calls("MAIL ann@example.com").size == 3
  for email in since.outgoing_calls("MAIL ann@") + since.outgoing_calls("MAIL admin@") {
    got += email.text.lines()
      .filter(it => it.cut(':').0 is not "Date" | "Message-ID")
      .map(it => Text(it))
  }

  got.map(it => it.replace(@id, "ID"))
}

fn check_others_get_the_same(compared: Field, sealed: Field, bo_agrees: Bool) {
  ((right, wrong), (one, another)) = (right_and_wrong(compared), two_secrets(sealed))
  retyping = with_line(Answers(), compared, if bo_agrees { right } else { wrong })
  play(() => {
    first = asked()
    first.wait_for_bo(compared, sealed)
    got = first.others_get(with_line(retyping, sealed, one))

    second = first.another()
    second.wait_for_bo(compared, sealed)
    expect second.others_get(with_line(retyping, sealed, another)) == got
  })
}

test "a date that's sealed as a name is agreed reaches no email or screen" with test_tabs {
  check_others_get_the_same(:first_name, :date, true)
}

test "no line that's sealed as another is compared reaches an email or a screen" with test_tabs {
  set_time_limit(5m)
  (compared, sealed) = (original_fields[each(0..4)], original_fields[each(0..4)])
  if compared != sealed {
    check_others_get_the_same(compared, sealed, each(true, false))
  }
}

test "an extra line that's sealed as the others are agreed reaches no email or screen"
    with test_tabs {
  play(() => {
    first = asked()
    got = ["3450", "2980"].map(grams => {
      cast = first.another()
      cast.ann.send(cast.sending(cast.ann, entry()))
      cast.add([weight, length])
      cast.others_get(cast.with_lines(entry(), [("Weight", grams), ("Length", "50½")]))
    })

    expect got[0] == got[1]
  })
}
