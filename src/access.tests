import calls { Seen }
import server/access_test { Customer }
import server/scenarios { TestClient, anonymous }
import server/two_worlds { Worlds }
import ./account { joined, signed_in }
import ./cast {
  Answers, Cast, asked, contact, disputed, entry, new_plate, parents, retyped, weight, with_line,
}
import ./main { play }
import ./people { id_of, invited }
import ./orders
import ./spelling
import ./reopening
import ./stages
import ./replacing
import ./asking

// This fails if a user can see or change what's another's, or use what's only for staff. It finds
// each export by itself.
test "each route keeps users apart" with scenarios {
  set_time_limit(5m)
  access_test.run(play, set_up_users, [
    :shared("/_calls/account/join"),
    :shared("/_calls/reset/*"),
  ])
}

// The next tests play a scene twice, changing only a secret, and fail if any route then sends an
// outsider something different. A valid answer of Bo's opens Ann's, so here the test doesn't make
// up sends. The scene has each kind that Bo can be refused, and the next test makes up the rest.
test "neither the other relative nor the painter can tell what a sealed answer is" with scenarios {
  set_time_limit(5m)
  is_retyping = each(false, true)
  two_worlds.run(play, except: ["POST /_calls/spelling/send"], worlds => {
    cast = asked()
    guess =
      seal_either(edit worlds, cast, is_retyping, [copy cast.bo, copy cast.painter, anonymous()])
    send_refused_guesses(cast, guess)
    take_each_step(cast)
  })
}

test "nor one that was sealed by a send that compared another line" with scenarios {
  set_time_limit(5m)
  two_worlds.run(play, except: ["POST /_calls/spelling/send"], worlds => {
    cast = disputed("Zoë", "Zoe")
    cast.bo.send(cast.sending(cast.bo, retyped("Zoë")))
    cast.painter.send(Server.reopening.by_painter(cast.id, 1, :date, "Why?"))
    _ = worlds.secretly_either(
      owner: cast.ann,
      outsiders: [copy cast.bo, copy cast.painter, anonymous()],
      () => cast.ann.post_call(cast.sending(cast.ann, retyped("Zoë", "17-05-2026"))),
      () => cast.ann.post_call(cast.sending(cast.ann, retyped("Zoë", "18-06-2026"))),
    )

    cast.bo.send(Server.spelling.take_back(cast.id, 3))
    take_each_step(cast)
  })
}

test "nor one for an extra line, whether that stays or is removed" with scenarios {
  set_time_limit(5m)
  is_removed = each(false, true)
  two_worlds.run(play, except: ["POST /_calls/spelling/send"], worlds => {
    cast = asked()
    cast.both_send(entry(), entry())
    cast.add([weight])
    _ = worlds.secretly_either(
      owner: cast.ann,
      outsiders: [copy cast.bo, copy cast.painter, anonymous()],
      () => cast.ann.post_call(cast.sending(cast.ann, cast.answers([("Weight", "3450")]))),
      () => cast.ann.post_call(cast.sending(cast.ann, cast.answers([("Weight", "2980")]))),
    )

    if is_removed {
      // The test has to see that the worlds differ.
      _ = cast.ann.send(Server.spelling.get(cast.id))
      cast.painter.send(cast.removing("Weight"))
      cast.add([weight])
      cast.bo.send(cast.sending(cast.bo, cast.answers([("Weight", "3450")])))
    }

    cast.bo.send(Server.spelling.take_back(cast.id, cast.seen().value))
    take_each_step(cast)
  })
}

test "a painter or a stranger who sends an answer can't tell what's sealed" with scenarios {
  set_time_limit(5m)
  two_worlds.run(play, worlds => {
    (cast, mal) = (asked(), joined("mal"))
    guess = seal_either(edit worlds, cast, false, [copy cast.painter, copy mal, anonymous()])
    for outsider in [copy cast.painter, mal] {
      expect outsider.post_call(Server.spelling.send(cast.id, 0, guess)).status() == 404
    }

    take_each_step(cast)
  })
}

// Ann seals a different answer in each world. Returns the first world's, as someone might guess it.
fn seal_either(
  edit worlds: Worlds,
  cast: Cast,
  is_retyping: Bool,
  outsiders: [TestClient],
) -> Answers {
  if is_retyping { cast.both_send(entry("Zoë"), entry("Zoe")) }
  (one, another) = if is_retyping {
    (retyped("Zoë"), retyped("Zoey"))
  } else {
    (entry("Zoë"), entry("Zoey", date: "02-01-2027"))
  }

  _ = worlds.secretly_either(
    owner: cast.ann,
    outsiders: outsiders,
    () => cast.ann.post_call(cast.sending(cast.ann, one)),
    () => cast.ann.post_call(cast.sending(cast.ann, another)),
  )

  one
}

// Each of these has Ann's answer in one world but not in the other, and a flaw that gets it
// refused.
fn send_refused_guesses(cast: Cast, guess: Answers) {
  revision = cast.bo.send(Server.spelling.get(cast.id)).revision
  var wrong_lines = copy guess
  if wrong_lines.swap_remove(:place) is none { wrong_lines[:place] = "Delft" }
  for (seen, typed) in [
    (revision + 1, copy guess),
    (revision, wrong_lines),
    (revision, with_line(guess, :date, "31-02-2027")),
    (revision, with_line(guess, :first_name, "Zoë\u{200b}")),
  ] {
    expect cast.bo.send(Server.spelling.send(cast.id, seen, typed)) fails e and e.kind is :invalid
  }

  expect cast.painter.post_call(Server.spelling.send(cast.id, revision, guess)).status() == 404
}

// The test can't make up a call whose arguments have to agree, so this sends one of each to copy.
fn take_each_step(cast: Cast) {
  (painter, bo) = (cast.painter, cast.bo)
  (fired, doubted) = (cast.another(), cast.another())
  for plate in [copy fired, copy doubted] { plate.both_agree("Little ann") }
  painter.send(Server.stages.lock(fired.id, 1))
  painter.send(Server.stages.mark_fired(fired.id))
  bo.send(Server.reopening.by_relative(doubted.id, 1, :place, "Why?"))
  painter.send(Server.reopening.by_painter(doubted.id, 2, :date, "Why?"))
  painter.send(Server.asking.remind(doubted.id, id_of(painter, "bo")))
  painter.send(
    Server.replacing.replace(doubted.id, Seen.of(3), id_of(painter, "ann"), contact("cy"))
  )
  doubted.add([weight])
  painter.send(doubted.reordering(doubted.fields().reversed()))
  painter.send(doubted.removing("Weight"))
}

test "a newcomer can't tell what was typed before they were asked" with scenarios {
  set_time_limit(5m)
  two_worlds.run(play, worlds => {
    (cast, cy) = (asked(), joined("cy"))
    cast.ann.send(cast.sending(cast.ann, entry("Zoë")))
    _ = worlds.secretly_either(
      owner: cast.painter,
      outsiders: [copy cy],
      () => cast.bo.post_call(cast.sending(cast.bo, entry("Zoë", date: "04-02-2027"))),
      () => cast.bo.post_call(cast.sending(cast.bo, entry("Zoey", date: "02-01-2027"))),
    )

    bo_id = id_of(cast.painter, "bo")
    cast.painter.send(Server.replacing.replace(cast.id, Seen.of(1), bo_id, contact("cy")))
    cy.send(cast.sending(cy, entry("Zoë")))
    take_each_step(cast)
  })
}

test "a relative can't tell the order's name, or the other relative's email address"
    with scenarios {
  set_time_limit(5m)
  two_worlds.run(play, worlds => {
    cast = asked()
    var one = new_plate(first: "amy", second: "bo"), another = new_plate(first: "amy", second: "bo")
    (another.details.name, another.first.email) = ("De Vriesch baby", "amelia@example.com")
    _ = worlds.secretly_either(
      owner: cast.painter,
      outsiders: [copy cast.bo, anonymous()],
      () => cast.painter.post_call(Server.orders.start(one)),
      () => cast.painter.post_call(Server.orders.start(another)),
    )

    cast.bo.send(Server.spelling.take_back(cast.id, 0))
    take_each_step(cast)
  })
}

test "only painters can tell what someone's email address is" with scenarios {
  set_time_limit(5m)
  two_worlds.run(play, worlds => {
    (admin, (bo, _)) = (signed_in("admin"), invited("bo"))
    _ = worlds.secretly_either(
      owner: admin,
      outsiders: [copy bo, anonymous()],
      () => admin.post_call(Server.people.invite("Ann", "ann@example.com", :relative)),
      () => admin.post_call(Server.people.invite("Ann", "amy@example.com", :relative)),
    )

    for outsider in [bo, anonymous()] {
      _ = outsider.post_call(Server.stages.lock("1", 0))
      _ = outsider.post_call(Server.spelling.send("1", 0, entry()))
    }
  })
}

// List what a lower role may use after `except`, so that a route that's added later is refused too.
const only_for_admins = """
  /_calls/people/* except /_calls/people/list /_calls/people/invite /_calls/people/withdraw
  /_calls/people/set_disabled
  """

// This is called for each of two users, on one server. If the test can't make an export work, it
// prints a line to add here, and a release waits for that.
fn set_up_users(name: Str) -> Customer {
  (user, signed_out, admin) = (joined(name), joined("old-{name}"), signed_in("admin"))
  expect signed_out.post("/_calls/sign_out", "").status() == 204
  ((clerk, _), (leaver, leaver_id)) =
    (invited("clerk-{name}", :painter), invited("left-{name}", :painter))
  cousin = joined("cousin-{name}")
  var plate = new_plate(first: name, second: "cousin-{name}", lines: [weight, parents])
  plate.details.message = "For {name}'s niece"
  (answered, _) = (admin.send(Server.orders.start(plate)), admin.send(Server.orders.start(plate)))
  cast = Cast { painter: admin, ann: user, bo: cousin, id: answered }
  seal_with_each_line_first(cast, cast.whole_entry("Little {name}"))
  (agreed, spare, doubted) = (cast.another(plate), cast.another(plate), cast.another(plate))
  for other in [agreed, copy spare, copy doubted] { other.both_agree("Little {name}") }
  admin.send(
    Server.replacing.replace(spare.id, Seen.of(1), id_of(admin, name), contact("aunt-{name}"))
  )
  user.send(Server.reopening.by_relative(doubted.id, 1, cast.field("Weight"), "Why?"))
  Customer {
    people: [user, cousin],
    staff: [copy admin, copy clerk],  // They may see every user's data.
    staff_only: [
      "/_calls/people/*", "/_calls/orders/*", "/_calls/asking/*", "/_calls/replacing/*",
      "/_calls/history/*", "/_calls/sheet/*", "/_calls/stages/*", "/_calls/studio/*",
      "/_calls/reopening/by_painter", "/_calls/choosing/*",
    ],
    refused: [(signed_out, "/_calls/account/my_name"), (clerk, only_for_admins)],
    leavers: [(leaver, admin.new_call(Server.people.set_disabled(leaver_id, true)))],
  }
}

// The test wants to have seen each line at the head of a send that worked.
fn seal_with_each_line_first(cast: Cast, answers: Answers) {
  for first in answers.keys() {
    cast.ann.send(Server.spelling.take_back(cast.id, cast.seen().value))
    typed = Map.of(answers.keys().sorted_by(it => it != first), field => (field, answers[field]))
    cast.ann.send(cast.sending(cast.ann, typed))
  }
}
