// Who may call each route. What the replies give away is tested in secrecy.tests.
import calls { Seen }
import server/access_test { Customer }
import server/scenarios
import ./account { signed_in }
import ./cast { Answers, Cast, contact, new_plate, parents, weight }
import ./main { play }
import ./orders
import ./people { id_of, invited, new_relative }
import ./reopening
import ./replacing
import ./spelling

// This fails if a user can see or change what's another's, or use what's only for staff. It finds
// each export by itself.
test "each route keeps users apart" with scenarios {
  set_time_limit(5m)
  access_test.run(play, set_up_users, [
    :shared("/_calls/account/join"),
    :shared("/_calls/reset/*"),
  ])
}

// List what a lower role may use after `except`, so that a route that's added later is refused too.
const only_for_admins = """
  /_calls/people/* except /_calls/people/list /_calls/people/invite /_calls/people/withdraw
  /_calls/people/set_disabled
  """

// This is called for each of two users, on one server. If the test can't make an export work, it
// prints a line to add here, and a release waits for that.
fn set_up_users(name: Str) -> Customer {
  (user, signed_out, admin) = (new_relative(name), new_relative("old-{name}"), signed_in("admin"))
  expect signed_out.post("/_calls/sign_out", "").status() == 204
  ((clerk, _), (leaver, leaver_id)) =
    (invited("clerk-{name}", :painter), invited("left-{name}", :painter))
  cousin = new_relative("cousin-{name}")
  var plate = new_plate(first: name, second: "cousin-{name}", lines: [weight, parents])
  plate.details.message = "For {name}'s niece"
  (answered, _) = (admin.send(Server.orders.start(plate)), admin.send(Server.orders.start(plate)))
  cast = Cast { painter: admin, ann: user, bo: cousin, id: answered }
  seal_with_each_line_first(cast, cast.whole_entry("Little {name}"))
  (agreed, spare, doubted) = (cast.another(plate), cast.another(plate), cast.another(plate))
  for other in [agreed, copy spare, copy doubted] { other.both_agree("Little {name}") }
  admin.send(
    Server.replacing.replace(spare.id, Seen.of(1), id_of(admin, name), contact("aunt-{name}"))
  )
  user.send(Server.reopening.by_relative(doubted.id, 1, cast.field("Weight"), "Why?"))
  Customer {
    people: [user, cousin],
    staff: [copy admin, copy clerk],  // They may see every user's data.
    staff_only: [
      "/_calls/people/*", "/_calls/orders/*", "/_calls/asking/*", "/_calls/replacing/*",
      "/_calls/history/*", "/_calls/sheet/*", "/_calls/stages/*", "/_calls/studio/*",
      "/_calls/reopening/by_painter", "/_calls/choosing/*",
    ],
    refused: [(signed_out, "/_calls/account/my_name"), (clerk, only_for_admins)],
    leavers: [(leaver, admin.new_call(Server.people.set_disabled(leaver_id, true)))],
  }
}

// The test wants to have seen each line at the head of a send that worked.
fn seal_with_each_line_first(cast: Cast, answers: Answers) {
  for first in answers.keys() {
    cast.ann.send(Server.spelling.take_back(cast.id, cast.seen().value))
    typed = Map.of(answers.keys().sorted_by(it => it != first), field => (field, answers[field]))
    cast.ann.send(cast.sending(cast.ann, typed))
  }
}
