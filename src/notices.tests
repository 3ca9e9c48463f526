import calls { Seen }
import test_tabs
import server/scenarios { Checkpoint, checkpoint, kill, start, wait }
import ./account { signed_in }
import ./cast { accepted, agreed, asked, contact, entry, new_plate, retyped }
import ./main { play }
import ./people { id_of, new_relative }
import ./orders
import ./stages
import ./reopening
import ./replacing
import ./asking
import ./spelling

with scenarios

// The emails that someone has had since the checkpoint.
pub fn inbox(name: Str, since: Checkpoint) -> List<Text> {
  wait(20s)
  since.outgoing_calls("MAIL {name}@example.com").map(call => call.text)
}

pub fn has_only(name: Str, since: Checkpoint, subject: Str) -> Bool {
  inbox(name, since) is [email] and email.contains(subject)
}

test "someone who has an account is sent the plate's link, and a newcomer just an invitation" {
  play(() => {
    (_, since) = (new_relative("ann"), checkpoint())
    id = signed_in("admin").send(Server.orders.start(new_plate()))
    expect inbox("ann", since) is [email]
      and email.contains("https://app.example/spell/{id}")
      and email.contains("Marijke's first grandchild")
      and not email.contains("De Vries")
    expect has_only("bo", since, "/reset#")
  })
}

test "each person is told when it's their turn, but never what was typed" {
  play(() => {
    cast = asked()
    disputed = checkpoint()
    cast.both_send(entry("Zoey"), entry("Zoe"))
    expect has_only("ann", disputed, "type it again")
      and not inbox("ann", disputed)[0].contains("Zoe")
    expect inbox("bo", disputed).is_empty() and inbox("admin", disputed).is_empty()

    settled = checkpoint()
    cast.both_send(retyped("Zoe"), retyped("Zoe"))
    expect has_only("admin", settled, "/plates/{cast.id}/sheet")
      and inbox("ann", settled).is_empty()

    locked = checkpoint()
    cast.painter.send(Server.stages.lock(cast.id, 2))
    expect has_only("ann", locked, "will be painted") and has_only("bo", locked, "will be painted")

    canceled = checkpoint()
    cast.painter.send(Server.stages.cancel(cast.id))
    expect has_only("bo", canceled, "nothing more")
  })
}

test "a reopened line is mailed to the other relative, even if the server is killed" {
  play(() => {
    (cast, since) = (agreed(), checkpoint())
    cast.ann.send(Server.reopening.by_relative(cast.id, 1, :date, "Not sure"))
    kill()
    start([])
    expect not inbox("bo", since).is_empty() and inbox("ann", since).is_empty()
  })
}

test "after a fresh start, the relative who stays is asked again" {
  play(() => {
    (cast, since) = (agreed(), checkpoint())
    cast.painter.send(
      Server.replacing.replace(cast.id, Seen.of(1), id_of(cast.painter, "bo"), contact("cy"))
    )
    expect has_only("ann", since, "by yourself") and inbox("bo", since).is_empty()
  })
}

test "the painter can remind only a relative who is awaited" with test_tabs {
  play(() => {
    (cast, since) = (asked(), checkpoint())
    cast.ann.send(cast.sending(cast.ann, entry()))
    tab = cast.plate_screen()
    expect not tab.is_visible("Remind ann")
    expect cast.painter.send(Server.asking.remind(cast.id, id_of(cast.painter, "ann"))) fails e
      and e.message == "They've already answered."
    tab.click("Remind bo")
    expect has_only("bo", since, "by yourself")
    expect tab.is_visible("admin@example.com (Admin) reminded bo@example.com (bo)")
  })
}

test "a reminder renews an invitation that has expired" {
  play(() => {
    painter = signed_in("admin")
    id = painter.send(Server.orders.start(new_plate()))
    wait(200h)
    since = checkpoint()
    painter.send(Server.asking.remind(id, id_of(painter, "bo")))
    expect accepted("bo", since).send(Server.spelling.mine()).size == 1
  })
}
