import tasks
import test_tabs { css }
import server/scenarios { checkpoint, kill, start }
import ./cast { Cast, agreed, asked, entry, retyped }
import ./main { play }
import ./notices { has_only }
import ./progress { Status }
import ./reopening
import ./spelling
import ./studio

with scenarios

fn Cast.status(self) -> Status { @painter.send(Server.studio.get(@id)).status }

test "only a painter can lock, and only when every line is agreed" {
  play(() => {
    (cast, not_yet) = (asked(), "The relatives haven't agreed on every line yet.")
    expect cast.painter.send(Server.stages.lock(cast.id, 0)) fails e and e.message == not_yet
    cast.both_send(entry("Zoë"), entry("Zoe"))
    expect cast.painter.send(Server.stages.lock(cast.id, 1)) fails e and e.message == not_yet
    cast.both_send(retyped("Zoë"), retyped("Zoë"))
    expect cast.ann.send(Server.stages.lock(cast.id, 2)) fails e and e.kind is :forbidden
    cast.painter.send(Server.stages.lock(cast.id, 2))
    expect cast.status() == :locked
  })
}

test "an inscription that has changed can't be locked unread, even if it was changed back" {
  play(() => {
    (cast, name) = (agreed(), each("Zoë", "Zoey"))
    cast.ann.send(Server.reopening.by_relative(cast.id, 1, :first_name, "Let me check"))
    cast.both_send(retyped(name), retyped(name))
    expect cast.status() == :agreed
    expect cast.painter.send(Server.stages.lock(cast.id, 1)) fails e
      and e.message.contains("has changed since you opened it")
  })
}

test "if a line is reopened just as the painter locks, exactly one of them succeeds" {
  play(() => {
    cast = agreed()
    requests = [
      cast.painter.new_call(Server.stages.lock(cast.id, 1)),
      cast.ann.new_call(Server.reopening.by_relative(cast.id, 1, :date, "Wait!")),
    ]

    simulate(only: [], () => {
      succeeded = tasks.map_index(2, i => requests[i].send().status() < 300)
      expect succeeded[0] != succeeded[1]
      expect cast.status() == if succeeded[0] { Status.locked } else { Status.disputed }
    })
  })
}

test "a locked inscription lasts through a restart, and nobody can reopen it" {
  play(() => {
    cast = agreed()
    cast.painter.send(Server.stages.lock(cast.id, 1))
    kill()
    start([])
    locked =
      "The inscription is locked, so it can't be changed. If it's wrong, tell the painter at once."
    expect cast.ann.send(Server.reopening.by_relative(cast.id, 1, :date, "Oh no")) fails e
      and e.message == locked
    expect cast.painter.send(Server.reopening.by_painter(cast.id, 1, :date, "Oh no")) fails e
      and e.message == locked
    expect cast.ann.send(cast.sending(cast.ann, entry())) fails e and e.message == locked
  })
}

test "a plate is only fired once it's locked, and then can't be canceled" {
  play(() => {
    cast = agreed()
    expect cast.painter.send(Server.stages.mark_fired(cast.id)) fails e
      and e.message.starts_with("Lock")
    cast.painter.send(Server.stages.lock(cast.id, 1))
    cast.painter.send(Server.stages.mark_fired(cast.id))
    expect cast.painter.send(Server.stages.cancel(cast.id)) fails e
      and e.message == "This plate has already been fired."
    expect cast.status() == :fired
  })
}

test "a canceled plate takes no more answers, and its sealed ones are discarded" {
  play(() => {
    cast = asked()
    cast.ann.send(cast.sending(cast.ann, entry()))
    cast.painter.send(Server.stages.cancel(cast.id))
    canceled = "This plate has been canceled."
    expect cast.bo.send(cast.sending(cast.bo, entry())) fails e and e.message == canceled
    expect cast.painter.send(Server.stages.mark_fired(cast.id)) fails e and e.message == canceled
    anns = cast.ann.send(Server.spelling.get(cast.id))
    expect anns.my_sealed.is_empty() and not anns.me.is_awaited and not anns.other.is_awaited
  })
}

// How many entries of the plate's history end in these words.
fn Cast.count_in_history(self, words: Str) -> Int {
  @plate_screen().texts(css(".history strong")).count(entry => entry.ends_with(words))
}

test "marking a plate as fired again succeeds, and isn't recorded again" with test_tabs {
  play(() => {
    cast = agreed()
    cast.painter.send(Server.stages.lock(cast.id, 1))
    for _ in 0..2 { cast.painter.send(Server.stages.mark_fired(cast.id)) }
    expect cast.count_in_history("marked the plate as fired") == 1
  })
}

test "canceling a plate again succeeds, and isn't recorded or mailed again" with test_tabs {
  play(() => {
    (cast, since) = (asked(), checkpoint())
    for _ in 0..2 { cast.painter.send(Server.stages.cancel(cast.id)) }
    expect cast.count_in_history("canceled the plate") == 1
    for name in ["ann", "bo"] { expect has_only(name, since, "The plate has been canceled") }
  })
}
