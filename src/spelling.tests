import tasks
import server/scenarios { anonymous, kill, start }
import ./account { joined }
import ./cast { Cast, asked, entry, retyped }
import ./main { play }

with scenarios

fn Cast.anns_view(self) -> Request { @ann.send(Server.spelling.get(@id)) }
fn Cast.bos_view(self) -> Request { @bo.send(Server.spelling.get(@id)) }

test "an answer stays sealed until the other relative has sent theirs" {
  play(() => {
    cast = asked()
    cast.ann.send(cast.sending(cast.ann, entry("Zoë")))
    expect cast.anns_view().my_sealed == entry("Zoë") and not cast.anns_view().me.is_awaited
    expect not cast.bo.post_call(Server.spelling.get(cast.id)).contains("Delft")
    expect cast.bos_view().me.is_awaited and not cast.bos_view().other.is_awaited

    cast.bo.send(cast.sending(cast.bo, entry("Zoë")))
    expect cast.bos_view().status == :agreed and cast.bos_view().lines.place == :agreed("Delft")
  })
}

test "spaces around an answer don't count, but every other difference does" {
  play(() => {
    cast = asked()
    cast.both_send(entry(" Zoë An\t"), entry("Zoë  An", date: " 03-02-2027 "))
    expect cast.anns_view().lines.date == :agreed("03-02-2027")
    for almost in ["Zoe An", "zoë An", "Zoë-An", "Zoë\u{a0}An", "Zoe\u{308} An", "Zoë An."] {
      expect not (cast.anns_view().lines.first_name is :agreed(_))
      cast.both_send(retyped("Zoë An"), retyped(almost))
    }

    cast.both_send(retyped("Zoë An "), retyped("\u{a0}Zoë An"))
    expect cast.anns_view().lines.first_name == :agreed("Zoë An")
  })
}

test "both have to retype a disputed line, even the one who was right" {
  play(() => {
    cast = asked()
    cast.both_send(entry("Zoë"), entry("Zoe"))
    cast.bo.send(cast.sending(cast.bo, retyped("Zoë")))
    expect cast.anns_view().status == :disputed and cast.anns_view().me.is_awaited
    expect cast.bo.send(cast.sending(cast.bo, retyped("Zoë"))) fails e
      and e.message == "You've already sent your answers."
    cast.ann.send(cast.sending(cast.ann, retyped("Zoë")))
    expect cast.anns_view().status == :agreed
  })
}

test "a relative can't skip a line, overwrite an agreed one, or answer an earlier round" {
  play(() => {
    cast = asked()
    expect cast.ann.send(cast.sending(cast.ann, retyped("Zoë"))) fails e
      and e.message == out_of_date
    cast.both_send(entry("Zoë"), entry("Zoe"))
    expect cast.ann.send(cast.sending(cast.ann, entry())) fails e and e.message == out_of_date

    late = cast.sending(cast.ann, retyped("Zoë"))
    cast.both_send(retyped("Zoe"), retyped("Zoë"))
    expect cast.ann.send(late) fails e and e.message == out_of_date
  })
}

test "a round counts even if both type just what they did before" {
  play(() => {
    cast = asked()
    cast.both_send(entry("Zoë"), entry("Zoe"))
    late = cast.sending(cast.ann, retyped("Zoë"))
    cast.both_send(retyped("Zoë"), retyped("Zoe"))
    expect cast.ann.send(late) fails e and e.message == out_of_date
  })
}

test "a relative can take back their own answers, until they're compared" {
  play(() => {
    cast = asked()
    take_back = Server.spelling.take_back(cast.id, 0)
    cast.ann.send(cast.sending(cast.ann, entry("Zoe")))
    cast.bo.send(take_back)
    expect cast.anns_view().my_sealed == entry("Zoe")
    cast.ann.send(take_back)
    cast.both_send(entry("Zoë"), entry("Zoë"))
    expect cast.anns_view().status == :agreed
    expect cast.ann.send(take_back) fails e and e.message == out_of_date
  })
}

test "nobody else can see a relative's form or answer it, not even the painter" {
  play(() => {
    cast = asked()
    sending = cast.sending(cast.ann, entry())
    for outsider in [joined("mal"), copy cast.painter] {
      expect outsider.send(Server.spelling.mine()).is_empty()
      expect outsider.send(Server.spelling.get(cast.id)) fails e and e.kind is :not_found
      expect outsider.send(sending) fails e and e.kind is :not_found
    }

    expect anonymous().send(sending) fails e and e.kind is :signed_out
  })
}

test "two relatives who send at the same moment are compared" {
  play(() => {
    cast = asked()
    (relatives, sending) = ([copy cast.ann, copy cast.bo], cast.sending(cast.ann, entry()))
    simulate(only: [], () => {
      expect tasks.map_index(2, i => relatives[i].post_call(sending).status()).all(it => it < 300)
    })

    expect cast.anns_view().status == :agreed
  })
}

test "an answer counts once, even if the server crashes or its disk fails as it's sent" {
  play(() => {
    cast = asked()
    cast.ann.send(cast.sending(cast.ann, entry("Zoë")))
    kill()
    start([])
    (bo, sending) =
      (cast.bo.with_header("idempotency-key", "k1"), cast.sending(cast.bo, entry("Zoe")))
    _ = simulate(() => bo.post_call(sending))
    bo.send(sending)
    view = cast.bos_view()
    expect view.revision == 1 and view.status == :disputed and view.me.is_awaited
  })
}
