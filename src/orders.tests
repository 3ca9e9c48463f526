import server/scenarios { anonymous }
import ./account { joined, signed_in }
import ./main { play }

test "a new studio has no plates, and only a painter may list them" with scenarios {
  play(() => {
    expect signed_in("admin").send(Server.orders.list()).is_empty()
    expect joined("ann").send(Server.orders.list()) fails e and e.kind is :forbidden
    expect anonymous().send(Server.orders.list()) fails e and e.kind is :signed_out
  })
}
