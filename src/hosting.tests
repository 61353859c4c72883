import server/scenarios { anonymous, kill, start }
import ./account { joined }
import ./main { play }

with scenarios

test "each booth gets a code of its own, and a visitor can't open one" {
  play(() => {
    ann = joined("ann")
    (first, second) = (ann.send(Server.hosting.open()), ann.send(Server.hosting.open()))
    expect first.size == 6 and first != second
    expect anonymous().send(Server.hosting.open()) fails e and e.kind is :signed_out
  })
}

test "a booth is opened once, even if that's sent again after the server is killed" {
  play(() => {
    same_call = joined("ann").with_header("idempotency-key", "k1")
    code = same_call.send(Server.hosting.open())
    kill()
    start([])
    expect same_call.send(Server.hosting.open()) == code
  })
}
