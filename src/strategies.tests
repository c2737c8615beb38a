import server/scenarios { anonymous, kill, start }
import ../share/strategy { Row }
import ./account { joined, signed_in }
import ./main { play }

pub const dove = Strategy {
  name: "Dove",
  rows: [Row { move: :share, after_share: 0, after_grab: 0 }],
}

test "a strategy is listed only for its owner" with scenarios {
  play(() => {
    ann = joined("ann")
    id = ann.send(Server.strategies.add(dove))
    expect ann.send(Server.strategies.mine()) == [SavedStrategy { id, strategy: dove }]
    expect joined("bo").send(Server.strategies.mine()).is_empty()
    expect signed_in("admin").send(Server.strategies.mine()).is_empty()
    expect anonymous().send(Server.strategies.mine()) fails e and e.kind is :signed_out
  })
}

test "a strategy is added once, even if it's sent again after a crash" with scenarios {
  play(() => {
    ann = joined("ann")
    same_call = ann.with_header("idempotency-key", "k1")
    id = same_call.send(Server.strategies.add(dove))
    kill()
    start([])
    expect same_call.send(Server.strategies.add(dove)) == id
    expect ann.send(Server.strategies.mine()).size == 1
  })
}

test "a player can keep 50 strategies" with scenarios {
  play(() => {
    ann = joined("ann")
    for _ in 0..50 { _ = ann.send(Server.strategies.add(dove)) }
    expect ann.send(Server.strategies.add(dove)) fails e
      and e.message == "You have 50 strategies. Delete one to make room."
    _ = joined("bo").send(Server.strategies.add(dove))
  })
}
