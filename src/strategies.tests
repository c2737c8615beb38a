import server/scenarios { anonymous, kill, start }
import ../share/classics { dove, hawk }
import ./helpers/accounts { joined, signed_in }
import ./main { play }

test "a strategy is listed only for its owner" with scenarios {
  play(() => {
    ann = joined("ann")
    id = ann.send(Server.strategies.add(dove))
    expect ann.send(Server.strategies.mine()) == [SavedStrategy { id, strategy: dove }]
    expect joined("bo").send(Server.strategies.mine()).is_empty()
    expect signed_in("admin").send(Server.strategies.mine()).is_empty()
    expect anonymous().send(Server.strategies.mine()) fails e and e.kind is :signed_out
  })
}

test "a strategy is added once, even if it's sent again after a crash" with scenarios {
  play(() => {
    ann = joined("ann")
    same_call = ann.with_header("idempotency-key", "k1")
    id = same_call.send(Server.strategies.add(dove))
    kill()
    start([])
    expect same_call.send(Server.strategies.add(dove)) == id
    expect ann.send(Server.strategies.mine()).size == 1
  })
}

test "a player can keep 50 strategies" with scenarios {
  play(() => {
    ann = joined("ann")
    for _ in 0..50 { _ = ann.send(Server.strategies.add(dove)) }
    expect ann.send(Server.strategies.add(dove)) fails e
      and e.message == "You have 50 strategies. Delete one to make room."
    _ = joined("bo").send(Server.strategies.add(dove))
  })
}

test "only its owner can open, edit or delete a strategy" with scenarios {
  play(() => {
    (ann, admin) = (joined("ann"), signed_in("admin"))
    id = ann.send(Server.strategies.add(dove))
    seen = Seen.of(SavedStrategy { id, strategy: dove })
    expect admin.send(Server.strategies.one(id)) fails e and e.kind is :not_found
    expect admin.send(Server.strategies.update(id, Edit.of(dove, hawk))) fails e
      and e.kind is :not_found
    expect admin.send(Server.strategies.delete(seen)) fails e and e.kind is :not_found

    ann.send(Server.strategies.delete(seen))
    expect ann.send(Server.strategies.mine()).is_empty()
  })
}

test "a tab that's out of date can't overwrite or delete newer work" with scenarios {
  play(() => {
    ann = joined("ann")
    id = ann.send(Server.strategies.add(dove))
    _ = ann.send(Server.strategies.add(dove))
    _ = ann.send(Server.strategies.update(id, Edit.of(dove, hawk)))
    expect ann.send(Server.strategies.update(id, Edit.of(dove, Strategy {
      ..dove,
      name: "Pigeon",
    }))) fails _

    expect ann.send(Server.strategies.delete(Seen.of(SavedStrategy { id, strategy: dove }))) fails _
    expect ann.send(Server.strategies.mine()).map(it => it.strategy) == [hawk, dove]
  })
}

test "the server refuses a table that leads outside itself" with scenarios {
  play(() => {
    row = `{"move":"share","after_share":0,"after_grab":1}`
    reply = joined("ann")
      .post("/_calls/strategies/add", `{"strategy":{"name":"Lost","rows":[` + row + "]}}")
    expect reply.status() == 400 and reply.contains("each has to lead to one of them")
  })
}
