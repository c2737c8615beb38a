import calls { Edit }
import server/scenarios { wait }
import ../share/classics { copycat, dove, hawk }
import ./helpers/accounts { joined, signed_in }
import ./helpers/timing { today_at }
import ./helpers/tournament_steps {
  call_off_tournament, cup, enter_with, no_entry, saved, seen_by, seen_entry, withdraw_entry,
}
import ./hosting
import ./main { play }
import ./state { Details }
import ./tournaments

fn noisier() -> Edit<Details> {
  Edit.of(cup, Details { ..cup, game: Game { ..cup.game, percent_misheard: 20 } })
}

test "a player has one entry, which they can replace and withdraw" with scenarios {
  play(() => {
    (admin, ann, bo) = (signed_in("admin"), joined("ann"), joined("bo"))
    id = admin.send(Server.hosting.start(cup))
    enter_with(bo, id, hawk)
    enter_with(ann, id, dove)
    first = seen_entry(ann, id)
    enter_with(ann, id, copycat)
    expect ann.send(Server.entries.mine(id))?.strategy == copycat
    expect admin.send(Server.entries.mine(id)) is none
    expect ann.send(Server.tournaments.one(id)).listing.entry_count == 2

    expect ann.send(Server.entries.withdraw(id, first)) fails e
      and e.message.contains("changed since you saw it")
    withdraw_entry(ann, id)
    expect ann.send(Server.entries.entrants(id)) == [Entrant { name: "bo", is_me: false }]
    expect ann.send(Server.entries.withdraw(id, seen_entry(bo, id))) fails e
      and e.kind is :not_found
  })
}

test "nobody can enter someone else's strategy, or a table that they haven't saved" with scenarios {
  play(() => {
    (admin, ann) = (signed_in("admin"), joined("ann"))
    id = admin.send(Server.hosting.start(cup))
    anns = saved(ann, dove)
    expect admin.send(Server.entries.enter(id, Seen.of(cup.game), anns, no_entry())) fails e
      and e.kind is :not_found

    forged = Seen.of(SavedStrategy { ..anns.value, strategy: hawk })
    expect ann.send(Server.entries.enter(id, Seen.of(cup.game), forged, no_entry())) fails e
      and e.message.contains("changed since you saw it")
  })
}

test "nobody ends up in a game other than the one that they saw" with scenarios {
  play(() => {
    (admin, ann) = (signed_in("admin"), joined("ann"))
    id = admin.send(Server.hosting.start(cup))
    enter_with(ann, id, dove)
    expect admin.send(Server.hosting.update(id, noisier())) fails e
      and e.message.contains("has entered")

    withdraw_entry(ann, id)
    _ = admin.send(Server.hosting.update(id, noisier()))
    expect ann.send(
      Server.entries.enter(id, Seen.of(cup.game), saved(ann, dove), no_entry())
    ) fails e and e.message.contains("The host has just changed the game")
  })
}

test "entries lock when the closing time comes" with scenarios {
  play(() => {
    (admin, ann, bo) = (signed_in("admin"), joined("ann"), joined("bo"))
    id = admin.send(Server.hosting.start(Details { ..cup, closes_at: today_at("10:00") }))
    wait(59m)
    enter_with(ann, id, dove)
    wait(1m)
    locked = "This tournament has closed, so its entries are locked."
    expect enter_with(ann, id, hawk) fails e and e.message == locked
    expect enter_with(bo, id, hawk) fails e and e.message == locked
    expect withdraw_entry(ann, id) fails e and e.message == locked
  })
}

test "calling a tournament off removes just its own entries" with scenarios {
  play(() => {
    (admin, ann) = (signed_in("admin"), joined("ann"))
    (id, other) = (admin.send(Server.hosting.start(cup)), admin.send(Server.hosting.start(cup)))
    while_empty = seen_by(admin, id)
    enter_with(ann, id, dove)
    enter_with(ann, other, hawk)
    expect admin.send(Server.hosting.call_off(while_empty)) fails e
      and e.message.contains("changed since you saw it")

    call_off_tournament(admin, id)
    expect ann.send(Server.entries.mine(id)) is none
    expect ann.send(Server.entries.mine(other))?.strategy == hawk
    expect ann.send(Server.strategies.mine()).size == 2
  })
}

test "editing or deleting a strategy leaves its entry as it was" with scenarios {
  play(() => {
    ann = joined("ann")
    id = signed_in("admin").send(Server.hosting.start(cup))
    chosen = saved(ann, dove)
    ann.send(Server.entries.enter(id, Seen.of(cup.game), chosen, no_entry()))
    _ = ann.send(Server.strategies.update(chosen.value.id, Edit.of(dove, hawk)))
    ann.send(Server.strategies.delete(Seen.of(SavedStrategy { ..chosen.value, strategy: hawk })))
    expect ann.send(Server.entries.mine(id))?.strategy == dove
  })
}
