import calls { Edit, Seen }
import server/scenarios { TestClient, checkpoint, kill, set_disk_fault, start, stored_rows, wait }
import ../share/classics { dove, hawk }
import ./entries
import ./helpers/accounts { invited, joined, signed_in }
import ./helpers/timing { has_worked, race, today_at }
import ./helpers/tournament_steps {
  call_off_tournament, close_tournament, cup, due_at_ten, enter_with, hosted, no_entry, outcome_for,
  quiet_cup, saved, seen_by, withdraw_entry,
}
import ./hosting
import ./main { play, play_cramped }
import ./people
import ./results
import ./state { Details }
import ./strategies
import ./tournaments

// When it closed, or none until its results have been saved.
fn closed_at(client: TestClient, id: Str) -> Moment? {
  client.send(Server.results.finished(none)).items.first_where(it => it.listing.id == id)?.closed_at
}

test "its host closes a tournament once it has two entries, and that's final" with scenarios {
  play(() => {
    (hal, ann) = (invited("hal", :host).0, joined("ann"))
    id = hal.send(Server.hosting.start(cup))
    enter_with(ann, id, dove)
    expect close_tournament(hal, id) fails e and e.message == "It takes two entries to play."

    enter_with(hal, id, hawk)
    for outsider in [copy ann, invited("ivy", :host).0] {
      expect close_tournament(outsider, id) fails e and e.kind is :forbidden
    }

    close_tournament(hal, id)
    expect closed_at(ann, id) is not none and ann.send(Server.tournaments.open()).is_empty()
    too_late = "This tournament has already closed."
    expect close_tournament(hal, id) fails e and e.message == too_late
    expect call_off_tournament(hal, id) fails e and e.message == too_late
    expect enter_with(ann, id, hawk) fails e and e.message.contains("locked")
    expect withdraw_entry(ann, id) fails e and e.message.contains("locked")
  })
}

test "a tournament closes by itself at its time, even if the server was down then" with scenarios {
  play(() => {
    admin = signed_in("admin")
    id = admin.send(Server.hosting.start(Details { ..cup, closes_at: today_at("10:00") }))
    for name in ["ann", "bo"][..each(0, 1, 2)] { enter_with(joined(name), id, dove) }
    wait(58m)
    expect closed_at(admin, id) is none

    is_down = each(false, true)
    if is_down { kill() }
    wait(3m)
    if is_down { start([]) }
    wait(2s)
    expect closed_at(admin, id) == today_at("10:00")
  })
}

test "a closing time that has been put off is kept to" with scenarios {
  play(() => {
    admin = signed_in("admin")
    timed = Details { ..cup, closes_at: today_at("10:00") }
    id = admin.send(Server.hosting.start(timed))
    _ = admin.send(Server.hosting.update(id, Edit.of(timed, Details {
      ..cup,
      closes_at: today_at("11:00"),
    })))

    wait(90m)
    expect closed_at(admin, id) is none
    wait(31m)
    expect closed_at(admin, id) == today_at("11:00")
  })
}

test "a disabled player's entry stays, and plays" with scenarios {
  play(() => {
    (admin, ann, (bo, bo_id)) = (signed_in("admin"), joined("ann"), invited("bo"))
    id = due_at_ten(admin, ann, bo)
    admin.send(Server.people.set_disabled(bo_id, true))
    wait(1h)
    expect totals(ann, id) == [("bo", 2000), ("ann", 0)]
  })
}

// ## When a closing can't be saved

fn totals(client: TestClient, id: Str) -> List<(Text, Int)> {
  outcome_for(client, id).standings.map(it => (copy it.contestant.player, it.points))
}

test "a closing on time that's refused leaves the entries locked, and is tried until it's saved"
    with scenarios {
  play_cramped(today_at("10:00"), () => {
    (admin, ann, bo) = (signed_in("admin"), joined("ann"), joined("bo"))
    id = due_at_ten(admin, ann, bo)
    (details, replacement) =
      (admin.send(Server.tournaments.one(id)).listing.details, saved(ann, hawk))

    empty = admin.send(Server.hosting.start(Details { ..cup, closes_at: today_at("10:01") }))

    // The match is too large for this server. That holds up nothing else.
    since = checkpoint()
    wait(90m)
    expect since.log_lines().count(line => line.contains("max_change_bytes")) >= 29
    expect closed_at(ann, empty) == today_at("10:01")
    expect closed_at(ann, id) is none and ann.send(Server.results.outcome(id)) is none
    expect stored_rows("matches").is_empty()
    expect ann.send(Server.tournaments.one(id)).closed_at == today_at("10:00")
    expect ann.send(Server.tournaments.open()).is_empty()
    expect ann.send(Server.tournaments.awaiting_results()).map(it => it.listing.id) == [id]
    _ = ann.send(Server.strategies.add(dove))

    locked = "This tournament has closed, so its entries are locked."
    entry = Seen.of(ann.send(Server.entries.mine(id)))
    expect ann.send(Server.entries.enter(id, Seen.of(details.game), replacement, entry)) fails e
      and e.message == locked
    expect withdraw_entry(ann, id) fails e and e.message == locked
    too_late = "This tournament has already closed."
    expect admin.send(Server.hosting.update(id, Edit.of(details, Details {
      ..details,
      closes_at: none,
    }))) fails e and e.message == too_late

    expect close_tournament(admin, id) fails e and e.message == too_late
    expect call_off_tournament(admin, id) fails e and e.message == too_late

    kill()
    start([])
    wait(2s)
    expect closed_at(ann, id) == today_at("10:00")
    expect totals(ann, id) == [("bo", 2000), ("ann", 0)]
  })
}

test "if the disk is full at closing time, it closes within a minute of there being room"
    with scenarios {
  play(() => {
    (admin, ann, bo) = (signed_in("admin"), joined("ann"), joined("bo"))
    id = due_at_ten(admin, ann, bo)
    set_disk_fault(:full)
    wait(90m)
    expect closed_at(ann, id) is none and ann.send(Server.results.outcome(id)) is none

    set_disk_fault(:ok)
    wait(61s)
    expect closed_at(ann, id) == today_at("10:00")
    expect totals(ann, id) == [("bo", 2000), ("ann", 0)]
  })
}

test "whatever fails during a closing on time, it ends up saved whole" with scenarios {
  play(() => {
    (admin, ann, bo) = (signed_in("admin"), joined("ann"), joined("bo"))
    id = due_at_ten(admin, ann, bo)
    wait(today_at("10:00") - Clock.now() - 1s)
    simulate(() => wait(2s))
    wait(61s)
    expect closed_at(ann, id) == today_at("10:00")
    expect totals(ann, id) == [("bo", 2000), ("ann", 0)]
    expect ann.send(Server.results.replay(id, 0, 1)).played.second_leg.rounds.size == 200
  })
}

// ## At the same time

test "an entry that's replaced as the host closes either plays or is refused" with scenarios {
  simulate(only: [], () => play(() => {
    (admin, ann) = (signed_in("admin"), joined("ann"))
    id = hosted(admin, cup, [(admin, dove), (ann, dove)])
    entry = Seen.of(ann.send(Server.entries.mine(id)))
    calls_at_once = [
      ann.new_call(Server.entries.enter(id, Seen.of(cup.game), saved(ann, hawk), entry)),
      admin.new_call(Server.hosting.close(seen_by(admin, id))),
      admin.new_call(Server.hosting.close(seen_by(admin, id))),
    ]

    worked = race(calls_at_once).map(has_worked)
    expect worked[1] != worked[2]
    standing = outcome_for(ann, id).standings.first_where(it => it.contestant.is_me)
      else panic("she entered")
    expect (standing.contestant.strategy_name, standing.points)
      == if worked[0] { ("Hawk", 500) } else { ("Dove", 300) }
  }))
}

test "if a player enters as the host changes the game, just one of them succeeds" with scenarios {
  simulate(only: [], () => play(() => {
    (admin, ann) = (signed_in("admin"), joined("ann"))
    id = admin.send(Server.hosting.start(cup))
    calls_at_once = [
      ann.new_call(Server.entries.enter(id, Seen.of(cup.game), saved(ann, hawk), no_entry())),
      admin.new_call(Server.hosting.update(id, Edit.of(cup, quiet_cup))),
    ]

    worked = race(calls_at_once).map(has_worked)
    expect worked[0] != worked[1]
    shown = ann.send(Server.tournaments.one(id))
    expect (shown.has_entered, shown.listing.details)
      == if worked[0] { (true, cup) } else { (false, quiet_cup) }
  }))
}

test "of two who want the last place, one gets it, and all 40 then play" with scenarios {
  set_time_limit(3m)
  play(() => {
    players = List.filled_by(41, i => {
      wait(5m)
      joined("player{i}")
    })

    admin = signed_in("admin")
    id = admin.send(Server.hosting.start(quiet_cup))
    for player in players[2..] { enter_with(player, id, dove) }
    calls_at_once = players[..2].map(
      player => player.new_call(
        Server.entries.enter(id, Seen.of(quiet_cup.game), saved(player, dove), no_entry())
      )
    )
    replies = race(calls_at_once)
    expect replies.count(reply => reply.contains("This tournament is full.")) == 1

    enter_with(players[2], id, hawk)  // Replacing an entry takes no more room.
    close_tournament(admin, id)
    expect outcome_for(admin, id).standings.map(it => it.points)
      == [39 * 100] + List.filled(39, 38 * 60)
  })
}
