import calls { Edit }
import server/scenarios { TestClient, kill, start, wait }
import ../share/classics { dove, hawk }
import ./account { joined, signed_in }
import ./entries { enter_with, seen_entry }
import ./hosting { cup, seen_by, today_at }
import ./main { play }
import ./people { invited }
import ./state { Details }
import ./tournaments

fn closed_at(client: TestClient, id: Str) -> Moment? {
  client.send(Server.tournaments.one(id)).closed_at
}

test "its host closes a tournament once it has two entries, and that's final" with scenarios {
  play(() => {
    (hal, ann) = (invited("hal", :host).0, joined("ann"))
    id = hal.send(Server.hosting.start(cup))
    enter_with(ann, id, dove)
    expect hal.send(Server.hosting.close(seen_by(hal, id))) fails e
      and e.message == "It takes two entries to play."

    enter_with(hal, id, hawk)
    for outsider in [copy ann, invited("ivy", :host).0] {
      expect outsider.send(Server.hosting.close(seen_by(hal, id))) fails e and e.kind is :forbidden
    }

    hal.send(Server.hosting.close(seen_by(hal, id)))
    expect closed_at(ann, id) is not none and ann.send(Server.tournaments.open()).is_empty()
    too_late = "This tournament has already closed."
    expect hal.send(Server.hosting.close(seen_by(hal, id))) fails e and e.message == too_late
    expect hal.send(Server.hosting.call_off(seen_by(hal, id))) fails e and e.message == too_late
    expect enter_with(ann, id, hawk) fails e and e.message.contains("locked")
    expect ann.send(Server.entries.withdraw(id, seen_entry(ann, id))) fails e
      and e.message.contains("locked")
  })
}

test "a tournament closes by itself at its time, even if the server was down then" with scenarios {
  play(() => {
    admin = signed_in("admin")
    id = admin.send(Server.hosting.start(Details { ..cup, closes_at: today_at("10:00") }))
    for name in ["ann", "bo"][..each(0, 1, 2)] { enter_with(joined(name), id, dove) }
    wait(58m)
    expect closed_at(admin, id) is none

    is_down = each(false, true)
    if is_down { kill() }
    wait(3m)
    if is_down { start([]) }
    wait(2s)
    expect closed_at(admin, id) == today_at("10:00")
  })
}

test "a closing time that has been put off is kept to" with scenarios {
  play(() => {
    admin = signed_in("admin")
    timed = Details { ..cup, closes_at: today_at("10:00") }
    id = admin.send(Server.hosting.start(timed))
    _ = admin.send(Server.hosting.update(id, Edit.of(timed, Details {
      ..cup,
      closes_at: today_at("11:00"),
    })))

    wait(90m)
    expect closed_at(admin, id) is none
    wait(31m)
    expect closed_at(admin, id) == today_at("11:00")
  })
}
