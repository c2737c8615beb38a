import server/scenarios { wait }
import ./helpers/accounts { invited, joined, signed_in }
import ./helpers/timing { today_at }
import ./helpers/tournament_steps { call_off_tournament, cup }
import ./main { play }
import ./people

fn renaming() -> Edit<Details> { Edit.of(cup, Details { ..cup, title: "Summer Cup" }) }

test "a host starts a tournament, changes it and calls it off" with scenarios {
  play(() => {
    (hal, ann) = (invited("hal", :host).0, joined("ann"))
    id = hal.send(Server.hosting.start(cup))
    _ = hal.send(Server.hosting.update(id, renaming()))
    shown = ann.send(Server.tournaments.one(id))
    expect shown.listing.details.title == "Summer Cup" and shown.host == "hal"

    expect hal.send(Server.hosting.call_off(Seen.of(Listing {
      ..shown.listing,
      details: cup,
    }))) fails e and e.message.contains("changed since you saw it")

    call_off_tournament(hal, id)
    expect ann.send(Server.tournaments.open()).is_empty()
    expect ann.send(Server.tournaments.one(id)) fails e and e.kind is :not_found
  })
}

test "only its host or an admin is offered a tournament's controls, or can use them"
    with scenarios {
  play(() => {
    ((hal, hal_id), admin, ann) = (invited("hal", :host), signed_in("admin"), joined("ann"))
    expect ann.send(Server.hosting.start(cup)) fails e and e.kind is :forbidden
    id = hal.send(Server.hosting.start(cup))
    expect hal.send(Server.tournaments.one(id)).may_run

    admin.send(Server.people.set_role(hal_id, :player))
    for outsider in [ann, invited("ivy", :host).0, hal] {
      expect not outsider.send(Server.tournaments.one(id)).may_run
      expect outsider.send(Server.hosting.update(id, renaming())) fails e and e.kind is :forbidden
      expect call_off_tournament(outsider, id) fails e and e.kind is :forbidden
    }

    expect admin.send(Server.tournaments.one(id)).may_run
    call_off_tournament(admin, id)
  })
}

test "a closing time can't be in the past, or be moved once it has come" with scenarios {
  play(() => {
    admin = signed_in("admin")
    expect admin.send(Server.hosting.start(Details { ..cup, closes_at: today_at("08:59") })) fails e
      and e.message == "That time has already passed."

    timed = Details { ..cup, closes_at: today_at("10:00") }
    id = admin.send(Server.hosting.start(timed))
    wait(1h)
    expect admin.send(Server.hosting.update(id, Edit.of(timed, cup))) fails e
      and e.message == "This tournament has already closed."
    expect call_off_tournament(admin, id) fails e
      and e.message == "This tournament has already closed."
  })
}

test "open tournaments are listed by their closing times" with scenarios {
  play(() => {
    admin = signed_in("admin")
    times = [some(today_at("12:00")), none, some(today_at("11:00"))]
    ids = times.map(closes_at => admin.send(Server.hosting.start(Details { ..cup, closes_at })))
    expect admin.send(Server.tournaments.open()).map(it => it.listing.id)
      == [ids[2], ids[0], ids[1]]
  })
}
