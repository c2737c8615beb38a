import server/scenarios { anonymous, kill, start, wait }
import ../share/classics { dove, hawk }
import ./account
import ./helpers/accounts { id_of, invited, joined, signed_in }
import ./helpers/club { club }
import ./helpers/season_steps {
  delete_season, finish_season, league, new_season, put_into, season_of, season_seen_by, set_terms,
  table_for,
}
import ./helpers/timing { has_worked, race, today_at }
import ./helpers/tournament_steps {
  call_off_tournament, close_tournament, cup, due_at_ten, hosted, played_out,
}
import ./hosting
import ./main { play, play_cramped }
import ./people
import ./results
import ./season_table
import ./tournaments

test "a host starts a season, changes it and deletes it" with scenarios {
  play(() => {
    (hal, ann) = (invited("hal", :host).0, joined("ann"))
    id = new_season(hal)
    at_first = season_seen_by(hal, id)
    set_terms(hal, id, Terms { title: "Winter", counted: 20 })
    shown = ann.send(Server.seasons.one(id))
    expect shown.listing.terms == Terms { title: "Winter", counted: 20 } and shown.host == "hal"
    expect anonymous().send(Server.seasons.one(id)) fails e and e.kind is :signed_out

    expect hal.send(Server.season_hosting.delete(at_first)) fails e
      and e.message.contains("changed since you saw it")
    delete_season(hal, id)
    expect ann.send(Server.seasons.one(id)) fails e and e.kind is :not_found
  })
}

test "a season counts from 1 to 20 results, and needs a title" with scenarios {
  play(() => {
    admin = signed_in("admin")
    for (title, counted, status) in [
      ("A", 0, 400), ("A", 1, 200), ("A", 20, 200), ("A", 21, 400), (" ", 1, 400),
    ] {
      body = "\{\"terms\": \{\"title\": \"{title}\", \"counted\": {counted}}}"
      expect admin.post("/_calls/season_hosting/start", body).status() == status
    }
  })
}

test "only its host or an admin is offered a season's controls, or can use them" with scenarios {
  play(() => {
    ((hal, hal_id), admin, ann) = (invited("hal", :host), signed_in("admin"), joined("ann"))
    expect new_season(ann) fails e and e.kind is :forbidden
    id = new_season(hal)
    expect hal.send(Server.seasons.one(id)).may_run

    admin.send(Server.people.set_role(hal_id, :player))
    for outsider in [ann, invited("ida", :host).0, hal] {
      expect not outsider.send(Server.seasons.one(id)).may_run
      expect set_terms(outsider, id, Terms { ..league, counted: 1 }) fails e
        and e.kind is :forbidden
      expect delete_season(outsider, id) fails e and e.kind is :forbidden
      expect finish_season(outsider, id) fails e and e.kind is :forbidden
    }

    expect admin.send(Server.seasons.one(id)).may_run
    set_terms(admin, id, Terms { ..league, counted: 1 })
    delete_season(admin, id)
  })
}

// ## Its tournaments

test "an open tournament is put in, moved, taken out and left by a deleted season, with its entries"
    with scenarios {
  play(() => {
    (hal, ann) = (invited("hal", :host).0, joined("ann"))
    id = hosted(hal, cup, [(ann, dove), (joined("bo"), dove)])
    (first, second) = (new_season(hal), new_season(hal))
    other = hal.send(Server.hosting.start(cup, season_id: second))
    set_terms(hal, first, Terms { ..league, counted: 3 })
    put_into(hal, first, id)
    expect season_of(ann, id) == first
    set_terms(hal, first, league)
    delete_season(hal, first)
    expect season_of(ann, id) is none and season_of(ann, other) == second

    third = new_season(hal)
    put_into(hal, third, id)
    expect hal.send(Server.season_hosting.put_in(second, id, Seen.of(none))) fails e
      and e.message.contains("changed since you saw it")
    put_into(hal, second, id)
    expect season_seen_by(ann, third).value.tournament_ids.is_empty()
    expect season_seen_by(ann, second).value.tournament_ids == [id, other]
    expect hal.send(Server.season_hosting.take_out(third, id)) fails e and e.kind is :invalid
    hal.send(Server.season_hosting.take_out(second, id))
    call_off_tournament(hal, other)
    expect season_seen_by(ann, second).value.tournament_ids.is_empty()

    shown = ann.send(Server.tournaments.one(id))
    expect shown.season is none and shown.closed_at is none and shown.listing.entry_count == 2
  })
}

test "from a tournament's closing time, its season and the number that count are fixed"
    with scenarios {
  is_saved = each(false, true)
  play_cramped(today_at(if is_saved { "08:00" } else { "10:00" }), () => {
    (admin, ann) = (signed_in("admin"), joined("ann"))
    (season_id, other, id) =
      (new_season(admin), new_season(admin), due_at_ten(admin, ann, joined("bo")))
    put_into(admin, season_id, id)
    expect not ann.send(Server.seasons.one(season_id)).is_fixed
    wait(1h)
    expect (ann.send(Server.results.outcome(id)) is not none) == is_saved
    expect ann.send(Server.seasons.one(season_id)).is_fixed

    too_late = "This tournament has already closed."
    expect admin.send(Server.season_hosting.take_out(season_id, id)) fails e
      and e.message == too_late
    expect put_into(admin, other, id) fails e and e.message == too_late
    expect set_terms(admin, season_id, Terms { ..league, counted: 1 }) fails e
      and e.message.contains("the number that count can't change")
    expect delete_season(admin, season_id) fails e and e.message.contains("can't be deleted")
    if not is_saved {
      expect finish_season(admin, season_id) fails e
        and e.message == "The season can't finish yet, since Spring Cup is waiting for its results."
    }

    set_terms(admin, season_id, Terms { ..league, title: "Winter" })
    expect ann.send(Server.tournaments.one(id)).season?.title == "Winter"
  })
}

test "a tournament that closed in no season can't be put in one" with scenarios {
  play(() => {
    admin = signed_in("admin")
    id = played_out(admin, cup, [(admin, hawk), (joined("ann"), hawk)])
    expect put_into(admin, new_season(admin), id) fails e
      and e.message == "This tournament has already closed."
  })
}

test "it takes someone who runs both to put a tournament in a season, or take it out"
    with scenarios {
  play(() => {
    (hal, ida, admin) = (invited("hal", :host).0, invited("ida", :host).0, signed_in("admin"))
    (his, hers) = (new_season(hal), new_season(ida))
    (his_cup, her_cup) = (hal.send(Server.hosting.start(cup)), ida.send(Server.hosting.start(cup)))
    expect ida.send(Server.hosting.start(cup, season_id: his)) fails e and e.kind is :forbidden
    for (season_id, id) in [(copy his, copy her_cup), (copy hers, copy his_cup)] {
      expect put_into(ida, season_id, id) fails e and e.kind is :forbidden
      put_into(admin, season_id, id)
      expect ida.send(Server.season_hosting.take_out(season_id, id)) fails e
        and e.kind is :forbidden
    }

    // Moving hers to her own season would take it out of his.
    expect put_into(ida, hers, her_cup) fails e and e.kind is :forbidden

    // What's hers is still hers to be rid of.
    call_off_tournament(ida, her_cup)
    delete_season(ida, hers)
    expect season_seen_by(hal, his).value.tournament_ids.is_empty()
    expect hal.send(Server.tournaments.open()).map(it => it.season) == [none]
  })
}

test "of two that want a season's 20th place, one gets it, and a 21st isn't started"
    with scenarios {
  play(() => {
    admin = signed_in("admin")
    (season_id, spare) = (new_season(admin), admin.send(Server.hosting.start(cup)))
    hosting_into = Server.hosting.start(cup, season_id: season_id)
    for _ in 0..19 { _ = admin.send(hosting_into) }
    calls_at_once = [
      admin.new_call(hosting_into),
      admin.new_call(Server.season_hosting.put_in(season_id, spare, Seen.of(none))),
    ]

    worked = simulate(only: [], () => race(calls_at_once)).map(has_worked)
    expect worked[0] != worked[1]
    expect admin.send(hosting_into) fails e
      and e.message == "That season is full. It holds 20 tournaments."
    expect season_seen_by(admin, season_id).value.tournament_ids.size == 20
    expect admin.send(Server.tournaments.open()).size == if worked[0] { 21 } else { 20 }
  })
}

// ## Finishing

test "a season finishes once its tournaments are played, and that's final" with scenarios {
  play(() => {
    (people, admin) = (club(), signed_in("admin"))
    (hal, id) = (copy people.hal, people.season(2))
    (one, three) = (people.play(:one, id), people.open(:three, id))
    expect finish_season(hal, id) fails e
      and e.message == "The season can't finish yet, since Three is still open."

    call_off_tournament(hal, three)
    finish_season(each(hal, admin), id)
    spare = hal.send(Server.hosting.start(cup))
    too_late = "That season has already finished."
    for host in [copy hal, copy admin] {
      shown = host.send(Server.seasons.one(id))
      expect shown.finished_at is not none and not shown.may_run
      expect put_into(host, id, spare) fails e and e.message == too_late
      expect host.send(Server.hosting.start(cup, season_id: id)) fails e and e.message == too_late
      expect set_terms(host, id, Terms { ..league, title: "Winter" }) fails e
        and e.message == too_late
      expect delete_season(host, id) fails e and e.message == too_late
      expect finish_season(host, id) fails e and e.message == too_late
      expect host.send(Server.season_hosting.take_out(id, one)) fails e and e.kind is :invalid
    }

    _ = people.bo.send(Server.account.rename(Edit.of("bo", "Bob")))
    admin.send(Server.people.set_disabled(id_of(admin, "bo"), true))
    kill()
    start([])
    expect table_for(people.ann, id) == ["1 Bob 5 1: 5", "2 ann 3 0: 3", "3 cy 1 0: 1"]
  })
}

test "a season with no tournaments can't finish" with scenarios {
  play(() => {
    admin = signed_in("admin")
    expect finish_season(admin, new_season(admin)) fails e
      and e.message == "The season can't finish yet, since it has no tournaments."
  })
}

test "a season that gave no points finishes once all of its results are in, and that's final"
    with scenarios {
  play(() => {
    people = club()
    (hal, id) = (copy people.hal, people.season(2))
    lonely = people.play_alone(people.di, id)
    expect delete_season(hal, id) fails e and e.message.contains("can't be deleted")
    second = hal.send(Server.hosting.start(cup, season_id: id))
    expect finish_season(hal, id) fails e
      and e.message == "The season can't finish yet, since Spring Cup is still open."

    call_off_tournament(hal, second)
    finish_season(hal, id)
    kill()
    start([])
    expect hal.send(Server.seasons.one(id)).finished_at is not none and table_for(hal, id) == []
    expect hal.send(Server.season_table.running()) == []
    expect hal.send(Server.season_table.finished()) == []
    expect season_of(people.di, lonely) == id

    too_late = "That season has already finished."
    expect put_into(hal, id, hal.send(Server.hosting.start(cup))) fails e and e.message == too_late
    expect hal.send(Server.hosting.start(cup, season_id: id)) fails e and e.message == too_late
    expect set_terms(hal, id, Terms { ..league, title: "Winter" }) fails e and e.message == too_late
    expect delete_season(hal, id) fails e and e.message == too_late
  })
}

test "nobody finishes a season on results that they haven't seen" with scenarios {
  play(() => {
    people = club()
    id = people.season(2)
    (_, three) = (people.play(:one, id), people.open(:three, id))
    earlier = season_seen_by(people.hal, id)
    close_tournament(people.hal, three)
    expect people.hal.send(Server.season_hosting.finish(earlier)) fails e
      and e.message.contains("changed since you saw it")
  })
}

test "if a season is finished as a tournament is put in, just one of those happens" with scenarios {
  simulate(only: [], () => play(() => {
    (admin, ann) = (signed_in("admin"), joined("ann"))
    id = new_season(admin)
    _ = played_out(admin, cup, [(admin, dove), (ann, dove)], season_id: id)
    spare = admin.send(Server.hosting.start(cup))
    calls_at_once = [
      admin.new_call(Server.season_hosting.finish(season_seen_by(admin, id))),
      admin.new_call(Server.season_hosting.put_in(id, spare, Seen.of(none))),
    ]

    replies = race(calls_at_once)
    expect replies.count(has_worked) == 1 and replies.all(it => it.status() < 500)
    shown = admin.send(Server.seasons.one(id))
    expect (shown.finished_at is not none, shown.listing.tournament_ids.size)
      == if has_worked(replies[0]) { (true, 1) } else { (false, 2) }
  }))
}
