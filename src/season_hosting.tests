import server/scenarios { TestClient, anonymous }
import ./account { joined, signed_in }
import ./main { play }
import ./people { invited }

pub const league = Terms { title: "League", counted: 2 }

// The season as its page would show it now.
pub fn season_seen_by(client: TestClient, id: Str) -> Seen<SeasonListing> {
  Seen.of(client.send(Server.seasons.one(id)).listing)
}

pub fn set_terms(client: TestClient, id: Str, terms: Terms) {
  was = season_seen_by(client, id).value.terms
  _ = client.send(Server.season_hosting.update(id, Edit.of(was, terms)))
}

pub fn delete_season(client: TestClient, id: Str) {
  client.send(Server.season_hosting.delete(season_seen_by(client, id)))
}

test "a host starts a season, changes it and deletes it" with scenarios {
  play(() => {
    (hal, ann) = (invited("hal", :host).0, joined("ann"))
    id = hal.send(Server.season_hosting.start(league))
    at_first = season_seen_by(hal, id)
    set_terms(hal, id, Terms { title: "Winter", counted: 20 })
    shown = ann.send(Server.seasons.one(id))
    expect shown.listing.terms == Terms { title: "Winter", counted: 20 } and shown.host == "hal"
    expect anonymous().send(Server.seasons.one(id)) fails e and e.kind is :signed_out

    expect hal.send(Server.season_hosting.delete(at_first)) fails e
      and e.message.contains("changed since you saw it")
    delete_season(hal, id)
    expect ann.send(Server.seasons.one(id)) fails e and e.kind is :not_found
  })
}

test "a season counts from 1 to 20 results, and needs a title" with scenarios {
  play(() => {
    admin = signed_in("admin")
    for (title, counted, status) in [
      ("A", 0, 400), ("A", 1, 200), ("A", 20, 200), ("A", 21, 400), (" ", 1, 400),
    ] {
      body = "\{\"terms\": \{\"title\": \"{title}\", \"counted\": {counted}}}"
      expect admin.post("/_calls/season_hosting/start", body).status() == status
    }
  })
}

test "only its host or an admin is offered a season's controls, or can use them" with scenarios {
  play(() => {
    ((hal, hal_id), admin, ann) = (invited("hal", :host), signed_in("admin"), joined("ann"))
    expect ann.send(Server.season_hosting.start(league)) fails e and e.kind is :forbidden
    id = hal.send(Server.season_hosting.start(league))
    expect hal.send(Server.seasons.one(id)).may_run

    admin.send(Server.people.set_role(hal_id, :player))
    for outsider in [ann, invited("ida", :host).0, hal] {
      expect not outsider.send(Server.seasons.one(id)).may_run
      expect set_terms(outsider, id, Terms { ..league, counted: 1 }) fails e
        and e.kind is :forbidden
      expect delete_season(outsider, id) fails e and e.kind is :forbidden
    }

    expect admin.send(Server.seasons.one(id)).may_run
    set_terms(admin, id, Terms { ..league, counted: 1 })
    delete_season(admin, id)
  })
}
