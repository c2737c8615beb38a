import calls { Edit, Seen }
import server/access_test { Customer }
import server/request_search
import server/scenarios { TestClient, anonymous }
import server/two_worlds
import ../share/classics { copycat, dove, grudger }
import ../share/strategy { Row, Strategy, StrategyName }
import ./entries
import ./helpers/accounts { id_of, invited, joined, signed_in }
import ./helpers/season_steps {
  delete_season, finish_season, league, new_season, put_into, set_terms,
}
import ./helpers/tournament_steps {
  call_off_tournament, close_tournament, cup, enter_with, hosted, no_entry, played_out,
  withdraw_entry,
}
import ./hosting
import ./main { play }
import ./people
import ./results
import ./season_hosting
import ./state { Details, Terms }
import ./strategies

// This fails if a player can see or change what's another's, or use what's only for hosts. It finds
// each export by itself. What the whole club is meant to see is listed as shared.
test "each route keeps users apart" with scenarios {
  set_time_limit(5m)
  access_test.run(play, set_up_users, [
    :shared("/_calls/account/join"),
    :shared("/_calls/reset/*"),
    :shared("/_calls/tournaments/*"),
    :shared("/_calls/results/*"),
    :shared("/_calls/seasons/*"),
    :shared("/_calls/season_table/*"),
    :shared("/_calls/entries/entrants"),
    :shared_input("/_calls/entries/*", "tournament_id"),
  ])
}

// `two_worlds` doesn't find the arguments for these calls by itself.
fn try_seasons(host: TestClient, player: TestClient, id: Str) {
  season_id = new_season(host)
  put_into(host, season_id, id)
  host.send(Server.season_hosting.take_out(season_id, id))
  put_into(host, season_id, id)
  delete_season(host, new_season(host))

  past_season = new_season(host)
  _ = played_out(host, cup, [(host, dove), (player, dove)], season_id: past_season)
  finish_season(host, past_season)
}

// The test above lets a `:shared` route send anything. The next three play a scene twice, changing
// only a secret, and fail if any route then sends an outsider something different. They cover the
// whole server, including the routes that privacy.stet leaves out.
test "only a host can tell what a player's email address is" with scenarios {
  set_time_limit(5m)
  two_worlds.run(play, worlds => {
    (admin, (bo, _)) = (signed_in("admin"), invited("bo"))
    id = hosted(admin, cup, [(admin, dove), (bo, dove)])
    withdraw_entry(bo, id)
    enter_with(bo, id, dove)
    try_seasons(admin, bo, id)
    _ = worlds.secretly_either(
      owner: admin,
      outsiders: [bo, anonymous()],
      () => admin.post_call(Server.people.invite("Ann", "ann@example.com", :player)),
      () => admin.post_call(Server.people.invite("Ann", "amy@example.com", :player)),
    )
  })
}

// Ann enters one of two strategies in Hal's tournament. Returns her rivals, Hal first, and its id.
fn enter_either(
  edit worlds: two_worlds.Worlds,
  one: Strategy,
  other: Strategy,
) -> (List<TestClient>, Text) {
  ((hal, _), admin, ann, bo) =
    (invited("hal", :host), signed_in("admin"), joined("ann"), joined("bo"))
  id = hal.send(Server.hosting.start(cup))
  rivals: List<TestClient> = [hal, admin, bo]
  for rival in rivals {
    enter_with(rival, id, copycat)
    withdraw_entry(rival, id)
    enter_with(rival, id, copycat)
  }

  try_seasons(hal, rivals[2], id)
  _ = worlds.secretly_either(
    owner: ann,
    outsiders: rivals + [anonymous()],
    () => ann.post_call(Server.strategies.add(one)),
    () => ann.post_call(Server.strategies.add(other)),
  )

  ann.send(
    Server.entries.enter(
      id,
      Seen.of(cup.game),
      Seen.of(ann.send(Server.strategies.mine())[0]),
      no_entry(),
    )
  )
  (rivals, id)
}

test "until closing, not even a host or an admin can tell what a player has entered"
    with scenarios {
  set_time_limit(5m)
  two_worlds.run(play, worlds => { _ = enter_either(edit worlds, dove, grudger) }, except: [
    "POST /_calls/hosting/close",
  ])
}

// The second table shares in every round too, so only a look inside it could tell them apart.
test "after closing, others see how an entry played but not its table" with scenarios {
  set_time_limit(5m)
  disguised = Strategy {
    name: dove.name,
    rows: [
      Row { move: :share, after_share: 1, after_grab: 0, nickname: "Secret" },
      Row { move: :share, after_share: 0, after_grab: 0 },
      Row { move: :grab, after_share: 2, after_grab: 2 },
    ],
  }

  two_worlds.run(play, worlds => {
    (rivals, id) = enter_either(edit worlds, dove, disguised)
    close_tournament(rivals[0], id)
    for rival in rivals {
      for high in 0..4 {
        for low in 0..high { _ = rival.send(Server.results.replay(id, low, high)) }
      }
    }
  })
}

// This sends generated requests as everyone, moves the clock and restarts the server. It fails if a
// request gets as far as breaking a rule, where it should have been refused in plain words.
test "no request breaks a rule" (seed: request_search.Seed) with scenarios {
  set_time_limit(10m)
  request_search.run(play, seed, set_up_users)
}

// List what a lower role may use after `except`, so that a route that's added later is refused too.
const only_for_admins = """
  /_calls/people/* except /_calls/people/list /_calls/people/invite /_calls/people/withdraw
  /_calls/people/set_disabled
  """

// This is called for each of two users, on one server. If the test can't make an export work, it
// prints a line to add here, and a release waits for that.
fn set_up_users(name: Str) -> Customer {
  admin = signed_in("admin")

  // One invitation is withdrawn, and the other is left for the search to withdraw. They come first,
  // since it doesn't find an id that's far down the list of people.
  [gone_id, guest_id] = ["gone-{name}", "guest-{name}"].map(guest => {
    admin.send(Server.people.invite(guest, "{guest}@example.com", :player))
    id_of(admin, guest)
  }) else panic("there are two")

  (user, signed_out) = (joined(name), joined("old-{name}"))
  expect signed_out.post("/_calls/sign_out", "").status() == 204
  ((clerk, _), (leaver, leaver_id)) =
    (invited("clerk-{name}", :host), invited("left-{name}", :host))
  secret = Strategy { ..dove, name: StrategyName.of("{name}'s secret") else panic("it's short") }
  id = admin.send(Server.hosting.start(cup))
  welcoming = Edit.of(cup, Details { ..cup, blurb: "Welcome!" })
  _ = admin.send(Server.hosting.update(id, welcoming))
  call_off_tournament(admin, admin.send(Server.hosting.start(cup)))
  enter_with(user, id, secret)
  withdraw_entry(user, id)
  for player in [copy user, copy leaver] { enter_with(player, id, secret) }

  admin.send(Server.people.set_role(guest_id, :host))

  season_id = new_season(admin)
  set_terms(admin, season_id, Terms { ..league, counted: 1 })
  deleted = new_season(admin)
  put_into(admin, deleted, id)
  delete_season(admin, deleted)
  put_into(admin, season_id, id)
  admin.send(Server.season_hosting.take_out(season_id, id))
  put_into(admin, season_id, id)

  // The search can only replay this closing if both entrants are people whom it sends requests as.
  past_season = new_season(admin)
  _ = played_out(admin, cup, [(user, dove), (admin, dove)], season_id: past_season)
  finish_season(admin, past_season)
  admin.send(Server.people.withdraw(gone_id))

  Customer {
    people: [user],
    staff: [copy admin, copy clerk],  // What's hidden from them is tested by `two_worlds`, above.
    staff_only: ["/_calls/people/*", "/_calls/hosting/*", "/_calls/season_hosting/*"],
    refused: [(signed_out, "/_calls/account/my_name"), (clerk, only_for_admins)],
    leavers: [(leaver, admin.new_call(Server.people.set_disabled(leaver_id, true)))],
  }
}
