// These tests break each rule on purpose, as those in rules.tests do.
import ./helpers/rule_breaking { broken_by, close_cup, deadline, with_three_entries }
import ./season_table
import ./state { Ending, Season, Terms }

const spring = Season { host_id: "hal", terms: Terms { title: "Spring", counted: 2 } }

// Hal hosts the tournament "cup" and the season "spring", and Ida the season "fall".
fn with_two_seasons() -> State {
  var db = with_three_entries()
  db.seasons.insert("spring", spring)
  db.seasons.insert("fall", Season { ..spring, host_id: "ida" })
  db
}

fn rename(edit db: State) {
  _ = db.seasons.update("spring", season => { season.terms.title = "Summer" })
}

test "only its host or an admin runs a season" {
  (rule, before) = ("only its host or an admin runs a season", with_two_seasons())
  for (user_id, role, may_run) in [
    ("hal", Role.host, true),
    ("ida", Role.admin, true),
    ("ida", Role.host, false),
    ("hal", Role.player, false),
  ] {
    expected = if may_run { none } else { some(rule) }
    expect broken_by(user_id, role, before: before, db => rename(edit db)) == expected
    expect broken_by(user_id, role, before: before, db => db.seasons.remove("spring")) == expected
  }

  expect broken_by("hal", :host, db => db.seasons.put("new", spring)) is none
  expect broken_by("hal", :player, db => db.seasons.put("new", spring)) == rule
  expect broken_by("ida", :admin, db => db.seasons.put("new", spring)) == rule
  expect broken_by("hal", :admin, before: before, db => db.seasons.put("fall", spring)) == rule
}

const in_spring = Fixture { season_id: "spring" }
const in_fall = Fixture { season_id: "fall" }

fn with_fixture(fixture: Fixture) -> State {
  var db = with_two_seasons()
  db.fixtures.insert("cup", fixture)
  db
}

test "only someone who runs both puts a tournament in a season, or takes it out" {
  rule = "only someone who runs both puts a tournament in a season, or takes it out"
  (user_id, role) = each(("hal", Role.host), ("ida", Role.host), ("ida", Role.admin))
  places: List<Fixture?> = [none, in_spring, in_fall]
  (was, now) = (each(places), each(places))
  if was == now { return }
  before = if was is some(fixture) { with_fixture(fixture) } else { with_two_seasons() }
  broken = broken_by(user_id, role, before: before, db => {
    if now is some(fixture) { db.fixtures.put("cup", fixture) } else { db.fixtures.remove("cup") }
  })

  may_move = role is :admin or (user_id == "hal" and was != in_fall and now != in_fall)
  expect broken == if may_move { none } else { some(rule) }
}

type Meddling = take_out | move | recount | delete

test "a closed tournament's season, and how it counts there, never change" {
  rule = "a closed tournament's season, and how it counts there, never change"
  (now, is_played) = each((deadline - 1ms, false), (deadline, false), (deadline - 1ms, true))
  var before = with_fixture(in_spring)
  if is_played { close_cup(edit before) }
  meddling = each(Meddling.all)
  broken = broken_by("hal", :admin, now: now, before: before, db => match meddling {
    :take_out => db.fixtures.remove("cup")
    :move => db.fixtures.put("cup", in_fall)
    :recount => _ = db.seasons.update("spring", season => { season.terms.counted = 1 })
    :delete => {
      db.fixtures.remove("cup")
      db.seasons.remove("spring")
    }
  })

  expect broken == if now < deadline and not is_played { none } else { some(rule) }
  expect broken_by("hal", :host, now: now, before: before, db => rename(edit db)) is none
  expect broken_by(
    "hal",
    :host,
    now: deadline,
    before: with_two_seasons(),
    db => db.fixtures.put("cup", in_spring),
  ) == rule
}

test "a full season takes no more" {
  var before = with_two_seasons()
  held = each(19, 20)
  for i in 0..held { before.fixtures.insert("cup{i}", in_spring) }
  expect broken_by("hal", :host, before: before, db => db.fixtures.put("cup", in_spring))
    == if held < 20 { none } else { "a full season takes no more" }
}

test "a fixture's tournament and season both exist" {
  (rule, before) = ("a fixture's tournament and season both exist", with_fixture(in_spring))
  expect broken_by("hal", :host, before: before, db => db.tournaments.remove("cup")) == rule
  expect broken_by("hal", :host, before: before, db => db.seasons.remove("spring")) == rule
}

fn finish(edit db: State) {
  ending = Ending { at: deadline, tally: season_table.add_up(db, "spring", 2) }
  db.seasons.put("spring", Season { ..spring, ending })
}

fn with_cup_played() -> State {
  var db = with_fixture(in_spring)
  db.tournaments.insert("plate", db.tournaments.get("cup") else panic("it's there"))
  close_cup(edit db)
  db
}

test "a finished season isn't changed or added to" {
  rule = "a finished season isn't changed or added to"
  var before = with_cup_played()
  finish(edit before)
  expect broken_by("hal", :admin, before: before, db => rename(edit db)) == rule
  expect broken_by("hal", :admin, before: before, db => db.seasons.put("spring", spring)) == rule
  expect broken_by("hal", :admin, before: before, db => db.fixtures.put("plate", in_spring)) == rule
  expect broken_by("hal", :admin, before: before, db => db.fixtures.put("plate", in_fall)) is none
}

test "a season isn't finished before its results are in" {
  rule = "a season isn't finished before its results are in"
  var before = with_cup_played()
  expect broken_by("hal", :host, before: before, db => finish(edit db)) is none
  expect broken_by("hal", :host, before: with_two_seasons(), db => finish(edit db)) == rule
  before.fixtures.insert("plate", in_spring)
  expect broken_by("hal", :host, before: before, db => finish(edit db)) == rule
}
