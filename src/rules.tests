// These tests break each rule on purpose. The mutations never do, so nothing else would notice if a
// rule were weakened or removed.
import ../share/classics { copycat, dove, hawk }
import ../share/game
import ../share/matches { play_match }
import ../share/pair { Pair }
import ./helpers/rule_breaking {
  broken_by, close_cup, deadline, design, entry, open_cup, with_anns_entry, with_open_cup,
  with_three_entries,
}
import ./round_robin
import ./state { Pending, Record, UserName }

test "only a host can set someone else's name" {
  expect broken_by("ann", :player, db => db.names.put("ann", "Ann")) is none
  expect broken_by("bo", :player, db => db.names.put("ann", "Ann"))
    == "only a host can set someone else's name"
  expect broken_by("bo", :host, db => db.names.put("ann", "Ann")) is none
}

test "nobody takes a name that another has" {
  rule = "nobody takes a name that another has"
  var before = with_open_cup()
  for (id, name) in [("ann", "Ann Lee"), ("bo", "sam"), ("cy", "sam")] {
    before.names.put(id, UserName.of(name) else panic("it's a name"))
  }

  expect broken_by("hal", :admin, before: before, db => {
    db.names.put(each("bo", "di"), each("Ann Lee", " ann  LEE "))
  }) == rule

  expect broken_by("di", :player, before: before, db => db.names.put("di", "sam")) == rule
  expect broken_by("hal", :admin, before: before, db => {
    for id in ["di", "ed"] { db.names.put(id, "Kit") }
  }) == rule

  expect broken_by("ann", :player, before: before, db => db.names.put("ann", "ANN LEE")) is none
  expect broken_by("bo", :player, before: before, db => db.names.put("bo", "Sam")) is none
}

test "nobody has too many invitations out" {
  (hals, count) = (Pending { sender_id: "hal" }, each(999, 1000, 1001))
  var before = with_open_cup()
  before.invitations.insert("ivy's", Pending { sender_id: "ivy" })
  for i in 0..count { before.invitations.insert("guest{i}", hals) }

  expect broken_by(
    "hal",
    :host,
    before: before,
    db => db.invitations.put(each("new", "ivy's"), hals),
  ) == if count < 1000 { none } else { "nobody has too many invitations out" }
  expect broken_by("hal", :host, before: before, db => db.invitations.put("guest0", hals)) is none
  expect broken_by("hal", :host, before: before, db => db.invitations.remove("guest0")) is none
}

test "only its owner changes a strategy" {
  rule = "only its owner changes a strategy"
  key = ("ann", each("1", "2"))
  expect broken_by("ann", :player, db => db.strategies.put(key, design("ann", hawk))) is none
  expect broken_by("ann", :player, db => db.strategies.put(key, design("bo", hawk))) == rule
  expect broken_by("bo", :player, db => db.strategies.put(key, design("bo", hawk))) == rule
  expect broken_by("bo", :admin, db => db.strategies.remove(("ann", "1"))) == rule
}

test "only its host or an admin runs a tournament" {
  rule = "only its host or an admin runs a tournament"
  var noisier = open_cup
  noisier.details.game.percent_misheard = 20
  expect broken_by("hal", each(Role.host, :admin), db => db.tournaments.put("cup", noisier)) is none
  expect broken_by("ivy", :admin, db => db.tournaments.put("cup", noisier)) is none
  expect broken_by("ivy", :host, db => db.tournaments.put(each("cup", "new"), noisier)) == rule
  expect broken_by("hal", :player, db => db.tournaments.put(each("cup", "new"), noisier)) == rule
  expect broken_by("ivy", :host, db => db.tournaments.remove("cup")) == rule
  expect broken_by("hal", :host, db => db.tournaments.put("cup", Tournament {
    ..open_cup,
    host_id: "ann",
  })) == rule
}

test "a tournament isn't changed once its closing time has come" {
  rule = "a tournament isn't changed after closing"
  var extended = open_cup
  extended.details.closes_at = deadline + 1h
  expect broken_by("hal", :admin, now: deadline - 1ms, db => db.tournaments.put("cup", extended))
    is none
  expect broken_by("hal", :admin, now: deadline, db => db.tournaments.put("cup", extended)) == rule
  expect broken_by("hal", :admin, now: deadline, db => db.tournaments.remove("cup")) == rule
}

test "only its player changes an entry" {
  rule = "only its player changes an entry"
  before = with_anns_entry()
  anns = ("cup", "ann")
  expect broken_by("ann", :player, before: before, db => db.entries.put(anns, entry("ann", hawk)))
    is none
  expect broken_by("ann", :player, before: before, db => db.entries.put(anns, entry("hal", hawk)))
    == rule
  expect broken_by("hal", :admin, before: before, db => db.entries.put(anns, entry("ann", hawk)))
    == rule
  expect broken_by("hal", :admin, before: before, db => db.entries.remove(anns)) == rule
}

test "entries lock at closing" {
  rule = "entries lock at closing"
  var before = with_anns_entry(), now = deadline
  if each(true, false) {
    before.tournaments.put("cup", Tournament { ..open_cup, closed_at: Moment.epoch() })
    now = deadline - 1m
  }

  anns = ("cup", "ann")
  expect broken_by(
    "ann",
    :player,
    now: now,
    before: before,
    db => db.entries.put(anns, entry("ann", hawk)),
  ) == rule
  expect broken_by("ann", :player, now: now, before: before, db => db.entries.remove(anns)) == rule
  expect broken_by(
    "bo",
    :player,
    now: now,
    before: before,
    db => db.entries.put(("cup", "bo"), entry("bo", hawk)),
  ) == rule
}

test "a full tournament takes no more" {
  var before = with_anns_entry()
  for i in 1..39 {
    before.entries.insert(("cup", "player{i}"), entry("player{i}", dove))
  }

  expect broken_by(
    "bo",
    :player,
    before: before,
    db => db.entries.put(("cup", "bo"), entry("bo", hawk)),
  ) is none

  before.entries.insert(("cup", "cy"), entry("cy", dove))
  expect broken_by(
    "bo",
    :player,
    before: before,
    db => db.entries.put(("cup", "bo"), entry("bo", hawk)),
  ) == "a full tournament takes no more"
  expect broken_by(
    "cy",
    :player,
    before: before,
    db => db.entries.put(("cup", "cy"), entry("cy", hawk)),
  ) is none
}

test "the game isn't changed while anyone is entered" {
  var changed = open_cup
  changed.details.game.payoffs.grabber = 9
  expect broken_by(
    "hal",
    :admin,
    before: with_anns_entry(),
    db => db.tournaments.put("cup", changed),
  ) == "the game isn't changed while anyone is entered"
}

test "the clock closes a tournament, but not early" {
  expect broken_by(
    "",
    :player,
    now: deadline,
    before: with_three_entries(),
    db => close_cup(edit db),
  ) is none
  expect broken_by(
    "",
    :player,
    now: deadline - 1ms,
    before: with_three_entries(),
    db => close_cup(edit db),
  ) == "only its host or an admin runs a tournament"
}

test "a closed tournament isn't reopened, and its results never change" {
  var closed = with_three_entries()
  close_cup(edit closed)
  expect broken_by("hal", :admin, before: closed, db => db.tournaments.put("cup", open_cup))
    == "a tournament isn't changed after closing"
  expect broken_by("hal", :admin, before: closed, db => db.results.remove("cup"))
    == "results never change"
  expect broken_by("hal", :admin, before: closed, db => db.matches.remove(("cup", 0, 1)))
    == "results never change"
}

type Slip =
  | no_results
  | missed_entry
  | late_entrant
  | missed_match
  | met_twice
  | met_itself
  | fewer_mishearings
  | other_pattern
  | other_payoffs
  | wrong_points
  | left_open

fn make_slip(edit db: State, slip: Slip) {
  var results = db.results.get("cup") else panic("it has closed")

  // Dove and Hawk ignore what they hear, so these replays have the same score as the real one.
  match slip {
    :no_results => return db.results.remove("cup")
    :missed_entry => results.records[2].player_id = "di"
    :missed_match => db.matches.remove(("cup", 1, 2))
    :late_entrant => results.records.push(Record { ..results.records[2], player_id: "di" })
    :met_twice =>
      db.matches.put(("cup", 1, 0), db.matches.get(("cup", 0, 1)) else panic("they met"))
    :met_itself => results.records[0].bouts[0] = copy results.records[0].bouts[1]
    :fewer_mishearings => {
      results.pattern.fill(Pair { left: false, right: false })
      meetings =
        round_robin.play_all([dove.rows, hawk.rows, copycat.rows], game.dilemma, results.pattern)
      for high in 0..3 {
        results.records[high].bouts = round_robin.bouts_of(meetings, high)
        for low in 0..high { db.matches.put(("cup", low, high), meetings[high][low]) }
      }
    }
    :other_pattern => db.matches.put(
      ("cup", 0, 1),
      play_match(dove.rows, hawk.rows, game.dilemma, results.pattern.reversed()),
    )
    :other_payoffs => {
      payoffs = game.Payoffs { ..game.dilemma, both_share: 4 }
      db.matches.put(("cup", 0, 1), play_match(dove.rows, hawk.rows, payoffs, results.pattern))
    }
    :wrong_points => results.records[0].bouts[1] = copy results.records[1].bouts[0]
    :left_open => db.tournaments.put("cup", open_cup)
  }

  db.results.put("cup", results)
}

test "closing plays every pairing on the same terms" {
  slip = each(Slip.all)
  broken = broken_by("", :player, now: deadline, before: with_three_entries(), db => {
    close_cup(edit db)
    make_slip(edit db, slip)
  })

  expect broken == "closing plays every pairing on the same terms"
}
