// These tests break each rule on purpose. The mutations never do, so nothing else would notice if a
// rule were weakened or removed.
import server/private_rows { Private }
import ../share/classics { dove, hawk }
import ../share/game
import ../share/strategy { Strategy }
import ./state { Design, Details, Entry }

const deadline = Moment.epoch() + 1h

const cup = Tournament {
  host_id: "hal",
  details: Details { title: "Cup", game: game.usual, closes_at: deadline },
}

// Ann has a strategy, and Hal hosts "cup".
fn club() -> State {
  var db = State {}
  db.strategies.insert(("ann", "1"), design("ann", dove))
  db.tournaments.insert("cup", cup)
  db
}

fn design(owner: Str, strategy: Strategy) -> Private<Design> {
  Private(owner, Design { strategy, saved_at: Moment.epoch() })
}

fn entry(owner: Str, strategy: Strategy) -> Private<Entry> {
  Private(owner, Entry { strategy_id: "1", strategy })
}

fn with_anns_entry() -> State {
  var db = club()
  db.entries.insert(("cup", "ann"), entry("ann", dove))
  db
}

// Returns the name of the rule that this edit breaks, if there is one.
fn broken_by(
  user_id: Str,
  role: Role,
  now: Moment = Moment.epoch(),
  before: State = club(),
  make_edit: fn(edit State),
) -> Text? {
  var after = copy before, tx = saved_state.fake_tx(user_id, now, role.rank())
  make_edit(edit after)
  saved_state.run_rules(before, after, edit tx)
  tx.broken_rule.map(rule => "{rule.text()}")
}

test "only a host can set someone else's name" {
  expect broken_by("ann", :player, db => db.names.put("ann", "Ann")) is none
  expect broken_by("bo", :player, db => db.names.put("ann", "Ann")) is not none
  expect broken_by("bo", :host, db => db.names.put("ann", "Ann")) is none
}

test "only its owner changes a strategy" {
  rule = "only its owner changes a strategy"
  key = ("ann", each("1", "2"))
  expect broken_by("ann", :player, db => db.strategies.put(key, design("ann", hawk))) is none
  expect broken_by("ann", :player, db => db.strategies.put(key, design("bo", hawk))) == rule
  expect broken_by("bo", :player, db => db.strategies.put(key, design("bo", hawk))) == rule
  expect broken_by("bo", :admin, db => db.strategies.remove(("ann", "1"))) == rule
}

test "only its host or an admin runs a tournament" {
  rule = "only its host or an admin runs a tournament"
  var noisier = cup
  noisier.details.game.percent_misheard = 20
  expect broken_by("hal", each(Role.host, :admin), db => db.tournaments.put("cup", noisier)) is none
  expect broken_by("ivy", :admin, db => db.tournaments.put("cup", noisier)) is none
  expect broken_by("ivy", :host, db => db.tournaments.put(each("cup", "new"), noisier)) == rule
  expect broken_by("hal", :player, db => db.tournaments.put(each("cup", "new"), noisier)) == rule
  expect broken_by("ivy", :host, db => db.tournaments.remove("cup")) == rule
  expect broken_by("hal", :host, db => db.tournaments.put("cup", Tournament {
    ..cup,
    host_id: "ann",
  })) == rule
}

test "a tournament isn't changed once its closing time has come" {
  rule = "a tournament isn't changed after closing"
  var extended = cup
  extended.details.closes_at = deadline + 1h
  expect broken_by("hal", :admin, now: deadline - 1ms, db => db.tournaments.put("cup", extended))
    is none
  expect broken_by("hal", :admin, now: deadline, db => db.tournaments.put("cup", extended)) == rule
  expect broken_by("hal", :admin, now: deadline, db => db.tournaments.remove("cup")) == rule
}

test "only its player changes an entry" {
  rule = "only its player changes an entry"
  before = with_anns_entry()
  anns = ("cup", "ann")
  expect broken_by("ann", :player, before: before, db => db.entries.put(anns, entry("ann", hawk)))
    is none
  expect broken_by("ann", :player, before: before, db => db.entries.put(anns, entry("hal", hawk)))
    == rule
  expect broken_by("hal", :admin, before: before, db => db.entries.put(anns, entry("ann", hawk)))
    == rule
  expect broken_by("hal", :admin, before: before, db => db.entries.remove(anns)) == rule
}

test "entries lock at closing" {
  rule = "entries lock at closing"
  var before = with_anns_entry(), now = deadline
  if each(true, false) {
    before.tournaments.put("cup", Tournament { ..cup, closed_at: Moment.epoch() })
    now = deadline - 1m
  }

  anns = ("cup", "ann")
  expect broken_by(
    "ann",
    :player,
    now: now,
    before: before,
    db => db.entries.put(anns, entry("ann", hawk)),
  ) == rule
  expect broken_by("ann", :player, now: now, before: before, db => db.entries.remove(anns)) == rule
  expect broken_by(
    "bo",
    :player,
    now: now,
    before: before,
    db => db.entries.put(("cup", "bo"), entry("bo", hawk)),
  ) == rule
}

test "the game isn't changed while anyone is entered" {
  var changed = cup
  changed.details.game.payoffs.grabber = 9
  expect broken_by(
    "hal",
    :admin,
    before: with_anns_entry(),
    db => db.tournaments.put("cup", changed),
  ) == "the game isn't changed while anyone is entered"
}
