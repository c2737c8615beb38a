// These tests break each rule in `State.rules` on purpose. The mutations never do, so nothing else
// would notice if a rule were weakened or removed. The same works for a rule that you add.

// Returns whether the rules let `user_id` make this edit, starting from a State in which Ann has
// one strategy.
fn is_allowed(user_id: Str, role: Int = 0, make_edit: fn(edit State)) -> Bool {
  var before = State {}
  before.strategies.insert(("ann", "1"), Private("ann", named("Dove")))
  var after = copy before, tx = saved_state.fake_tx(user_id, Moment.epoch(), role)
  make_edit(edit after)
  saved_state.run_rules(before, after, edit tx)
  tx.broken_rule is none  // It's an Error, whose text() is the rule's message, or else its name.
}

test "only a host can set someone else's name" {
  expect is_allowed("ann", current => current.names.put("ann", "Ann"))
  expect not is_allowed("bo", current => current.names.put("ann", "Ann"))
  expect is_allowed("bo", Role.host.rank(), current => current.names.put("ann", "Ann"))
}

fn named(name: strategy.StrategyName) -> Design {
  rows = [strategy.Row { move: :share, after_share: 0, after_grab: 0 }]
  Design { strategy: Strategy { name, rows }, saved_at: Moment.epoch() }
}

test "only its owner changes a strategy" {
  key = ("ann", each("1", "2"))
  expect is_allowed("ann", db => db.strategies.put(key, Private("ann", named("Hawk"))))
  expect not is_allowed("ann", db => db.strategies.put(key, Private("bo", named("Hawk"))))
  expect not is_allowed("bo", db => db.strategies.put(key, Private("bo", named("Hawk"))))
  expect not is_allowed("bo", Role.admin.rank(), db => db.strategies.remove(("ann", "1")))
}
