// States that are built by hand, and a way to try `State.rules` on any edit of one.
import server/private_rows { Private }
import server/saved_state
import ../../share/classics { copycat, dove, hawk }
import ../../share/game
import ../../share/strategy { Strategy }
import ../closing
import ../roles { Role }
import ../state { Design, Details, Entry, State, Tournament }

pub const deadline = Moment.epoch() + 1h

pub const open_cup = Tournament {
  host_id: "hal",
  details: Details { title: "Cup", game: game.usual, closes_at: deadline },
}

pub fn design(owner: Str, strategy: Strategy) -> Private<Design> {
  Private(owner, Design { strategy, saved_at: Moment.epoch() })
}

pub fn entry(owner: Str, strategy: Strategy) -> Private<Entry> {
  Private(owner, Entry { strategy_id: "1", strategy })
}

// Ann has a strategy, and Hal hosts "cup".
pub fn with_open_cup() -> State {
  var db = State {}
  db.strategies.insert(("ann", "1"), design("ann", dove))
  db.tournaments.insert("cup", open_cup)
  db
}

pub fn with_anns_entry() -> State {
  var db = with_open_cup()
  db.entries.insert(("cup", "ann"), entry("ann", dove))
  db
}

pub fn with_three_entries() -> State {
  var db = with_anns_entry()
  db.entries.insert(("cup", "bo"), entry("bo", hawk))
  db.entries.insert(("cup", "cy"), entry("cy", copycat))
  db
}

pub fn close_cup(edit db: State) {
  var tx = saved_state.fake_tx("", deadline)
  closing.close_on_time(edit db, edit tx, "cup")
}

// Returns the name of the rule that this edit breaks, if there is one.
pub fn broken_by(
  user_id: Str,
  role: Role,
  now: Moment = Moment.epoch(),
  before: State = with_open_cup(),
  make_edit: fn(edit State),
) -> Text? {
  var after = copy before, tx = saved_state.fake_tx(user_id, now, role.rank())
  make_edit(edit after)
  saved_state.run_rules(before, after, edit tx)
  tx.broken_rule.map(rule => "{rule.text()}")
}
