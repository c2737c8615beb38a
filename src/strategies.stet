// Each player's own strategies, which nobody else can see.
import calls { Edit, Seen }
import server/backend { Tx, User }
import server/private_rows { Private }
import ../share/strategy { Strategy }
import ./access
import ./state { Design, State }

pub data SavedStrategy { key id: Text, strategy: Strategy }

const max_strategies = 50

// The one that was saved last is first.
export query mine(user: User, db: State) -> List<SavedStrategy> {
  access.own_strategies(db, user)
    .sorted_by(((_, design)) => design.saved_at)
    .reversed()
    .map(((id, design)) => SavedStrategy { id, strategy: design.strategy })
}

export query one(user: User, db: State, id: Text) -> SavedStrategy {
  SavedStrategy { id, strategy: access.own_strategy(db, user, id) }
}

// Returns the new strategy's id.
export mutation add(user: User, edit db: State, edit tx: Tx, strategy: Strategy) -> Text {
  if db.strategies.count_under(user.id) >= max_strategies {
    fail calls.invalid("You have {max_strategies} strategies. Delete one to make room.")
  }

  id = tx.new_id()
  save(edit db, tx, id, strategy)
  id
}

export mutation update(
  user: User,
  edit db: State,
  edit tx: Tx,
  id: Text,
  change: Edit<Strategy>,
) -> Strategy {
  strategy = change.over(access.own_strategy(db, user, id))
  save(edit db, tx, id, strategy)
  strategy
}

export mutation delete(user: User, edit db: State, edit tx: Tx, seen: Seen<SavedStrategy>) {
  id = seen.value.id
  seen.check_unchanged(one(user, db, id))
  db.strategies.remove((tx.user_id, id))
}

fn save(edit db: State, tx: Tx, id: Str, strategy: Strategy) {
  db.strategies.put((tx.user_id, id), Private(tx.user_id, Design { strategy, saved_at: tx.now }))
}
