// Each player's own strategies, which nobody else can see.
import calls
import server/backend { Tx, User }
import server/private_rows { Private }
import ../share/strategy { Strategy }
import ./access
import ./state { Design, State }

pub data SavedStrategy { key id: Text, strategy: Strategy }

const max_strategies = 50

export query mine(user: User, db: State) -> List<SavedStrategy> {
  access.own_strategies(db, user)
    .map(((id, design)) => SavedStrategy { id, strategy: design.strategy })
}

// Returns the new strategy's id.
export mutation add(user: User, edit db: State, edit tx: Tx, strategy: Strategy) -> Text {
  if db.strategies.count_under(user.id) >= max_strategies {
    fail calls.invalid("You have {max_strategies} strategies. Delete one to make room.")
  }

  id = tx.new_id()
  db.strategies.insert((tx.user_id, id), Private(tx.user_id, Design { strategy, saved_at: tx.now }))
  id
}
