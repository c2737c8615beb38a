// Who may do what. Queries and mutations get their rows from these functions, and don't test the
// user themselves.
import server/backend { User }
import server/private_rows { Private }
import ./state { Design, State }

// Returns none if the row is someone else's. No role makes a difference.
pub fn own<T>(user: User, stored: Private<T>) -> read T? {
  from stored

  claim if result is not none { stored.owner == user.id }

  stored.read(private_rows.read_as(user.id))
}

// The user's strategies and their ids, oldest first.
pub fn own_strategies(db: State, user: User) -> List<(Text, Design)> {
  db.strategies.all()
    .under(user.id)
    .to_list()
    .filter_map(((key, stored)) => { own(user, stored).map(design => (copy key.1, copy design)) })
}
