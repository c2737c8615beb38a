// Who may do what. Queries and mutations get their rows from these functions, and don't test the
// user themselves.
import calls
import server/backend { Tx, User }
import server/private_rows { Private }
import ../share/strategy { Strategy }
import ./roles { Role }
import ./state { Design, Entry, Season, State, Tournament }

// Returns none if the row is someone else's. No role makes a difference.
pub fn own<T>(user: User, stored: Private<T>) -> read T? {
  from stored

  claim if result is not none { stored.owner == user.id }

  stored.read(private_rows.read_as(user.id))
}

// The user's strategies and their ids, oldest first.
pub fn own_strategies(db: State, user: User) -> List<(Text, Design)> {
  db.strategies.keys_in(:under(user.id))
    .map(((_, id)) => (copy id, db.strategies.get((user.id, id))))
    .filter_map(((id, stored)) => own(user, try stored).map(design => (copy id, copy design)))
}

pub fn own_strategy(db: State, user: User, id: Str) -> Strategy {
  if db.strategies.get((user.id, id)) is some(stored) and own(user, stored) is some(design) {
    return copy design.strategy
  }

  fail calls.not_found("That strategy isn't in your workshop. It may have been deleted.")
}

pub fn own_entry(db: State, user: User, tournament_id: Str) -> Entry? {
  stored = try db.entries.get((tournament_id, user.id))
  own(user, stored)
}

// Every player may see every tournament.
pub fn tournament(db: State, id: Str) -> Tournament {
  db.tournaments.get(id)
    else fail calls.not_found("There's no such tournament. It may have been called off.")
}

// A tournament in which the caller is about to make, replace or withdraw their entry.
pub fn tournament_to_enter(db: State, tx: Tx, id: Str) -> Tournament {
  saved = tournament(db, id)
  if not saved.is_open(tx.now) {
    fail calls.invalid("This tournament has closed, so its entries are locked.")
  }

  saved
}

// A host who has been made a player again no longer runs their tournaments or seasons.
pub fn may_run(user_id: Str, role: Int, host_id: Str) -> Bool {
  role >= Role.admin.rank() or (role >= Role.host.rank() and host_id == user_id)
}

// A tournament that the caller is about to change, close or call off.
pub fn tournament_to_run(db: State, tx: Tx, id: Str) -> Tournament {
  saved = tournament(db, id)
  if not may_run(tx.user_id, tx.role, saved.host_id) {
    fail calls.forbidden("Only this tournament's host or an admin can do that.")
  }

  if not saved.is_open(tx.now) { fail calls.invalid("This tournament has already closed.") }
  saved
}

// Every player may see every season.
pub fn season(db: State, id: Str) -> Season {
  db.seasons.get(id) else fail calls.not_found("There's no such season. It may have been deleted.")
}

// A season that the caller is about to change.
pub fn season_to_run(db: State, tx: Tx, id: Str) -> Season {
  saved = season(db, id)
  if not may_run(tx.user_id, tx.role, saved.host_id) {
    fail calls.forbidden("Only the season's host or an admin can do that.")
  }

  if saved.ending is not none { fail calls.invalid("That season has already finished.") }
  saved
}

// A tournament that the caller is about to put in a season or take out of one. Returns the id of
// the season that it's in now, which they have to run too.
pub fn tournament_to_move(db: State, tx: Tx, id: Str) -> Text? {
  _ = tournament_to_run(db, tx, id)
  season_id = try db.fixtures.get(id)?.season_id
  _ = season_to_run(db, tx, season_id)
  season_id
}
