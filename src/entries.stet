// Entering a strategy in a tournament, and taking it out again.
import calls { Seen }
import server/backend { Tx, User }
import server/private_rows { Private }
import ../share/entry_source { is_table_kept }
import ../share/game { Game, max_entries }
import ../share/strategy { Strategy }
import ./access
import ./account
import ./state { Entry, State }
import ./strategies { SavedStrategy }

// The strategy as it was when it was entered. The one with that id may have changed or gone since.
pub data OwnEntry { strategy_id: Text, strategy: Strategy }

// All that anyone else learns about an entry before closing.
pub data Entrant { name: Text, is_me: Bool }

export query mine(user: User, db: State, tournament_id: Text) -> OwnEntry? {
  entry = try access.own_entry(db, user, tournament_id)
  OwnEntry { strategy_id: entry.strategy_id, strategy: entry.strategy }
}

export query entrants(user: User, db: State, tournament_id: Text) -> List<Entrant> {
  db.entries.keys_in(:under(tournament_id)).map(((_, player_id)) => Entrant {
    name: account.name_of(db, player_id),
    is_me: player_id == user.id,
  })
}

// This replaces the player's earlier entry, if they have one. They enter the table that they saw,
// in the game that they saw and in place of the entry that they saw, or else nothing.
export mutation enter(
  user: User,
  edit db: State,
  edit tx: Tx,
  tournament_id: Text,
  game: Seen<Game>,
  chosen: Seen<SavedStrategy>,
  replacing: Seen<OwnEntry?>,
) {
  // Nobody loses an entry that they weren't looking at.
  claim if succeeds and mine(user, old db, tournament_id) returns earlier {
    earlier == replacing.value
  }

  tournament = access.tournament_to_enter(db, tx, tournament_id)
  game.check_unchanged(
    tournament.details.game,
    message: "The host has just changed the game. Have another look before you enter.",
  )

  id = chosen.value.id
  strategy = access.own_strategy(db, user, id)
  chosen.check_unchanged(SavedStrategy { id, strategy })
  replacing.check_unchanged(
    mine(user, db, tournament_id),
    message: "Your entry has changed since you saw it. Have another look before you enter.",
  )

  key = (copy tournament_id, copy tx.user_id)
  if not db.entries.has(key) and db.entries.count_under(tournament_id) >= max_entries {
    fail calls.invalid("This tournament is full. It takes {max_entries} entries.")
  }

  db.entries.put(key, Private(tx.user_id, Entry { strategy_id: id, strategy }))
}

// `only_if_kept` is for a player who hasn't been warned that the entry's table would be lost.
export mutation withdraw(
  user: User,
  edit db: State,
  edit tx: Tx,
  tournament_id: Text,
  seen: Seen<OwnEntry>,
  only_if_kept: Bool = false,
) {
  claim if succeeds and mine(user, old db, tournament_id) returns earlier { earlier == seen.value }
  claim if succeeds and only_if_kept {
    strategies.one(user, db, seen.value.strategy_id) returns kept
      and kept.strategy.rows == seen.value.strategy.rows
  }

  _ = access.tournament_to_enter(db, tx, tournament_id)
  entry = mine(user, db, tournament_id)
    else fail calls.not_found("You have no entry in this tournament. It may have been withdrawn.")
  seen.check_unchanged(entry)
  if only_if_kept and not is_table_kept(entry.strategy, source_of(db, user, entry)) {
    fail calls.invalid(
      "Your workshop no longer has this table. Have another look before you withdraw."
    )
  }

  db.entries.remove((tournament_id, tx.user_id))
}

// The strategy that was entered, as it's now saved in the workshop.
fn source_of(db: State, user: User, entry: OwnEntry) -> Strategy? {
  access.own_strategy(db, user, entry.strategy_id) catch _ { return none }
}
