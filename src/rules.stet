// The rules that state.stet holds every change to. Each compares the State before a change with
// the State after it. They don't use access.stet, so that a mistake there isn't repeated here.
import server/saved_state { Tx }
import ./roles { Role }
import ./state { State, Tournament }

pub fn only_own_strategies(before: State, after: State, tx: Tx) -> Bool {
  after.strategies.all_changes(before.strategies, ((player_id, _), _, design) => {
    player_id == tx.user_id and (design is none or design?.owner == player_id)
  })
}

pub fn run_by_host(before: State, after: State, tx: Tx) -> Bool {
  after.tournaments.all_changes(before.tournaments, (_, was, now) => match (was, now) {
    (none, some(added)) => tx.role >= Role.host.rank() and added.host_id == tx.user_id
    (some(removed), none) => is_in_charge(tx, removed)
    (some(earlier), some(later)) => later.host_id == earlier.host_id and is_in_charge(tx, earlier)
    (none, none) => true
  })
}

fn is_in_charge(tx: Tx, tournament: Tournament) -> Bool {
  tx.role >= Role.admin.rank() or (tx.role >= Role.host.rank() and tournament.host_id == tx.user_id)
}

pub fn closing_is_final(before: State, after: State, tx: Tx) -> Bool {
  after.tournaments.all_old_rows(before.tournaments, earlier => earlier.is_open(tx.now))
}

// An entry also goes when its tournament is called off.
pub fn only_own_entries(before: State, after: State, tx: Tx) -> Bool {
  after.entries.all_changes(before.entries, ((tournament_id, player_id), _, entry) => match entry {
    some(made) => player_id == tx.user_id and made.owner == player_id
    none => player_id == tx.user_id or not after.tournaments.has(tournament_id)
  })
}

pub fn entries_lock(before: State, after: State, tx: Tx) -> Bool {
  after.entries.all_changes(before.entries, ((tournament_id, _), _, _) => {
    before.tournaments.get(tournament_id) is some(tournament) and tournament.is_open(tx.now)
  })
}

pub fn game_is_fixed(before: State, after: State) -> Bool {
  after.tournaments.all_changes(before.tournaments, (id, was, now) => {
    (some(earlier), some(later)) = (was, now) else return true
    later.details.game == earlier.details.game or after.entries.count_under(id) == 0
  })
}
