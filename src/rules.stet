// The rules that state.stet holds every change to. Each compares the State before a change with
// the State after it. They don't use access.stet, so that a mistake there isn't repeated here.
import server/private_rows
import server/saved_state { Tx }
import ../share/game { Game, max_entries }
import ../share/mishearing { Pattern }
import ../share/strategy { Strategy }
import ./names
import ./roles { Role }
import ./state { State, Tournament, max_invitations }

// A host names those whom they invite.
pub fn only_own_name(before: State, after: State, tx: Tx) -> Bool {
  tx.role >= Role.host.rank()
    or after.names.all_changes(before.names, (member_id, _, _) => member_id == tx.user_id)
}

// Whoever is given a name, other than a new spelling of their own, is the only one who has it.
pub fn names_differ(before: State, after: State) -> Bool {
  after.names.all_new_values(
    before.names,
    name => names.key_of(name),
    key => { after.names.count_by(it => it.name_key, key) <= 1 },
  )
}

// Someone who had more before there was a limit keeps them, but gets no others.
pub fn invitations_fit(before: State, after: State) -> Bool {
  after.invitations.all_new_values(
    before.invitations,
    pending => pending.sender_id,
    sender_id => after.invitations.count_by(it => it.sender, sender_id) <= max_invitations,
  )
}

pub fn only_own_strategies(before: State, after: State, tx: Tx) -> Bool {
  after.strategies.all_changes(before.strategies, ((player_id, _), _, design) => {
    player_id == tx.user_id and (design is none or design?.owner == player_id)
  })
}

pub fn run_by_host(before: State, after: State, tx: Tx) -> Bool {
  after.tournaments.all_changes(before.tournaments, (_, was, now) => match (was, now) {
    (none, some(added)) => tx.role >= Role.host.rank() and added.host_id == tx.user_id
    (some(removed), none) => is_in_charge(tx, removed.host_id)
    (some(earlier), some(later)) => later.host_id == earlier.host_id
      and (is_in_charge(tx, earlier.host_id) or closes_on_time(tx, earlier, later))
    (none, none) => true
  })
}

pub fn is_in_charge(tx: Tx, host_id: Str) -> Bool {
  tx.role >= Role.admin.rank() or (tx.role >= Role.host.rank() and host_id == tx.user_id)
}

pub fn closing_is_final(before: State, after: State, tx: Tx) -> Bool {
  after.tournaments.all_changes(before.tournaments, (_, was, now) => {
    earlier = was else return true
    earlier.is_open(tx.now) or (now is some(later) and closes_on_time(tx, earlier, later))
  })
}

// Whether all that has happened is that the tournament has closed, at a closing time that has come.
fn closes_on_time(tx: Tx, earlier: Tournament, later: Tournament) -> Bool {
  deadline = earlier.details.closes_at else return false
  earlier.closed_at is none
    and deadline <= tx.now
    and later == Tournament { ..earlier, closed_at: deadline }
}

// An entry also goes when its tournament is called off.
pub fn only_own_entries(before: State, after: State, tx: Tx) -> Bool {
  after.entries.all_changes(before.entries, ((tournament_id, player_id), _, entry) => match entry {
    some(made) => player_id == tx.user_id and made.owner == player_id
    none => player_id == tx.user_id or not after.tournaments.has(tournament_id)
  })
}

pub fn entries_lock(before: State, after: State, tx: Tx) -> Bool {
  after.entries.all_changes(before.entries, ((tournament_id, _), _, _) => {
    before.tournaments.get(tournament_id) is some(tournament) and tournament.is_open(tx.now)
  })
}

pub fn entries_fit(before: State, after: State) -> Bool {
  after.entries.all_changes(before.entries, ((tournament_id, _), was, now) => {
    was is not none or now is none or after.entries.count_under(tournament_id) <= max_entries
  })
}

pub fn game_is_fixed(before: State, after: State) -> Bool {
  after.tournaments.all_changes(before.tournaments, (id, was, now) => {
    (some(earlier), some(later)) = (was, now) else return true
    later.details.game == earlier.details.game or after.entries.count_under(id) == 0
  })
}

pub fn results_are_final(before: State, after: State) -> Bool {
  after.results.all_old_rows(before.results, _ => false)
    and after.matches.all_old_rows(before.matches, _ => false)
}

// Results and matches are saved just when their tournament closes, and then in full.
pub fn closing_is_fair(before: State, after: State) -> Bool {
  after.tournaments.all_changes(before.tournaments, (id, _, now) => {
    now is not some(later) or later.closed_at is none or is_played_out(after, id, later)
  })
    and after.results.all_changes(before.results, (id, _, _) => is_closing(before, after, id))
    and after.matches.all_changes(before.matches, (key, _, _) => is_closing(before, after, key.0))
}

fn is_closing(before: State, after: State, id: Str) -> Bool {
  before.tournaments.get(id)?.closed_at is none and after.tournaments.get(id)?.closed_at is not none
}

pub fn is_played_out(db: State, id: Str, tournament: Tournament) -> Bool {
  results = db.results.get(id) else return false
  game = tournament.details.game
  count = results.records.size
  entered = db.entries.keys_in(:under(id))
  count == entered.size
    and (every i, record in results.records { record.player_id == entered[i].1 })
    and fits(results.pattern, game)
    and db.matches.count_under(id) == count * (count - 1) / 2
    and (every i, record in results.records {
      record.bouts.size == count and record.bouts[i] is none
    })
    and every high in 0..count {
      every low in 0..high {
        db.matches.get((id, low, high)) is some(played)
          and played.payoffs == game.payoffs
          and played.faces(results.pattern)
          and results.records[low].bouts[high]?.points == played.score.left
          and results.records[high].bouts[low]?.points == played.score.right
      }
    }
}

fn fits(pattern: Pattern, game: Game) -> Bool {
  pattern.size == game.rounds
    and pattern.count(it => it.left) + pattern.count(it => it.right) == game.misheard_count()
}

// ## Only for proofs
// These never run, so they can look inside an entry without adding a way to read one.

// A text in a proof has no limit, but one in a table does.
pub spec fn can_be_key(text: Str) -> Bool { text.size <= Size.max_items() }

// What a player has entered in a tournament.
pub spec fn entered_by(db: State, id: Str, player_id: Str) -> Strategy? {
  if not (can_be_key(id) and can_be_key(player_id)) { return none }
  stored = try db.entries.row((id, player_id))
  stored.read(private_rows.read_as(player_id))?.strategy
}

// Whether each record has the name of its player's entry, and in each match both sides made the
// moves that their own entries give.
pub spec fn own_tables_played(db: State, id: Str) -> Bool {
  if not can_be_key(id) { return false }
  results = db.results.row(id) else return false
  every high, record in results.records {
    entered_by(db, id, record.player_id) is some(right)
      and record.strategy_name == right.name
      and every low in 0..high {
        entered_by(db, id, results.records[low].player_id) is some(left)
          and db.matches.row((id, low, high)) is some(played)
          and played.first_leg.follows(left.rows, right.rows)
          and played.second_leg.follows(left.rows, right.rows)
      }
  }
}

pub spec fn closing_plays_own_tables(before: State, after: State) -> Bool {
  every id: Text {
    if before.results.row(id) is none and after.results.row(id) is not none {
      own_tables_played(after, id)
    }
  }
}

// What one record scored in the saved match with another, or none if they have no match.
pub spec fn score_against(db: State, id: Str, one: Int, other: Int) -> Int? {
  if not can_be_key(id) { return none }
  if one < other {
    db.matches.row((id, one, other))?.score.left
  } else if one > other {
    db.matches.row((id, other, one))?.score.right
  } else {
    none
  }
}

// Whether a tournament has results, which credit each record with its score against each other.
pub spec fn is_credited(db: State, id: Str) -> Bool {
  if not can_be_key(id) { return false }
  results = db.results.row(id) else return false
  every one, record in results.records {
    record.bouts.size == results.records.size and every other, bout in record.bouts {
      (bout is none) == (one == other) and bout?.points == score_against(db, id, one, other)
    }
  }
}

// That's true of results from the moment that they're saved, whatever happens afterwards.
pub spec fn results_stay_credited(before: State, after: State) -> Bool {
  every id: Text {
    if is_credited(before, id)
        or (before.results.row(id) is none and after.results.row(id) is not none) {
      is_credited(after, id)
    }
  }
}
