// Closing a tournament plays all of its matches, and saves their replays. This is the only time
// that anyone's entry is read for someone else, and no table is copied into what's saved.
import sha256
import server/backend { Tx }
import server/private_rows
import ../share/matches { play_match }
import ../share/mishearing
import ../share/strategy { Strategy }
import ./round_robin { Meetings }
import ./rules
import ./state { Record, Results, State, Tournament }

// The most that a leg can have. capacity.tests saves a closing in which every leg has this much.
pub const most_rounds = 200
pub const most_misheard = 200

// The caller decides whether it's time.
pub fn close(edit db: State, id: Str, tournament: Tournament, closed_at: Moment, seed: u64) {
  require db.matches.count_under(id) == 0
  claim if rules.is_played_out(db, id, tournament) returns is_fair { is_fair }
  claim rules.own_tables_played(db, id)
  claim rules.is_credited(db, id)

  // It can read every entry, so it mustn't write anywhere else, such as in its host's workshop.
  claim identical(db, State {
    ..old db,
    tournaments: db.tournaments,
    results: db.results,
    matches: db.matches,
  })

  claim every other: Text {
    if other == id {
      db.tournaments.row(other) == Tournament { ..tournament, closed_at }
    } else {
      identical(db.tournaments.row(other), (old db).tournaments.row(other))
        and identical(db.results.row(other), (old db).results.row(other))
    }
  }

  // The pattern owes nothing to the entries. Whoever chose the seed couldn't read them.
  claim db.results.row(id)?.pattern == mishearing.draw(tournament.details.game, seed)

  // A saved match is all and only what its two entries play, and a record's figures come from its
  // matches alone. So nothing else of a table is kept.
  claim db.results.row(id) is some(saved) and every high in 0..saved.records.size {
    every low in 0..high {
      db.matches.row((id, low, high)) is some(played)
        and rules.entered_by(db, id, saved.records[low].player_id) is some(left)
        and rules.entered_by(db, id, saved.records[high].player_id) is some(right)
        and played
          == play_match(left.rows, right.rows, tournament.details.game.payoffs, saved.pattern)
        and saved.records[low].bouts[high] == round_robin.bout(played, :left)
        and saved.records[high].bouts[low] == round_robin.bout(played, :right)
    }
  }

  claim db.results.row(id) is some(saved) and every high in 0..saved.records.size {
    every low in 0..high {
      db.matches.row((id, low, high)) is some(played)
        and played.first_leg.is_within(most_rounds, most_misheard)
        and played.second_leg.is_within(most_rounds, most_misheard)
    }
  }

  entries = locked_entries(db, id)
  game = tournament.details.game
  pattern = mishearing.draw(game, seed)
  meetings =
    round_robin.play_all(entries.map(((_, strategy)) => strategy.rows), game.payoffs, pattern)
  prove pattern.count(it => it.left) + pattern.count(it => it.right) <= most_misheard

  // Stating this once keeps the proofs of the claims above short.
  prove every high, row in meetings {
    every low, played in row {
      played.payoffs == game.payoffs
        and played.faces(pattern)
        and played.first_leg.follows(entries[low].1.rows, entries[high].1.rows)
        and played.second_leg.follows(entries[low].1.rows, entries[high].1.rows)
        and played.first_leg.is_within(most_rounds, most_misheard)
        and played.second_leg.is_within(most_rounds, most_misheard)
    }
  }

  records = List.filled_by(entries.size, i => Record {
    player_id: entries[i].0,
    strategy_name: entries[i].1.name,
    bouts: round_robin.bouts_of(meetings, i),
  })

  // Without this, proving `is_played_out` takes a long search.
  prove every high, row in meetings {
    every low, played in row {
      records[low].bouts[high]?.points == played.score.left
        and records[high].bouts[low]?.points == played.score.right
    }
  }

  save_matches(edit db, id, meetings)
  db.results.insert(id, Results { pattern, records })
  db.tournaments.put(id, Tournament { ..tournament, closed_at })
}

// Each entry's player and strategy, in the order of the players' ids.
fn locked_entries(db: State, id: Str) -> List<(Text, Strategy)> {
  spec keys = db.entries.keys_in(:under(id))
  claim result.size == keys.size
  claim every i, (player_id, strategy) in result {
    player_id == keys[i].1 and identical(rules.entered_by(db, id, player_id), some(strategy))
  }

  var entries = List<(Text, Strategy)>()
  for (_, player_id) in db.entries.keys_in(:under(id)) {
    stored = db.entries.get((id, player_id)) else panic("its key has just been listed")
    entry = stored.read(private_rows.read_as(player_id)) else panic("an entry is its player's")
    entries.push((copy player_id, copy entry.strategy))
  }

  entries
}

// A job calls this when a tournament's closing time has come, or at the next start if the server
// was down then.
pub fn close_on_time(edit db: State, edit tx: Tx, id: Str) {
  tournament = db.tournaments.get(id) else return
  deadline = tournament.details.closes_at else return
  if tournament.closed_at is none and deadline <= tx.now {
    close(edit db, id, tournament, deadline, unguessable_seed(edit tx))
  }
}

// A transaction can't ask for a random number, but part of a new id can't be guessed. So nobody can
// build for the pattern, which doesn't exist until the entries are locked.
pub fn unguessable_seed(edit tx: Tx) -> u64 { sha256.sha256(tx.new_id()).load_le64(0) }

fn save_matches(edit db: State, id: Str, meetings: Meetings) {
  require db.matches.count_under(id) == 0 and every high, row in meetings { row.size == high }
  claim db.matches.count_in(:under(id)) == meetings.size * (meetings.size - 1) / 2
  claim every high, row in meetings {
    every low, played in row { identical(db.matches.row((id, low, high)), some(played)) }
  }

  for high, row in meetings {
    invariant 2 * db.matches.count_in(:under(id)) == high * (high - 1)

    for low, played in row {
      invariant 2 * db.matches.count_in(:under(id)) == high * (high - 1) + 2 * low

      db.matches.insert((id, low, high), played)
    }
  }
}
