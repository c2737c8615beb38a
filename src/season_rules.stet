// The rules about seasons that state.stet holds every change to. As in rules.stet, they don't use
// access.stet.
import server/saved_state { Tx }
import ../share/season { max_tournaments }
import ./roles { Role }
import ./rules { is_in_charge }
import ./season_table
import ./state { Fixture, State }

pub fn run_by_host(before: State, after: State, tx: Tx) -> Bool {
  after.seasons.all_changes(before.seasons, (_, was, now) => match was {
    none => tx.role >= Role.host.rank() and now?.host_id == tx.user_id
    some(earlier) =>
      is_in_charge(tx, earlier.host_id) and (now is none or now?.host_id == earlier.host_id)
  })
}

// A fixture also goes when its tournament is called off, or its season is deleted.
pub fn placed_by_hosts(before: State, after: State, tx: Tx) -> Bool {
  after.fixtures.all_changes(before.fixtures, (id, was, now) => {
    tournament = after.tournaments.get(id) else return now is none
    if now is none and was is some(left) and not after.seasons.has(left.season_id) { return true }
    is_in_charge(tx, tournament.host_id) and runs(tx, before, was) and runs(tx, after, now)
  })
}

fn runs(tx: Tx, db: State, fixture: Fixture?) -> Bool {
  season_id = fixture?.season_id else return true
  db.seasons.get(season_id) is some(season) and is_in_charge(tx, season.host_id)
}

pub fn fixtures_lock(before: State, after: State, tx: Tx) -> Bool {
  after.fixtures.all_changes(before.fixtures, (id, _, _) => not has_closed(before, tx, id))
    and after.seasons.all_changes(before.seasons, (season_id, was, now) => {
      was is none
        or now?.terms.counted == was?.terms.counted
        or held_by(before, season_id).all(id => not has_closed(before, tx, id))
    })
}

fn has_closed(db: State, tx: Tx, id: Str) -> Bool {
  db.tournaments.get(id) is some(tournament) and not tournament.is_open(tx.now)
}

fn held_by(db: State, season_id: Str) -> List<Text> {
  db.fixtures.all_with_key(it => it.season, season_id).keys()
}

pub fn fixtures_fit(before: State, after: State) -> Bool {
  after.fixtures.all_new_values(
    before.fixtures,
    fixture => fixture.season_id,
    season_id => after.fixtures.count_by(it => it.season, season_id) <= max_tournaments,
  )
}

pub fn fixtures_are_real(before: State, after: State) -> Bool {
  after.fixtures.all_changes(before.fixtures, (id, _, now) => {
    now is not some(made) or (after.tournaments.has(id) and after.seasons.has(made.season_id))
  })
    and after.tournaments.all_changes(before.tournaments, (id, _, now) => {
      now is not none or not after.fixtures.has(id)
    })
    and after.seasons.all_changes(before.seasons, (id, _, now) => {
      now is not none or held_by(after, id).is_empty()
    })
}

// Nor can it lose a tournament, since they've all closed.
pub fn finishing_is_final(before: State, after: State) -> Bool {
  after.seasons.all_old_rows(before.seasons, season => season.ending is none)
    and after.fixtures.all_new_values(
      before.fixtures,
      fixture => fixture.season_id,
      season_id => after.seasons.get(season_id)?.ending is none,
    )
}

pub fn finishing_waits(before: State, after: State) -> Bool {
  after.seasons.all_changes(before.seasons, (season_id, _, now) => {
    if now?.ending is none { return true }
    held = held_by(after, season_id)
    not held.is_empty() and held.all(id => after.results.has(id))
  })
}

// ## Only for proofs

// The table that's saved is the one that the season's standings give as it's finished.
pub spec fn finishing_adds_up(before: State, after: State) -> Bool {
  every id: Text {
    if before.seasons.row(id)?.ending is none
        and after.seasons.row(id) is some(season)
        and season.ending is some(ending) {
      season_table.is_tally(after, id, season.terms.counted, ending.tally)
    }
  }
}

// What's shown for a player is the name of their own entry in one of that season's tournaments, and
// never in one that's still to be played. Closing is proved to leave `own_tables_played` true.
pub proof fn strategy_is_own_entry(db: State, id: Text, ids: List<Text>, player_id: Text) {
  require season_table.are_played(db, id, ids)
  require every tournament_id in ids { rules.own_tables_played(db, tournament_id) }
  claim if season_table.last_played(db, ids, player_id) is some(name) {
    any tournament_id in ids {
      db.fixtures.row(tournament_id)?.season_id == id
        and db.results.row(tournament_id) is not none
        and rules.entered_by(db, tournament_id, player_id)?.name == name
    }
  }
}

// A finished season's strategies come from just these rows. The rules above say the same of a
// change's edits, and this says it of the whole State.
pub spec fn history_is_kept(before: State, after: State) -> Bool {
  (every id: Text {
    before.seasons.row(id)?.ending is none
      or identical(after.seasons.row(id), before.seasons.row(id))
  })
    and every id: Text {
      before.results.row(id) is none or identical(after.results.row(id), before.results.row(id))
    }
}

// So no change alters a strategy that a finished season names. Its tournaments all had results when
// it finished.
pub proof fn strategies_are_final(before: State, after: State, id: Text, player_id: Text) {
  require history_is_kept(before, after)
  claim if before.seasons.row(id)?.ending is some(ending)
      and every it in ending.tally.tournament_ids { before.results.row(it) is not none } {
    ids = ending.tally.tournament_ids
    after.seasons.row(id)?.ending == ending
      and (every it in ids { after.results.row(it) is not none })
      and season_table.last_played(after, ids, player_id)
        == season_table.last_played(before, ids, player_id)
  }
}
