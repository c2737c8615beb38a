// What a host does to a season.
import calls { Edit, Seen }
import server/backend { Staff, Tx }
import ../share/season { max_tournaments }
import ./access
import ./season_table
import ./seasons { SeasonListing }
import ./state { Ending, Fixture, Fixtures, Season, State, Terms }

// Returns the new season's id.
export mutation start(_: Staff, edit db: State, edit tx: Tx, terms: Terms) -> Text {
  id = tx.new_id()
  db.seasons.insert(id, Season { host_id: tx.user_id, terms })
  id
}

export mutation update(
  _: Staff,
  edit db: State,
  edit tx: Tx,
  id: Text,
  change: Edit<Terms>,
) -> Terms {
  saved = access.season_to_run(db, tx, id)
  terms = change.over(saved.terms)
  if terms.counted != saved.terms.counted and seasons.is_fixed(db, id, tx.now) {
    fail calls.invalid(
      "One of its tournaments has closed, so the number that count can't change now."
    )
  }

  db.seasons.put(id, Season { ..saved, terms })
  terms
}

export mutation delete(_: Staff, edit db: State, edit tx: Tx, seen: Seen<SeasonListing>) {
  id = seen.value.id
  saved = access.season_to_run(db, tx, id)
  if seasons.is_fixed(db, id, tx.now) {
    fail calls.invalid("One of its tournaments has closed, so this season can't be deleted.")
  }

  seen.check_unchanged(seasons.listing(db, id, saved))
  take_all_out(edit db.fixtures, id)
  db.seasons.remove(id)
}

fn take_all_out(edit fixtures: Fixtures, id: Str) {
  claim every other: Text {
    was = (old fixtures).row(other)
    identical(fixtures.row(other), if was?.season_id == id { none } else { was })
  }

  held = fixtures.all_with_key(it => it.season, id).keys()
  for done, tournament_id in held {
    invariant every other: Text {
      identical(
        fixtures.row(other),
        if held[..done].has(other) { none } else { (old fixtures).row(other) },
      )
    }

    fixtures.remove(tournament_id)
  }
}

export mutation finish(_: Staff, edit db: State, edit tx: Tx, seen: Seen<SeasonListing>) {
  id = seen.value.id
  saved = access.season_to_run(db, tx, id)
  held = seasons.tournament_ids(db, id)
  if held.is_empty() {
    fail calls.invalid("The season can't finish yet, since it has no tournaments.")
  }

  if held.first_where(it => not db.results.has(it)) is some(tournament_id) {
    tournament = seasons.held(db, tournament_id)
    why = if tournament.is_open(tx.now) { "is still open" } else { "is waiting for its results" }
    fail calls.invalid("The season can't finish yet, since {tournament.details.title} {why}.")
  }

  seen.check_unchanged(seasons.listing(db, id, saved))
  tally = season_table.add_up(db, id, saved.terms.counted)
  db.seasons.put(id, Season { ..saved, ending: Ending { at: tx.now, tally } })
}

// This moves the tournament if it's in another season. `leaving` is that season's id.
export mutation put_in(
  _: Staff,
  edit db: State,
  edit tx: Tx,
  id: Text,
  tournament_id: Text,
  leaving: Seen<Text?>,
) {
  leaving.check_unchanged(
    access.tournament_to_move(db, tx, tournament_id),
    message: "That tournament's season has changed since you saw it. Have another look.",
  )

  db.fixtures.remove(tournament_id)
  add_fixture(edit db, tx, id, tournament_id)
}

// It takes an open tournament that the user runs, and that's in no season.
pub fn add_fixture(edit db: State, tx: Tx, id: Str, tournament_id: Str) {
  _ = access.season_to_run(db, tx, id)
  db.fixtures.insert(tournament_id, Fixture { season_id: id })
  if db.fixtures.count_by(it => it.season, id) > max_tournaments {
    fail calls.invalid("That season is full. It holds {max_tournaments} tournaments.")
  }
}

export mutation take_out(_: Staff, edit db: State, edit tx: Tx, id: Text, tournament_id: Text) {
  if access.tournament_to_move(db, tx, tournament_id) != id {
    fail calls.invalid("That tournament isn't in this season. It may have been moved.")
  }

  db.fixtures.remove(tournament_id)
}
