// What a host does to a tournament.
import calls { Edit, Seen }
import server/backend { Staff, Tx }
import ../share/game { is_enough_to_play }
import ./access
import ./closing
import ./season_hosting
import ./state { Details, State, Tournament }
import ./tournaments { Listing }

// Returns the new tournament's id.
export mutation start(
  _: Staff,
  edit db: State,
  edit tx: Tx,
  details: Details,
  season_id: Text? = none,
) -> Text {
  check_closing_time(details, tx.now)
  id = tx.new_id()
  db.tournaments.insert(id, Tournament { host_id: tx.user_id, details })
  if season_id is some(chosen) { season_hosting.add_fixture(edit db, tx, chosen, id) }
  id
}

export mutation update(
  _: Staff,
  edit db: State,
  edit tx: Tx,
  id: Text,
  change: Edit<Details>,
) -> Details {
  saved = access.tournament_to_run(db, tx, id)
  details = change.over(saved.details)
  check_closing_time(details, tx.now)
  if details.game != saved.details.game and db.entries.count_under(id) > 0 {
    fail calls.invalid(
      "Someone has entered, so the payoffs, rounds and mishearing can't change now."
    )
  }

  db.tournaments.put(id, Tournament { ..saved, details })
  details
}

// Closes it now, ahead of any closing time.
export mutation close(_: Staff, edit db: State, edit tx: Tx, seen: Seen<Listing>) {
  id = seen.value.id
  saved = access.tournament_to_run(db, tx, id)
  seen.check_unchanged(tournaments.listing(db, id, saved))
  if not is_enough_to_play(db.entries.count_under(id)) {
    fail calls.invalid("It takes two entries to play.")
  }

  seed = closing.unguessable_seed(edit tx)
  closing.close(edit db, id, saved, tx.now, seed)
}

export mutation call_off(_: Staff, edit db: State, edit tx: Tx, seen: Seen<Listing>) {
  id = seen.value.id
  saved = access.tournament_to_run(db, tx, id)
  seen.check_unchanged(tournaments.listing(db, id, saved))
  _ = db.entries.remove_range(:under(id))
  db.fixtures.remove(id)
  db.tournaments.remove(id)
}

fn check_closing_time(details: Details, now: Moment) {
  if details.closes_at is some(deadline) and deadline <= now {
    fail calls.invalid("That time has already passed.", field: "closes_at")
  }
}
