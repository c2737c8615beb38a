// What a host does to a season.
import calls { Edit, Seen }
import server/backend { Staff, Tx }
import ./access
import ./seasons { SeasonListing }
import ./state { Season, State, Terms }

// Returns the new season's id.
export mutation start(_: Staff, edit db: State, edit tx: Tx, terms: Terms) -> Text {
  id = tx.new_id()
  db.seasons.insert(id, Season { host_id: tx.user_id, terms })
  id
}

export mutation update(
  _: Staff,
  edit db: State,
  edit tx: Tx,
  id: Text,
  change: Edit<Terms>,
) -> Terms {
  saved = access.season_to_run(db, tx, id)
  terms = change.over(saved.terms)
  db.seasons.put(id, Season { ..saved, terms })
  terms
}

export mutation delete(_: Staff, edit db: State, edit tx: Tx, seen: Seen<SeasonListing>) {
  id = seen.value.id
  saved = access.season_to_run(db, tx, id)
  seen.check_unchanged(seasons.listing(id, saved))
  db.seasons.remove(id)
}
