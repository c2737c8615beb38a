// What every player can see of a season, apart from its table.
import server/backend { Now, Tx, User }
import ../share/season { max_tournaments }
import ./access
import ./account
import ./state { Season, State, Tournament }

pub type Terms = state.Terms

// A season as someone saw it when they decided something about it. `played_count` is how many of
// its tournaments had results.
pub data SeasonListing { key id: Text, terms: Terms, tournament_ids: List<Text>, played_count: Int }

pub data SeasonOverview {
  listing: SeasonListing,
  host: Text,
  finished_at: Moment?,
  is_fixed: Bool,
  may_run: Bool,
}

// A season as it's named elsewhere.
pub data SeasonLink { key id: Text, title: Text, may_run: Bool }

// In the order that they were started.
pub fn tournament_ids(db: State, id: Str) -> List<Text> {
  claim every other: Text {
    result.has(other) == (db.fixtures.row(other)?.season_id == id)
  }

  db.fixtures.all_with_key(it => it.season, id).keys()
}

pub fn held(db: State, tournament_id: Str) -> Tournament {
  db.tournaments.get(tournament_id)
    else panic("calling a tournament off takes it out of its season")
}

// Whether it's too late to change how many results count, or to delete the season.
pub fn is_fixed(db: State, id: Str, now: Moment) -> Bool {
  tournament_ids(db, id).any(tournament_id => not held(db, tournament_id).is_open(now))
}

pub fn listing(db: State, id: Str, saved: Season) -> SeasonListing {
  ids = tournament_ids(db, id)
  played_count = ids.count(tournament_id => db.results.has(tournament_id))
  SeasonListing { id, terms: saved.terms, tournament_ids: ids, played_count }
}

fn may_run(user: User, saved: Season) -> Bool {
  saved.ending is none and access.may_run(user.id, user.role, saved.host_id)
}

fn link(user: User, id: Str, saved: Season) -> SeasonLink {
  SeasonLink { id, title: saved.terms.title, may_run: may_run(user, saved) }
}

// The season that a tournament is in.
pub fn of_tournament(db: State, user: User, tournament_id: Str) -> SeasonLink? {
  id = try db.fixtures.get(tournament_id)?.season_id
  link(user, id, db.seasons.get(id) else panic("deleting a season takes its tournaments out"))
}

export query one(user: User, db: State, now: Now, id: Text) -> SeasonOverview {
  saved = access.season(db, id)
  SeasonOverview {
    listing: listing(db, id, saved),
    host: account.name_of(db, saved.host_id),
    finished_at: saved.ending?.at,
    is_fixed: is_fixed(db, id, now),
    may_run: may_run(user, saved),
  }
}

// Those that the user may host a tournament in, so none that's full. The latest is first.
export query run_by_me(user: User, db: State) -> List<SeasonLink> {
  running = db.seasons.all_by(it => it.running).reversed().to_list()
  running
    .map(((id, saved)) => link(user, id, saved))
    .filter(it => it.may_run and db.fixtures.count_by(by => by.season, it.id) < max_tournaments)
}

// ## For the proofs

// A season's controls are offered just when the server would let this user work them.
pub proof fn shows_what_is_allowed(db: State, user: User, tx: Tx, id: Text) {
  require user.id == tx.user_id and user.role == tx.role
  claim if one(user, db, tx.now, id) returns shown {
    shown.may_run == (access.season_to_run(db, tx, id) returns _)
  }
}
