// A season's table. It comes from what closing saved, and never from anyone's entry.
import extra/text_order
import server/backend { User }
import ../share/game { is_enough_to_play }
import ./access
import ./account
import ./results { points_in }
import ./round_robin
import ./rules { can_be_key }
import ./seasons
import ./state { Season, State }
import ./tally { Line, Showing, Showings, Tally }

pub type Score = tally.Score

pub data TournamentLink { key id: Text, title: Text }

pub data SeasonRow {
  place: Int,
  player: Text,
  strategy_name: Text,
  is_me: Bool,
  total: Int,
  wins: Int,
  scores: List<Score?>,
}

// Each row has a score for each of the tournaments, which are in the order that they closed.
pub data SeasonTable { tournaments: List<TournamentLink>, rows: List<SeasonRow> }

pub data Leader { player: Text, strategy_name: Text }

// `leaders` are those in first place, who are its champions once it has finished.
pub data SeasonSummary {
  key id: Text,
  title: Text,
  played_count: Int,
  finished_at: Moment?,
  leaders: List<Leader>,
  my_place: Int?,
}

export query one(user: User, db: State, id: Text) -> SeasonTable {
  claim if succeeds
      and db.seasons.row(id) is some(saved)
      and tally_of(db, id, saved) returns found {
    result.tournaments.map(it => it.id) == found.tournament_ids
      and shows(db, user, found.tournament_ids, found.lines, result.rows)
  }

  found = tally_of(db, id, access.season(db, id))
  SeasonTable {
    tournaments: found.tournament_ids.map(tournament_id => TournamentLink {
      id: tournament_id,
      title: seasons.held(db, tournament_id).details.title,
    }),
    rows: rows(db, user, found.tournament_ids, found.lines),
  }
}

// The one that was started last is first.
export query running(user: User, db: State) -> List<SeasonSummary> {
  db.seasons.all_by(it => it.running).reversed().keys().map(id => summary(db, user, id))
}

// Just those that have a champion. The one that was finished last is first.
export query finished(user: User, db: State) -> List<SeasonSummary> {
  db.seasons
    .all_by(it => it.finished)
    .reversed()
    .keys()
    .map(id => summary(db, user, id))
    .filter(it => not it.leaders.is_empty())
}

fn summary(db: State, user: User, id: Str) -> SeasonSummary {
  saved = db.seasons.get(id) else panic("its key has just been listed")
  found = tally_of(db, id, saved)
  first = rows(db, user, found.tournament_ids, found.lines.filter(line => line.place == 1))
  SeasonSummary {
    id,
    title: saved.terms.title,
    played_count: found.tournament_ids.size,
    finished_at: saved.ending?.at,
    leaders: first.map(row => Leader { player: row.player, strategy_name: row.strategy_name }),
    my_place: found.lines.first_where(line => line.player_id == user.id)?.place,
  }
}

fn tally_of(db: State, id: Str, saved: Season) -> Tally {
  claim if saved.ending is some(ending) {
    result == ending.tally
  } else {
    is_tally(db, id, saved.terms.counted, result)
  }

  saved.ending?.tally else add_up(db, id, saved.terms.counted)
}

pub fn add_up(db: State, id: Str, counted: Int) -> Tally {
  claim is_tally(db, id, counted, result)

  tournament_ids = played_ids(db, id)
  showings = tournament_ids.map(tournament_id => showings_in(db, tournament_id))
  Tally { tournament_ids, lines: tally.lines(showings, counted) }
}

// Of tournaments that closed at the same moment, the one that was started first is first.
fn played_ids(db: State, id: Str) -> List<Text> {
  claim are_played(db, id, result)

  seasons.tournament_ids(db, id)
    .filter(tournament_id => db.results.has(tournament_id))
    .sorted_by(
      tournament_id => seasons.held(db, tournament_id).closed_at else panic("it has results")
    )
}

fn showings_in(db: State, tournament_id: Str) -> Showings {
  claim result == totals_in(db, tournament_id)

  saved = db.results.get(tournament_id) else panic("it has been played")
  saved.records.map(record => Showing {
    player_id: record.player_id,
    total: round_robin.total(record.bouts),
  })
}

// By place, and then by name.
fn rows(db: State, user: User, tournament_ids: [Text], lines: [Line]) -> List<SeasonRow> {
  claim shows(db, user, tournament_ids, lines, result)

  lines
    .map(line => SeasonRow {
      place: line.place,
      player: account.name_of(db, line.player_id),
      strategy_name: latest_strategy(db, tournament_ids, line.player_id),
      is_me: line.player_id == user.id,
      total: line.total,
      wins: line.wins,
      scores: line.scores,
    })
    .sorted_by(row => (row.place, text_order.sort_key(row.player)))
}

// Takes the tournaments in the order that they closed. A finished season's table has no strategies
// saved with it, and needs none, since its tournaments' results never change.
fn latest_strategy(db: State, tournament_ids: [Text], player_id: Str) -> Text {
  claim some(result) == last_played(db, tournament_ids, player_id)

  for at, tournament_id in reverse tournament_ids {
    invariant every later in at + 1..tournament_ids.size {
      played_in(db, tournament_ids[later], player_id) is none
    }

    if strategy_in(db, tournament_id, player_id) is some(name) { return name }
  }

  panic("only those who have played are in the table")
}

// Gives none if they didn't enter, or had nobody to play.
fn strategy_in(db: State, tournament_id: Str, player_id: Str) -> Text? {
  claim result == played_in(db, tournament_id, player_id)

  db.results.read(tournament_id, saved => {
    if not is_enough_to_play(saved.records.size) { return none }
    saved.records.first_where(it => it.player_id == player_id)?.strategy_name
  }) else panic("it has been played")
}

// ## Only for proofs

// Whether this is the table that the standings of just this season's tournaments give.
pub spec fn is_tally(db: State, id: Str, counted: Int, found: Tally) -> Bool {
  are_played(db, id, found.tournament_ids)
    and tally.is_table(found.lines, found.tournament_ids.map(it => totals_in(db, it)), counted)
}

// Whether these are the season's tournaments that have results, once each and in order of closing.
pub spec fn are_played(db: State, id: Str, ids: [Text]) -> Bool {
  (every tournament_id: Text {
    ids.has(tournament_id)
      == (db.fixtures.row(tournament_id)?.season_id == id
        and db.results.row(tournament_id) is not none)
  })
    and every j in 0..ids.size {
      every i in 0..j {
        ids[i] != ids[j] and closed_at(db, ids[i]) <= closed_at(db, ids[j])
      }
    }
}

spec fn closed_at(db: State, tournament_id: Str) -> Moment {
  if not can_be_key(tournament_id) { return Moment.epoch() }
  db.tournaments.row(tournament_id)?.closed_at else Moment.epoch()
}

// `results.outcome` is proved to show these same totals. The bounds are only here because a sum in
// a proof has none.
spec fn totals_in(db: State, tournament_id: Str) -> Showings {
  if not can_be_key(tournament_id) { return [] }
  saved = db.results.row(tournament_id) else return []
  saved.records.map(record => Showing {
    player_id: record.player_id,
    total: max(Int.min_value(), min(points_in(record), Int.max_value())),
  })
}

// The name of a player's strategy in a tournament's standings, unless they had nobody to play.
spec fn played_in(db: State, tournament_id: Str, player_id: Str) -> Text? {
  if not can_be_key(tournament_id) { return none }
  saved = try db.results.row(tournament_id)
  record = try saved.records.first_where(it => it.player_id == player_id)
  if saved.records.size >= 2 { record.strategy_name } else { none }
}

pub spec fn last_played(db: State, ids: [Text], player_id: Str) -> Text? {
  latest = try ids.last_where(it => played_in(db, it, player_id) is not none)
  played_in(db, latest, player_id)
}

// Whether each line is shown once, with its own player's name and latest strategy, and the best
// place is first.
spec fn shows(db: State, user: User, ids: [Text], lines: [Line], shown: [SeasonRow]) -> Bool {
  is_permutation(shown, lines.map(line => SeasonRow {
    place: line.place,
    player: db.names.row(line.player_id) else "",
    strategy_name: last_played(db, ids, line.player_id) else "",
    is_me: line.player_id == user.id,
    total: line.total,
    wins: line.wins,
    scores: line.scores,
  })) and every i in 1..shown.size { shown[i - 1].place <= shown[i].place }
}
