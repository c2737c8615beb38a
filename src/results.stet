// Standings and replays. These come from what closing saved, and never from anyone's entry.
import calls
import server/backend { User }
import ../share/matches { Match }
import ../share/mishearing { Pattern }
import ../share/pair { Pair }
import ./access
import ./account
import ./round_robin
import ./rules
import ./state { Record, Results, State, Tournament }
import ./tournaments { Listing }

pub type Bout = round_robin.Bout

// `number` is the entry's position in every list of bouts, and names it in a replay's address.
pub data Contestant { number: Int, player: Text, strategy_name: Text, is_me: Bool }

pub data Standing { contestant: Contestant, rank: Int, points: Int, bouts: List<Bout?> }

// The winner is first.
pub data Outcome { pattern: Pattern, standings: List<Standing> }

pub data Replay { title: Text, contestants: Pair<Contestant>, played: Match }

pub data Finished { listing: Listing, closed_at: Moment, winners: List<Contestant>, my_rank: Int? }

// `next` is what to pass as `before` for the following page, if there is one.
pub data FinishedPage { items: List<Finished>, next: Text? }

const page_size = 10

// Gives none until the tournament has closed.
export query outcome(user: User, db: State, tournament_id: Text) -> Outcome? {
  claim succeeds and (result is none) == (db.results.row(tournament_id) is none)
  claim if succeeds and result is some(shown) and db.results.row(tournament_id) is some(saved) {
    shown.pattern == saved.pattern and are_standings(db, user, saved, shown.standings)
  }

  // A total is the sum of that player's scores, in the matches that `replay` shows.
  claim if succeeds and result is some(shown) and rules.is_credited(db, tournament_id) {
    every standing in shown.standings {
      standing.points == range_list(0, shown.standings.size).sum(opponent => {
        rules.score_against(db, tournament_id, standing.contestant.number, opponent) else 0
      })
    }
  }

  results = try db.results.get(tournament_id)
  Outcome { pattern: results.pattern, standings: standings(db, user, results) }
}

// The two contestants' numbers can be in either order.
export query replay(user: User, db: State, tournament_id: Text, one: Int, other: Int) -> Replay {
  claim if succeeds and db.results.row(tournament_id) is some(saved) {
    (left, right) = (result.contestants.left, result.contestants.right)
    (left.number, right.number) == (min(one, other), max(one, other))
      and left.is_in(db, user, saved)
      and right.is_in(db, user, saved)
      and db.matches.row((tournament_id, left.number, right.number)) == result.played
  }

  tournament = access.tournament(db, tournament_id)
  results =
    db.results.get(tournament_id) else fail calls.not_found("The matches are played at closing.")
  (low, high) = (min(one, other), max(one, other))
  played =
    db.matches.get((tournament_id, low, high)) else fail calls.not_found("There's no such match.")
  contestants = Pair {
    left: contestant(db, user, low, results.records[low]),
    right: contestant(db, user, high, results.records[high]),
  }

  Replay { title: tournament.details.title, contestants, played }
}

// The tournaments that have closed, latest first.
export query finished(user: User, db: State, before: Text?) -> FinishedPage {
  latest_first = db.tournaments.all_by(it => it.closed).reversed()
  page = latest_first.page(before else "", page_size, (id, saved) => some((copy id, copy saved)))
  items = page.items.map(((id, saved)) => summary(db, user, id, saved))
  FinishedPage { items: items.filter_map(it => copy it), next: page.next }
}

pub fn summary(db: State, user: User, id: Str, saved: Tournament) -> Finished? {
  ranked = standings(db, user, try db.results.get(id))
  Finished {
    listing: tournaments.listing(db, id, saved),
    closed_at: try saved.closed_at,
    winners: ranked.filter(it => it.rank == 1).map(it => it.contestant),
    my_rank: ranked.first_where(it => it.contestant.is_me)?.rank,
  }
}

fn standings(db: State, user: User, results: Results) -> List<Standing> {
  claim are_standings(db, user, results, result)

  totals = results.records.map(record => round_robin.total(record.bouts))
  prove totals == results.records.map(points_in)
  round_robin.places(totals).map(place => {
    record = results.records[place.entry]
    Standing {
      contestant: contestant(db, user, place.entry, record),
      rank: place.rank,
      points: place.points,
      bouts: record.bouts,
    }
  })
}

fn contestant(db: State, user: User, number: Int, record: Record) -> Contestant {
  Contestant {
    number,
    player: account.name_of(db, record.player_id),
    strategy_name: record.strategy_name,
    is_me: record.player_id == user.id,
  }
}

// ## For the proofs

// Whether this is shown under the name of the player whose record it is.
pub spec fn Contestant.is_in(self, db: State, user: User, results: Results) -> Bool {
  record = results.records.get(@number) else return false
  @player == (db.names.row(record.player_id) else "")
    and @strategy_name == record.strategy_name
    and @is_me == (record.player_id == user.id)
}

pub spec fn points_in(record: Record) -> Int { record.bouts.sum(bout => bout?.points else 0) }

// Whether everyone is listed once, highest total first, and placed after just those who beat them.
pub spec fn are_standings(db: State, user: User, results: Results, shown: [Standing]) -> Bool {
  records = results.records
  shown.size == records.size
    and (every number in 0..records.size {
      any it in shown { it.contestant.number == number }
    })
    and (every i in 1..shown.size { shown[i - 1].points >= shown[i].points })
    and every standing in shown {
      standing.contestant.is_in(db, user, results)
        and standing.bouts == records[standing.contestant.number].bouts
        and standing.points == points_in(records[standing.contestant.number])
        and standing.rank == 1 + records.map(points_in).count(other => other > standing.points)
    }
}
