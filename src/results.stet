// Standings and replays. These come from what closing saved, and never from anyone's entry.
import calls
import server/backend { User }
import ../share/matches { Match }
import ../share/mishearing { Pattern }
import ../share/pair { Pair }
import ./access
import ./account
import ./round_robin
import ./state { Record, Results, State }
import ./tournaments { Listing }

pub type Bout = round_robin.Bout

// `number` is the entry's position in every list of bouts, and names it in a replay's address.
pub data Contestant { number: Int, player: Text, strategy_name: Text, is_me: Bool }

pub data Standing { contestant: Contestant, rank: Int, points: Int, bouts: List<Bout?> }

// The winner is first.
pub data Outcome { pattern: Pattern, standings: List<Standing> }

pub data Replay { title: Text, contestants: Pair<Contestant>, played: Match }

pub data Finished { listing: Listing, closed_at: Moment, winners: List<Contestant>, my_rank: Int? }

// `next` is what to pass as `before` for the following page, if there is one.
pub data FinishedPage { items: List<Finished>, next: Text? }

const page_size = 10

// Gives none until the tournament has closed.
export query outcome(user: User, db: State, tournament_id: Text) -> Outcome? {
  results = try db.results.get(tournament_id)
  Outcome { pattern: results.pattern, standings: standings(db, user, results) }
}

// The two contestants' numbers can be in either order.
export query replay(user: User, db: State, tournament_id: Text, one: Int, other: Int) -> Replay {
  tournament = access.tournament(db, tournament_id)
  results =
    db.results.get(tournament_id) else fail calls.not_found("The matches are played at closing.")
  (low, high) = (min(one, other), max(one, other))
  played =
    db.matches.get((tournament_id, low, high)) else fail calls.not_found("There's no such match.")
  contestants = Pair {
    left: contestant(db, user, low, results.records[low]),
    right: contestant(db, user, high, results.records[high]),
  }

  Replay { title: tournament.details.title, contestants, played }
}

// The tournaments that have closed, latest first.
export query finished(user: User, db: State, before: Text?) -> FinishedPage {
  latest_first = db.tournaments.all_by(it => it.closed).reversed()
  page = latest_first.page(before else "", page_size, (id, saved) => {
    ranked = standings(db, user, try db.results.get(id))
    Finished {
      listing: tournaments.listing(db, id, saved),
      closed_at: try saved.closed_at,
      winners: ranked.filter(it => it.rank == 1).map(it => it.contestant),
      my_rank: ranked.first_where(it => it.contestant.is_me)?.rank,
    }
  })

  FinishedPage { items: page.items, next: page.next }
}

fn standings(db: State, user: User, results: Results) -> List<Standing> {
  totals = results.records.map(record => round_robin.total(record.bouts))
  round_robin.places(totals).map(place => {
    record = results.records[place.entry]
    Standing {
      contestant: contestant(db, user, place.entry, record),
      rank: place.rank,
      points: place.points,
      bouts: record.bouts,
    }
  })
}

fn contestant(db: State, user: User, number: Int, record: Record) -> Contestant {
  Contestant {
    number,
    player: account.name_of(db, record.player_id),
    strategy_name: record.strategy_name,
    is_me: record.player_id == user.id,
  }
}
