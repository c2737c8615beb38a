// Adds up a season's table from the standings of its tournaments.
import ../share/game { is_enough_to_play }
import ../share/season

// One entrant's total in one tournament.
pub data Showing { player_id: Text, total: Int }

// All who entered one tournament.
pub type Showings = List<Showing>

pub data Score { points: Int, counts: Bool }

// One player's season. It has a score for each tournament, or none if that gave them no points.
pub data Line { player_id: Text, scores: List<Score?>, total: Int, wins: Int, place: Int }

// A season's tournaments that have results, in the order that they closed, and its players' lines.
pub data Tally { tournament_ids: List<Text>, lines: List<Line> }

// Takes the tournaments in the order that they closed. The lines are in no order.
pub fn lines(tournaments: [Showings], counted: Int) -> List<Line> {
  claim is_table(result, tournaments, counted)

  unplaced = players(tournaments).map(player_id => unplaced_line(tournaments, counted, player_id))
  unplaced.map(line => Line {
    ..line,
    place: 1 + unplaced.count(other => (other.total, other.wins) > (line.total, line.wins)),
  })
}

// Everyone who has been given points, once each.
fn players(tournaments: [Showings]) -> List<Text> {
  claim every showings in tournaments {
    showings.size < 2 or every showing in showings { result.has(showing.player_id) }
  }

  claim every i, player_id in result {
    (any showings in tournaments { earned(showings, player_id) is not none })
      and every j in 0..i { result[j] != player_id }
  }

  var found = List<Text>()
  for showings in tournaments {
    if not is_enough_to_play(showings.size) { continue }
    for showing in showings {
      if not found.has(showing.player_id) { found.push(showing.player_id) }
    }
  }

  found
}

fn unplaced_line(tournaments: [Showings], counted: Int, player_id: Str) -> Line {
  claim result.player_id == player_id and result.adds_up(tournaments, counted)

  scores = mark_best(tournaments.map(showings => points_from(showings, player_id)), counted)
  Line {
    player_id,
    scores,
    total: scores.sum(score => if score is some(it) and it.counts { it.points } else { 0 }),
    wins: tournaments.count(showings => is_win(showings, player_id)),
    place: 0,
  }
}

// Gives none if they didn't enter, or had nobody to play.
fn total_in(showings: Showings, player_id: Str) -> Int? {
  if not is_enough_to_play(showings.size) { return none }
  showings.first_where(it => it.player_id == player_id)?.total
}

fn points_from(showings: Showings, player_id: Str) -> Int? {
  claim result == earned(showings, player_id)

  mine = try total_in(showings, player_id)
  season.points(showings.map(it => it.total), mine)
}

fn is_win(showings: Showings, player_id: Str) -> Bool {
  claim result == came_first(showings, player_id)

  total_in(showings, player_id) is some(mine) and showings.all(it => it.total <= mine)
}

fn mark_best(results: [Int?], counted: Int) -> List<Score?> {
  claim result.size == results.size and every i, score in result { score?.points == results[i] }
  claim counts_the_best(result, counted)

  var scores = results.map(earned => earned.map(points => Score { points, counts: false }))
  for done in 0..counted {
    invariant scores.size == results.size
      and every i, score in scores { score?.points == results[i] }
    invariant scores.count(it => it?.counts == true) == done and best_are_kept(scores)

    (best, points) = best_left(scores) else break
    scores[best] = Score { points, counts: true }
  }

  scores
}

// The position and the points of the highest score that doesn't count yet, or the first of several.
fn best_left(scores: [Score?]) -> (Int, Int)? {
  claim if result is some((at, points)) {
    0 <= at < scores.size and scores[at] == Score { points, counts: false }
  }

  claim every i, score in scores {
    if score is some(it) and not it.counts {
      result is some((at, points)) and (points > it.points or (points == it.points and at <= i))
    }
  }

  var best: (Int, Int)? = none
  for i, score in scores {
    if score is some(it) and not it.counts and (best is not some((_, most)) or it.points > most) {
      best = (i, it.points)
    }
  }

  best
}

// ## Only for proofs

// Whether just those who have earned points are listed, once each, with the right figures.
pub spec fn is_table(table: [Line], tournaments: [Showings], counted: Int) -> Bool {
  (every showings in tournaments {
    showings.size < 2 or every showing in showings {
      any line in table { line.player_id == showing.player_id }
    }
  })
    and (every i, line in table {
      every j in 0..i { table[j].player_id != line.player_id }
    })
    and every line in table {
      (any showings in tournaments { earned(showings, line.player_id) is not none })
        and line.adds_up(tournaments, counted)
        and line.place
          == 1 + table.count(other => {
            other.total > line.total or (other.total == line.total and other.wins > line.wins)
          })
    }
}

spec fn Line.adds_up(self, tournaments: [Showings], counted: Int) -> Bool {
  @scores.size == tournaments.size
    and (every i, score in @scores { score?.points == earned(tournaments[i], @player_id) })
    and counts_the_best(@scores, counted)
    and @total == @scores.sum(score => if score?.counts == true { score?.points else 0 } else { 0 })
    and @wins == tournaments.count(showings => came_first(showings, @player_id))
}

spec fn counts_the_best(scores: [Score?], counted: Int) -> Bool {
  scores.count(it => it?.counts == true) == min(max(counted, 0), scores.count(it => it is not none))
    and best_are_kept(scores)
}

// Whether no score is struck out in favor of a lower one, or an equal one that came later.
spec fn best_are_kept(scores: [Score?]) -> Bool {
  every i, one in scores {
    every j, other in scores {
      if one is some(kept) and kept.counts and other is some(struck) and not struck.counts {
        kept.points > struck.points or (kept.points == struck.points and i < j)
      }
    }
  }
}

spec fn earned(showings: Showings, player_id: Str) -> Int? {
  mine = try showings.first_where(it => it.player_id == player_id)
  if showings.size < 2 { return none }
  lower = showings.count(it => it.total < mine.total)
  level = showings.count(it => it.total == mine.total)
  1 + 2 * lower + (level - 1)
}

spec fn came_first(showings: Showings, player_id: Str) -> Bool {
  mine = showings.first_where(it => it.player_id == player_id) else return false
  showings.size >= 2 and not any other in showings { other.total > mine.total }
}
