import ./helpers/season_steps { written }

fn showings_of(totals: [(Str, Int)]) -> Showings {
  totals.map(((player_id, total)) => Showing { player_id, total })
}

const one = showings_of([("Bo", 128), ("Ann", 78), ("Cy", 60)])
const two = showings_of([("Ann", 138), ("Cy", 138), ("Di", 138), ("Bo", 84)])
const three = showings_of([("Cy", 100), ("Ann", 0)])

// The place, player, total and wins, and then the scores.
fn table_of(tournaments: [Showings], counted: Int) -> List<Text> {
  lines(tournaments, counted)
    .map(it => "{it.place} {it.player_id} {it.total} {it.wins}: {written(it.scores)}")
    .sorted()
}

expect table_of([], 1) == []

expect table_of([one, two], 2)
  == ["1 Ann 8 1: 3 5", "2 Bo 6 1: 5 1", "2 Cy 6 1: 1 5", "4 Di 5 1: - 5"]

expect table_of([one, two, three], 2)
  == ["1 Cy 8 2: (1) 5 3", "2 Ann 8 1: 3 5 (1)", "3 Bo 6 1: 5 1 -", "4 Di 5 1: - 5 -"]

expect table_of([one, two, three], 1)
  == ["1 Cy 5 2: (1) 5 (3)", "2 Ann 5 1: (3) 5 (1)", "2 Bo 5 1: 5 (1) -", "2 Di 5 1: - 5 -"]

test "a tournament with fewer than two entries gives no points and no win" {
  lonely = showings_of([(each("Ann", "Di"), 0)][..each(0, 1)])
  expect table_of([lonely, three], 20) == ["1 Cy 3 1: - 3", "2 Ann 1 0: - 1"]
}

// ## A slow model, from the rules in NOTES.md

type Total = Int where 0 <= it <= 2

// Each of five players' totals, or none if they didn't enter.
type Totals = List<Total?> where it.size <= 5
type Nights = List<Totals> where it.size <= 6
type FewCounted = Int where 1 <= it <= 4

// Their season total, their wins and their results as they're written.
fn model(nights: [Totals], counted: Int, player: Int) -> (Int, Int, Text) {
  var results = List<(Int, Int)>(), wins = 0
  for at, night in nights {
    some(some(mine)) = night.get(player) else continue
    var points = 1, rivals = 0, is_first = true
    for other, entered in night {
      theirs = entered else continue
      if other == player { continue }
      rivals += 1
      if theirs < mine {
        points += 2
      } else if theirs == mine {
        points += 1
      } else {
        is_first = false
      }
    }

    if rivals == 0 { continue }
    results.push((at, points))
    if is_first { wins += 1 }
  }

  results.sort_by(((at, points)) => (-points, at))
  var cells = List.filled(nights.size, Text("-")), total = 0
  for rank, (at, points) in results {
    cells[at] = if rank < counted { "{points}" } else { "({points})" }
    if rank < counted { total += points }
  }

  (total, wins, cells.join(" "))
}

test "the table is the one that the model gives" (nights: Nights, counted: FewCounted) {
  tournaments = nights.map(night => {
    List
      .filled_by(night.size, i => night[i].map(total => Showing { player_id: "p{i}", total }))
      .filter_map(it => copy it)
  })

  ranked = List
    .filled_by(5, i => (i, model(nights, counted, i)))
    .filter(((_, figures)) => figures.0 > 0)
    .sorted_by(((_, figures)) => (-figures.0, -figures.1))
  expected = ranked.map(((i, (total, wins, cells))) => {
    first_level =
      ranked.find_where(((_, it)) => it.0 == total and it.1 == wins) else panic("it's there")
    "{first_level + 1} p{i} {total} {wins}: {cells}"
  })

  expect table_of(tournaments, counted) == expected.sorted()
}
