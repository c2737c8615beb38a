import ../../src/results { Bout, Contestant }

// `longest` has the longest misunderstanding with each contestant, by their numbers.
fn standing(number: Int, longest: [Int]) -> Standing {
  bouts = List.filled_by(longest.size, opponent => {
    if opponent == number { return none }
    some(Bout {
      points: 0,
      share_count: 0,
      feud_count: 1,
      misunderstanding_count: 1,
      longest_misunderstanding: longest[opponent],
    })
  })

  contestant = Contestant { number, player: "", strategy_name: "", is_me: false }
  Standing { contestant, rank: 1, points: 0, bouts }
}

test "the worst feud is the longest in any match" {
  standings = [standing(2, [4, 9, 0]), standing(0, [0, 6, 4]), standing(1, [6, 0, 9])]
  (one, other, length) = match_with_worst_feud(standings) else panic("there are three")
  expect (one.contestant.number, other.contestant.number, length) == (2, 1, 9)
  expect match_with_worst_feud([standing(0, [0, 0]), standing(1, [0, 0])]) is none
}
