import ./classics { copycat, dove, hawk }
import ./game { Game, dilemma }
import ./mishearing
import ./samples { any_rows, pattern_of }
import ./strategy { Move }

test "a match's score adds up both legs" {
  // In each leg Copycat is robbed once, for 0 to 5, and then both grab three times, for 1 each.
  expect play_match(copycat.rows, hawk.rows, dilemma, pattern_of("....")).score
    == Pair { left: 6, right: 16 }
}

test "the second leg gives each side the other's mishearings" {
  // Copycat mishears Dove in the first leg only, and robs it once.
  played = play_match(copycat.rows, dove.rows, dilemma, pattern_of("l.."))
  expect played.score == Pair { left: 11 + 9, right: 6 + 9 }
  expect (played.share_count(:left), played.share_count(:right)) == (5, 6)
  expect played.faces(pattern_of("l.."))
  expect not played.faces(pattern_of(each("r..", "b..", "...", "l.", "l...")))
}

test "it makes no difference which strategy is listed first" (
  one: ((Move, u8, u8), List<(Move, u8, u8)>),
  other: ((Move, u8, u8), List<(Move, u8, u8)>),
  chosen: Game,
  seed: u64,
) {
  (a, b) = (any_rows(one.0, one.1), any_rows(other.0, other.1))
  pattern = mishearing.draw(chosen, seed)
  expect play_match(a, b, chosen.payoffs, pattern).score
    == play_match(b, a, chosen.payoffs, pattern).score.swapped()
}
