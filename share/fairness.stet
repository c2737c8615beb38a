// Proves that the luck of the draw favors neither side of a match. Nothing here is ever run.
import ./game { Payoffs }
import ./matches { play_match, points, total }
import ./mishearing
import ./pair { Pair }
import ./play { states_after }
import ./strategy { Rows }

// Whatever the pattern, a strategy scores the same whether it's listed first or second.
pub proof fn order_makes_no_difference(a: Rows, b: Rows, payoffs: Payoffs, pattern: [Pair<Bool>]) {
  claim play_match(a, b, payoffs, pattern).score.left
    == play_match(b, a, payoffs, pattern).score.right

  other_side = mishearing.swapped(pattern)
  legs_mirror(a, b, payoffs, pattern, other_side)
  legs_mirror(a, b, payoffs, other_side, pattern)
}

// So two players who enter the same table always draw with each other.
pub proof fn twins_draw(rows: Rows, payoffs: Payoffs, pattern: [Pair<Bool>]) {
  claim play_match(rows, rows, payoffs, pattern).score.left
    == play_match(rows, rows, payoffs, pattern).score.right

  order_makes_no_difference(rows, rows, payoffs, pattern)
}

spec fn are_mirrored(one: [Pair<Bool>], other: [Pair<Bool>]) -> Bool {
  one.size == other.size and every i in 0..one.size {
    one[i].left == other[i].right and one[i].right == other[i].left
  }
}

proof fn legs_mirror(a: Rows, b: Rows, payoffs: Payoffs, one: [Pair<Bool>], other: [Pair<Bool>]) {
  require are_mirrored(one, other)
  claim total(payoffs, play.play(a, b, one), :left)
    == total(payoffs, play.play(b, a, other), :right)

  prove every i in 0..one.size {
    points(payoffs, play.play(a, b, one)[i], :left)
      == points(payoffs, play.play(b, a, other)[i], :right)
  } by {
    states_mirror(a, b, one, other, i)
  }
}

proof fn states_mirror(a: Rows, b: Rows, one: [Pair<Bool>], other: [Pair<Bool>], rounds: Int) {
  require are_mirrored(one, other)
  claim states_after(a, b, one, rounds).0 == states_after(b, a, other, rounds).1
  claim states_after(a, b, one, rounds).1 == states_after(b, a, other, rounds).0

  if rounds > 0 { states_mirror(a, b, one, other, rounds - 1) }
}
