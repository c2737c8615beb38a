// Plays two strategies against each other, round by round.
import ./pair { Pair, Side }
import ./strategy { Move, Rows, StateNumber }

// One side's part in a round. A replay is made of these, so it has nothing of either table.
pub data Turn { move: Move, mishears: Bool }

pub data Round { left: Turn, right: Turn }

pub fn Round.turn(self, side: Side) -> Turn {
  if side is :left { @left } else { @right }
}

// What `side` thinks that its opponent did.
pub fn Round.heard_by(self, side: Side) -> Move {
  made = @turn(side.other()).move
  if @turn(side).mishears { made.opposite() } else { made }
}

pub fn Round.moves(self) -> Pair<Move> { Pair { left: @left.move, right: @right.move } }

pub fn Round.mishearings(self) -> Pair<Bool> {
  Pair { left: @left.mishears, right: @right.mishears }
}

// The states that the two sides are in after some rounds. This is the rule of the game, as `play`'s
// claim uses it, and is never run.
pub spec fn states_after(
  left: Rows,
  right: Rows,
  pattern: [Pair<Bool>],
  rounds: Int,
) -> (Int, Int) {
  claim 0 <= result.0 < left.size and 0 <= result.1 < right.size

  if rounds <= 0 or rounds > pattern.size { return (0, 0) }
  previous = states_after(left, right, pattern, rounds - 1)
  (left_row, right_row) = (left[previous.0], right[previous.1])
  left_hears_grab = (right_row.move == :grab) != pattern[rounds - 1].left
  right_hears_grab = (left_row.move == :grab) != pattern[rounds - 1].right
  (
    if left_hears_grab { left_row.after_grab } else { left_row.after_share },
    if right_hears_grab { right_row.after_grab } else { right_row.after_share },
  )
}

pub fn play(left: Rows, right: Rows, pattern: [Pair<Bool>]) -> List<Round> {
  claim result.size == pattern.size
  claim every i, round in result { round.mishearings() == pattern[i] }
  claim every i, round in result {
    round.left.move == left[states_after(left, right, pattern, i).0].move
      and round.right.move == right[states_after(left, right, pattern, i).1].move
  }

  var rounds = List<Round>(), left_state = 0, right_state = 0
  for done, mishears in pattern {
    invariant (left_state, right_state) == states_after(left, right, pattern, done)

    round = Round {
      left: Turn { move: left[left_state].move, mishears: mishears.left },
      right: Turn { move: right[right_state].move, mishears: mishears.right },
    }

    left_state = left[left_state].next(round.heard_by(:left))
    right_state = right[right_state].next(round.heard_by(:right))
    rounds.push(round)
  }

  rounds
}
