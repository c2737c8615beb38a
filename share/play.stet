// Plays two strategies against each other, round by round.
import ./pair { Pair, Side }
import ./strategy { Move, Rows, StateNumber }

// One side's part in a round. A replay is made of these, so it has nothing of either table.
pub data Turn { move: Move, mishears: Bool }

pub data Round { left: Turn, right: Turn }

pub fn Round.turn(self, side: Side) -> Turn {
  if side is :left { @left } else { @right }
}

// What `side` thinks that its opponent did.
pub fn Round.heard_by(self, side: Side) -> Move {
  made = @turn(side.other()).move
  if @turn(side).mishears { made.opposite() } else { made }
}

pub fn Round.moves(self) -> Pair<Move> { Pair { left: @left.move, right: @right.move } }

pub fn Round.mishearings(self) -> Pair<Bool> {
  Pair { left: @left.mishears, right: @right.mishears }
}

pub fn play(left: Rows, right: Rows, pattern: [Pair<Bool>]) -> List<Round> {
  claim result.size == pattern.size
  claim every i, round in result { round.mishearings() == pattern[i] }

  var rounds = List<Round>(), left_state = 0, right_state = 0
  for mishears in pattern {
    round = Round {
      left: Turn { move: left[left_state].move, mishears: mishears.left },
      right: Turn { move: right[right_state].move, mishears: mishears.right },
    }

    left_state = left[left_state].next(round.heard_by(:left))
    right_state = right[right_state].next(round.heard_by(:right))
    rounds.push(round)
  }

  rounds
}
