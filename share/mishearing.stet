// The pattern of mishearings, which every pairing in a tournament faces.
import random
import ./game { Game }
import ./pair { Pair }

// For each round, whether each side hears the opposite of what the other did.
pub type Pattern = List<Pair<Bool>>

// Scatters the game's number of mishearings over both sides of a leg.
pub fn draw(game: Game, seed: u64) -> Pattern {
  claim result.size == game.rounds
  claim result.count(it => it.left) + result.count(it => it.right) == game.misheard_count()

  count = game.misheard_count()
  var moves = List.filled_by(game.move_count(), i => i < count)
  proof count_of_first(moves, count, moves.size)
  var rng = random.new(seed)
  rng.shuffle(edit moves)
  pattern = List.filled_by(game.rounds, i => Pair { left: moves[2 * i], right: moves[2 * i + 1] })
  proof count_in_pairs(moves, pattern, pattern.size)
  pattern
}

// The same pattern, played from the other side.
pub fn swapped(pattern: [Pair<Bool>]) -> Pattern { pattern.map(round => round.swapped()) }

// ## For the proofs

proof fn count_of_first(moves: [Bool], count: Int, done: Int) {
  require 0 <= count and 0 <= done <= moves.size and every i, move in moves { move == (i < count) }
  claim moves[..done].count(it => it) == min(count, done)

  if done > 0 { count_of_first(moves, count, done - 1) }
}

proof fn count_in_pairs(moves: [Bool], pattern: [Pair<Bool>], done: Int) {
  require moves.size == 2 * pattern.size and 0 <= done <= pattern.size
  require every i, pair in pattern { pair.left == moves[2 * i] and pair.right == moves[2 * i + 1] }
  claim pattern[..done].count(it => it.left) + pattern[..done].count(it => it.right)
    == moves[..2 * done].count(it => it)

  if done > 0 {
    count_in_pairs(moves, pattern, done - 1)
    prove moves[..2 * done - 1].count(it => it)
      == moves[..2 * done - 2].count(it => it) + Int(moves[2 * done - 2])
  }
}
