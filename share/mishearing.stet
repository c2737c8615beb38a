// The pattern of mishearings, which every pairing in a tournament faces.
import random
import ./game { Game }
import ./pair { Pair }

// For each round, whether each side hears the opposite of what the other did.
pub type Pattern = List<Pair<Bool>>

// Scatters the game's number of mishearings over both sides of a leg.
pub fn draw(game: Game, seed: u64) -> Pattern {
  claim result.size == game.rounds

  count = game.misheard_count()
  var moves = List.filled_by(game.move_count(), i => i < count)
  var rng = random.new(seed)
  rng.shuffle(edit moves)
  List.filled_by(game.rounds, i => Pair { left: moves[2 * i], right: moves[2 * i + 1] })
}

// The same pattern, played from the other side.
pub fn swapped(pattern: [Pair<Bool>]) -> Pattern { pattern.map(round => round.swapped()) }
