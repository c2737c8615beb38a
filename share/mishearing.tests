import ./samples { pattern_of }

expect swapped(pattern_of("l.rb")) == pattern_of("r.lb")

test "a pattern has exactly the game's number of mishearings" (chosen: Game, seed: u64) {
  pattern = draw(chosen, seed)
  expect pattern.count(it => it.left) + pattern.count(it => it.right) == chosen.misheard_count()
}

test "a mishearing can fall on either side of any round" {
  short = Game { ..game.usual, rounds: 10, percent_misheard: 5 }
  var seen = Set<Pattern>()
  for seed in 0..300 { seen.add(draw(short, u64(seed))) }
  expect seen.size == 20
}
