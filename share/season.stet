// What the server and the page both know about a season.

pub const max_tournaments = 20

// The season points for the entrant whose total is `mine`, where `totals` has every entrant's.
pub fn points(totals: [Int], mine: Int) -> Int {
  others_level = totals.count(total => total == mine) - 1
  1 + 2 * totals.count(total => total < mine) + others_level
}

// Whatever the game, entering earns something, and beating someone earns more than they get.
pub proof fn doing_better_pays(totals: [Int], lower: Int, higher: Int) {
  require totals.has(lower) and totals.has(higher) and lower < higher
  claim 1 <= points(totals, lower) < points(totals, higher)
}
