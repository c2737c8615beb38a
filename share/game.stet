// What a host decides about the game.
import ./strategy { Move }

pub type Payoff = Int where 0 <= it <= 100, "Choose a payoff from 0 to 100."

// What one side earns in a round. `grabber` and `sharer` are for a round in which only one grabs.
pub data Payoffs { both_share: Payoff, both_grab: Payoff, grabber: Payoff, sharer: Payoff }

pub fn Payoffs.earned(self, mine: Move, theirs: Move) -> Payoff {
  match (mine, theirs) {
    (:share, :share) => @both_share
    (:share, :grab) => @sharer
    (:grab, :share) => @grabber
    (:grab, :grab) => @both_grab
  }
}

pub type RoundCount = Int where 10 <= it <= 200, "Choose from 10 to 200 rounds."
pub type Percent = Int where 0 <= it <= 50, "Choose from 0% to 50%."

// `rounds` is the length of each of a match's two legs.
pub data Game { payoffs: Payoffs, rounds: RoundCount, percent_misheard: Percent }

// Every entry meets every other in one transaction, so this keeps closing quick.
pub const max_entries = 40

// It takes two. A tournament that closes on time with fewer has no matches, winner or season
// points.
pub fn is_enough_to_play(entry_count: Int) -> Bool { entry_count >= 2 }

pub const dilemma = Payoffs { both_share: 3, both_grab: 1, grabber: 5, sharer: 0 }
pub const usual = Game { payoffs: dilemma, rounds: 50, percent_misheard: 4 }

// How many moves are made in a leg, by both sides together.
pub fn Game.move_count(self) -> Int { 2 * @rounds }

// This rounds up, so that a host who asks for any mishearing gets some.
pub fn Game.misheard_count(self) -> Int {
  claim 0 <= result * 100 - 2 * @rounds * @percent_misheard < 100

  (@move_count() * @percent_misheard).ceil_div(100)
}
