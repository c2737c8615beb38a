// A match is two legs, so that each strategy plays the pattern of mishearings from both sides.
import json { Json }
import ./feuds { Feud }
import ./game { Payoffs }
import ./mishearing
import ./pair { Pair, Side }
import ./play { Round }
import ./strategy { Rows }

pub data Leg { rounds: List<Round>, feuds: List<Feud> }

// Whether each side made the moves that its table gives for what it heard.
pub spec fn Leg.follows(self, left: Rows, right: Rows) -> Bool {
  opaque

  pattern = @rounds.map(round => round.mishearings())
  every i, round in @rounds {
    round.left.move == left[play.states_after(left, right, pattern, i).0].move
      and round.right.move == right[play.states_after(left, right, pattern, i).1].move
  }
}

// Whether it has at most this many rounds, a feud for every three of them, and this many
// mishearings blamed for each feud. Every number in a feud is a round's.
pub spec fn Leg.is_within(self, round_count: Int, misheard_count: Int) -> Bool {
  @rounds.size <= round_count and 3 * @feuds.size <= round_count + 1 and every feud in @feuds {
    0 <= feud.start < feud.end <= round_count
      and feud.causes.size <= misheard_count
      and every cause in feud.causes { 0 <= cause.round < round_count }
  }
}

// This is the whole replay. No Match can be made, saved or sent with any other score.
pub data Match { payoffs: Payoffs, first_leg: Leg, second_leg: Leg, score: Pair<Int> }
  where score.left
      == total(payoffs, first_leg.rounds, :left) + total(payoffs, second_leg.rounds, :left)
    and score.right
      == total(payoffs, first_leg.rounds, :right) + total(payoffs, second_leg.rounds, :right)

// The server saves a Match, and every player may see all of it.
pub Match is Json

// What `side` earns in a round. That goes by the moves that were made, whatever was heard.
pub fn points(payoffs: Payoffs, round: Round, side: Side) -> Int {
  claim result == match (round.left.move, round.right.move, side) {
    (:share, :share, _) => payoffs.both_share
    (:grab, :grab, _) => payoffs.both_grab
    (:grab, :share, :left) | (:share, :grab, :right) => payoffs.grabber
    (:share, :grab, :left) | (:grab, :share, :right) => payoffs.sharer
  }

  payoffs.earned(round.turn(side).move, round.turn(side.other()).move)
}

pub fn total(payoffs: Payoffs, rounds: [Round], side: Side) -> Int {
  rounds.sum(round => points(payoffs, round, side))
}

pub fn play_match(left: Rows, right: Rows, payoffs: Payoffs, pattern: [Pair<Bool>]) -> Match {
  claim result.payoffs == payoffs and result.faces(pattern)
  claim result.first_leg.rounds == play.play(left, right, pattern)
  claim result.second_leg.rounds == play.play(left, right, mishearing.swapped(pattern))
  claim result.first_leg.follows(left, right) and result.second_leg.follows(left, right)
  claim every side: Side {
    result.score.of(side)
      == result.first_leg.rounds.sum(round => points(payoffs, round, side))
        + result.second_leg.rounds.sum(round => points(payoffs, round, side))
  }

  claim every leg in [result.first_leg, result.second_leg] {
    feuds.are_the_feuds(leg.rounds, leg.feuds)
      and feuds.blames_real_mishearings(leg.rounds, leg.feuds)
  }

  claim if not feuds.has_feud(feuds.heard_right(left, right, pattern.size)) {
    every feud in result.first_leg.feuds + result.second_leg.feuds { feud.is_misunderstanding() }
  }

  claim result.first_leg.is_within(
    pattern.size,
    pattern.count(it => it.left) + pattern.count(it => it.right),
  )
  claim result.second_leg.is_within(
    pattern.size,
    pattern.count(it => it.left) + pattern.count(it => it.right),
  )

  claim never panics  // so that no entry can keep a tournament from closing

  first_leg = play_leg(left, right, pattern)
  second_leg = play_leg(left, right, mishearing.swapped(pattern))
  score = Pair {
    left: total(payoffs, first_leg.rounds, :left) + total(payoffs, second_leg.rounds, :left),
    right: total(payoffs, first_leg.rounds, :right) + total(payoffs, second_leg.rounds, :right),
  }

  Match { payoffs, first_leg, second_leg, score }
}

fn play_leg(left: Rows, right: Rows, pattern: [Pair<Bool>]) -> Leg {
  claim result.follows(left, right)

  rounds = play.play(left, right, pattern)
  prove rounds.map(round => round.mishearings()) == pattern
  Leg { feuds: feuds.find(left, right, rounds), rounds }
}

// Whether the first leg has just these mishearings, and the second has them from the other side.
pub fn Match.faces(self, pattern: [Pair<Bool>]) -> Bool {
  (first, second) = (@first_leg.rounds, @second_leg.rounds)
  first.size == pattern.size
    and second.size == pattern.size
    and (every i, mishears in pattern {
      first[i].left.mishears == mishears.left
        and first[i].right.mishears == mishears.right
        and second[i].left.mishears == mishears.right
        and second[i].right.mishears == mishears.left
    })
}

pub fn Match.all_feuds(self) -> List<Feud> { @first_leg.feuds + @second_leg.feuds }

pub fn Match.share_count(self, side: Side) -> Int {
  (@first_leg.rounds + @second_leg.rounds).count(round => round.turn(side).move is :share)
}
