// Finds the feuds in a leg, and the mishearings behind each.
import ./mishearing { Pattern }
import ./pair { Pair, Side }
import ./play { Round }
import ./strategy { Move, Rows }

// Rounds are counted from 0 here, and from 1 on the page.
pub data Mishearing { round: Int, listener: Side }

// A feud lasts from `start` until just before `end`. It has no `causes` if it would have broken out
// anyway.
pub data Feud { start: Int, end: Int, causes: List<Mishearing> }

pub fn Feud.length(self) -> Int { @end - @start }

pub fn Feud.is_misunderstanding(self) -> Bool { not @causes.is_empty() }

const peace = Pair { left: Move.share, right: Move.share }

// Whether the rounds from `first` through `last` make a feud. This is the rule as the claims use
// it.
pub spec fn is_feud(rounds: [Round], first: Int, last: Int) -> Bool {
  0 <= first < last < rounds.size
    and (every i in first..=last {
      rounds[i].left.move is :grab or rounds[i].right.move is :grab
    })
    and (any i in first..=last { rounds[i].left.move is :grab })
    and (any i in first..=last { rounds[i].right.move is :grab })
}

pub spec fn has_feud(rounds: [Round]) -> Bool {
  any first in 0..rounds.size {
    any last in 0..rounds.size { is_feud(rounds, first, last) }
  }
}

// The leg that two tables would play if they heard everything right.
pub fn heard_right(left: Rows, right: Rows, length: Size) -> List<Round> {
  play.play(left, right, List.filled(length, Pair { left: false, right: false }))
}

// `rounds` is what the two tables played.
pub fn find(left: Rows, right: Rows, rounds: [Round]) -> List<Feud> {
  // Nobody is said to have misheard a move that they heard right, or once the feud had broken out.
  claim every feud in result {
    0 <= feud.start < feud.end <= rounds.size and every cause in feud.causes {
      0 <= cause.round < feud.end
        and rounds[cause.round].turn(cause.listener).mishears
        and not is_feud(rounds, feud.start, cause.round)
    }
  }

  // Nobody is blamed for bad luck. If these two would have kept the peace, each feud has a cause.
  claim if rounds == play.play(left, right, rounds.map(round => round.mishearings()))
      and not has_feud(heard_right(left, right, rounds.size)) {
    every feud in result { feud.is_misunderstanding() }
  }

  unprovoked = spans(heard_right(left, right, rounds.size))
  var feuds = List<Feud>(), calm_since = 0
  for span in spans(rounds) {
    var causes = blame(left, right, rounds, calm_since, span)

    // If the two would have been done with feuding by now, an older mishearing is still at work.
    if causes.is_empty() and unprovoked.all(other => other.end <= span.outbreak) {
      causes = blame(left, right, rounds, 0, span)
    }

    feuds.push(Feud { start: span.start, end: span.end, causes })
    calm_since = span.end
  }

  feuds
}

// Where a feud is. `outbreak` is the round by which the trouble had become one.
data Span { start: Size, outbreak: Size, end: Size } where start < outbreak < end

fn spans(rounds: [Round]) -> List<Span> {
  claim every span in result { span.end <= rounds.size }

  var found = List<Span>(), start = 0
  for end in 0..=rounds.size {
    if end < rounds.size and rounds[end].moves() != peace { continue }
    if outbreak_in(rounds[start..end]) is some(at) {
      found.push(Span { start, outbreak: start + at, end })
    }

    start = end + 1
  }

  found
}

// It takes two to feud, and more than one round.
fn outbreak_in(trouble: [Round]) -> Int? {
  if trouble.size < 2 { return none }
  left_grabs = try trouble.find_where(round => round.left.move is :grab)
  right_grabs = try trouble.find_where(round => round.right.move is :grab)
  max(1, max(left_grabs, right_grabs))
}

// A mishearing just before a feud may be a coincidence, and one long before may be the reason. So
// this plays the leg again with mishearings put right, and sees which of them mattered. Only those
// from round `since` on are suspects.
fn blame(left: Rows, right: Rows, rounds: [Round], since: Int, span: Span) -> List<Mishearing> {
  heard = rounds.map(round => round.mishearings())
  all_right = play.play(left, right, put_right(heard, mishearings(rounds, since, rounds.size)))
  if spans(all_right).any(other => other.start <= span.outbreak < other.end) { return [] }

  // `pattern` keeps each harmless mishearing put right, or two that would each have been enough
  // would excuse each other. `clean` has all of them put right so far, to find any that cancel out.
  var pattern: Pattern = copy heard[..=span.outbreak], causes = List<Mishearing>()
  var clean = copy pattern
  real_opening = opening(rounds, span)
  for suspect in mishearings(rounds, since, span.outbreak) {
    clean = put_right(clean, [suspect])
    without_it = put_right(pattern, [suspect])
    if opening(play.play(left, right, clean), span) == real_opening {
      pattern = copy clean
      causes.clear()
    } else if opening(play.play(left, right, without_it), span) == real_opening {
      pattern = without_it
    } else {
      causes.push(suspect)
    }
  }

  causes
}

fn opening(rounds: [Round], span: Span) -> List<Pair<Move>> {
  rounds[span.start..=span.outbreak].map(round => round.moves())
}

// The mishearings from round `start` until just before round `end`.
fn mishearings(rounds: [Round], start: Int, end: Int) -> List<Mishearing> {
  require 0 <= start and end <= rounds.size
  claim every it in result {
    start <= it.round < end and rounds[it.round].turn(it.listener).mishears
  }

  var found = List<Mishearing>()
  for round in start..end {
    if rounds[round].left.mishears { found.push(Mishearing { round, listener: :left }) }
    if rounds[round].right.mishears { found.push(Mishearing { round, listener: :right }) }
  }

  found
}

fn put_right(pattern: [Pair<Bool>], mistakes: [Mishearing]) -> Pattern {
  var corrected: Pattern = copy pattern
  for mistake in mistakes {
    match mistake.listener {
      :left => corrected[mistake.round].left = false
      :right => corrected[mistake.round].right = false
    }
  }

  corrected
}
