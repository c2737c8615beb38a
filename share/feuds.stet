// Finds the feuds in a leg, and the mishearings behind each.
import ./mishearing { Pattern }
import ./pair { Pair, Side }
import ./play { Round }
import ./strategy { Move, Rows }

// Rounds are counted from 0 here, and from 1 on the page.
pub data Mishearing { round: Int, listener: Side }

// A feud lasts from `start` until just before `end`. It has no `causes` if it would have broken out
// anyway.
pub data Feud { start: Int, end: Int, causes: List<Mishearing> }

pub fn Feud.length(self) -> Int { @end - @start }

pub fn Feud.is_misunderstanding(self) -> Bool { not @causes.is_empty() }

const peace = Pair { left: Move.share, right: Move.share }

// `rounds` is what the two tables played.
pub fn find(left: Rows, right: Rows, rounds: [Round]) -> List<Feud> {
  // Nobody is said to have misheard a move that they heard right, or after the feud had begun.
  claim every feud in result {
    0 <= feud.start < feud.end <= rounds.size and every cause in feud.causes {
      0 <= cause.round < feud.start and rounds[cause.round].turn(cause.listener).mishears
    }
  }

  var feuds = List<Feud>(), start = 0, calm_since = 0
  for end in 0..=rounds.size {
    if end < rounds.size and rounds[end].moves() != peace { continue }
    if is_feud(rounds[start..end]) {
      feuds.push(Feud { start, end, causes: blame(left, right, rounds[..=start], calm_since) })
      calm_since = end
    }

    start = end + 1
  }

  feuds
}

// It takes two to feud, and more than one round.
fn is_feud(trouble: [Round]) -> Bool {
  trouble.size >= 2
    and trouble.any(round => round.left.move is :grab)
    and trouble.any(round => round.right.move is :grab)
}

// The last of `rounds` opens a feud. A mishearing just before it may be a coincidence, and one long
// before may be the reason. So this plays the rounds again with each mishearing put right, and
// blames those without which the feud wouldn't have opened as it did.
fn blame(left: Rows, right: Rows, rounds: [Round], calm_since: Int) -> List<Mishearing> {
  suspects = mishearings(rounds, calm_since, rounds.size - 1)
  var pattern = rounds.map(round => round.mishearings())
  if last_moves(left, right, put_right(pattern, suspects)) != peace { return [] }

  opening = rounds[rounds.size - 1].moves()
  var causes = List<Mishearing>()
  for suspect in suspects {
    without_it = put_right(pattern, [suspect])

    // One that made no difference stays put right, or two that would each have been enough would
    // excuse each other.
    if last_moves(left, right, without_it) == opening {
      pattern = without_it
    } else {
      causes.push(suspect)
    }
  }

  causes
}

// The mishearings from round `start` until just before round `end`.
pub fn mishearings(rounds: [Round], start: Int, end: Int) -> List<Mishearing> {
  require 0 <= start and end <= rounds.size
  claim every it in result {
    start <= it.round < end and rounds[it.round].turn(it.listener).mishears
  }

  var found = List<Mishearing>()
  for round in start..end {
    if rounds[round].left.mishears { found.push(Mishearing { round, listener: :left }) }
    if rounds[round].right.mishears { found.push(Mishearing { round, listener: :right }) }
  }

  found
}

fn put_right(pattern: [Pair<Bool>], mistakes: [Mishearing]) -> Pattern {
  var corrected: Pattern = copy pattern
  for mistake in mistakes {
    match mistake.listener {
      :left => corrected[mistake.round].left = false
      :right => corrected[mistake.round].right = false
    }
  }

  corrected
}

fn last_moves(left: Rows, right: Rows, pattern: [Pair<Bool>]) -> Pair<Move> {
  play.play(left, right, pattern)[pattern.size - 1].moves()
}
