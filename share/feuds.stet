// Finds the feuds in a leg, and the mishearings behind each.
import ./pair { Pair, Side }
import ./play { Round }
import ./strategy { Move, Rows, StateNumber, max_states }

// Rounds are counted from 0 here, and from 1 on the page.
pub data Mishearing { round: Int, listener: Side }

// A feud lasts from `start` until just before `end`. It has no `causes` if it would have broken out
// anyway.
pub data Feud { start: Int, end: Int, causes: List<Mishearing> }

pub fn Feud.length(self) -> Int { @end - @start }

pub fn Feud.is_misunderstanding(self) -> Bool { not @causes.is_empty() }

const peace = Pair { left: Move.share, right: Move.share }
const neither = Pair { left: false, right: false }

// The rule, as the claims use it: whether the rounds from `first` through `last` make a feud.
pub spec fn is_feud(rounds: [Round], first: Int, last: Int) -> Bool {
  0 <= first < last < rounds.size
    and (every i in first..=last {
      rounds[i].left.move is :grab or rounds[i].right.move is :grab
    })
    and (any i in first..=last { rounds[i].left.move is :grab })
    and (any i in first..=last { rounds[i].right.move is :grab })
}

pub spec fn has_feud(rounds: [Round]) -> Bool {
  any first in 0..rounds.size {
    any last in 0..rounds.size { is_feud(rounds, first, last) }
  }
}

// Whether this is a feud from its first round to its last, with peace or an end of the leg on each
// side of it.
pub spec fn is_whole_feud(rounds: [Round], start: Int, end: Int) -> Bool {
  is_feud(rounds, start, end - 1)
    and (start == 0 or both_share(rounds[start - 1]))
    and (end == rounds.size or both_share(rounds[end]))
}

pub spec fn both_share(round: Round) -> Bool {
  round.left.move is :share and round.right.move is :share
}

// Whether these are all of the leg's feuds and nothing else, each once and in order.
pub spec fn are_the_feuds(rounds: [Round], feuds: [Feud]) -> Bool {
  (every feud in feuds { is_whole_feud(rounds, feud.start, feud.end) })
    and (every i in 1..feuds.size { feuds[i - 1].end < feuds[i].start })
    and every first in 0..rounds.size {
      every last in 0..rounds.size {
        if is_feud(rounds, first, last) {
          any feud in feuds { feud.start <= first and last < feud.end }
        }
      }
    }
}

// Whether nobody is said to have misheard a move that they heard right, or once the feud had broken
// out.
pub spec fn blames_real_mishearings(rounds: [Round], feuds: [Feud]) -> Bool {
  every feud in feuds {
    0 <= feud.start < feud.end <= rounds.size and every cause in feud.causes {
      0 <= cause.round < feud.end
        and rounds[cause.round].turn(cause.listener).mishears
        and not is_feud(rounds, feud.start, cause.round)
    }
  }
}

// How many moves were misheard in these rounds.
pub spec fn misheard_in(rounds: [Round]) -> Int {
  rounds.count(round => round.left.mishears) + rounds.count(round => round.right.mishears)
}

pub spec fn is_played_by(left: Rows, right: Rows, rounds: [Round]) -> Bool {
  rounds == play.play(left, right, rounds.map(round => round.mishearings()))
}

// The leg that two tables would play if they heard everything right.
pub fn heard_right(left: Rows, right: Rows, length: Size) -> List<Round> {
  claim result.size == length and is_played_by(left, right, result)
  claim every round in result { not round.left.mishears and not round.right.mishears }

  play.play(left, right, List.filled(length, neither))
}

// `rounds` is what the two tables played.
pub fn find(left: Rows, right: Rows, rounds: [Round]) -> List<Feud> {
  claim are_the_feuds(rounds, result)
  claim blames_real_mishearings(rounds, result)

  // These limit what a closing has to save.
  claim 3 * result.size <= rounds.size + 1
  claim every feud in result { feud.causes.size <= misheard_in(rounds) }

  // Nobody is blamed for bad luck. If these two would have kept the peace, each feud has a cause.
  claim if is_played_by(left, right, rounds)
      and not has_feud(heard_right(left, right, rounds.size)) {
    every feud in result { feud.is_misunderstanding() }
  }

  unprovoked = spans(heard_right(left, right, rounds.size))
  spec quiet_leg = heard_right(left, right, rounds.size)
  spec is_peaceable = is_played_by(left, right, rounds) and not has_feud(quiet_leg)
  prove if is_peaceable { unprovoked.is_empty() } by {
    prove if not unprovoked.is_empty() {
      is_feud(quiet_leg, unprovoked[0].start, unprovoked[0].outbreak)
    }
  }

  found = spans(rounds)
  var feuds = List<Feud>(), calm_since = 0
  for done, span in found {
    invariant feuds.size == done and every i in 0..done {
      feuds[i].start == found[i].start and feuds[i].end == found[i].end
    }

    invariant if is_peaceable {
      every feud in feuds { feud.is_misunderstanding() }
    }

    var causes = List<Mishearing>()
    if not is_inevitable(left, right, rounds, calm_since, span) {
      causes = blame(left, right, rounds, calm_since, span)
    }

    // If the two would have been done with feuding by now, an older mishearing is still at work.
    if causes.is_empty() and unprovoked.all(other => other.end <= span.outbreak) {
      causes = blame(left, right, rounds, 0, span)
    }

    // With nothing to blame, the quiet leg would have had this feud too.
    prove if is_peaceable and causes.is_empty() { is_feud(quiet_leg, span.start, span.outbreak) }

    feuds.push(Feud { start: span.start, end: span.end, causes })
    calm_since = span.end
  }

  feuds
}

// Where a feud is. `outbreak` is the round by which the trouble had become one.
data Span { start: Size, outbreak: Size, end: Size } where start < outbreak < end

spec fn Span.breaks_out_in(self, rounds: [Round]) -> Bool {
  is_feud(rounds, @start, @outbreak)
    and every at in 0..@outbreak { not is_feud(rounds, @start, at) }
}

// Whether every feud that starts before round `until` is inside one of these.
spec fn covers(rounds: [Round], found: [Span], until: Int) -> Bool {
  every first in 0..until {
    every last in 0..rounds.size {
      if is_feud(rounds, first, last) {
        any span in found { span.start <= first and last < span.end }
      }
    }
  }
}

fn spans(rounds: [Round]) -> List<Span> {
  claim every span in result { span.end <= rounds.size and span.breaks_out_in(rounds) }
  claim every span in result { is_whole_feud(rounds, span.start, span.end) }
  claim every i in 1..result.size { result[i - 1].end < result[i].start }
  claim covers(rounds, result, rounds.size)
  claim 3 * result.size <= rounds.size + 1

  var found = List<Span>(), start = 0
  for end in 0..=rounds.size {
    invariant every at in start..end { rounds[at].moves() != peace }
    invariant start == 0 or start > rounds.size or both_share(rounds[start - 1])
    invariant covers(rounds, found, start) and 3 * found.size <= start

    if end < rounds.size and rounds[end].moves() != peace { continue }
    if outbreak_in(rounds[start..end]) is some(at) {
      found.push(Span { start, outbreak: start + at, end })
    }

    start = end + 1
  }

  found
}

// It takes two to feud, and more than one round.
fn outbreak_in(trouble: [Round]) -> Int? {
  if trouble.size < 2 { return none }
  left_grabs = try trouble.find_where(round => round.left.move is :grab)
  right_grabs = try trouble.find_where(round => round.right.move is :grab)
  max(1, max(left_grabs, right_grabs))
}

// A mishearing just before a feud may be a coincidence, and one long before may be the reason. So
// this plays the leg again with the mishearings from round `since` on put right, and sees whether
// the feud would have broken out anyway.
fn is_inevitable(left: Rows, right: Rows, rounds: [Round], since: Int, span: Span) -> Bool {
  pattern = List.filled_by(rounds.size, at => {
    if at < since { rounds[at].mishearings() } else { neither }
  })

  spans(play.play(left, right, pattern)).any(other => other.start <= span.outbreak < other.end)
}

// Puts the mishearings from round `since` on right, one at a time, and returns those that mattered
// to the feud's opening, which is its moves up to the outbreak.
fn blame(left: Rows, right: Rows, rounds: [Round], since: Int, span: Span) -> List<Mishearing> {
  require 0 <= since <= span.start and span.end <= rounds.size
  claim every cause in result {
    since <= cause.round < span.outbreak and rounds[cause.round].turn(cause.listener).mishears
  }

  claim result.size <= misheard_in(rounds)

  // From the start of the leg, it blames nothing only if the opening needed no mishearing.
  spec is_whole_leg = since == 0 and is_played_by(left, right, rounds)
  spec quiet_leg = heard_right(left, right, rounds.size)
  claim if is_whole_leg and result.is_empty() {
    every at in span.start..=span.outbreak { quiet_leg[at].moves() == rounds[at].moves() }
  }

  prove if is_whole_leg {
    leads_to_opening(left, right, Pair { left: 0, right: 0 }, rounds, 0, span)
  } by {
    real_states_lead_to_opening(left, right, Pair { left: 0, right: 0 }, rounds, 0, span)
  }

  courses = on_course(left, right, rounds, since, span)
  var real: States = Pair { left: 0, right: 0 }
  for at in 0..since { real = step(left, right, real, rounds[at].mishearings()) }

  // `kept` has each harmless mishearing put right, or two that would each have been enough would
  // excuse each other. `clean` has all of them put right so far, to find any that cancel out.
  var kept = real, clean = real, clean_fits = true, causes = List<Mishearing>()
  for at in since..span.outbreak {
    invariant causes.size <= misheard_in(rounds[..at])
    invariant if is_whole_leg {
      (clean.left, clean.right)
        == play.states_after(left, right, List.filled(rounds.size, neither), at)
    }

    invariant if is_whole_leg and clean_fits {
      every i in span.start..at { quiet_leg[i].moves() == rounds[i].moves() }
    }

    invariant if is_whole_leg and causes.is_empty() {
      kept == clean and clean_fits and leads_to_opening(left, right, kept, rounds, at, span)
    }

    course = courses[span.outbreak - at - 1]
    clean_fits = clean_fits and fits(left, right, clean, rounds, at, span)
    var kept_mishears = rounds[at].mishearings(), clean_mishears = rounds[at].mishearings()
    for listener in Side.all {
      if not rounds[at].turn(listener).mishears { continue }
      clean_mishears = put_right(clean_mishears, listener)
      without_it = put_right(kept_mishears, listener)
      if clean_fits and has(course, step(left, right, clean, clean_mishears)) {
        (kept, kept_mishears) = (clean, clean_mishears)
        causes.clear()
      } else if has(course, step(left, right, kept, without_it)) {
        kept_mishears = without_it
      } else {
        causes.push(Mishearing { round: at, listener })
      }
    }

    kept = step(left, right, kept, kept_mishears)
    clean = step(left, right, clean, neither)
  }

  causes
}

type States = Pair<StateNumber>

// By the left side's state, and then the right's.
type StateSet = [[Bool; max_states]; max_states]

fn has(set: StateSet, states: States) -> Bool { set[states.left][states.right] }

// For each round from the outbreak back to the one after `since`, the states from which the real
// mishearings lead to the feud's opening. Playing the leg again for every suspect of every feud
// would take several seconds in the largest tournament.
fn on_course(left: Rows, right: Rows, rounds: [Round], since: Int, span: Span) -> List<StateSet> {
  require 0 <= since <= span.start and span.end <= rounds.size
  claim result.size == span.outbreak - since
  claim every back, course in result {
    is_course(left, right, course, rounds, span.outbreak - back, span)
  }

  var courses = List<StateSet>(), later: StateSet = [[true; max_states]; max_states]
  for at in reverse since + 1..span.outbreak + 1 {
    invariant is_course(left, right, later, rounds, at, span)

    mishears = rounds[at].mishearings()
    var course: StateSet = [[false; max_states]; max_states]
    for left_state in 0..left.size {
      for right_state in 0..right.size {
        invariant every states: States {
          if (states.left < left_state and states.right < right.size)
              or (states.left == left_state and states.right < right_state) {
            has(course, states) == leads_to_opening(left, right, states, rounds, at, span)
          }
        }

        states: States = Pair { left: left_state, right: right_state }
        course[left_state][right_state] = fits(left, right, states, rounds, at, span)
          and has(later, step(left, right, states, mishears))
      }
    }

    courses.push(course)
    later = course
  }

  courses
}

// Before the feud starts any moves will do, and after that they have to be the real ones.
fn fits(left: Rows, right: Rows, states: States, rounds: [Round], at: Int, span: Span) -> Bool {
  at < span.start
    or rounds[at].moves() == Pair { left: left[states.left].move, right: right[states.right].move }
}

// The states after one more round.
fn step(left: Rows, right: Rows, states: States, mishears: Pair<Bool>) -> States {
  (left_row, right_row) = (left[states.left], right[states.right])
  Pair {
    left: left_row.next(if mishears.left { right_row.move.opposite() } else { right_row.move }),
    right: right_row.next(if mishears.right { left_row.move.opposite() } else { left_row.move }),
  }
}

fn put_right(mishears: Pair<Bool>, listener: Side) -> Pair<Bool> {
  if listener is :left {
    Pair { ..mishears, left: false }
  } else {
    Pair { ..mishears, right: false }
  }
}

// ## For the proofs

spec fn are_in(left: Rows, right: Rows, states: States) -> Bool {
  states.left < left.size and states.right < right.size
}

// Whether the real mishearings lead from these states in round `at` to the feud's opening.
spec fn leads_to_opening(
  left: Rows,
  right: Rows,
  states: States,
  rounds: [Round],
  at: Int,
  span: Span,
) -> Bool {
  if at > span.outbreak { return true }
  0 <= at < rounds.size
    and are_in(left, right, states)
    and fits(left, right, states, rounds, at, span)
    and leads_to_opening(
      left,
      right,
      step(left, right, states, rounds[at].mishearings()),
      rounds,
      at + 1,
      span,
    )
}

spec fn is_course(
  left: Rows,
  right: Rows,
  course: StateSet,
  rounds: [Round],
  at: Int,
  span: Span,
) -> Bool {
  every states: States {
    if are_in(left, right, states) {
      has(course, states) == leads_to_opening(left, right, states, rounds, at, span)
    }
  }
}

proof fn real_states_lead_to_opening(
  left: Rows,
  right: Rows,
  states: States,
  rounds: [Round],
  at: Int,
  span: Span,
) {
  require is_played_by(left, right, rounds) and 0 <= at and span.end <= rounds.size
  require (states.left, states.right)
    == play.states_after(left, right, rounds.map(round => round.mishearings()), at)
  claim leads_to_opening(left, right, states, rounds, at, span)

  if at <= span.outbreak {
    real_states_lead_to_opening(
      left,
      right,
      step(left, right, states, rounds[at].mishearings()),
      rounds,
      at + 1,
      span,
    )
  }
}
