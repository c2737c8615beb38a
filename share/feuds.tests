import ./classics { copycat, dove, forgiver, grudger, hawk, switcher, tester }
import ./game
import ./mishearing { Pattern }
import ./samples { ShortGame, any_rows, avenger, many_pairs, pattern_of, table_of }
import ./strategy { Strategy }

// Each feud as its rounds and then its causes, as in "2..6 1l" for one that left began by
// mishearing round 1.
fn feuds_of(left: Strategy, right: Strategy, pattern: Str) -> List<Text> {
  rounds = play.play(left.rows, right.rows, pattern_of(pattern))
  find(left.rows, right.rows, rounds).map(feud => {
    causes = feud.causes.map(cause => " {cause.round}{cause.listener.name[..1]}").join("")
    "{feud.start}..{feud.end}{causes}"
  })
}

test "a feud is blamed on the mishearing that set it off" {
  expect feuds_of(copycat, copycat, ".l....") == ["2..6 1l"]
  expect feuds_of(switcher, switcher, "r...l....") == ["1..3 0r", "5..7 4l"]
}

test "a forgiven grab isn't a feud, and nor is being robbed without hitting back" {
  expect feuds_of(copycat, forgiver, ".l....") == []
  expect feuds_of(hawk, dove, "......") == []
  expect feuds_of(switcher, forgiver, "......") == []
}

test "a feud that somebody chose has nothing to blame" {
  expect feuds_of(hawk, copycat, "..r...") == ["0..6"]
}

test "a mishearing just before a planned grab isn't blamed" {
  ambusher = table_of([(:share, 1, 1), (:share, 2, 2), (:grab, 2, 2)])
  expect feuds_of(ambusher, copycat, each(".l....", ".r....")) == ["2..6"]
}

test "a mishearing that only brings a feud forward isn't blamed" {
  ambusher = table_of([(:share, 1, 1), (:share, 2, 2), (:grab, 2, 2)])
  expect feuds_of(ambusher, forgiver, ".r....") == ["2..6"]
}

test "a mishearing is blamed if it turns a grab that would have been forgiven into a feud" {
  expect feuds_of(forgiver, tester, "......") == []
  expect feuds_of(forgiver, tester, ".l....") == ["2..4 1l"]
}

test "a mishearing is blamed even if the revenge comes later" {
  brooder = table_of([(:share, 0, 1), (:share, 2, 2), (:share, 3, 3), (:grab, 3, 3)])
  expect feuds_of(brooder, copycat, "l.l....") == ["3..7 0l"]
}

test "both mishearings are blamed if it took two, but not one that was forgiven" {
  expect feuds_of(forgiver, grudger, "l..ll.....") == ["5..10 3l 4l"]
  expect feuds_of(copycat, copycat, ".b...") == ["2..5 1l 1r"]
}

test "two mishearings that cancel out aren't blamed for a later feud" {
  expect feuds_of(copycat, switcher, "lr...r....") == ["6..10 5r"]
}

test "the mishearing that ended one feud isn't blamed for the next" {
  expect feuds_of(copycat, copycat, "l.l..r...") == ["1..3 0l", "6..9 5r"]
}

// ## Feuds that flare up again

test "one mishearing is blamed for every feud that it keeps setting off" {
  expect feuds_of(copycat, avenger, "..l.................")
    == ["5..7 2l", "8..10 2l", "11..13 2l", "14..16 2l", "17..19 2l"]
  expect feuds_of(copycat, avenger, "..r.................")
    == ["4..6 2r", "7..9 2r", "10..12 2r", "13..15 2r", "16..18 2r"]
}

test "mishearings that canceled out aren't blamed for a feud that flares up again" {
  expect feuds_of(copycat, avenger, "..l.....l....l..........")
    == ["5..7 2l", "16..18 13l", "19..21 13l", "22..24 13l"]
}

test "a feud that somebody chose doesn't stop later ones from being misunderstandings" {
  opener = table_of([(:grab, 1, 1), (:share, 2, 2), (:share, 2, 3), (:share, 4, 4), (:grab, 2, 2)])
  expect feuds_of(copycat, opener, ".......l............")
    == ["0..2", "10..12 7l", "13..15 7l", "16..18 7l"]
}

test "if two would have gone on feuding anyway, only mishearings since the last feud count" {
  clock = table_of([(:share, 1, 1), (:share, 2, 2), (:share, 3, 3), (:grab, 0, 0)])
  expect feuds_of(clock, tester, ".r..................") == ["3..5 1r", "7..9", "11..13", "15..17"]
}

// ## Any two tables

test "only a real mishearing is blamed, and one from before the last feud only if feuding was over" (
  left: ((Move, u8, u8), List<(Move, u8, u8)>),
  right: ((Move, u8, u8), List<(Move, u8, u8)>),
  chosen: game.Game,
  seed: u64,
) {
  (left_rows, right_rows) = (any_rows(left.0, left.1), any_rows(right.0, right.1))
  rounds = play.play(left_rows, right_rows, mishearing.draw(chosen, seed))
  unprovoked = find(left_rows, right_rows, heard_right(left_rows, right_rows, rounds.size))
  var calm_since = 0
  for feud in find(left_rows, right_rows, rounds) {
    expect rounds[feud.start..feud.end].all(round => round.moves() != peace)
    expect feud.start == 0 or rounds[feud.start - 1].moves() == peace
    expect feud.end == rounds.size or rounds[feud.end].moves() == peace
    outbreak = feud.start + (outbreak_in(rounds[feud.start..feud.end]) else panic("it's a feud"))
    since = if unprovoked.any(other => other.end > outbreak) { calm_since } else { 0 }
    for cause in feud.causes {
      expect since <= cause.round < outbreak
      expect rounds[cause.round].turn(cause.listener).mishears
    }

    calm_since = feud.end
  }
}

test "if two wouldn't have feuded with everything heard right, every feud names a mishearing" (
  chosen: game.Game,
  seed: u64,
) {
  for (left, right) in many_pairs(seed) {
    quiet = play.play(left, right, pattern_of(".".repeat(chosen.rounds)))
    if not find(left, right, quiet).is_empty() { continue }
    rounds = play.play(left, right, mishearing.draw(chosen, seed))
    expect find(left, right, rounds).all(feud => feud.is_misunderstanding())
  }
}

// ## A slow model
// It follows NOTES.md word for word, and plays the whole leg again to answer each question.

fn is_trouble(round: Round) -> Bool { round.left.move is :grab or round.right.move is :grab }

// Each feud's start, outbreak and end.
fn model_spans(rounds: [Round]) -> List<(Int, Int, Int)> {
  var found = List<(Int, Int, Int)>()
  for start in 0..rounds.size {
    if not is_trouble(rounds[start]) or (start > 0 and is_trouble(rounds[start - 1])) { continue }
    end = start + (rounds[start..].find_where(it => not is_trouble(it)) else rounds.size - start)
    for last in start + 1..end {
      if Side.all.all(side => rounds[start..=last].any(it => it.turn(side).move is :grab)) {
        found.push((start, last, end))
        break
      }
    }
  }

  found
}

fn pattern_with(length: Int, slips: [Mishearing]) -> Pattern {
  var pattern = pattern_of(".".repeat(length))
  for slip in slips {
    if slip.listener is :left {
      pattern[slip.round].left = true
    } else {
      pattern[slip.round].right = true
    }
  }

  pattern
}

data Model { left: Rows, right: Rows, length: Int }

fn Model.leg(self, slips: [Mishearing]) -> List<Round> {
  play.play(@left, @right, pattern_with(@length, slips))
}

fn Model.opening(self, slips: [Mishearing], start: Int, outbreak: Int) -> List<Pair<Move>> {
  @leg(slips)[start..=outbreak].map(round => round.moves())
}

fn Model.causes(
  self,
  slips: [Mishearing],
  since: Int,
  start: Int,
  outbreak: Int,
) -> List<Mishearing> {
  earlier = slips.filter(it => it.round < since)
  if model_spans(@leg(earlier)).any(((from, _, to)) => from <= outbreak < to) { return [] }

  real = @opening(slips, start, outbreak)
  suspects = slips.filter(it => since <= it.round < outbreak)
  var causes = List<Mishearing>()
  for i, suspect in suspects {
    later = suspects[i + 1..]
    if @opening(earlier + later, start, outbreak) == real {
      causes.clear()
    } else if @opening(earlier + causes + later, start, outbreak) != real {
      causes.push(suspect)
    }
  }

  causes
}

fn Model.feuds(self, slips: [Mishearing]) -> List<Feud> {
  unprovoked = model_spans(@leg([]))
  var feuds = List<Feud>()
  for (start, outbreak, end) in model_spans(@leg(slips)) {
    var causes = @causes(slips, feuds.last()?.end else 0, start, outbreak)
    if causes.is_empty() and not unprovoked.any(((_, _, to)) => to - 1 >= outbreak) {
      causes = @causes(slips, 0, start, outbreak)
    }

    feuds.push(Feud { start, end, causes })
  }

  feuds
}

test "the feuds and their blame agree with a slow model" (chosen: ShortGame, seed: u64) {
  pattern = mishearing.draw(chosen, seed)
  var slips = List<Mishearing>()
  for round, mishears in pattern {
    for listener in Side.all {
      if mishears.of(listener) { slips.push(Mishearing { round, listener }) }
    }
  }

  for (left, right) in many_pairs(seed) {
    expect find(left, right, play.play(left, right, pattern))
      == Model { left, right, length: pattern.size }.feuds(slips)
  }
}
