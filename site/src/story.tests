import ../../share/classics { copycat, dove, forgiver, grudger, hawk, tester }
import ../../share/game { dilemma }
import ../../share/mishearing
import ../../share/samples { ShortGame, late_hawk, many_pairs, pattern_of, table_of }
import ../../share/strategy { Strategy }

const names: Pair<Text> = Pair { left: "Ann", right: "Bo" }

fn played(left: Strategy, right: Strategy, pattern: Str) -> Match {
  matches.play_match(left.rows, right.rows, dilemma, pattern_of(pattern))
}

fn told(left: Strategy, right: Strategy, pattern: Str) -> List<Text> {
  leg = played(left, right, pattern).first_leg
  leg.feuds.map(feud => "{feud_rounds(feud)}: {feud_reason(feud, leg.rounds, names)}")
}

test "a feud's story says who misheard what, and counts rounds from 1" {
  expect told(copycat, copycat, ".r...")
    == ["Rounds 3–5: Bo misheard a share as a grab in round 2."]
  expect told(copycat, copycat, "..l.......")
    == ["Rounds 4–10: Ann misheard a share as a grab in round 3."]
  expect told(forgiver, grudger, "ll...") == [
    "Rounds 3–5: Ann misheard a share as a grab in round 1. Ann misheard a share as a grab in round 2.",
  ]
}

test "a feud with no mishearing behind it says who began" {
  expect told(copycat, hawk, "...")
    == ["Rounds 1–3: Bo grabbed first. This feud was coming anyway."]
  expect told(hawk, copycat, "...")[0].contains("Ann grabbed first.")
  expect told(hawk, hawk, each("...", "b.."))
    == ["Rounds 1–3: Both grabbed at once. This feud was coming anyway."]
}

test "someone who grabbed early because they misheard isn't said to have chosen to" {
  expect told(copycat, late_hawk, "..l.......") == [
    "Rounds 4–10: Ann grabbed first. Ann had misheard round 3, but this feud was coming anyway.",
  ]
  expect told(copycat, late_hawk, "...l......") == [
    "Rounds 5–10: Both grabbed at once. Ann had misheard round 4, but this feud was coming anyway.",
  ]
  expect told(copycat, late_hawk, "...b......") == [
    "Rounds 5–10: Both grabbed at once. Ann and Bo had misheard round 4, but this feud was coming anyway.",
  ]
}

test "a mishearing isn't mentioned if its listener still shared as the feud began" {
  expect told(forgiver, late_hawk, "...l......")
    == ["Rounds 5–10: Bo grabbed first. This feud was coming anyway."]
}

test "a feud with nothing blamed names just those who began it after mishearing" (
  chosen: ShortGame,
  seed: u64,
) {
  pattern = mishearing.draw(chosen, seed)
  for (left, right) in many_pairs(seed) {
    leg = matches.play_match(left, right, dilemma, pattern).first_leg
    for feud in leg.feuds.filter(it => it.causes.is_empty()) {
      // Both shared in the round before a feud, so whoever heard a grab there was unlucky.
      unlucky = Side.all.filter(side => {
        feud.start > 0
          and leg.rounds[feud.start - 1].heard_by(side) is :grab
          and leg.rounds[feud.start].moves().of(side) is :grab
      })

      story = feud_reason(feud, leg.rounds, names)
      why = story.cut_text(". ").1 else panic("it has two sentences")
      expect Side.all.filter(side => why.contains(names.of(side))) == unlucky
      expect why.contains("had misheard round {feud.start},") == not unlucky.is_empty()
      expect why.lower_ascii().ends_with("this feud was coming anyway.")
    }
  }
}

test "a replay opens at the first mishearing that mattered, even if that's behind a later feud" {
  moody = table_of([(:grab, 0, 1), (:share, 1, 2), (:share, 0, 1)])
  leg = played(moody, copycat, "..r.l.......").first_leg
  expect leg.feuds.map(feud => feud.causes.map(cause => "{cause.round}").join(" "))
    == ["", "4", "2 4"]
  expect opening_round(leg.feuds) == 2
  expect opening_round(played(hawk, copycat, "..r.").first_leg.feuds) == 0
}

test "a table's states are traced from what it heard" {
  rounds = played(dove, forgiver, "rr...").first_leg.rounds
  expect List.filled_by(5, at => state_in(forgiver.rows, :right, rounds, at)) == [0, 1, 2, 0, 0]
}

test "the tallies add up to the score" {
  against_tester = played(tester, dove, ".....")
  expect sum_rows(against_tester, names).map(it => "{it.outcome} {it.rounds} {it.left} {it.right}")
    == [
      "Both shared 4 12 12",
      "Ann alone grabbed 6 30 0",
      "Bo alone grabbed 0 0 0",
      "Both grabbed 0 0 0",
      "Total 10 42 12",
    ]
  expect against_tester.score == Pair { left: 42, right: 12 }
}
