// What a replay says about a match. Each sentence is in the past tense and has its names first, so
// that "You" can be one.
import fields
import ../../share/feuds { Feud, Mishearing }
import ../../share/matches { Match }
import ../../share/pair { Pair, Side }
import ../../share/play { Round }
import ../../share/strategy { Move, Rows }

pub fn feud_rounds(feud: Feud) -> Text { "Rounds {feud.start + 1}–{feud.end}" }

pub fn feud_reason(feud: Feud, rounds: [Round], names: Pair<Text>) -> Text {
  if feud.is_misunderstanding() {
    return feud.causes.map(cause => what_was_misheard(cause, rounds, names)).join(" ")
  }

  opening = match (rounds[feud.start].left.move, rounds[feud.start].right.move) {
    (:grab, :share) => "{names.left} grabbed first."
    (:share, :grab) => "{names.right} grabbed first."
    else => "Both grabbed at once."
  }

  unlucky = Side.all.filter(side => {
    feud.start > 0
      and rounds[feud.start - 1].turn(side).mishears
      and rounds[feud.start].turn(side).move is :grab
  })

  if unlucky.is_empty() { return "{opening} This feud was coming anyway." }
  who = unlucky.map(side => copy names.of(side)).join(" and ")
  "{opening} {who} had misheard round {feud.start}, but this feud was coming anyway."
}

fn what_was_misheard(mistake: Mishearing, rounds: [Round], names: Pair<Text>) -> Text {
  heard = rounds[mistake.round].heard_by(mistake.listener)
  "{names.of(mistake.listener)} misheard a {heard.opposite().name} as a {heard.name} in round {mistake.round + 1}."
}

// A replay opens at the first mishearing that mattered, which needn't be behind the first feud.
pub fn opening_round(all_feuds: [Feud]) -> Int {
  all_feuds.flat_map(feud => feud.causes).map(cause => cause.round).min() else 0
}

// The state that a table was in as it played round `at`. Only its owner has the table to ask with.
pub fn state_in(rows: Rows, side: Side, rounds: [Round], at: Int) -> Int {
  var state = 0
  for round in rounds[..at] { state = rows[state].next(round.heard_by(side)) }
  state
}

// One row of the sum that gives a match's score.
pub data SumRow { id: Text, outcome: Text, rounds: Int, left: Int, right: Int }

pub SumRow is fields.Fields

// A row for each way that a round can go, and then their total.
pub fn sum_rows(played: Match, names: Pair<Text>) -> List<SumRow> {
  var rows: List<SumRow> = [
    sum_row(played, "Both shared", :share, :share),
    sum_row(played, "{names.left} alone grabbed", :grab, :share),
    sum_row(played, "{names.right} alone grabbed", :share, :grab),
    sum_row(played, "Both grabbed", :grab, :grab),
  ]

  rows.push(SumRow {
    id: "total",
    outcome: "Total",
    rounds: rows.sum(row => row.rounds),
    left: rows.sum(row => row.left),
    right: rows.sum(row => row.right),
  })

  rows
}

fn sum_row(played: Match, outcome: Str, left: Move, right: Move) -> SumRow {
  rounds = (played.first_leg.rounds + played.second_leg.rounds).count(
    round => round.moves() == Pair { left, right }
  )
  SumRow {
    id: "{left.name}-{right.name}",
    outcome,
    rounds,
    left: rounds * played.payoffs.earned(left, right),
    right: rounds * played.payoffs.earned(right, left),
  }
}
