// Tables, games and patterns that the tests of the game, the server and the page all use.
import random
import ./game { Game }
import ./mishearing { Pattern }
import ./pair { Pair }
import ./strategy { Move, Row, Rows, StateNumber, Strategy }

// Reads a pattern with a character for each round: l or r if that side mishears, b if both do, and
// a dot if neither does.
pub fn pattern_of(text: Str) -> Pattern {
  text.bytes.map(c => Pair { left: c is 'l' | 'b', right: c is 'r' | 'b' })
}

pub type ShortGame = Game where it.rounds <= 40

pub fn table_of(rows: [(Move, StateNumber, StateNumber)]) -> Strategy {
  built = rows.map(((move, after_share, after_grab)) => Row { move, after_share, after_grab })
  Strategy { name: "Test", rows: Rows.of(built) else panic("the test's table is wrong") }
}

// Shares four times, and then always grabs.
pub const late_hawk =
  table_of([(:share, 1, 1), (:share, 2, 2), (:share, 3, 3), (:share, 4, 4), (:grab, 4, 4)])

// It waits a round before hitting back.
pub const avenger = table_of([(:share, 0, 1), (:share, 2, 2), (:grab, 0, 0)])

// Any numbers make a table, so that generated ones are as large and tangled as players' are.
pub fn any_rows(first: (Move, u8, u8), rest: [(Move, u8, u8)]) -> Rows {
  rows = [first] + rest[..min(rest.size, 7)]
  table_of(rows.map(((move, a, b)) => (move, Int(a) % rows.size, Int(b) % rows.size))).rows
}

// Feuds seldom flare up again between generated tables, so a test of that needs many pairs.
pub fn many_pairs(seed: u64) -> List<(Rows, Rows)> {
  var rng = random.new(seed), tables = List<Rows>()
  for _ in 0..40 {
    size = 1 + rng.below(strategy.max_states)
    var rows = List<(Move, StateNumber, StateNumber)>()
    for _ in 0..size {
      move = if rng.below(3) == 0 { Move.grab } else { Move.share }
      rows.push((move, rng.below(size), rng.below(size)))
    }

    tables.push(table_of(rows).rows)
  }

  tables.chunks(2).map(two => (copy two[0], copy two[1]))
}
