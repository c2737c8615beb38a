// Changes to a strategy's table that touch more than one row.
import ../../share/strategy { Row, Rows, StateNumber, max_states }

// The new state leads back to the start, and nothing leads to it yet.
pub fn with_new_state(rows: Rows) -> Rows {
  require rows.size < max_states

  rows + [Row { move: :share, after_share: 0, after_grab: 0 }]
}

// Whatever led to that state now leads to the start, and every other arrow keeps its target.
pub fn without_state(rows: Rows, gone: StateNumber) -> Rows {
  require gone < rows.size and rows.size > 1

  renumbered(rows[..gone] + rows[gone + 1..], it => if it == gone {
    0
  } else if it > gone {
    it - 1
  } else {
    it
  })
}

// Swaps a state with the first, and keeps every arrow's target.
pub fn starting_in(rows: Rows, start: StateNumber) -> Rows {
  require start < rows.size

  var swapped: List<Row> = copy rows
  swapped.swap(0, start)
  renumbered(swapped, it => if it == start { 0 } else if it == 0 { start } else { it })
}

fn renumbered(rows: [Row], new_number: fn(StateNumber) -> StateNumber) -> Rows {
  rows.map(row => Row {
    ..row,
    after_share: new_number(row.after_share),
    after_grab: new_number(row.after_grab),
  })
}

// The states that play can get to from the start.
pub fn reachable(rows: Rows) -> Set<Int> {
  var found = Set<Int>(), waiting: List<Int> = [0]
  while waiting.pop() is some(state) {
    if found.has(state) { continue }
    found.add(state)
    waiting.push(rows[state].after_share)
    waiting.push(rows[state].after_grab)
  }

  found
}
