import ../../share/classics { copycat, tester }

// Each row as its nickname, and those of the states that it leads to.
fn arrows(rows: Rows) -> List<Text> {
  rows.map(
    row => "{row.nickname}: {rows[row.after_share].nickname} {rows[row.after_grab].nickname}"
  )
}

test "removing a state sends its arrows to the start, and leaves the others" {
  expect arrows(without_state(tester.rows, 1))
    == ["Poke: Poke Poke", "Behave: Behave Cross", "Cross: Behave Cross"]
  expect arrows(without_state(tester.rows, 0))
    == ["Listen: Listen Behave", "Behave: Behave Cross", "Cross: Behave Cross"]
}

test "choosing another start changes no arrow" {
  start: StateNumber = each(0, 1, 2, 3)
  moved = starting_in(tester.rows, start)
  expect moved[0].nickname == tester.rows[start].nickname
  expect arrows(moved).sorted() == arrows(tester.rows).sorted()
}

test "a state is reachable only by arrows from the start" {
  expect reachable(tester.rows).size == 4
  expect reachable(starting_in(tester.rows, 2)) == Set.of([0, 3])
  expect reachable(with_new_state(copycat.rows)) == Set.of([0, 1])
}
