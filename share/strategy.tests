expect letter(0) == "A" and letter(7) == "H"

test "a table has 1 to 8 states, and never leads outside itself" {
  stays = Row { move: :share, after_share: 0, after_grab: 0 }
  expect Rows.of(List.filled(each(1, 8), stays)) is not none
  expect Rows.of(List.filled(each(0, 9), stays)) is none
  expect Rows.of([Row { ..stays, after_share: 1 }]) is none
  expect Rows.of([Row { ..stays, after_grab: 1 }]) is none
}
