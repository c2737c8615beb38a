test "each outcome has its own payoff" {
  expect dilemma.earned(:share, :share) == 3 and dilemma.earned(:grab, :grab) == 1
  expect dilemma.earned(:grab, :share) == 5 and dilemma.earned(:share, :grab) == 0
}

test "the number of misheard moves is rounded up" {
  expect usual.misheard_count() == 4
  expect Game { ..usual, rounds: 10, percent_misheard: 1 }.misheard_count() == 1
  expect Game { ..usual, percent_misheard: 0 }.misheard_count() == 0
}
