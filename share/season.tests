fn all_points(totals: [Int]) -> List<Int> { totals.map(mine => points(totals, mine)) }

expect all_points([128, 78, 60]) == [5, 3, 1]
expect all_points([138, 138, 138, 84]) == [5, 5, 5, 1]
expect all_points([100, 0]) == [3, 1]
expect all_points([0, 0]) == [2, 2]

test "a tournament gives out the same number of points, however it ends" (totals: List<u8>) {
  expect all_points(totals.map(total => Int(total % 4))).sum() == totals.size * totals.size
}
