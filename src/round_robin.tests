import ../share/classics { copycat, dove, hawk }
import ../share/game { dilemma }
import ../share/samples { avenger, pattern_of }

test "every entry meets every other, and is credited with its own side's score" {
  meetings = play_all([copycat.rows, hawk.rows, dove.rows], dilemma, pattern_of("...."))
  points = List.filled_by(3, entry => bouts_of(meetings, entry).map(it => it?.points))
  expect points[0] == [none, some(6), some(24)]
  expect points[1] == [some(16), none, some(40)]
  expect points[2] == [some(24), some(0), none]
  expect total(bouts_of(meetings, 1)) == 56
}

test "a bout counts the feuds of both legs, and which were misunderstandings" {
  meetings = play_all([copycat.rows, copycat.rows, hawk.rows], dilemma, pattern_of(".l...."))
  [_, some(with_twin), some(with_hawk)] = bouts_of(meetings, 0) else panic("it met both")
  expect with_twin == Bout {
    points: 32,
    share_count: 8,
    feud_count: 2,
    misunderstanding_count: 2,
    longest_misunderstanding: 4,
  }

  expect with_hawk == Bout {
    points: 9,
    share_count: 3,
    feud_count: 2,
    misunderstanding_count: 0,
    longest_misunderstanding: 0,
  }
}

test "wherever one mishearing falls, every feud of Copycat and Avenger counts as a misunderstanding" {
  at = each(0..50)
  pattern = pattern_of(".".repeat(at) + each("l", "r") + ".".repeat(49 - at))
  meetings = play_all([copycat.rows, avenger.rows], dilemma, pattern)
  for entry in 0..2 {
    met = bouts_of(meetings, entry)[1 - entry] else panic("they met")
    expect met.misunderstanding_count == met.feud_count
    expect met.longest_misunderstanding == if at <= 46 { 2 } else { 0 }
  }
}

test "equal totals share a place, and the next is skipped" {
  expect places([5, 9, 9, 1]).map(place => (place.entry, place.rank))
    == [(1, 1), (2, 1), (0, 3), (3, 4)]
  expect places([]).is_empty()
}
