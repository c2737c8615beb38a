import ./classics { copycat, dove, forgiver, grudger, hawk, switcher, tester }
import ./samples { pattern_of }
import ./strategy { Strategy }

// Each side's moves, with s for a share and G for a grab.
fn moves(left: Strategy, right: Strategy, pattern: Str) -> (Text, Text) {
  rounds = play(left.rows, right.rows, pattern_of(pattern))
  (spelled(rounds, :left), spelled(rounds, :right))
}

fn spelled(rounds: [Round], side: Side) -> Text {
  rounds.map(round => if round.turn(side).move is :share { "s" } else { "G" }).join("")
}

test "a strategy starts in its first state, and follows what it hears" {
  expect moves(copycat, hawk, "....") == ("sGGG", "GGGG")
  expect moves(forgiver, hawk, "....") == ("ssGG", "GGGG")
  expect moves(switcher, hawk, "....") == ("sGsG", "GGGG")
  expect moves(tester, dove, "......") == ("GsGsGs", "ssssss")
  expect moves(tester, copycat, "......") == ("Gsssss", "sGssss")
}

test "a mishearing misleads only its listener, and doesn't change the move that was made" {
  expect moves(copycat, dove, ".l..") == ("ssGs", "ssss")
  expect moves(copycat, dove, ".r..") == ("ssss", "ssss")
  expect moves(hawk, copycat, ".r..") == ("GGGG", "sGsG")
}

test "one mishearing echoes between copycats, but switchers get over it" {
  expect moves(copycat, copycat, "l.....") == ("sGsGsG", "ssGsGs")
  expect moves(switcher, switcher, "l.....") == ("sGGsss", "ssGsss")
  expect moves(grudger, copycat, "l.....") == ("sGGGGG", "ssGGGG")
}
