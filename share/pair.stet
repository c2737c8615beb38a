// A match has two sides, so most things in it come in pairs.

pub type Side = left | right

pub fn Side.other(self) -> Side {
  if self is :left { :right } else { :left }
}

pub data Pair<T> { left: T, right: T }

pub fn Pair.of<T>(self, side: Side) -> read T {
  if side is :left { @left } else { @right }
}

pub fn Pair.swapped<T: Copy>(self) -> Pair<T> { Pair { left: @right, right: @left } }
