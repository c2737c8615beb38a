import ../../share/classics { forgiver, hawk }
import ../../share/strategy { Row }

fn distance(a: Point, b: Point) -> F64 { (a.x - b.x).hypot(a.y - b.y) }

test "there's an arrow for each move that a state can hear, or one if both lead the same way" {
  expect lay_out(hawk.rows).arrows.map(it => (it.from, it.heard, it.to)) == [(0, none, 0)]
  expect lay_out(forgiver.rows).arrows.map(it => "{it.from} {it.heard?.name else ""} {it.to}")
    == ["0 share 0", "0 grab 1", "1 share 0", "1 grab 2", "2 share 0", "2 grab 2"]
}

test "states fit the drawing without overlapping, and each arrow touches its two" {
  count = each(1..=8)
  rows =
    List.filled_by(count, i => Row { move: :share, after_share: i, after_grab: (i + 3) % count })
  drawing = lay_out(Rows.of(rows) else panic("they all lead inside the table"))
  for i, center in drawing.centers {
    expect state_radius < center.x - drawing.corner.x < drawing.width - state_radius
    expect state_radius < center.y - drawing.corner.y < drawing.height - state_radius
    expect drawing.centers[..i].all(other => distance(center, other) > 3.0 * state_radius)
  }

  for drawn in drawing.arrows {
    expect distance(drawn.curve[0], drawing.centers[drawn.from]) < state_radius + 3.0
    expect distance(drawn.head[0], drawing.centers[drawn.to]) < state_radius + 3.0
  }
}
