// Lays out a strategy's diagram. The states go round a ring, clockwise from the top left.
import ../../share/strategy { Move, Rows }

pub data Point { x: F64, y: F64 }

// `heard` is none for an arrow that's followed whatever is heard. Its line is a Bézier curve
// through `curve`, and `head` is a triangle.
pub data Arrow { from: Int, to: Int, heard: Move?, curve: [Point; 4], head: [Point; 3] }

// `corner` is the top left one.
pub data Drawing {
  corner: Point,
  width: F64,
  height: F64,
  centers: List<Point>,
  arrows: List<Arrow>,
}

pub const state_radius = 36.0
const head_length = 10.0
const half_turn = 3.141592653589793

pub fn lay_out(rows: Rows) -> Drawing {
  centers =
    List.filled_by(rows.size, i => origin.toward(bearing(i, rows.size), ring_radius(rows.size)))
  var arrows = List<Arrow>()
  for from, row in rows {
    if row.after_share == row.after_grab {
      arrows.push(arrow(centers, from, row.after_share, none))
    } else {
      arrows.push(arrow(centers, from, row.after_share, :share))
      arrows.push(arrow(centers, from, row.after_grab, :grab))
    }
  }

  (corner, far_corner) = bounds(centers, arrows)
  Drawing {
    corner,
    width: far_corner.x - corner.x,
    height: far_corner.y - corner.y,
    centers,
    arrows,
  }
}

// A curve stays between its four points, so a box round those has the whole of it.
fn bounds(centers: [Point], arrows: [Arrow]) -> (Point, Point) {
  var low = origin, high = origin
  circles = centers.map(center => (center, state_radius + 4.0))
  for (point, room) in circles + arrows.flat_map(it => it.curve.map(point => (point, 0.0))) {
    low = Point { x: min(low.x, point.x - room), y: min(low.y, point.y - room) }
    high = Point { x: max(high.x, point.x + room), y: max(high.y, point.y + room) }
  }

  (low, high)
}

const origin = Point { x: 0.0, y: 0.0 }

fn Point.toward(self, angle: F64, distance: F64) -> Point {
  Point { x: @x + distance * angle.cos(), y: @y + distance * angle.sin() }
}

fn Point.angle_to(self, other: Point) -> F64 { (other.y - @y).atan2(other.x - @x) }

// The direction of a state from the middle of the ring.
fn bearing(state: Int, count: Int) -> F64 { half_turn * (F64(2 * state - 1) / F64(count) - 0.5) }

// The ring grows so that neighbors stay the same distance apart.
fn ring_radius(count: Int) -> F64 {
  if count == 1 { 0.0 } else { 68.0 / (half_turn / F64(count)).sin() }
}

fn arrow(centers: [Point], from: Int, to: Int, heard: Move?) -> Arrow {
  (start, end) = (centers[from], centers[to])

  // A loop points out of the ring. Any other arrow leaves a little to one side, so that it doesn't
  // cover the one that comes back.
  (leaves, arrives, reach) = if from == to {
    outward = bearing(from, centers.size)
    (outward - 0.5, outward + 0.5, 42.0)
  } else {
    (start.angle_to(end) - 0.24, end.angle_to(start) + 0.24, 20.0)
  }

  tip = end.toward(arrives, state_radius + 2.0)
  neck = tip.toward(arrives, head_length)
  tail = start.toward(leaves, state_radius)
  across = arrives + half_turn / 2.0
  Arrow {
    from,
    to,
    heard,
    curve: [tail, tail.toward(leaves, reach), tip.toward(arrives, reach), neck],
    head: [tip, neck.toward(across, 5.0), neck.toward(across, -5.0)],
  }
}
