// The tests' own geometry, in floats. It's kept apart from the program's, so that one slip can't
// change both.
import ./point { Point, Vector }

// Counts the crossings of a ray.
pub fn encloses(corners: [Point], x: F64, y: F64) -> Bool {
  var is_inside = false
  for at, from in corners {
    to = corners[(at + 1) % corners.size]
    if (F64(from.y) > y) != (F64(to.y) > y)
        and x < F64(from.x) + (y - F64(from.y)) * F64(to.x - from.x) / F64(to.y - from.y) {
      is_inside = not is_inside
    }
  }

  is_inside
}

// Measures every pair of sides in floats.
pub fn are_cuts_apart(one: [Point], other: [Point], gap: Int) -> Bool {
  for at, from in one {
    to = one[(at + 1) % one.size]
    for other_at, start in other {
      end = other[(other_at + 1) % other.size]
      if is_between(from, to, start, end) and is_between(start, end, from, to) { return false }
      apart =
        min(distance_to_side(from.vector(), start, end), distance_to_side(start.vector(), from, to))
      if apart < F64(gap) - 0.000_001 { return false }
    }
  }

  not encloses(one, F64(other[0].x), F64(other[0].y))
    and not encloses(other, F64(one[0].x), F64(one[0].y))
}

// Whether the line through `from` and `to` passes between two points.
fn is_between(from: Point, to: Point, one: Point, other: Point) -> Bool {
  step = to.minus(from).vector()
  step.cross(one.minus(from).vector()) * step.cross(other.minus(from).vector()) < 0.0
}

fn distance_to_side(point: Vector, from: Point, to: Point) -> F64 {
  (step, offset) = (to.minus(from).vector(), point - from.vector())
  share = if from == to { 0.0 } else { (offset.dot(step) / step.dot(step)).clamp(0.0, 1.0) }
  (offset - step * share).length()
}

pub fn distance_to_ring(point: Vector, corners: [Point]) -> F64 {
  var least = F64.infinity()
  for at, from in corners {
    least = min(least, distance_to_side(point, from, corners[(at + 1) % corners.size]))
  }

  least
}
