// Convex regions to keep a point out of, and the clear stretches that they leave along a straight
// line.
import vectors { vec2 }
import ./lines { Line }
import ./point { Point, Vector, right_of }

// The points whose dot product with `axis` is between `low` and `high`.
type Band { axis: Vector, low: F64, high: F64 }

// The points that are in all three bands, which a box covers as it slides between two points.
pub type Obstacle { bands: [Band; 3], from: Vector, to: Vector, half: Vector }

// Returns where the center of a box mustn't be, if the box is to miss the line between two points.
// `half` is half of the box's size.
pub fn near_line(from: Vector, to: Vector, half: Vector) -> Obstacle {
  Obstacle {
    bands: [
      band_around(from, to, half, vec2(1.0, 0.0)),
      band_around(from, to, half, vec2(0.0, 1.0)),
      band_around(from, to, half, right_of(to - from)),
    ],
    from,
    to,
    half,
  }
}

// Returns the same for a line and a box that are on the grid.
pub fn beside_line(line: Line, half: Point) -> Obstacle {
  near_line(line.from.vector(), line.to.vector(), half.vector())
}

// Whether any of the obstacle's points has a dot product with `axis` between `low` and `high`.
pub fn Obstacle.reaches(self, axis: Vector, low: F64, high: F64) -> Bool {
  band = band_around(@from, @to, @half, axis)
  band.low <= high and low <= band.high
}

fn band_around(from: Vector, to: Vector, half: Vector, axis: Vector) -> Band {
  (one, other, margin) = (axis.dot(from), axis.dot(to), axis.abs().dot(half))
  Band { axis, low: min(one, other) - margin, high: max(one, other) + margin }
}

// Returns the distances from `origin` at which a line enters and leaves the obstacle.
fn Obstacle.span(self, origin: Vector, heading: Vector) -> (F64, F64)? {
  var enters = -F64.infinity(), leaves = F64.infinity()
  for band in @bands {
    (start, rate) = (band.axis.dot(origin), band.axis.dot(heading))
    if rate != 0.0 {
      (one, other) = ((band.low - start) / rate, (band.high - start) / rate)
      enters = max(enters, min(one, other))
      leaves = min(leaves, max(one, other))
      if enters >= leaves { return none }
    } else if not (band.low <= start <= band.high) {
      return none
    }
  }

  (enters, leaves)
}

// Returns the point that's nearest to `origin` in each clear stretch of a line, between two
// obstacles.
pub fn clear_points(obstacles: [Obstacle], origin: Vector, heading: Vector) -> List<Vector> {
  var spans = obstacles.filter_map(obstacle => obstacle.span(origin, heading))
  spans.sort_by(span => span.0)

  var found = List<Vector>(), clear_from = (spans.first() else return []).1
  for (enters, leaves) in spans {
    if clear_from < enters {
      found.push(origin + heading * max(clear_from, min(enters, 0.0)))
    }

    clear_from = max(clear_from, leaves)
  }

  found
}

// Returns a straight line that runs `margin` outside each side of the obstacle, as its nearest
// point to `near` and its heading. Every clear place among some obstacles has one of these along
// its edge.
pub fn Obstacle.skirting(self, near: Vector, margin: F64) -> List<(Vector, Vector)> {
  var lines = List<(Vector, Vector)>()
  for band in @bands {
    // A box that doesn't slide has only four sides.
    unit = band.axis.normalize() else continue
    size = band.axis.length()
    for level in [band.low / size - margin, band.high / size + margin] {
      lines.push((near + unit * (level - unit.dot(near)), right_of(unit)))
    }
  }

  lines
}
