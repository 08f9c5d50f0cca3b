// One line or circular arc. Everything is worked out from the chord and never from the center,
// which for a sail's shallow curves can be kilometres away.
import ./point { Point, Vector, direction, nearest, rotated }

// The most that a flattened arc strays from the true one, in micrometres.
pub const flatness = 10.0

// `bow` is how far the middle stands to the left of the chord.
pub type Curve { pub readonly from: Point, pub readonly to: Point, bow: Int } where from != to

pub table Flaw | message: Str {
  no_length    | "ends where it starts"
  too_round    | "is more than a half circle"
}

pub fn Curve.new(from: Point, to: Point, bow: Int) -> Curve fails Flaw {
  if from == to { fail :no_length }

  // The extra micrometre lets in a half circle whose radius had to be rounded.
  if F64(bow.abs()) > from.distance_to(to) / 2.0 + 1.0 { fail :too_round }
  Curve { from, to, bow }
}

pub fn Curve.reversed(self) -> Curve { Curve { from: @to, to: @from, bow: -@bow } }

fn Curve.chord(self) -> F64 { @from.distance_to(@to) }

// The angle from the chord to the curve at its start, which is half of the angle that it spans.
fn Curve.half_angle(self) -> F64 { 2.0 * (2.0 * F64(@bow) / @chord()).atan() }

pub fn Curve.length(self) -> F64 {
  if @bow == 0 { @chord() } else { @chord() * @half_angle() / @half_angle().sin() }
}

// Returns the point that's this fraction of the way along the curve.
pub fn Curve.point_at(self, fraction: F64) -> Point { @from.moved(@step_to(fraction)) }

// Returns the way from the curve's start to that point, before it's rounded.
pub fn Curve.step_to(self, fraction: F64) -> Vector {
  angle = @half_angle()
  share = if @bow == 0 { fraction } else { (angle * fraction).sin() / angle.sin() }
  rotated(@to.minus(@from).vector(), angle * (1.0 - fraction)) * share
}

// Returns the unit tangent that's this fraction of the way along the curve.
pub fn Curve.heading_at(self, fraction: F64) -> Vector {
  rotated(direction(@from, @to), @half_angle() * (1.0 - 2.0 * fraction))
}

// Returns the corners of a path of short lines that follows the curve, without its end.
pub fn Curve.flattened(self) -> List<Point> {
  // An arc is always worked from the same end, so that it's rounded alike however it was drawn.
  if @bow != 0 and (@to.x, @to.y) < (@from.x, @from.y) {
    backward = @reversed().flattened()
    return [@from] + backward[1..].reversed()
  }

  // Each of n equal pieces has a bow of at most 1.25 * bow / n^2, even in a half circle. An even
  // number of them puts a corner at the arc's middle, so a panel's drawn depth is kept exactly.
  halves = nearest((1.25 * F64(@bow.abs()) / flatness).sqrt().ceil()).ceil_div(2)
  pieces = if F64(@bow.abs()) <= flatness { 1 } else { 2 * halves }
  List.filled_by(pieces, at => @point_at(F64(at) / F64(pieces)))
}
