// The strip of cloth that each short side of a sewing line gets, which is as wide as its allowance.
import ./design { Allowance }
import ./lines { Line }
import ./outline { Outline, Side }
import ./point { Point, Vector, direction, right_of, rounding }

pub data Strip { line: Line, edge: Int, heading: Vector, width: F64 }

// `allowances` has one for each edge. The strips run counterclockwise.
pub fn of_outline(outline: Outline, allowances: [Allowance]) -> List<Strip> {
  from_leftmost(outline.sides).map(side => Strip {
    line: side.line,
    edge: side.edge,
    heading: direction(side.line.from, side.line.to),
    width: F64(allowances[side.edge]),
  })
}

// Where mitres meet, their order can change the cut. So the work starts at a corner that the shape
// decides, and not at whichever edge was listed first.
fn from_leftmost(sides: [Side]) -> List<Side> {
  first = sides.find_min_by(side => (side.line.from.x, side.line.from.y))
    else panic("an outline has sides")
  sides[first..] + sides[..first]
}

// These return points in line with the strip's outer side.
pub fn Strip.beyond_end(self, distance: F64) -> Point {
  @line.to.moved(right_of(@heading) * @width + @heading * distance)
}

pub fn Strip.before_start(self, distance: F64) -> Point {
  @line.from.moved(right_of(@heading) * @width - @heading * distance)
}

// Returns where one strip's outer side ends, and where the next one's starts.
pub fn ends_of(before: Strip, after: Strip) -> List<Point> {
  [before.beyond_end(0.0), after.before_start(0.0)]
}

// This is positive at an outside corner, and negative at an inside one.
pub fn turn(before: Strip, after: Strip) -> Int { before.line.step().cross(after.line.step()) }

// Whether two strips are parts of one straight side. If that side is drawn aslant, rounding leaves
// the point between them a little inside or outside it.
pub fn is_in_line(before: Strip, after: Strip) -> Bool {
  span = before.line.from.distance_to(after.line.to)
  before.heading.dot(after.heading) > 0.9
    and F64(turn(before, after).abs()) <= 2.0 * rounding * span
}

// Whether two strips are as wide as each other and almost in line, as they are along an arc, so
// that their outer sides meet at one point that's well within the length of both.
pub fn is_gentle(before: Strip, after: Strip) -> Bool {
  shorter = min(before.line.length(), after.line.length())
  before.width == after.width
    and before.heading.dot(after.heading) > 0.9
    and before.width * before.heading.cross(after.heading).abs() <= shorter / 2.0
}

pub fn half_turn_tangent(before: Strip, after: Strip) -> F64 {
  before.heading.cross(after.heading) / (1.0 + before.heading.dot(after.heading))
}
