// Adds allowances to a sewing line. Each side gets a strip of cloth as wide as its allowance, each
// outside corner gets a patch between its two strips, and the cut goes around the lot. Where strips
// overlap, as at an inside corner, they share the cloth.
import ./boundary
import ./design { Allowance }
import ./lines { Line, ring_through }
import ./outline { Outline }
import ./point { Point, Vector, direction, right_of }

// A corner's patch runs on past each strip by at most this many times the wider allowance.
const miter_limit = 2.0

type Strip { line: Line, heading: Vector, width: F64 }

// Returns the corners of the cutting line, counterclockwise. `allowances` has one for each edge.
// Only a design's sewing line can be an Outline, so what this returns can't be given to it again.
pub fn cutting_line(outline: Outline, allowances: [Allowance]) -> List<Point> {
  strips = outline.sides.map(side => Strip {
    line: side.line,
    heading: direction(side.line.from, side.line.to),
    width: F64(allowances[side.edge]),
  })

  var rim = List<Point>(), strip_ends = List<Line>()
  for at, before in strips {
    after = strips[(at + 1) % strips.size]
    corner = before.line.to
    is_inside_corner = before.line.step().cross(after.line.step()) < 0
    if is_gentle(before, after) {
      rim.push(before.beyond_end(before.width * half_turn_tangent(before, after)))
    } else if is_inside_corner {
      ends = [before.beyond_end(0.0), after.before_start(0.0)]
      rim.extend(ends)
      for end in ends {
        if end != corner { strip_ends.push(Line { from: corner, to: end }) }
      }
    } else {
      rim.extend(patch(before, after))
    }
  }

  boundary.around(ring_through(rim) + strip_ends)
}

// These return points in line with the strip's outer side.
fn Strip.beyond_end(self, distance: F64) -> Point {
  @line.to.moved(right_of(@heading) * @width + @heading * distance)
}

fn Strip.before_start(self, distance: F64) -> Point {
  @line.from.moved(right_of(@heading) * @width - @heading * distance)
}

// Whether two strips are as wide as each other and almost in line, as they are along an arc, so
// that their outer sides meet at one point that's well within the length of both.
fn is_gentle(before: Strip, after: Strip) -> Bool {
  shorter = min(before.line.step().vector().length(), after.line.step().vector().length())
  before.width == after.width
    and before.heading.dot(after.heading) > 0.9
    and before.width * before.heading.cross(after.heading).abs() <= shorter / 2.0
}

fn half_turn_tangent(before: Strip, after: Strip) -> F64 {
  before.heading.cross(after.heading) / (1.0 + before.heading.dot(after.heading))
}

// Returns the way from one strip's outer side to the next, around an outside corner.
fn patch(before: Strip, after: Strip) -> List<Point> {
  (sine, cosine) = (before.heading.cross(after.heading).abs(), before.heading.dot(after.heading))

  // Divided by the sine, these are how far each outer side has to run on to meet the other.
  (run_on, run_back) = (after.width - before.width * cosine, before.width - after.width * cosine)

  // The wider strip already stands out past the narrower one, so the cut just steps between them.
  if run_on <= 0.0 or run_back <= 0.0 { return [before.beyond_end(0.0), after.before_start(0.0)] }

  limit = miter_limit * max(before.width, after.width)
  if max(run_on, run_back) <= limit * sine { return [before.beyond_end(run_on / sine)] }

  // A sharp tip is cut off.
  [before.beyond_end(min(run_on / sine, limit)), after.before_start(min(run_back / sine, limit))]
}
