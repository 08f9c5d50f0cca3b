// A straight line to cut things back to, such as the narrower cutting line at a mitre. An ear is a
// stretch of a path that goes beyond it and comes back.
import ./point { Point, Vector, rounding }

// The fence is `width` out from `corner`, and may run on past it along `heading` for `limit`.
pub data Fence {
  corner: Point,
  heading: Vector,
  outward: Vector,
  width: F64,
  limit: F64 = F64.infinity(),
}

// Returns how far a point is beyond the fence, which is negative on its near side.
pub fn Fence.excess(self, point: Point) -> F64 {
  point.minus(@corner).vector().dot(@outward) - @width
}

pub fn Fence.is_beyond(self, point: Point) -> Bool { @excess(point) > rounding }

// These return how far past the corner a point is, and the fence's crossing with a straight line.
fn Fence.run_to(self, point: Point) -> F64 { point.minus(@corner).vector().dot(@heading) }

fn Fence.run_to_line(self, from: Point, to: Point) -> F64 {
  share = @excess(from) / (@excess(from) - @excess(to))
  @run_to(from) + (@run_to(to) - @run_to(from)) * share
}

fn Fence.reaches(self, run: F64) -> Bool { run.abs() <= @limit + rounding }

// Whether a line would get back to the fence within its limit, if it went straight on.
pub fn Fence.is_approached_by(self, from: Point, to: Point) -> Bool {
  @excess(to) < @excess(from) and @reaches(@run_to_line(from, to))
}

// Whether a straight edge that left the corner along `lead`, with this allowance, would start out
// beyond the fence and not get back to it within its limit.
pub fn Fence.is_missed_by(self, lead: Vector, allowance: F64) -> Bool {
  unit = lead / lead.length()
  (sine, cosine) = (-unit.dot(@outward), unit.dot(@heading))
  allowance * cosine > @width and allowance - @width * cosine > (@limit + rounding) * sine
}

// Returns two positions in a path, between which its ears can be cut off. The second is before the
// first ear that goes past the limit, or doesn't come back.
pub fn Fence.ears_in(self, path: [Point]) -> (Int, Int) {
  start = path.find_where(point => not @is_beyond(point)) else return (0, 0)
  var end = start
  for at in start..path.size {
    if not @is_beyond(path[at]) {
      end = at
    } else if at + 1 == path.size
        or not (@crossings_beside(path, at) + [path[at]]).all(point => @reaches(@run_to(point))) {
      break
    }
  }

  (start, end)
}

// Returns what takes the place of a point that's beyond the fence, when its ear is cut off.
pub fn Fence.crossings_beside(self, path: [Point], at: Int) -> List<Point> {
  neighbors = [path[(at - 1).floor_mod(path.size)], path[(at + 1) % path.size]]
  neighbors.filter(inner => not @is_beyond(inner)).map(inner => {
    run = if @excess(inner) >= 0.0 { @run_to(inner) } else { @run_to_line(path[at], inner) }
    @corner.moved(@outward * @width + @heading * run)
  })
}

// Returns the part of a ring that isn't beyond the fence.
pub fn Fence.clip(self, ring: [Point]) -> List<Point> {
  var kept = List<Point>()
  for at, point in ring {
    if @is_beyond(point) { kept.extend(@crossings_beside(ring, at)) } else { kept.push(point) }
  }

  kept
}
