// A straight line to cut things back to, such as the narrower cutting line at a mitre.
import ./point { Point, Vector, rounding }

// The fence is `width` out from `corner`, and runs along `heading`.
pub data Fence { corner: Point, heading: Vector, outward: Vector, width: F64 }

// Returns how far a point is beyond the fence, which is negative on its near side.
pub fn Fence.excess(self, point: Point) -> F64 {
  point.minus(@corner).vector().dot(@outward) - @width
}

pub fn Fence.is_beyond(self, point: Point) -> Bool { @excess(point) > rounding }

// These return how far past the corner a point is, and the fence's crossing with a straight line.
pub fn Fence.run_to(self, point: Point) -> F64 { point.minus(@corner).vector().dot(@heading) }

pub fn Fence.run_to_line(self, from: Point, to: Point) -> F64 {
  share = @excess(from) / (@excess(from) - @excess(to))
  @run_to(from) + (@run_to(to) - @run_to(from)) * share
}

// Returns what takes the place of a point that's beyond the fence, when a path is cut back.
pub fn Fence.crossings_beside(self, path: [Point], at: Int) -> List<Point> {
  neighbors = [path[(at - 1).floor_mod(path.size)], path[(at + 1) % path.size]]
  neighbors.filter(inner => not @is_beyond(inner)).map(inner => {
    run = if @excess(inner) >= 0.0 { @run_to(inner) } else { @run_to_line(path[at], inner) }
    @corner.moved(@outward * @width + @heading * run)
  })
}

// Returns the part of a ring that isn't beyond the fence.
pub fn Fence.clip(self, ring: [Point]) -> List<Point> {
  var kept = List<Point>()
  for at, point in ring {
    if @is_beyond(point) { kept.extend(@crossings_beside(ring, at)) } else { kept.push(point) }
  }

  kept
}
