// Where one piece mustn't go, because of another. Two convex parts are too close just when the
// moving one's place is inside a convex zone: the sum of the fixed part, the moving part turned end
// for end, and a circle whose radius is the gap.
import ./cover { Part }
import ./lines { Bounds, covering, ring_through }
import ./point { Point, Vector, nearest, square }

// A zone's rounded corners have a side that faces each of these ways, and its opposite.
const compass: List<(Int, Int)> = [
  (1, 0),
  (12, 5),
  (1, 1),
  (5, 12),
  (0, 1),
  (-5, 12),
  (-1, 1),
  (-12, 5),
]

// So each side of a zone runs on for at most this share of the gap, before it meets the next.
const overrun = 0.21

// A side of a convex part. It faces `outward`, and may have no length.
type Facet { from: Vector, outward: Vector, angle: F64 }

// The facets are in order of their angles, which is counterclockwise.
pub type Convex { facets: List<Facet>, bounds: Bounds, swell: F64 }

pub fn Convex.new(part: Part) -> Convex {
  normals = ring_through(part.corners).map(side => Point { x: side.step().y, y: -side.step().x })
    + compass.flat_map(((x, y)) => [Point { x, y }, Point { x: -x, y: -y }])
  var facets = normals.map(normal => {
    from = part.corners.max_by(corner => (corner.dot(normal), corner.cross(normal)))
      else panic("a part has corners")
    toward = normal.vector()
    Facet {
      from: from.vector(),
      outward: toward / toward.length(),
      angle: toward.y.atan2(toward.x),
    }
  })

  facets.sort_by(facet => facet.angle)
  facets.dedup_by(facet => facet.angle.bits())
  Convex { facets, bounds: covering(part.corners.map(Bounds.at)), swell: part.swell }
}

// A zone's side runs counterclockwise from `from`, for `length`. The zone is behind it.
pub data Wall { from: Vector, outward: Vector, length: F64 }

// A zone is what's inside `bounds` and behind each of its walls. The walls run on past its
// corners, and so may be up to `overhang` outside its bounds.
pub data Zone { bounds: Bounds, walls: List<Wall>, overhang: Int }

// Returns the box around a zone.
pub fn bounds(fixed: Convex, turned: Convex, shift: Point, gap: Int) -> Bounds {
  Bounds {
    low: fixed.bounds.low.plus(turned.bounds.low).plus(shift),
    high: fixed.bounds.high.plus(turned.bounds.high).plus(shift),
  }.grown(square(gap))
}

// Returns the sum of two parts and the gap, moved by `shift`. It's only right between y = 0 and
// `top`, since it leaves out the walls that are wholly above or below.
pub fn zone(fixed: Convex, turned: Convex, shift: Point, gap: Int, top: Int) -> Zone {
  // A place on a slanting wall will be rounded to the grid. One on any other wall is exact.
  slanting_gap = F64(gap) + fixed.swell + turned.swell + point.rounding
  extra = overrun * slanting_gap + 2.0 * (fixed.swell + turned.swell)
  var walls = List<Wall>(), one = 0, other = 0
  walls.reserve(fixed.facets.size + turned.facets.size)
  var from = fixed.facets[0].from + turned.facets[0].from + shift.vector()

  // Both lists end with the same point of the compass.
  while one < fixed.facets.size {
    lead = fixed.facets[one].angle - turned.facets[other].angle
    outward = if lead <= 0.0 { fixed.facets[one].outward } else { turned.facets[other].outward }
    if lead <= 0.0 { one += 1 }
    if lead >= 0.0 { other += 1 }
    to = fixed.corner(one) + turned.corner(other) + shift.vector()
    out = outward * if outward.x == 0.0 or outward.y == 0.0 { F64(gap) } else { slanting_gap }
    if max(from.y, to.y) + out.y + extra >= 0.0 and min(from.y, to.y) + out.y - extra <= F64(top) {
      heading = outward.perpendicular()
      walls.push(Wall {
        from: from + out - heading * extra,
        outward,
        length: (to - from).dot(heading) + 2.0 * extra,
      })
    }

    from = to
  }

  Zone {
    bounds: bounds(fixed, turned, shift, gap),
    walls,
    overhang: nearest(slanting_gap + extra) - gap + 1,
  }
}

fn Convex.corner(self, at: Int) -> Vector {
  @facets[if at == @facets.size { 0 } else { at }].from
}

// In micrometres. A point that's no deeper than this in a zone is taken to be on its wall.
pub const slack = 0.01

// If a point is inside the zone, returns how far it has to go along `heading` to get out.
pub fn Zone.way_out(self, point: Vector, heading: Vector) -> F64? {
  (low, high) = (point - @bounds.low.vector(), @bounds.high.vector() - point)
  if low.x <= slack or high.x <= slack or low.y <= slack or high.y <= slack { return none }

  var distance = F64.infinity()
  for wall in @walls {
    depth = (wall.from - point).dot(wall.outward)
    if depth <= slack { return none }

    rate = heading.dot(wall.outward)
    if rate > 0.0 and depth < distance * rate { distance = depth / rate }
  }

  distance
}
