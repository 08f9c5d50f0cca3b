// Covers a cut with a few convex parts, which are quick to fit together. They never leave out any
// of the cut, and they follow it into its deepest hollows.
import ./lines { Line }
import ./point { Point, Vector, direction, nearest, right_of }

const max_parts = 48
const max_corners = 16
const fine_swell = 500.0  // In micrometres. A curve isn't followed more closely than this.

// All that a part covers is within `swell` of the ring through its corners, which run
// counterclockwise, and inside the box around them.
pub data Part { corners: List<Point>, swell: F64 }

// Returns the parts of each cut. It starts with one, and while the `budget` lasts, the cuts take
// turns to have a part split at a hollow that's deeper than `min_depth`.
pub fn of_cuts(cuts: [List<Point>], min_depth: F64, budget: Int) -> List<List<Part>> {
  var covers: List<List<Chunk>> = cuts.map(cut => [Chunk(cut)]), left = budget
  for count in 1..max_parts {
    // Fitting two cuts together takes much longer if both have many parts.
    price = 1 + count / 4
    for edit chunks in covers {
      at = chunks.find_max_by(chunk => chunk.hollow?.depth else 0.0) else panic("it has a chunk")
      if left >= price and chunks[at].hollow is some(hollow) and hollow.depth > min_depth {
        chunks.append(split(chunks.remove(at), hollow))
        left -= price
      }
    }
  }

  covers.map(chunks => chunks.map(chunk => simplified(chunk.hull)))
}

// Some of a cut, with its convex hull and its deepest hollow.
type Chunk { ring: List<Point>, hull: List<Point>, hollow: Hollow? }

// The ring's corner `at` is `depth` inside its hull, in the direction `inward`.
type Hollow { at: Int, depth: F64, inward: Vector }

fn Chunk.new(take ring: List<Point>) -> Chunk {
  outer = hull_of(ring)
  hull = outer.map(at => ring[at])
  hollow = deepest_hollow(ring, outer.sorted())
  Chunk { ring, hull, hollow }
}

// Returns the positions of the corners of the points' convex hull, counterclockwise.
fn hull_of(points: [Point]) -> List<Int> {
  order = List.filled_by(points.size, at => at).sorted_by(at => (points[at].x, points[at].y))
  half_hull(points, order) + half_hull(points, order.reversed())
}

// This leaves out the last corner, where the other half starts.
fn half_hull(points: [Point], order: [Int]) -> List<Int> {
  var chain = List<Int>()
  for at in order {
    while chain.last_items(2) is [before, last]
        and points[last].minus(points[before]).cross(points[at].minus(points[last])) <= 0 {
      _ = chain.pop()
    }

    chain.push(at)
  }

  _ = chain.pop()
  chain
}

fn deepest_hollow(ring: [Point], outer: [Int]) -> Hollow? {
  var deepest: Hollow? = none
  for step, first in outer {
    last = outer.get(step + 1) else outer[0] + ring.size
    inward = -right_of(direction(ring[first], ring[last % ring.size]))
    for at in first + 1..last {
      depth = ring[at % ring.size].minus(ring[first]).vector().dot(inward)
      if depth > (deepest?.depth else 0.0) {
        deepest = Hollow { at: at % ring.size, depth, inward }
      }
    }
  }

  deepest
}

// Cuts a chunk in two, straight on from the bottom of its hollow to the side behind it.
fn split(take chunk: Chunk, hollow: Hollow) -> List<Chunk> {
  ring = chunk.ring[hollow.at..] + chunk.ring[..hollow.at]
  var behind: (Int, Point)? = none, least = F64.infinity()
  for at in 1..ring.size - 1 {
    (from, to) = (ring[at].minus(ring[0]).vector(), ring[at + 1].minus(ring[0]).vector())
    (before, after) = (hollow.inward.cross(from), hollow.inward.cross(to))
    if before > 0.0 or after <= 0.0 { continue }

    share = before / (before - after)
    distance = from.mix(to, share).dot(hollow.inward)
    if 0.0 < distance < least {
      least = distance
      behind = (at, just_outside(Line { from: ring[at], to: ring[at + 1] }, share))
    }
  }

  // Where a cut touches itself, a hollow may have no cloth behind it.
  (at, point) = behind else return [Chunk { ..chunk, hollow: none }]
  [Chunk(ring[..=at] + [point]), Chunk([ring[0], point] + ring[at + 1..])]
}

// Returns the point that's this share of the way along a side, rounded away from the cloth.
fn just_outside(side: Line, share: F64) -> Point {
  step = side.step().vector() * share
  side.from.plus(Point {
    x: nearest(if side.step().y > 0 { step.x.ceil() } else { step.x.floor() }),
    y: nearest(if side.step().x > 0 { step.y.floor() } else { step.y.ceil() }),
  })
}

// Starts with a hull's four extremes, and keeps adding the corner that stands furthest out.
fn simplified(hull: [Point]) -> Part {
  var kept = [(1, 0), (0, 1), (-1, 0), (0, -1)][..].map(((x, y)) => {
    hull.find_max_by(corner => corner.dot(Point { x, y })) else panic("a hull has corners")
  })

  loop {
    kept.sort()
    kept.dedup()

    // Taken backward, what stands out of the kept corners' ring is a hollow in it.
    furthest = deepest_hollow(hull.reversed(), kept.reversed().map(at => hull.size - 1 - at))
    if furthest is some(bulge)
        and kept.size < max_corners
        and (bulge.depth > fine_swell or hull.size <= max_corners) {
      kept.push(hull.size - 1 - bulge.at)
    } else {
      return Part { corners: kept.map(at => hull[at]), swell: furthest?.depth else 0.0 }
    }
  }
}
