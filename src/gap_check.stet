// Decides exactly whether two cuts on the roll keep the gap between them. It works on the knife's
// own path, in whole numbers, and shares nothing with the search for a nested layout.
import ./lines { Bounds, Line, ring_through }
import ./piece { Piece }
import ./place { Place }
import ./point { Point }
import ./rules { Gap }

pub data Laid { piece: read Piece, place: Place }

pub fn keeps_gap(one: Laid, other: Laid, gap: Gap) -> Bool {
  claim if result { is_gap_between(one, other, gap) }

  if are_boxes_apart(one.bounds(), other.bounds(), gap) { return true }
  (sides, other_sides) = (one.sides(), other.sides())
  are_all_apart(sides, other_sides, gap)
    and not starts_inside(sides, other_sides)
    and not starts_inside(other_sides, sides)
}

// Either the boxes around the two cuts are the gap apart, or every side of one is that far from
// every side of the other and neither cut is inside the other.
pub spec fn is_gap_between(one: Laid, other: Laid, gap: Gap) -> Bool {
  are_boxes_apart(one.bounds(), other.bounds(), gap)
    or ((every side in one.sides() {
      every far in other.sides() { are_apart(side, far, gap) }
    })
      and not starts_inside(one.sides(), other.sides())
      and not starts_inside(other.sides(), one.sides()))
}

fn Laid.bounds(self) -> Bounds {
  low = Point { x: @place.start, y: @place.across }
  Bounds { low, high: low.plus(Point { x: @piece.length, y: @piece.width }) }
}

fn Laid.sides(self) -> List<Line> {
  ring_through(@piece.cut.map(corner => @place.of(@piece, corner)))
}

fn are_boxes_apart(one: Bounds, other: Bounds, gap: Gap) -> Bool {
  one.high.x + gap <= other.low.x
    or other.high.x + gap <= one.low.x
    or one.high.y + gap <= other.low.y
    or other.high.y + gap <= one.low.y
}

// Halves one list of sides, and each time drops those of the other that are plainly too far away.
fn are_all_apart(sides: [Line], others: [Line], gap: Gap) -> Bool {
  claim if result {
    every side in sides {
      every other in others { are_apart(side, other, gap) }
    }
  }

  if sides.is_empty() or others.is_empty() { return true }
  if sides.size == 1 { return others.all(other => are_apart(sides[0], other, gap)) }

  box = bounds_of(sides)
  near = others.filter(other => not are_boxes_apart(box, other.bounds(), gap))

  half = sides.size / 2
  are_all_apart(sides[..half], near, gap) and are_all_apart(sides[half..], near, gap)
}

fn bounds_of(sides: [Line]) -> Bounds {
  claim every side in sides { holds(result, side.from) and holds(result, side.to) }

  var box = sides[0].bounds()
  for side in sides { box = box.with(side.bounds()) }
  box
}

spec fn holds(box: Bounds, point: Point) -> Bool {
  box.low.x <= point.x <= box.high.x and box.low.y <= point.y <= box.high.y
}

// Two sides that don't touch are nearest at an end of one of them.
fn are_apart(one: Line, other: Line, gap: Gap) -> Bool {
  are_boxes_apart(one.bounds(), other.bounds(), gap)
    or (not one.touches(other)
      and is_far_from(one.from, other, gap)
      and is_far_from(one.to, other, gap)
      and is_far_from(other.from, one, gap)
      and is_far_from(other.to, one, gap))
}

fn is_far_from(point: Point, side: Line, gap: Gap) -> Bool {
  (step, from_start, from_end) = (side.step(), point.minus(side.from), point.minus(side.to))
  if from_start.dot(step) <= 0 { return from_start.dot(from_start) >= gap * gap }
  if from_end.dot(step) >= 0 { return from_end.dot(from_end) >= gap * gap }

  aside = i128(step.cross(from_start))
  aside * aside >= i128(gap * gap) * i128(step.dot(step))
}

// Whether a ring's first corner is inside another ring, which it doesn't touch. That's when an odd
// number of sides pass above it.
fn starts_inside(ring: [Line], other: [Line]) -> Bool {
  corner = ring[0].from
  above = other.count(side => {
    (side.from.x > corner.x) != (side.to.x > corner.x)
      and side.side_of(corner) != side.step().x.sign()
  })

  above % 2 == 1
}
