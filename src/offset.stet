// Adds allowances to a sewing line. Each side gets a strip of cloth as wide as its allowance, each
// outside corner gets a patch between its two strips, and the cut goes around the lot. Where strips
// overlap, as at an inside corner, they share the cloth. At an outside corner between unequal
// allowances, the wider one is cut back to the narrower one's line. Where the strips close a slot,
// they may leave an opening behind it.
import ./boundary { Cloth }
import ./design { Allowance }
import ./fence { Fence }
import ./lines { Line, ring_through }
import ./opening
import ./outline { Outline, Side }
import ./point { Point, Vector, direction, right_of, rounding }

// A corner's patch runs on past each strip by at most this many times the wider allowance.
const miter_limit = 2.0

// How far along the wider edge a corner looks, to tell whether it's nearly in line. In micrometres.
const lead_length = 10_000.0

type Strip { line: Line, edge: Int, heading: Vector, width: F64 }

// `rim` is the way from one strip's outer side to the next one's. At an inside corner, `wedge` is a
// ring that closes the ends of both strips.
type Joint { rim: List<Point>, wedge: List<Point> = [] }

// The corners of a panel's outer cut, counterclockwise, and of each opening in it, clockwise. So
// the cloth is always on the left.
pub data CuttingLines { outer: List<Point>, openings: List<List<Point>> }

// `allowances` has one for each edge. Only a design's sewing line can be an Outline, so what this
// returns can't be given to it again.
pub fn cutting_lines(outline: Outline, allowances: [Allowance]) -> CuttingLines {
  strips = from_leftmost(outline.sides).map(side => Strip {
    line: side.line,
    edge: side.edge,
    heading: direction(side.line.from, side.line.to),
    width: F64(allowances[side.edge]),
  })

  var joints =
    List.filled_by(strips.size, at => joint_between(strips[at], strips[(at + 1) % strips.size]))
  for at in unequal_corners(strips) { cut_off_ears(edit joints, outline, strips, at) }

  var lines = ring_through(joints.flat_map(joint => joint.rim))
  var cloth = List.filled(lines.size, Cloth { layers: 1 })
  for at, is_buried in are_wedges_buried(strips) {
    lines.append(ring_through(joints[at].wedge))

    // A wedge runs clockwise. It's a layer of cloth, and gives back another that the rim takes from
    // the strips by cutting straight across it.
    cloth.grow_to(lines.size, Cloth { layers: -2, is_buried })
  }

  found = boundary.of(lines, cloth)
  CuttingLines { outer: found.outer, openings: found.holes.filter_map(hole => opening.of(hole)) }
}

// A run of equal strips covers all that's within their width of a corner, unless the corner is near
// an end of the run, where the strips stop and a mitre may cut them back.
fn are_wedges_buried(strips: [Strip]) -> List<Bool> {
  widest = strips.max_by(strip => strip.width)?.width else panic("an outline has sides")
  ends = List
    .filled_by(strips.size, at => at)
    .filter(at => strips[at].width != strips[(at + 1) % strips.size].width)
  List.filled_by(strips.size, at => {
    next = ends.partition_point(end => end < at)
    ends.is_empty() or [next - 1, next].all(end => {
      apart = strips[ends[end.floor_mod(ends.size)]].line.to.minus(strips[at].line.to)
      apart.vector().length() > (miter_limit + 2.0) * widest
    })
  })
}

// Where mitres meet, their order can change the cut. So the work starts at a corner that the shape
// decides, and not at whichever edge was listed first.
fn from_leftmost(sides: [Side]) -> List<Side> {
  first = sides.find_min_by(side => (side.line.from.x, side.line.from.y))
    else panic("an outline has sides")
  sides[first..] + sides[..first]
}

// This is positive at an outside corner, and negative at an inside one.
fn turn(before: Strip, after: Strip) -> Int { before.line.step().cross(after.line.step()) }

// Whether two strips are parts of one straight side. If that side is drawn aslant, rounding leaves
// the point between them a little inside or outside it.
fn is_in_line(before: Strip, after: Strip) -> Bool {
  span = after.line.to.minus(before.line.from).vector().length()
  before.heading.dot(after.heading) > 0.9
    and F64(turn(before, after).abs()) <= 2.0 * rounding * span
}

fn joint_between(before: Strip, after: Strip) -> Joint {
  if is_gentle(before, after) {
    Joint { rim: [before.beyond_end(before.width * half_turn_tangent(before, after))] }
  } else if turn(before, after) < 0 {
    ends: List<Point> = [before.beyond_end(0.0), after.before_start(0.0)]
    Joint { rim: ends, wedge: ends + [before.line.to] }
  } else {
    Joint { rim: patch(before, after) }
  }
}

// These return points in line with the strip's outer side.
fn Strip.beyond_end(self, distance: F64) -> Point {
  @line.to.moved(right_of(@heading) * @width + @heading * distance)
}

fn Strip.before_start(self, distance: F64) -> Point {
  @line.from.moved(right_of(@heading) * @width - @heading * distance)
}

// Whether two strips are as wide as each other and almost in line, as they are along an arc, so
// that their outer sides meet at one point that's well within the length of both.
fn is_gentle(before: Strip, after: Strip) -> Bool {
  shorter = min(before.line.step().vector().length(), after.line.step().vector().length())
  before.width == after.width
    and before.heading.dot(after.heading) > 0.9
    and before.width * before.heading.cross(after.heading).abs() <= shorter / 2.0
}

fn half_turn_tangent(before: Strip, after: Strip) -> F64 {
  before.heading.cross(after.heading) / (1.0 + before.heading.dot(after.heading))
}

// Returns the way from one strip's outer side to the next, around an outside corner.
fn patch(before: Strip, after: Strip) -> List<Point> {
  (sine, cosine) = (before.heading.cross(after.heading).abs(), before.heading.dot(after.heading))

  // Divided by the sine, these are how far each outer side has to run on to meet the other.
  (run_on, run_back) = (after.width - before.width * cosine, before.width - after.width * cosine)

  // The wider strip already stands out past the narrower one, so the rim just steps between them.
  if run_on <= 0.0 or run_back <= 0.0 { return [before.beyond_end(0.0), after.before_start(0.0)] }

  limit = miter_limit * max(before.width, after.width)
  if max(run_on, run_back) <= limit * sine { return [before.beyond_end(run_on / sine)] }

  // A sharp tip is cut off.
  [before.beyond_end(min(run_on / sine, limit)), after.before_start(min(run_back / sine, limit))]
}

// Returns the strips that end at an outside corner between unequal allowances. The widest come
// first, since a narrower one's mitre may run past a short edge and through theirs. Among equals
// the sharpest comes first, so that a panel's mirror image takes them in the same order.
fn unequal_corners(strips: [Strip]) -> List<Int> {
  var corners = List<(Int, F64, F64)>()
  for at, before in strips {
    after = strips[(at + 1) % strips.size]
    if before.width != after.width and turn(before, after) > 0 and not is_in_line(before, after) {
      corners.push((at, min(before.width, after.width), before.heading.dot(after.heading)))
    }
  }

  corners.sorted_by(((_, narrower, cosine)) => (-narrower, cosine)).map(corner => corner.0)
}

// Ends the wider allowance on the narrower one's line, at the outside corner after strip `at`. An
// ear that's too long to cut off is left as a step.
fn cut_off_ears(edit joints: [Joint], outline: Outline, strips: [Strip], at: Int) {
  (before, after) = (strips[at], strips[(at + 1) % strips.size])
  (narrow, wide, way) = if before.width < after.width {
    (before, after, 1)
  } else {
    (after, before, -1)
  }

  fence = Fence {
    corner: before.line.to,
    heading: narrow.heading * F64(way),
    outward: right_of(narrow.heading),
    width: narrow.width,
    limit: miter_limit * max(before.width, after.width),
  }

  // An edge that sets out nearly in line steps, however soon it turns away.
  if fence.is_missed_by(outline.lead(wide.edge, fence.corner, lead_length), wide.width) { return }

  // The path follows the rim away from the corner. `owners` has each point's position in `near`.
  near = joints_near(fence, joints, strips, at, way)
  var path = List<Point>(), owners = List<Int>()
  for owner, joint in near {
    if way < 0 { joints[joint].rim.reverse() }
    path.append(replace(edit joints[joint].rim, []))
    owners.grow_to(path.size, owner)
  }

  (start, end) = fence.ears_in(path)
  for step, point in path {
    edit joint = joints[near[owners[step]]]
    if start < step < end and fence.is_beyond(point) {
      joint.rim.extend(fence.crossings_beside(path, step))
      joint.wedge = fence.clip(joint.wedge)
    } else {
      joint.rim.push(point)
    }
  }

  // A joint whose rim another mitre took may still have a wedge in this one's ears.
  if start < end {
    for owner in owners[start] + 1..owners[end] {
      edit joint = joints[near[owner]]
      joint.wedge = fence.clip(joint.wedge)
    }
  }

  if way < 0 {
    for joint in near { joints[joint].rim.reverse() }
  }
}

// Returns the joints whose rim may be part of the corner's ears, going away from it.
fn joints_near(fence: Fence, joints: [Joint], strips: [Strip], at: Int, way: Int) -> List<Int> {
  wider_edge = strips[if way > 0 { (at + 1) % strips.size } else { at }].edge
  var near: List<Int> = [at], was_beyond = false
  for distance in 1..strips.size {
    next = (at + way * distance).floor_mod(strips.size)
    (before, after) = (strips[next], strips[(next + 1) % strips.size])

    // Only allowance is ever cut off, and never the panel itself.
    if fence.is_beyond(before.line.to) { break }

    (edge, from, to) = if way > 0 {
      (before.edge, before.before_start(0.0), before.beyond_end(0.0))
    } else {
      (after.edge, after.beyond_end(0.0), after.before_start(0.0))
    }

    // An edge that's nearly in line steps, even if it's too short for the mitre. That's judged on
    // its strips and not on the rim, which the mitre at its other end may have cut already.
    ends_beyond = before.edge != after.edge and fence.is_beyond(to)
    comes_back =
      edge == wider_edge and (was_beyond or fence.is_beyond(from)) and not fence.is_beyond(to)
    if (ends_beyond or comes_back) and not fence.is_approached_by(from, to) { break }

    was_beyond = fence.is_beyond(to)
    near.push(next)

    // From here on, even a whole allowance falls short of the fence. But if another mitre took this
    // joint's rim, the ear's way back leads to a later one.
    if -fence.excess(before.line.to) >= max(before.width, after.width)
        and joints[next].rim.any(point => not fence.is_beyond(point)) {
      break
    }
  }

  near
}
