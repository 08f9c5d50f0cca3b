// Joins a panel's strips at each of its corners.
import ./fence { Fence }
import ./outline { Outline }
import ./point { Point, right_of }
import ./strip { Strip, is_in_line, turn }

// A corner's patch runs on past each strip by at most this many times the wider allowance.
pub const miter_limit = 2.0

// How far along the wider edge a corner looks, to tell whether it's nearly in line. In micrometres.
const lead_length = 10_000.0

// `rim` is the way from one strip's outer side to the next one's. At an inside corner, `wedge` is a
// ring that closes the ends of both strips.
pub data Joint { rim: List<Point>, wedge: List<Point> = [] }

// Returns the joint that comes after each strip.
pub fn joints_of(outline: Outline, strips: [Strip]) -> List<Joint> {
  var joints =
    List.filled_by(strips.size, at => joint_between(strips[at], strips[(at + 1) % strips.size]))
  for at in unequal_corners(strips) { cut_off_ears(edit joints, outline, strips, at) }
  joints
}

fn joint_between(before: Strip, after: Strip) -> Joint {
  if is_gentle(before, after) {
    Joint { rim: [before.beyond_end(before.width * half_turn_tangent(before, after))] }
  } else if turn(before, after) < 0 {
    ends: List<Point> = [before.beyond_end(0.0), after.before_start(0.0)]
    Joint { rim: ends, wedge: ends + [before.line.to] }
  } else {
    Joint { rim: patch(before, after) }
  }
}

// Whether two strips are as wide as each other and almost in line, as they are along an arc, so
// that their outer sides meet at one point that's well within the length of both.
fn is_gentle(before: Strip, after: Strip) -> Bool {
  shorter = min(before.line.step().vector().length(), after.line.step().vector().length())
  before.width == after.width
    and before.heading.dot(after.heading) > 0.9
    and before.width * before.heading.cross(after.heading).abs() <= shorter / 2.0
}

fn half_turn_tangent(before: Strip, after: Strip) -> F64 {
  before.heading.cross(after.heading) / (1.0 + before.heading.dot(after.heading))
}

// Returns the way from one strip's outer side to the next, around an outside corner.
fn patch(before: Strip, after: Strip) -> List<Point> {
  (sine, cosine) = (before.heading.cross(after.heading).abs(), before.heading.dot(after.heading))

  // Divided by the sine, these are how far each outer side has to run on to meet the other.
  (run_on, run_back) = (after.width - before.width * cosine, before.width - after.width * cosine)

  // The wider strip already stands out past the narrower one, so the rim just steps between them.
  if run_on <= 0.0 or run_back <= 0.0 { return [before.beyond_end(0.0), after.before_start(0.0)] }

  limit = miter_limit * max(before.width, after.width)
  if max(run_on, run_back) <= limit * sine { return [before.beyond_end(run_on / sine)] }

  // A sharp tip is cut off.
  [before.beyond_end(min(run_on / sine, limit)), after.before_start(min(run_back / sine, limit))]
}

// Returns the strips that end at an outside corner between unequal allowances. The widest come
// first, since a narrower one's mitre may run past a short edge and through theirs. Among equals
// the sharpest comes first, so that a panel's mirror image takes them in the same order.
fn unequal_corners(strips: [Strip]) -> List<Int> {
  var corners = List<(Int, F64, F64)>()
  for at, before in strips {
    after = strips[(at + 1) % strips.size]
    if before.width != after.width and turn(before, after) > 0 and not is_in_line(before, after) {
      corners.push((at, min(before.width, after.width), before.heading.dot(after.heading)))
    }
  }

  corners.sorted_by(((_, narrower, cosine)) => (-narrower, cosine)).map(corner => corner.0)
}

// Ends the wider allowance on the narrower one's line, at the outside corner after strip `at`. An
// ear that's too long to cut off is left as a step.
fn cut_off_ears(edit joints: [Joint], outline: Outline, strips: [Strip], at: Int) {
  (before, after) = (strips[at], strips[(at + 1) % strips.size])
  (narrow, wide, way) = if before.width < after.width {
    (before, after, 1)
  } else {
    (after, before, -1)
  }

  fence = Fence {
    corner: before.line.to,
    heading: narrow.heading * F64(way),
    outward: right_of(narrow.heading),
    width: narrow.width,
    limit: miter_limit * max(before.width, after.width),
  }

  // An edge that sets out nearly in line steps, however soon it turns away.
  if fence.is_missed_by(outline.lead(wide.edge, fence.corner, lead_length), wide.width) { return }

  // The path follows the rim away from the corner. `owners` has each point's position in `near`.
  near = joints_near(fence, joints, strips, at, way)
  var path = List<Point>(), owners = List<Int>()
  for owner, joint in near {
    if way < 0 { joints[joint].rim.reverse() }
    path.append(replace(edit joints[joint].rim, []))
    owners.grow_to(path.size, owner)
  }

  (start, end) = fence.ears_in(path)
  for step, point in path {
    edit joint = joints[near[owners[step]]]
    if start < step < end and fence.is_beyond(point) {
      joint.rim.extend(fence.crossings_beside(path, step))
      joint.wedge = fence.clip(joint.wedge)
    } else {
      joint.rim.push(point)
    }
  }

  // A joint whose rim another mitre took may still have a wedge in this one's ears.
  if start < end {
    for owner in owners[start] + 1..owners[end] {
      edit joint = joints[near[owner]]
      joint.wedge = fence.clip(joint.wedge)
    }
  }

  if way < 0 {
    for joint in near { joints[joint].rim.reverse() }
  }
}

// Returns the joints whose rim may be part of the corner's ears, going away from it.
fn joints_near(fence: Fence, joints: [Joint], strips: [Strip], at: Int, way: Int) -> List<Int> {
  wider_edge = strips[if way > 0 { (at + 1) % strips.size } else { at }].edge
  var near: List<Int> = [at], was_beyond = false
  for distance in 1..strips.size {
    next = (at + way * distance).floor_mod(strips.size)
    (before, after) = (strips[next], strips[(next + 1) % strips.size])

    // Only allowance is ever cut off, and never the panel itself.
    if fence.is_beyond(before.line.to) { break }

    (edge, from, to) = if way > 0 {
      (before.edge, before.before_start(0.0), before.beyond_end(0.0))
    } else {
      (after.edge, after.beyond_end(0.0), after.before_start(0.0))
    }

    // An edge that's nearly in line steps, even if it's too short for the mitre. That's judged on
    // its strips and not on the rim, which the mitre at its other end may have cut already.
    ends_beyond = before.edge != after.edge and fence.is_beyond(to)
    comes_back =
      edge == wider_edge and (was_beyond or fence.is_beyond(from)) and not fence.is_beyond(to)
    if (ends_beyond or comes_back) and not fence.is_approached_by(from, to) { break }

    was_beyond = fence.is_beyond(to)
    near.push(next)

    // From here on, even a whole allowance falls short of the fence. But if another mitre took this
    // joint's rim, the ear's way back leads to a later one.
    if -fence.excess(before.line.to) >= max(before.width, after.width)
        and joints[next].rim.any(point => not fence.is_beyond(point)) {
      break
    }
  }

  near
}
