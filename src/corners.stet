// README.md's rules for corners, which take two passes.
//
// `joint_between` first joins each two strips as they stand, which settles most corners. But where
// allowances differ, the wider may be left standing out past the narrower one's cutting line, as an
// ear. Then `Corner.ending` decides whether the cut steps around the ear, or a mitre cuts it off.
import ./fence { Fence }
import ./outline { Outline }
import ./point { Point, right_of, rounding }
import ./rim { Ears, Joint }
import ./strip { Strip, ends_of, half_turn_tangent, is_gentle, is_in_line, turn }

// A cutting line runs on past its corner by at most this many times the wider allowance.
pub const miter_limit = 2.0

// How far along the wider edge a corner looks, to tell whether it's nearly in line. In micrometres.
const lead_length = 10_000.0

// Returns the joint that comes after each strip.
pub fn joints_of(outline: Outline, strips: [Strip]) -> List<Joint> {
  var joints =
    List.filled_by(strips.size, at => joint_between(strips[at], strips[(at + 1) % strips.size]))
  for at in unequal_corners(strips) {
    if Corner(strips, at).ending(outline, joints) is :mitre(ears) { rim.cut_off(edit joints, ears) }
  }

  joints
}

fn joint_between(before: Strip, after: Strip) -> Joint {
  if is_gentle(before, after) {
    return Joint { rim: [before.beyond_end(before.width * half_turn_tangent(before, after))] }
  }

  // At an inside corner, the allowances share the cloth.
  if turn(before, after) < 0 {
    ends = ends_of(before, after)
    return Joint { rim: ends, wedge: ends + [before.line.to] }
  }

  // Divided by the sine, these are how far each cutting line has to run on to meet the other.
  (sine, cosine) = (before.heading.cross(after.heading).abs(), before.heading.dot(after.heading))
  (run_on, run_back) = (after.width - before.width * cosine, before.width - after.width * cosine)

  // The wider strip already stands out past the narrower one, so this is left to `Corner.ending`.
  if run_on <= 0.0 or run_back <= 0.0 { return Joint { rim: ends_of(before, after) } }

  // At any other outside corner, the two cutting lines meet where they cross.
  limit = limit_between(before, after)
  if max(run_on, run_back) <= limit * sine {
    return Joint { rim: [before.beyond_end(run_on / sine)] }
  }

  // A sharp tip is cut off at the limit.
  (on, back) = (min(run_on / sine, limit), min(run_back / sine, limit))
  Joint { rim: [before.beyond_end(on), after.before_start(back)] }
}

// What becomes of any cloth that stands out past the narrower cutting line.
type Ending = step | mitre(Ears)

// Every choice between a step and a mitre is made here.
fn Corner.ending(self, outline: Outline, joints: [Joint]) -> Ending {
  // Where the allowance changes along a straight side, the cut steps.
  if is_in_line(@before, @after) { return :step }

  // It also steps if it would were the wider edge a long straight line, through its own point 10 mm
  // along.
  if @would_step_if_straight(outline) { return :step }

  // Otherwise the narrower line runs on, past any edges that are too short for the mitre, until it
  // meets a cutting line.
  var passed: List<Int> = [@at], was_beyond = false
  for count in 1..@strips.size {
    leg = @leg(count)

    // Only allowance is ever cut off, and never the panel itself.
    if @fence.is_beyond(leg.sewing_end) { break }

    // An edge that's nearly in line steps, however short it is. That's judged on its strips and not
    // on the rim, so that it holds whatever a mitre at its other end has cut off.
    if @is_last_beyond(leg, was_beyond) and not @is_met_within_limit(leg) { break }

    passed.push(leg.joint)
    was_beyond = @fence.is_beyond(leg.to)
    if @is_past_all_ears(leg, joints[leg.joint]) { break }
  }

  // Within the limit, the mitre trims whatever stands out. Past it, the cut steps.
  if @ears_within_limit(passed, joints) is some(ears) { :mitre(ears) } else { :step }
}

// The outside corner between unequal allowances that comes after the strip at position `at`. The
// fence is the narrower cutting line, which may run on past the corner for `limit`.
type Corner { strips: [Strip], at: Int, before: Strip, after: Strip, fence: Fence, limit: F64 }

fn Corner.new(strips: [Strip], at: Int) -> Corner {
  (before, after) = (strips[at], strips[(at + 1) % strips.size])
  (narrower, heading) = if before.width < after.width {
    (before, before.heading)
  } else {
    (after, -after.heading)
  }

  outward = right_of(narrower.heading)
  fence = Fence { corner: before.line.to, heading, outward, width: narrower.width }
  Corner { strips, at, before, after, fence, limit: limit_between(before, after) }
}

fn limit_between(before: Strip, after: Strip) -> F64 {
  miter_limit * max(before.width, after.width)
}

// If so, going away from the corner along the wider edge is going counterclockwise.
fn Corner.is_wider_after(self) -> Bool { @before.width < @after.width }

fn Corner.wider(self) -> Strip {
  if @is_wider_after() { @after } else { @before }
}

fn Corner.is_within_limit(self, run: F64) -> Bool { run.abs() <= @limit + rounding }

// Whether a straight edge that set out as the wider one does would have a cutting line that starts
// beyond the fence, and doesn't get back to it within the limit.
fn Corner.would_step_if_straight(self, outline: Outline) -> Bool {
  lead = outline.lead(@wider().edge, @fence.corner, lead_length)
  unit = lead / lead.length()
  (sine, cosine) = (-unit.dot(@fence.outward), unit.dot(@fence.heading))
  (narrow, wide) = (@fence.width, @wider().width)
  wide * cosine > narrow and wide - narrow * cosine > (@limit + rounding) * sine
}

// A strip's outer side, going away from a corner. The other fields describe its far end.
type Leg {
  edge: Int,
  from: Point,
  to: Point,
  joint: Int,
  sewing_end: Point,
  is_end_of_edge: Bool,
  widest: F64,  // The wider of the two allowances that meet there.
}

// Counts from 1, which is the wider of the corner's own two strips.
fn Corner.leg(self, count: Int) -> Leg {
  joint = (if @is_wider_after() { @at + count } else { @at - count }).floor_mod(@strips.size)
  (before, after) = (@strips[joint], @strips[(joint + 1) % @strips.size])
  (edge, from, to) = if @is_wider_after() {
    (before.edge, before.before_start(0.0), before.beyond_end(0.0))
  } else {
    (after.edge, after.beyond_end(0.0), after.before_start(0.0))
  }

  Leg {
    edge,
    from,
    to,
    joint,
    sewing_end: before.line.to,
    is_end_of_edge: before.edge != after.edge,
    widest: max(before.width, after.width),
  }
}

// Whether this is the leg that an edge is judged by: the one where it ends while it's still beyond
// the fence, or where the wider edge comes back. `was_beyond` is how the leg before it ended.
fn Corner.is_last_beyond(self, leg: Leg, was_beyond: Bool) -> Bool {
  if @fence.is_beyond(leg.to) {
    leg.is_end_of_edge
  } else {
    leg.edge == @wider().edge and (was_beyond or @fence.is_beyond(leg.from))
  }
}

// Whether a leg would get back to the fence within the limit, if it went straight on.
fn Corner.is_met_within_limit(self, leg: Leg) -> Bool {
  @fence.excess(leg.to) < @fence.excess(leg.from)
    and @is_within_limit(@fence.run_to_line(leg.from, leg.to))
}

// From such a leg on, even a whole allowance falls short of the fence. But if another mitre took
// its joint's rim, the ear's way back leads to a later one.
fn Corner.is_past_all_ears(self, leg: Leg, joint: Joint) -> Bool {
  -@fence.excess(leg.sewing_end) >= leg.widest
    and joint.rim.any(point => not @fence.is_beyond(point))
}

// Going away from the corner through the joints that were `passed`, returns the ears that come
// before the first one that goes past the limit, or doesn't come back.
fn Corner.ears_within_limit(self, passed: [Int], joints: [Joint]) -> Ears? {
  in_order: List<Int> = if @is_wider_after() { passed } else { passed.reversed() }
  path = in_order.flat_map(at => joints[at].rim)
  var inside = List<Int>()
  for count in 0..path.size {
    at = if @is_wider_after() { count } else { path.size - 1 - count }
    if not @fence.is_beyond(path[at]) {
      inside.push(at)
    } else if not inside.is_empty() and not @can_trim(path, at) {
      break
    }
  }

  [one, .., other] = inside else return none
  Ears { fence: @fence, joints: in_order, path, start: min(one, other), end: max(one, other) }
}

// Whether a point that's beyond the fence is within the limit, and so is what would replace it.
fn Corner.can_trim(self, path: [Point], at: Int) -> Bool {
  (@fence.crossings_beside(path, at) + [path[at]]).all(
    point => @is_within_limit(@fence.run_to(point))
  )
}

// Returns the strips that end at an outside corner between unequal allowances. The widest come
// first, since a narrower one's mitre may run past a short edge and through theirs. Among equals
// the sharpest comes first, so that a panel's mirror image takes them in the same order.
fn unequal_corners(strips: [Strip]) -> List<Int> {
  var corners = List<(Int, F64, F64)>()
  for at, before in strips {
    after = strips[(at + 1) % strips.size]
    if before.width != after.width and turn(before, after) > 0 {
      corners.push((at, min(before.width, after.width), before.heading.dot(after.heading)))
    }
  }

  corners.sorted_by(((_, narrower, cosine)) => (-narrower, cosine)).map(corner => corner.0)
}
