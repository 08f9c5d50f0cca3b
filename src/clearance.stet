// Measures how far it is from a mark to the rest of the sewing line, straight across the seam.
import ./curve { flatness }
import ./lines { Bounds, Line, LineIndex, covering }
import ./piece { Tick }
import ./point { direction, nearest, rounding, square }

// A mark and a corner are each rounded, so they may miss each other by this much.
pub const slack = 2.0 * rounding

// How far a mark, which is on the true arc, may be from the short line that stands for it.
const stray = flatness + 2.0 * slack

// A side whose angle to the stroke has a smaller sine than this runs along it.
const min_sine = 0.01

// The distances going in and going out. One that's further than was looked may be none.
pub data Clearance { inside: Size?, outside: Size? }

// A side of the sewing line is in line with a mark's stroke, this far out from the mark.
type Meeting { side: Line, distance: F64 }

// Looks at least `depth` into the panel, and out across the mark's allowance.
pub fn of_tick(tick: Tick, sewing: LineIndex, depth: Int) -> Clearance {
  ends = [-depth, tick.allowance].map(far => Bounds.at(tick.point.moved(tick.outward * F64(far))))
  area = covering(ends).grown(square(nearest(stray)))
  meetings = sewing.near(area).flat_map(at => meetings_with(sewing.lines[at], tick))
  own = meetings
    .filter(meeting => faces_like(meeting.side, tick) and meeting.distance.abs() <= stray)
    .min_by(meeting => meeting.distance.abs())

  // The next side that's met, in either direction, can't face the way that the mark's own does.
  others = meetings.filter(meeting => not faces_like(meeting.side, tick))
  Clearance {
    inside: others.filter(other => other.is_inward(own)).map(other => room(-other.distance)).min(),
    outside: others
      .filter(other => not other.is_inward(own))
      .map(other => room(other.distance))
      .min(),
  }
}

// A side can be a little short of the mark, by `stray`, and so leave no room at all.
fn room(distance: F64) -> Size { max(0, nearest(distance)) }

fn faces_like(side: Line, tick: Tick) -> Bool {
  tick.outward.cross(direction(side.from, side.to)) > min_sine
}

// Returns where a side crosses the line of a mark's stroke, and each of its ends that's on it.
fn meetings_with(side: Line, tick: Tick) -> List<Meeting> {
  (from, to) = (side.from.minus(tick.point).vector(), side.to.minus(tick.point).vector())
  var points = [from, to].filter(end => tick.outward.cross(end).abs() <= slack)
  (before, after) = (tick.outward.cross(from), tick.outward.cross(to))
  if before * after < 0.0 { points.push(from.mix(to, before / (before - after))) }
  points.map(point => Meeting { side, distance: point.dot(tick.outward) })
}

// Right at the mark, as at a corner or in a slit, the distance's sign can't be trusted. But the
// cloth is on the left of each side, so two sides have cloth between them if each is to the left of
// the other.
fn Meeting.is_inward(self, own: Meeting?) -> Bool {
  if own is some(mine) and @distance.abs() <= stray {
    leftness(mine.side, @side) + leftness(@side, mine.side) > 0
  } else {
    @distance < 0.0
  }
}

fn leftness(line: Line, other: Line) -> Int { line.side_of(other.from) + line.side_of(other.to) }
