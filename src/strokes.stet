// The stroke that the pen draws for a mark.
import ./clearance
import ./lines { Line, LineIndex }
import ./piece { Tick }

// In micrometres.
const tick_reach = 10_000  // How far a mark goes on inside the sewing line, if there's room.
const tick_overrun = 100   // How far a mark may go past the cut, which only roughly follows an arc.

// A mark crosses the allowance and the sewing line, so it shows however the seam is lapped. It
// stops halfway to any other part of the sewing line, where it could be taken for another seam's.
pub fn stroke_of(tick: Tick, sewing: LineIndex, cut: LineIndex) -> Line {
  clear = clearance.of_tick(tick, sewing, 2 * tick_reach)

  // With no room either way, the mark is still drawn, as a dot.
  depth = if clear.inside is some(room) { (room / 2).clamp(1, tick_reach) } else { tick_reach }
  var height = cloth_outside(tick, cut)
  if clear.outside is some(room) and F64(room) <= height + clearance.slack {
    height = min(height, F64(room) / 2.0)
  }

  Line {
    from: tick.point.moved(tick.outward * height),
    to: tick.point.moved(tick.outward * F64(-depth)),
  }
}

// Returns how far it is from a mark to the cut, which beside a mitre is less than the allowance.
fn cloth_outside(tick: Tick, cut: LineIndex) -> F64 {
  var room = F64(tick.allowance)
  if tick.allowance <= tick_overrun { return room }

  end = tick.point.moved(tick.outward * F64(tick.allowance - tick_overrun))
  for at in cut.touching(Line { from: tick.point, to: end }) {
    line = cut.lines[at]
    leaving = tick.outward.cross(line.step().vector())
    if leaving > 0.0 {
      room = min(room, F64(line.from.minus(tick.point).cross(line.step())) / leaving)
    }
  }

  room
}
