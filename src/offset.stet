// Adds allowances to a sewing line. Each side gets a strip of cloth as wide as its allowance, the
// strips are joined as corners.stet says, and the cut goes around the lot. Where strips overlap,
// they share the cloth. Where they close a slot, they may leave an opening behind it.
import ./boundary { Cloth }
import ./corners { miter_limit }
import ./design { Allowance }
import ./lines { ring_through }
import ./opening
import ./outline { Outline }
import ./point { Point }
import ./strip { Strip }

// The corners of a panel's outer cut, counterclockwise, and of each opening in it, clockwise. So
// the cloth is always on the left.
pub data CuttingLines { outer: List<Point>, openings: List<List<Point>> }

// `allowances` has one for each edge. Only a design's sewing line can be an Outline, so what this
// returns can't be given to it again.
pub fn cutting_lines(outline: Outline, allowances: [Allowance]) -> CuttingLines {
  strips = strip.of_outline(outline, allowances)
  joints = corners.joints_of(outline, strips)
  var lines = ring_through(joints.flat_map(joint => joint.rim))
  var cloth = List.filled(lines.size, Cloth { layers: 1 })
  for at, is_buried in are_wedges_buried(strips) {
    lines.append(ring_through(joints[at].wedge))

    // A wedge runs clockwise. It's a layer of cloth, and gives back another that the rim takes from
    // the strips by cutting straight across it.
    cloth.grow_to(lines.size, Cloth { layers: -2, is_buried })
  }

  found = boundary.of(lines, cloth)
  CuttingLines { outer: found.outer, openings: found.holes.filter_map(hole => opening.of(hole)) }
}

// A run of equal strips covers all that's within their width of a corner, unless the corner is near
// an end of the run, where the strips stop and a mitre may cut them back.
fn are_wedges_buried(strips: [Strip]) -> List<Bool> {
  widest = strips.max_by(strip => strip.width)?.width else panic("an outline has sides")
  ends = List
    .filled_by(strips.size, at => at)
    .filter(at => strips[at].width != strips[(at + 1) % strips.size].width)
  List.filled_by(strips.size, at => {
    next = ends.partition_point(end => end < at)
    ends.is_empty() or [next - 1, next].all(end => {
      end_of_run = strips[ends[end.floor_mod(ends.size)]].line.to
      strips[at].line.to.distance_to(end_of_run) > (miter_limit + 2.0) * widest
    })
  })
}
