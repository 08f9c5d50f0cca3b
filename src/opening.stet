// Where two allowances just meet, rounding and the short lines that stand for arcs can leave a
// hairline between them. This keeps the knife out of those.
import ./curve { flatness }
import ./lines { double_area, ring_through }
import ./point { Point }

// Returns a clockwise hole without the hairlines that lead off it, or none if it's only a hairline.
pub fn of(hole: [Point]) -> List<Point>? {
  // A pass can't trim a hairline that it starts in, so a second one starts halfway around.
  once = trimmed(hole)
  corners = trimmed(once[once.size / 2..] + once[..once.size / 2])
  perimeter = ring_through(corners).sum(side => side.length())
  if F64(-double_area(corners)) > flatness * perimeter { corners } else { none }
}

fn trimmed(corners: [Point]) -> List<Point> {
  var kept = List<Point>()
  for corner in corners {
    while kept.last_items(2) is [before, last] and is_hairline(before, last, corner) {
      _ = kept.pop()
    }

    if kept.last() is some(last) and last.distance_to(corner) <= flatness { continue }
    kept.push(corner)
  }

  kept
}

// Whether the way through three corners doubles back, with next to nothing between.
fn is_hairline(before: Point, tip: Point, after: Point) -> Bool {
  (out, back) = (tip.minus(before).vector(), after.minus(tip).vector())
  out.dot(back) < -0.5 * out.length() * back.length()
    and out.cross(back).abs() <= flatness * max(out.length(), back.length())
}
