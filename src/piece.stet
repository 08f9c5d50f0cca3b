// A panel as it's cut: with its allowances and marks, and turned so that its grain runs along the x
// axis, which is the length of the roll. Nothing here knows how wide the roll is.
import ./design { Allowance, Angle, Name, Panel }
import ./marks { Mark }
import ./offset
import ./outline { Outline }
import ./point { Point, Vector, rotated }

// Only this module can make or change one, so nothing that comes later can turn it.
pub type Piece {
  pub readonly name: Name,
  pub readonly cut: List<Point>,
  pub readonly sewing: List<Point>,
  pub readonly ticks: List<Tick>,
  pub readonly length: Size,
  pub readonly width: Size,
}
  // The whole cut is within the length and the width, and the width is no more than it needs.
  claim every corner in @cut { 0 <= corner.x <= @length and 0 <= corner.y <= @width }
  claim @cut.any(corner => corner.y == 0) and @cut.any(corner => corner.y == @width)

// A mark on the sewing line, with the way out of the panel and its edge's allowance.
pub data Tick { label: Text, point: Point, outward: Vector, allowance: Allowance }

pub fn Piece.new(panel: Panel, outline: Outline, allowances: [Allowance], marks: [Mark]) -> Piece {
  cut = offset.cutting_line(outline, allowances).map(corner => onto_grain(corner, panel.grain))
  (low, high) = extremes(cut)
  ticks = marks.map(mark => {
    spot = outline.spot(mark.edge.edge, mark.distance)
    Tick {
      label: mark.label(),
      point: onto_grain(spot.point, panel.grain).minus(low),
      outward: rotated(spot.outward, -radians(panel.grain)),
      allowance: allowances[mark.edge.edge],
    }
  })

  Piece {
    name: panel.name,
    cut: cut.map(corner => corner.minus(low)),
    sewing: outline.sides.map(side => onto_grain(side.line.from, panel.grain).minus(low)),
    ticks,
    length: high.x - low.x,
    width: high.y - low.y,
  }
}

fn radians(angle: Angle) -> F64 { (F64(angle) / 1000.0).to_radians() }

fn onto_grain(point: Point, grain: Angle) -> Point {
  Point { x: 0, y: 0 }.moved(rotated(point.vector(), -radians(grain)))
}

// Returns the lower left and upper right corners of the smallest box around the points.
fn extremes(points: [Point]) -> (Point, Point) {
  claim every point in points { is_between(point, result.0, result.1) }
  claim points.any(point => point.y == result.0.y) and points.any(point => point.y == result.1.y)

  var low = points[0], high = points[0]
  for point in points {
    low = Point { x: min(low.x, point.x), y: min(low.y, point.y) }
    high = Point { x: max(high.x, point.x), y: max(high.y, point.y) }
  }

  (low, high)
}

spec fn is_between(point: Point, low: Point, high: Point) -> Bool {
  low.x <= point.x <= high.x and low.y <= point.y <= high.y
}
