// A panel as it's cut: with its allowances and marks, and turned so that its grain runs along the x
// axis, which is the length of the roll. Nothing here knows how wide the roll is.
import vectors { vec2 }
import ./design { Allowance, Angle, Name, Panel }
import ./lines
import ./marks { Mark }
import ./offset
import ./outline { Outline }
import ./point { Point, Vector, nearest, rotated, rounded }

// Only this module can make or change one, so nothing that comes later can turn it.
pub type Piece {
  pub readonly name: Name,
  pub readonly cut: List<Point>,
  pub readonly openings: List<List<Point>>,  // These are scrap, and run clockwise.
  pub readonly sewing: List<Point>,
  pub readonly ticks: List<Tick>,
  pub readonly length: Size,
  pub readonly width: Size,
  origin: ProofOnly<Point>,  // The point of the turned panel that was slid to (0, 0).
}
  // The whole cut is within the length and the width, and the width is no more than it needs.
  claim every corner in @cut { 0 <= corner.x <= @length and 0 <= corner.y <= @width }
  claim @cut.any(corner => corner.y == 0) and @cut.any(corner => corner.y == @width)

// A mark on the sewing line, with the way out of the panel and its edge's allowance.
pub data Tick { number: Text, point: Point, outward: Vector, allowance: Allowance }

pub fn Piece.new(panel: Panel, outline: Outline, allowances: [Allowance], marks: [Mark]) -> Piece {
  claim is_made_from(result, panel, outline, allowances, marks)

  // It has every opening that those allowances leave, turned and slid with the rest.
  claim result.openings.size == offset.cutting_lines(outline, allowances).openings.size
  claim every at, opening in offset.cutting_lines(outline, allowances).openings {
    result.openings[at].size == opening.size and every step, corner in opening {
      is_laid(result.openings[at][step], corner, panel.grain, result.origin)
    }
  }

  drawn = offset.cutting_lines(outline, allowances)
  cut = drawn.outer.map(corner => onto_grain(corner, panel.grain))
  (low, high) = extremes(cut)
  ticks = marks.map(mark => {
    spot = outline.spot(mark.edge.edge, mark.distance)
    Tick {
      number: mark.number(),
      point: onto_grain(spot.point, panel.grain).minus(low),
      outward: rotated(spot.outward, -radians(panel.grain)),
      allowance: allowances[mark.edge.edge],
    }
  })

  Piece {
    name: panel.name,
    cut: cut.map(corner => corner.minus(low)),
    openings: drawn.openings.map(opening => {
      opening.map(corner => onto_grain(corner, panel.grain).minus(low))
    }),
    sewing: outline.sides.map(side => onto_grain(side.line.from, panel.grain).minus(low)),
    ticks,
    length: high.x - low.x,
    width: high.y - low.y,
    origin: proof_only(low),
  }
}

// A panel is cut the same, and takes the same room, whatever marks it has.
pub proof fn marks_change_no_cut(
  panel: Panel,
  outline: Outline,
  allowances: [Allowance],
  marks: [Mark],
  other_marks: [Mark],
) {
  claim if Piece(panel, outline, allowances, marks) returns one
      and Piece(panel, outline, allowances, other_marks) returns other {
    one.cut == other.cut
      and one.openings == other.openings
      and one.length == other.length
      and one.width == other.width
  }
}

// Returns twice the area inside the cut, without its openings.
pub fn Piece.double_area(self) -> i128 {
  lines.double_area(@cut) + @openings.sum(opening => lines.double_area(opening))
}

// The cut, the sewing line and the marks are all turned by the panel's grain and slid together, and
// nothing else is done to them. The allowances are added once, and there's one tick for each mark.
pub spec fn is_made_from(
  piece: Piece,
  panel: Panel,
  outline: Outline,
  allowances: [Allowance],
  marks: [Mark],
) -> Bool {
  opaque

  cut = offset.cutting_lines(outline, allowances).outer
  piece.name == panel.name
    and piece.cut.size == cut.size
    and piece.sewing.size == outline.sides.size
    and piece.ticks.size == marks.size
    and (every at, corner in cut { is_laid(piece.cut[at], corner, panel.grain, piece.origin) })
    and (every at, side in outline.sides {
      is_laid(piece.sewing[at], side.line.from, panel.grain, piece.origin)
    })
    and every at, mark in marks {
      (tick, spot) = (piece.ticks[at], outline.spot(mark.edge.edge, mark.distance))
      tick.number == mark.number()
        and is_laid(tick.point, spot.point, panel.grain, piece.origin)
        and identical(tick.outward, turned_back(spot.outward, panel.grain))
        and tick.allowance == allowances[mark.edge.edge]
    }
}

spec fn is_laid(laid: Point, drawn: Point, grain: Angle, origin: Point) -> Bool {
  turned = turned_back(drawn.vector(), grain)
  laid.x + origin.x == nearest(turned.x) and laid.y + origin.y == nearest(turned.y)
}

// Turns a vector clockwise by the grain angle, which brings the grain onto the x axis.
spec fn turned_back(drawn: Vector, grain: Angle) -> Vector {
  angle = -(F64(grain) / 1000.0).to_radians()
  drawn * angle.cos() - vec2(drawn.y, -drawn.x) * angle.sin()
}

fn radians(angle: Angle) -> F64 { (F64(angle) / 1000.0).to_radians() }

fn onto_grain(point: Point, grain: Angle) -> Point {
  rounded(rotated(point.vector(), -radians(grain)))
}

// Returns the lower left and upper right corners of the smallest box around the points.
fn extremes(points: [Point]) -> (Point, Point) {
  claim every point in points { is_between(point, result.0, result.1) }
  claim points.any(point => point.y == result.0.y) and points.any(point => point.y == result.1.y)

  var low = points[0], high = points[0]
  for point in points {
    low = Point { x: min(low.x, point.x), y: min(low.y, point.y) }
    high = Point { x: max(high.x, point.x), y: max(high.y, point.y) }
  }

  (low, high)
}

spec fn is_between(point: Point, low: Point, high: Point) -> Bool {
  low.x <= point.x <= high.x and low.y <= point.y <= high.y
}
