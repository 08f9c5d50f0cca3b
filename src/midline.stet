// The longest stretch along the grain that's inside a piece's sewing line, halfway across it. The
// grain line is drawn on it, and the name usually stands above it.
import ./lines { ring_through }
import ./piece { Piece }
import ./point { Point, nearest }

// `breadth` is how wide the whole sewing line is, across the grain.
pub data Midline { middle: Point, length: Int, breadth: Int }

pub fn Midline.new(piece: Piece) -> Midline {
  heights = piece.sewing.map(corner => corner.y)
  (bottom, top) =
    (heights.min() else panic("it has corners"), heights.max() else panic("it has corners"))
  y = (bottom + top) / 2

  // Only a sliver that's under a micrometre wide has no span.
  (left, right) = widest_span(piece.sewing, y) else (0, piece.length)
  Midline {
    middle: Point { x: (left + right) / 2, y },
    length: right - left,
    breadth: top - bottom,
  }
}

// Returns the ends of the grain line, which is the middle half.
pub fn Midline.grain_line(self) -> (Point, Point) {
  reach = Point { x: @length / 4, y: 0 }
  (@middle.minus(reach), @middle.plus(reach))
}

// Returns the ends of the longest stretch of this height that's inside the outline.
fn widest_span(corners: [Point], y: Int) -> (Int, Int)? {
  var crossings = ring_through(corners)
    .filter(line => (line.from.y > y) != (line.to.y > y))
    .map(line => line.from.x + nearest(F64((y - line.from.y) * line.step().x) / F64(line.step().y)))
  crossings.sort()
  crossings.chunks(2).map(ends => (ends[0], ends[1])).max_by(((left, right)) => right - left)
}
