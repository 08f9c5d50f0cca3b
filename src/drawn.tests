// Reads back what's drawn on a piece, for the tests.
import ./drawing { Figure, Layer, Shape, of_piece }
import ./lettering { Words }
import ./lines { ring_through }
import ./measure { encloses }
import ./piece { Piece, Tick }
import ./place { Place }
import ./point { Point }

pub const at_start = Place { start: 0 }

pub fn on_layer(shapes: [Shape], layer: Layer) -> List<Figure> {
  shapes.filter(shape => shape.layer == layer).map(shape => shape.figure)
}

pub fn knife_rings(piece: Piece) -> List<List<Point>> {
  on_layer(of_piece(piece, at_start), :cut).map(figure => {
    :ring(corners) = figure else panic("the knife cuts only rings")
    corners
  })
}

// Returns how far each mark's stroke goes out from the mark, and how far in.
pub fn reaches_of(piece: Piece) -> List<(F64, F64)> {
  strokes = on_layer(of_piece(piece, at_start), :mark)
  List.filled_by(strokes.size, at => {
    :stroke(outer, inner) = strokes[at] else panic("a mark is a stroke")
    tick = piece.ticks[at]
    (out, back) = (outer.minus(tick.point).vector(), tick.point.minus(inner).vector())
    expect out.cross(tick.outward).abs() < 1.0 and back.cross(tick.outward).abs() < 1.0
    (out.dot(tick.outward), back.dot(tick.outward))
  })
}

// Returns the numbers of a piece's marks, which come before its name.
pub fn numbers_of(piece: Piece) -> List<Words> {
  written = on_layer(of_piece(piece, at_start), :lettering).filter_map(figure => {
    if figure is :words(words) { words } else { none }
  })

  expect written.map(words => words.text) == piece.ticks.map(tick => tick.number) + [piece.name]
  written[..piece.ticks.size]
}

pub fn name_of(piece: Piece) -> Words {
  :words(name) =
    on_layer(of_piece(piece, at_start), :lettering).last() else panic("the name comes last")
  name
}

pub fn along(tick: Tick, distance: F64) -> Point { tick.point.moved(tick.outward * distance) }

// Whether a point is still part of the panel once the knife has been around these rings.
pub fn is_kept(rings: [List<Point>], point: Point) -> Bool {
  rings.count(corners => encloses(corners, F64(point.x), F64(point.y))) == 1
}

// Takes each character to be as wide as it's high. Words that touch the cut don't count,
// unless there's a micrometre of slack.
pub fn is_on_cloth(words: Words, piece: Piece, slack: Int = 1) -> Bool {
  (x, y) = (words.text.size * words.height / 2 - slack, words.height / 2 - slack)
  box = [(-x, -y), (x, -y), (x, y), (-x, y)].map(((right, up)) => words.center.plus(Point {
    x: right,
    y: up,
  }))

  rings = piece.openings + [piece.cut]
  cuts = rings.flat_map(corners => ring_through(corners))
  is_kept(rings, words.center)
    and not ring_through(box).any(side => cuts.any(cut => cut.touches(side)))
    and not cuts.any(cut => encloses(box, F64(cut.from.x), F64(cut.from.y)))
}
