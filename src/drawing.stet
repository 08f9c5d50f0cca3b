// What the knife and the pen do for each piece, in no particular file format.
import ./clearance
import ./lettering { Words }
import ./lines { LineIndex, ring_through }
import ./midline { Midline }
import ./names
import ./numbers
import ./piece { Piece, Tick }
import ./place { Place }
import ./point { Point }
import ./strokes { stroke_of }

// Only the cut layer is for the knife.
pub table Layer | title: Str {
  cut           | "CUT"
  sewing        | "SEW"
  mark          | "MARK"
  grain         | "GRAIN"
  lettering     | "LABEL"
}

pub type Figure = ring(List<Point>) | stroke(from: Point, to: Point) | words(Words)
pub data Shape { layer: Layer, figure: Figure }

// Returns the shapes of a piece at its place on the roll. Cloth that's loose would slip, so the
// openings are cut after the pen's work, and the outer cut comes last.
pub fn of_piece(piece: Piece, place: Place) -> List<Shape> {
  // The knife follows each opening and then the outer cut, at their place, and cuts nothing else.
  claim result.count(shape => shape.layer == :cut) == piece.openings.size + 1
  claim result.size > piece.openings.size and every at, opening in piece.openings {
    is_cut_of(result[result.size - 1 - piece.openings.size + at], opening, piece, place)
  }

  claim result.last() is some(last) and is_cut_of(last, piece.cut, piece, place)

  // Each mark is drawn once, in its place, and is followed by its own number.
  claim result.count(shape => shape.layer == :mark) == piece.ticks.size
  claim result.count(shape => shape.layer == :lettering) == piece.ticks.size + 1
  claim has_marks(result[1..], piece.ticks, piece, place)

  var shapes: List<Shape> = [Shape { layer: :sewing, figure: ring(piece.sewing, piece, place) }]
  shapes.extend(pen_shapes(piece, place))
  shapes.extend(piece.openings.map(opening => Shape {
    layer: :cut,
    figure: ring(opening, piece, place),
  }))

  shapes.push(Shape { layer: :cut, figure: ring(piece.cut, piece, place) })
  shapes
}

spec fn is_cut_of(shape: Shape, path: [Point], piece: Piece, place: Place) -> Bool {
  shape.layer == :cut
    and shape.figure is :ring(corners)
    and corners.size == path.size
    and every at, corner in corners { corner == place.of(piece, path[at]) }
}

// Whether the shapes begin with a stroke and a number for each tick.
spec fn has_marks(shapes: [Shape], ticks: [Tick], piece: Piece, place: Place) -> Bool {
  shapes.size >= 2 * ticks.size and every at, tick in ticks {
    is_stroke_of(shapes[2 * at], tick, piece, place)
      and is_number_of(shapes[2 * at + 1], tick, place)
  }
}

// This places the stroke's inner end, 10 mm in or halfway across the panel. Its outer end depends
// on where the cut is.
spec fn is_stroke_of(shape: Shape, tick: Tick, piece: Piece, place: Place) -> Bool {
  across = clearance.of_tick(tick, LineIndex(ring_through(piece.sewing)), 20_000).inside else 20_000
  depth = if across >= 20_000 { 10_000 } else if across < 2 { 1 } else { across / 2 }
  inner = tick.point.moved(tick.outward * F64(-depth))
  shape.layer == :mark and shape.figure is :stroke(_, to) and to == place.of(piece, inner)
}

spec fn is_number_of(shape: Shape, tick: Tick, place: Place) -> Bool {
  shape.layer == :lettering
    and shape.figure is :words(number)
    and number.text == tick.number
    and number.is_turned == place.is_turned
}

fn ring(corners: [Point], piece: Piece, place: Place) -> Figure {
  :ring(corners.map(corner => place.of(piece, corner)))
}

// Returns each mark and its number, and then the grain line and the name.
fn pen_shapes(piece: Piece, place: Place) -> List<Shape> {
  claim every shape in result { shape.layer != :cut }
  claim result.count(shape => shape.layer == :mark) == piece.ticks.size
  claim result.count(shape => shape.layer == :lettering) == piece.ticks.size + 1
  claim has_marks(result, piece.ticks, piece, place)

  sewing = LineIndex(ring_through(piece.sewing))
  cut = LineIndex(
    ring_through(piece.cut) + piece.openings.flat_map(opening => ring_through(opening))
  )
  strokes = piece.ticks.map(tick => stroke_of(tick, sewing, cut))
  midline = Midline(piece)
  name = names.place(piece.name, midline, cut)
  var shapes = List<Shape>()
  for at, number in numbers.place(piece, cut, strokes, name) {
    invariant shapes.size == 2 * at and has_marks(shapes, piece.ticks[..at], piece, place)
    invariant shapes.count(shape => shape.layer == :mark) == at
    invariant shapes.count(shape => shape.layer == :lettering) == at

    shapes.push(Shape {
      layer: :mark,
      figure: stroke(strokes[at].from, strokes[at].to, piece, place),
    })

    shapes.push(Shape { layer: :lettering, figure: written(number, piece, place) })
  }

  (from, to) = midline.grain_line()
  shapes.push(Shape { layer: :grain, figure: stroke(from, to, piece, place) })
  shapes.push(Shape { layer: :lettering, figure: written(name, piece, place) })
  shapes
}

fn stroke(from: Point, to: Point, piece: Piece, place: Place) -> Figure {
  :stroke(place.of(piece, from), place.of(piece, to))
}

// Lettering turns with its piece, so that 1-6 isn't read as 9-1 beside its mate.
fn written(words: Words, piece: Piece, place: Place) -> Figure {
  :words(Words { ..words, center: place.of(piece, words.center), is_turned: place.is_turned })
}
