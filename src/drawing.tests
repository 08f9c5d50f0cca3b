import ./drawn { at_start, knife_rings }
import ./samples { at_mm, mm, pieces_named, plain_piece, square_collar }

test "a piece is moved and turned whole, with its lettering" {
  place = Place { start: 70 * mm, across: 3 * mm, is_turned: each(false, true) }
  for piece in pieces_named("radial") + [plain_piece(square_collar(20))] {
    far = Point { x: 70 * mm + piece.length, y: 3 * mm + piece.width }
    upright = of_piece(piece, at_start)
    expect of_piece(piece, place) == upright.map(shape => Shape {
      ..shape,
      figure: moved(shape.figure, place.is_turned, point => {
        if place.is_turned { far.minus(point) } else { at_mm(70, 3).plus(point) }
      }),
    })
  }
}

fn moved(figure: Figure, is_turned: Bool, move: fn(Point) -> Point) -> Figure {
  match figure {
    :ring(corners) => :ring(corners.map(corner => move(corner)))
    :stroke(from, to) => :stroke(move(from), move(to))
    :words(words) => :words(Words { ..words, center: move(words.center), is_turned })
  }
}

test "an opening is cut after the pen's work, and before the outer cut" {
  piece = plain_piece(square_collar(20))
  expect of_piece(piece, at_start).map(shape => shape.layer)
    == [:sewing, :grain, :lettering, :cut, :cut]
  expect knife_rings(piece) == [piece.openings[0], piece.cut]
}
