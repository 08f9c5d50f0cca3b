import ./measure { are_cuts_apart }
import ./samples { Star, mm, panel_of, plain_piece, rectangle, star }

fn laid(piece: Piece, start: Int, across: Int) -> Laid {
  Laid { piece, place: Place { start, across } }
}

test "exactly the gap is allowed, and a micrometre less isn't" {
  square = plain_piece(rectangle("p", 100, 100))

  // The last is corner to corner, 12 mm along and 16 mm across.
  (start, across) = each((120 * mm, 50 * mm), (50 * mm, 120 * mm), (112 * mm, 116 * mm))
  expect keeps_gap(laid(square, 0, 0), laid(square, start, across), 20 * mm)
  expect not keeps_gap(laid(square, 0, 0), laid(square, start, across), 20 * mm + 1)
}

// The long sides slope 3 in 4, so 25 mm across the roll is 20 mm the shortest way.
test "the gap is measured square to a slanting side, however large or far along the roll" {
  (size, start) = (each(100, 50_000), each(0, 900_000_000_000))
  wedge = plain_piece(panel_of("p", [(0, 0, 0), (4 * size, 0, 0), (0, 3 * size, 0)]))
  turned = Laid { piece: wedge, place: Place { start, across: 25 * mm, is_turned: true } }
  expect keeps_gap(laid(wedge, start, 0), turned, 20 * mm)
  expect not keeps_gap(laid(wedge, start, 0), turned, 20 * mm + 1)
}

test "cuts that cross, or lie one inside the other, don't keep the gap" {
  sheet = plain_piece(rectangle("p", 900, 300))
  other = plain_piece(rectangle("p", 100, each(100, 900)))
  expect not keeps_gap(
    laid(sheet, 0, 300 * mm),
    laid(other, 400 * mm, (900 * mm - other.width) / 2),
    mm,
  )
  expect not keeps_gap(
    laid(other, 400 * mm, (900 * mm - other.width) / 2),
    laid(sheet, 0, 300 * mm),
    mm,
  )
}

type Shift = Int where -400 <= it <= 400

test "the check agrees with measuring every pair of sides" (
  stars: [Star; 2],
  shift: (Shift, Shift),
  is_turned: Bool,
) {
  one = laid(plain_piece(star("a", stars[0])), 0, 0)
  piece = plain_piece(star("b", stars[1]))
  other = Laid { piece, place: Place { start: shift.0 * mm, across: shift.1 * mm, is_turned } }
  (corners, other_corners) =
    (one.sides().map(side => side.from), other.sides().map(side => side.from))
  for gap in [1000, 7_777, 20_000, 123_456] {
    expect keeps_gap(one, other, gap) == are_cuts_apart(corners, other_corners, gap)
  }
}
