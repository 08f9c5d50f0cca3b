// Where a piece lies on the roll.
import ./piece { Piece }
import ./point { Point }

// `start` is how far along the roll the piece begins, and `across` is how far it is from the roll's
// lower edge. A piece that's turned end for end fills the same box as one that isn't.
pub data Place { start: Int, across: Int = 0, is_turned: Bool = false }

// Returns where a point of the piece is on the roll.
pub fn Place.of(self, piece: Piece, point: Point) -> Point {
  if @is_turned {
    Point { x: @start + piece.length - point.x, y: @across + piece.width - point.y }
  } else {
    Point { x: @start + point.x, y: @across + point.y }
  }
}

// A place keeps the step between any two points, or reverses it exactly. So it never stretches a
// piece, flips it over or turns it off its grain.
pub proof fn keeps_the_piece(place: Place, piece: Piece, one: Point, other: Point) {
  claim place.of(piece, other).x - place.of(piece, one).x
    == if place.is_turned { one.x - other.x } else { other.x - one.x }
  claim place.of(piece, other).y - place.of(piece, one).y
    == if place.is_turned { one.y - other.y } else { other.y - one.y }
}

// Turned or not, a cut stays inside the box that the layout keeps for it.
pub proof fn stays_in_its_box(place: Place, piece: Piece) {
  claim every corner in piece.cut {
    laid = place.of(piece, corner)
    place.start <= laid.x <= place.start + piece.length
      and place.across <= laid.y <= place.across + piece.width
  }
}
