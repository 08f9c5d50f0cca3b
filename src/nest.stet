// Searches for a short layout. It only proposes one, and the plan checks it before it's used.
import ./board { Board, Pattern, Spot }
import ./cover
import ./piece { Piece }
import ./place { Place }
import ./plan { Rules }
import ./point { Point }

// How many more convex parts than pieces there may be. Each one slows every later search.
const spare_parts = 400

// Returns a place for each piece. They all have to fit across the roll.
pub fn arrange(pieces: [Piece], roll_width: Int, rules: Rules) -> List<Place> {
  patterns = patterns_of(pieces)
  var board = Board { patterns, roll_width, gap: rules.gap }
  ways: List<Bool> = if rules.is_one_way { [false] } else { [false, true] }
  for pattern in List.filled_by(pieces.size, at => at).sorted_by(at => -pieces[at].length) {
    place = ways
        .map(is_turned => board.first_place(pattern, is_turned, 0))
        .min_by(place => place.start)
      else panic("there's a way to lay it")
    board.spots.push(Spot { pattern, place })
  }

  board.spots.sorted_by(spot => spot.pattern).map(spot => spot.place)
}

fn patterns_of(pieces: [Piece]) -> List<Pattern> {
  // A hollow isn't worth following if it's shallow beside even the narrowest piece.
  narrowest = pieces.map(piece => min(piece.length, piece.width)).min() else return []
  covers = cover.of_cuts(pieces.map(piece => piece.cut), F64(narrowest) / 20.0, spare_parts)
  List.filled_by(pieces.size, at => {
    Pattern(Point { x: pieces[at].length, y: pieces[at].width }, covers[at])
  })
}
