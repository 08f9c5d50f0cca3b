// Searches for a short layout. It only proposes one, and that's checked before it's used.
// The pieces are laid in batches, longest first, and the search tries many orders for each batch.
import ./batch
import ./board { Board, Pattern, Pin }
import ./cover
import ./piece { Piece }
import ./place { Place }
import ./point { Point }
import ./rules { Rules }

// This limits how often pieces are split into convex parts, since each part slows the search.
const split_budget = 400

const max_batch = 32

// How many pairs of pieces are fitted together. Past 1,000 pieces, each looks back over fewer.
const max_pairs = 1_000_000

// The work that's spent on trying other orders, in a board's steps. It takes about two seconds.
pub const usual_effort = 150_000_000

// Returns a place for each piece. They all have to fit across the roll.
pub fn arrange(pieces: [Piece], roll_width: Int, rules: Rules, effort: Int) -> List<Place> {
  if pieces.is_empty() { return [] }

  patterns = patterns_of(pieces)
  order = List.filled_by(pieces.size, at => at).sorted_by(at => -pieces[at].length)
  batches = pieces.size.ceil_div(max_batch)
  var board = Board { patterns, roll_width, gap: rules.gap }, pins = List<Pin>()
  for number in 0..batches {
    pins.append(board.close_all_but(max(max_batch, max_pairs / pieces.size)))
    waiting = order[number * pieces.size / batches..(number + 1) * pieces.size / batches]
    batch.lay(edit board, waiting, rules.is_one_way, effort / batches)
  }

  (pins + board.pins).sorted_by(pin => pin.pattern).map(pin => pin.place)
}

fn patterns_of(pieces: [Piece]) -> List<Pattern> {
  // A hollow isn't worth following if it's shallow beside even the narrowest piece.
  narrowest = pieces.map(piece => min(piece.length, piece.width)).min() else panic("there are some")
  covers = cover.of_cuts(pieces.map(piece => piece.cut), F64(narrowest) / 20.0, split_budget)
  List.filled_by(pieces.size, at => {
    Pattern(Point { x: pieces[at].length, y: pieces[at].width }, covers[at])
  })
}
