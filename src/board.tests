import ./design { Panel }
import ./gap_check { Laid }
import ./piece { Piece }
import ./rules { Gap }
import ./samples { Star, mm, panel_of, plain_piece, rectangle, star }

fn patterns_of(pieces: [Piece]) -> List<Pattern> {
  covers = cover.of_cuts(pieces.map(piece => piece.cut), 100.0, 20)
  List.filled_by(
    pieces.size,
    at => Pattern(Point { x: pieces[at].length, y: pieces[at].width }, covers[at]),
  )
}

// Lays the panels in order, each turned or not, and returns their places.
fn lay(panels: [(Panel, Bool)], roll_width: Int, gap: Int, is_high: Bool = false) -> List<Place> {
  patterns = patterns_of(panels.map(((panel, _)) => plain_piece(panel)))
  var board = Board { patterns, roll_width, gap }
  for pattern, (_, is_turned) in panels {
    place = board.first_place(pattern, is_turned, 0, is_high)
    board.pins.push(Pin { pattern, place })
  }

  board.pins.map(pin => pin.place)
}

fn corners_of(places: [Place]) -> List<(Int, Int)> {
  places.map(place => (place.start, place.across))
}

test "strips go side by side if they fit exactly, and not with a micrometre less" {
  strips = List.filled(3, (rectangle("p", 500, 100), false))
  expect corners_of(lay(strips, 340 * mm, 20 * mm)) == [(0, 0), (0, 120 * mm), (0, 240 * mm)]
  expect lay(strips, 340 * mm - 1, 20 * mm)[2].start > 500 * mm
  expect corners_of(lay(strips, 350 * mm, 20 * mm, true))
    == [(0, 250 * mm), (0, 130 * mm), (0, 10 * mm)]
  expect corners_of(lay(strips, 100 * mm, 5500)) == [(0, 0), (505_500, 0), (1_011_000, 0)]
}

test "a piece goes into a hollow that it fills exactly, whichever way that opens" {
  cup = panel_of("p", [
    (0, 0, 0),
    (900, 0, 0),
    (900, 600, 0),
    (600, 600, 0),
    (600, 200, 0),
    (300, 200, 0),
    (300, 600, 0),
    (0, 600, 0),
  ])
  (grain, length, width, corner) = each(
    (0, 260, 380, (320, 220)),
    (180_000, 260, 380, (320, 0)),
    (90_000, 380, 260, (220, 320)),
    (270_000, 380, 260, (0, 320)),
  )
  panels = [(Panel { ..cup, grain }, false), (rectangle("p", length, width), false)]
  roll_width = plain_piece(panels[0].0).width
  expect corners_of(lay(panels, roll_width, 20 * mm)) == [(0, 0), (corner.0 * mm, corner.1 * mm)]
}

// The long sides slope 3 in 4, so 30 mm square to them is 50 mm along the roll.
test "a turned wedge comes up to its mate's slanting side" {
  wedge = panel_of("p", [(0, 0, 0), (400, 0, 0), (0, 300, 0)])
  place = lay([(wedge, false), (wedge, true)], 300 * mm, 30 * mm)[1]
  expect 50 * mm <= place.start <= 50 * mm + 2 and place.across == 0
}

type Stars = List<(Star, Bool)> where it.size <= 5
type Spare = Int where 0 <= it <= 600_000

test "each place is on the roll, and keeps the gap from all before it" (
  stars: Stars,
  gap: Gap,
  spare: Spare,
  is_high: Bool,
) {
  panels = stars.map(((rays, is_turned)) => (star("p", rays), is_turned))
    + [(panel_of("p", [(0, 0, -200), (500, 0, 70)]), true)]
  pieces = panels.map(((panel, _)) => plain_piece(panel))
  roll_width = (pieces.map(piece => piece.width).max() else 0) + spare
  places = lay(panels, roll_width, gap, is_high)
  for at, place in places {
    expect place.start >= 0 and 0 <= place.across <= roll_width - pieces[at].width
    for other in 0..at {
      expect gap_check.keeps_gap(
        Laid { piece: pieces[at], place },
        Laid { piece: pieces[other], place: places[other] },
        gap,
      )
    }
  }
}

test "a piece isn't laid on the part of the roll that's closed" {
  patterns = patterns_of([plain_piece(rectangle("p", 500, 100))])
  pins = [1040, 0, 520].map(start => Pin { pattern: 0, place: Place { start: start * mm } })
  var board = Board { patterns, roll_width: 900 * mm, gap: 20 * mm, pins }
  expect board.close_all_but(3).is_empty() and board.floor == 0
  expect board.close_all_but(1) == pins[1..] and board.pins == pins[..1]
  expect board.first_place(0, false, board.floor) == Place { start: 1040 * mm, across: 120 * mm }
}
