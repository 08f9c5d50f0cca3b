import ./design { Panel }
import ./measure { encloses }
import ./samples { Star, at_mm, mm, panel_of, plain_piece, rectangle, star }

fn cut_of(panel: Panel) -> List<Point> { plain_piece(panel).cut }

const bracket = cut_of(panel_of("p", [
  (0, 0, 0),
  (900, 0, 0),
  (900, 400, 0),
  (300, 400, 0),
  (300, 900, 0),
  (0, 900, 0),
]))

test "a convex cut with few corners is its own cover" {
  corners: List<Point> = [at_mm(0, 0), at_mm(900, 0), at_mm(900, 500), at_mm(0, 500)]
  expect of_cuts([cut_of(rectangle("p", 900, 500))], 0.0, 9) == [[Part { corners, swell: 0.0 }]]
}

test "a hollow is left uncovered, if it's deep enough and the budget allows" {
  [parts] = of_cuts([bracket], 1000.0, 9) else panic("there's one cut")
  expect parts.size == 2
  expect not parts.any(part => encloses(part.corners, F64(301 * mm), F64(401 * mm)))
  expect of_cuts([bracket], F64(400 * mm), 9).map(cover => cover.size) == [1]
  expect of_cuts([bracket, bracket], 1000.0, 1).map(cover => cover.size) == [2, 1]
}

fn covers(part: Part, point: Vector) -> Bool {
  (xs, ys) = (part.corners.map(corner => F64(corner.x)), part.corners.map(corner => F64(corner.y)))
  xs.any(x => x <= point.x)
    and xs.any(x => x >= point.x)
    and ys.any(y => y <= point.y)
    and ys.any(y => y >= point.y)
    and lines.ring_through(part.corners).all(side => {
      direction(side.from, side.to).cross(point - side.from.vector()) >= -part.swell - 0.001
    })
}

test "the parts cover the whole cut" (rays: Star, budget: u8) {
  crescent = panel_of("p", [(0, 0, -400), (1000, 0, 150)])
  cuts = [cut_of(star("p", rays)), cut_of(crescent)]
  for at, parts in of_cuts(cuts, 100.0, budget) {
    expect parts.size <= max_parts and parts.all(part => part.corners.size <= max_corners)
    for side in lines.ring_through(cuts[at]) {
      for step in 0..4 {
        point = side.from.vector() + side.step().vector() * (F64(step) / 4.0)
        expect parts.any(part => covers(part, point))
      }
    }
  }
}
