import ./design { Allowance, Angle, Edge, Panel }
import ./drawn { along, is_kept, is_on_cloth, knife_rings, numbers_of, reaches_of }
import ./measure { distance_to_ring, encloses }
import ./samples {
  Collar, at_mm, drawn_at, marked_piece, mm, panel_of, plain_piece, relisted, reversed,
  square_collar,
}

test "an opening is cut at its allowance once the slot has closed, and isn't counted as cloth" {
  piece = plain_piece(square_collar(each(1, 20, 24)))
  [opening] = piece.openings else panic("there's one opening")
  expect opening.sorted_by(corner => (corner.x, corner.y))
    == [at_mm(174, 174), at_mm(174, 450), at_mm(450, 174), at_mm(450, 450)]
  expect piece.cut.size == 4 and piece.double_area() == i128(2 * (624 * 624 - 276 * 276) * mm * mm)
  expect plain_piece(square_collar(25)).openings.is_empty()
}

test "a collar's openings are cut exactly the same however it's listed" (collar: Collar) {
  panel = collar.panel()
  expect plain_piece(reversed(relisted(panel, 7))).openings == plain_piece(panel).openings
}

type Bow = Int where -1 <= it <= 1

// The slot's mouth is narrower. Behind that, its allowances just meet, give or take some rounding.
test "no slit is cut where allowances meet, along a slot that's drawn aslant or curved" (
  grain: Angle,
  bow: Bow,
  has_chamber: Bool,
) {
  wall = if has_chamber { 100 } else { 12 }
  down = [(5, 600), (5, 550), (12, 550), (12, 500), (12, 300), (wall, 299), (wall, 100)]
  corners = [(-300, 600), (-300, 0), (300, 0), (300, 600)][..]
    + down
    + down.reversed().map(((x, y)) => (-x, y))
  var segments = corners.map(((x, y)) => drawn_at(grain, x, y))

  // These arcs are as far apart at their middles as at their ends, so they leave no room between.
  (segments[7].bow, segments[13].bow) = (bow * 2 * mm, -bow * 2 * mm)
  piece =
    plain_piece(Panel { name: "p", grain, edges: [Edge { name: "e", hem: 12 * mm, segments }] })
  expect piece.openings.size == if has_chamber { 1 } else { 0 }
  for opening in piece.openings { expect opening.all(corner => corner.y < 301 * mm) }
}

// A mitre reaches less than twice the widest allowance, at corners like these.
test "the knife leaves all of a panel and its allowances, and no cloth that's far from them" (
  collar: Collar,
) {
  panel = collar.panel()
  piece = plain_piece(panel)
  rings = knife_rings(piece)
  hems = panel.edges.map(edge => edge.hem)
  (narrowest, widest) = (F64(hems.min() else 0), F64(hems.max() else 0))
  for x in 0..piece.length by 19_007 {
    for y in 0..piece.width by 19_007 {
      probe = Point { x, y }
      distance = distance_to_ring(probe.vector(), piece.sewing)
      if distance < 5.0 { continue }
      if encloses(piece.sewing, F64(x), F64(y)) or distance < narrowest - 50.0 {
        expect is_kept(rings, probe)
      } else if distance > 2.0 * widest {
        expect not is_kept(rings, probe)
      }
    }
  }
}

// The frame is 10 mm wide, so its outer marks' numbers would usually stand in the opening. A wide
// allowance in there ends in a mitre, which its marks' strokes would usually run past.
test "no number or stroke goes into an opening" {
  frame = panel_of("p", [
    (0, 0, 0),
    (400, 0, 0),
    (400, 400, 0),
    (201, 400, 0),
    (201, 390, 0),
    (390, 390, 0),
    (390, 10, 0),
    (300, 10, 0),
    (260, 40, 0),
    (200, 40, 0),
    (200, 10, 0),
    (10, 10, 0),
    (10, 390, 0),
    (199, 390, 0),
    (199, 400, 0),
    (0, 400, 0),
  ])
  var allowances: List<Allowance> = List.filled(16, 2 * mm)
  allowances[7] = 40 * mm
  piece =
    marked_piece(Panel { ..frame, grain: each(0, 33_333) }, allowances, [5, 5, 0, 0, 0, 0, 0, 2])
  expect piece.openings.size == 1
  expect numbers_of(piece).all(number => is_on_cloth(number, piece))
  for at, (out, _) in reaches_of(piece) {
    expect is_kept(knife_rings(piece), along(piece.ticks[at], out - 120.0))
  }
}
