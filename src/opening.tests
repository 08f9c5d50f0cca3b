import ./design { Allowance, Panel }
import ./drawn { along, is_kept, is_on_cloth, knife_rings, numbers_of, reaches_of }
import ./measure { distance_to_ring, encloses }
import ./samples { Collar, marked_piece, mm, panel_of, plain_piece }

// A mitre reaches less than twice the widest allowance, at corners like these.
test "the knife leaves all of a panel and its allowances, and no cloth that's far from them" (
  collar: Collar,
) {
  panel = collar.panel()
  piece = plain_piece(panel)
  rings = knife_rings(piece)
  hems = panel.edges.map(edge => edge.hem)
  (narrowest, widest) = (F64(hems.min() else 0), F64(hems.max() else 0))
  for x in 0..piece.length by 19_007 {
    for y in 0..piece.width by 19_007 {
      probe = Point { x, y }
      distance = distance_to_ring(probe.vector(), piece.sewing)
      if distance < 5.0 { continue }
      if encloses(piece.sewing, F64(x), F64(y)) or distance < narrowest - 50.0 {
        expect is_kept(rings, probe)
      } else if distance > 2.0 * widest {
        expect not is_kept(rings, probe)
      }
    }
  }
}

// The frame is 10 mm wide, so its outer marks' numbers would usually stand in the opening. A wide
// allowance in there ends in a mitre, which its marks' strokes would usually run past.
test "no number or stroke goes into an opening" {
  frame = panel_of("p", [
    (0, 0, 0),
    (400, 0, 0),
    (400, 400, 0),
    (201, 400, 0),
    (201, 390, 0),
    (390, 390, 0),
    (390, 10, 0),
    (300, 10, 0),
    (260, 40, 0),
    (200, 40, 0),
    (200, 10, 0),
    (10, 10, 0),
    (10, 390, 0),
    (199, 390, 0),
    (199, 400, 0),
    (0, 400, 0),
  ])
  var allowances: List<Allowance> = List.filled(16, 2 * mm)
  allowances[7] = 40 * mm
  piece =
    marked_piece(Panel { ..frame, grain: each(0, 33_333) }, allowances, [5, 5, 0, 0, 0, 0, 0, 2])
  expect piece.openings.size == 1
  expect numbers_of(piece).all(number => is_on_cloth(number, piece))
  for at, (out, _) in reaches_of(piece) {
    expect is_kept(knife_rings(piece), along(piece.ticks[at], out - 120.0))
  }
}
