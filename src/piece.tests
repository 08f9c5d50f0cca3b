import ./samples { at_mm, edge_id, mm, panel_of, rectangle }

fn piece_of(panel: Panel, grain: Angle, allowances: [Allowance], marks: [Mark]) -> Piece {
  Piece(Panel { ..panel, grain }, Outline(panel), allowances, marks)
}

test "a piece's size includes its allowances, and follows its grain" {
  (grain, length, width) = each((0, 960, 540), (90_000, 540, 960), (-180_000, 960, 540))
  piece = piece_of(rectangle("p", 900, 500), grain, [10 * mm, 20 * mm, 30 * mm, 40 * mm], [])
  expect (piece.length, piece.width) == (length * mm, width * mm)
}

test "an arc's bulge counts toward the width" {
  panel = panel_of("p", [(0, 0, -60), (900, 0, 0), (900, 500, 0), (0, 500, 0)])
  expect piece_of(panel, 0, [0; 4], []).width == 560 * mm
}

test "the sewing line and the marks turn with the cut" {
  mark = Mark { seam: 2, pair: 0, edge: edge_id(0, 0), distance: 100 * mm }
  piece = piece_of(rectangle("p", 900, 500), 90_000, [10 * mm, 0, 0, 0], [mark])
  expect piece.sewing == [at_mm(10, 900), at_mm(10, 0), at_mm(510, 0), at_mm(510, 900)]
  [tick] = piece.ticks else panic("there's one mark")
  expect (tick.number, tick.point, tick.allowance) == ("3-1", at_mm(10, 800), 10 * mm)
  expect (tick.outward - vec2(-1.0, 0.0)).length() < 1e-12
}

test "an edge that's drawn along the grain lies along the roll, and isn't mirrored" (grain: Angle) {
  angle = F64(grain) * 3.141592653589793 / 180_000.0
  var panel = panel_of("p", [(0, 0, 0), (1, 0, 0), (0, 1, 0)])
  for edge, (along, across) in [(0.0, 0.0), (800_000.0, 0.0), (0.0, 300_000.0)] {
    edit start = panel.edges[edge].segments[0]
    start.x = point.nearest(along * angle.cos() - across * angle.sin())
    start.y = point.nearest(along * angle.sin() + across * angle.cos())
  }

  piece = piece_of(panel, grain, [0; 3], [])
  for at, expected in [at_mm(0, 0), at_mm(800, 0), at_mm(0, 300)] {
    expect piece.sewing[at].minus(expected).vector().length() <= 2.0
    expect piece.cut.has(piece.sewing[at])
  }
}
