import ./samples { design_of, mm, panel_of, rectangle, seam_of }

fn distances(found: [Pair]) -> List<(Int, Int)> {
  found.map(pair => (pair.first / mm, pair.second / mm))
}

test "marks are at the same share of each side, counted from the ends that meet" {
  expect distances(pairs(900 * mm, 840 * mm, 300 * mm, false))
    == [(150, 140), (450, 420), (750, 700)]
  expect distances(pairs(900 * mm, 840 * mm, 300 * mm, true))
    == [(150, 700), (450, 420), (750, 140)]
}

test "the longer side decides the number, and a short seam still gets two" {
  expect pairs(900 * mm, 900 * mm + 1, 300 * mm, false).size == 4
  expect distances(pairs(40 * mm, 40 * mm, 300 * mm, true)) == [(10, 30), (30, 10)]
}

// The two panels are drawn in place, as if one sheet were cut along an arc.
test "paired marks land together, whichever way round each panel is drawn" {
  lower = each(
    panel_of("lower", [(900, 100, -40), (0, 0, 0), (400, -500, 0)]),
    panel_of("lower", [(0, 0, 40), (900, 100, 0), (400, -500, 0)]),
  )
  upper = each(
    panel_of("upper", [(0, 0, 40), (900, 100, 0), (300, 600, 0)]),
    panel_of("upper", [(900, 100, -40), (0, 0, 0), (300, 600, 0)]),
  )
  sail = Sail(design_of([lower, upper], [seam_of((0, 0), (1, 0))]))
  marks = of_panels(sail)
  for side in marks {
    expect side.map(mark => mark.label()) == ["1-1", "1-2", "1-3", "1-4"]
  }

  for at in 0..4 {
    below = sail.outlines[0].spot(0, marks[0][at].distance)
    above = sail.outlines[1].spot(0, marks[1][at].distance)
    expect below.point.minus(above.point).vector().length() <= 2.0
    expect (below.outward + above.outward).length() < 1e-5
  }
}

test "a panel that's sewn to itself gets both sides' marks" {
  sail = Sail(design_of([rectangle("sleeve", 400, 100)], [seam_of((0, 0), (0, 2))]))
  points = of_panels(sail)[0].map(mark => {
    point = sail.outlines[0].spot(mark.edge.edge, mark.distance).point
    "{mark.label()} at {point.x / mm}, {point.y / mm}"
  })

  expect points == ["1-1 at 100, 0", "1-1 at 100, 100", "1-2 at 300, 0", "1-2 at 300, 100"]
}
