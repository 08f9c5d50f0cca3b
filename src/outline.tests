import vectors { vec2 }
import ./design { Edge, Segment }
import ./samples { at_mm, mm, panel_of, rectangle }

test "an edge's length follows its lines and arcs" {
  // A line of 100 mm and a half circle of radius 50 mm, and then the way back.
  there = [Segment { x: 0, y: 0 }, Segment { x: 100 * mm, y: 0, bow: -50 * mm }]
  back = [Segment { x: 100 * mm, y: 100 * mm }]
  outline = Outline(Panel {
    name: "p",
    grain: 0,
    edges: [
      Edge { name: "there", hem: 0, segments: there },
      Edge { name: "back", hem: 0, segments: back },
    ],
  })

  expect (outline.length(0), outline.length(1)) == (257_080, 141_421)
  expect outline.spot(0, 40 * mm) == Spot { point: at_mm(40, 0), outward: vec2(0.0, -1.0) }
  expect outline.spot(0, 178_540).point == at_mm(150, 50)
  expect outline.spot(0, 257_080).point == at_mm(100, 100)
}

test "a clockwise panel has the same sides and the same outside" {
  clockwise = Outline(panel_of("p", [(0, 0, 0), (0, 20, 0), (30, 20, 0), (30, 0, 0)]))
  counterclockwise = Outline(rectangle("p", 30, 20))
  expect clockwise.is_drawn_clockwise and not counterclockwise.is_drawn_clockwise
  expect clockwise.sides.map(side => side.line) == counterclockwise.sides.map(side => side.line)
  expect clockwise.sides.map(side => side.edge) == [3, 2, 1, 0]
  expect clockwise.spot(3, 10 * mm) == Spot { point: at_mm(20, 0), outward: vec2(0.0, -1.0) }
}

test "two arcs make a panel" {
  expect Outline(panel_of("disc", [(0, 0, 50), (100, 0, 50)])).length(1) == 157_080
}

test "an outline that doesn't enclose one piece of cloth is refused" {
  expect Outline(panel_of("dot", [(0, 0, 0)])) fails :bad_segment(0, 0, :no_length)
  expect Outline(panel_of("ball", [(0, 0, 0), (9, 0, 5)])) fails :bad_segment(1, 0, :too_round)
  expect Outline(panel_of("line", [(0, 0, 0), (9, 0, 0)])) fails :crossing(0, 1)
  expect Outline(panel_of("flat", [(0, 0, 0), (5, 0, 0), (9, 0, 0)])) fails :crossing(0, 2)
  expect Outline(panel_of("tie", [(0, 0, 0), (9, 9, 0), (9, 0, 0), (0, 9, 0)])) fails :crossing(
    0,
    2,
  )
  expect Outline(panel_of("pinched", [
    (0, 0, 0),
    (20, 0, 0),
    (20, 5, 5),
    (0, 5, 0),
  ])) fails :crossing(0, 2)
}
