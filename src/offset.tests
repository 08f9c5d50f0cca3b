import vectors { vec2 }
import ./design { Angle, Edge, Panel, Segment }
import ./measure { distance_to_ring, encloses }
import ./point { Vector, direction, right_of, rotated }
import ./samples {
  at_mm, cut, cutting_line, mirrored, mm, panel_of, plain_piece, points, rectangle, relisted,
  reversed,
}

test "each edge moves out by its own allowance, whichever way the panel is drawn" {
  expected = points([(-40, -10), (320, -10), (320, 200), (-40, 200)])
  expect cut(rectangle("p", 300, 200), [10, 20, 0, 40]) == expected
  expect cut(panel_of("p", [(0, 0, 0), (0, 200, 0), (300, 200, 0), (300, 0, 0)]), [40, 0, 20, 10])
    == expected
}

test "allowances share the cloth at an inside corner, and fill a narrow slot" {
  ell = panel_of("p", [(0, 0, 0), (90, 0, 0), (90, 30, 0), (30, 30, 0), (30, 90, 0), (0, 90, 0)])
  expect cut(ell, [0, 0, 10, 5, 0, 0])
    == points([(0, 0), (90, 0), (90, 40), (35, 40), (35, 90), (0, 90)])

  slotted = panel_of("p", [
    (0, 0, 0),
    (90, 0, 0),
    (90, 60, 0),
    (50, 60, 0),
    (50, 20, 0),
    (40, 20, 0),
    (40, 60, 0),
    (0, 60, 0),
  ])
  expect cut(slotted, [8; 8]) == points([(-8, -8), (98, -8), (98, 68), (-8, 68)])
}

test "a disc's radius grows by its allowance" {
  for corner in cut(panel_of("disc", [(-500, 0, 500), (500, 0, 500)]), [15, 15]) {
    expect corner.vector().length().is_near(515_000.0, 2.0)
  }
}

test "a hollow edge is cut at its allowance from the true arc, with no extra corners" {
  // The arc's center is at (400, 975), and its radius is 625 mm.
  panel = panel_of("p", [(0, 0, 0), (800, 0, 0), (775, 475, 125), (25, 475, 0)])
  hollow = cut(panel, [0, 0, 20, 0]).filter(corner => 100 * mm < corner.x < 700 * mm)
  expect 50 < hollow.size < Outline(panel).sides.size
  for corner in hollow {
    expect corner.minus(at_mm(400, 975)).vector().length().is_near(605_000.0, 2.0)
  }
}

type Cell = Int where 0 <= it <= 6
type Bow = Int where -1 <= it <= 1
type Width = Int where 0 <= it <= 3

// Takes each start that leaves the outline valid, which makes notches, slots and sharp tips.
fn grow_panel(starts: [(Cell, Cell, Bow)]) -> Panel {
  var kept: List<(Int, Int, Int)> = [(0, 0, 0), (60, 0, 0), (30, 60, 0)]
  for at, (x, y, bow) in starts.first_items(12) {
    var tried = copy kept
    tried.insert(at % kept.size, (x * 10, y * 10, bow * 2))
    _ = Outline(panel_of("p", tried)) catch _ { continue }
    kept = tried
  }

  panel_of("p", kept)
}

// Whether a point is beyond the narrower cutting line of an outside corner between unequal
// allowances, and no further from the corner than that line may run on.
fn is_in_ear(point: Vector, outline: Outline, allowances: [Allowance]) -> Bool {
  for at, before in outline.sides {
    after = outline.sides[(at + 1) % outline.sides.size]
    (one, other) = (allowances[before.edge], allowances[after.edge])
    if one == other or before.line.step().cross(after.line.step()) <= 0 { continue }
    narrow = if one < other { before.line } else { after.line }
    (offset, heading) = (point - before.line.to.vector(), direction(narrow.from, narrow.to))
    if offset.dot(right_of(heading)) > F64(min(one, other))
        and offset.dot(heading).abs() <= F64(2 * max(one, other)) {
      return true
    }
  }

  false
}

test "any panel gets all of each allowance but its ears, and no cloth that's far from its sewing line" (
  starts: List<(Cell, Cell, Bow)>,
  widths: [Width; 15],
) {
  outline = Outline(grow_panel(starts))
  allowances: List<Allowance> = widths.map(width => width * 5 * mm)
  corners = cutting_line(outline, allowances)
  for side in outline.sides {
    sewn = side.line.from.vector()
    expect encloses(corners, sewn.x, sewn.y) or distance_to_ring(sewn, corners) <= 2.0

    outward = right_of(direction(side.line.from, side.line.to))
    for (along, across) in [(0.02, 1.0), (0.5, 1.0), (0.98, 1.0), (0.3, 0.4)] {
      depth = F64(allowances[side.edge]) * across
      probe = side.line.from.vector() + side.line.step().vector() * along + outward * depth
      if is_in_ear(probe, outline, allowances) { continue }
      expect encloses(corners, probe.x, probe.y) or distance_to_ring(probe, corners) <= 2.0
    }
  }

  // The furthest is the corner of a tip that was cut off, at one width out and two along.
  widest = F64(allowances.max() else 0)
  sewing = outline.sides.map(side => side.line.from)
  for corner in corners {
    expect distance_to_ring(corner.vector(), sewing) <= widest * 5.0.sqrt() + 2.0
  }
}

test "a triangle gets no more than each allowance" (x: Cell, y: Cell, widths: [Width; 3]) {
  outline = Outline(panel_of("p", [(0, 0, 0), (30, 0, 0), (x * 10, y * 10 + 1, 0)]))
  allowances: List<Allowance> = widths.map(width => width * 5 * mm)
  corners = cutting_line(outline, allowances)
  for side in outline.sides {
    outward = right_of(direction(side.line.from, side.line.to))
    probe = side.line.from.plus(side.line.to).vector() / 2.0
      + outward * (F64(allowances[side.edge]) + 3.0)
    expect not encloses(corners, probe.x, probe.y)
  }
}

// Tries each edge first, both ways round. The sewing line may start at any of its corners.
fn check_every_listing(panel: Panel) {
  expected = plain_piece(panel)
  for first in 0..panel.edges.size {
    for listing in [relisted(panel, first), reversed(relisted(panel, first))] {
      piece = plain_piece(listing)
      expect (piece.cut, piece.openings, piece.length, piece.width)
        == (expected.cut, expected.openings, expected.length, expected.width)
      start = piece.sewing.find(expected.sewing[0]) else panic("it has the same corners")
      expect piece.sewing[start..] + piece.sewing[..start] == expected.sewing
    }
  }
}

test "a short hem between a step and a mitre is cut the same however it's listed" {
  var panel = panel_of("p", [(0, 0, 0), (1000, 0, 0), (1150, 70, 0), (1250, 370, 0), (0, 370, 0)])
  for edge, hem in [12, 80, 12, 12, 12] { panel.edges[edge].hem = hem * mm }
  expect plain_piece(panel).width == 454_495
  check_every_listing(panel)
}

test "an arc whose middle is between two micrometres is cut the same both ways round" {
  var panel = panel_of("p", [(0, 0, -60), (900, 0, 0), (900, 500, 0), (0, 500, 0)])
  panel.edges[1].segments[0].x += 1
  check_every_listing(panel)
}

type Turn = Int where -30 <= it <= 100
type Length = Int where 1 <= it <= 14
type Hem = Int where 0 <= it <= 4

// A step with no hem of its own is one more segment of the last edge.
type Step { degrees: Turn, length: Length, bow: Bow, hem: Hem? }

// Walks an outline whose edges are often too short for their mitres, and often have equal hems.
fn walked_panel(steps: [Step], grain: Angle) -> Panel? {
  var edges = List<Edge>(), corner = at_mm(0, 0), heading = vec2(1.0, 0.0)
  for step in steps {
    segment = Segment { x: corner.x, y: corner.y, bow: 300 * step.bow }
    if step.hem is none and not edges.is_empty() {
      edges[edges.size - 1].segments.push(segment)
    } else {
      hem = [0, 12, 12, 40, 80][step.hem else 0] * mm
      edges.push(Edge { name: "e", hem, segments: [segment] })
    }

    heading = rotated(heading, F64(step.degrees).to_radians())
    corner = corner.moved(heading * F64((4 + step.length * step.length) * 1001))
  }

  panel = Panel { name: "p", grain, edges }
  _ = Outline(panel) catch _ { return none }
  panel
}

test "any panel is cut exactly the same, whichever edge is first and whichever way round it runs" (
  steps: [Step; 6],
  grain: Angle,
) {
  if walked_panel(steps, grain) is some(panel) { check_every_listing(panel) }
}

// A random search found these. Each has two short hems in a row, between equal allowances.
test "a panel's mirror image is cut to the mirror image" {
  cases: List<(List<(Int, Int)>, List<Int>)> = [
    ([(0, 0), (134, -9), (167, -35), (233, -42), (249, -56)], [12, 80, 40, 12, 12]),
    (
      [(0, 0), (-73, -36), (-93, -73), (-103, -80), (-202, -1025), (-87, -1079), (482, -401)],
      [12, 40, 80, 12, 12, 12, 12],
    ),
    (
      [(0, 0), (259, 430), (309, 539), (302, 597), (296, 616), (271, 637)],
      [40, 12, 80, 40, 12, 80],
    ),
  ]
  for (starts, allowances) in cases {
    panel = panel_of("p", starts.map(((x, y)) => (x, y, 0)))
    corners = cut(panel, allowances)
    image = cut(mirrored(panel), allowances).map(corner => Point { ..corner, x: -corner.x })
    for (one, other) in [(corners, image), (image, corners)] {
      expect one.all(corner => distance_to_ring(corner.vector(), other) <= 2.0)
    }
  }
}
