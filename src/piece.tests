import vectors { vec2 }
import ./design { Edge, Segment }
import ./lines { ring_through }
import ./measure { encloses }
import ./point { direction, right_of }
import ./samples {
  Collar, square_collar, at_mm, edge_id, mm, panel_of, plain_piece, rectangle, relisted, reversed,
}

fn piece_of(panel: Panel, grain: Angle, allowances: [Allowance], marks: [Mark]) -> Piece {
  Piece(Panel { ..panel, grain }, Outline(panel), allowances, marks)
}

test "a piece's size includes its allowances, and follows its grain" {
  (grain, length, width) = each((0, 960, 540), (90_000, 540, 960), (-180_000, 960, 540))
  piece = piece_of(rectangle("p", 900, 500), grain, [10 * mm, 20 * mm, 30 * mm, 40 * mm], [])
  expect (piece.length, piece.width) == (length * mm, width * mm)
}

test "an arc's bulge counts toward the width" {
  panel = panel_of("p", [(0, 0, -60), (900, 0, 0), (900, 500, 0), (0, 500, 0)])
  expect piece_of(panel, 0, [0; 4], []).width == 560 * mm
}

test "the sewing line and the marks turn with the cut" {
  mark = Mark { seam: 2, pair: 0, edge: edge_id(0, 0), distance: 100 * mm }
  piece = piece_of(rectangle("p", 900, 500), 90_000, [10 * mm, 0, 0, 0], [mark])
  expect piece.sewing == [at_mm(10, 900), at_mm(10, 0), at_mm(510, 0), at_mm(510, 900)]
  [tick] = piece.ticks else panic("there's one mark")
  expect (tick.number, tick.point, tick.allowance) == ("3-1", at_mm(10, 800), 10 * mm)
  expect (tick.outward - vec2(-1.0, 0.0)).length() < 1e-12
}

test "an edge that's drawn along the grain lies along the roll, and isn't mirrored" (grain: Angle) {
  angle = F64(grain) * 3.141592653589793 / 180_000.0
  var panel = panel_of("p", [(0, 0, 0), (1, 0, 0), (0, 1, 0)])
  for edge, (along, across) in [(0.0, 0.0), (800_000.0, 0.0), (0.0, 300_000.0)] {
    edit start = panel.edges[edge].segments[0]
    start.x = point.nearest(along * angle.cos() - across * angle.sin())
    start.y = point.nearest(along * angle.sin() + across * angle.cos())
  }

  piece = piece_of(panel, grain, [0; 3], [])
  for at, expected in [at_mm(0, 0), at_mm(800, 0), at_mm(0, 300)] {
    expect piece.sewing[at].minus(expected).vector().length() <= 2.0
    expect piece.cut.has(piece.sewing[at])
  }
}

// Tries each edge first, both ways round. The sewing line may start at any of its corners.
fn check_every_listing(panel: Panel) {
  expected = plain_piece(panel)
  for first in 0..panel.edges.size {
    for listing in [relisted(panel, first), reversed(relisted(panel, first))] {
      piece = plain_piece(listing)
      expect (piece.cut, piece.openings, piece.length, piece.width)
        == (expected.cut, expected.openings, expected.length, expected.width)
      start = piece.sewing.find(expected.sewing[0]) else panic("it has the same corners")
      expect piece.sewing[start..] + piece.sewing[..start] == expected.sewing
    }
  }
}

test "a short hem between a step and a mitre is cut the same however it's listed" {
  var panel = panel_of("p", [(0, 0, 0), (1000, 0, 0), (1150, 70, 0), (1250, 370, 0), (0, 370, 0)])
  for edge, hem in [12, 80, 12, 12, 12] { panel.edges[edge].hem = hem * mm }
  expect plain_piece(panel).width == 454_495
  check_every_listing(panel)
}

test "an arc whose middle is between two micrometres is cut the same both ways round" {
  var panel = panel_of("p", [(0, 0, -60), (900, 0, 0), (900, 500, 0), (0, 500, 0)])
  panel.edges[1].segments[0].x += 1
  check_every_listing(panel)
}

type Turn = Int where -30 <= it <= 100
type Length = Int where 1 <= it <= 14
type Bow = Int where -1 <= it <= 1
type Hem = Int where 0 <= it <= 4

// A step with no hem of its own is one more segment of the last edge.
type Step { degrees: Turn, length: Length, bow: Bow, hem: Hem? }

// Walks an outline whose edges are often too short for their mitres, and often have equal hems.
fn walked_panel(steps: [Step], grain: Angle) -> Panel? {
  var edges = List<Edge>(), corner = at_mm(0, 0), heading = vec2(1.0, 0.0)
  for step in steps {
    segment = Segment { x: corner.x, y: corner.y, bow: 300 * step.bow }
    if step.hem is none and not edges.is_empty() {
      edges[edges.size - 1].segments.push(segment)
    } else {
      hem = [0, 12, 12, 40, 80][step.hem else 0] * mm
      edges.push(Edge { name: "e", hem, segments: [segment] })
    }

    heading = rotated(heading, F64(step.degrees).to_radians())
    corner = corner.moved(heading * F64((4 + step.length * step.length) * 1001))
  }

  panel = Panel { name: "p", grain, edges }
  _ = Outline(panel) catch _ { return none }
  panel
}

test "any panel is cut exactly the same, whichever edge is first and whichever way round it runs" (
  steps: [Step; 6],
  grain: Angle,
) {
  if walked_panel(steps, grain) is some(panel) { check_every_listing(panel) }
}

// Returns where a corner is, in a drawing whose grain is at this angle. Lengths are in millimetres.
fn drawn_at(grain: Angle, along: Int, across: Int) -> Segment {
  corner = at_mm(0, 0).moved(rotated(at_mm(along, across).vector(), radians(grain)))
  Segment { x: corner.x, y: corner.y }
}

test "a hem that starts partway along a straight side is kept when that side is drawn aslant" {
  grain = each(0, 10_000, 20_000, 30_000)
  edges: List<Edge> = [
    Edge { name: "foot", hem: 12 * mm, segments: [drawn_at(grain, 0, 0)] },
    Edge {
      name: "leech",
      hem: 80 * mm,
      segments: [drawn_at(grain, 940, 0), drawn_at(grain, 1000, 0)],
    },
    Edge {
      name: "rest",
      hem: 12 * mm,
      segments: [drawn_at(grain, 1000, 400), drawn_at(grain, 0, 400)],
    },
  ]
  expect (plain_piece(Panel { name: "p", grain, edges }).width - 492 * mm).abs() <= 2
}

// The outline turns by 0.1 degrees where the hem starts, 60 mm before the corner.
test "a hem's short first stretch is kept, whether or not it's an edge of its own" {
  (start, corner) = (Segment { x: 940 * mm, y: 0 }, Segment { x: 1000 * mm, y: 105 })
  foot = Edge { name: "foot", hem: 12 * mm, segments: [drawn_at(0, 0, 0)] }
  rest = Edge {
    name: "rest",
    hem: 12 * mm,
    segments: [drawn_at(0, 1000, 400), drawn_at(0, 0, 400)],
  }

  hem = Edge { name: "leech", hem: 80 * mm, segments: [start, corner] }
  expect plain_piece(Panel { name: "p", grain: 0, edges: [foot, hem, rest] }).width == 492 * mm

  (stretch, leech) = (Edge { ..hem, segments: [start] }, Edge { ..hem, segments: [corner] })
  expect plain_piece(Panel { name: "p", grain: 0, edges: [foot, stretch, leech, rest] }).width
    == 492 * mm
}

type Inset = Int where 5 <= it <= 120

// Each side of a rectangle has three segments, and a new edge may start at any of them.
test "at whatever angle a rectangle is drawn, each stretch of its sides gets just its own hem" (
  grain: Angle,
  insets: [(Inset, Inset); 4],
  hems: [Hem?; 12],
) {
  var starts = List<(Int, Int)>()
  for side, (x, y, along, across) in [
    (0, 0, 1, 0),
    (400, 0, 0, 1),
    (400, 400, -1, 0),
    (0, 400, 0, -1),
  ] {
    for run in [0, insets[side].0, 400 - insets[side].1] {
      starts.push((x + along * run, y + across * run))
    }
  }

  var edges = List<Edge>(), widths = List<Int>()
  for at, (x, y) in starts {
    if hems[at] is none and at > 0 {
      edges[edges.size - 1].segments.push(drawn_at(grain, x, y))
    } else {
      hem = [0, 12, 25, 40, 80][hems[at] else 0] * mm
      edges.push(Edge { name: "e", hem, segments: [drawn_at(grain, x, y)] })
    }

    widths.push(edges[edges.size - 1].hem)
  }

  piece = plain_piece(Panel { name: "p", grain, edges })
  for at, side in ring_through(piece.sewing) {
    middle = side.from.plus(side.to).vector() / 2.0
    outward = right_of(direction(side.from, side.to))
    (within, beyond) =
      (middle + outward * F64(widths[at] - 100), middle + outward * F64(widths[at] + 100))
    expect encloses(piece.cut, within.x, within.y) and not encloses(piece.cut, beyond.x, beyond.y)
  }
}

test "an opening is cut at its allowance once the slot has closed, and isn't counted as cloth" {
  piece = plain_piece(square_collar(each(1, 20, 24)))
  [opening] = piece.openings else panic("there's one opening")
  expect opening.sorted_by(corner => (corner.x, corner.y))
    == [at_mm(174, 174), at_mm(174, 450), at_mm(450, 174), at_mm(450, 450)]
  expect piece.cut.size == 4 and piece.double_area() == i128(2 * (624 * 624 - 276 * 276) * mm * mm)
  expect plain_piece(square_collar(25)).openings.is_empty()
}

test "a collar's openings are cut exactly the same however it's listed" (collar: Collar) {
  panel = collar.panel()
  expect plain_piece(reversed(relisted(panel, 7))).openings == plain_piece(panel).openings
}

// The slot's mouth is narrower. Behind that, its allowances just meet, give or take some rounding.
test "no slit is cut where allowances meet, along a slot that's drawn aslant or curved" (
  grain: Angle,
  bow: Bow,
  has_chamber: Bool,
) {
  wall = if has_chamber { 100 } else { 12 }
  down = [(5, 600), (5, 550), (12, 550), (12, 500), (12, 300), (wall, 299), (wall, 100)]
  corners = [(-300, 600), (-300, 0), (300, 0), (300, 600)][..]
    + down
    + down.reversed().map(((x, y)) => (-x, y))
  var segments = corners.map(((x, y)) => drawn_at(grain, x, y))

  // These arcs are as far apart at their middles as at their ends, so they leave no room between.
  (segments[7].bow, segments[13].bow) = (bow * 2 * mm, -bow * 2 * mm)
  piece =
    plain_piece(Panel { name: "p", grain, edges: [Edge { name: "e", hem: 12 * mm, segments }] })
  expect piece.openings.size == if has_chamber { 1 } else { 0 }
  for opening in piece.openings { expect opening.all(corner => corner.y < 301 * mm) }
}
