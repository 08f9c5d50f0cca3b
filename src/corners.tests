import math { pi }
import vectors { vec2 }
import ./design { Allowance, Angle, Edge, Panel, Segment }
import ./lines { ring_through }
import ./measure { distance_to_ring, encloses }
import ./point { Vector, direction, nearest }
import ./samples { at_mm, cut, cutting_line, drawn_at, mirrored, mm, panel_of, plain_piece, points }

type Cell = Int where 0 <= it <= 6
type Bow = Int where -1 <= it <= 1
type Width = Int where 0 <= it <= 3

// Mitres and their limit

// Its second edge leaves the first at (100, 0), and is this many times (4, 3) long.
fn slanted(times: Int) -> Panel {
  (x, y) = (100 + 4 * times, 3 * times)
  panel_of("p", [(0, 0, 0), (100, 0, 0), (x, y, 0), (x, 400, 0), (0, 400, 0)])
}

test "a wider allowance ends on the narrower one's line" {
  (narrow, crossing) = each((0, 150), (15, 130))
  expect cut(slanted(50), [narrow, 30, 0, 0, 0]).first_items(2)
    == points([(0, -narrow), (crossing, -narrow)])
}

test "a mitre runs on for up to twice the wider allowance, and any longer is a step" {
  panel = panel_of("p", [(0, 0, 0), (100, 0, 0), (340, 70, 0), (340, 400, 0), (0, 400, 0)])
  expect cut(panel, [11, 24, 24, 0, 0])[1] == at_mm(148, -11)
  expect cutting_line(Outline(panel), [10_999, 24_000, 24_000, 0, 0])[1..3]
    == [Point { x: 100_000, y: -10_999 }, Point { x: 106_720, y: -23_040 }]
}

test "past an edge that's too short for its mitre, the narrower line runs on to the next" {
  expect cut(slanted(2), [10, 30, 15, 0, 0]) == points([(0, -10), (123, -10), (123, 400), (0, 400)])
}

test "a sharp tip doesn't grow a long spike" {
  corners = cut(panel_of("p", [(0, 0, 0), (1000, 0, 0), (0, 10, 0)]), [10, 10, 10])
  expect corners.size == 4
  expect corners.all(corner => corner.x < 1021 * mm)
}

// Returns a panel of straight segments, with an edge that starts at each list's first point.
fn traced_panel(edges: [List<Vector>]) -> Panel {
  traced = edges.map(starts => Edge {
    name: "e",
    hem: 0,
    segments: starts.map(at => Segment { x: nearest(at.x), y: nearest(at.y) }),
  })

  Panel { name: "p", grain: 0, edges: traced }
}

// An edge that leaves the origin at `angle`, and turns left by `bend` radians in each micrometre.
type TrueEdge { angle: F64, bend: F64 }

// Returns the point that's `along` the edge, and then `out` to its right.
fn TrueEdge.at(self, along: F64, out: F64) -> Vector {
  (middle, end) = (@angle + @bend * along / 2.0, @angle + @bend * along)
  chord = if @bend == 0.0 { along } else { 2.0 * (@bend * along / 2.0).sin() / @bend }
  vec2(middle.cos(), middle.sin()) * chord + vec2(end.sin(), -end.cos()) * out
}

// This follows the edge's true cutting line to the narrower one's. It starts a little before the
// corner, which is where the crossing is if the turn is nearly square. Past `length`, the edge is
// taken to go straight up.
fn TrueEdge.run_to_crossing(self, length: F64, narrow: F64, wide: F64) -> F64 {
  var along = -wide
  while along < length and @at(along, wide).y < -narrow { along += 20.0 }
  if along < length { @at(along, wide).x } else { @at(length, 0.0).x + wide }
}

// Returns the same for a long straight edge through `lead`.
fn run_to_straight(lead: Vector, narrow: F64, wide: F64) -> F64 {
  (wide * lead.length() - narrow * lead.x) / lead.y
}

type Degrees = Int where 8 <= it <= 85
type Millimetres = Int where 0 <= it <= 20

// The narrower edge comes along the x axis to the origin, where the wider one leaves it.
test "at any outside corner, the wider allowance ends on the narrower one's line, or steps" (
  degrees: Degrees,
  narrow_mm: Millimetres,
  extra_mm: Millimetres,
  bow: Bow,
  is_traced: Bool,
  is_mirrored: Bool,
) {
  (narrow, wide) = (narrow_mm * mm, (narrow_mm + 1 + extra_mm) * mm)
  edge = TrueEdge { angle: F64(degrees).to_radians(), bend: F64(bow) / 2e6 }
  (length, steps) = (200_000.0, if is_traced { 80 } else { 1 })
  end = edge.at(length, 0.0)
  var panel = traced_panel([
    [vec2(-500_000.0, 0.0)],
    List.filled_by(steps, step => edge.at(length * F64(step) / F64(steps), 0.0)),
    [end],
    [vec2(end.x, 500_000.0)],
  ])
  if not is_traced {
    panel.edges[1].segments[0].bow =
      nearest(-F64(bow) * (edge.at(length / 2.0, 0.0) - end / 2.0).length())
  }

  outline = Outline(if is_mirrored { mirrored(panel) } else { panel })
  corners = cutting_line(outline, [narrow, wide, wide, narrow])
    .map(corner => if is_mirrored { Point { ..corner, x: -corner.x } } else { corner })

  run_on = edge.run_to_crossing(length, F64(narrow), F64(wide))
  longer_run = max(run_on, run_to_straight(edge.at(10_000.0, 0.0), F64(narrow), F64(wide)))

  // The program follows short lines in place of an arc, which moves the crossing a little.
  slack = 600.0
  lowest = corners.map(corner => corner.y).min() else panic("it has corners")
  if longer_run < F64(2 * wide) - slack {
    expect lowest == -narrow
    expect corners.any(corner => corner.y == -narrow and F64(corner.x).is_near(run_on, slack))
  } else if longer_run > F64(2 * wide) + slack {
    expect corners.has(Point { x: 0, y: -narrow })
    expect corners.any(corner => (corner.vector() - edge.at(0.0, F64(wide))).length() < slack)
  }
}

type Wobble = Int where -100 <= it <= 100

// Each short segment's strip points its own way, so any of them may be the one that stands out.
test "an edge that was traced by hand leaves no ear" (
  wobbles: [Wobble; 40],
  narrow_mm: Millimetres,
  is_square: Bool,
  is_mirrored: Bool,
) {
  edge = TrueEdge { angle: if is_square { 1.57 } else { 0.9 }, bend: 0.0 }
  starts = List.filled_by(40, step => edge.at(1500.0 * F64(step + 1), F64(wobbles[step])))
  end = edge.at(200_000.0, 0.0)
  panel = traced_panel([[vec2(-500_000.0, 0.0)], [vec2(0.0, 0.0)] + starts, [end]])
  outline = Outline(if is_mirrored { mirrored(panel) } else { panel })
  corners = cutting_line(outline, [narrow_mm * mm, 40 * mm, 0])
  expect corners.map(corner => corner.y).min() == -narrow_mm * mm
}

type Chamfer = Int where 1 <= it <= 12

// Each turn is 37 or 53 degrees, which is always mitred. Many chamfers are too short for it.
test "a convex panel is cut along its edges' cutting lines, and never beyond one" (
  chamfers: [Chamfer; 4],
  widths: [Width; 8],
  is_mirrored: Bool,
) {
  [a, b, c, d] = chamfers
  drawn = panel_of("p", [
    (3 * a, 0, 0),
    (500 - 4 * b, 0, 0),
    (500, 3 * b, 0),
    (500, 400 - 3 * c, 0),
    (500 - 4 * c, 400, 0),
    (3 * d, 400, 0),
    (0, 400 - 4 * d, 0),
    (0, 4 * a, 0),
  ])
  outline = Outline(if is_mirrored { mirrored(drawn) } else { drawn })
  allowances: List<Allowance> = widths.map(width => width * 13 * mm)
  for line in ring_through(cutting_line(outline, allowances)) {
    for probe in [line.from.vector(), line.from.plus(line.to).vector() / 2.0] {
      beyond = outline.sides.map(side => {
        outward = right_of(direction(side.line.from, side.line.to))
        (probe - side.line.from.vector()).dot(outward) - F64(allowances[side.edge])
      })

      expect beyond.all(gap => gap <= 2.0) and beyond.any(gap => gap >= -2.0)
    }
  }
}

type Scale = Int where 1 <= it <= 6

// Both ends of a chamfer are mitred, so the second mitre finds a rim that the first has cut.
test "a hem on a curved chamfer never stands out past the sides' cutting lines" (
  size: Scale,
  bow: Bow,
  hem: Scale,
  sides: (Width, Width),
  is_mirrored: Bool,
) {
  (run, rise) = (4 * size * size, 3 * size * size)
  var panel = panel_of("p", [(-500, 0, 0), (-run, 0, 0), (0, rise, 0), (0, 500, 0), (-500, 500, 0)])
  panel.edges[1].segments[0].bow = bow * 80 * size * size
  outline = Outline(if is_mirrored { mirrored(panel) } else { panel })
  (below, beside) = (sides.0 * 6 * mm, sides.1 * 6 * mm)
  corners = cutting_line(outline, [below, hem * 20 * mm, beside, 0, 0])
  expect corners.map(corner => corner.y).min() == -below
  expect corners.map(corner => if is_mirrored { -corner.x } else { corner.x }).max() == beside
}

// A hollow edge's cutting line runs straight on at each end, and so passes through its own panel.
test "a mitre never cuts into the panel" (x: Cell, y: Cell, bow: Bow, widths: [Width; 3]) {
  var panel = panel_of("p", [(0, 0, 0), (30, 0, 0), (x * 10 - 15, y * 10 + 10, 0)])
  panel.edges[0].segments[0].bow = bow * 500
  outline = Outline(panel)
  corners = cutting_line(outline, widths.map(width => width * width * 9 * mm))
  for side in outline.sides {
    sewn = side.line.from.vector()
    expect encloses(corners, sewn.x, sewn.y) or distance_to_ring(sewn, corners) <= 2.0
  }
}

// Steps along a straight side

test "the cut steps where the allowance changes along a straight side" {
  panel = panel_of("p", [(0, 0, 0), (50, 0, 0), (100, 0, 0), (100, 100, 0), (0, 100, 0)])
  expect cut(panel, [10, 20, 0, 0, 0])
    == points([(0, -10), (50, -10), (50, -20), (100, -20), (100, 100), (0, 100)])
}

test "a hem that starts partway along a straight side is kept when that side is drawn aslant" {
  grain = each(0, 10_000, 20_000, 30_000)
  edges: List<Edge> = [
    Edge { name: "foot", hem: 12 * mm, segments: [drawn_at(grain, 0, 0)] },
    Edge {
      name: "leech",
      hem: 80 * mm,
      segments: [drawn_at(grain, 940, 0), drawn_at(grain, 1000, 0)],
    },
    Edge {
      name: "rest",
      hem: 12 * mm,
      segments: [drawn_at(grain, 1000, 400), drawn_at(grain, 0, 400)],
    },
  ]
  expect (plain_piece(Panel { name: "p", grain, edges }).width - 492 * mm).abs() <= 2
}

type Inset = Int where 5 <= it <= 120
type Hem = Int where 0 <= it <= 4

// Each side of a rectangle has three segments, and a new edge may start at any of them.
test "at whatever angle a rectangle is drawn, each stretch of its sides gets just its own hem" (
  grain: Angle,
  insets: [(Inset, Inset); 4],
  hems: [Hem?; 12],
) {
  var starts = List<(Int, Int)>()
  for side, (x, y, along, across) in [
    (0, 0, 1, 0),
    (400, 0, 0, 1),
    (400, 400, -1, 0),
    (0, 400, 0, -1),
  ] {
    for run in [0, insets[side].0, 400 - insets[side].1] {
      starts.push((x + along * run, y + across * run))
    }
  }

  var edges = List<Edge>(), widths = List<Int>()
  for at, (x, y) in starts {
    if hems[at] is none and at > 0 {
      edges[edges.size - 1].segments.push(drawn_at(grain, x, y))
    } else {
      hem = [0, 12, 25, 40, 80][hems[at] else 0] * mm
      edges.push(Edge { name: "e", hem, segments: [drawn_at(grain, x, y)] })
    }

    widths.push(edges[edges.size - 1].hem)
  }

  piece = plain_piece(Panel { name: "p", grain, edges })
  for at, side in ring_through(piece.sewing) {
    middle = side.from.plus(side.to).vector() / 2.0
    outward = right_of(direction(side.from, side.to))
    (within, beyond) =
      (middle + outward * F64(widths[at] - 100), middle + outward * F64(widths[at] + 100))
    expect encloses(piece.cut, within.x, within.y) and not encloses(piece.cut, beyond.x, beyond.y)
  }
}

// Steps where an edge is nearly in line

test "a short edge that's nearly in line keeps its whole allowance" {
  tab = panel_of("p", [(0, 0, 0), (100, 0, 0), (130, 1, 0), (300, 10, 0), (300, 99, 0), (0, 99, 0)])
  expect encloses(cut(tab, [10, 40, 10, 0, 0, 0]), 115_000.0, -39_000.0)
}

// The first two edges' cutting lines cross 163.5 mm past their corner, and the limit is 160 mm.
test "a corner that's nearly in line steps, whatever the mitre at the wider edge's other end" {
  (first, third) = (each(0..5), each(0, 11, 12, 13, 25))
  starts = [(0, 0, 0), (1000, 0, 0), (1150, 70, 0), (1250, 370, 0), (0, 370, 0)]
  allowances = [12, 80, third, 12, 12]
  corners =
    cut(panel_of("p", starts[first..] + starts[..first]), allowances[first..] + allowances[..first])
  expect corners[1..3] == [at_mm(1000, -12), Point { x: 1_033_831, y: -72_495 }]
}

type Bend = Int where -10 <= it <= 10
type Beyond = Int where 1 <= it <= 60

// The wider edge's cutting line crosses the narrower one's 165 to 172 mm past the origin, which is
// over the limit. The edge ends near there, so its other mitre takes off that crossing.
test "a curved edge that's nearly in line steps too" (
  bend: Bend,
  beyond: Beyond,
  is_mirrored: Bool,
) {
  edge = TrueEdge { angle: 0.425 - F64(bend) * 0.0066, bend: F64(bend) / 1e7 }
  length = 150_000.0 + F64(beyond * mm)
  end = edge.at(length, 0.0)
  panel = traced_panel([
    [vec2(-500_000.0, 0.0)],
    List.filled_by(30, step => edge.at(length * F64(step) / 30.0, 0.0)),
    [end],
    [vec2(end.x + 100_000.0, 500_000.0)],
  ])
  outline = Outline(if is_mirrored { mirrored(panel) } else { panel })
  corners = cutting_line(outline, [12 * mm, 80 * mm, 13 * mm, 0])
  expect corners.has(at_mm(0, -12)) and corners.any(corner => corner.y < -65 * mm)
}

// The outline turns by 0.1 degrees where the hem starts, 60 mm before the corner.
test "a hem's short first stretch is kept, whether or not it's an edge of its own" {
  (start, corner) = (Segment { x: 940 * mm, y: 0 }, Segment { x: 1000 * mm, y: 105 })
  foot = Edge { name: "foot", hem: 12 * mm, segments: [drawn_at(0, 0, 0)] }
  rest = Edge {
    name: "rest",
    hem: 12 * mm,
    segments: [drawn_at(0, 1000, 400), drawn_at(0, 0, 400)],
  }

  hem = Edge { name: "leech", hem: 80 * mm, segments: [start, corner] }
  expect plain_piece(Panel { name: "p", grain: 0, edges: [foot, hem, rest] }).width == 492 * mm

  (stretch, leech) = (Edge { ..hem, segments: [start] }, Edge { ..hem, segments: [corner] })
  expect plain_piece(Panel { name: "p", grain: 0, edges: [foot, stretch, leech, rest] }).width
    == 492 * mm
}

test "a rounded corner steps from a radius of 14 mm, as README.md says" {
  (radius, bow, lowest) = each((13, -3808, -12), (14, -4101, -40))
  var panel = panel_of("p", [(0, 0, 0), (500 - radius, 0, 0), (500, radius, 0), (500, 500, 0)])
  panel.edges[1].segments[0].bow = bow
  depth = cut(panel, [12, 40, 12, 12]).map(corner => corner.y).min() else panic("it has corners")
  expect (depth - lowest * mm).abs() < 100
}

type Tilt = Int where 0 <= it <= 30
type Reach = Int where 2 <= it <= 150

// The wider edge leaves the origin, and has turned to go straight up by the time it's `reach` long.
// It does so along an arc, or at a corner of its own.
test "however the wider edge goes on, its first 10 mm decide whether its allowance is kept" (
  tilt: Tilt,
  reach: Reach,
  is_rounded: Bool,
  narrow_mm: Millimetres,
  extra_mm: Millimetres,
  is_mirrored: Bool,
) {
  (narrow, wide) = (F64(narrow_mm * mm), F64((narrow_mm + 4 + 4 * extra_mm) * mm))
  (angle, length) = ((F64(tilt) + 0.5).to_radians(), F64(reach * mm))
  edge = TrueEdge { angle, bend: if is_rounded { (pi / 2.0 - angle) / length } else { 0.0 } }
  end = edge.at(length, 0.0)
  var panel = traced_panel([[vec2(-500_000.0, 0.0)], [vec2(0.0, 0.0), end], [vec2(end.x, 5e5)]])
  panel.edges[1].segments[0].bow = -nearest((edge.at(length / 2.0, 0.0) - end / 2.0).length())
  outline = Outline(if is_mirrored { mirrored(panel) } else { panel })
  corners = cutting_line(outline, [nearest(narrow), nearest(wide), 0])
    .map(corner => if is_mirrored { Point { ..corner, x: -corner.x } } else { corner })

  lead = edge.at(min(length, 10_000.0), 0.0) + vec2(0.0, max(0.0, 10_000.0 - length))
  run_on = run_to_straight(lead, narrow, wide)
  if run_on > 2.005 * wide {
    for share in [0.1, 0.5, 0.9] {
      probe = edge.at(share * length, wide - 100.0)
      expect encloses(corners, probe.x, probe.y)
    }
  } else if run_on < 1.995 * wide
      and edge.run_to_crossing(length, narrow, wide) < 2.0 * wide - 600.0 {
    expect corners.map(corner => corner.y).min() == -nearest(narrow)
  }
}
