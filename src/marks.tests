import ./curve { Curve }
import ./design { Edge, Panel, Segment }
import ./lines { ring_through }
import ./point { Point }
import ./samples { design_of, edge_id, mm, panel_of, rectangle, relisted, reversed, seam_of }

fn distances(found: [Pair]) -> List<(Int, Int)> {
  found.map(pair => (pair.first / mm, pair.second / mm))
}

test "marks are at the same share of each side, counted from the ends that meet" {
  expect distances(pairs(900 * mm, 840 * mm, 300 * mm, false))
    == [(150, 140), (450, 420), (750, 700)]
  expect distances(pairs(900 * mm, 840 * mm, 300 * mm, true))
    == [(150, 700), (450, 420), (750, 140)]
}

test "the longer side decides the number, and a short seam still gets two" {
  expect pairs(900 * mm, 900 * mm + 1, 300 * mm, false).size == 4
  expect distances(pairs(40 * mm, 40 * mm, 300 * mm, true)) == [(10, 30), (30, 10)]
}

// The two panels are drawn in place, as if one sheet were cut along an arc.
test "paired marks land together, whichever way round each panel is drawn" {
  lower = each(
    panel_of("lower", [(900, 100, -40), (0, 0, 0), (400, -500, 0)]),
    panel_of("lower", [(0, 0, 40), (900, 100, 0), (400, -500, 0)]),
  )
  upper = each(
    panel_of("upper", [(0, 0, 40), (900, 100, 0), (300, 600, 0)]),
    panel_of("upper", [(900, 100, -40), (0, 0, 0), (300, 600, 0)]),
  )
  sail = Sail(design_of([lower, upper], [seam_of((0, 0), (1, 0))]))
  marks = of_panels(sail, none)
  for side in marks {
    expect side.map(mark => mark.number()) == ["1-1", "1-2", "1-3", "1-4"]
  }

  for at in 0..4 {
    below = sail.outlines[0].spot(0, marks[0][at].distance)
    above = sail.outlines[1].spot(0, marks[1][at].distance)
    expect below.point.minus(above.point).vector().length() <= 2.0
    expect (below.outward + above.outward).length() < 1e-5
  }
}

test "a panel that's sewn to itself gets both sides' marks" {
  sail = Sail(design_of([rectangle("sleeve", 400, 100)], [seam_of((0, 0), (0, 2))]))
  points = of_panels(sail, none)[0].map(mark => {
    point = sail.outlines[0].spot(mark.edge.edge, mark.distance).point
    "{mark.number()} at {point.x / mm}, {point.y / mm}"
  })

  expect points == ["1-1 at 100, 0", "1-1 at 100, 100", "1-2 at 300, 0", "1-2 at 300, 100"]
}

// Returns a panel that's 900 mm long, with these segments for its top, from right to left.
fn topped(name: Str, top: [Segment]) -> Panel {
  var panel = rectangle(name, 900, 500)
  panel.edges[2].segments = top
  panel
}

const corner = Segment { x: 900 * mm, y: 500 * mm }
const halfway = Segment { x: 450 * mm, y: 500 * mm }

// Returns how many marks each of two panels gets, when their tops are sewn together.
fn counts(first: [Segment], second: [Segment], curve_spacing: Spacing) -> List<Int> {
  sail = Sail(design_of([topped("a", first), topped("b", second)], [seam_of((0, 2), (1, 2))]))
  of_panels(sail, curve_spacing).map(own => own.size)
}

test "the slightest arc gives its whole edge the closer marks, and a bend doesn't" {
  slight = [corner, Segment { ..halfway, bow: each(1, -1) }]
  expect counts(slight, slight, 100 * mm) == [9, 9]

  bent = [corner, Segment { ..halfway, y: 540 * mm }]
  expect counts(bent, bent, 100 * mm) == [4, 4]
}

test "a straight edge that's sewn to a curved one has a mate for each of its marks" {
  curved = [Segment { ..corner, bow: -5 * mm }]
  expect counts(curved, [corner], 100 * mm) == [10, 10]
  expect counts([corner], curved, 100 * mm) == [10, 10]
}

test "the design's spacing holds on a curve if it's the closer" {
  curved = [Segment { ..corner, bow: -5 * mm }]
  expect counts(curved, curved, each(300 * mm, 301 * mm, 800 * mm, 1_000_000 * mm)) == [4, 4]
}

test "an arc that's in no seam gets no marks, and brings none to its panel's other edges" {
  panels = [topped("a", [Segment { ..corner, bow: -5 * mm }]), rectangle("b", 900, 500)]
  sail = Sail(design_of(panels, [seam_of((0, 0), (1, 2))]))
  expect of_panels(sail, 10 * mm) == of_panels(sail, none)
}

type Run = Int where 1 <= it <= 6
type Slant = Int where -2 <= it <= 2
type Bend { run: Run, slant: Slant, bow: Slant }
type Position = Int where 0 <= it <= 2
type CurveSpacing = Int where 10_000 <= it <= 600_000
type Listing { first: Position, is_reversed: Bool }

// Returns the starts of lines and arcs that go from left to right, and then their end.
fn seam_line(bends: [Bend]) -> List<Segment> {
  var segments = List<Segment>(), x = 0, y = 0
  for bend in bends {
    segments.push(Segment { x, y, bow: bend.bow * bend.run * 4 * mm })
    x += bend.run * 100 * mm
    y += bend.slant * 30 * mm
  }

  segments + [Segment { x, y }]
}

// Returns a panel between the line and a point at height `y`, and the position of the line's edge.
fn panel_along(name: Str, line: [Segment], y: Int, listing: Listing) -> (Panel, u32) {
  end = line.size - 1
  var panel = relisted(
    Panel {
      name,
      grain: 0,
      edges: [
        Edge { name: "seam", hem: 0, segments: line[..end] },
        Edge { name: "right", hem: 0, segments: [line[end]] },
        Edge { name: "left", hem: 0, segments: [Segment { x: line[end].x / 2, y }] },
      ],
    },
    listing.first,
  )
  if listing.is_reversed { panel = reversed(panel) }
  (panel, u32(panel.edges.find_where(edge => edge.name == "seam") else panic("it's still there")))
}

// Measures the line from its left end as far as `x`, in short, straight steps.
fn length_to(line: [Segment], x: Int) -> F64 {
  var total = 0.0
  for at, segment in line[..line.size - 1] {
    to = Point { x: line[at + 1].x, y: line[at + 1].y }
    corners = Curve(Point { x: segment.x, y: segment.y }, to, segment.bow).flattened() + [to]
    for step in ring_through(corners)[..corners.size - 1] {
      total += step.step().vector().length()
        * (F64(x - step.from.x) / F64(step.step().x)).clamp(0.0, 1.0)
    }
  }

  total
}

test "along any seam of lines and arcs, paired marks are evenly spaced and land together" (
  bends: [Bend; 4],
  listings: (Listing, Listing),
  order: Position,
  is_lower_first: Bool,
  curve_spacing: CurveSpacing?,
) {
  line = seam_line(bends)
  (lower, lower_edge) = panel_along("lower", line, -9000 * mm, listings.0)
  (upper, upper_edge) = panel_along("upper", line, 9000 * mm, listings.1)
  panels: List<Panel> = [lower, upper, rectangle("other", 9, 9)]
  below = edge_id(u32((3 - order) % 3), lower_edge)
  above = edge_id(u32((4 - order) % 3), upper_edge)
  seam = if is_lower_first {
    Seam { kind: 0, first: below, second: above }
  } else {
    Seam { kind: 0, first: above, second: below }
  }

  sail = Sail(design_of(panels[order..] + panels[..order], [seam]))

  length = length_to(line, line[bends.size].x)
  expect F64(sail.length(below)).is_near(length, 20.0) and sail.difference(seam) == 0

  var spacing = 300 * mm
  if curve_spacing is some(closer) and closer < spacing and bends.any(bend => bend.bow != 0) {
    spacing = closer
  }

  marks = of_panels(sail, curve_spacing)
  count = marks[below.panel].size
  expect count == max(2, sail.length(below).ceil_div(spacing))
  for at in 0..count {
    (one, other) = (marks[below.panel][at], marks[above.panel][at])
    expect one.number() == "1-{at + 1}" and other.number() == "1-{at + 1}"

    spot = sail.outlines[below.panel].spot(below.edge, one.distance)
    facing = sail.outlines[above.panel].spot(above.edge, other.distance)
    expect spot.point.minus(facing.point).vector().length() <= 3.0
    expect spot.outward.y > 0.0 and facing.outward.y < 0.0

    // They're numbered from the start of the seam's first edge.
    is_from_right = if is_lower_first { listings.0.is_reversed } else { listings.1.is_reversed }
    part = if is_from_right { count - 1 - at } else { at }
    expect length_to(line, spot.point.x).is_near(length * (F64(part) + 0.5) / F64(count), 30.0)
  }
}
