import ./design { Angle, Panel, Segment }
import ./drawing { Figure, of_piece }
import ./drawn { along, at_start, on_layer, reaches_of }
import ./lettering { Words }
import ./lines { ring_through }
import ./marks { Mark }
import ./measure { distance_to_ring, encloses }
import ./outline { Outline }
import ./piece { Piece }
import ./place { Place }
import ./point { Point }
import ./samples {
  Count, Hundreds, Narrow, Skew, Width, at_mm, edge_id, marked_piece, mm, panel_of, pieces_named,
  rectangle,
}

test "a mark runs from the cut to just inside the sewing line" {
  panel = rectangle("p", 900, 500)
  mark = Mark { seam: 0, pair: 1, edge: edge_id(0, 2), distance: 100 * mm }
  shapes =
    of_piece(Piece(panel, Outline(panel), [0, 0, 15 * mm, 0], [mark]), Place { start: 1000 * mm })
  expect on_layer(shapes, :mark) == [Figure.stroke(at_mm(1800, 515), at_mm(1800, 490))]
  expect on_layer(shapes, :lettering)[0]
    == Figure.words(Words { text: "1-2", center: at_mm(1800, 472), height: 12 * mm })
}

test "a mark beside a mitre stops at the cut, and so stays on the roll" {
  panel = panel_of("p", [(0, 0, 0), (100, 0, 0), (300, 150, 0), (0, 150, 0)])
  mark = Mark { seam: 0, pair: 0, edge: edge_id(0, 1), distance: 10 * mm }
  shapes = of_piece(Piece(panel, Outline(panel), [10 * mm, 40 * mm, 0, 0], [mark]), at_start)
  expect on_layer(shapes, :mark) == [Figure.stroke(at_mm(120, 0), at_mm(102, 24))]
}

// Returns how far out and in the strokes of the marks with this number go, in millimetres.
fn describe_reaches(piece: Piece, number: Str) -> List<Text> {
  var found = List<Text>()
  for at, (out, back) in reaches_of(piece) {
    if piece.ticks[at].number == number {
      found.push("{(out.abs() / 1000.0).to_fixed(2)} out, {(back.abs() / 1000.0).to_fixed(2)} in")
    }
  }

  found
}

test "near a gore's point, a mark stops halfway to the other seam" {
  gore = pieces_named("lapped")[1]
  expect describe_reaches(gore, "1-11") == ["12.00 out, 10.00 in"]
  expect describe_reaches(gore, "1-12") == ["12.00 out, 8.66 in"]
  expect describe_reaches(gore, "1-13") == ["12.00 out, 2.89 in"]
  expect describe_reaches(gore, "2-13") == ["0.00 out, 2.89 in"]
}

test "in a dart, a mark that would reach the other side stops halfway there" {
  foot = pieces_named("dart")[0]
  expect describe_reaches(foot, "1-1") == ["12.00 out, 10.00 in", "12.00 out, 10.00 in"]
  expect describe_reaches(foot, "1-2") == ["2.50 out, 10.00 in", "2.50 out, 10.00 in"]
}

// The edge has two equal segments, so its one mark falls on the corner between them.
test "a mark on a corner of its own edge doesn't run along that edge, or off the panel" {
  (x, y, out, back) = each(
    (380, 60, "12.00", "10.00"),
    (300, 100, "12.00", "0.00"),
    (220, 60, "12.00", "0.00"),
    (380, -60, "12.00", "10.00"),
    (300, -100, "0.00", "10.00"),
    (220, -60, "0.00", "10.00"),
  )

  var panel = panel_of("p", [(200, 0, 0), (x, y, 0), (500, y, 0), (500, 400, 0), (0, 400, 0)])
  panel.edges[0].segments.push(Segment { x: 300 * mm, y: 0 })
  panel.grain = each(0, 10_000, 33_333)
  piece = marked_piece(panel, [12 * mm; 5], [1])
  expect describe_reaches(piece, "1-1") == ["{out} out, {back} in"]
}

test "a mark on a square corner is still drawn when it has no room either way" {
  var panel = panel_of("p", [(0, 0, 0), (300, 300, 0), (0, 300, 0)])
  panel.edges[0].segments.push(Segment { x: 300 * mm, y: 0 })
  expect describe_reaches(marked_piece(panel, [0; 3], [1]), "1-1") == ["0.00 out, 0.00 in"]
}

// A mark is on the true arc, so it can be past both of the lines that stand for the slit's sides.
test "a mark beside a curved slit that has almost no width goes into its own side" {
  var panel = panel_of("p", [
    (0, 0, 0),
    (400, 0, 0),
    (400, 200, 20),
    (100, 200, 0),
    (100, 200, -20),
    (400, 200, 0),
    (400, 400, 0),
    (0, 400, 0),
  ])
  for edge in [4, 5] { panel.edges[edge].segments[0].y += 5 }
  piece = marked_piece(panel, [12 * mm; 8], [0, 0, 7, 0, 7])
  expect reaches_of(piece).all(((out, back)) => out < 10.0 and back > 9999.0)
}

test "a stroke that would just reach the far side of a slot stops halfway" {
  (allowance, out) = each((12_000, "6.00"), (11_990, "11.99"))
  slotted = panel_of("p", [
    (0, 0, 0),
    (400, 0, 0),
    (400, 100, 0),
    (50, 100, 0),
    (50, 112, 0),
    (400, 112, 0),
    (400, 200, 0),
    (0, 200, 0),
  ])
  panel = Panel { ..slotted, grain: each(0, 10_000, 33_333) }
  piece = marked_piece(panel, [allowance; 8], [0, 0, 1])
  expect describe_reaches(piece, "67-1") == ["{out} out, 10.00 in"]
}

// Whether a point is on a ring, give or take some rounding.
fn is_on(ring: [Point], point: Point) -> Bool { distance_to_ring(point.vector(), ring) < 4.0 }

// Whether the way from a mark to a point this far out stays on its own side of the sewing line. It
// leaves out 0.02 mm at each end, since the sewing line only roughly follows an arc.
fn is_open(piece: Piece, tick: Tick, distance: F64) -> Bool {
  if distance.abs() < 50.0 { return true }
  margin = if distance > 0.0 { 20.0 } else { -20.0 }
  (start, end) = (
    tick.point.vector() + tick.outward * margin,
    tick.point.vector() + tick.outward * (distance - margin),
  )
  is_crossed = ring_through(piece.sewing).any(side => {
    (from, to) = (side.from.vector(), side.to.vector())
    (end - start).cross(from - start) * (end - start).cross(to - start) <= 0.0
      and (to - from).cross(start - from) * (to - from).cross(end - from) < 0.0
  })

  not is_crossed and encloses(piece.sewing, end.x, end.y) == (distance < 0.0)
}

fn check_strokes(piece: Piece) {
  for at, (out, back) in reaches_of(piece) {
    (tick, allowance) = (piece.ticks[at], F64(piece.ticks[at].allowance))

    // It stays on its panel, and meets the sewing line only at its mark.
    expect is_open(piece, tick, out) and is_open(piece, tick, -back)
    for end in [along(tick, max(out - 120.0, -back / 2.0)), along(tick, -back)] {
      expect encloses(piece.cut, F64(end.x), F64(end.y)) or is_on(piece.cut, end)
    }

    // It's as long as it may be, and no longer.
    expect 0.0 <= back < 10_001.0 and is_open(piece, tick, -2.0 * back)
    expect back > 9999.0 or is_on(piece.sewing, along(tick, -2.0 * back))
    expect 0.0 <= out < allowance + 1.0
    is_halfway = 2.0 * out < allowance + 4.0
      and is_on(piece.sewing, along(tick, 2.0 * out))
      and is_open(piece, tick, 2.0 * out)
    expect is_halfway or out > allowance - 1.0 or is_on(piece.cut, along(tick, out))
  }
}

type Bow = Int where -1 <= it <= 1

// The panel tapers, and has a dart or a slot in its broad end, whose sides may be curved.
type Notched {
  length: Hundreds,
  tip: Narrow,
  mouth: Narrow,
  floor: Narrow,
  lean: Skew,
  bows: [Bow; 2],
}

fn Notched.piece(self, grain: Angle, widths: [Width; 8], counts: [Count; 8]) -> Piece? {
  (far, deep) = (100 * @length, 70 * @length)
  drawn = panel_of("p", [
    (0, 0, 5 * @bows[0]),
    (far, 0, 0),
    (far, 30, 2 * @bows[1]),
    (deep, 30 + @lean, 0),
    (deep, 30 + @lean + @floor, -2 * @bows[1]),
    (far, 30 + @mouth, 0),
    (far, 120, 0),
    (0, @tip, 0),
  ])
  _ = Outline(drawn) catch _ { return none }
  marked_piece(Panel { ..drawn, grain }, widths.map(width => 12 * mm * width), counts)
}

test "on any panel, a stroke stays on the cloth, and stops halfway to any other sewing line" (
  panel: Notched,
  grain: Angle,
  widths: [Width; 8],
  counts: [Count; 8],
) {
  if panel.piece(grain, widths, counts) is some(piece) { check_strokes(piece) }
}
