import ./design { Allowance, Angle, Panel, Segment }
import ./lines { Line }
import ./marks { Mark }
import ./measure { distance_to_ring, encloses }
import ./outline { Outline }
import ./plan
import ./rules { Rules }
import ./sail { Sail }
import ./source
import ./samples { Collar, square_collar, at_mm, edge_id, mm, panel_of, plain_piece, rectangle }

const at_start = Place { start: 0 }

fn on_layer(shapes: [Shape], layer: Layer) -> List<Figure> {
  shapes.filter(shape => shape.layer == layer).map(shape => shape.figure)
}

test "a mark runs from the cut to just inside the sewing line" {
  panel = rectangle("p", 900, 500)
  mark = Mark { seam: 0, pair: 1, edge: edge_id(0, 2), distance: 100 * mm }
  shapes =
    of_piece(Piece(panel, Outline(panel), [0, 0, 15 * mm, 0], [mark]), Place { start: 1000 * mm })
  expect on_layer(shapes, :mark) == [Figure.stroke(at_mm(1800, 515), at_mm(1800, 490))]
  expect on_layer(shapes, :lettering)[0]
    == Figure.words(Words { text: "1-2", center: at_mm(1800, 472), height: 12 * mm })
}

test "a mark beside a mitre stops at the cut, and so stays on the roll" {
  panel = panel_of("p", [(0, 0, 0), (100, 0, 0), (300, 150, 0), (0, 150, 0)])
  mark = Mark { seam: 0, pair: 0, edge: edge_id(0, 1), distance: 10 * mm }
  shapes = of_piece(Piece(panel, Outline(panel), [10 * mm, 40 * mm, 0, 0], [mark]), at_start)
  expect on_layer(shapes, :mark) == [Figure.stroke(at_mm(120, 0), at_mm(102, 24))]
}

const radial_json: [u8] = embed "../test/designs/radial.json"
const lapped_json: [u8] = embed "../test/designs/lapped.json"
const dart_json: [u8] = embed "../test/designs/dart.json"

fn pieces_of(design: [u8]) -> List<Piece> {
  plan.make(Sail(source.parse(design))).map(entry => entry.piece)
}

test "a piece is moved and turned whole, with its lettering" {
  place = Place { start: 70 * mm, across: 3 * mm, is_turned: each(false, true) }
  for piece in pieces_of(radial_json) + [plain_piece(square_collar(20))] {
    far = Point { x: 70 * mm + piece.length, y: 3 * mm + piece.width }
    upright = of_piece(piece, at_start)
    expect of_piece(piece, place) == upright.map(shape => Shape {
      ..shape,
      figure: moved(shape.figure, place.is_turned, point => {
        if place.is_turned { far.minus(point) } else { at_mm(70, 3).plus(point) }
      }),
    })
  }
}

fn moved(figure: Figure, is_turned: Bool, move: fn(Point) -> Point) -> Figure {
  match figure {
    :ring(corners) => :ring(corners.map(corner => move(corner)))
    :stroke(from, to) => :stroke(move(from), move(to))
    :words(words) => :words(Words { ..words, center: move(words.center), is_turned })
  }
}

// Returns how far each mark's stroke goes out from the mark, and how far in.
fn reaches_of(piece: Piece) -> List<(F64, F64)> {
  strokes = on_layer(of_piece(piece, at_start), :mark)
  List.filled_by(strokes.size, at => {
    :stroke(outer, inner) = strokes[at] else panic("a mark is a stroke")
    tick = piece.ticks[at]
    (out, back) = (outer.minus(tick.point).vector(), tick.point.minus(inner).vector())
    expect out.cross(tick.outward).abs() < 1.0 and back.cross(tick.outward).abs() < 1.0
    (out.dot(tick.outward), back.dot(tick.outward))
  })
}

// Returns the same for the marks with this number, in millimetres.
fn describe_reaches(piece: Piece, number: Str) -> List<Text> {
  var found = List<Text>()
  for at, (out, back) in reaches_of(piece) {
    if piece.ticks[at].number == number {
      found.push("{(out.abs() / 1000.0).to_fixed(2)} out, {(back.abs() / 1000.0).to_fixed(2)} in")
    }
  }

  found
}

test "near a gore's point, a mark stops halfway to the other seam" {
  gore = pieces_of(lapped_json)[1]
  expect describe_reaches(gore, "1-11") == ["12.00 out, 10.00 in"]
  expect describe_reaches(gore, "1-12") == ["12.00 out, 8.66 in"]
  expect describe_reaches(gore, "1-13") == ["12.00 out, 2.89 in"]
  expect describe_reaches(gore, "2-13") == ["0.00 out, 2.89 in"]
}

test "in a dart, a mark that would reach the other side stops halfway there" {
  foot = pieces_of(dart_json)[0]
  expect describe_reaches(foot, "1-1") == ["12.00 out, 10.00 in", "12.00 out, 10.00 in"]
  expect describe_reaches(foot, "1-2") == ["2.50 out, 10.00 in", "2.50 out, 10.00 in"]
}

test "the grain line stays on the cloth of a hollow panel" {
  hollow =
    panel_of("p", [(0, 0, 0), (900, 0, 0), (900, 400, 0), (500, 400, 0), (500, 50, 0), (0, 400, 0)])
  expect on_layer(of_piece(plain_piece(hollow), at_start), :grain)
    == [Figure.stroke(at_mm(600, 200), at_mm(800, 200))]
}

test "a sliver with no width left on its grain can still be drawn" {
  var sliver = panel_of("p", [(0, 0, 0), (1, 0, 0), (2, 0, 0)])
  sliver.edges[2].segments[0].y = 1
  sliver.grain = 15
  expect plain_piece(sliver).width == 0
  expect of_piece(plain_piece(sliver), at_start).size == 4
}

// Returns the numbers of a piece's marks, which come before its name.
fn numbers_of(piece: Piece) -> List<Words> {
  written = on_layer(of_piece(piece, at_start), :lettering).filter_map(figure => {
    if figure is :words(words) { words } else { none }
  })

  expect written.map(words => words.text) == piece.ticks.map(tick => tick.number) + [piece.name]
  written[..piece.ticks.size]
}

// Takes each character to be as wide as it's high. Words that touch the cut don't count,
// unless there's a micrometre of slack.
fn is_on_cloth(words: Words, piece: Piece, slack: Int = 1) -> Bool {
  (x, y) = (words.text.size * words.height / 2 - slack, words.height / 2 - slack)
  box = [(-x, -y), (x, -y), (x, y), (-x, y)].map(((right, up)) => words.center.plus(Point {
    x: right,
    y: up,
  }))

  rings = piece.openings + [piece.cut]
  cuts = rings.flat_map(corners => ring_through(corners))
  is_kept(rings, words.center)
    and not ring_through(box).any(side => cuts.any(cut => cut.touches(side)))
    and not cuts.any(cut => encloses(box, F64(cut.from.x), F64(cut.from.y)))
}

fn is_by_its_mark(number: Words, own: Tick, piece: Piece) -> Bool {
  gap = own.point.minus(number.center).vector().length()
  piece.ticks.count(tick => tick.point.minus(number.center).vector().length() <= gap) == 1
}

const gores_json: [u8] = embed "../test/designs/gores.json"

test "each number on a narrow gore is on the cloth, by its own mark" {
  for entry in plan.make(Sail(source.parse(gores_json))) {
    numbers = numbers_of(entry.piece)
    expect numbers.filter(number => not is_on_cloth(number, entry.piece)) == []
    for at, number in numbers {
      expect is_by_its_mark(number, entry.piece.ticks[at], entry.piece)
    }
  }
}

// Returns a piece with this many marks on each edge, at the middles of equal parts.
fn marked_piece(panel: Panel, allowances: [Allowance], counts: [Int]) -> Piece {
  outline = Outline(panel)
  var marks = List<Mark>()
  for edge, count in counts {
    for pair in 0..count {
      distance = outline.length(edge) * (2 * pair + 1) / (2 * count)

      // So the numbers are from three to six characters long.
      marks.push(Mark { seam: 33 * edge, pair, edge: edge_id(0, u32(edge)), distance })
    }
  }

  Piece(panel, outline, allowances, marks)
}

// Tries a number that's a little over the smallest size, all around a mark.
fn has_room(tick: Tick, piece: Piece) -> Bool {
  for x in -10 * mm..=10 * mm by 200 {
    for y in -10 * mm..=10 * mm by 200 {
      number = Words { text: tick.number, center: tick.point.plus(Point { x, y }), height: 600 }
      if is_on_cloth(number, piece) and is_by_its_mark(number, tick, piece) { return true }
    }
  }

  false
}

// Whether a stroke passes through a number's box, and doesn't just touch it.
fn runs_through(stroke: Figure, number: Words) -> Bool {
  :stroke(from, to) = stroke else panic("a mark is a stroke")
  (x, y) = (number.text.size * number.height / 2, number.height / 2)
  (start, end) = (from.minus(number.center), to.minus(number.center))
  if min(start.x, end.x) >= x or max(start.x, end.x) <= -x { return false }
  if min(start.y, end.y) >= y or max(start.y, end.y) <= -y { return false }

  sides = [(-x, -y), (x, -y), (x, y), (-x, y)].map(((right, up)) => {
    Line { from: start, to: end }.side_of(Point { x: right, y: up })
  })

  sides.has(1) and sides.has(-1)
}

// What the pen draws on a piece, with a stroke and a number for each mark.
type Ink { strokes: List<Figure>, numbers: List<Words>, name: Words }

fn Ink.is_clear(self, mark: Int, number: Words) -> Bool {
  for other in 0..@numbers.size {
    if other != mark
        and (overlap(number, @numbers[other]) or runs_through(@strokes[other], number)) {
      return false
    }
  }

  not overlap(number, @name)
}

// Tries a number that's a little larger than this one, on a grid around its mark.
fn Ink.has_clear_place(self, mark: Int, piece: Piece) -> Bool {
  (tick, number) = (piece.ticks[mark], @numbers[mark])
  for x in -30 * mm..=30 * mm by mm {
    for y in -30 * mm..=30 * mm by mm {
      moved = Words {
        ..number,
        center: tick.point.plus(Point { x, y }),
        height: number.height * 11 / 10,
      }

      if @is_clear(mark, moved)
          and is_by_its_mark(moved, tick, piece)
          and is_before_next_piece(moved, tick, piece)
          and is_on_cloth(moved, piece) {
        return true
      }
    }
  }

  false
}

// The next piece's marks may be just 20 mm past either end of this one.
fn is_before_next_piece(number: Words, tick: Tick, piece: Piece) -> Bool {
  to_next_piece = min(number.center.x, piece.length - number.center.x) + 20 * mm
  number.center.minus(tick.point).vector().length() < F64(to_next_piece)
}

fn check_numbers(piece: Piece) {
  drawn = Ink {
    strokes: on_layer(of_piece(piece, at_start), :mark),
    numbers: numbers_of(piece),
    name: name_of(piece),
  }

  unmoved = Ink {
    ..drawn,
    numbers: piece.ticks.map(tick => Words {
      text: tick.number,
      center: along(tick, -28_000.0),
      height: 12 * mm,
    }),
  }

  for at, number in drawn.numbers {
    tick = piece.ticks[at]
    expect is_by_its_mark(number, tick, piece) and 500 <= number.height <= 12 * mm
    if not is_on_cloth(number, piece) {
      expect (number.center, number.height) == (tick.point, 500) and not has_room(tick, piece)
    }

    expect is_before_next_piece(number, tick, piece)
    move = number.center.minus(tick.point).vector()
    expect max(move.dot(tick.outward).abs(), move.cross(tick.outward).abs()) <= 100_000.0

    // Only a small number is drawn over other ink, and only for want of a place.
    for other, words in drawn.numbers {
      expect other == at or not overlap(number, words) or min(number.height, words.height) <= 4 * mm
    }

    if number.height > 4 * mm {
      expect not overlap(number, drawn.name)
      for other, stroke in drawn.strokes { expect other == at or not runs_through(stroke, number) }
    } else {
      expect drawn.is_clear(at, number) or not drawn.has_clear_place(at, piece)
    }

    usual = unmoved.numbers[at]
    if not unmoved.is_clear(at, usual) {
      expect number != usual
    } else if is_on_cloth(usual, piece, slack: 0) and is_by_its_mark(usual, tick, piece) {
      expect number == usual
    }
  }
}

type Count = Int where 0 <= it <= 12
type Width = Int where 0 <= it <= 2
type Hundreds = Int where 1 <= it <= 30
type Tens = Int where 1 <= it <= 30

// These run from long, thin strips and gores to small, crowded patches.
test "on any panel, each number is by its mark, on clear cloth, and moves only if it has to" (
  letters: Letters,
  length: Hundreds,
  ends: (Tens, Width),
  is_bowed: Bool,
  grain: Angle,
  widths: [Width; 4],
  counts: [Count; 4],
) {
  (far, broad, narrow) = (100 * length, 10 * ends.0, 1 + 20 * ends.1)
  drawn = panel_of("p".repeat(letters), [
    (0, 0, if is_bowed { -10 } else { 0 }),
    (far, 0, 0),
    (far, broad, 0),
    (0, narrow, 0),
  ])
  piece = marked_piece(Panel { ..drawn, grain }, widths.map(width => 6 * mm * width), [
    counts[0],
    min(counts[1], broad / 5),
    counts[2],
    min(counts[3], narrow / 5),
  ])
  check_numbers(piece)
}

// The generated test found these. One has very little room, and the other has none.
test "at a point with no allowance, a number crosses the cut only if there's no room" {
  (length, grain, count) = each((200, 32_324, 4), (100, -29_082, 11))
  drawn = panel_of("p", [(0, 0, 0), (length, 0, 0), (length, 10, 0), (0, 1, 0)])
  check_numbers(marked_piece(Panel { ..drawn, grain }, [0; 4], [0, 0, count, 0]))
}

fn along(tick: Tick, distance: F64) -> Point { tick.point.moved(tick.outward * distance) }

// Whether a point is on a ring, give or take some rounding.
fn is_on(ring: [Point], point: Point) -> Bool { distance_to_ring(point.vector(), ring) < 4.0 }

// Whether the way from a mark to a point this far out stays on its own side of the sewing line. It
// leaves out 0.02 mm at each end, since the sewing line only roughly follows an arc.
fn is_open(piece: Piece, tick: Tick, distance: F64) -> Bool {
  if distance.abs() < 50.0 { return true }
  margin = if distance > 0.0 { 20.0 } else { -20.0 }
  (start, end) = (
    tick.point.vector() + tick.outward * margin,
    tick.point.vector() + tick.outward * (distance - margin),
  )
  is_crossed = ring_through(piece.sewing).any(side => {
    (from, to) = (side.from.vector(), side.to.vector())
    (end - start).cross(from - start) * (end - start).cross(to - start) <= 0.0
      and (to - from).cross(start - from) * (to - from).cross(end - from) < 0.0
  })

  not is_crossed and encloses(piece.sewing, end.x, end.y) == (distance < 0.0)
}

fn check_strokes(piece: Piece) {
  for at, (out, back) in reaches_of(piece) {
    (tick, allowance) = (piece.ticks[at], F64(piece.ticks[at].allowance))

    // It stays on its panel, and meets the sewing line only at its mark.
    expect is_open(piece, tick, out) and is_open(piece, tick, -back)
    for end in [along(tick, max(out - 120.0, -back / 2.0)), along(tick, -back)] {
      expect encloses(piece.cut, F64(end.x), F64(end.y)) or is_on(piece.cut, end)
    }

    // It's as long as it may be, and no longer.
    expect 0.0 <= back < 10_001.0 and is_open(piece, tick, -2.0 * back)
    expect back > 9999.0 or is_on(piece.sewing, along(tick, -2.0 * back))
    expect 0.0 <= out < allowance + 1.0
    is_halfway = 2.0 * out < allowance + 4.0
      and is_on(piece.sewing, along(tick, 2.0 * out))
      and is_open(piece, tick, 2.0 * out)
    expect is_halfway or out > allowance - 1.0 or is_on(piece.cut, along(tick, out))
  }
}

type Gap = Int where 1 <= it <= 30
type Lean = Int where -20 <= it <= 20
type Bow = Int where -1 <= it <= 1

// The panel tapers, and has a dart or a slot in its broad end, whose sides may be curved.
type Notched { length: Hundreds, tip: Gap, mouth: Gap, floor: Gap, lean: Lean, bows: [Bow; 2] }

fn Notched.piece(self, grain: Angle, widths: [Width; 8], counts: [Count; 8]) -> Piece? {
  (far, deep) = (100 * @length, 70 * @length)
  drawn = panel_of("p", [
    (0, 0, 5 * @bows[0]),
    (far, 0, 0),
    (far, 30, 2 * @bows[1]),
    (deep, 30 + @lean, 0),
    (deep, 30 + @lean + @floor, -2 * @bows[1]),
    (far, 30 + @mouth, 0),
    (far, 120, 0),
    (0, @tip, 0),
  ])
  _ = Outline(drawn) catch _ { return none }
  marked_piece(Panel { ..drawn, grain }, widths.map(width => 12 * mm * width), counts)
}

test "on any panel, a stroke stays on the cloth, and stops halfway to any other sewing line" (
  panel: Notched,
  grain: Angle,
  widths: [Width; 8],
  counts: [Count; 8],
) {
  if panel.piece(grain, widths, counts) is some(piece) { check_strokes(piece) }
}

// The edge has two equal segments, so its one mark falls on the corner between them.
test "a mark on a corner of its own edge doesn't run along that edge, or off the panel" {
  (x, y, out, back) = each(
    (380, 60, "12.00", "10.00"),
    (300, 100, "12.00", "0.00"),
    (220, 60, "12.00", "0.00"),
    (380, -60, "12.00", "10.00"),
    (300, -100, "0.00", "10.00"),
    (220, -60, "0.00", "10.00"),
  )

  var panel = panel_of("p", [(200, 0, 0), (x, y, 0), (500, y, 0), (500, 400, 0), (0, 400, 0)])
  panel.edges[0].segments.push(Segment { x: 300 * mm, y: 0 })
  panel.grain = each(0, 10_000, 33_333)
  piece = marked_piece(panel, [12 * mm; 5], [1])
  expect describe_reaches(piece, "1-1") == ["{out} out, {back} in"]
}

test "a mark on a square corner is still drawn when it has no room either way" {
  var panel = panel_of("p", [(0, 0, 0), (300, 300, 0), (0, 300, 0)])
  panel.edges[0].segments.push(Segment { x: 300 * mm, y: 0 })
  expect describe_reaches(marked_piece(panel, [0; 3], [1]), "1-1") == ["0.00 out, 0.00 in"]
}

// A mark is on the true arc, so it can be past both of the lines that stand for the slit's sides.
test "a mark beside a curved slit that has almost no width goes into its own side" {
  var panel = panel_of("p", [
    (0, 0, 0),
    (400, 0, 0),
    (400, 200, 20),
    (100, 200, 0),
    (100, 200, -20),
    (400, 200, 0),
    (400, 400, 0),
    (0, 400, 0),
  ])
  for edge in [4, 5] { panel.edges[edge].segments[0].y += 5 }
  piece = marked_piece(panel, [12 * mm; 8], [0, 0, 7, 0, 7])
  expect reaches_of(piece).all(((out, back)) => out < 10.0 and back > 9999.0)
}

test "a stroke that would just reach the far side of a slot stops halfway" {
  (allowance, out) = each((12_000, "6.00"), (11_990, "11.99"))
  slotted = panel_of("p", [
    (0, 0, 0),
    (400, 0, 0),
    (400, 100, 0),
    (50, 100, 0),
    (50, 112, 0),
    (400, 112, 0),
    (400, 200, 0),
    (0, 200, 0),
  ])
  panel = Panel { ..slotted, grain: each(0, 10_000, 33_333) }
  piece = marked_piece(panel, [allowance; 8], [0, 0, 1])
  expect describe_reaches(piece, "67-1") == ["{out} out, 10.00 in"]
}

fn overlap(one: Words, other: Words) -> Bool {
  gap = one.center.minus(other.center)
  2 * gap.x.abs() < one.text.size * one.height + other.text.size * other.height
    and 2 * gap.y.abs() < one.height + other.height
}

test "on a narrow gore, the numbers keep their size and stay clear of each other" {
  for entry in plan.make(Sail(source.parse(gores_json))) {
    numbers = numbers_of(entry.piece)
    expect numbers.all(number => number.height == 12 * mm)
    expect numbers.all(number => numbers.count(other => overlap(number, other)) == 1)
  }
}

test "on ordinary gores, no number is drawn over another, or over the name" {
  for piece in pieces_of(each(radial_json, lapped_json, dart_json)) {
    words = numbers_of(piece) + [name_of(piece)]
    expect words.filter(one => words.count(other => overlap(one, other)) > 1) == []
    check_numbers(piece)
  }
}

test "numbers whose usual places only touch stay there, and ones that overlap both move" {
  (width, inset) = each((68, 28), (67, 12))
  piece = marked_piece(rectangle("p", 900, width), [0; 4], [2, 0, 2, 0])
  for at, number in numbers_of(piece) {
    expect (number.height, (number.center.y - piece.ticks[at].point.y).abs())
      == (12 * mm, inset * mm)
  }
}

// The generated test found this.
test "a number finds a clear place that's only a small pocket" {
  gore = panel_of("p", [(0, 0, 0), (80, -1, 0), (80, 1, 0)])
  check_numbers(marked_piece(gore, [0, 0, 6 * mm], [5, 0, 4]))
}

type Crowd = Int where 4 <= it <= 10

test "on a small gore with many marks, a number crosses other ink only for want of a place" (
  letters: Letters,
  breadth: Gap,
  grain: Angle,
  widths: [Width; 3],
  counts: [Crowd; 2],
) {
  drawn = panel_of("p".repeat(letters), [(0, 0, 0), (80, -breadth, 0), (80, breadth, 0)])
  check_numbers(marked_piece(Panel { ..drawn, grain }, widths.map(width => 3 * mm * width), [
    counts[0],
    0,
    counts[1],
  ]))
}

test "on a thin strip, the numbers are as large as its width allows" {
  (width, height) = each((30, 12), (14, 12), (9, 8), (3, 2))
  numbers = numbers_of(marked_piece(rectangle("p", 900, width), [0; 4], [3, 0, 3, 0]))
  expect numbers.map(number => number.height) == [height * mm; 6]
  expect numbers.all(number => numbers.count(other => overlap(number, other)) == 1)
}

test "a number stays out of a slot that's behind its mark" {
  slotted = panel_of("p", [
    (0, 0, 0),
    (400, 0, 0),
    (400, 15, 0),
    (50, 15, 0),
    (50, 45, 0),
    (400, 45, 0),
    (400, 200, 0),
    (0, 200, 0),
  ])
  piece = marked_piece(slotted, [0; 8], [2])
  expect numbers_of(piece).all(number => is_on_cloth(number, piece) and number.center.y < 15 * mm)
}

test "with no room at all, a number is drawn at the smallest size, on its mark" {
  var sliver = rectangle("p", 900, 1)
  for edge in [2, 3] { sliver.edges[edge].segments[0].y = 400 }
  piece = marked_piece(sliver, [0; 4], [2, 0, 2, 0])
  expect numbers_of(piece)
    == piece.ticks.map(tick => Words { text: tick.number, center: tick.point, height: 500 })
}

test "marks that fall on one point both keep their numbers" {
  var panel = panel_of("p", [(0, 0, 0), (0, 0, 0), (900, 0, 0), (0, 500, 0)])
  panel.edges[1].segments[0].x = 1
  piece = marked_piece(panel, [0; 4], [2])
  [one, other] = numbers_of(piece) else panic("there are two marks")
  expect not overlap(one, other) and min(one.height, other.height) >= 4 * mm
  expect is_on_cloth(one, piece) and is_on_cloth(other, piece)
}

// The dart's two sides are under a micrometre apart at its last pair of marks.
test "the numbers at a dart's point are clear of each other, and can be read" {
  sail = Sail(source.parse(oddments_json))
  foot = plan.make(sail, Rules { curve_spacing: 20 * mm })[4].piece
  [one, other] = numbers_of(foot).filter(number => number.text == "1-51") else panic("it's a pair")
  expect not overlap(one, other) and min(one.height, other.height) >= 4 * mm
}

type Micrometres = Int where 1 <= it <= 12

// Two edges meet at a point so fine that their marks are a few micrometres apart, or not at all.
// It's either a slit in the cloth, or a spike of it that has only its allowances.
test "however close two marks are, their numbers can be read, each on its own stroke's side" (
  mouth: Micrometres,
  is_slit: Bool,
  count: Crowd,
  grain: Angle,
) {
  tip = if is_slit { 100 } else { 1900 }
  var panel = panel_of("p", [
    (1000, 200, 0),
    (tip, 200, 0),
    (1000, 200, 0),
    (1000, 900, 0),
    (0, 900, 0),
    (0, 0, 0),
    (1000, 0, 0),
  ])
  panel.edges[2].segments[0].y += mouth
  piece = marked_piece(Panel { ..panel, grain }, [40 * mm; 7], [count, count])
  drawn = Ink {
    strokes: on_layer(of_piece(piece, at_start), :mark),
    numbers: numbers_of(piece),
    name: name_of(piece),
  }

  reaches = reaches_of(piece)
  for at, number in drawn.numbers {
    expect number.height >= 4 * mm and is_on_cloth(number, piece) and drawn.is_clear(at, number)
    tick = piece.ticks[at]
    offset = number.center.minus(tick.point).vector()
    expect piece.ticks.all(other => {
      other.point == tick.point
        or offset.length() < number.center.minus(other.point).vector().length()
    })

    if piece.ticks.count(other => other.point == tick.point) > 1 {
      is_inward = offset.dot(tick.outward) < 0.0
      (out, back) = reaches[at]
      expect is_inward == (back > out)

      // Turning a 1 micrometre mouth onto its grain can close it, and then a spike is like a slit.
      expect is_inward == is_slit or mouth == 1
    }
  }
}

fn name_of(piece: Piece) -> Words {
  :words(name) =
    on_layer(of_piece(piece, at_start), :lettering).last() else panic("the name comes last")
  name
}

test "the name of a strip that lies aslant on the roll is on the strip" {
  piece = plain_piece(Panel { ..rectangle("jib 12", 3000, 80), grain: 10_000 })
  expect name_of(piece).text == "jib 12" and is_on_cloth(name_of(piece), piece)
}

const oddments_json: [u8] = embed "../test/designs/oddments.json"

// Halfway across the patch is 0.1 mm from the end of its long arm's cloth.
test "the name of an L-shaped patch is on one of its arms" {
  patch = pieces_of(oddments_json)[3]
  expect is_on_cloth(name_of(patch), patch) and name_of(patch).height >= 12 * mm
}

test "a long name on a narrow strip is no smaller than the smallest size" {
  strip = rectangle("Mainsail batten pocket 3, port side, closing strip", 20, 800)
  piece = Piece(strip, Outline(strip), [12 * mm; 4], [])
  expect is_on_cloth(name_of(piece), piece) and name_of(piece).height >= 500
}

type Letters = Int where 1 <= it <= 30

test "on any panel, the name is on the cloth unless it's at the smallest size" (
  letters: Letters,
  length: Hundreds,
  ends: (Tens, Width),
  bow: Count,
  grain: Angle,
  widths: [Width; 4],
) {
  (far, broad, narrow, rise) = (100 * length, 10 * ends.0, 1 + 20 * ends.1, bow * length)
  drawn =
    panel_of("p".repeat(letters), [(0, 0, rise), (far, 0, 0), (far, broad, -rise), (0, narrow, 0)])
  panel = Panel { ..drawn, grain }
  outline = Outline(panel) catch _ { return }
  piece = Piece(panel, outline, widths.map(width => 6 * mm * width), [])
  expect name_of(piece).text == panel.name
  expect is_on_cloth(name_of(piece), piece) or name_of(piece).height == 500
}

type Thickness = Int where 1 <= it <= 600
type Share = Int where 0 <= it <= 100

// A frame that's 0.2 mm thick has no room for a name, except on one pad, which may be anywhere up
// its left side. The pad is given in tenths of a millimetre.
test "wherever a panel has room for its name, the name is there, and as easy to read" (
  letters: Letters,
  pad: (Thickness, Thickness),
  share: Share,
  quarter_turns: Count,
  tilt: Lean,
) {
  (length, low) = (100 * (2 + letters * pad.0), 1000 + 5000 * share)
  high = low + 100 * pad.1
  corners = [(0, 0), (900_000, 0), (900_000, 200), (200, 200), (200, low), (length, low)][..]
    + [(length, high), (200, high), (200, 600_000), (0, 600_000)]
  var panel = panel_of("p".repeat(letters), corners.map(_ => (0, 0, 0)))
  for at, (x, y) in corners { panel.edges[at].segments[0] = Segment { x, y } }
  panel.grain = 90_000 * (quarter_turns % 4) + 500 * tilt
  piece = plain_piece(panel)

  // A name of this height fits on the middle of the pad, however that's turned.
  angle = (F64(panel.grain) / 1000.0).to_radians()
  (cosine, sine, count) = (angle.cos().abs(), angle.sin().abs(), F64(letters))
  fits = min(F64(length) / (count * cosine + sine), F64(high - low) / (count * sine + cosine))
  name = name_of(piece)
  expect name.height >= 500 and F64(name.height) >= min(4000.0, 0.6 * fits)
  expect is_on_cloth(name, piece) or fits < 520.0
}

test "a collar's name is on its cloth, and never on an opening" (collar: Collar, letters: Letters) {
  piece = plain_piece(Panel { ..collar.panel(), name: "p".repeat(letters) })
  expect is_on_cloth(name_of(piece), piece) and name_of(piece).height >= 4 * mm
}

test "a name that's inside the cut and 4 mm high stays, however much room there is elsewhere" {
  (arm, height) = each((307, 4428), (303, 50 * mm))
  patch = panel_of("patch", [
    (0, 0, 0),
    (1000, 0, 0),
    (1000, arm, 0),
    (300, arm, 0),
    (300, 600, 0),
    (0, 600, 0),
  ])
  name = name_of(plain_piece(patch))
  expect name.height == height
  expect (name.center == Point { x: 500 * mm, y: 300 * mm + height }) == (arm == 307)
}

// Teeth from above and below leave 0.6 mm between them, and the name is longer than any of them.
test "a name finds room that's only between the points of teeth" {
  lower = List.filled_by(21, at => Segment { x: 1000 * at, y: if at % 2 == 0 { -3000 } else { 0 } })
  upper = lower.reversed().map(corner => Segment { ..corner, y: 600 - corner.y })
  tail = [
    Segment { x: 0, y: 90 * mm },
    Segment { x: -100, y: 90 * mm },
    Segment { x: -100, y: -3000 },
  ]
  var panel = panel_of("p".repeat(12), [(0, 0, 0)])
  panel.edges[0].segments = lower + upper + tail
  piece = plain_piece(panel)
  expect is_on_cloth(name_of(piece), piece)
}

// At this height, the name would fit across the strip with a few letters to spare.
test "however a strip lies, its name is as easy to read as its breadth allows" (
  letters: Letters,
  breadth: Tens,
  grain: Angle,
) {
  piece = plain_piece(Panel { ..rectangle("p".repeat(letters), 3000, 10 * breadth), grain })
  expect name_of(piece).height >= 9 * mm * breadth / (letters + 6)
}

fn knife_rings(piece: Piece) -> List<List<Point>> {
  on_layer(of_piece(piece, at_start), :cut).map(figure => {
    :ring(corners) = figure else panic("the knife cuts only rings")
    corners
  })
}

// Whether a point is still part of the panel once the knife has been around these rings.
fn is_kept(rings: [List<Point>], point: Point) -> Bool {
  rings.count(corners => encloses(corners, F64(point.x), F64(point.y))) == 1
}

// A mitre reaches less than twice the widest allowance, at corners like these.
test "the knife leaves all of a panel and its allowances, and no cloth that's far from them" (
  collar: Collar,
) {
  panel = collar.panel()
  piece = plain_piece(panel)
  rings = knife_rings(piece)
  hems = panel.edges.map(edge => edge.hem)
  (narrowest, widest) = (F64(hems.min() else 0), F64(hems.max() else 0))
  for x in 0..piece.length by 19_007 {
    for y in 0..piece.width by 19_007 {
      probe = Point { x, y }
      distance = distance_to_ring(probe.vector(), piece.sewing)
      if distance < 5.0 { continue }
      if encloses(piece.sewing, F64(x), F64(y)) or distance < narrowest - 50.0 {
        expect is_kept(rings, probe)
      } else if distance > 2.0 * widest {
        expect not is_kept(rings, probe)
      }
    }
  }
}

test "an opening is cut after the pen's work, and before the outer cut" {
  piece = plain_piece(square_collar(20))
  expect of_piece(piece, at_start).map(shape => shape.layer)
    == [:sewing, :grain, :lettering, :cut, :cut]
  expect knife_rings(piece) == [piece.openings[0], piece.cut]
}

// The frame is 10 mm wide, so its outer marks' numbers would usually stand in the opening. A wide
// allowance in there ends in a mitre, which its marks' strokes would usually run past.
test "no number or stroke goes into an opening" {
  frame = panel_of("p", [
    (0, 0, 0),
    (400, 0, 0),
    (400, 400, 0),
    (201, 400, 0),
    (201, 390, 0),
    (390, 390, 0),
    (390, 10, 0),
    (300, 10, 0),
    (260, 40, 0),
    (200, 40, 0),
    (200, 10, 0),
    (10, 10, 0),
    (10, 390, 0),
    (199, 390, 0),
    (199, 400, 0),
    (0, 400, 0),
  ])
  var allowances: List<Allowance> = List.filled(16, 2 * mm)
  allowances[7] = 40 * mm
  piece =
    marked_piece(Panel { ..frame, grain: each(0, 33_333) }, allowances, [5, 5, 0, 0, 0, 0, 0, 2])
  expect piece.openings.size == 1
  expect numbers_of(piece).all(number => is_on_cloth(number, piece))
  for at, (out, _) in reaches_of(piece) {
    expect is_kept(knife_rings(piece), along(piece.ticks[at], out - 120.0))
  }
}
