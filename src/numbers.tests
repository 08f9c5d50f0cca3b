import ./design { Angle, Panel }
import ./drawing { Figure, of_piece }
import ./drawn { along, at_start, is_on_cloth, name_of, numbers_of, on_layer, reaches_of }
import ./plan
import ./rules { Rules }
import ./samples {
  Count, Hundreds, Letters, Narrow, Tens, Width, marked_piece, mm, panel_of, pieces_named,
  rectangle, sail_named,
}

fn is_by_its_mark(number: Words, own: Tick, piece: Piece) -> Bool {
  gap = own.point.minus(number.center).vector().length()
  piece.ticks.count(tick => tick.point.minus(number.center).vector().length() <= gap) == 1
}

// The next piece's marks may be just 20 mm past either end of this one.
fn is_before_next_piece(number: Words, tick: Tick, piece: Piece) -> Bool {
  to_next_piece = min(number.center.x, piece.length - number.center.x) + 20 * mm
  number.center.minus(tick.point).vector().length() < F64(to_next_piece)
}

fn overlap(one: Words, other: Words) -> Bool {
  gap = one.center.minus(other.center)
  2 * gap.x.abs() < one.text.size * one.height + other.text.size * other.height
    and 2 * gap.y.abs() < one.height + other.height
}

// Whether a stroke passes through a number's box, and doesn't just touch it.
fn runs_through(stroke: Figure, number: Words) -> Bool {
  :stroke(from, to) = stroke else panic("a mark is a stroke")
  (x, y) = (number.text.size * number.height / 2, number.height / 2)
  (start, end) = (from.minus(number.center), to.minus(number.center))
  if min(start.x, end.x) >= x or max(start.x, end.x) <= -x { return false }
  if min(start.y, end.y) >= y or max(start.y, end.y) <= -y { return false }

  sides = [(-x, -y), (x, -y), (x, y), (-x, y)].map(((right, up)) => {
    Line { from: start, to: end }.side_of(Point { x: right, y: up })
  })

  sides.has(1) and sides.has(-1)
}

// Tries a number that's a little over the smallest size, all around a mark.
fn has_room(tick: Tick, piece: Piece) -> Bool {
  for x in -10 * mm..=10 * mm by 200 {
    for y in -10 * mm..=10 * mm by 200 {
      number = Words { text: tick.number, center: tick.point.plus(Point { x, y }), height: 600 }
      if is_on_cloth(number, piece) and is_by_its_mark(number, tick, piece) { return true }
    }
  }

  false
}

// What the pen draws on a piece, with a stroke and a number for each mark.
type Ink { strokes: List<Figure>, numbers: List<Words>, name: Words }

fn Ink.new(piece: Piece) -> Ink {
  strokes = on_layer(of_piece(piece, at_start), :mark)
  Ink { strokes, numbers: numbers_of(piece), name: name_of(piece) }
}

fn Ink.is_clear(self, mark: Int, number: Words) -> Bool {
  for other in 0..@numbers.size {
    if other != mark
        and (overlap(number, @numbers[other]) or runs_through(@strokes[other], number)) {
      return false
    }
  }

  not overlap(number, @name)
}

// Tries a number that's a little larger than this one, on a grid around its mark.
fn Ink.has_clear_place(self, mark: Int, piece: Piece) -> Bool {
  (tick, number) = (piece.ticks[mark], @numbers[mark])
  for x in -30 * mm..=30 * mm by mm {
    for y in -30 * mm..=30 * mm by mm {
      moved = Words {
        ..number,
        center: tick.point.plus(Point { x, y }),
        height: number.height * 11 / 10,
      }

      if @is_clear(mark, moved)
          and is_by_its_mark(moved, tick, piece)
          and is_before_next_piece(moved, tick, piece)
          and is_on_cloth(moved, piece) {
        return true
      }
    }
  }

  false
}

fn check_numbers(piece: Piece) {
  drawn = Ink(piece)
  unmoved = Ink {
    ..drawn,
    numbers: piece.ticks.map(tick => Words {
      text: tick.number,
      center: along(tick, -28_000.0),
      height: 12 * mm,
    }),
  }

  for at, number in drawn.numbers {
    tick = piece.ticks[at]
    expect is_by_its_mark(number, tick, piece) and 500 <= number.height <= 12 * mm
    if not is_on_cloth(number, piece) {
      expect (number.center, number.height) == (tick.point, 500) and not has_room(tick, piece)
    }

    expect is_before_next_piece(number, tick, piece)
    move = number.center.minus(tick.point).vector()
    expect max(move.dot(tick.outward).abs(), move.cross(tick.outward).abs()) <= 100_000.0

    // Only a small number is drawn over other ink, and only for want of a place.
    for other, words in drawn.numbers {
      expect other == at or not overlap(number, words) or min(number.height, words.height) <= 4 * mm
    }

    if number.height > 4 * mm {
      expect not overlap(number, drawn.name)
      for other, stroke in drawn.strokes { expect other == at or not runs_through(stroke, number) }
    } else {
      expect drawn.is_clear(at, number) or not drawn.has_clear_place(at, piece)
    }

    usual = unmoved.numbers[at]
    if not unmoved.is_clear(at, usual) {
      expect number != usual
    } else if is_on_cloth(usual, piece, slack: 0) and is_by_its_mark(usual, tick, piece) {
      expect number == usual
    }
  }
}

test "each number on a narrow gore is on the cloth, by its own mark" {
  for piece in pieces_named("gores") {
    numbers = numbers_of(piece)
    expect numbers.filter(number => not is_on_cloth(number, piece)) == []
    for at, number in numbers { expect is_by_its_mark(number, piece.ticks[at], piece) }
  }
}

test "on a narrow gore, the numbers keep their size and stay clear of each other" {
  for piece in pieces_named("gores") {
    numbers = numbers_of(piece)
    expect numbers.all(number => number.height == 12 * mm)
    expect numbers.all(number => numbers.count(other => overlap(number, other)) == 1)
  }
}

test "on ordinary gores, no number is drawn over another, or over the name" {
  for piece in pieces_named(each("radial", "lapped", "dart")) {
    words = numbers_of(piece) + [name_of(piece)]
    expect words.filter(one => words.count(other => overlap(one, other)) > 1) == []
    check_numbers(piece)
  }
}

test "numbers whose usual places only touch stay there, and ones that overlap both move" {
  (width, inset) = each((68, 28), (67, 12))
  piece = marked_piece(rectangle("p", 900, width), [0; 4], [2, 0, 2, 0])
  for at, number in numbers_of(piece) {
    expect (number.height, (number.center.y - piece.ticks[at].point.y).abs())
      == (12 * mm, inset * mm)
  }
}

test "on a thin strip, the numbers are as large as its width allows" {
  (width, height) = each((30, 12), (14, 12), (9, 8), (3, 2))
  numbers = numbers_of(marked_piece(rectangle("p", 900, width), [0; 4], [3, 0, 3, 0]))
  expect numbers.map(number => number.height) == [height * mm; 6]
  expect numbers.all(number => numbers.count(other => overlap(number, other)) == 1)
}

test "a number stays out of a slot that's behind its mark" {
  slotted = panel_of("p", [
    (0, 0, 0),
    (400, 0, 0),
    (400, 15, 0),
    (50, 15, 0),
    (50, 45, 0),
    (400, 45, 0),
    (400, 200, 0),
    (0, 200, 0),
  ])
  piece = marked_piece(slotted, [0; 8], [2])
  expect numbers_of(piece).all(number => is_on_cloth(number, piece) and number.center.y < 15 * mm)
}

test "with no room at all, a number is drawn at the smallest size, on its mark" {
  var sliver = rectangle("p", 900, 1)
  for edge in [2, 3] { sliver.edges[edge].segments[0].y = 400 }
  piece = marked_piece(sliver, [0; 4], [2, 0, 2, 0])
  expect numbers_of(piece)
    == piece.ticks.map(tick => Words { text: tick.number, center: tick.point, height: 500 })
}

// These run from long, thin strips and gores to small, crowded patches.
test "on any panel, each number is by its mark, on clear cloth, and moves only if it has to" (
  letters: Letters,
  length: Hundreds,
  ends: (Tens, Width),
  is_bowed: Bool,
  grain: Angle,
  widths: [Width; 4],
  counts: [Count; 4],
) {
  (far, broad, narrow) = (100 * length, 10 * ends.0, 1 + 20 * ends.1)
  drawn = panel_of("p".repeat(letters), [
    (0, 0, if is_bowed { -10 } else { 0 }),
    (far, 0, 0),
    (far, broad, 0),
    (0, narrow, 0),
  ])
  piece = marked_piece(Panel { ..drawn, grain }, widths.map(width => 6 * mm * width), [
    counts[0],
    min(counts[1], broad / 5),
    counts[2],
    min(counts[3], narrow / 5),
  ])
  check_numbers(piece)
}

// The test above found these. One has very little room, and the other has none.
test "at a point with no allowance, a number crosses the cut only if there's no room" {
  (length, grain, count) = each((200, 32_324, 4), (100, -29_082, 11))
  drawn = panel_of("p", [(0, 0, 0), (length, 0, 0), (length, 10, 0), (0, 1, 0)])
  check_numbers(marked_piece(Panel { ..drawn, grain }, [0; 4], [0, 0, count, 0]))
}

type Crowd = Int where 4 <= it <= 10

test "on a small gore with many marks, a number crosses other ink only for want of a place" (
  letters: Letters,
  breadth: Narrow,
  grain: Angle,
  widths: [Width; 3],
  counts: [Crowd; 2],
) {
  drawn = panel_of("p".repeat(letters), [(0, 0, 0), (80, -breadth, 0), (80, breadth, 0)])
  check_numbers(marked_piece(Panel { ..drawn, grain }, widths.map(width => 3 * mm * width), [
    counts[0],
    0,
    counts[1],
  ]))
}

// The test above found this.
test "a number finds a clear place that's only a small pocket" {
  gore = panel_of("p", [(0, 0, 0), (80, -1, 0), (80, 1, 0)])
  check_numbers(marked_piece(gore, [0, 0, 6 * mm], [5, 0, 4]))
}

test "marks that fall on one point both keep their numbers" {
  var panel = panel_of("p", [(0, 0, 0), (0, 0, 0), (900, 0, 0), (0, 500, 0)])
  panel.edges[1].segments[0].x = 1
  piece = marked_piece(panel, [0; 4], [2])
  [one, other] = numbers_of(piece) else panic("there are two marks")
  expect not overlap(one, other) and min(one.height, other.height) >= 4 * mm
  expect is_on_cloth(one, piece) and is_on_cloth(other, piece)
}

// The dart's two sides are under a micrometre apart at its last pair of marks.
test "the numbers at a dart's point are clear of each other, and can be read" {
  sail = sail_named("oddments")
  foot = plan.make(sail, Rules { curve_spacing: 20 * mm })[4].piece
  [one, other] = numbers_of(foot).filter(number => number.text == "1-51") else panic("it's a pair")
  expect not overlap(one, other) and min(one.height, other.height) >= 4 * mm
}

type Micrometres = Int where 1 <= it <= 12

// Two edges meet at a point so fine that their marks are a few micrometres apart, or not at all.
// It's either a slit in the cloth, or a spike of it that has only its allowances.
test "however close two marks are, their numbers can be read, each on its own stroke's side" (
  mouth: Micrometres,
  is_slit: Bool,
  count: Crowd,
  grain: Angle,
) {
  tip = if is_slit { 100 } else { 1900 }
  var panel = panel_of("p", [
    (1000, 200, 0),
    (tip, 200, 0),
    (1000, 200, 0),
    (1000, 900, 0),
    (0, 900, 0),
    (0, 0, 0),
    (1000, 0, 0),
  ])
  panel.edges[2].segments[0].y += mouth
  piece = marked_piece(Panel { ..panel, grain }, [40 * mm; 7], [count, count])
  drawn = Ink(piece)
  reaches = reaches_of(piece)
  for at, number in drawn.numbers {
    expect number.height >= 4 * mm and is_on_cloth(number, piece) and drawn.is_clear(at, number)
    tick = piece.ticks[at]
    offset = number.center.minus(tick.point).vector()
    expect piece.ticks.all(other => {
      other.point == tick.point
        or offset.length() < number.center.minus(other.point).vector().length()
    })

    if piece.ticks.count(other => other.point == tick.point) > 1 {
      is_inward = offset.dot(tick.outward) < 0.0
      (out, back) = reaches[at]
      expect is_inward == (back > out)

      // Turning a 1 micrometre mouth onto its grain can close it, and then a spike is like a slit.
      expect is_inward == is_slit or mouth == 1
    }
  }
}
