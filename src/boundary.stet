// Finds the outside of a tangle of lines, by walking around it and always taking the turn that's
// furthest to the right. Crossings are kept as exact fractions, so the walk can't lose its way
// where lines overlap or several meet at a point.
import ./lines { Line, LineIndex }
import ./point { Point }

// How far along a line something is, from 0 to 1.
type Fraction { over: Int, under: Int } where under > 0

const beginning = Fraction { over: 0, under: 1 }
const end = Fraction { over: 1, under: 1 }

fn ratio(over: Int, under: Int) -> Fraction {
  Fraction { over: over * under.sign(), under: under.abs() }
}

fn Fraction.is_below(self, other: Fraction) -> Bool {
  i128(@over) * i128(other.under) < i128(other.over) * i128(@under)
}

// A place on a line, facing the line's end.
type Place { line: Line, along: Fraction }

fn Place.point(self) -> Point {
  @line.from.moved(@line.step().vector() * F64(@along.over) / F64(@along.under))
}

// Where lines overlap, the walk may come back to its start on another line than it left by.
fn Place.is_back_at(self, start: Place) -> Bool {
  @along.over == 0
    and @line.from == start.line.from
    and turn(start.line.step(), @line.step()) == :straight
}

// A place to go on from, which is at `along` on the line that's being walked.
type Turning { along: Fraction, onto: Place }

// Returns the corners of the outer boundary, counterclockwise. The lines have to be connected.
pub fn around(take lines: List<Line>) -> List<Point> {
  index = LineIndex(lines)
  start = first_place(index.lines)
  var corners: List<Point> = [start.line.from], place = start
  loop {
    next = next_place(index, place)
    if next.is_back_at(start) { break }
    if turn(place.line.step(), next.line.step()) != :straight { corners.push(next.point()) }
    place = next
  }

  corners.dedup()
  corners
}

// The leftmost point is sure to be on the outside, and a counterclockwise walk heads down there.
fn first_place(lines: [Line]) -> Place {
  both_ways = lines.flat_map(line => [line, line.reversed()])
  var first = both_ways.min_by(line => (line.from.x, line.from.y)) else panic("there are lines")
  for line in both_ways {
    if line.from == first.from and is_further_right(Point { x: 0, y: -1 }, line, first) {
      first = line
    }
  }

  Place { line: first, along: beginning }
}

// Walks to the next junction on this line, and returns the way on that's furthest to the right.
fn next_place(index: LineIndex, place: Place) -> Place {
  line = place.line

  // If nothing else is met, the walk turns back at the end.
  var best = Turning { along: end, onto: Place { line: line.reversed(), along: beginning } }
  for at in index.touching(line) {
    for other in [index.lines[at], index.lines[at].reversed()] {
      turning = turning_onto(line, other) else continue
      if not place.along.is_below(turning.along) or best.along.is_below(turning.along) { continue }

      // Before the end of the line, going straight on beats any left turn.
      if turning.along.is_below(end) and turn(line.step(), other.step()) != :right { continue }
      if turning.along.is_below(best.along)
          or is_further_right(line.step(), other, best.onto.line) {
        best = turning
      }
    }
  }

  best.onto
}

// Returns where a walk along `line` can leave it by `other`, which touches it.
fn turning_onto(line: Line, other: Line) -> Turning? {
  (step, other_step) = (line.step(), other.step())
  gap = other.from.minus(line.from)
  spread = step.cross(other_step)
  (along, other_along) = if spread != 0 {
    (ratio(gap.cross(other_step), spread), ratio(gap.cross(step), spread))
  } else {
    (end, ratio(line.to.minus(other.from).dot(other_step), other_step.dot(other_step)))
  }

  if other_along.is_below(beginning) or not other_along.is_below(end) { return none }
  Turning { along, onto: Place { line: other, along: other_along } }
}

// These are in the order that the walk prefers them.
type Turn = right | straight | left | back

fn turn(heading: Point, next: Point) -> Turn {
  match heading.cross(next).sign() {
    -1 => :right
    1 => :left
    else => if heading.dot(next) > 0 { :straight } else { :back }
  }
}

fn is_further_right(heading: Point, one: Line, other: Line) -> Bool {
  (one_turn, other_turn) = (turn(heading, one.step()), turn(heading, other.step()))
  if one_turn == other_turn {
    one.step().cross(other.step()) > 0
  } else {
    Int(one_turn) < Int(other_turn)
  }
}
