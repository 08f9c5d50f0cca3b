// Finds the outside of a tangle of lines, and its holes, by walking around each and always taking
// the turn that's furthest to the right. Crossings are kept as exact fractions, so the walk can't
// lose its way where lines overlap or several meet at a point.
import ./lines { Line, LineIndex }
import ./point { Point }

// How far along a line something is, from 0 to 1.
type Fraction { over: Int, under: Int } where under > 0

const beginning = Fraction { over: 0, under: 1 }
const end = Fraction { over: 1, under: 1 }

fn ratio(over: Int, under: Int) -> Fraction {
  Fraction { over: over * under.sign(), under: under.abs() }
}

fn Fraction.is_below(self, other: Fraction) -> Bool {
  i128(@over) * i128(other.under) < i128(other.over) * i128(@under)
}

// Where the walk stands on a line, facing the line's end.
type Footing { line: Line, along: Fraction }

fn Footing.point(self) -> Point {
  @line.from.moved(@line.step().vector() * F64(@along.over) / F64(@along.under))
}

// Where lines overlap, the walk may come back to its start on another line than it left by.
fn Footing.is_back_at(self, start: Footing) -> Bool {
  @along.over == 0
    and @line.from == start.line.from
    and turn(start.line.step(), @line.step()) == :straight
}

// A footing to go on from, which is at `along` on the line that's being walked.
type Turning { along: Fraction, onto: Footing }

// The outer corners run counterclockwise, and those of each hole clockwise.
pub data Boundary { outer: List<Point>, holes: List<List<Point>> }

// A line has this many more `layers` of cloth on its left than on its right. One that's known to be
// buried in cloth isn't searched for holes, which saves time.
pub data Cloth { layers: Int, is_buried: Bool = false }

// `cloth` has an item for each line. `turns` has every corner that a walk has taken so far, with
// its position in that order.
type Tangle { index: LineIndex, cloth: [Cloth], turns: Map<Footing, Int> = Map() }

// The lines have to be connected, and to make closed rings. A hole is where there are no layers.
pub fn of(take lines: List<Line>, cloth: [Cloth]) -> Boundary {
  var tangle = Tangle { index: LineIndex(lines), cloth }
  outer = tangle.walk_outside()
  floors = tangle.bare_floors(outer[0])
  Boundary { outer, holes: floors.filter_map(floor => tangle.walk_hole(floor)) }
}

fn Tangle.walk_outside(edit self) -> List<Point> {
  start = first_footing(@index.lines)
  var corners: List<Point> = [start.line.from], footing = start
  loop {
    next = next_footing(@index, footing)
    if next.is_back_at(start) { break }
    if turn(footing.line.step(), next.line.step()) != :straight {
      corners.push(next.point())
      @turns[next] = @turns.size
    }

    footing = next
  }

  corners.dedup()
  corners
}

// Returns the corners of the space on the right of `start`, unless it's been walked around already.
fn Tangle.walk_hole(edit self, start: Footing) -> List<Point>? {
  first = @turns.size
  var corners = List<Point>(), footing = start
  loop {
    next = next_footing(@index, footing)
    if turn(footing.line.step(), next.line.step()) != :straight {
      if @turns.get(next) is some(earlier) {
        return if earlier < first { none } else { corners[earlier - first..] }
      }

      corners.push(next.point())
      @turns[next] = @turns.size
    }

    footing = next
  }
}

// A floor is a line with more cloth below it than above, and every hole has one. This goes along
// each floor, a hair above it, and counts the layers. It returns the footings where they run out.
fn Tangle.bare_floors(self, leftmost: Point) -> List<Footing> {
  var found = List<Footing>(), here = leftmost.minus(Point { x: 1, y: 0 }), layers = 0
  var is_found = false  // Whether a footing has been found since a line was last crossed.
  for at, drawn in @index.lines {
    floor = if @cloth[at].layers > 0 { drawn } else { drawn.reversed() }
    if floor.step().x >= 0 or @cloth[at].is_buried { continue }
    if here != floor.from {
      layers += @crossings(Line { from: here, to: floor.from }).sum(crossing => crossing.layers)
      is_found = false
    }

    var crossings = @crossings(floor), passed = beginning
    crossings.sort_with((one, other) => one.along.is_below(other.along))
    for crossing in crossings + [Crossing { along: end, layers: 0 }] {
      if layers == 0 and not is_found and passed.is_below(crossing.along) {
        found.push(Footing { line: floor, along: passed })
        is_found = true
      }

      if crossing.layers != 0 { is_found = false }
      layers += crossing.layers
      passed = crossing.along
    }

    here = floor.to
  }

  found
}

type Crossing { along: Fraction, layers: Int }

// Returns where a path gains or loses layers. It's taken to be a hair higher than it is, and far
// less than that to the right, so that it never runs along a line or through the end of one.
fn Tangle.crossings(self, path: Line) -> List<Crossing> {
  @index.touching(path).filter_map(at => {
    line = @index.lines[at]
    arrival = nudged_side(line, path.to, 1)
    if arrival == nudged_side(line, path.from, 1)
        or nudged_side(path, line.from, -1) == nudged_side(path, line.to, -1) {
      return none
    }

    Crossing {
      along: ratio(line.from.minus(path.from).cross(line.step()), path.step().cross(line.step())),
      layers: arrival * @cloth[at].layers,
    }
  })
}

// Returns the side of a line that a point is on, once it's been moved by that hair, or back by it.
fn nudged_side(line: Line, point: Point, way: Int) -> Int {
  (side, step) = (line.side_of(point), line.step())
  if side != 0 { side } else if step.x != 0 { way * step.x.sign() } else { -way * step.y.sign() }
}

// The leftmost point is sure to be on the outside, and a counterclockwise walk heads down there.
fn first_footing(lines: [Line]) -> Footing {
  both_ways = lines.flat_map(line => [line, line.reversed()])
  var first = both_ways.min_by(line => (line.from.x, line.from.y)) else panic("there are lines")
  for line in both_ways {
    if line.from == first.from and is_further_right(Point { x: 0, y: -1 }, line, first) {
      first = line
    }
  }

  Footing { line: first, along: beginning }
}

// Walks to the next junction on this line, and returns the way on that's furthest to the right.
fn next_footing(index: LineIndex, footing: Footing) -> Footing {
  line = footing.line

  // If nothing else is met, the walk turns back at the end.
  var best = Turning { along: end, onto: Footing { line: line.reversed(), along: beginning } }
  for at in index.touching(line) {
    for other in [index.lines[at], index.lines[at].reversed()] {
      turning = turning_onto(line, other) else continue
      if not footing.along.is_below(turning.along) or best.along.is_below(turning.along) {
        continue
      }

      // Before the end of the line, going straight on beats any left turn.
      if turning.along.is_below(end) and turn(line.step(), other.step()) != :right { continue }
      if turning.along.is_below(best.along)
          or is_further_right(line.step(), other, best.onto.line) {
        best = turning
      }
    }
  }

  best.onto
}

// Returns where a walk along `line` can leave it by `other`, which touches it.
fn turning_onto(line: Line, other: Line) -> Turning? {
  (step, other_step) = (line.step(), other.step())
  apart = other.from.minus(line.from)
  spread = step.cross(other_step)
  (along, other_along) = if spread != 0 {
    (ratio(apart.cross(other_step), spread), ratio(apart.cross(step), spread))
  } else {
    (end, ratio(line.to.minus(other.from).dot(other_step), other_step.dot(other_step)))
  }

  if other_along.is_below(beginning) or not other_along.is_below(end) { return none }
  Turning { along, onto: Footing { line: other, along: other_along } }
}

// These are in the order that the walk prefers them.
type Turn = right | straight | left | back

fn turn(heading: Point, next: Point) -> Turn {
  match heading.cross(next).sign() {
    -1 => :right
    1 => :left
    else => if heading.dot(next) > 0 { :straight } else { :back }
  }
}

fn is_further_right(heading: Point, one: Line, other: Line) -> Bool {
  (one_turn, other_turn) = (turn(heading, one.step()), turn(heading, other.step()))
  if one_turn == other_turn {
    one.step().cross(other.step()) > 0
  } else {
    Int(one_turn) < Int(other_turn)
  }
}
