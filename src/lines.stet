// Straight lines between grid points, and an index that finds those near a given one.
import ./point { Point }

pub data Line { from: Point, to: Point } where from != to

pub fn Line.step(self) -> Point { @to.minus(@from) }
pub fn Line.length(self) -> F64 { @from.distance_to(@to) }
pub fn Line.reversed(self) -> Line { Line { from: @to, to: @from } }

// Returns 1 for a point on the left, -1 for one on the right, and 0 for one that's in line.
pub fn Line.side_of(self, point: Point) -> Int { @step().cross(point.minus(@from)).sign() }

pub fn Line.touches(self, other: Line) -> Bool {
  @bounds().overlaps(other.bounds())
    and @side_of(other.from) * @side_of(other.to) <= 0
    and other.side_of(@from) * other.side_of(@to) <= 0
}

// Joins the points in order, and the last to the first. Repeats in a row count as one.
pub fn ring_through(points: [Point]) -> List<Line> {
  var ring = List<Line>()
  for at, from in points {
    to = points[(at + 1) % points.size]
    if from != to { ring.push(Line { from, to }) }
  }

  ring
}

// Returns twice the area inside a ring, which is a whole number. It's negative if that's clockwise.
pub fn double_area(corners: [Point]) -> i128 {
  var total = i128(0)
  for at, corner in corners {
    total += i128(corner.cross(corners[(at + 1) % corners.size]))
  }

  total
}

pub data Bounds { low: Point, high: Point }

pub fn Bounds.at(point: Point) -> Bounds { Bounds { low: point, high: point } }

// Returns the box with this much added on every side.
pub fn Bounds.grown(self, margin: Point) -> Bounds {
  Bounds { low: @low.minus(margin), high: @high.plus(margin) }
}

pub fn Line.bounds(self) -> Bounds { Bounds.at(@from).with(Bounds.at(@to)) }

pub fn Bounds.with(self, other: Bounds) -> Bounds {
  Bounds {
    low: Point { x: min(@low.x, other.low.x), y: min(@low.y, other.low.y) },
    high: Point { x: max(@high.x, other.high.x), y: max(@high.y, other.high.y) },
  }
}

pub fn Bounds.overlaps(self, other: Bounds) -> Bool {
  @low.x <= other.high.x
    and other.low.x <= @high.x
    and @low.y <= other.high.y
    and other.low.y <= @high.y
}

const fan_out = 8

// A tree of bounding boxes. Level 0 has a box for each line, and each box above it covers a run of
// the level below. Nothing is sorted, since neighbors in an outline are already close together.
pub type LineIndex { pub readonly lines: List<Line>, levels: List<List<Bounds>> }

pub fn LineIndex.new(take lines: List<Line>) -> LineIndex {
  var levels: List<List<Bounds>> = [lines.map(line => line.bounds())]
  while levels.last() is some(top) and top.size > fan_out {
    above = top.chunks(fan_out).map(run => covering(run))
    levels.push(above)
  }

  LineIndex { lines, levels }
}

pub fn covering(boxes: [Bounds]) -> Bounds {
  var total = boxes[0]
  for box in boxes { total = total.with(box) }
  total
}

// Returns the positions of the lines that share a point with this one, in order.
pub fn LineIndex.touching(self, line: Line) -> List<Int> {
  var found = List<Int>()
  @search(line.bounds(), other => other.touches(line), @levels.size - 1, 0, edit found)
  found
}

// Returns the positions of the lines whose bounding boxes overlap this one, in order.
pub fn LineIndex.near(self, wanted: Bounds) -> List<Int> {
  var found = List<Int>()
  @search(wanted, _ => true, @levels.size - 1, 0, edit found)
  found
}

// Whether a point that's on none of the lines is inside an odd number of the rings that they make.
pub fn LineIndex.encloses(self, point: Point) -> Bool {
  top = covering(@levels[@levels.size - 1]).high.y
  if point.y >= top { return false }

  crossings = @touching(Line { from: point, to: Point { x: point.x, y: top } })
    .count(at => (@lines[at].from.x > point.x) != (@lines[at].to.x > point.x))
  crossings % 2 == 1
}

fn LineIndex.search(
  self,
  wanted: Bounds,
  is_kept: fn(Line) -> Bool,
  level: Int,
  first: Int,
  edit found: List<Int>,
) {
  for at in first..min(first + fan_out, @levels[level].size) {
    if not @levels[level][at].overlaps(wanted) { continue }
    if level > 0 {
      @search(wanted, is_kept, level - 1, at * fan_out, edit found)
    } else if is_kept(@lines[at]) {
      found.push(at)
    }
  }
}
