// Keeps the marks' numbers on their piece's cloth, and apart. For each one, a search proposes
// places, and `is_right` and `is_clear` have the last word.
import ./fence { Fence }
import ./lettering { Words, half_size, legible_height, smallest_height }
import ./lines { Bounds, Line, LineIndex, covering, ring_through }
import ./obstacle { Obstacle, beside_line }
import ./piece { Piece, Tick }
import ./point { Point, Vector, direction, nearest, right_of, rounded, square }
import ./rules { usual_gap }

// In micrometres.
const usual_inset = 28_000
const usual_height = 12_000

const heights: List<Int> =
  [smallest_height, 1000, 1500] + List.filled_by(11, step => 2000 + 1000 * step)

// How far a number's center may be from its mark, along the seam or across.
const max_move = 100_000
const halfway_margin = 50.0  // How far it stays short of halfway to another mark.
const rounding_margin = 2    // How far a number stays from ink that it's just clear of.

// The search follows this many lines on each side of where it starts, further and further apart.
const scan_lines = 16

// What a number keeps clear of, from the best to the last resort.
type Care =
  | with_margin  // all ink, with some space around it
  | just_clear   // all ink
  | others_only  // all ink but its own mark's stroke
  | cut_only

// `strokes` and `numbers` have an item for each of the piece's marks.
type Sheet {
  piece: read Piece,
  cut: read LineIndex,
  strokes: LineIndex,
  name: read Words,
  numbers: List<Words>,
  number_reach: Int,  // No part of a number is further than this from its mark.
}

// Where the center of a mark's number may go: inside the ring `cell`, and best of all at `best`.
type Room { mark: Int, cell: List<Line>, best: Vector }

// Returns a number for each of a piece's marks, given its cut, their strokes and its name.
pub fn place(piece: Piece, cut: LineIndex, strokes: [Line], name: Words) -> List<Words> {
  // However a number is moved or shrunk, none is dropped or given to another mark.
  claim are_of_ticks(result, piece.ticks)

  widest = piece.ticks.map(tick => half_size(tick.number, usual_height).x).max() else 0
  var sheet = Sheet {
    piece,
    cut,
    strokes: LineIndex(strokes),
    name,
    numbers: piece.ticks.map(usual_number),
    number_reach: 3 * max_move / 2 + widest,
  }

  // This is decided while every number is still in its usual place.
  stays = List.filled_by(piece.ticks.size, mark => {
    sheet.is_right(mark, sheet.numbers[mark]) and sheet.is_clear(mark, sheet.numbers[mark])
  })

  // A number that has to move starts out on its mark, and stays there if there's no room at all.
  var rooms = List<Room>()
  for mark, tick in piece.ticks {
    if stays[mark] { continue }
    sheet.numbers[mark] = Words { text: tick.number, center: tick.point, height: smallest_height }
    if sheet.room_for(mark) is some(room) { rooms.push(room) }
  }

  // They grow a step at a time, so that none takes all the room from its neighbors.
  var growing = copy rooms
  for height in heights {
    // Up to the legible height, a number would rather cross other ink than be smaller.
    last_resort: Care = if height <= legible_height { :cut_only } else { :with_margin }
    growing.retain(room => sheet.move(room, height, last_resort))
  }

  // A number that crosses other ink may have a clear place now that its neighbors have moved. Each
  // move leaves fewer that cross, so this loop ends.
  var has_moved = true
  while has_moved {
    has_moved = false
    for room in rooms {
      number = sheet.numbers[room.mark]
      if not sheet.is_clear(room.mark, number) and sheet.move(room, number.height, :others_only) {
        has_moved = true
      }
    }
  }

  sheet.numbers
}

spec fn are_of_ticks(numbers: [Words], ticks: [Tick]) -> Bool {
  numbers.size == ticks.size and every at, number in numbers { number.text == ticks[at].number }
}

fn usual_number(tick: Tick) -> Words {
  center = tick.point.moved(tick.outward * F64(-usual_inset))
  Words { text: tick.number, center, height: usual_height }
}

fn Sheet.is_right(self, mark: Int, number: Words) -> Bool {
  number.is_on_cloth(@cut) and @is_nearest(mark, number.center)
}

// Whether a mark's number is off the panel's name, and every other mark's stroke and number.
fn Sheet.is_clear(self, mark: Int, number: Words) -> Bool {
  not number.overlaps(@name)
    and number.lines_through(@strokes).all(other => other == mark)
    and @marks_near(number.bounds(), @number_reach)
      .all(other => other == mark or not number.overlaps(@numbers[other]))
}

fn Sheet.is_nearest(self, mark: Int, center: Point) -> Bool {
  own = @piece.ticks[mark].point
  distance = center.distance_to(own)

  // The marks of other pieces are at least this far away when they go end to end as usual. The
  // layout that was asked for has no say, since nesting may not move a number on its piece.
  elsewhere = min(center.x, @piece.length - center.x) + usual_gap
  distance < F64(elsewhere) and @marks_near(Bounds.at(center), nearest(distance) + 1).all(other => {
    rival = @piece.ticks[other].point
    if rival != own { return distance < center.distance_to(rival) }

    // A stroke's ends are rounded, so it takes a margin to be sure of its side.
    way = @toward(mark, other) else return true
    center.minus(own).vector().dot(way) < -halfway_margin / 2.0
  })
}

// Returns the way from one mark to another. Marks that fall on one point, as at the point of a fine
// dart, are told apart by their strokes. If those go the same way, neither has a side of its own.
fn Sheet.toward(self, mark: Int, other: Int) -> Vector? {
  (own, rival) = (@piece.ticks[mark].point, @piece.ticks[other].point)
  if own != rival { return direction(own, rival) }

  leaning = @leaning(mark)
  if leaning.dot(@leaning(other)) < 0 { direction(leaning, Point { x: 0, y: 0 }) } else { none }
}

// Returns twice the way from a mark to the middle of its stroke.
fn Sheet.leaning(self, mark: Int) -> Point {
  (stroke, point) = (@strokes.lines[mark], @piece.ticks[mark].point)
  stroke.from.minus(point).plus(stroke.to.minus(point))
}

// Returns the marks that are within `reach` of a box, and perhaps some others.
fn Sheet.marks_near(self, box: Bounds, reach: Int) -> List<Int> {
  @strokes.near(box.grown(square(reach)))
}

// Cuts a square around the mark back to halfway to each of the others.
fn Sheet.room_for(self, mark: Int) -> Room? {
  tick = @piece.ticks[mark]
  (across, along) = (tick.outward * F64(max_move), right_of(tick.outward) * F64(max_move))
  var cell = [across + along, across - along, -across - along, along - across].map(
    step => tick.point.moved(step)
  )
  var inset = F64(usual_height)
  for other in @marks_near(Bounds.at(tick.point), 3 * max_move) {
    outward = @toward(mark, other) else continue
    apart = tick.point.distance_to(@piece.ticks[other].point)
    halfway = Fence {
      corner: tick.point,
      heading: right_of(outward),
      outward,
      width: apart / 2.0 - halfway_margin,
    }

    cell = halfway.clip(cell)

    // A number is best just inside the sewing line, and plainly on its own mark's side.
    inset = min(inset, apart / 4.0)
  }

  sides = ring_through(cell)
  if sides.is_empty() { return none }
  Room { mark, cell: sides, best: tick.point.vector() - tick.outward * inset }
}

// Gives a mark's number this height and a new place, with as much care as it can, down to
// `last_resort`. Returns false, and leaves it as it was, if no place is found.
fn Sheet.move(edit self, room: Room, height: Int, last_resort: Care) -> Bool {
  claim if are_of_ticks(old @numbers, @piece.ticks) { are_of_ticks(@numbers, @piece.ticks) }

  for care in Care.all[..=Int(last_resort)] {
    @numbers[room.mark] = @search(room, height, care) else continue
    return true
  }

  false
}

// Returns where the center of a number of this height mustn't be: first for the cell and the cut,
// and then for ink.
fn Sheet.obstacles(self, room: Room, height: Int, care: Care) -> (List<Obstacle>, List<Obstacle>) {
  half = half_size(@piece.ticks[room.mark].number, height)

  // The margins keep a number off the knife's path, and apart from what's next to it.
  (to_cut, spaced) = (half.plus(square(height / 40)), half.plus(square(height / 4)))
  to_ink = if care == :with_margin { spaced } else { half.plus(square(rounding_margin)) }
  area = covering(room.cell.map(side => Bounds.at(side.from))).grown(spaced)
  limits = room.cell.map(side => beside_line(side, square(1)))
    + @cut.near(area).map(at => beside_line(@cut.lines[at], to_cut))
  if care == :cut_only { return (limits, []) }

  var ink = @strokes.near(area)
    .filter(at => at != room.mark or care != :others_only)
    .map(at => beside_line(@strokes.lines[at], to_ink))
  ink.push(@name.obstacle(to_ink))
  for other in @marks_near(area, @number_reach) {
    if other != room.mark and @numbers[other].bounds().overlaps(area) {
      ink.push(@numbers[other].obstacle(to_ink))
    }
  }

  // Where marks are close, the cell is a narrow strip, and most of the ink in `area` misses it.
  along = right_of(@piece.ticks[room.mark].outward)
  runs = room.cell.map(side => side.from.vector().dot(along)).sorted_by(run => run)
  ink.retain(each => each.reaches(along, runs[0], runs[runs.size - 1]))
  (limits, ink)
}

// Looks along straight lines, for the clear place that's nearest the best.
fn Sheet.search(self, room: Room, height: Int, care: Care) -> Words? {
  claim if result is some(number) { number.text == @piece.ticks[room.mark].number }

  tick = @piece.ticks[room.mark]
  (limits, ink) = @obstacles(room, height, care)
  var tracks = scan(room, tick)

  // A scan can miss a small pocket, so the last try for a clear place also skirts all the ink.
  if care == :others_only {
    for each in ink {
      tracks.append(each.skirting(room.best, F64(rounding_margin)))
    }
  }

  obstacles = limits + ink
  var found: Words? = none, lowest_cost = F64.infinity()
  for (origin, heading) in tracks {
    if least_cost(origin - room.best, heading, tick) >= lowest_cost { continue }

    for center in obstacle.clear_points(obstacles, origin, heading) {
      cost = cost_of(center - room.best, tick)
      if cost >= lowest_cost { continue }

      number = Words { text: tick.number, center: rounded(center), height }
      if is_within_move(number.center, tick)
          and @is_right(room.mark, number)
          and (care == :cut_only or @is_clear(room.mark, number)) {
        found = number
        lowest_cost = cost
      }
    }
  }

  found
}

// Returns lines that run with the seam and across it, each as an origin and a heading.
fn scan(room: Room, tick: Tick) -> List<(Vector, Vector)> {
  (across, along) = (tick.outward, right_of(tick.outward))
  [(across, along), (-across, along), (along, across), (-along, across)].flat_map(
    ((aside, heading)) => {
      extent = room.cell.map(side => (side.from.vector() - room.best).dot(aside)).max()
        else panic("a cell has sides")
      List.filled_by(
        scan_lines,
        step => (room.best + aside * extent * (F64(step) / F64(scan_lines)).powi(2), heading),
      )
    }
  )
}

fn is_within_move(center: Point, tick: Tick) -> Bool {
  move = center.minus(tick.point).vector()
  max(move.cross(tick.outward).abs(), move.dot(tick.outward).abs()) <= F64(max_move)
}

// A move across the seam counts for more, since that's what leaves a reader unsure of the edge.
const across_cost = 4.0

fn cost_of(move: Vector, tick: Tick) -> F64 {
  move.cross(tick.outward).abs() + across_cost * move.dot(tick.outward).abs()
}

// Returns the cost of the cheapest move onto a straight line, which is along the seam or across it.
fn least_cost(offset: Vector, heading: Vector, tick: Tick) -> F64 {
  offset.cross(heading).abs()
    / max(heading.dot(tick.outward).abs(), heading.cross(tick.outward).abs() / across_cost)
}
