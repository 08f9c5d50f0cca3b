// Keeps a piece's words on its cloth. For each mark's label, a search proposes places, and
// `is_right` has the last word.
import ./drawing { Words }
import ./fence { Fence }
import ./lines { Bounds, Line, LineIndex, covering, ring_through }
import ./obstacle { Obstacle }
import ./piece { Piece, Tick }
import ./plan
import ./point { Point, Vector, direction, nearest, right_of }

// In micrometres.
const usual_inset = 28_000
const usual_height = 12_000

const heights: List<Int> = [500, 1000, 1500] + List.filled_by(11, step => 2000 + 1000 * step)

const legible_height = 4000  // Up to this, a label would rather cross other ink than be smaller.

// How far a label's center may be from its mark, along the seam or across.
const max_move = 100_000
const halfway_margin = 50.0  // How far it stays short of halfway to another mark.

// The search follows this many lines on each side of where it starts, further and further apart.
const scan_lines = 16

// `strokes` and `labels` have an item for each of the piece's marks.
type Sheet {
  piece: read Piece,
  cut: read LineIndex,
  strokes: LineIndex,
  name: read Words,
  labels: List<Words>,
}

// Where the center of a mark's label may go: inside the ring `cell`, and best of all at `best`.
type Room { mark: Int, cell: List<Line>, best: Vector }

// Returns a label for each of a piece's marks, given its cut, their strokes and its name.
pub fn place(piece: Piece, cut: LineIndex, strokes: [Line], name: Words) -> List<Words> {
  // However a label is moved or shrunk, none is dropped or given to another mark.
  claim are_of_ticks(result, piece.ticks)

  var sheet = Sheet {
    piece,
    cut,
    strokes: LineIndex(strokes),
    name,
    labels: piece.ticks.map(usual_label),
  }

  // A label that has to move starts out on its mark, and stays there if there's no room at all.
  var growing = List<Room>()
  for mark, tick in piece.ticks {
    if sheet.is_right(mark, sheet.labels[mark]) { continue }
    sheet.labels[mark] = Words { text: tick.label, center: tick.point, height: heights[0] }
    if sheet.room_for(mark) is some(room) { growing.push(room) }
  }

  // They grow a step at a time, so that none takes all the room from its neighbors.
  for height in heights {
    growing.retain(room => {
      sheet.labels[room.mark] = sheet.fit(room, height) else return false
      true
    })
  }

  sheet.labels
}

spec fn are_of_ticks(labels: [Words], ticks: [Tick]) -> Bool {
  labels.size == ticks.size and every at, label in labels { label.text == ticks[at].label }
}

// Returns words that stand just above `base`, made smaller in steps until they're inside the cut.
pub fn above(base: Point, text: Str, largest: Int, cut: LineIndex) -> Words {
  var height = largest
  loop {
    words = Words { text, center: base.plus(Point { x: 0, y: height }), height }
    if height <= heights[0] or is_on_cloth(words, cut) { return words }
    height = max(heights[0], height * 9 / 10)
  }
}

fn usual_label(tick: Tick) -> Words {
  center = tick.point.moved(tick.outward * F64(-usual_inset))
  Words { text: tick.label, center, height: usual_height }
}

// Each character is taken to be as wide as it's high.
fn half_size(text: Str, height: Int) -> Point {
  Point { x: text.char_count() * height / 2, y: height / 2 }
}

fn square(half: Int) -> Point { Point { x: half, y: half } }
fn distance_between(one: Point, other: Point) -> F64 { one.minus(other).vector().length() }

fn Sheet.is_right(self, mark: Int, label: Words) -> Bool {
  is_on_cloth(label, @cut) and @is_nearest(mark, label.center)
}

// The label's box may touch the cut, but no part of the cut may pass through it.
fn is_on_cloth(label: Words, cut: LineIndex) -> Bool {
  half = half_size(label.text, label.height)
  is_crossed = cut.near(Bounds.at(label.center).grown(half.minus(square(1)))).any(at => {
    (step, offset) = (cut.lines[at].step(), label.center.minus(cut.lines[at].from))
    step.cross(offset).abs() < step.y.abs() * half.x + step.x.abs() * half.y
  })

  not is_crossed and cut.encloses(label.center)
}

fn Sheet.is_nearest(self, mark: Int, center: Point) -> Bool {
  distance = distance_between(center, @piece.ticks[mark].point)

  // The marks of other pieces on the roll are at least this far away.
  elsewhere = min(center.x, @piece.length - center.x) + plan.gap
  distance < F64(elsewhere) and @marks_near(Bounds.at(center), nearest(distance) + 1).all(other => {
    other == mark or distance < distance_between(center, @piece.ticks[other].point)
  })
}

// Returns the marks that are within `reach` of a box, and perhaps some others.
fn Sheet.marks_near(self, box: Bounds, reach: Int) -> List<Int> {
  @strokes.near(box.grown(square(reach)))
}

// Cuts a square around the mark back to halfway to each of the others.
fn Sheet.room_for(self, mark: Int) -> Room? {
  tick = @piece.ticks[mark]
  (across, along) = (tick.outward * F64(max_move), right_of(tick.outward) * F64(max_move))
  var cell = [across + along, across - along, -across - along, along - across].map(
    step => tick.point.moved(step)
  )
  var inset = F64(usual_height)
  for other in @marks_near(Bounds.at(tick.point), 3 * max_move) {
    if other == mark { continue }
    rival = @piece.ticks[other].point
    if rival == tick.point { return none }

    (outward, apart) = (direction(tick.point, rival), distance_between(tick.point, rival))
    halfway = Fence {
      corner: tick.point,
      heading: right_of(outward),
      outward,
      width: apart / 2.0 - halfway_margin,
    }

    cell = halfway.clip(cell)

    // A label is best just inside the sewing line, and plainly on its own mark's side.
    inset = min(inset, apart / 4.0)
  }

  sides = ring_through(cell)
  if sides.is_empty() { return none }
  Room { mark, cell: sides, best: tick.point.vector() - tick.outward * inset }
}

// Returns a label of this height for a mark, if a place can be found for one.
fn Sheet.fit(self, room: Room, height: Int) -> Words? {
  claim if result is some(label) { label.text == @piece.ticks[room.mark].label }

  half = half_size(@piece.ticks[room.mark].label, height)

  // The margins keep a label off the knife's path, and apart from what's next to it.
  (to_cut, to_ink) = (half.plus(square(height / 40)), half.plus(square(height / 4)))
  area = covering(room.cell.map(side => Bounds.at(side.from))).grown(to_ink)
  limits = room.cell.map(side => beside_line(side, square(1)))
    + @cut.near(area).map(at => beside_line(@cut.lines[at], to_cut))

  var ink = @strokes.near(area).map(at => beside_line(@strokes.lines[at], to_ink))
  ink.push(beside_words(@name, to_ink))
  for other in @marks_near(area, 2 * max_move) {
    label = @labels[other]
    if other != room.mark
        and Bounds.at(label.center).grown(half_size(label.text, label.height)).overlaps(area) {
      ink.push(beside_words(label, to_ink))
    }
  }

  @search(room, height, limits + ink)
    else if height <= legible_height { @search(room, height, limits) } else { none }
}

fn beside_line(line: Line, half: Point) -> Obstacle {
  obstacle.near_line(line.from.vector(), line.to.vector(), half.vector())
}

fn beside_words(words: Words, half: Point) -> Obstacle {
  center = words.center.vector()
  obstacle.near_line(center, center, half.plus(half_size(words.text, words.height)).vector())
}

// Looks along lines that run with the seam and across it, for the clear place that's nearest the
// best.
fn Sheet.search(self, room: Room, height: Int, obstacles: [Obstacle]) -> Words? {
  claim if result is some(label) { label.text == @piece.ticks[room.mark].label }

  tick = @piece.ticks[room.mark]
  (across, along) = (tick.outward, right_of(tick.outward))
  var found: Words? = none, lowest_cost = F64.infinity()
  for (aside, heading) in [(across, along), (-across, along), (along, across), (-along, across)] {
    extent = room.cell.map(side => (side.from.vector() - room.best).dot(aside)).max()
      else panic("a cell has sides")
    for step in 0..scan_lines {
      offset = aside * extent * (F64(step) / F64(scan_lines)).powi(2)
      if cost_of(offset, tick) >= lowest_cost { break }

      for spot in obstacle.gaps(obstacles, room.best + offset, heading) {
        cost = cost_of(spot - room.best, tick)
        if cost >= lowest_cost { continue }

        label = Words { text: tick.label, center: Point { x: 0, y: 0 }.moved(spot), height }
        if @is_right(room.mark, label) {
          found = label
          lowest_cost = cost
        }
      }
    }
  }

  found
}

// A move across the seam counts for more, since that's what leaves a reader unsure of the edge.
fn cost_of(move: Vector, tick: Tick) -> F64 {
  move.cross(tick.outward).abs() + 4.0 * move.dot(tick.outward).abs()
}
