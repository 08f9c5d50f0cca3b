// A stretch of roll with some pieces on it, which finds the first place for another.
import vectors { vec2 }
import ./cover { Part }
import ./lines { Bounds }
import ./no_go { Convex, Wall, Zone, slack }
import ./place { Place }
import ./point { Point, Vector, rounded, square }

// A piece as the search sees it. `size` is its length and its width.
pub type Pattern { pub readonly size: Point, upright: List<Convex>, turned: List<Convex> }

pub fn Pattern.new(size: Point, parts: [Part]) -> Pattern {
  Pattern {
    size,
    upright: parts.map(part => Convex(part)),
    turned: parts.map(part => Convex(Part {
      ..part,
      corners: part.corners.map(corner => size.minus(corner)),
    })),
  }
}

fn Pattern.parts(self, is_turned: Bool) -> [Convex] {
  if is_turned { @turned } else { @upright }
}

// A pattern that's been laid on the board.
pub data Pin { pattern: Int, place: Place }

// The roll before `floor` is closed, and `pins` leaves out the pieces that are there.
// `work` counts the steps that its searches have taken, so that they can be limited with no clock.
pub data Board {
  patterns: [Pattern],
  roll_width: Int,
  gap: Int,
  pins: List<Pin> = [],
  floor: Int = 0,
  work: Int = 0,
}

pub fn Board.end_of(self, pin: Pin) -> Int { pin.place.start + @patterns[pin.pattern].size.x }
pub fn Board.length(self) -> Int { @pins.map(pin => @end_of(pin)).max() else 0 }

// Closes the roll up to the end of all but the last few pieces, and returns those that are done
// with.
pub fn Board.close_all_but(edit self, count: Int) -> List<Pin> {
  by_end = @pins.sorted_by(pin => @end_of(pin))
  closed = by_end[..max(0, by_end.size - count)]
  if closed.last() is some(last) { @floor = @end_of(last) + @gap }
  @pins = by_end[closed.size..]
  closed
}

// Returns the first place at or after `floor` where a pattern keeps the gap, and the lowest of
// those, or else the highest.
pub fn Board.first_place(
  edit self,
  pattern: Int,
  is_turned: Bool,
  floor: Int,
  is_high: Bool = false,
) -> Place {
  top = @roll_width - @patterns[pattern].size.y
  zones = @zones(@patterns[pattern], is_turned, floor, top)
  past_all = zones.map(zone => zone.bounds.high.x).max() else floor
  var hunt = Hunt {
    zones,
    floor,
    top,
    is_high,
    best: Point { x: past_all, y: if is_high { top } else { 0 } },
  }

  hunt.run()
  @work += hunt.work + @pins.size + zones.sum(zone => zone.walls.size + 16)
  Place { start: hunt.best.x, across: hunt.best.y, is_turned }
}

// Returns the zones that reach the stretch of roll that's being searched, in order along it.
fn Board.zones(self, moving: Pattern, is_turned: Bool, floor: Int, top: Int) -> List<Zone> {
  var zones = List<Zone>()
  for pin in @pins {
    if @end_of(pin) + @gap <= floor { continue }
    shift = Point { x: pin.place.start, y: pin.place.across }.minus(moving.size)
    for fixed in @patterns[pin.pattern].parts(pin.place.is_turned) {
      for turned in moving.parts(not is_turned) {
        box = no_go.bounds(fixed, turned, shift, @gap)
        if box.high.x > floor and box.high.y > 0 and box.low.y < top {
          zones.push(no_go.zone(fixed, turned, shift, @gap, top))
        }
      }
    }
  }

  zones.sort_by(zone => zone.bounds.low.x)
  zones
}

// Looks for the first point that's in no zone, with x from `floor` on, and y from 0 to `top`.
type Hunt { zones: [Zone], floor: Int, top: Int, is_high: Bool, best: Point, work: Int = 0 }

// Something stops that point from being any further back. So it's at the floor, or on a wall that
// faces along the roll.
fn Hunt.run(edit self) {
  (low, high) = (Point { x: @floor, y: 0 }, Point { x: @floor, y: @top })
  var near = @zones_near(Bounds { low, high })
  @walk(Wall { from: low.vector(), outward: vec2(1.0, 0.0), length: F64(@top) }, edit near)
  if @best.x == @floor { return }

  for zone in @zones {
    if zone.bounds.low.x >= @best.x { break }
    near = @zones_near(zone.bounds.grown(square(zone.overhang)))
    for wall in zone.walls {
      if wall.outward.x > 0.0 { @walk(wall, edit near) }
    }
  }
}

fn Hunt.rank(self, point: Point) -> (Int, Int) {
  (point.x, if @is_high { -point.y } else { point.y })
}

fn Hunt.zones_near(edit self, box: Bounds) -> List<Int> {
  var near = List<Int>()
  for at, zone in @zones {
    if zone.bounds.low.x > box.high.x { break }
    if zone.bounds.overlaps(box) { near.push(at) }
  }

  @work += @zones.size / 4
  near
}

// Goes along a wall from its back end, through one zone after another, to its first clear point.
fn Hunt.walk(edit self, wall: Wall, edit near: List<Int>) {
  up = wall.outward.perpendicular()
  (origin, heading) = if up.x > 0.0 or (up.x == 0.0 and not @is_high) {
    (wall.from, up)
  } else {
    (wall.from + up * wall.length, -up)
  }

  (to_bottom, to_top) = (-origin.y / heading.y, (F64(@top) - origin.y) / heading.y)
  var along = max(0.0, min(to_bottom, to_top))
  if origin.x + heading.x * along < F64(@floor) {
    if heading.x == 0.0 { return }
    along = (F64(@floor) - origin.x) / heading.x
  }

  end = min(wall.length, max(to_bottom, to_top)) + slack
  while along <= end {
    point = origin + heading * along
    if point.x > F64(@best.x) + slack { return }
    along += @way_out(point, heading, edit near) else {
      found = rounded(point)
      if @rank(found) < @rank(@best) { @best = found }
      return
    }
  }
}

// The zone that's in the way goes to the front of `near`, since it's likely to be so again.
fn Hunt.way_out(edit self, point: Vector, heading: Vector, edit near: List<Int>) -> F64? {
  for at in 0..near.size {
    @work += 2
    distance = @zones[near[at]].way_out(point, heading) else continue
    near.swap(0, at)
    return distance
  }

  none
}
