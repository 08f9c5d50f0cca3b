// A panel's sewing line, once it's known to enclose a piece of cloth.
import ./curve { Curve, Flaw }
import ./design { Panel }
import ./lines { Line, LineIndex, double_area }
import ./point { Point, Vector, nearest, right_of }

pub type Outline {
  pub readonly sides: List<Side>,  // The flattened outline, which always runs counterclockwise.
  pub readonly is_drawn_clockwise: Bool,
  edges: List<Path>,
}

// A short straight part of the edge at position `edge`.
pub data Side { line: Line, edge: Int }

// An edge's curves in the order that they were drawn, with the distance to the end of each.
type Path { curves: List<Curve>, ends: List<F64> }

pub type BadOutline =
  | bad_segment(edge: Int, segment: Int, flaw: Flaw)
  | crossing(edge: Int, other_edge: Int)

pub fn Outline.new(panel: Panel) -> Outline fails BadOutline {
  edges = List.filled_by(panel.edges.size, edge => trace_edge(panel, edge))
  var sides = List<Side>()
  for edge, path in edges {
    for curve in path.curves {
      corners = curve.flattened() + [curve.to]
      for at in 1..corners.size {
        sides.push(Side { line: Line { from: corners[at - 1], to: corners[at] }, edge })
      }
    }
  }

  refuse_crossings(sides)
  is_drawn_clockwise = double_area(sides.map(side => side.line.from)) < 0
  if is_drawn_clockwise {
    sides = sides.reversed().map(side => Side { ..side, line: side.line.reversed() })
  }

  Outline { sides, is_drawn_clockwise, edges }
}

fn trace_edge(panel: Panel, edge: Int) -> Path {
  segments = panel.edges[edge].segments
  next_edge = panel.edges[(edge + 1) % panel.edges.size]
  var path = Path { curves: [], ends: [] }, distance = 0.0
  for at, segment in segments {
    next = segments.get(at + 1) else next_edge.segments[0]
    curve = Curve(
      Point { x: segment.x, y: segment.y },
      Point { x: next.x, y: next.y },
      segment.bow,
    ) catch flaw {
      fail BadOutline.bad_segment(edge, at, flaw)
    }

    distance += curve.length()
    path.curves.push(curve)
    path.ends.push(distance)
  }

  path
}

// A side may touch only its two neighbors, and mustn't double back along either.
fn refuse_crossings(sides: [Side]) {
  index = LineIndex(sides.map(side => side.line))
  for at, side in sides {
    for other in index.touching(side.line) {
      if other <= at { continue }
      are_neighbors = other == at + 1 or (at == 0 and other == sides.size - 1)
      (step, other_step) = (side.line.step(), sides[other].line.step())
      doubles_back = step.cross(other_step) == 0 and step.dot(other_step) < 0
      if doubles_back or not are_neighbors {
        fail BadOutline.crossing(side.edge, sides[other].edge)
      }
    }
  }
}

// Returns an edge's length along its true curves, to the nearest micrometre.
pub fn Outline.length(self, edge: Int) -> Size {
  ends = @edges[edge].ends
  nearest(ends[ends.size - 1])
}

// Returns the way from one end of an edge to its point that's this far along, or to its other end
// if it's shorter. It's worked from that end, so that it's the same however the edge was drawn.
pub fn Outline.lead(self, edge: Int, corner: Point, distance: F64) -> Vector {
  drawn = @edges[edge].curves
  curves = if drawn[0].from == corner { drawn } else { drawn.reversed().map(Curve.reversed) }
  var left = distance
  for curve in curves {
    if left < curve.length() {
      return curve.from.minus(corner).vector() + curve.step_to(left / curve.length())
    }

    left -= curve.length()
  }

  curves[curves.size - 1].to.minus(corner).vector()
}

// A point on the sewing line, and the unit vector that leaves the panel there.
pub data Spot { point: Point, outward: Vector }

// Returns the spot that's this far along an edge, in the direction that it was drawn.
pub fn Outline.spot(self, edge: Int, distance: Int) -> Spot {
  require 0 <= distance <= @length(edge)

  path = @edges[edge]

  // The length was rounded, so the distance may be a fraction past the end of the last curve.
  at = path.ends[..path.ends.size - 1].partition_point(end => end < F64(distance))
  curve = path.curves[at]
  fraction = 1.0 - (path.ends[at] - F64(distance)) / curve.length()
  right = right_of(curve.heading_at(fraction))
  Spot {
    point: curve.point_at(fraction),
    outward: if @is_drawn_clockwise { -right } else { right },
  }
}
