// Small designs for the tests, given in whole millimetres.
import math { tau }
import ./design { Allowance, Angle, Design, Edge, EdgeId, Panel, Seam, SeamKind, Segment }
import ./marks { Mark }
import ./offset
import ./outline { Outline }
import ./piece { Piece }
import ./plan
import ./point { Point, nearest, rotated }
import ./sail { Sail }
import ./source

pub const mm = 1000

pub fn at_mm(x: Int, y: Int) -> Point { Point { x: x * mm, y: y * mm } }

pub fn points(pairs: [(Int, Int)]) -> List<Point> { pairs.map(((x, y)) => at_mm(x, y)) }

// Returns where a corner is, in a drawing whose grain is at this angle. Lengths are in millimetres.
pub fn drawn_at(grain: Angle, along: Int, across: Int) -> Segment {
  corner =
    at_mm(0, 0).moved(rotated(at_mm(along, across).vector(), (F64(grain) / 1000.0).to_radians()))
  Segment { x: corner.x, y: corner.y }
}

// Returns a panel with an edge for each (x, y, bow). Its edges are named e0, e1 and so on.
pub fn panel_of(name: Str, starts: [(Int, Int, Int)]) -> Panel {
  edges = List.filled_by(starts.size, at => {
    (x, y, bow) = starts[at]
    Edge { name: "e{at}", hem: 0, segments: [Segment { x: x * mm, y: y * mm, bow: bow * mm }] }
  })

  Panel { name, grain: 0, edges }
}

// Its edges are the bottom, right, top and left, which run counterclockwise.
pub fn rectangle(name: Str, length: Int, width: Int) -> Panel {
  panel_of(name, [(0, 0, 0), (length, 0, 0), (length, width, 0), (0, width, 0)])
}

// How far each corner is from the middle, at even angles around it.
pub data Star { rays: [Ray; 12], count: CornerCount }
pub type CornerCount = Int where 3 <= it <= 12
pub type Ray = Int where 10 <= it <= 300

pub fn star(name: Str, shape: Star) -> Panel {
  rays = shape.rays[..shape.count]
  panel_of(name, List.filled_by(rays.size, at => {
    (ray, angle) = (F64(rays[at]), tau * F64(at) / F64(rays.size))
    (nearest(ray * angle.cos()), nearest(ray * angle.sin()), 0)
  }))
}

// A collar is a 600 mm square. A slot in its top leads to a chamber, and a second slot to another.
// Each chamber's sides may lean or be curved.
pub data Collar { slots: [Slot; 2], chambers: [Chamber; 2], hems: [Hem; 4], grain: Angle }
pub data Chamber { half_width: HalfWidth, lean: Lean, bow: Lean }
pub type Slot = Int where 1 <= it <= 20
pub type HalfWidth = Int where 4 <= it <= 20
pub type Lean = Int where -1 <= it <= 1
pub type Hem = Int where 0 <= it <= 4

// The slots' left sides, their right sides and the chambers' may all have different hems.
pub fn Collar.panel(self) -> Panel {
  var down = List<(Int, Int, Int, Hem)>()
  for at, chamber in @chambers {
    (top, slot, wall) = (600 - 250 * at, @slots[at], 10 * chamber.half_width)
    down.push((slot, top, 0, @hems[0]))
    down.push((slot, top - 100, 0, @hems[2]))
    down.push((wall, top - 100, 10 * chamber.bow, @hems[3]))
    down.push((wall + 15 * chamber.lean, top - 250, 0, @hems[2]))
  }

  var starts: List<(Int, Int, Int, Hem)> = [(-300, 600, 0, 1), (-300, 0, 0, 1), (300, 0, 0, 1)]
  starts.push((300, 600, 0, 1))
  starts.extend(down)
  for at in reverse 1..down.size {
    (_, _, bow, hem) = down[at - 1]
    starts.push((-down[at].0, down[at].1, bow, if at % 4 == 1 { @hems[1] } else { hem }))
  }

  starts.push((-down[0].0, 600, 0, 1))
  var panel = panel_of("collar", starts.map(((x, y, bow, _)) => (x, y, bow)))
  for at, start in starts { panel.edges[at].hem = [0, 12, 12, 20, 40][start.3] * mm }
  Panel { ..panel, grain: @grain }
}

// Returns a 600 mm collar with a 12 mm hem, and a 300 mm opening behind a slot of this width.
pub fn square_collar(slot: Int) -> Panel {
  (left, right) = (300 - slot / 2, 300 - slot / 2 + slot)
  inside = [(right, 450), (450, 450), (450, 150), (150, 150), (150, 450), (left, 450)]
  corners = [(0, 0), (600, 0), (600, 600), (right, 600)][..] + inside + [(left, 600), (0, 600)]
  var panel = panel_of("collar", corners.map(((x, y)) => (x, y, 0)))
  for edit edge in panel.edges { edge.hem = 12 * mm }
  panel
}

// Returns the corners of the outer cut.
pub fn cutting_line(outline: Outline, allowances: [Allowance]) -> List<Point> {
  offset.cutting_lines(outline, allowances).outer
}

// Returns the same, for allowances in millimetres.
pub fn cut(panel: Panel, allowances: [Int]) -> List<Point> {
  cutting_line(Outline(panel), allowances.map(allowance => allowance * mm))
}

// Returns a piece that has its hems, and no seams or marks.
pub fn plain_piece(panel: Panel) -> Piece {
  Piece(panel, Outline(panel), panel.edges.map(edge => edge.hem), [])
}

// Returns a piece with this many marks on each edge, at the middles of equal parts.
pub fn marked_piece(panel: Panel, allowances: [Allowance], counts: [Int]) -> Piece {
  outline = Outline(panel)
  var marks = List<Mark>()
  for edge, count in counts {
    for pair in 0..count {
      distance = outline.length(edge) * (2 * pair + 1) / (2 * count)

      // So the numbers are from three to six characters long.
      marks.push(Mark { seam: 33 * edge, pair, edge: edge_id(0, u32(edge)), distance })
    }
  }

  Piece(panel, outline, allowances, marks)
}

// These are what tests generate for such pieces: names, counts of marks, allowances and sizes.
pub type Letters = Int where 1 <= it <= 30
pub type Count = Int where 0 <= it <= 12
pub type Width = Int where 0 <= it <= 2
pub type Hundreds = Int where 1 <= it <= 30
pub type Tens = Int where 1 <= it <= 30
pub type Narrow = Int where 1 <= it <= 30
pub type Skew = Int where -20 <= it <= 20

pub fn edge_id(panel: u32, edge: u32) -> EdgeId { EdgeId { panel, edge } }

pub fn seam_of(first: (u32, u32), second: (u32, u32)) -> Seam {
  Seam { kind: 0, first: edge_id(first.0, first.1), second: edge_id(second.0, second.1) }
}

// Its one kind of seam adds 10 mm to the first edge and 20 mm to the second.
pub fn design_of(panels: [Panel], seams: [Seam]) -> Design {
  Design {
    name: "sample",
    roll_width: 1000 * mm,
    tolerance: 2 * mm,
    mark_spacing: 300 * mm,
    kinds: [SeamKind { name: "felled", first: 10 * mm, second: 20 * mm }],
    panels,
    seams,
  }
}

// Returns the same panel, with another of its edges listed first.
pub fn relisted(panel: Panel, first: Int) -> Panel {
  Panel { ..panel, edges: panel.edges[first..] + panel.edges[..first] }
}

// Returns the same panel, drawn the other way round. Its last edge comes first.
pub fn reversed(panel: Panel) -> Panel {
  edges = List.filled_by(panel.edges.size, at => {
    segments = panel.edges[at].segments
    ends = segments[1..] + [panel.edges[(at + 1) % panel.edges.size].segments[0]]
    backward = List.filled_by(ends.size, step => Segment { ..ends[step], bow: -segments[step].bow })
    Edge { ..panel.edges[at], segments: backward.reversed() }
  })

  Panel { ..panel, edges: edges.reversed() }
}

// A mirror image also runs the other way round.
pub fn mirrored(panel: Panel) -> Panel {
  edges = panel.edges.map(edge => Edge {
    ..edge,
    segments: edge.segments.map(segment => Segment { ..segment, x: -segment.x, bow: -segment.bow }),
  })

  Panel { ..panel, edges }
}

const designs = embed "../test/designs/"

pub fn design_file(name: Str) -> Text {
  (_, contents) = designs.first_where(file => file.0 == name) else panic("it's in test/designs")
  contents.utf8_lossy()
}

pub fn sail_named(name: Str) -> Sail { Sail(source.parse(design_file("{name}.json"))) }

pub fn pieces_named(name: Str) -> List<Piece> {
  plan.make(sail_named(name)).map(entry => entry.piece)
}
