// Small designs for the tests, given in whole millimetres.
import ./design { Edge, Panel, Segment }
import ./point { Point }

pub const mm = 1000

pub fn at_mm(x: Int, y: Int) -> Point { Point { x: x * mm, y: y * mm } }

// Returns a panel with an edge for each (x, y, bow). Its edges are named e0, e1 and so on.
pub fn panel_of(name: Str, starts: [(Int, Int, Int)]) -> Panel {
  edges = List.filled_by(starts.size, at => {
    (x, y, bow) = starts[at]
    Edge { name: "e{at}", hem: 0, segments: [Segment { x: x * mm, y: y * mm, bow: bow * mm }] }
  })

  Panel { name, grain: 0, edges }
}

// Its edges are the bottom, right, top and left, which run counterclockwise.
pub fn rectangle(name: Str, length: Int, width: Int) -> Panel {
  panel_of(name, [(0, 0, 0), (length, 0, 0), (length, width, 0), (0, width, 0)])
}
