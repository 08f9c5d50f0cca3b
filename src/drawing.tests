import ./design { Panel }
import ./marks { Mark }
import ./outline { Outline }
import ./samples { at_mm, edge_id, mm, panel_of, rectangle }

fn on_layer(shapes: [Shape], layer: Layer) -> List<Figure> {
  shapes.filter(shape => shape.layer == layer).map(shape => shape.figure)
}

fn plain_piece(panel: Panel) -> Piece {
  Piece(panel, Outline(panel), panel.edges.map(edge => edge.hem), [])
}

test "a mark runs from the cut to just inside the sewing line" {
  panel = rectangle("p", 900, 500)
  mark = Mark { seam: 0, pair: 1, edge: edge_id(0, 2), distance: 100 * mm }
  shapes = of_piece(Piece(panel, Outline(panel), [0, 0, 15 * mm, 0], [mark]), 1000 * mm)
  expect on_layer(shapes, :mark) == [Figure.stroke(at_mm(1800, 515), at_mm(1800, 490))]
  expect on_layer(shapes, :label)[0]
    == Figure.words(Words { text: "1-2", center: at_mm(1800, 472), height: 12 * mm })
}

test "a mark beside a mitre stops at the cut, and so stays on the roll" {
  panel = panel_of("p", [(0, 0, 0), (100, 0, 0), (300, 150, 0), (0, 150, 0)])
  mark = Mark { seam: 0, pair: 0, edge: edge_id(0, 1), distance: 10 * mm }
  shapes = of_piece(Piece(panel, Outline(panel), [10 * mm, 40 * mm, 0, 0], [mark]), 0)
  expect on_layer(shapes, :mark) == [Figure.stroke(at_mm(120, 0), at_mm(102, 24))]
}

test "the grain line stays on the cloth of a hollow panel" {
  hollow =
    panel_of("p", [(0, 0, 0), (900, 0, 0), (900, 400, 0), (500, 400, 0), (500, 50, 0), (0, 400, 0)])
  expect on_layer(of_piece(plain_piece(hollow), 0), :grain)
    == [Figure.stroke(at_mm(600, 200), at_mm(800, 200))]
}

test "a sliver with no width left on its grain can still be drawn" {
  var sliver = panel_of("p", [(0, 0, 0), (1, 0, 0), (2, 0, 0)])
  sliver.edges[2].segments[0].y = 1
  sliver.grain = 15
  expect plain_piece(sliver).width == 0
  expect of_piece(plain_piece(sliver), 0).size == 4
}
