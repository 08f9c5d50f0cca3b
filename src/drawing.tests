import ./design { Panel }
import ./marks { Mark }
import ./outline { Outline }
import ./plan
import ./sail { Sail }
import ./source
import ./samples { at_mm, edge_id, encloses, mm, panel_of, rectangle }

fn on_layer(shapes: [Shape], layer: Layer) -> List<Figure> {
  shapes.filter(shape => shape.layer == layer).map(shape => shape.figure)
}

fn plain_piece(panel: Panel) -> Piece {
  Piece(panel, Outline(panel), panel.edges.map(edge => edge.hem), [])
}

test "a mark runs from the cut to just inside the sewing line" {
  panel = rectangle("p", 900, 500)
  mark = Mark { seam: 0, pair: 1, edge: edge_id(0, 2), distance: 100 * mm }
  shapes = of_piece(Piece(panel, Outline(panel), [0, 0, 15 * mm, 0], [mark]), 1000 * mm)
  expect on_layer(shapes, :mark) == [Figure.stroke(at_mm(1800, 515), at_mm(1800, 490))]
  expect on_layer(shapes, :label)[0]
    == Figure.words(Words { text: "1-2", center: at_mm(1800, 472), height: 12 * mm })
}

test "a mark beside a mitre stops at the cut, and so stays on the roll" {
  panel = panel_of("p", [(0, 0, 0), (100, 0, 0), (300, 150, 0), (0, 150, 0)])
  mark = Mark { seam: 0, pair: 0, edge: edge_id(0, 1), distance: 10 * mm }
  shapes = of_piece(Piece(panel, Outline(panel), [10 * mm, 40 * mm, 0, 0], [mark]), 0)
  expect on_layer(shapes, :mark) == [Figure.stroke(at_mm(120, 0), at_mm(102, 24))]
}

test "the grain line stays on the cloth of a hollow panel" {
  hollow =
    panel_of("p", [(0, 0, 0), (900, 0, 0), (900, 400, 0), (500, 400, 0), (500, 50, 0), (0, 400, 0)])
  expect on_layer(of_piece(plain_piece(hollow), 0), :grain)
    == [Figure.stroke(at_mm(600, 200), at_mm(800, 200))]
}

test "a sliver with no width left on its grain can still be drawn" {
  var sliver = panel_of("p", [(0, 0, 0), (1, 0, 0), (2, 0, 0)])
  sliver.edges[2].segments[0].y = 1
  sliver.grain = 15
  expect plain_piece(sliver).width == 0
  expect of_piece(plain_piece(sliver), 0).size == 4
}

// Returns the labels of a piece's marks, which come before its name.
fn labels_of(piece: Piece) -> List<Words> {
  labels = on_layer(of_piece(piece, 0), :label).filter_map(figure => {
    if figure is :words(words) { words } else { none }
  })

  expect labels.map(label => label.text) == piece.ticks.map(tick => tick.label) + [piece.name]
  labels[..piece.ticks.size]
}

// Takes each character to be as wide as it's high. A label may touch the cut.
fn is_on_cloth(label: Words, piece: Piece) -> Bool {
  (x, y) = (label.text.size * label.height / 2 - 1, label.height / 2 - 1)
  box = [(-x, -y), (x, -y), (x, y), (-x, y)].map(((right, up)) => label.center.plus(Point {
    x: right,
    y: up,
  }))

  cuts = ring_through(piece.cut)
  encloses(piece.cut, F64(label.center.x), F64(label.center.y))
    and not ring_through(box).any(side => cuts.any(cut => cut.touches(side)))
    and not piece.cut.any(corner => encloses(box, F64(corner.x), F64(corner.y)))
}

fn is_by_its_mark(label: Words, piece: Piece) -> Bool {
  gaps = piece.ticks.map(tick => tick.point.minus(label.center).vector().length())
  own = piece.ticks.find_where(tick => tick.label == label.text) else panic("it has a mark")
  gaps.count(gap => gap <= gaps[own]) == 1
}

const gores_json: [u8] = embed "../test/designs/gores.json"

test "each number on a narrow gore is on the cloth, by its own mark" {
  for entry in plan.make(Sail(source.parse(gores_json))) {
    labels = labels_of(entry.piece)
    expect labels.filter(label => not is_on_cloth(label, entry.piece)) == []
    expect labels.filter(label => not is_by_its_mark(label, entry.piece)) == []
  }
}
