import ./measure

type Cell = Int where 0 <= it <= 4

fn line(x0: Int, y0: Int, x1: Int, y1: Int) -> Line {
  Line { from: Point { x: x0, y: y0 }, to: Point { x: x1, y: y1 } }
}

test "lines touch when they cross, meet or overlap" {
  base = line(0, 0, 4, 4)
  expect base.touches(each(line(0, 4, 4, 0), line(2, 2, 3, 0), line(4, 4, 6, 6), line(1, 1, 2, 2)))
  expect not base.touches(each(line(1, 0, 4, 3), line(5, 5, 6, 6), line(2, 1, 3, 0)))
}

test "the index finds what a plain search does" (cells: List<(Cell, Cell)>) {
  // The copies make the tree several levels deep.
  points = List.filled_by(20, row => cells.map(((x, y)) => Point { x: x + row, y })).join([])
  ring = ring_through(points)
  index = LineIndex(ring)
  for wanted in ring.last_items(5) {
    expect index.touching(wanted)
      == List.filled_by(ring.size, at => at).filter(at => { ring[at].touches(wanted) })
  }
}

// The ring's corners are on even points, so a ray from the probe often goes right through one.
test "the index agrees with a plain count on what a ring encloses" (
  cells: List<(Cell, Cell)>,
  x: Cell,
  y: Cell,
) {
  corners = cells.map(((column, row)) => Point { x: 2 * column, y: 2 * row })
  (ring, probe) = (ring_through(corners), Point { x: 2 * x, y: 2 * y + 1 })
  if ring.is_empty() or ring.any(side => side.side_of(probe) == 0) { return }
  expect LineIndex(ring).encloses(probe) == measure.encloses(corners, F64(probe.x), F64(probe.y))
}
