import ./lines { ring_through }
import ./samples { at_mm, encloses }

fn points(pairs: [(Int, Int)]) -> List<Point> { pairs.map(((x, y)) => at_mm(x, y)) }
fn ring(pairs: [(Int, Int)]) -> List<Line> { ring_through(points(pairs)) }

test "a plain ring is its own boundary, whichever way it runs" {
  expected = points([(0, 0), (4, 0), (4, 4), (0, 4)])
  expect around(ring([(4, 4), (0, 4), (0, 0), (2, 0), (4, 0)])) == expected
  expect around(ring([(0, 4), (4, 4), (4, 0), (0, 0)])) == expected
}

test "lines that cross or overlap are merged" {
  square = ring([(0, 0), (4, 0), (4, 4), (0, 4)])
  expect around(square + ring([(2, 2), (6, 2), (6, 6), (2, 6)]))
    == points([(0, 0), (4, 0), (4, 2), (6, 2), (6, 6), (2, 6), (2, 4), (0, 4)])
  expect around(square + ring([(2, 0), (6, 0), (6, 4), (2, 4)]))
    == points([(0, 0), (6, 0), (6, 4), (0, 4)])
}

test "the walk goes on past its start if there's more to go around" {
  expect around(ring([(0, 0), (4, -4), (4, -2), (0, 0), (4, 2), (4, 4)]))
    == points([(0, 0), (4, -4), (4, -2), (0, 0), (4, 2), (4, 4)])
}

test "the walk ends though several lines leave its start in the same direction" {
  expect around(ring([(2, 2), (2, 1), (2, 3)])) == points([(2, 1), (2, 3)])
}

type Cell = Int where 0 <= it <= 4

// So small a grid is full of overlaps, and of points where three lines meet.
test "the boundary of any tangle encloses all that the tangle does" (cells: List<(Cell, Cell)>) {
  tangle = cells.first_items(12).map(((x, y)) => at_mm(x, y))
  if ring_through(tangle).is_empty() { return }
  corners = around(ring_through(tangle))
  for column in 0..16 {
    for row in 0..16 {
      (x, y) = (F64(column) * 250.0 + 31.0, F64(row) * 250.0 + 113.0)
      if encloses(tangle, x, y) { expect encloses(corners, x, y) }
    }
  }
}
