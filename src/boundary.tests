import ./lines { ring_through }
import ./measure { encloses }
import ./samples { at_mm, points }

fn ring(pairs: [(Int, Int)]) -> List<Line> { ring_through(points(pairs)) }

fn boundary_of(lines: [Line]) -> Boundary {
  of(lines, List.filled(lines.size, Cloth { layers: 1 }))
}

fn around(lines: [Line]) -> List<Point> { boundary_of(lines).outer }

test "a plain ring is its own boundary, whichever way it runs" {
  expected = points([(0, 0), (4, 0), (4, 4), (0, 4)])
  expect around(ring([(4, 4), (0, 4), (0, 0), (2, 0), (4, 0)])) == expected
  expect around(ring([(0, 4), (4, 4), (4, 0), (0, 0)])) == expected
}

test "lines that cross or overlap are merged" {
  square = ring([(0, 0), (4, 0), (4, 4), (0, 4)])
  expect around(square + ring([(2, 2), (6, 2), (6, 6), (2, 6)]))
    == points([(0, 0), (4, 0), (4, 2), (6, 2), (6, 6), (2, 6), (2, 4), (0, 4)])
  expect around(square + ring([(2, 0), (6, 0), (6, 4), (2, 4)]))
    == points([(0, 0), (6, 0), (6, 4), (0, 4)])
}

test "the walk goes on past its start if there's more to go around" {
  expect around(ring([(0, 0), (4, -4), (4, -2), (0, 0), (4, 2), (4, 4)]))
    == points([(0, 0), (4, -4), (4, -2), (0, 0), (4, 2), (4, 4)])
}

test "the walk ends though several lines leave its start in the same direction" {
  expect around(ring([(2, 2), (2, 1), (2, 3)])) == points([(2, 1), (2, 3)])
}

test "a hole is walked clockwise, and lines that overlap leave none between them" {
  lines = ring([
    (0, 0),
    (6, 0),
    (6, 6),
    (3, 6),
    (3, 4),
    (4, 4),
    (4, 2),
    (2, 2),
    (2, 4),
    (3, 4),
    (3, 6),
    (0, 6),
  ])
  expect boundary_of(lines) == Boundary {
    outer: points([(0, 0), (6, 0), (6, 6), (0, 6)]),
    holes: [points([(2, 2), (2, 4), (4, 4), (4, 2)])],
  }
}

type Cell = Int where 0 <= it <= 4

// So small a grid is full of overlaps, and of points where three lines meet.
test "the boundary of any tangle encloses all that the tangle does" (cells: List<(Cell, Cell)>) {
  tangle = cells.first_items(12).map(((x, y)) => at_mm(x, y))
  if ring_through(tangle).is_empty() { return }
  corners = around(ring_through(tangle))
  for column in 0..16 {
    for row in 0..16 {
      (x, y) = (F64(column) * 250.0 + 31.0, F64(row) * 250.0 + 113.0)
      if encloses(tangle, x, y) { expect encloses(corners, x, y) }
    }
  }
}

// The scraps are triangles that lie on a frame, so that they're all connected.
test "just the space that no cloth covers is a hole, and each is found once" (
  scraps: List<(Cell, Cell, Cell, Cell, Cell)>,
) {
  var rings = [(0, -1, 5, 0), (4, 0, 5, 5), (-1, 4, 4, 5), (-1, -1, 0, 4)][..].map(
    ((left, low, right, high)) => points([(left, low), (right, low), (right, high), (left, high)])
  )
  for at, (foot, x, y, far_x, far_y) in scraps.first_items(6) {
    on_frame = [(foot, 0), (4, foot), (foot, 4), (0, foot)][at % 4]
    corners = points([on_frame, (x, y), (far_x, far_y)])
    rings.push(if lines.double_area(corners) > 0 { corners } else { corners.reversed() })
  }

  holes = boundary_of(rings.flat_map(corners => ring_through(corners))).holes
  for column in 0..16 {
    for row in 0..16 {
      (x, y) = (F64(column) * 250.0 + 31.0, F64(row) * 250.0 + 113.0)
      is_covered = rings.any(corners => encloses(corners, x, y))
      expect holes.count(hole => encloses(hole, x, y)) == if is_covered { 0 } else { 1 }
    }
  }
}
