import ./drawing { Figure, of_piece }
import ./drawn { at_start, on_layer }
import ./samples { at_mm, panel_of, plain_piece }

test "the grain line stays on the cloth of a hollow panel" {
  hollow =
    panel_of("p", [(0, 0, 0), (900, 0, 0), (900, 400, 0), (500, 400, 0), (500, 50, 0), (0, 400, 0)])
  expect on_layer(of_piece(plain_piece(hollow), at_start), :grain)
    == [Figure.stroke(at_mm(600, 200), at_mm(800, 200))]
}

test "a sliver with no width left on its grain can still be drawn" {
  var sliver = panel_of("p", [(0, 0, 0), (1, 0, 0), (2, 0, 0)])
  sliver.edges[2].segments[0].y = 1
  sliver.grain = 15
  expect plain_piece(sliver).width == 0
  expect of_piece(plain_piece(sliver), at_start).size == 4
}
