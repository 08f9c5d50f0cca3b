import ./samples { design_of, panel_of, rectangle, seam_of }

fn refusal(panels: [Panel], seams: [Seam]) -> Text {
  _ = Sail(design_of(panels, seams)) catch e { return e.message }
  "accepted"
}

test "a seam may differ by the tolerance, and no more" {
  (extra, is_mismatched) =
    each((0, false), (2000, false), (-2000, false), (2001, true), (-2001, true))
  var second = rectangle("b", 900, 500)
  second.edges[1].segments[0].x += extra
  seam = seam_of((0, 2), (1, 0))
  sail = Sail(design_of([rectangle("a", 900, 500), second], [seam]))
  expect sail.difference(seam) == extra.abs()
  expect sail.is_mismatched(seam) == is_mismatched
}

test "edges with the same chord don't match if one is curved" {
  curved = panel_of("b", [(0, 0, -50), (900, 0, 0), (0, 500, 0)])
  seam = seam_of((0, 2), (1, 0))
  expect Sail(design_of([rectangle("a", 900, 500), curved], [seam])).difference(seam) == 7389
}

test "a refusal names what's wrong" {
  a = rectangle("a", 900, 500)
  expect refusal([], []) == "it has no panels"
  expect refusal([a, a], []) == `more than one panel is named "a"`
  expect refusal([panel_of("p", [(0, 0, 0)])], []) == "segment 1 of p/e0 ends where it starts"
  expect refusal([panel_of("p", [(0, 0, 0), (9, 0, 0)])], []) == "p/e0 crosses or touches p/e1"
  expect refusal([a], [seam_of((0, 0), (3, 1))])
    == "seam 1: there's no edge at position 1 of panel position 3"
  expect refusal([a], [seam_of((0, 0), (0, 2)), seam_of((0, 1), (0, 2))])
    == "seam 2: a/e2 is already in a seam, so it would get two allowances"
}
