import ./samples { design_of, edge_id, mm, rectangle, seam_of }

// Two panels, where the first has a hem on its edge 0.
fn two_panels(seams: [Seam]) -> Design {
  var hemmed = rectangle("a", 900, 500)
  hemmed.edges[0].hem = 30 * mm
  design_of([hemmed, rectangle("b", 900, 500)], seams)
}

test "each edge gets its side of its seam, or else its hem" {
  expect of_edges(two_panels([seam_of((0, 2), (1, 0)), seam_of((1, 3), (1, 1))]))
    == [[30 * mm, 0, 10 * mm, 0], [20 * mm, 20 * mm, 0, 10 * mm]]
}

test "an edge can't get two allowances" {
  seam = seam_of((0, 2), (1, 0))
  expect of_edges(two_panels([seam, seam])) fails BadLink {
    seam: 1,
    fault: :sewn_twice(EdgeId { panel: 0, edge: 2 }),
  }

  expect of_edges(two_panels([seam, seam_of((1, 0), (0, 2))])) fails BadLink {
    seam: 1,
    fault: :sewn_twice(_),
  }

  expect of_edges(two_panels([seam_of((1, 1), (1, 1))])) fails BadLink {
    seam: 0,
    fault: :sewn_twice(_),
  }

  expect of_edges(two_panels([seam_of((1, 2), (0, 0))])) fails BadLink {
    seam: 0,
    fault: :hemmed_too(EdgeId { panel: 0, edge: 0 }),
  }
}

test "a link has to name things that exist" {
  seam = seam_of((0, 2), (1, 0))
  expect of_edges(two_panels([Seam { ..seam, kind: 1 }])) fails BadLink {
    seam: 0,
    fault: :no_such_kind,
  }

  expect of_edges(two_panels([
    Seam { ..seam, second: each(edge_id(2, 0), edge_id(1, 4)) },
  ])) fails BadLink { seam: 0, fault: :no_such_edge(_) }
}
