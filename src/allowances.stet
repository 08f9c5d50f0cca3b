// Decides how much cloth each edge gets, and refuses links that would give an edge two allowances.
import ./design { Allowance, Design, EdgeId, Seam }

pub data BadLink { seam: Int, fault: Fault }
pub type Fault = no_such_kind | no_such_edge(EdgeId) | sewn_twice(EdgeId) | hemmed_too(EdgeId)

// Returns the allowance of each edge of each panel.
pub fn of_edges(design: Design) -> List<List<Allowance>> fails BadLink {
  claim succeeds == are_sound(design, design.seams)
  claim if succeeds { are_assigned(design, result) }

  sewn = of_sewn_edges(design)
  List.filled_by(design.panels.size, panel => {
    edges = design.panels[panel].edges
    List.filled_by(edges.size, edge => {
      sewn.get(EdgeId { panel: u32(panel), edge: u32(edge) }) else edges[edge].hem
    })
  })
}

fn of_sewn_edges(design: Design) -> Map<EdgeId, Allowance> fails BadLink {
  claim succeeds == are_sound(design, design.seams)
  claim if succeeds { covers(result, design, design.seams) }

  var sewn = Map<EdgeId, Allowance>()
  for at, seam in design.seams {
    invariant are_sound(design, design.seams[..at]) and covers(sewn, design, design.seams[..at])

    kind = design.kinds.get(seam.kind) else fail BadLink { seam: at, fault: :no_such_kind }
    if fault_of(design, sewn, seam.first) is some(fault) { fail BadLink { seam: at, fault } }
    sewn[seam.first] = kind.first
    if fault_of(design, sewn, seam.second) is some(fault) { fail BadLink { seam: at, fault } }
    sewn[seam.second] = kind.second
  }

  sewn
}

// Returns why this edge can't go into another seam, if it can't.
fn fault_of(design: Design, sewn: Map<EdgeId, Allowance>, id: EdgeId) -> Fault? {
  panel = design.panels.get(id.panel) else return :no_such_edge(id)
  edge = panel.edges.get(id.edge) else return :no_such_edge(id)
  if sewn.has(id) { :sewn_twice(id) } else if edge.hem > 0 { :hemmed_too(id) } else { none }
}

// The table has a row for each panel, and in it the one allowance of each edge.
pub spec fn are_assigned(design: Design, rows: [List<Allowance>]) -> Bool {
  are_sound(design, design.seams)
    and rows.size == design.panels.size
    and (every panel, row in rows { row.size == design.panels[panel].edges.size })
    // A sewn edge gets what its side of its kind of seam needs, and no more.
    and (every seam in design.seams {
      rows[seam.first.panel][seam.first.edge] == design.kinds[seam.kind].first
        and rows[seam.second.panel][seam.second.edge] == design.kinds[seam.kind].second
    })
    // Any other edge gets just its hem.
    and every id: EdgeId {
      if has_edge(design, id) and not is_sewn(design.seams, id) {
        rows[id.panel][id.edge] == design.panels[id.panel].edges[id.edge].hem
      }
    }
}

// Every link names things that exist, and no edge has two reasons to get an allowance.
spec fn are_sound(design: Design, seams: [Seam]) -> Bool {
  every at in 0..seams.size {
    seams[at].kind < design.kinds.size
      and is_bare(design, seams[at].first)
      and is_bare(design, seams[at].second)
      and seams[at].first != seams[at].second
      and every before in 0..at {
        not joins(seams[before], seams[at].first) and not joins(seams[before], seams[at].second)
      }
  }
}

// The map has an entry for each side of these seams, and no others.
spec fn covers(sewn: Map<EdgeId, Allowance>, design: Design, seams: [Seam]) -> Bool {
  (every id, _ in sewn { is_sewn(seams, id) }) and every seam in seams {
    seam.kind < design.kinds.size
      and sewn.get(seam.first) == design.kinds[seam.kind].first
      and sewn.get(seam.second) == design.kinds[seam.kind].second
  }
}

spec fn has_edge(design: Design, id: EdgeId) -> Bool {
  id.panel < design.panels.size and id.edge < design.panels[id.panel].edges.size
}

spec fn is_bare(design: Design, id: EdgeId) -> Bool {
  has_edge(design, id) and design.panels[id.panel].edges[id.edge].hem == 0
}

spec fn joins(seam: Seam, id: EdgeId) -> Bool { seam.first == id or seam.second == id }

spec fn is_sewn(seams: [Seam], id: EdgeId) -> Bool {
  any seam in seams { joins(seam, id) }
}
