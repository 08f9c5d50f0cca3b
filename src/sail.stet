// A design whose outlines and links make sense, so that it can be measured and cut.
import ./allowances { BadLink }
import ./design { Allowance, Design, EdgeId, Panel, Seam }
import ./outline { BadOutline, Outline }

pub type Sail {
  pub readonly design: Design,
  pub readonly outlines: List<Outline>,
  pub readonly allowances: List<List<Allowance>>,
}
  // Each edge has exactly one allowance: its side of its seam's kind, or else its hem.
  claim allowances.are_assigned(@design, @allowances)
  // Each outline is its own panel's sewing line.
  claim @outlines.size == @design.panels.size
  claim every at, panel in @design.panels {
    Outline(panel) returns outline and identical(outline, @outlines[at])
  }

pub data Invalid { message: Text }

pub fn Sail.new(take design: Design) -> Sail fails Invalid {
  claim if succeeds { result.design == old design }

  if design.panels.is_empty() { fail Invalid { message: "it has no panels" } }

  // Once a panel is cut, its name is all that tells it from the others.
  var names = Set<Text>()
  for panel in design.panels {
    if names.has(panel.name) {
      fail Invalid { message: "more than one panel is named \"{panel.name}\"" }
    }

    names.add(panel.name)
  }

  outlines = design.panels.map(panel => {
    Outline(panel) catch bad { fail Invalid { message: describe_outline(panel, bad) } }
  })

  edge_allowances = allowances.of_edges(design) catch bad {
    fail Invalid { message: describe_link(design, bad) }
  }

  Sail { design, outlines, allowances: edge_allowances }
}

pub fn Sail.is_curved(self, id: EdgeId) -> Bool {
  @design.panels[id.panel].edges[id.edge].is_curved()
}

pub fn Sail.length(self, id: EdgeId) -> Size { @outlines[id.panel].length(id.edge) }

// Returns how much longer one side of a seam is than the other.
pub fn Sail.difference(self, seam: Seam) -> Size {
  (@length(seam.first) - @length(seam.second)).abs()
}

pub fn Sail.is_mismatched(self, seam: Seam) -> Bool {
  claim result
    == (@length(seam.first) > @length(seam.second) + @design.tolerance
      or @length(seam.second) > @length(seam.first) + @design.tolerance)

  @difference(seam) > @design.tolerance
}

pub fn edge_name(design: Design, id: EdgeId) -> Text {
  panel = design.panels[id.panel]
  "{panel.name}/{panel.edges[id.edge].name}"
}

fn describe_outline(panel: Panel, bad: BadOutline) -> Text {
  match bad {
    :bad_segment(edge, segment, flaw) => {
      "segment {segment + 1} of {panel.name}/{panel.edges[edge].name} {flaw.message}"
    }
    :crossing(edge, other) => {
      second = if other == edge { "itself" } else { "{panel.name}/{panel.edges[other].name}" }
      "{panel.name}/{panel.edges[edge].name} crosses or touches {second}"
    }
  }
}

fn describe_link(design: Design, bad: BadLink) -> Text {
  twice = "so it would get two allowances"
  problem = match bad.fault {
    :no_such_kind => "its kind doesn't exist"
    :no_such_edge(id) => "there's no edge at position {id.edge} of panel position {id.panel}"
    :sewn_twice(id) => "{edge_name(design, id)} is already in a seam, {twice}"
    :hemmed_too(id) => "{edge_name(design, id)} also has a hem, {twice}"
  }

  "seam {bad.seam + 1}: {problem}"
}
