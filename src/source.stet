// A design written by hand as JSON, with millimetres for lengths and names for references.
import json { Json }
import ./design { Design, Edge, EdgeId, Name, Panel, Seam, SeamKind, Segment }
import ./units { Thousandths }

type Coordinate = Thousandths where -200_000 <= it <= 200_000
type Allowance = Thousandths where 0 <= it <= 1000
type Tolerance = Thousandths where 0 <= it <= 1_000_000
pub type Spacing = Thousandths where 10 <= it <= 1_000_000
type Degrees = Thousandths where -360 <= it <= 360
pub type RollWidth = Thousandths where 0 < it <= 1_000_000
pub type Gap = Thousandths where 1 <= it <= 1000

data Source is Json {
  name: Name,
  roll_width: RollWidth,
  tolerance: Tolerance,
  mark_spacing: Spacing,
  kinds: List<SourceKind> = [],
  panels: List<SourcePanel>,
  seams: List<SourceSeam> = [],
}

data SourceKind { name: Name, first: Allowance, second: Allowance }
data SourcePanel { name: Name, grain: Degrees, edges: Edges }
type Edges = List<SourceEdge> where it.size > 0, "can't be empty"
data SourceEdge { name: Name, hem: Allowance = 0, segments: Segments }
type Segments = List<SourceSegment> where it.size > 0, "can't be empty"
data SourceSegment { x: Coordinate, y: Coordinate, bow: Coordinate = 0 }

// Each side is the name of a panel and the name of one of its edges.
data SourceSeam { kind: Name, first: (Name, Name), second: (Name, Name) }

pub data BadSource { message: Text }

pub fn parse(text: [u8]) -> Design fails BadSource {
  source = json.decode_strict<Source>(text) catch e { fail BadSource { message: "{e}" } }
  kinds = index_names("seam kind", source.kinds.map(kind => kind.name))
  panels = index_names("panel", source.panels.map(panel => panel.name))
  edges = source.panels.map(panel => {
    index_names("edge of \"{panel.name}\"", panel.edges.map(edge => edge.name))
  })

  Design {
    name: source.name,
    roll_width: source.roll_width.units,
    tolerance: source.tolerance.units,
    mark_spacing: source.mark_spacing.units,
    kinds: source.kinds.map(kind => {
      SeamKind { name: kind.name, first: kind.first.units, second: kind.second.units }
    }),
    panels: source.panels.map(panel => {
      Panel { name: panel.name, grain: panel.grain.units, edges: panel.edges.map(to_edge) }
    }),
    seams: source.seams.map(seam => Seam {
      kind: kinds.find(seam.kind),
      first: find_edge(panels, edges, seam.first),
      second: find_edge(panels, edges, seam.second),
    }),
  }
}

fn to_edge(edge: SourceEdge) -> Edge {
  segments = edge.segments.map(segment => {
    Segment { x: segment.x.units, y: segment.y.units, bow: segment.bow.units }
  })

  Edge { name: edge.name, hem: edge.hem.units, segments }
}

// The position of each name in a list. `what` says what they name, for messages.
type NameIndex { what: Text, positions: Map<Text, u32> }

fn index_names(what: Str, names: [Name]) -> NameIndex {
  var positions = Map<Text, u32>()
  for at, name in names {
    if positions.has(name) {
      fail BadSource { message: "more than one {what} is named \"{name}\"" }
    }

    positions[name] = u32(at)
  }

  NameIndex { what, positions }
}

fn NameIndex.find(self, name: Str) -> u32 {
  @positions.get(name) else fail BadSource { message: "no {@what} is named \"{name}\"" }
}

fn find_edge(panels: NameIndex, edges: [NameIndex], names: (Name, Name)) -> EdgeId {
  panel = panels.find(names.0)
  EdgeId { panel, edge: edges[panel].find(names.1) }
}
