// A sail as its designer drew it. Every outline here is a sewing line, with no allowance in it.
// Lengths are whole micrometres, and the y axis points up.

// These ranges are part of the file format. They keep the geometry exact in 64-bit integers.
pub type Coordinate = Int where -200_000_000 <= it <= 200_000_000
pub type Allowance = Int where 0 <= it <= 1_000_000
pub type RollWidth = Int where 1 <= it <= 1_000_000_000
pub type Tolerance = Int where 0 <= it <= 1_000_000_000
pub type Spacing = Int where 10_000 <= it <= 1_000_000_000

// Thousandths of a degree, counterclockwise from the x axis.
pub type Angle = Int where -360_000 <= it <= 360_000

pub type Name = Text where is_name(it), "must be 1 to 255 bytes of printable text"

pub fn is_name(text: Str) -> Bool {
  1 <= text.size <= 255 and text.chars.all(char => is_printable(char))
}

// XML has no way to write U+FFFE or U+FFFF.
fn is_printable(char: Char) -> Bool {
  not char.is_unsafe_to_print() and Int(char) is not 0xFFFE | 0xFFFF
}

pub data Design {
  name: Name,
  roll_width: RollWidth,
  tolerance: Tolerance,   // How much the two sides of a seam may differ in length.
  mark_spacing: Spacing,  // The most that neighboring marks may be apart.
  kinds: List<SeamKind>,
  panels: List<Panel>,
  seams: List<Seam>,
}

// The two sides of a seam may need different amounts of cloth, as in a flat-felled seam.
pub data SeamKind { name: Name, first: Allowance, second: Allowance }

// `grain` is the direction in the panel that has to lie along the length of the roll.
pub data Panel { name: Name, grain: Angle, edges: Edges }
pub type Edges = List<Edge> where it.size > 0, "can't be empty"

// `hem` is the allowance of an edge that's in no seam.
pub data Edge { name: Name, hem: Allowance, segments: Segments }
pub type Segments = List<Segment> where it.size > 0, "can't be empty"

// An edge of straight segments is straight, even if it bends.
pub fn Edge.is_curved(self) -> Bool { @segments.any(segment => segment.bow != 0) }

// A segment starts at (x, y) and ends where the panel's next one starts, so an outline always
// closes. `bow` is how far its middle stands to the left of its chord: 0 for a line, and anything
// else for a circular arc.
pub data Segment { x: Coordinate, y: Coordinate, bow: Coordinate = 0 }

// `kind`, `panel` and `edge` are positions in their lists. A file may hold ones that don't exist.
pub data Seam { kind: u32, first: EdgeId, second: EdgeId }
pub data EdgeId { panel: u32, edge: u32 }
