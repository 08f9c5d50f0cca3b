// Reads the binary design file, which FORMAT.md lays out.

must not panic

import crc
import cursor { Cursor }
import ./design {
  Allowance, Angle, Coordinate, Design, Edge, EdgeId, Edges, Name, Panel, RollWidth, Seam, SeamKind,
  Segment, Segments, Spacing, Tolerance,
}

pub const magic = "SAIL"
pub const version: u8 = 1
const checksum_size = 4

pub type Damage =
  | not_a_design
  | unknown_version(u8)
  | wrong_checksum
  | cut_short
  | trailing_bytes(offset: Size)
  | bad_field(field: Field, offset: Size)

pub table Field | title: Str {
  name_text     | "name"
  roll_width    | "roll width"
  tolerance     | "tolerance"
  spacing       | "mark spacing"
  allowance     | "allowance"
  grain         | "grain angle"
  coordinate    | "coordinate or bow"
  edges         | "number of edges"
  segments      | "number of segments"
}

pub fn Damage.message(self) -> Text {
  match self {
    :not_a_design => "it isn't a sail design file"
    :unknown_version(number) => "it's in version {number} of the format, and only 1 can be read"
    :wrong_checksum => "it's damaged or incomplete, as its checksum doesn't match"
    :cut_short => "it ends before all of its contents"
    :trailing_bytes(offset) => "there's more data after the last seam, at byte {offset}"
    :bad_field(field, offset) => "the {field.title} at byte {offset} isn't valid"
  }
}

pub fn decode(file: [u8]) -> Design fails Damage {
  // Nothing is taken from a file whose checksum is wrong.
  claim if succeeds {
    file.size >= 4 and file.le32(file.size - 4) == crc.crc32(0, file[..file.size - 4])
  }

  if not file.starts_with(magic) { fail :not_a_design }
  found_version = file.get(magic.size) else fail :cut_short
  if found_version != version { fail :unknown_version(found_version) }
  body = file[..file.size - checksum_size]
  if file.le32(body.size) != crc.crc32(0, body) { fail :wrong_checksum }

  var input = cursor.new(body)
  design = read_design(edit input) catch cursor.Error(_) { fail :cut_short }
  if not input.is_at_end() { fail :trailing_bytes(input.position()) }
  design
}

fn read_design(edit input: Cursor) -> Design {
  _ = input.bytes(magic.size + 1)
  Design {
    name: read_name(edit input),
    roll_width: read_number(edit input, :roll_width, n => RollWidth.of(n)),
    tolerance: read_number(edit input, :tolerance, n => Tolerance.of(n)),
    mark_spacing: read_number(edit input, :spacing, n => Spacing.of(n)),
    kinds: read_list(edit input, read_kind),
    panels: read_list(edit input, read_panel),
    seams: read_list(edit input, read_seam),
  }
}

fn read_kind(edit input: Cursor) -> SeamKind {
  SeamKind {
    name: read_name(edit input),
    first: read_allowance(edit input),
    second: read_allowance(edit input),
  }
}

fn read_panel(edit input: Cursor) -> Panel {
  name = read_name(edit input)
  grain = read_number(edit input, :grain, n => Angle.of(n))
  offset = input.position()
  edges = Edges.of(read_list(edit input, read_edge)) else fail Damage.bad_field(:edges, offset)
  Panel { name, grain, edges }
}

fn read_edge(edit input: Cursor) -> Edge {
  name = read_name(edit input)
  hem = read_allowance(edit input)
  offset = input.position()
  segments =
    Segments.of(read_list(edit input, read_segment)) else fail Damage.bad_field(:segments, offset)
  Edge { name, hem, segments }
}

fn read_segment(edit input: Cursor) -> Segment {
  Segment {
    x: read_coordinate(edit input),
    y: read_coordinate(edit input),
    bow: read_coordinate(edit input),
  }
}

fn read_seam(edit input: Cursor) -> Seam {
  Seam { kind: input.le32(), first: read_edge_id(edit input), second: read_edge_id(edit input) }
}

fn read_edge_id(edit input: Cursor) -> EdgeId { EdgeId { panel: input.le32(), edge: input.le32() } }

fn read_allowance(edit input: Cursor) -> Allowance {
  read_number(edit input, :allowance, n => Allowance.of(n))
}

fn read_coordinate(edit input: Cursor) -> Coordinate {
  read_number(edit input, :coordinate, n => Coordinate.of(n))
}

fn read_number<T>(edit input: Cursor, field: Field, in_range: fn(Int) -> T?) -> T {
  offset = input.position()
  in_range(i32.wrap(input.le32())) else fail Damage.bad_field(field, offset)
}

fn read_name(edit input: Cursor) -> Name {
  offset = input.position()
  size = input.u8()
  text = input.bytes(size).utf8() else fail Damage.bad_field(:name_text, offset)
  Name.of(text) else fail Damage.bad_field(:name_text, offset)
}

// The list grows only as items are read, so a false count can't use up memory.
fn read_list<T, E>(edit input: Cursor, read_item: fn(edit Cursor) -> T fails E) -> List<T> {
  var items = List<T>()
  for _ in 0..input.le32() { items.push(read_item(edit input)) }
  items
}
