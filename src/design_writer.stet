// Writes the binary design file, which FORMAT.md lays out.
import crc
import ./design { Design, EdgeId, Name, Panel }
import ./design_reader { magic, version }

pub fn encode(design: Design) -> List<u8> {
  var out = copy magic.bytes
  out.push(version)
  put_name(edit out, design.name)
  put_numbers(edit out, [design.roll_width, design.tolerance, design.mark_spacing])

  out.put_le32(u32(design.kinds.size))
  for kind in design.kinds {
    put_name(edit out, kind.name)
    put_numbers(edit out, [kind.first, kind.second])
  }

  out.put_le32(u32(design.panels.size))
  for panel in design.panels { put_panel(edit out, panel) }

  out.put_le32(u32(design.seams.size))
  for seam in design.seams {
    out.put_le32(seam.kind)
    put_edge_id(edit out, seam.first)
    put_edge_id(edit out, seam.second)
  }

  checksum = crc.crc32(0, out)
  out.put_le32(checksum)
  out
}

fn put_panel(edit out: List<u8>, panel: Panel) {
  put_name(edit out, panel.name)
  put_numbers(edit out, [panel.grain])
  out.put_le32(u32(panel.edges.size))
  for edge in panel.edges {
    put_name(edit out, edge.name)
    put_numbers(edit out, [edge.hem])
    out.put_le32(u32(edge.segments.size))
    for segment in edge.segments { put_numbers(edit out, [segment.x, segment.y, segment.bow]) }
  }
}

fn put_edge_id(edit out: List<u8>, id: EdgeId) {
  out.put_le32(id.panel)
  out.put_le32(id.edge)
}

fn put_name(edit out: List<u8>, name: Name) {
  out.push(u8(name.size))
  out.extend(name)
}

// Writes each in two's complement.
fn put_numbers(edit out: List<u8>, numbers: [Int]) {
  for number in numbers { out.put_le32(u32.wrap(i32(number))) }
}
