// What the command tells its user about a design.
import unicode
import ./design { Seam }
import ./marks
import ./sail { Sail, edge_name }
import ./source { Thousandths }

// Returns micrometres as millimetres, exactly.
pub fn millimetres(length: Int) -> Text { Thousandths.units(length).text() }

fn short(length: Int) -> Text { "{millimetres(length).without_trailing_zeros()} mm" }

pub fn describe(sail: Sail) -> Text {
  design = sail.design
  var text = "{design.name}: roll {short(design.roll_width)} wide, "
  text.add("seams to match within {short(design.tolerance)}\n\n")
  if not design.seams.is_empty() { text.add("{seam_table(sail)}\n") }
  mismatched = design.seams.count(seam => sail.is_mismatched(seam))
  text.add("{mismatched.with_noun("seam", "seams")} mismatched.\n")
  text
}

fn seam_table(sail: Sail) -> Text {
  var rows: List<List<Text>> = [
    ["Seam", "Kind", "First", "Length", "Second", "Length", "Difference", "Marks", "Result"],
  ]
  for at, seam in sail.design.seams { rows.push(seam_row(sail, at + 1, seam)) }
  unicode.format_table(rows, [:right, :left, :left, :right, :left, :right, :right, :right])
}

fn seam_row(sail: Sail, number: Int, seam: Seam) -> List<Text> {
  [
    "{number}",
    sail.design.kinds[seam.kind].name,
    edge_name(sail.design, seam.first),
    millimetres(sail.length(seam.first)),
    edge_name(sail.design, seam.second),
    millimetres(sail.length(seam.second)),
    millimetres(sail.difference(seam)),
    "{marks.of_seam(sail, seam).size}",
    if sail.is_mismatched(seam) { "MISMATCHED" } else { "ok" },
  ]
}
