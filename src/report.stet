// What the command tells its user about a design.
import unicode
import ./design { Seam }
import ./layout { Entry }
import ./marks
import ./rules { Rules }
import ./sail { Sail, edge_name }
import ./units { Thousandths, millimetres }

fn short(length: Int) -> Text { "{millimetres(length).without_trailing_zeros()} mm" }

// Unlike `with_noun`, this puts no commas in the count.
fn counted(count: Int, noun: Str) -> Text { "{count} {noun}{if count == 1 { "" } else { "s" }}" }

pub fn describe(sail: Sail, entries: [Entry], rules: Rules) -> Text {
  design = sail.design
  var text = "{design.name}: roll {short(design.roll_width)} wide, "
  text.add("seams to match within {short(design.tolerance)}\n\n")
  if not design.seams.is_empty() { text.add("{seam_table(sail, rules)}\n") }
  text.add("{panel_table(sail, entries)}\n")

  mismatched = design.seams.count(seam => sail.is_mismatched(seam))
  too_wide = entries.count(entry => entry.flags.is_too_wide)
  text.add("{counted(mismatched, "seam")} mismatched, ")
  text.add("{counted(too_wide, "panel")} too wide.\n")

  ready = entries.count(entry => entry.place is not none)
  text.add("{ready} of {counted(entries.size, "panel")} can be cut, ")
  text.add("from {short(layout.cloth_length(entries))} of cloth.\n")
  if rules.is_nested {
    saving = layout.end_to_end_length(entries, rules.gap) - layout.cloth_length(entries)
    text.add("Nesting saves {short(saving)}, ")
    text.add("and the panels take {percent_used(entries, design.roll_width)}% of the cloth.\n")
  }

  text
}

// This is rounded down.
fn percent_used(entries: [Entry], roll_width: Int) -> i128 {
  cloth = i128(layout.cloth_length(entries)) * i128(roll_width)
  if cloth == 0 { return 0 }

  50 * entries.sum(entry => if entry.place is none { i128(0) } else { entry.piece.double_area() })
    / cloth
}

fn seam_table(sail: Sail, rules: Rules) -> Text {
  var rows: List<List<Text>> = [
    ["Seam", "Kind", "First", "Length", "Second", "Length", "Difference", "Marks", "Result"],
  ]
  for at, seam in sail.design.seams { rows.push(seam_row(sail, rules, at + 1, seam)) }
  unicode.format_table(rows, [:right, :left, :left, :right, :left, :right, :right, :right])
}

fn seam_row(sail: Sail, rules: Rules, number: Int, seam: Seam) -> List<Text> {
  [
    "{number}",
    sail.design.kinds[seam.kind].name,
    edge_name(sail.design, seam.first),
    millimetres(sail.length(seam.first)),
    edge_name(sail.design, seam.second),
    millimetres(sail.length(seam.second)),
    millimetres(sail.difference(seam)),
    "{marks.of_seam(sail, seam, rules.curve_spacing).size}",
    if sail.is_mismatched(seam) { "MISMATCHED" } else { "ok" },
  ]
}

fn panel_table(sail: Sail, entries: [Entry]) -> Text {
  var rows: List<List<Text>> = [["Panel", "Grain", "Length", "Width", "Result"]]
  for at, entry in entries {
    rows.push([
      entry.piece.name,
      Thousandths.units(sail.design.panels[at].grain).text().without_trailing_zeros(),
      millimetres(entry.piece.length),
      millimetres(entry.piece.width),
      if entry.place is none {
        "HELD BACK: {why_held(entry, sail.design.roll_width)}"
      } else {
        "ok"
      },
    ])
  }

  unicode.format_table(rows, [:left, :right, :right, :right])
}

pub fn why_held(entry: Entry, roll_width: Int) -> Text {
  var reasons = List<Text>()
  if entry.flags.is_too_wide {
    reasons.push("too wide by {short(entry.piece.width - roll_width)}")
  }

  if entry.flags.has_mismatched_seam { reasons.push("mismatched seam") }
  reasons.join(", ")
}
