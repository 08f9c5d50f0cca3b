// Decides which panels are cut, and where on the roll. They go end to end in the design's order,
// each against the roll's lower edge.
import ./design { Seam }
import ./marks
import ./piece { Piece }
import ./place { Place }
import ./sail { Sail }
import ./spacing { Gap }

pub const usual_gap = 20_000  // In micrometres.

pub data Rules { gap: Gap = usual_gap }

// `place` is none if the piece is held back.
pub data Entry { piece: Piece, is_too_wide: Bool, has_mismatched_seam: Bool, place: Place? }

// Returns an entry for each panel.
pub fn make(sail: Sail, rules: Rules = Rules {}) -> List<Entry> {
  claim result.size == sail.design.panels.size

  // Each panel is cut from its own outline, allowances and marks, on its own grain. The roll's
  // width has no say in that.
  claim every panel, entry in result { is_piece_of(entry.piece, sail, panel) }

  // A panel is flagged exactly when it should be, and is cut exactly when it isn't flagged.
  claim every panel, entry in result {
    entry.is_too_wide == (entry.piece.width > sail.design.roll_width)
      and entry.has_mismatched_seam == is_in_mismatch(sail, sail.design.seams, panel)
      and (entry.place is none) == (entry.is_too_wide or entry.has_mismatched_seam)
  }

  // The knife never leaves the roll.
  claim every entry in result {
    if entry.place is some(place) {
      every corner in entry.piece.cut {
        0 <= place.of(entry.piece, corner).y <= sail.design.roll_width
      }
    }
  }

  // No two cuts are closer than the gap.
  claim every later, entry in result {
    every other in result[..later] { is_clear_before(other, entry, rules.gap) }
  }

  is_mismatched = panels_with_mismatched_seams(sail)
  var entries = List<Entry>(), next_start: Size = 0
  for panel, piece in take pieces_of(sail) {
    invariant entries.size == panel
    invariant every at, entry in entries { is_piece_of(entry.piece, sail, at) }
    invariant every entry in entries {
      if entry.place is some(place) { place.start + entry.piece.length + rules.gap <= next_start }
    }

    prove is_piece_of(piece, sail, panel)
    is_too_wide = piece.width > sail.design.roll_width
    has_mismatched_seam = is_mismatched[panel]
    place: Place? = if is_too_wide or has_mismatched_seam {
      none
    } else {
      Place { start: next_start }
    }

    if place is not none { next_start += piece.length + rules.gap }
    entries.push(Entry { piece, is_too_wide, has_mismatched_seam, place })
  }

  entries
}

spec fn is_piece_of(made: Piece, sail: Sail, panel: Int) -> Bool {
  opaque

  0 <= panel < sail.design.panels.size
    and piece.is_made_from(
      made,
      sail.design.panels[panel],
      sail.outlines[panel],
      sail.allowances[panel],
      marks.of_panels(sail)[panel],
    )
}

spec fn is_in_mismatch(sail: Sail, seams: [Seam], panel: Int) -> Bool {
  any seam in seams {
    (seam.first.panel == panel or seam.second.panel == panel) and sail.is_mismatched(seam)
  }
}

spec fn is_clear_before(earlier: Entry, later: Entry, gap: Int) -> Bool {
  earlier_place = earlier.place else return true
  later_place = later.place else return true
  every corner in earlier.piece.cut {
    every other in later.piece.cut {
      earlier_place.of(earlier.piece, corner).x + gap <= later_place.of(later.piece, other).x
    }
  }
}

fn pieces_of(sail: Sail) -> List<Piece> {
  claim result.size == sail.design.panels.size
  claim every panel, made in result { is_piece_of(made, sail, panel) }

  panel_marks = marks.of_panels(sail)
  List.filled_by(sail.design.panels.size, at => {
    Piece(sail.design.panels[at], sail.outlines[at], sail.allowances[at], panel_marks[at])
  })
}

fn panels_with_mismatched_seams(sail: Sail) -> List<Bool> {
  claim result.size == sail.design.panels.size
  claim every panel, is_found in result {
    is_found == is_in_mismatch(sail, sail.design.seams, panel)
  }

  var found = List.filled(sail.design.panels.size, false)
  for seam in sail.design.seams {
    if sail.is_mismatched(seam) {
      found[seam.first.panel] = true
      found[seam.second.panel] = true
    }
  }

  found
}

pub fn is_all_cut(entries: [Entry]) -> Bool { entries.all(entry => entry.place is not none) }

// Returns the length of roll that the cut pieces take.
pub fn cloth_length(entries: [Entry]) -> Int {
  entries.filter_map(entry => entry.place.map(place => place.start + entry.piece.length)).max()
    else 0
}

pub data Placed { panel: Int, place: Place }

// Returns the panels that are cut, in the order in which they start along the roll, and in the
// design's order on a tie.
pub fn cutting_order(entries: [Entry]) -> List<Placed> {
  var order = List<Placed>()
  for panel, entry in entries {
    if entry.place is some(place) { order.push(Placed { panel, place }) }
  }

  order.sorted_by(placed => placed.place.start)
}
