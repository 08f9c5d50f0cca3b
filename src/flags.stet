// Finds the reasons to hold a piece back.
import ./design { Seam }
import ./piece { Piece }
import ./sail { Sail }

pub data Flags { is_too_wide: Bool, has_mismatched_seam: Bool }

pub fn Flags.is_held_back(self) -> Bool { @is_too_wide or @has_mismatched_seam }

// `pieces` has one for each of the sail's panels.
pub fn of_pieces(sail: Sail, pieces: [Piece]) -> List<Flags> {
  claim result.size == pieces.size
  claim every panel, flags in result { are_right(flags, pieces[panel], sail, panel) }

  is_mismatched = panels_with_mismatched_seams(sail)
  List.filled_by(pieces.size, panel => Flags {
    is_too_wide: pieces[panel].width > sail.design.roll_width,
    has_mismatched_seam: is_mismatched[panel],
  })
}

pub spec fn are_right(flags: Flags, piece: Piece, sail: Sail, panel: Int) -> Bool {
  flags.is_too_wide == (piece.width > sail.design.roll_width)
    and flags.has_mismatched_seam == is_in_mismatch(sail, sail.design.seams, panel)
}

spec fn is_in_mismatch(sail: Sail, seams: [Seam], panel: Int) -> Bool {
  any seam in seams {
    (seam.first.panel == panel or seam.second.panel == panel) and sail.is_mismatched(seam)
  }
}

fn panels_with_mismatched_seams(sail: Sail) -> List<Bool> {
  claim result.size == sail.design.panels.size
  claim every panel, is_found in result {
    is_found == is_in_mismatch(sail, sail.design.seams, panel)
  }

  var found = List.filled(sail.design.panels.size, false)
  for seam in sail.design.seams {
    if sail.is_mismatched(seam) {
      found[seam.first.panel] = true
      found[seam.second.panel] = true
    }
  }

  found
}
