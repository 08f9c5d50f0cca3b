// Makes the piece for each of a sail's panels.
import ./design { Spacing }
import ./marks
import ./piece { Piece }
import ./sail { Sail }

pub fn of_sail(sail: Sail, curve_spacing: Spacing?) -> List<Piece> {
  claim result.size == sail.design.panels.size
  claim every panel, made in result { is_piece_of(made, sail, curve_spacing, panel) }

  panel_marks = marks.of_panels(sail, curve_spacing)
  List.filled_by(sail.design.panels.size, at => {
    Piece(sail.design.panels[at], sail.outlines[at], sail.allowances[at], panel_marks[at])
  })
}

pub spec fn is_piece_of(made: Piece, sail: Sail, curve_spacing: Spacing?, panel: Int) -> Bool {
  opaque

  0 <= panel < sail.design.panels.size
    and piece.is_made_from(
      made,
      sail.design.panels[panel],
      sail.outlines[panel],
      sail.allowances[panel],
      marks.of_panels(sail, curve_spacing)[panel],
    )
}
