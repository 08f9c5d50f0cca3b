// Decides which panels are cut, and where on the roll. Each step has its own module, and the claims
// here say what they add up to.
import ./design { Spacing }
import ./flags
import ./layout { Entry, cloth_length, with_gaps }
import ./layout_check { have_gaps }
import ./nesting { is_as_short }
import ./pieces { is_piece_of }
import ./rules { Gap, Rules }
import ./sail { Sail }

// Returns an entry for each panel.
pub fn make(sail: Sail, rules: Rules = Rules {}) -> List<Entry> {
  claim result.size == sail.design.panels.size

  // Each panel is cut from its own outline, allowances and marks, on its own grain. The roll's
  // width has no say in that.
  claim every panel, entry in result { is_piece_of(entry.piece, sail, rules.curve_spacing, panel) }

  // A panel is flagged exactly when it should be, and is cut exactly when it isn't flagged.
  claim every panel, entry in result { is_rightly_flagged(entry, sail, panel) }

  // The knife never leaves the roll, and with `is_one_way`, no piece is turned.
  claim every entry in result {
    if entry.place is some(place) {
      not (place.is_turned and rules.is_one_way) and every corner in entry.piece.cut {
        laid = place.of(entry.piece, corner)
        0 <= laid.x and 0 <= laid.y <= sail.design.roll_width
      }
    }
  }

  // No two cuts are closer than the gap, and no piece is cut out of another.
  claim have_gaps(result, rules.gap)

  // Nesting never takes more cloth than going end to end.
  claim every entry in result {
    if entry.place is some(place) {
      place.start + entry.piece.length <= with_gaps(result, rules.gap) - rules.gap
    }
  }

  // It's no longer than the layout in which nothing may turn, and with `is_one_way` it's as long.
  claim {
    plain = unnested(sail, rules.curve_spacing, rules.gap)
    if rules.is_nested {
      one_way =
        nesting.search_and_check(plain, sail.design.roll_width, Rules { ..rules, is_one_way: true })
      is_as_short(result, one_way, rules)
    } else {
      identical(result, plain)
    }
  }

  entries = unnested(sail, rules.curve_spacing, rules.gap)
  spec made = pieces.of_sail(sail, rules.curve_spacing)
  prove every panel, entry in entries {
    is_piece_of(entry.piece, sail, rules.curve_spacing, panel)
  } by {
    prove identical(entry.piece, made[panel])
    prove is_piece_of(made[panel], sail, rules.curve_spacing, panel)
  }

  prove have_gaps(entries, rules.gap)
  if not rules.is_nested { return entries }

  nested = nesting.shorter_of_two_searches(entries, sail.design.roll_width, rules)
  prove every panel, entry in nested {
    is_piece_of(entry.piece, sail, rules.curve_spacing, panel)
  } by {
    prove identical(entry.piece, entries[panel].piece)
  }

  nested
}

// Makes the pieces, flags them, and lays those that aren't held back end to end.
fn unnested(sail: Sail, curve_spacing: Spacing?, gap: Gap) -> List<Entry> {
  made = pieces.of_sail(sail, curve_spacing)
  found = flags.of_pieces(sail, made)
  layout.end_to_end(made, found, gap)
}

spec fn is_rightly_flagged(entry: Entry, sail: Sail, panel: Int) -> Bool {
  flags.are_right(entry.flags, entry.piece, sail, panel)
    and (entry.place is none) == (entry.flags.is_too_wide or entry.flags.has_mismatched_seam)
}

// Letting panels turn end for end never takes more cloth.
pub proof fn turning_costs_no_cloth(sail: Sail, rules: Rules) {
  claim if make(sail, rules) returns free
      and make(sail, Rules { ..rules, is_one_way: true }) returns one_way {
    cloth_length(free) <= cloth_length(one_way)
  }
}
