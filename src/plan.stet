// Decides which panels are cut, and where on the roll. They go end to end, or are nested.
import parallel
import ./design { Seam, Spacing }
import ./gap_check { Laid }
import ./marks
import ./piece { Piece }
import ./place { Place }
import ./rules { Gap, Rules }
import ./sail { Sail }
import ./search

// `place` is none if the piece is held back.
pub data Entry { piece: Piece, is_too_wide: Bool, has_mismatched_seam: Bool, place: Place? }

// Returns an entry for each panel.
pub fn make(sail: Sail, rules: Rules = Rules {}) -> List<Entry> {
  claim result.size == sail.design.panels.size

  // Each panel is cut from its own outline, allowances and marks, on its own grain. The roll's
  // width has no say in that.
  claim every panel, entry in result { is_piece_of(entry.piece, sail, rules.curve_spacing, panel) }

  // A panel is flagged exactly when it should be, and is cut exactly when it isn't flagged.
  claim every panel, entry in result { is_rightly_flagged(entry, sail, panel) }

  // The knife never leaves the roll, and with `is_one_way`, no piece is turned.
  claim every entry in result {
    if entry.place is some(place) {
      not (place.is_turned and rules.is_one_way) and every corner in entry.piece.cut {
        laid = place.of(entry.piece, corner)
        0 <= laid.x and 0 <= laid.y <= sail.design.roll_width
      }
    }
  }

  // No two cuts are closer than the gap, and no piece is cut out of another.
  claim have_gaps(result, rules.gap)

  // Nesting never takes more cloth than going end to end.
  claim every entry in result {
    if entry.place is some(place) {
      place.start + entry.piece.length <= with_gaps(result, rules.gap) - rules.gap
    }
  }

  // It's no longer than the layout in which nothing may turn, and with `is_one_way` it's as long.
  claim {
    plain = end_to_end(sail, pieces_of(sail, rules.curve_spacing), rules.gap)
    if rules.is_nested {
      one_way = checked_nesting(plain, sail.design.roll_width, Rules { ..rules, is_one_way: true })
      is_as_short(result, one_way, rules)
    } else {
      identical(result, plain)
    }
  }

  entries = end_to_end(sail, pieces_of(sail, rules.curve_spacing), rules.gap)
  prove every panel, entry in entries {
    is_piece_of(entry.piece, sail, rules.curve_spacing, panel)
  } by {
    prove identical(entry.piece, pieces_of(sail, rules.curve_spacing)[panel])
    prove is_piece_of(pieces_of(sail, rules.curve_spacing)[panel], sail, rules.curve_spacing, panel)
  }

  prove have_gaps(entries, rules.gap)
  if not rules.is_nested { return entries }

  layout = shortest_nesting(entries, sail.design.roll_width, rules)
  prove every panel, entry in layout {
    is_piece_of(entry.piece, sail, rules.curve_spacing, panel)
  } by {
    prove identical(entry.piece, entries[panel].piece)
  }

  layout
}

// With more to choose from, the search may miss a layout that it finds when nothing may turn. So
// that one is always looked for too, at the same time.
fn shortest_nesting(entries: [Entry], roll_width: Int, rules: Rules) -> List<Entry> {
  claim is_nesting_of(result, entries, roll_width, rules)
  claim is_as_short(
    result,
    checked_nesting(entries, roll_width, Rules { ..rules, is_one_way: true }),
    rules,
  )

  if rules.is_one_way { return checked_nesting(entries, roll_width, rules) }

  (free, one_way) = parallel.both_complete(
    () => checked_nesting(entries, roll_width, rules),
    () => checked_nesting(entries, roll_width, Rules { ..rules, is_one_way: true }),
  )
  if cloth_length(one_way) < cloth_length(free) { one_way } else { free }
}

// The search works in floats, on simpler outlines, so an exact check has the last word.
fn checked_nesting(entries: [Entry], roll_width: Int, rules: Rules) -> List<Entry> {
  claim is_nesting_of(result, entries, roll_width, rules)

  proposal = nested(entries, roll_width, rules, search.usual_effort)
  if is_allowed(proposal, roll_width, rules) { proposal } else { entries }
}

// Either nothing has moved, or the same pieces are in places that keep the rules.
spec fn is_nesting_of(layout: [Entry], entries: [Entry], roll_width: Int, rules: Rules) -> Bool {
  layout.size == entries.size
    and (every at, entry in layout { is_only_moved(entry, entries[at]) })
    and (identical(layout, entries) or keeps_the_rules(layout, roll_width, rules))
}

spec fn is_as_short(layout: [Entry], one_way: [Entry], rules: Rules) -> Bool {
  identical(layout, one_way)
    or (not rules.is_one_way and cloth_length(layout) <= cloth_length(one_way))
}

// Letting panels turn end for end never takes more cloth.
pub proof fn turning_costs_no_cloth(sail: Sail, rules: Rules) {
  claim if make(sail, rules) returns free
      and make(sail, Rules { ..rules, is_one_way: true }) returns one_way {
    cloth_length(free) <= cloth_length(one_way)
  }
}

// Lays the pieces in the design's order, each against the roll's lower edge.
fn end_to_end(sail: Sail, take pieces: List<Piece>, gap: Gap) -> List<Entry> {
  claim result.size == (old pieces).size
  claim every panel, entry in result { identical(entry.piece, (old pieces)[panel]) }
  claim every panel, entry in result { is_rightly_flagged(entry, sail, panel) }
  claim every entry in result {
    if entry.place is some(place) {
      place.start >= 0
        and place.across == 0
        and not place.is_turned
        and place.start + entry.piece.length + gap <= with_gaps(result, gap)
    }
  }

  claim every later, entry in result {
    every other in result[..later] { is_clear_before(other, entry, gap) }
  }

  is_mismatched = panels_with_mismatched_seams(sail)
  var entries = List<Entry>(), next_start: Size = 0
  for panel, piece in take pieces {
    invariant entries.size == panel
    invariant every at, entry in entries { identical(entry.piece, (old pieces)[at]) }
    invariant every at, entry in entries { is_rightly_flagged(entry, sail, at) }
    invariant next_start == with_gaps(entries, gap)
    invariant every entry in entries {
      if entry.place is some(place) { place.start + entry.piece.length + gap <= next_start }
    }

    is_too_wide = piece.width > sail.design.roll_width
    has_mismatched_seam = is_mismatched[panel]
    place: Place? = if is_too_wide or has_mismatched_seam {
      none
    } else {
      Place { start: next_start }
    }

    if place is not none { next_start += piece.length + gap }
    entries.push(Entry { piece, is_too_wide, has_mismatched_seam, place })
  }

  entries
}

// Returns the same entries, with the places that the search proposes for those that are cut.
fn nested(entries: [Entry], roll_width: Int, rules: Rules, effort: Int) -> List<Entry> {
  claim result.size == entries.size
  claim every at, entry in result { is_only_moved(entry, entries[at]) }

  order = cutting_order(entries)
  places =
    search.arrange(order.map(placed => entries[placed.panel].piece), roll_width, rules, effort)
  var moved = copy entries
  for step, placed in order { moved[placed.panel].place = places[step] }

  moved
}

spec fn is_only_moved(entry: Entry, before: Entry) -> Bool {
  identical(entry.piece, before.piece)
    and entry.is_too_wide == before.is_too_wide
    and entry.has_mismatched_seam == before.has_mismatched_seam
    and (entry.place is none) == (before.place is none)
}

fn is_allowed(entries: [Entry], roll_width: Int, rules: Rules) -> Bool {
  claim if result { keeps_the_rules(entries, roll_width, rules) }

  longest = end_to_end_length(entries, rules.gap)
  for at, entry in entries {
    place = entry.place else continue
    if not (0 <= place.start <= longest - entry.piece.length)
        or not (0 <= place.across <= roll_width - entry.piece.width)
        or (place.is_turned and rules.is_one_way)
        or not entries[..at].all(other => are_gap_apart(other, entry, rules.gap)) {
      return false
    }
  }

  true
}

spec fn keeps_the_rules(entries: [Entry], roll_width: Int, rules: Rules) -> Bool {
  have_gaps(entries, rules.gap) and every entry in entries {
    if entry.place is some(place) {
      0 <= place.start <= with_gaps(entries, rules.gap) - rules.gap - entry.piece.length
        and 0 <= place.across <= roll_width - entry.piece.width
        and not (place.is_turned and rules.is_one_way)
    }
  }
}

fn are_gap_apart(one: Entry, other: Entry, gap: Gap) -> Bool {
  place = one.place else return true
  other_place = other.place else return true
  gap_check.keeps_gap(
    Laid { piece: one.piece, place },
    Laid { piece: other.piece, place: other_place },
    gap,
  )
}

spec fn have_gaps(entries: [Entry], gap: Gap) -> Bool {
  every later, entry in entries {
    every other in entries[..later] {
      if other.place is some(first) and entry.place is some(second) {
        gap_check.is_gap_between(
          Laid { piece: other.piece, place: first },
          Laid { piece: entry.piece, place: second },
          gap,
        )
      }
    }
  }
}

spec fn is_piece_of(made: Piece, sail: Sail, curve_spacing: Spacing?, panel: Int) -> Bool {
  opaque

  0 <= panel < sail.design.panels.size
    and piece.is_made_from(
      made,
      sail.design.panels[panel],
      sail.outlines[panel],
      sail.allowances[panel],
      marks.of_panels(sail, curve_spacing)[panel],
    )
}

spec fn is_rightly_flagged(entry: Entry, sail: Sail, panel: Int) -> Bool {
  entry.is_too_wide == (entry.piece.width > sail.design.roll_width)
    and entry.has_mismatched_seam == is_in_mismatch(sail, sail.design.seams, panel)
    and (entry.place is none) == (entry.is_too_wide or entry.has_mismatched_seam)
}

// The length of the pieces that are cut, with a gap after each.
spec fn with_gaps(entries: [Entry], gap: Int) -> Int {
  entries.sum(entry => if entry.place is none { 0 } else { entry.piece.length + gap })
}

spec fn is_in_mismatch(sail: Sail, seams: [Seam], panel: Int) -> Bool {
  any seam in seams {
    (seam.first.panel == panel or seam.second.panel == panel) and sail.is_mismatched(seam)
  }
}

spec fn is_clear_before(earlier: Entry, later: Entry, gap: Int) -> Bool {
  earlier_place = earlier.place else return true
  later_place = later.place else return true
  earlier_place.start + earlier.piece.length + gap <= later_place.start
}

fn pieces_of(sail: Sail, curve_spacing: Spacing?) -> List<Piece> {
  claim result.size == sail.design.panels.size
  claim every panel, made in result { is_piece_of(made, sail, curve_spacing, panel) }

  panel_marks = marks.of_panels(sail, curve_spacing)
  List.filled_by(sail.design.panels.size, at => {
    Piece(sail.design.panels[at], sail.outlines[at], sail.allowances[at], panel_marks[at])
  })
}

fn panels_with_mismatched_seams(sail: Sail) -> List<Bool> {
  claim result.size == sail.design.panels.size
  claim every panel, is_found in result {
    is_found == is_in_mismatch(sail, sail.design.seams, panel)
  }

  var found = List.filled(sail.design.panels.size, false)
  for seam in sail.design.seams {
    if sail.is_mismatched(seam) {
      found[seam.first.panel] = true
      found[seam.second.panel] = true
    }
  }

  found
}

pub fn is_all_cut(entries: [Entry]) -> Bool { entries.all(entry => entry.place is not none) }

// Returns the length of roll that the cut pieces take.
pub fn cloth_length(entries: [Entry]) -> Int {
  claim every entry in entries {
    if entry.place is some(place) { place.start + entry.piece.length <= result }
  }

  claim result == 0 or any entry in entries {
    entry.place is some(place) and place.start + entry.piece.length == result
  }

  entries.filter_map(entry => entry.place.map(place => place.start + entry.piece.length)).max()
    else 0
}

// Returns the length that they would take end to end.
pub fn end_to_end_length(entries: [Entry], gap: Gap) -> Int {
  claim result == max(0, with_gaps(entries, gap) - gap)

  max(0, entries.sum(entry => if entry.place is none { 0 } else { entry.piece.length + gap }) - gap)
}

pub data Placed { panel: Int, place: Place }

// Returns the panels that are cut, in the order in which they start along the roll, and in the
// design's order on a tie.
pub fn cutting_order(entries: [Entry]) -> List<Placed> {
  claim every placed in result {
    0 <= placed.panel < entries.size and entries[placed.panel].place == placed.place
  }

  claim every panel, entry in entries {
    result.count(placed => placed.panel == panel) == if entry.place is none { 0 } else { 1 }
  }

  claim every later, placed in result {
    every other in result[..later] {
      (other.place.start, other.panel) <= (placed.place.start, placed.panel)
    }
  }

  var order = List<Placed>()
  for panel, entry in entries {
    if entry.place is some(place) { order.push(Placed { panel, place }) }
  }

  order.sorted_by(placed => (placed.place.start, placed.panel))
}
