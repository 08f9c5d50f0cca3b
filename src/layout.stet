// A layout has an entry for each panel. This makes the plainest one, and measures any.
import ./flags { Flags }
import ./piece { Piece }
import ./place { Place }
import ./rules { Gap }

// `place` is none if the piece is held back.
pub data Entry { piece: Piece, flags: Flags, place: Place? }

// Lays the pieces that aren't held back in the design's order, each against the roll's lower edge.
pub fn end_to_end(take pieces: List<Piece>, flags: [Flags], gap: Gap) -> List<Entry> {
  claim result.size == (old pieces).size
  claim every panel, entry in result { is_entry_of(entry, (old pieces)[panel], flags[panel]) }
  claim every entry in result {
    if entry.place is some(place) {
      place.start >= 0
        and place.across == 0
        and not place.is_turned
        and place.start + entry.piece.length + gap <= with_gaps(result, gap)
    }
  }

  claim every later, entry in result {
    every other in result[..later] { is_clear_before(other, entry, gap) }
  }

  var entries = List<Entry>(), next_start: Size = 0
  for panel, piece in take pieces {
    invariant entries.size == panel
    invariant every at, entry in entries { is_entry_of(entry, (old pieces)[at], flags[at]) }
    invariant next_start == with_gaps(entries, gap)
    invariant every entry in entries {
      if entry.place is some(place) { place.start + entry.piece.length + gap <= next_start }
    }

    place: Place? = if flags[panel].is_held_back() { none } else { Place { start: next_start } }
    if place is not none { next_start += piece.length + gap }
    entries.push(Entry { piece, flags: flags[panel], place })
  }

  entries
}

spec fn is_entry_of(entry: Entry, piece: Piece, flags: Flags) -> Bool {
  identical(entry.piece, piece)
    and entry.flags == flags
    and (entry.place is none) == flags.is_held_back()
}

spec fn is_clear_before(earlier: Entry, later: Entry, gap: Int) -> Bool {
  earlier_place = earlier.place else return true
  later_place = later.place else return true
  earlier_place.start + earlier.piece.length + gap <= later_place.start
}

// The length of the pieces that are cut, with a gap after each.
pub spec fn with_gaps(entries: [Entry], gap: Int) -> Int {
  entries.sum(entry => if entry.place is none { 0 } else { entry.piece.length + gap })
}

pub fn is_all_cut(entries: [Entry]) -> Bool { entries.all(entry => entry.place is not none) }

// Returns the length of roll that the cut pieces take.
pub fn cloth_length(entries: [Entry]) -> Int {
  claim every entry in entries {
    if entry.place is some(place) { place.start + entry.piece.length <= result }
  }

  claim result == 0 or any entry in entries {
    entry.place is some(place) and place.start + entry.piece.length == result
  }

  entries.filter_map(entry => entry.place.map(place => place.start + entry.piece.length)).max()
    else 0
}

// Returns the length that they would take end to end.
pub fn end_to_end_length(entries: [Entry], gap: Gap) -> Int {
  claim result == max(0, with_gaps(entries, gap) - gap)

  max(0, entries.sum(entry => if entry.place is none { 0 } else { entry.piece.length + gap }) - gap)
}
