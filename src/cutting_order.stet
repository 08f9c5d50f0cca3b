// The order in which the knife comes to the panels.
import ./layout { Entry }
import ./place { Place }

pub data Placed { panel: Int, place: Place }

// Returns the panels that are cut, in the order in which they start along the roll, and in the
// design's order on a tie.
pub fn of(entries: [Entry]) -> List<Placed> {
  claim every placed in result {
    0 <= placed.panel < entries.size and entries[placed.panel].place == placed.place
  }

  claim every panel, entry in entries {
    result.count(placed => placed.panel == panel) == if entry.place is none { 0 } else { 1 }
  }

  claim every later, placed in result {
    every other in result[..later] {
      (other.place.start, other.panel) <= (placed.place.start, placed.panel)
    }
  }

  var order = List<Placed>()
  for panel, entry in entries {
    if entry.place is some(place) { order.push(Placed { panel, place }) }
  }

  order.sorted_by(placed => (placed.place.start, placed.panel))
}
