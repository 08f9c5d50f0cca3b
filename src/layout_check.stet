// Decides exactly whether a layout keeps the rules. It shares nothing with the search.
import ./gap_check { Laid }
import ./layout { Entry, end_to_end_length, with_gaps }
import ./rules { Gap, Rules }

pub fn is_allowed(entries: [Entry], roll_width: Int, rules: Rules) -> Bool {
  claim if result { keeps_the_rules(entries, roll_width, rules) }

  longest = end_to_end_length(entries, rules.gap)
  for at, entry in entries {
    place = entry.place else continue
    if not (0 <= place.start <= longest - entry.piece.length)
        or not (0 <= place.across <= roll_width - entry.piece.width)
        or (place.is_turned and rules.is_one_way)
        or not entries[..at].all(other => are_gap_apart(other, entry, rules.gap)) {
      return false
    }
  }

  true
}

pub spec fn keeps_the_rules(entries: [Entry], roll_width: Int, rules: Rules) -> Bool {
  have_gaps(entries, rules.gap) and every entry in entries {
    if entry.place is some(place) {
      0 <= place.start <= with_gaps(entries, rules.gap) - rules.gap - entry.piece.length
        and 0 <= place.across <= roll_width - entry.piece.width
        and not (place.is_turned and rules.is_one_way)
    }
  }
}

fn are_gap_apart(one: Entry, other: Entry, gap: Gap) -> Bool {
  place = one.place else return true
  other_place = other.place else return true
  gap_check.keeps_gap(
    Laid { piece: one.piece, place },
    Laid { piece: other.piece, place: other_place },
    gap,
  )
}

pub spec fn have_gaps(entries: [Entry], gap: Gap) -> Bool {
  every later, entry in entries {
    every other in entries[..later] {
      if other.place is some(first) and entry.place is some(second) {
        gap_check.is_gap_between(
          Laid { piece: other.piece, place: first },
          Laid { piece: entry.piece, place: second },
          gap,
        )
      }
    }
  }
}
