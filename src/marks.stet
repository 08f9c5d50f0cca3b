// Places the alignment marks. They're only ever made in pairs, one for each side of a seam.
import ./design { EdgeId, Seam, Spacing }
import ./sail { Sail }

// Two marks that meet when the seam is sewn, as distances from where each edge was drawn from.
pub data Pair { first: Size, second: Size }

// Divides a seam into equal parts, and marks the middle of each. So no mark falls on a corner, and
// any difference in length is spread evenly.
pub fn pairs(
  first_length: Size,
  second_length: Size,
  spacing: Spacing,
  is_opposite: Bool,
) -> List<Pair> {
  // It takes two marks to show which way round a seam goes.
  claim result.size >= 2
  claim result.size * spacing >= max(first_length, second_length)
  claim every pair in result { pair.first <= first_length and pair.second <= second_length }

  // There are no more marks than that takes, and they're never further apart than the spacing.
  claim result.size == 2 or (result.size - 1) * spacing < max(first_length, second_length)
  claim every at in 1..result.size {
    (result[at].first - result[at - 1].first).abs() <= spacing
      and (result[at].second - result[at - 1].second).abs() <= spacing
  }

  // Someone who sews along the seam comes to the marks in the same order on both sides.
  claim every earlier in 0..result.size {
    every later in earlier..result.size {
      result[earlier].first <= result[later].first
        and if is_opposite {
          result[earlier].second >= result[later].second
        } else {
          result[earlier].second <= result[later].second
        }
    }
  }

  // Paired marks are at the same share of each side, counted from the ends that meet.
  claim every part, pair in result {
    is_mid_part(pair.first, first_length, part, result.size)
      and is_mid_part(
        if is_opposite { second_length - pair.second } else { pair.second },
        second_length,
        part,
        result.size,
      )
  }

  // If the sides are as long as each other, paired marks land exactly together.
  claim if first_length == second_length {
    every pair in result {
      if is_opposite { pair.first + pair.second == first_length } else { pair.first == pair.second }
    }
  }

  count = max(2, max(first_length, second_length).ceil_div(spacing))
  prove every part in 1..count {
    is_next_within(first_length, part, count, spacing)
      and is_next_within(second_length, part, count, spacing)
  } by {
    // Equal parts that are no longer than the spacing have middles that are no further apart.
    middles_are_close(first_length, part, count, spacing)

    // The count is enough for the longer side, so the same holds on both.
    middles_are_close(second_length, part, count, spacing)
  }

  List.filled_by(count, part => {
    along_second = middle_of_part(second_length, part, count)
    Pair {
      first: middle_of_part(first_length, part, count),
      second: if is_opposite { second_length - along_second } else { along_second },
    }
  })
}

// Whether a distance is within a micrometre of the middle of one of `count` equal parts.
spec fn is_mid_part(distance: Int, length: Int, part: Int, count: Int) -> Bool {
  (2 * count * distance - length * (2 * part + 1)).abs() < 2 * count
}

fn middle_of_part(length: Size, part: Int, count: Int) -> Size {
  Int(i128(length) * i128(2 * part + 1) / i128(2 * count))
}

spec fn is_next_within(length: Size, part: Int, count: Int, spacing: Int) -> Bool {
  count > 0
    and 0
      <= length * (2 * part + 1) / (2 * count) - length * (2 * part - 1) / (2 * count)
      <= spacing
}

// Rounding each middle down to a micrometre never puts two further apart than the spacing.
proof fn middles_are_close(length: Size, part: Int, count: Int, spacing: Int) {
  require 1 <= part < count, length <= count * spacing

  claim is_next_within(length, part, count, spacing)
}

// If two neighboring panels are drawn the same way round, their outlines go opposite ways along the
// seam between them.
pub fn runs_opposite(sail: Sail, seam: Seam) -> Bool {
  sail.outlines[seam.first.panel].is_drawn_clockwise
    == sail.outlines[seam.second.panel].is_drawn_clockwise
}

// Marks come in pairs, so a straight edge that's sewn to a curved one gets the closer marks too.
fn spacing_of(sail: Sail, seam: Seam, curve_spacing: Spacing?) -> Spacing {
  // Only an arc brings a seam's marks closer than the design has them.
  claim result <= sail.design.mark_spacing
  claim result == sail.design.mark_spacing
    or (result == curve_spacing and (has_arc(sail, seam.first) or has_arc(sail, seam.second)))

  if curve_spacing is some(closer) and (sail.is_curved(seam.first) or sail.is_curved(seam.second)) {
    min(closer, sail.design.mark_spacing)
  } else {
    sail.design.mark_spacing
  }
}

spec fn has_arc(sail: Sail, id: EdgeId) -> Bool {
  panel = sail.design.panels.get(id.panel) else return false
  edge = panel.edges.get(id.edge) else return false
  any segment in edge.segments { segment.bow != 0 }
}

pub fn of_seam(sail: Sail, seam: Seam, curve_spacing: Spacing?) -> List<Pair> {
  // Each side's marks are measured along that side, at the seam's spacing.
  claim result == pairs(
    sail.length(seam.first),
    sail.length(seam.second),
    spacing_of(sail, seam, curve_spacing),
    runs_opposite(sail, seam),
  )

  // A curved edge never has further than was asked for to creep, whatever it's sewn to.
  claim if curve_spacing is some(most) {
    every at in 1..result.size {
      (if has_arc(sail, seam.first) { (result[at].first - result[at - 1].first).abs() <= most })
        and if has_arc(sail, seam.second) {
          (result[at].second - result[at - 1].second).abs() <= most
        }
    }
  }

  (first, second) = (sail.length(seam.first), sail.length(seam.second))
  pairs(first, second, spacing_of(sail, seam, curve_spacing), runs_opposite(sail, seam))
}

// Asking for closer marks never leaves a seam with fewer.
pub proof fn no_marks_are_lost(sail: Sail, seam: Seam, curve_spacing: Spacing) {
  claim if of_seam(sail, seam, curve_spacing) returns closer
      and of_seam(sail, seam, none) returns usual {
    closer.size >= usual.size
  }
}

// The mark at position `pair` of the seam at position `seam`, on one of its sides.
pub data Mark { seam: Int, pair: Int, edge: EdgeId, distance: Size }

// Both marks of a pair have the same number, and no others have it.
pub fn Mark.number(self) -> Text { "{@seam + 1}-{@pair + 1}" }

// Returns the marks that go on each panel.
pub fn of_panels(sail: Sail, curve_spacing: Spacing?) -> List<List<Mark>> {
  // Each panel gets its own side of each pair exactly once, and no other marks.
  claim result.size == sail.design.panels.size
  claim every panel, own in result {
    every mark: Mark {
      own.count_of(mark)
        == if mark.edge.panel == panel and is_due(sail, curve_spacing, mark) { 1 } else { 0 }
    }
  }

  // Whoever sews a seam finds as many marks on one side as on the other.
  claim are_sides_even(result, sail.design.seams)

  var marks = List.filled(sail.design.panels.size, List<Mark>())
  for at, seam in sail.design.seams {
    invariant marks.size == sail.design.panels.size
      and has_marks_before(marks, sail, curve_spacing, at, 0)
    invariant are_sides_even(marks, sail.design.seams)

    for pair, distances in of_seam(sail, seam, curve_spacing) {
      invariant marks.size == sail.design.panels.size
        and has_marks_before(marks, sail, curve_spacing, at, pair)
      invariant are_sides_even(marks, sail.design.seams)

      marks[seam.first.panel].push(Mark {
        seam: at,
        pair,
        edge: seam.first,
        distance: distances.first,
      })

      marks[seam.second.panel].push(Mark {
        seam: at,
        pair,
        edge: seam.second,
        distance: distances.second,
      })
    }
  }

  marks
}

// Whether a mark is one side of one of a seam's pairs.
spec fn is_due(sail: Sail, curve_spacing: Spacing?, mark: Mark) -> Bool {
  seam = sail.design.seams.get(mark.seam) else return false
  pair = of_seam(sail, seam, curve_spacing).get(mark.pair) else return false
  (mark.edge == seam.first and mark.distance == pair.first)
    or (mark.edge == seam.second and mark.distance == pair.second)
}

// Whether the panels have just the marks that are due before this pair of this seam.
spec fn has_marks_before(
  marks: [List<Mark>],
  sail: Sail,
  curve_spacing: Spacing?,
  seam: Int,
  pair: Int,
) -> Bool {
  every panel, own in marks {
    every mark: Mark {
      is_earlier = mark.seam < seam or (mark.seam == seam and mark.pair < pair)
      is_expected = is_earlier and mark.edge.panel == panel and is_due(sail, curve_spacing, mark)
      own.count_of(mark) == if is_expected { 1 } else { 0 }
    }
  }
}

spec fn are_sides_even(marks: [List<Mark>], seams: [Seam]) -> Bool {
  every at, seam in seams {
    count_on(marks, at, seam.first) == count_on(marks, at, seam.second)
  }
}

spec fn count_on(marks: [List<Mark>], seam: Int, edge: EdgeId) -> Int {
  own = marks.get(edge.panel) else return 0
  own.count(mark => mark.seam == seam and mark.edge == edge)
}
