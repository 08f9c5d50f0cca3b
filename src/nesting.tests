import ./design { Design }
import ./measure { are_cuts_apart }
import ./plan
import ./point { Point }
import ./rules { Gap }
import ./sail { Sail }
import ./samples { Star, design_of, rectangle, star }

type Stars = List<Star> where it.size <= 4
type Roll = Int where 100_000 <= it <= 1_000_000

test "nesting keeps the same pieces, on the roll and the gap apart" (
  stars: Stars,
  roll_width: Roll,
  gap: Gap,
  is_one_way: Bool,
) {
  panels = List.filled_by(stars.size, at => star("p{at}", stars[at])) + [rectangle("a", 90, 50)]
  sail = Sail(Design { ..design_of(panels, []), roll_width })
  plain = plan.make(sail, Rules { gap })

  // This is what the search proposes, so that a fault in it can't hide behind the check.
  rules = Rules { gap, is_nested: true, is_one_way }
  entries = unchecked_proposal(plain, roll_width, rules, 20_000)
  expect is_allowed(entries, roll_width, rules)
  expect cloth_length(entries) <= cloth_length(plain)
  expect cloth_length(plain) == layout.end_to_end_length(entries, gap)

  var cuts = List<List<Point>>()
  for at, entry in entries {
    expect entry.piece.cut == plain[at].piece.cut
      and (entry.place is none) == (plain[at].place is none)
    place = entry.place else continue
    cut = entry.piece.cut.map(corner => place.of(entry.piece, corner))
    expect cut.all(corner => 0 <= corner.y <= roll_width) and not (is_one_way and place.is_turned)
    expect cuts.all(other => are_cuts_apart(cut, other, gap))
    cuts.push(cut)
  }

  runs = cuts.flat_map(cut => cut.map(corner => corner.x))
  expect runs.min() == 0 and runs.max() == cloth_length(entries)
}
