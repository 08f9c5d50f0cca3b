import ./design { Angle, Design, Panel }
import ./measure { are_cuts_apart }
import ./point { Point }
import ./samples { Star, design_of, mm, panel_of, rectangle, seam_of, star }

test "pieces go end to end, and one that's held back takes no cloth" {
  panels = [rectangle("a", 900, 500), rectangle("b", 1200, 1001), rectangle("c", 300, 1000)]
  entries = make(Sail(design_of(panels, [])))
  expect entries.map(entry => entry.place?.start) == [some(0), none, some(920 * mm)]
  expect entries.map(entry => entry.is_too_wide) == [false, true, false]
  expect cloth_length(entries) == 1220 * mm
  expect not is_all_cut(entries)
}

test "a panel that would fit only off its grain is flagged, and stays as it is" {
  [entry] = make(Sail(design_of([Panel { ..rectangle("a", 3000, 200), grain: 90_000 }], [])))
    else panic("there's one panel")
  expect entry.is_too_wide and entry.place is none
  expect (entry.piece.length, entry.piece.width) == (200 * mm, 3000 * mm)
  expect cloth_length([entry]) == 0
}

test "the roll's width decides whether a piece is cut, and nothing else about it" (grain: Angle) {
  panels = [Panel { ..rectangle("a", 900, 200), grain }, rectangle("b", 900, 200)]
  design = design_of(panels, [seam_of((0, 2), (1, 0))])
  piece = make(Sail(design))[0].piece
  for roll_width in [1, piece.width - 1, piece.width, piece.length, 1_000_000_000] {
    entry = make(Sail(Design { ..design, roll_width }))[0]
    expect (entry.piece.cut, entry.piece.sewing, entry.piece.ticks)
      == (piece.cut, piece.sewing, piece.ticks)
    expect (entry.place is none) == (roll_width < piece.width)
  }
}

test "it's the width with allowances that has to fit" {
  panels = [rectangle("a", 900, 990), rectangle("b", 900, 990)]
  entries = make(Sail(design_of(panels, [seam_of((0, 2), (1, 0))])))
  expect entries.map(entry => (entry.piece.width, entry.is_too_wide))
    == [(1000 * mm, false), (1010 * mm, true)]
}

test "both panels of a mismatched seam are held back" {
  panels = [rectangle("a", 900, 500), rectangle("b", 900, 500), rectangle("c", 903, 500)]
  entries = make(Sail(design_of(panels, [seam_of((0, 2), (1, 0)), seam_of((1, 2), (2, 0))])))
  expect entries.map(entry => entry.has_mismatched_seam) == [false, true, true]
  expect entries.map(entry => entry.place?.start) == [some(0), none, none]
}

test "the check refuses a layout that breaks any rule" {
  var entries = make(Sail(design_of([rectangle("a", 900, 400), rectangle("b", 900, 400)], [])))
  (place, is_good) = each(
    (Place { start: 0, across: 420 * mm }, true),
    (Place { start: 920 * mm, across: 600 * mm }, true),
    (Place { start: 0, across: 420 * mm - 1 }, false),
    (Place { start: 0, across: 600 * mm + 1 }, false),
    (Place { start: 920 * mm, across: -1 }, false),
    (Place { start: -1, across: 420 * mm }, false),
    (Place { start: 920 * mm + 1 }, false),
    (Place { start: 0, across: 420 * mm, is_turned: true }, false),
  )
  entries[1].place = place
  expect is_allowed(entries, 1000 * mm, Rules { is_one_way: true }) == is_good
}

type Stars = List<Star> where it.size <= 4
type Roll = Int where 100_000 <= it <= 1_000_000

test "nesting keeps the same pieces, on the roll and the gap apart" (
  stars: Stars,
  roll_width: Roll,
  gap: Gap,
  is_one_way: Bool,
) {
  panels = List.filled_by(stars.size, at => star("p{at}", stars[at])) + [rectangle("a", 90, 50)]
  sail = Sail(Design { ..design_of(panels, []), roll_width })
  plain = make(sail, Rules { gap })

  // This is what the search proposes, so that a fault in it can't hide behind the check.
  rules = Rules { gap, is_nested: true, is_one_way }
  entries = nested(plain, roll_width, rules, 20_000)
  expect is_allowed(entries, roll_width, rules)
  expect cloth_length(entries) <= cloth_length(plain)
  expect cloth_length(plain) == end_to_end_length(entries, gap)

  var cuts = List<List<Point>>()
  for at, entry in entries {
    expect entry.piece.cut == plain[at].piece.cut
      and (entry.place is none) == (plain[at].place is none)
    place = entry.place else continue
    cut = entry.piece.cut.map(corner => place.of(entry.piece, corner))
    expect cut.all(corner => 0 <= corner.y <= roll_width) and not (is_one_way and place.is_turned)
    expect cuts.all(other => are_cuts_apart(cut, other, gap))
    cuts.push(cut)
  }

  runs = cuts.flat_map(cut => cut.map(corner => corner.x))
  expect runs.min() == 0 and runs.max() == cloth_length(entries)
}

type Bow = Int where -40 <= it <= 40
type Depth = Int where 100 <= it <= 600
type Strip { depth: Depth, bottom: Bow?, top: Bow? }
type CurveSpacing = Int where 10_000 <= it <= 600_000

// A deep bow makes a seam mismatch, and a narrow roll makes a strip too wide.
test "closer marks change no cut, place or flag, and take no marks away" (
  strips: [Strip; 3],
  roll_width: Roll,
  curve_spacing: CurveSpacing,
  is_one_way: Bool,
) {
  panels = List.filled_by(strips.size, at => {
    (depth, bottom, top) = (strips[at].depth, strips[at].bottom else 0, strips[at].top else 0)
    panel_of("p{at}", [(0, 0, bottom), (900, 0, 0), (900, depth, top), (0, depth, 0)])
  })

  seams = [seam_of((0, 2), (1, 0)), seam_of((2, 0), (1, 2))]
  sail = Sail(Design { ..design_of(panels, seams), roll_width })
  (usual_rules, closer_rules) = (Rules { is_one_way }, Rules { is_one_way, curve_spacing })
  var usual = make(sail, usual_rules), closer = make(sail, closer_rules)
  if each(false, true) {
    usual = nested(usual, roll_width, usual_rules, 20_000)
    closer = nested(closer, roll_width, closer_rules, 20_000)
  }

  for at, entry in closer {
    other = usual[at]
    expect (entry.piece.cut, entry.piece.sewing, entry.place)
      == (other.piece.cut, other.piece.sewing, other.place)
    expect (entry.is_too_wide, entry.has_mismatched_seam)
      == (other.is_too_wide, other.has_mismatched_seam)
    expect other.piece.ticks.all(tick => entry.piece.ticks.any(own => own.number == tick.number))
  }
}
