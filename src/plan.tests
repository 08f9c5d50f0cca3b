import ./design { Angle, Design, Panel }
import ./samples { design_of, mm, panel_of, rectangle, seam_of }

test "pieces go end to end, and one that's held back takes no cloth" {
  panels = [rectangle("a", 900, 500), rectangle("b", 1200, 1001), rectangle("c", 300, 1000)]
  entries = make(Sail(design_of(panels, [])))
  expect entries.map(entry => entry.place?.start) == [some(0), none, some(920 * mm)]
  expect entries.map(entry => entry.flags.is_too_wide) == [false, true, false]
  expect cloth_length(entries) == 1220 * mm
  expect not layout.is_all_cut(entries)
}

test "a panel that would fit only off its grain is flagged, and stays as it is" {
  [entry] = make(Sail(design_of([Panel { ..rectangle("a", 3000, 200), grain: 90_000 }], [])))
    else panic("there's one panel")
  expect entry.flags.is_too_wide and entry.place is none
  expect (entry.piece.length, entry.piece.width) == (200 * mm, 3000 * mm)
  expect cloth_length([entry]) == 0
}

test "the roll's width decides whether a piece is cut, and nothing else about it" (grain: Angle) {
  panels = [Panel { ..rectangle("a", 900, 200), grain }, rectangle("b", 900, 200)]
  design = design_of(panels, [seam_of((0, 2), (1, 0))])
  piece = make(Sail(design))[0].piece
  for roll_width in [1, piece.width - 1, piece.width, piece.length, 1_000_000_000] {
    entry = make(Sail(Design { ..design, roll_width }))[0]
    expect (entry.piece.cut, entry.piece.sewing, entry.piece.ticks)
      == (piece.cut, piece.sewing, piece.ticks)
    expect (entry.place is none) == (roll_width < piece.width)
  }
}

test "it's the width with allowances that has to fit" {
  panels = [rectangle("a", 900, 990), rectangle("b", 900, 990)]
  entries = make(Sail(design_of(panels, [seam_of((0, 2), (1, 0))])))
  expect entries.map(entry => (entry.piece.width, entry.flags.is_too_wide))
    == [(1000 * mm, false), (1010 * mm, true)]
}

test "both panels of a mismatched seam are held back" {
  panels = [rectangle("a", 900, 500), rectangle("b", 900, 500), rectangle("c", 903, 500)]
  entries = make(Sail(design_of(panels, [seam_of((0, 2), (1, 0)), seam_of((1, 2), (2, 0))])))
  expect entries.map(entry => entry.flags.has_mismatched_seam) == [false, true, true]
  expect entries.map(entry => entry.place?.start) == [some(0), none, none]
}

type Roll = Int where 100_000 <= it <= 1_000_000
type Bow = Int where -40 <= it <= 40
type Depth = Int where 100 <= it <= 600
type Strip { depth: Depth, bottom: Bow?, top: Bow? }
type CurveSpacing = Int where 10_000 <= it <= 600_000

// A deep bow makes a seam mismatch, and a narrow roll makes a strip too wide.
test "closer marks change no cut, place or flag, and take no marks away" (
  strips: [Strip; 3],
  roll_width: Roll,
  curve_spacing: CurveSpacing,
  is_one_way: Bool,
) {
  panels = List.filled_by(strips.size, at => {
    (depth, bottom, top) = (strips[at].depth, strips[at].bottom else 0, strips[at].top else 0)
    panel_of("p{at}", [(0, 0, bottom), (900, 0, 0), (900, depth, top), (0, depth, 0)])
  })

  seams = [seam_of((0, 2), (1, 0)), seam_of((2, 0), (1, 2))]
  sail = Sail(Design { ..design_of(panels, seams), roll_width })
  (usual_rules, closer_rules) = (Rules { is_one_way }, Rules { is_one_way, curve_spacing })
  var usual = make(sail, usual_rules), closer = make(sail, closer_rules)
  if each(false, true) {
    usual = nesting.unchecked_proposal(usual, roll_width, usual_rules, 20_000)
    closer = nesting.unchecked_proposal(closer, roll_width, closer_rules, 20_000)
  }

  for at, entry in closer {
    other = usual[at]
    expect (entry.piece.cut, entry.piece.sewing, entry.place)
      == (other.piece.cut, other.piece.sewing, other.place)
    expect entry.flags == other.flags
    expect other.piece.ticks.all(tick => entry.piece.ticks.any(own => own.number == tick.number))
  }
}
