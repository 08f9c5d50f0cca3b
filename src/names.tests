import ./design { Angle, Panel, Segment }
import ./drawn { is_on_cloth, name_of }
import ./outline { Outline }
import ./piece { Piece }
import ./samples {
  Collar, Count, Hundreds, Letters, Skew, Tens, Width, mm, panel_of, pieces_named, plain_piece,
  rectangle,
}

test "the name of a strip that lies aslant on the roll is on the strip" {
  piece = plain_piece(Panel { ..rectangle("jib 12", 3000, 80), grain: 10_000 })
  expect name_of(piece).text == "jib 12" and is_on_cloth(name_of(piece), piece)
}

// Halfway across the patch is 0.1 mm from the end of its long arm's cloth.
test "the name of an L-shaped patch is on one of its arms" {
  patch = pieces_named("oddments")[3]
  expect is_on_cloth(name_of(patch), patch) and name_of(patch).height >= 12 * mm
}

test "a long name on a narrow strip is no smaller than the smallest size" {
  strip = rectangle("Mainsail batten pocket 3, port side, closing strip", 20, 800)
  piece = Piece(strip, Outline(strip), [12 * mm; 4], [])
  expect is_on_cloth(name_of(piece), piece) and name_of(piece).height >= 500
}

test "a name that's inside the cut and 4 mm high stays, however much room there is elsewhere" {
  (arm, height) = each((307, 4428), (303, 50 * mm))
  patch = panel_of("patch", [
    (0, 0, 0),
    (1000, 0, 0),
    (1000, arm, 0),
    (300, arm, 0),
    (300, 600, 0),
    (0, 600, 0),
  ])
  name = name_of(plain_piece(patch))
  expect name.height == height
  expect (name.center == Point { x: 500 * mm, y: 300 * mm + height }) == (arm == 307)
}

// Teeth from above and below leave 0.6 mm between them, and the name is longer than any of them.
test "a name finds room that's only between the points of teeth" {
  lower = List.filled_by(21, at => Segment { x: 1000 * at, y: if at % 2 == 0 { -3000 } else { 0 } })
  upper = lower.reversed().map(corner => Segment { ..corner, y: 600 - corner.y })
  tail = [
    Segment { x: 0, y: 90 * mm },
    Segment { x: -100, y: 90 * mm },
    Segment { x: -100, y: -3000 },
  ]
  var panel = panel_of("p".repeat(12), [(0, 0, 0)])
  panel.edges[0].segments = lower + upper + tail
  piece = plain_piece(panel)
  expect is_on_cloth(name_of(piece), piece)
}

test "on any panel, the name is on the cloth unless it's at the smallest size" (
  letters: Letters,
  length: Hundreds,
  ends: (Tens, Width),
  bow: Count,
  grain: Angle,
  widths: [Width; 4],
) {
  (far, broad, narrow, rise) = (100 * length, 10 * ends.0, 1 + 20 * ends.1, bow * length)
  drawn =
    panel_of("p".repeat(letters), [(0, 0, rise), (far, 0, 0), (far, broad, -rise), (0, narrow, 0)])
  panel = Panel { ..drawn, grain }
  outline = Outline(panel) catch _ { return }
  piece = Piece(panel, outline, widths.map(width => 6 * mm * width), [])
  expect name_of(piece).text == panel.name
  expect is_on_cloth(name_of(piece), piece) or name_of(piece).height == 500
}

type Thickness = Int where 1 <= it <= 600
type Share = Int where 0 <= it <= 100

// A frame that's 0.2 mm thick has no room for a name, except on one pad, which may be anywhere up
// its left side. The pad is given in tenths of a millimetre.
test "wherever a panel has room for its name, the name is there, and as easy to read" (
  letters: Letters,
  pad: (Thickness, Thickness),
  share: Share,
  quarter_turns: Count,
  tilt: Skew,
) {
  (length, low) = (100 * (2 + letters * pad.0), 1000 + 5000 * share)
  high = low + 100 * pad.1
  corners = [(0, 0), (900_000, 0), (900_000, 200), (200, 200), (200, low), (length, low)][..]
    + [(length, high), (200, high), (200, 600_000), (0, 600_000)]
  var panel = panel_of("p".repeat(letters), corners.map(_ => (0, 0, 0)))
  for at, (x, y) in corners { panel.edges[at].segments[0] = Segment { x, y } }
  panel.grain = 90_000 * (quarter_turns % 4) + 500 * tilt
  piece = plain_piece(panel)

  // A name of this height fits on the middle of the pad, however that's turned.
  angle = (F64(panel.grain) / 1000.0).to_radians()
  (cosine, sine, count) = (angle.cos().abs(), angle.sin().abs(), F64(letters))
  fits = min(F64(length) / (count * cosine + sine), F64(high - low) / (count * sine + cosine))
  name = name_of(piece)
  expect name.height >= 500 and F64(name.height) >= min(4000.0, 0.6 * fits)
  expect is_on_cloth(name, piece) or fits < 520.0
}

test "a collar's name is on its cloth, and never on an opening" (collar: Collar, letters: Letters) {
  piece = plain_piece(Panel { ..collar.panel(), name: "p".repeat(letters) })
  expect is_on_cloth(name_of(piece), piece) and name_of(piece).height >= 4 * mm
}

// At this height, the name would fit across the strip with a few letters to spare.
test "however a strip lies, its name is as easy to read as its breadth allows" (
  letters: Letters,
  breadth: Tens,
  grain: Angle,
) {
  piece = plain_piece(Panel { ..rectangle("p".repeat(letters), 3000, 10 * breadth), grain })
  expect name_of(piece).height >= 9 * mm * breadth / (letters + 6)
}
