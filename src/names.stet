// Keeps a piece's name on its cloth, and large enough to read.
import vectors { vec2 }
import ./lettering { Words, half_size, legible_height, smallest_height }
import ./lines { Bounds, Line, LineIndex }
import ./midline { Midline }
import ./obstacle { beside_line }
import ./point { Point, direction, rounded, square }

const max_height = 50_000  // In micrometres.

// A name that moves looks for room this many times its size, so as to stand back from the cut.
const elbow_room = 3

// Only so many of the longest sides are searched for more room, which bounds the time.
const max_sides = 256

// The name usually stands above the midline, and is a little shorter than that. If that leaves it
// on the scrap or hard to read, it moves to where there's more room.
pub fn place(text: Str, midline: Midline, cut: LineIndex) -> Words {
  // However narrow the piece, its name is never dropped or too small to draw.
  claim result.text == text and result.height >= smallest_height

  largest = min(max_height, midline.breadth / 6)
  usual = min(largest, midline.length / (text.char_count() + 2))
  standing = above(midline.middle, text, usual, cut)
  is_inside = standing.is_on_cloth(cut)
  if is_inside and standing.height >= min(legible_height, largest) { return standing }

  // A name that's on the cloth only leaves its place to be half as high again.
  sides = cut.lines.sorted_by(side => -side.step().dot(side.step()))
  first = if is_inside {
    fit(text, standing.height * 3 / 2, sides.first_items(max_sides), cut)
  } else {
    fit(text, smallest_height, sides, cut)
  }

  room =
    roomiest(first else return standing, elbow_room * largest, sides.first_items(max_sides), cut)

  // Even where it's tight, it keeps off the knife's path.
  Words {
    text,
    center: room.center,
    height: max(smallest_height, min(largest, room.height * 19 / 20)),
  }
}

// Returns words that stand just above `base`, made smaller in steps until they're inside the cut.
fn above(base: Point, text: Str, largest: Int, cut: LineIndex) -> Words {
  var height = max(smallest_height, largest)
  loop {
    words = Words { text, center: base.plus(Point { x: 0, y: height }), height }
    if height == smallest_height or words.is_on_cloth(cut) { return words }
    height = max(smallest_height, height * 9 / 10)
  }
}

// Words that fit on the cloth, beside this side of the cut.
type Fit { words: Words, side: Line }

// Closes in on the largest size under `limit` that fits, to within 3%.
fn roomiest(first: Fit, limit: Int, longest: [Line], cut: LineIndex) -> Words {
  sides = [first.side] + longest
  var best = first.words, too_high = limit
  while 100 * too_high > 103 * best.height {
    height = (best.height * too_high).isqrt()
    if fit(best.text, height, sides, cut) is some(found) {
      best = found.words
    } else {
      too_high = height
    }
  }

  best
}

// Words that fit anywhere can sink until they rest against a side of the cut, or on a peak of the
// scrap. So this slides their box along each side, and over each peak.
fn fit(text: Str, height: Int, sides: [Line], cut: LineIndex) -> Fit? {
  // Of these margins, one allows for rounding, and the other keeps the box off the side itself.
  half = half_size(text, height).plus(square(2))
  reach = half.plus(square(1))
  for side in sides {
    inward = Point { x: -side.step().y.sign() * reach.x, y: side.step().x.sign() * reach.y }
    var tracks: List<Line> = [Line { from: side.from.plus(inward), to: side.to.plus(inward) }]
    if ends_at_peak(side, cut) {
      tracks.push(Line {
        from: side.to.plus(Point { ..reach, x: -reach.x }),
        to: side.to.plus(reach),
      })
    }

    for track in tracks {
      for center in clear_centers(track, half, cut) {
        words = Words { text, center, height }
        if words.is_on_cloth(cut) { return Fit { words, side } }
      }
    }
  }

  none
}

// The cloth is on the left, so the cut turns right as it goes over a peak of the scrap.
fn ends_at_peak(side: Line, cut: LineIndex) -> Bool {
  side.step().y >= 0 and cut.near(Bounds.at(side.to)).any(at => {
    next = cut.lines[at]
    next.from == side.to and next.step().y <= 0 and side.side_of(next.to) < 0
  })
}

// Returns a point in each stretch of a track where a box is clear of the cut, on either side of it.
fn clear_centers(track: Line, half: Point, cut: LineIndex) -> List<Point> {
  (from, to) = (track.from.vector(), track.to.vector())
  ends = [from, to].map(end => obstacle.near_line(end, end, vec2(0.5, 0.5)))
  near = cut.near(track.bounds().grown(half)).map(at => beside_line(cut.lines[at], half))
  obstacle.clear_points(near + ends, from.mix(to, 0.5), direction(track.from, track.to))
    .map(rounded)
    .filter(center => track.bounds().overlaps(Bounds.at(center)))
}
