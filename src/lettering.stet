// Words that the pen writes on a piece, and the room that they take. numbers.stet finds the places
// for its marks' numbers, and names.stet the place for its name.
import ./lines { Bounds, LineIndex }
import ./obstacle { Obstacle }
import ./point { Point, square }

// In micrometres. Nothing is written smaller than the first, and the second is easy to read.
pub const smallest_height = 500
pub const legible_height = 4000

pub data Words { text: Text, center: Point, height: Int, is_turned: Bool = false }

// Each character is taken to be as wide as it's high.
pub fn half_size(text: Str, height: Int) -> Point {
  Point { x: text.char_count() * height / 2, y: height / 2 }
}

pub fn Words.bounds(self) -> Bounds { Bounds.at(@center).grown(half_size(@text, @height)) }

// `cut` has the lines of a piece's outer cut and of its openings.
pub fn Words.is_on_cloth(self, cut: LineIndex) -> Bool {
  @lines_through(cut).is_empty() and cut.encloses(@center)
}

// Returns the positions of the lines that pass through the words' box, and don't just touch it.
pub fn Words.lines_through(self, index: LineIndex) -> List<Int> {
  half = half_size(@text, @height)
  index.near(@bounds().grown(square(-1))).filter(at => {
    (step, offset) = (index.lines[at].step(), @center.minus(index.lines[at].from))
    step.cross(offset).abs() < step.y.abs() * half.x + step.x.abs() * half.y
  })
}

// Boxes that only touch don't overlap. This uses whole sizes, since half of a name's may be
// rounded.
pub fn Words.overlaps(self, other: Words) -> Bool {
  apart = @center.minus(other.center)
  2 * apart.y.abs() < @height + other.height
    and 2 * apart.x.abs() < @text.char_count() * @height + other.text.char_count() * other.height
}

// Returns where the center of another box mustn't be, given half of that box's size.
pub fn Words.obstacle(self, half: Point) -> Obstacle {
  center = @center.vector()
  obstacle.near_line(center, center, half.plus(half_size(@text, @height)).vector())
}
