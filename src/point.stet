// Points on a grid of micrometres. Floats are used for directions, and rounded back to the grid, so
// that every question about sides and crossings has an exact answer.
import vectors { Vec2, vec2 }

pub data Point { x: Int, y: Int }
pub type Vector = Vec2<F64>

// Returns the step that goes this far along both axes, such as a margin on every side of a box.
pub fn square(side: Int) -> Point { Point { x: side, y: side } }

pub fn Point.plus(self, other: Point) -> Point { Point { x: @x + other.x, y: @y + other.y } }
pub fn Point.minus(self, other: Point) -> Point { Point { x: @x - other.x, y: @y - other.y } }
pub fn Point.dot(self, other: Point) -> Int { @x * other.x + @y * other.y }

// This is positive if `other` points to the left of self, and 0 if they're parallel.
pub fn Point.cross(self, other: Point) -> Int { @x * other.y - @y * other.x }

pub fn Point.vector(self) -> Vector { vec2(F64(@x), F64(@y)) }
pub fn Point.distance_to(self, other: Point) -> F64 { other.minus(self).vector().length() }

// A point that's rounded to the grid moves by less than this.
pub const rounding = 0.75

// These return the grid point that's nearest to a vector, and to self + `step`.
pub fn rounded(vector: Vector) -> Point { Point { x: nearest(vector.x), y: nearest(vector.y) } }
pub fn Point.moved(self, step: Vector) -> Point { @plus(rounded(step)) }

pub fn nearest(length: F64) -> Int { length.round().to_int() else panic("a length is finite") }

// Returns the unit vector from one point toward another.
pub fn direction(from: Point, to: Point) -> Vector {
  require from != to

  step = to.minus(from).vector()
  step / step.length()
}

// Returns the vector a quarter turn clockwise, which points out of a counterclockwise outline.
pub fn right_of(heading: Vector) -> Vector { vec2(heading.y, -heading.x) }

// Turns a vector counterclockwise.
pub fn rotated(vector: Vector, radians: F64) -> Vector {
  vector * radians.cos() - right_of(vector) * radians.sin()
}
