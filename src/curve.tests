import math { pi }
import vectors { vec2 }

const origin = Point { x: 0, y: 0 }

type Offset = Int where -1_000_000 <= it <= 1_000_000
type Percent = Int where -50 <= it <= 50

test "a line and a half circle, worked by hand" {
  line = Curve(origin, Point { x: 3000, y: 4000 }, 0)
  expect line.length() == 5000.0
  expect line.point_at(0.2) == Point { x: 600, y: 800 }
  expect line.flattened() == [origin]

  arch = Curve(origin, Point { x: 2000, y: 0 }, 1000)
  expect arch.length().is_near(1000.0 * pi, 1e-9)
  expect arch.point_at(0.25) == Point { x: 293, y: 707 }
  expect arch.flattened().has(Point { x: 1000, y: 1000 })
  expect (arch.heading_at(0.0) - vec2(0.0, 1.0)).length() < 1e-12
  expect Curve(origin, Point { x: 2000, y: 0 }, -1000).point_at(0.5) == Point { x: 1000, y: -1000 }
}

test "the shallowest arc is as long as its chord" {
  arc = Curve(Point { x: -200_000_000, y: 0 }, Point { x: 200_000_000, y: 0 }, 1)
  expect arc.length().is_near(4e8, 1e-6)
  expect arc.point_at(0.5) == Point { x: 0, y: 1 }
}

test "a curve with no length, or more than a half circle, is refused" {
  expect Curve(origin, origin, 0) fails :no_length
  expect Curve(origin, Point { x: 2000, y: 0 }, each(1002, -1002)) fails :too_round
}

test "an arc agrees with the circle through its three points" (x: Offset, y: Offset, p: Percent) {
  to = Point { x, y }
  chord = to.vector().length()
  bow = nearest(chord * F64(p) / 100.0)
  if chord < 100.0 or bow == 0 { return }
  arc = Curve(origin, to, bow)
  signed_radius = (chord * chord / 4.0 + F64(bow * bow)) / F64(2 * bow)
  center = to.vector() / 2.0 + vec2(F64(y), F64(-x)) * ((signed_radius - F64(bow)) / chord)
  radius = signed_radius.abs()

  corners = arc.flattened() + [to]
  var length = 0.0
  for at in 1..corners.size {
    (before, after) = (corners[at - 1].vector(), corners[at].vector())
    expect (after - center).length().is_near(radius, 1.0)
    expect ((before + after) / 2.0 - center).length().is_near(radius, flatness + 1.0)
    length += (after - before).length()
  }

  expect arc.length().is_near(length, 2.0 * flatness)
  expect arc.heading_at(0.3).dot(arc.point_at(0.3).vector() - center).abs() <= 1.0
}
