# The scripts' own geometry. A point is a complex number, and a ring is a list of them.


def box(points):
    xs, ys = [point.real for point in points], [point.imag for point in points]
    return complex(min(xs), min(ys)), complex(max(xs), max(ys))


def sides_of(ring):
    return list(zip(ring, ring[1:] + ring[:1]))


def cross(one, other):
    return (one.conjugate() * other).imag


def distance_to(point, start, end):
    share = min(1, max(0, ((point - start) / (end - start)).real))
    return abs(point - start - share * (end - start))


def distance_between(one, other):
    if all(cross(b - a, c - a) * cross(b - a, d - a) < 0 for (a, b), (c, d) in [(one, other), (other, one)]):
        return 0
    return min(distance_to(point, *side) for ends, side in [(one, other), (other, one)] for point in ends)
