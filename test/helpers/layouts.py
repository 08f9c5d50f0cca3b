# Measures a nested layout against the one that the program writes without nesting. Lengths are in
# millimetres.
import cmath
import math
import random
import re
from collections import defaultdict

from .geometry import box, cross, distance_between, sides_of
from .outputs import read_picture, read_pieces
from .program import run


# Files each side under the squares of a grid that it comes near, and measures those that share one.
def check_gaps(cuts, gap):
    size, squares = 2 * gap + 20, defaultdict(lambda: defaultdict(list))
    for number, cut in enumerate(cuts):
        for start, end in sides_of(cut):
            if start == end:  # Two corners can round to one point as a panel is laid on its grain.
                continue
            steps = math.ceil(abs(end - start) / 20)
            points = [start + (end - start) * step / steps for step in range(steps + 1)]
            reach = (-gap / 2 - 10, gap / 2 + 10)
            near = {((p.real + x) // size, (p.imag + y) // size) for p in points for x in reach for y in reach}
            for square in near:
                squares[square][number].append((start, end))
    pairs = {
        (side, far)
        for square in squares.values()
        for one in square for other in square if one < other
        for side in square[one] for far in square[other]
    }
    assert all(distance_between(*pair) > gap - 1e-6 for pair in pairs)

    boxes = [box(cut) for cut in cuts]
    for cut, (low, high) in zip(cuts, boxes):
        for other, (other_low, other_high) in zip(cuts, boxes):
            if low.real < other_low.real and other_high.real < high.real and low.imag < other_low.imag < high.imag:
                turns = sum(cmath.phase((end - other[0]) / (start - other[0])) for start, end in sides_of(cut))
                assert abs(turns) < 1


def points_of(piece):
    ends = [end for stroke in piece["marks"].values() for end in stroke]
    return piece["CUT"] + piece["SEW"] + ends + [center for center, _ in words_of(piece)]


def words_of(piece):
    return list(piece["numbers"].values()) + [piece["name"][1]]


# Returns whether a piece was turned. All that's on it has to have moved as one.
def check_same_piece(piece, plain):
    points, before = points_of(piece), points_of(plain)
    assert len(points) == len(before) and list(piece["numbers"]) == list(plain["numbers"])
    assert [height for _, height in words_of(piece)] == [height for _, height in words_of(plain)]
    [way] = [
        way for way in (1, -1)
        if all(abs(now - points[0] - way * (then - before[0])) < 1e-4 for now, then in zip(points, before))
    ]
    return way == -1


# Nests test.sail within the time that it's allowed, checks every rule, and returns the length.
def check_nesting(roll, gap=20, one_way=False, seconds=10):
    options = ["--nest", "--gap", str(gap)] + ["--one-way"] * one_way
    report = run("cut", "test.sail", "-o", "nested.dxf", *options, seconds=seconds)
    assert run("draw", "test.sail", "-o", "nested.svg", *options, seconds=seconds) == report
    plain_report = run("cut", "test.sail", "-o", "plain.dxf")
    assert report.splitlines()[:-2] == plain_report.splitlines()[:-1]

    pieces = read_pieces("nested.dxf")
    plain = {piece["name"][0]: piece for piece in read_pieces("plain.dxf")}
    positions = {name: at for at, name in enumerate(plain)}
    order = [(box(piece["CUT"])[0].real, positions[piece["name"][0]]) for piece in pieces]
    assert order == sorted(order) and sorted(at for _, at in order) == list(range(len(plain)))

    turned = [piece for piece in pieces if check_same_piece(piece, plain[piece["name"][0]])]
    turned_words = sum(len(words_of(piece)) for piece in turned)
    assert not (one_way and turned)
    with open("nested.dxf") as cutting_file, open("nested.svg") as picture:
        assert cutting_file.read().count("\n50\n180\n") == turned_words
        assert picture.read().count("rotate(180 ") == turned_words

    # The roll's lower edge is 200 mm further down the picture than the roll is wide.
    pictured = {piece["name"][0]: piece["CUT"] for piece in read_picture("nested.svg")}
    for piece in pieces:
        shown = [(point - (200 + roll) * 1j).conjugate() for point in pictured[piece["name"][0]]]
        assert len(shown) == len(piece["CUT"])
        assert all(abs(one - other) < 1e-4 for one, other in zip(shown, piece["CUT"]))

    cuts = [piece["CUT"] for piece in pieces]
    check_gaps(cuts, gap)
    low, high = box([point for cut in cuts for point in cut])
    assert low.real == 0 and low.imag >= 0 and high.imag <= roll

    figures = re.search(r"from (\S+) mm of cloth.\nNesting saves (\S+) mm, .* take (\d+)%", report)
    length, saving, share = map(float, figures.groups())
    end_to_end = sum((box(cut)[1] - box(cut)[0]).real + gap for cut in cuts) - gap
    area = sum(cross(start - cut[0], end - cut[0]) for cut in cuts for start, end in sides_of(cut)) / 2
    assert length == high.real and abs(end_to_end - length - saving) < 1e-4 and saving > 0
    assert share == math.floor(100 * area / length / roll)
    return length


# Returns tapering panels of the sizes that a radial sail has, to nest.
def curved_panels(count):
    def panel():
        length, base, tip = random.uniform(1500, 4500), random.uniform(150, 350), random.uniform(5, 150)
        corners = [-tip * 1j, length + random.uniform(-200, 200) - base * 1j, length + base * 1j, tip * 1j]
        bows = [random.uniform(-25, 25), 3, random.uniform(-25, 5), 0]
        return random.uniform(-1, 1), [(10, list(zip(corners, bows)))]

    return [panel() for _ in range(count)]
