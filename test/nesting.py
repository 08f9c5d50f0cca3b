#!/usr/bin/env python3
# Nests designs with the built program, and measures its cutting files against those that it writes
# without nesting. Lengths are in millimetres.
import cmath
import math
import os
import random
import re
import subprocess
import sys
from collections import defaultdict

sys.dont_write_bytecode = True
from cutting import box, read_picture, read_pieces, sides_of, write_design

HERE = os.path.dirname(os.path.abspath(__file__))


def run(*args, seconds=60):
    command = [os.environ["PROGRAM"], *args]
    return subprocess.run(command, check=True, capture_output=True, text=True, timeout=seconds).stdout


def cross(one, other):
    return (one.conjugate() * other).imag


def distance_to(point, start, end):
    share = min(1, max(0, ((point - start) / (end - start)).real))
    return abs(point - start - share * (end - start))


def distance_between(one, other):
    if all(cross(b - a, c - a) * cross(b - a, d - a) < 0 for (a, b), (c, d) in [(one, other), (other, one)]):
        return 0
    return min(distance_to(point, *side) for ends, side in [(one, other), (other, one)] for point in ends)


# Files each side under the squares of a grid that it comes near, and measures those that share one.
def check_gaps(cuts, gap):
    size, squares = 2 * gap + 20, defaultdict(lambda: defaultdict(list))
    for number, cut in enumerate(cuts):
        for start, end in sides_of(cut):
            if start == end:  # Two corners can round to one point as a panel is laid on its grain.
                continue
            steps = math.ceil(abs(end - start) / 20)
            points = [start + (end - start) * step / steps for step in range(steps + 1)]
            reach = (-gap / 2 - 10, gap / 2 + 10)
            near = {((p.real + x) // size, (p.imag + y) // size) for p in points for x in reach for y in reach}
            for square in near:
                squares[square][number].append((start, end))
    pairs = {
        (side, far)
        for square in squares.values()
        for one in square for other in square if one < other
        for side in square[one] for far in square[other]
    }
    assert all(distance_between(*pair) > gap - 1e-6 for pair in pairs)

    boxes = [box(cut) for cut in cuts]
    for cut, (low, high) in zip(cuts, boxes):
        for other, (other_low, other_high) in zip(cuts, boxes):
            if low.real < other_low.real and other_high.real < high.real and low.imag < other_low.imag < high.imag:
                turns = sum(cmath.phase((end - other[0]) / (start - other[0])) for start, end in sides_of(cut))
                assert abs(turns) < 1


def points_of(piece):
    ends = [end for stroke in piece["marks"].values() for end in stroke]
    return piece["CUT"] + piece["SEW"] + ends + [center for center, _ in words_of(piece)]


def words_of(piece):
    return list(piece["labels"].values()) + [piece["name"][1]]


# Returns whether a piece was turned. All that's on it has to have moved as one.
def check_same_piece(piece, plain):
    points, before = points_of(piece), points_of(plain)
    assert len(points) == len(before) and list(piece["labels"]) == list(plain["labels"])
    assert [height for _, height in words_of(piece)] == [height for _, height in words_of(plain)]
    [way] = [
        way for way in (1, -1)
        if all(abs(now - points[0] - way * (then - before[0])) < 1e-4 for now, then in zip(points, before))
    ]
    return way == -1


# Nests test.sail within the time that it's allowed, checks every rule, and returns the length.
def check_nesting(roll, gap=20, one_way=False, seconds=10):
    options = ["--nest", "--gap", str(gap)] + ["--one-way"] * one_way
    report = run("cut", "test.sail", "-o", "nested.dxf", *options, seconds=seconds)
    assert run("draw", "test.sail", "-o", "nested.svg", *options, seconds=seconds) == report
    plain_report = run("cut", "test.sail", "-o", "plain.dxf")
    assert report.splitlines()[:-2] == plain_report.splitlines()[:-1]

    pieces = read_pieces("nested.dxf")
    plain = {piece["name"][0]: piece for piece in read_pieces("plain.dxf")}
    positions = {name: at for at, name in enumerate(plain)}
    order = [(box(piece["CUT"])[0].real, positions[piece["name"][0]]) for piece in pieces]
    assert order == sorted(order) and sorted(at for _, at in order) == list(range(len(plain)))

    turned = [piece for piece in pieces if check_same_piece(piece, plain[piece["name"][0]])]
    turned_words = sum(len(words_of(piece)) for piece in turned)
    assert not (one_way and turned)
    with open("nested.dxf") as cutting_file, open("nested.svg") as picture:
        assert cutting_file.read().count("\n50\n180\n") == turned_words
        assert picture.read().count("rotate(180 ") == turned_words

    # The roll's lower edge is 200 mm further down the picture than the roll is wide.
    pictured = {piece["name"][0]: piece["CUT"] for piece in read_picture("nested.svg")}
    for piece in pieces:
        shown = [(point - (200 + roll) * 1j).conjugate() for point in pictured[piece["name"][0]]]
        assert len(shown) == len(piece["CUT"])
        assert all(abs(one - other) < 1e-4 for one, other in zip(shown, piece["CUT"]))

    cuts = [piece["CUT"] for piece in pieces]
    check_gaps(cuts, gap)
    low, high = box([point for cut in cuts for point in cut])
    assert low.real == 0 and low.imag >= 0 and high.imag <= roll

    figures = re.search(r"from (\S+) mm of cloth.\nNesting saves (\S+) mm, .* take (\d+)%", report)
    length, saving, share = map(float, figures.groups())
    end_to_end = sum((box(cut)[1] - box(cut)[0]).real + gap for cut in cuts) - gap
    area = sum(cross(start - cut[0], end - cut[0]) for cut in cuts for start, end in sides_of(cut)) / 2
    assert length == high.real and abs(end_to_end - length - saving) < 1e-4 and saving > 0
    assert share == math.floor(100 * area / length / roll)
    return length


def curved_panels(count):
    def panel():
        length, base, tip = random.uniform(1500, 4500), random.uniform(150, 350), random.uniform(5, 150)
        corners = [-tip * 1j, length + random.uniform(-200, 200) - base * 1j, length + base * 1j, tip * 1j]
        bows = [random.uniform(-25, 25), 3, random.uniform(-25, 5), 0]
        return random.uniform(-1, 1), [(10, list(zip(corners, bows)))]

    return [panel() for _ in range(count)]


# It has five deep bays, for other panels to go into.
def traced_panel(count):
    turns = [2 * math.pi * at / count for at in range(count)]
    points = [cmath.rect(20_000 + 3000 * math.sin(5 * t) + random.uniform(0, 0.1), t) for t in turns]
    return 0, [(40, [(point, 0) for point in points])]


if __name__ == "__main__":
    random.seed(1)
    run("pack", f"{HERE}/designs/mainsail.json", "-o", "test.sail")
    assert check_nesting(1370) <= 32_000
    assert check_nesting(1370, one_way=True) <= 38_000

    run("pack", f"{HERE}/../examples/jib.json", "-o", "test.sail")
    assert check_nesting(914) <= 6500
    check_nesting(914, gap=1)

    write_design(curved_panels(200), [], roll=1370)
    check_nesting(1370)
    write_design([traced_panel(100_000)] + curved_panels(999), [], roll=50_000)
    check_nesting(50_000, gap=5.5, seconds=60)
