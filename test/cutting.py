#!/usr/bin/env python3
# Writes designs by FORMAT.md, runs the built program on them, and measures its cutting files.
# Lengths are in millimetres.
import math
import random
import sys

sys.dont_write_bytecode = True
from helpers.geometry import box, sides_of
from helpers.outputs import cut, read_picture


# Cuts a sheet 2 m long into strips 500 mm wide along arcs. Each strip is drawn at its own angle,
# clockwise or not. Back on its grain, it has to come out as it lay in the sheet.
def check_sheet(count):
    bows = [0] + [random.uniform(0, 60) for _ in range(count - 1)] + [0]
    panels, lowers, uppers = [], [], []
    for at in range(count):
        if random.random() < 0.5:
            starts, lower, upper = [(0, bows[at]), (2000, 0), (2000 + 500j, -bows[at + 1]), (500j, 0)], 0, 2
        else:
            starts, lower, upper = [(0, 0), (500j, bows[at + 1]), (2000 + 500j, 0), (2000, -bows[at])], 3, 1
        grain = random.randint(-360, 360)
        turn = complex(math.cos(math.radians(grain)), math.sin(math.radians(grain)))
        panels.append((grain, [(0, [(point * turn, bow)]) for point, bow in starts]))
        lowers.append(lower)
        uppers.append(upper)

    seams = [(at, uppers[at], at + 1, lowers[at + 1]) for at in range(count - 1)]
    pieces = cut(panels, seams, roll=600)
    assert len(pieces) == count

    end, marks = -1, {}
    for at, piece in enumerate(pieces):
        (low, high), (sewn_low, sewn_high) = box(piece["CUT"]), box(piece["SEW"])
        assert low.real > end and low.imag == 0 and high.imag <= 600
        end = high.real
        assert abs(sewn_high - sewn_low - complex(2000, 500 + bows[at + 1])) < 0.02
        assert abs(high.imag - sewn_high.imag - (10 if at < count - 1 else 0)) < 0.02
        for number, (outer, inner) in piece["marks"].items():
            allowance = abs(outer - inner) - 10
            sewn = inner + (outer - inner) / abs(outer - inner) * 10
            marks.setdefault(number, []).append((round(allowance, 1), sewn - sewn_low + 500j * at))

    assert set(marks) == {f"{seam}-{mark}" for seam in range(1, count) for mark in range(1, 8)}
    for (first_allowance, first), (second_allowance, second) in marks.values():
        assert (first_allowance, second_allowance) == (10, 20) and abs(first - second) < 0.02


# An outline that was traced by hand has many short segments, none quite in line with the next.
def check_traced_outline(count):
    turns = [2 * math.pi * at / count for at in range(count)]
    points = [complex(math.cos(t), math.sin(t)) * (20_000 + random.uniform(0, 0.1)) for t in turns]
    [piece] = cut([(0, [(40, [(point, 0) for point in points])])], [], roll=50_000)
    center = sum(box(piece["SEW"])) / 2
    assert piece["openings"] == []
    assert all(20_039.5 < abs(point - center) < 20_041 for point in piece["CUT"])


# Half circles on the sides of the largest square, with the widest hems and the closest marks.
def check_largest_panel():
    corners = [200_000 * corner for corner in (-1 - 1j, 1 - 1j, 1 + 1j, -1 + 1j)]
    edges = [(hem, [(corner, -200_000)]) for hem, corner in zip((0, 1000, 0, 1000), corners)]
    [piece] = cut([(90, edges)], [], roll=1_000_000)
    low, high = box(piece["CUT"])
    assert abs(high - low - complex(800_000, 802_000)) < 0.02

    sleeve = [(0, [(corner, 0)]) for corner in corners]
    [piece, _] = cut([(45, sleeve), (0, sleeve)], [(0, 0, 1, 2)], roll=1_000_000, spacing=10)
    assert len(piece["marks"]) == 40_000


# In a convex piece, each stroke has to go 10 mm in or halfway across. Returns where each mark is.
def check_strokes(piece):
    sewn = {}
    for text, (outer, inner) in piece["marks"].items():
        inward = (inner - outer) / abs(inner - outer)
        own, far = sorted(
            (start.real * end.imag - end.real * start.imag) / (end.imag - start.imag)
            for start, end in sides_of([(point - outer) / inward for point in piece["SEW"]])
            if (start.imag > 0) != (end.imag > 0)
        )
        assert abs(abs(inner - outer) - own - min(10, (far - own) / 2)) < 0.005, text
        sewn[text] = outer + inward * own
    return sewn


# In a convex piece, each number has to be inside every side of the cut, and nearest to its own mark.
def check_numbers(piece, sewn):
    sides = sides_of(piece["CUT"])
    middle = sum(piece["CUT"]) / len(sides)
    for text, (center, height) in piece["numbers"].items():
        corners = [center + complex(x * len(text), y) * height / 2 for x in (-1, 1) for y in (-1, 1)]
        for start, end in sides:
            is_left = {((point - start) / (end - start)).imag > 0 for point in corners + [middle]}
            assert len(is_left) == 1, text
        assert min(sewn, key=lambda other: abs(sewn[other] - center)) == text


# No number may be drawn over the name, another number or another mark. The picture rounds its sizes.
def check_clear(piece):
    words = list(piece["numbers"].items()) + [piece["name"]]
    for text, (center, height) in piece["numbers"].items():
        width = len(text) * height
        for other, (other_center, other_height) in words:
            apart = 2 * (center - other_center)
            beside = abs(apart.real) - width - len(other) * other_height
            above = abs(apart.imag) - height - other_height
            assert other == text or max(beside, above) > -0.005, (text, other)
        for other, (outer, inner) in piece["marks"].items():
            if other != text and abs(outer - center) < 2 * width + abs(outer - inner):
                offsets = [2 * (outer + (inner - outer) * step / 50 - center) for step in range(51)]
                assert all(abs(at.real) >= width or abs(at.imag) >= height for at in offsets), text


# Radial panels, each with its own grain, are sewn side to side into a ring.
def check_gores(count, spacing, marks):
    gore = [(0, [(point, 0)]) for point in (0, 3000 - 150j, 3000 + 150j)]
    panels = [(random.uniform(-180, 180), gore) for _ in range(count)]
    seams = [(at, 2, (at + 1) % count, 0) for at in range(count)]
    pieces = cut(panels, seams, roll=4000, spacing=spacing) + read_picture("test.svg")
    assert [len(piece["numbers"]) for piece in pieces] == [2 * marks] * 2 * count
    for piece in pieces:
        check_numbers(piece, check_strokes(piece))
        check_clear(piece)

    # The picture shows each cut where the cutting file has it, measured from the roll's lower edge.
    edge = max(point.imag for point in pieces[count]["CUT"]) * 1j
    for piece, pictured in zip(pieces[:count], pieces[count:]):
        assert len(piece["CUT"]) == len(pictured["CUT"])
        for point, shown in zip(piece["CUT"], pictured["CUT"]):
            assert abs(point - (shown - edge).conjugate()) < 0.0005


random.seed(1)
check_sheet(1000)
check_traced_outline(100_000)
check_largest_panel()
check_gores(200, spacing=300, marks=11)
check_gores(200, spacing=400, marks=8)
