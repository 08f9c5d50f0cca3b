#!/usr/bin/env python3
# Runs the built program on panels of 100,000 segments, full of openings or with no room for a name.
# Lengths are in millimetres.
import sys
import time

sys.dont_write_bytecode = True
from helpers.geometry import box
from helpers.outputs import cut, read_picture


# Each keyhole is a 20 mm square behind a 2 mm slot, which the 2 mm hem closes.
def check_keyholes(count):
    keyhole = [14, 14 + 10j, 5 + 10j, 5 + 30j, 25 + 30j, 25 + 10j, 16 + 10j, 16]
    left, right = -15 * count, 15 * count
    points = [left] + [left + 30 * at + point for at in range(count) for point in keyhole]
    points += [right, right + 100j, left + 100j]
    [piece] = cut([(0, [(2, [(point, 0) for point in points])])], [], roll=200)
    assert len(piece["CUT"]) == 4 and all(len(opening) == 4 for opening in piece["openings"])
    boxes = sorted((box(opening) for opening in piece["openings"]), key=lambda each: each[0].real)
    assert boxes == [(30 * at + 9 + 14j, 30 * at + 25 + 30j) for at in range(count)]

    # The roll's lower edge is 400 mm down the picture.
    [pictured] = read_picture("test.svg")
    shown = [[(point - 400j).conjugate() for point in opening] for opening in pictured["openings"]]
    assert shown == piece["openings"]


# The teeth of this comb are too thin for a name, so all of it is searched in vain.
def check_hairline_comb(count):
    tooth = [0.2, 300 + 0.01j, 300 + 0.3j, 0.2 + 0.31j]
    points = [-1j] + [point + at * 1j for at in range(count) for point in tooth] + [(count + 1) * 1j]
    started = time.monotonic()
    [piece] = cut([(0, [(0, [(point, 0) for point in points])])], [], roll=30_000)
    assert piece["name"][1][1] == 0.5 and time.monotonic() - started < 30


check_keyholes(12_500)
check_hairline_comb(25_000)
