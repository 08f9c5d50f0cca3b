#!/usr/bin/env python3
# Runs the built program with --curve-marks, and measures what it writes. Lengths are in millimetres.
import cmath
import math
import random
import sys

sys.dont_write_bytecode = True
from helpers.design_file import write_design
from helpers.layouts import check_same_piece
from helpers.outputs import read_pieces
from helpers.program import pack, run


# Returns the report and the file that the command wrote.
def output_of(command, *options):
    report = run(command, "test.sail", "-o", "out", *options, seconds=120)
    with open("out", "rb") as file:
        return report, file.read()


# If every seam is curved, the option does just what packing the design again would.
def check_same_as_packed(count, spacing):
    bows = [random.uniform(1, 60) for _ in range(count + 1)]
    starts = [[(0, bows[at]), (2000, 0), (2000 + 500j, -bows[at + 1]), (500j, 0)] for at in range(count)]
    panels = [(0, [(0, [start]) for start in strip]) for strip in starts]
    seams = [(at, 2, at + 1, 0) for at in range(count - 1)]
    for command in ("cut", "draw"):
        write_design(panels, seams, roll=600, spacing=spacing)
        packed = output_of(command)
        write_design(panels, seams, roll=600, spacing=500)
        assert output_of(command, "--curve-marks", str(spacing)) == packed


# Two discs are sewn together by both halves. Only the last of each one's segments is an arc, and it's
# the slightest that there can be.
def check_traced_seams(count):
    segments = [(cmath.rect(20_000, 2 * math.pi * at / count), 0) for at in range(count)]
    segments[-1] = (segments[-1][0], -0.001)
    disc = (0, [(0, segments[:count // 2]), (0, segments[count // 2:])])
    write_design([disc, disc], [(0, 0, 1, 0), (0, 1, 1, 1)], roll=50_000, spacing=500)
    output_of("cut", "--curve-marks", "10")

    first, second = read_pieces("out")
    straight, curved = [f"1-{at}" for at in range(1, 127)], [f"2-{at}" for at in range(1, 6285)]
    for piece in (first, second):
        assert list(piece["marks"]) == straight + curved

        # Half of the circle makes 6,284 parts of 9.9987 mm. The file's points are rounded to 0.001.
        strokes = [piece["marks"][number] for number in curved]
        sewn = [inner + (outer - inner) / abs(outer - inner) * 10 for outer, inner in strokes]
        assert all(9.99 < abs(one - other) < 10.003 for one, other in zip(sewn, sewn[1:]))


# Closer marks move no cut, and a panel has the same ones nested or not.
def check_nested_mainsail(spacing):
    def pieces(*options):
        output_of("cut", *options)
        return read_pieces("out")

    pack("test/designs/mainsail.json")
    usual, closer = pieces("--nest"), pieces("--nest", "--curve-marks", spacing)
    for key in ("name", "CUT", "SEW"):
        assert [piece[key] for piece in closer] == [piece[key] for piece in usual]
    assert all(set(piece["marks"]) >= set(other["marks"]) for piece, other in zip(closer, usual))
    assert any(len(piece["marks"]) > len(other["marks"]) for piece, other in zip(closer, usual))

    plain = {piece["name"][0]: piece for piece in pieces("--curve-marks", spacing)}
    assert any([check_same_piece(piece, plain[piece["name"][0]]) for piece in closer])


random.seed(1)
check_same_as_packed(1000, spacing=150.5)
check_same_as_packed(3, spacing=10)
check_traced_seams(100_000)
check_nested_mainsail("60")
