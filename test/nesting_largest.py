#!/usr/bin/env python3
# Nests 1,000 panels with the built program within a minute, though one has 100,000 segments.
import cmath
import math
import random
import sys

sys.dont_write_bytecode = True
from helpers.design_file import write_design
from helpers.layouts import check_nesting, curved_panels


# It has five deep bays, for other panels to go into.
def traced_panel(count):
    turns = [2 * math.pi * at / count for at in range(count)]
    points = [cmath.rect(20_000 + 3000 * math.sin(5 * t) + random.uniform(0, 0.1), t) for t in turns]
    return 0, [(40, [(point, 0) for point in points])]


random.seed(1)
write_design([traced_panel(100_000)] + curved_panels(999), [], roll=50_000)
check_nesting(50_000, gap=5.5, seconds=60)
