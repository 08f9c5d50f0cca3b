#!/usr/bin/env python3
# Nests sails of up to 200 panels with the built program, each within 10 seconds.
import random
import sys

sys.dont_write_bytecode = True
from helpers.design_file import write_design
from helpers.layouts import check_nesting, curved_panels
from helpers.program import pack

pack("test/designs/mainsail.json")
assert check_nesting(1370) <= 32_000
assert check_nesting(1370, one_way=True) <= 38_000

pack("examples/jib.json")
assert check_nesting(914) <= 6500
check_nesting(914, gap=1)

random.seed(1)
write_design(curved_panels(200), [], roll=1370)
check_nesting(1370)
