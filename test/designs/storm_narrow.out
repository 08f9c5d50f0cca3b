Storm jib: roll 609.999 mm wide, seams to match within 1 mm

Seam  Kind    First         Length  Second           Length  Difference  Marks  Result
   1  felled  foot/top    2000.000  middle/bottom  2001.000       1.000      5  ok
   2  felled  middle/top  2001.000  head/bottom    2002.001       1.001      5  MISMATCHED

Panel   Grain    Length    Width  Result
foot        0  2000.000  610.000  HELD BACK: too wide by 0.001 mm
middle      0  2001.000  630.000  HELD BACK: too wide by 20.001 mm, mismatched seam
head        0  2002.001  920.000  HELD BACK: too wide by 310.001 mm, mismatched seam

1 seam mismatched, 3 panels too wide.
0 of 3 panels can be cut, from 0 mm of cloth.
Nesting saves 0 mm, and the panels take 0% of the cloth.
