Storm jib: roll 914 mm wide, seams to match within 1 mm

Seam  Kind    First         Length  Second           Length  Difference  Marks  Result
   1  felled  foot/top    2000.000  middle/bottom  2001.000       1.000      5  ok
   2  felled  middle/top  2001.000  head/bottom    2002.001       1.001      5  MISMATCHED

Panel   Grain    Length    Width  Result
foot        0  2000.000  610.000  ok
middle      0  2001.000  630.000  HELD BACK: mismatched seam
head        0  2002.001  920.000  HELD BACK: too wide by 6 mm, mismatched seam

1 seam mismatched, 1 panel too wide.
1 of 3 panels can be cut, from 2000 mm of cloth.
