Jib: roll 913.999 mm wide, seams to match within 1 mm

Seam  Kind  First        Length  Second        Length  Difference  Marks  Result
   1  lap   low/upper  2332.500  high/lower  2332.500       0.000      5  ok

Panel  Grain    Length    Width  Result
low        0  3084.000  914.000  HELD BACK: too wide by 0.001 mm
high       0  2416.500  914.000  HELD BACK: too wide by 0.001 mm

0 seams mismatched, 2 panels too wide.
0 of 2 panels can be cut, from 0 mm of cloth.
