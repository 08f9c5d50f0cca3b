Corners: roll 914 mm wide, seams to match within 1 mm

Panel      Grain    Length    Width  Result
clockwise      0  3084.000  914.000  ok
traced         0  3084.000  914.000  ok
curved         0  2065.000  914.000  ok
raw            0  3075.000  914.000  ok
shallow        0  1990.000  520.000  ok
step           0  2010.000  548.400  ok

0 seams mismatched, 0 panels too wide.
6 of 6 panels can be cut, from 15408 mm of cloth.
