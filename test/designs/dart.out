Dart: roll 914 mm wide, seams to match within 1 mm

Seam  Kind  First       Length  Second    Length  Difference  Marks  Result
   1  dart  foot/down  300.167  foot/up  300.167       0.000      2  ok

Panel  Grain    Length    Width  Result
foot       0  1024.000  624.000  ok

0 seams mismatched, 0 panels too wide.
1 of 1 panel can be cut, from 1024 mm of cloth.
