Oddments: roll 914 mm wide, seams to match within 1 mm

Seam  Kind  First      Length  Second      Length  Difference  Marks  Result
   1  dart  foot/in  1000.017  foot/out  1000.017       0.000     51  ok

Panel   Grain    Length    Width  Result
tab         0  1142.000  592.000  ok
fillet      0  2052.000  914.000  ok
collar      0   624.000  624.000  ok
patch       0  1000.000  600.000  ok
foot        0  2024.000  824.000  ok

0 seams mismatched, 0 panels too wide.
5 of 5 panels can be cut, from 6922 mm of cloth.
