Lapped: roll 914 mm wide, seams to match within 1 mm

Seam  Kind  First       Length  Second      Length  Difference  Marks  Result
   1  lap   g1/upper  3000.937  g2/lower  3000.937       0.000     13  ok
   2  lap   g2/upper  3000.937  g3/lower  3000.937       0.000     13  ok

Panel  Grain    Length    Width  Result
g1         0  3036.292  162.604  ok
g2         0  3036.292  162.604  ok
g3         0  3036.292  174.608  ok

0 seams mismatched, 0 panels too wide.
3 of 3 panels can be cut, from 9148.876 mm of cloth.
