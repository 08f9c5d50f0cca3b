Gores: roll 914 mm wide, seams to match within 1 mm

Seam  Kind  First       Length  Second      Length  Difference  Marks  Result
   1  lap   g1/upper  3003.748  g2/lower  3003.748       0.000     11  ok
   2  lap   g2/upper  3003.748  g3/lower  3003.748       0.000     11  ok

Panel  Grain    Length    Width  Result
g1         0  3036.569  325.230  ok
g2         0  3036.569  325.230  ok
g3         0  3036.569  325.230  ok

0 seams mismatched, 0 panels too wide.
3 of 3 panels can be cut, from 9149.707 mm of cloth.
