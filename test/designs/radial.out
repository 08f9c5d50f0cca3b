Radial: roll 914 mm wide, seams to match within 1 mm

Seam  Kind  First           Length  Second          Length  Difference  Marks  Result
   1  lap   clew-1/upper  3003.748  clew-2/lower  3003.748       0.000      8  ok
   2  lap   clew-2/upper  3003.748  clew-3/lower  3003.748       0.000      8  ok

Panel   Grain    Length    Width  Result
clew-1      0  3036.569  325.230  ok
clew-2      0  3036.569  325.230  ok
clew-3      0  3036.569  325.230  ok

0 seams mismatched, 0 panels too wide.
3 of 3 panels can be cut, from 9149.707 mm of cloth.
