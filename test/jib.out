Dinghy jib: roll 914 mm wide, seams to match within 1.5 mm

Seam  Kind    First          Length  Second         Length  Difference  Marks  Result
   1  felled  jib 1/upper  1852.466  jib 2/lower  1852.000       0.466      5  ok
   2  lap     jib 2/upper  1404.486  jib 3/lower  1404.000       0.486      4  ok
   3  lap     jib 3/upper   956.402  jib 4/lower   956.000       0.402      3  ok
   4  lap     jib 4/upper   508.257  jib 5/lower   508.000       0.257      2  ok

Panel  Grain    Length    Width  Result
jib 1      0  2377.581  895.000  ok
jib 2      0  1933.623  850.000  ok
jib 3      0  1477.720  832.000  ok
jib 4      0  1029.720  827.000  ok
jib 5      0   581.720  830.000  ok

0 seams mismatched, 0 panels too wide.
5 of 5 panels can be cut, from 7480.364 mm of cloth.
