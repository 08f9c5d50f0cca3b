Dinghy jib: roll 914 mm wide, seams to match within 1.5 mm

Seam  Kind    First          Length  Second         Length  Difference  Marks  Result
   1  felled  jib 1/upper  1852.466  jib 2/lower  1852.000       0.466      5  ok
   2  lap     jib 2/upper  1404.486  jib 3/lower  1404.000       0.486      4  ok
   3  lap     jib 3/upper   956.402  jib 4/lower   956.000       0.402      3  ok
   4  lap     jib 4/upper   508.257  jib 5/lower   508.000       0.257      2  ok

0 seams mismatched.
