Offcuts: roll 1370 mm wide, seams to match within 1 mm

Panel     Grain    Length     Width  Result
gusset       90   509.000  1172.000  ok
ring          0   142.004   142.004  ok
yoke        180  1929.000   587.000  ok
disc        180   156.000   156.000  ok
crescent      0  1797.000   449.250  ok

0 seams mismatched, 0 panels too wide.
5 of 5 panels can be cut, from 1929 mm of cloth.
Nesting saves 2684.004 mm, and the panels take 29% of the cloth.
