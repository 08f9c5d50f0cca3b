Collar: roll 624 mm wide, seams to match within 1 mm

Panel   Grain   Length    Width  Result
collar      0  624.000  624.000  ok
patch       0  200.000  200.000  ok

0 seams mismatched, 0 panels too wide.
2 of 2 panels can be cut, from 844 mm of cloth.
Nesting saves 0 mm, and the panels take 67% of the cloth.
