# Reviews

## 2027-01-09, at e61855a
Lengths are in millimetres. To see a bug, `pack` its JSON and `cut` the result.

### Bugs
**1. An opening behind a narrow slot isn't cut at all, and the panel is reported as ok.** This is a 600 mm square collar with a 300 mm square opening, reached by a 20 mm slot, and a 12 mm hem all round:

    {"name": "t", "roll_width": 914, "tolerance": 1, "mark_spacing": 500, "panels": [
      {"name": "collar", "grain": 0, "edges": [{"name": "all", "hem": 12, "segments": [
        {"x": 0, "y": 0}, {"x": 600, "y": 0}, {"x": 600, "y": 600}, {"x": 310, "y": 600},
        {"x": 310, "y": 450}, {"x": 450, "y": 450}, {"x": 450, "y": 150}, {"x": 150, "y": 150},
        {"x": 150, "y": 450}, {"x": 290, "y": 450}, {"x": 290, "y": 600}, {"x": 0, "y": 600}]}]}]}

- Right: the opening has a cutting line 12 mm from its sewing line, 276 mm square, or else the user is told that it can't be cut. SPEC.md asks for the right allowances. NOTES.md excuses only the slit in the slot, where the allowances meet, and these don't meet across the opening.
- Seen: exit code 0, `ok`, and a CUT layer that's just a solid 624 mm square, with cloth 150 mm from any sewing line. It's the same with a 24 mm slot. With a 25 mm slot, the opening is cut.

**2. A panel's name can be drawn on the scrap, though the panel has plenty of room.** This is an L-shaped patch with no hem, whose arms are 300 mm wide:

    {"name": "t", "roll_width": 914, "tolerance": 1, "mark_spacing": 500, "panels": [
      {"name": "patch", "grain": 0, "edges": [{"name": "all", "segments": [
        {"x": 0, "y": 0}, {"x": 1000, "y": 0}, {"x": 1000, "y": 300.1},
        {"x": 300, "y": 300.1}, {"x": 300, "y": 600}, {"x": 0, "y": 600}]}]}]}

- Right: the name is inside the cut. NOTES.md's rule 8 says that it's on the panel wherever there's room for the smallest size. With 300 in place of 300.1, it's inside, and 43 mm high.
- Seen: exit code 0, and a name 0.5 mm high at (500, 300.5), wholly outside the cut, which is at y = 300.1 there. With 303, it's inside, but only 1.9 mm high. A crescent does the same: with a 1,000 mm chord and bows of -200 and 99.5, its 0.5 mm name lies across the cut. It's rare, and it didn't happen on any ordinary sail panel that I generated.

### For the owner to decide
README.md, NOTES.md or FORMAT.md names each of these, and each could hurt a user. I saw them all.
- **Panels cut with different `--curve-marks` don't pair up, and neither the report nor the DXF records MM.** The jib's first seam has 19 marks at 100 and 13 at 150, and both sets are numbered from 1-1. That matters when one panel is cut again.
- **A straight edge that's sewn to a curved one gets the closer marks:** 21 on a 2 m edge with `--curve-marks 100`. This is NOTES.md's open question. I'd keep it, since SPEC.md asks for the same number on both sides.
- **A short stretch of a wide hem can be lost with no flag.** A 12 mm edge ends at (1000, 0), and an edge with an 80 mm hem goes on to (1050, 0.1) and then up to (1050, 500). Its first 50 mm get a 12 mm hem.
- **A stub too short to see can hold a panel back.** The panel (0, 0), (2000, 0), (1700, 890), (0, 890), with a hem of 40 on the slanting edge and 12 on the others, fits a 914 roll exactly. Start the slanting edge with a stub from (1999.99, 0), and it's too wide by 28 mm.
- **A curved panel that's exactly as wide as the roll can be held back.** An 834 mm disc with a 40 mm hem is too wide for a 914 roll by 0.002 mm.
- **Close marks give numbers that cross other ink.** On test/designs/mainsail.json, that's 653 of 16,754 with `--curve-marks 10`, 17 with 15, and none with 25. I searched around about 250 such numbers, and found no clear place at their size.
- **Two panels can get the same name on the cloth.** `a🔴` and `a🟢` are both `a?` in the DXF. `b` and `b ` are accepted together, and so is a name that's just a space. A name of 37 `ü` makes a line that's over DXF's limit.

### Tried, with nothing else found
- About 25,000 generated panels of lines, arcs, traced edges, rounded corners and tiny stubs, measured from the DXF for allowances and stray cloth. Over half were also drawn backward, from another edge, and at another angle.
- 2,500 pairs of panels with `--curve-marks`, against marks worked out separately: their count, order and places, their strokes and their numbers.
- 1,000 nested designs, for gaps and the roll's edges. In 240 more, `check` agreed with `cut`, and `--curve-marks` moved no cut.
- Up to 10,000 nested panels, and panels of 100,000 segments with marks 10 mm apart. The slowest took 14 seconds.
- The jib cut short at every byte, and 4,000 altered copies with right checksums. The design as its own output, through a hard link, standard input and standard output. Pipes, a full standard output, odd names, and odd values of MM.
