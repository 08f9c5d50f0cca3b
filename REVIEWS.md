# Reviews

## 2027-01-09, at e61855a
Lengths are in millimetres. To see a bug, `pack` its JSON and `cut` the result.

### Bugs
**1. An opening behind a narrow slot isn't cut at all, and the panel is reported as ok.** This is a 600 mm square collar with a 300 mm square opening, reached by a 20 mm slot, and a 12 mm hem all round:

    {"name": "t", "roll_width": 914, "tolerance": 1, "mark_spacing": 500, "panels": [
      {"name": "collar", "grain": 0, "edges": [{"name": "all", "hem": 12, "segments": [
        {"x": 0, "y": 0}, {"x": 600, "y": 0}, {"x": 600, "y": 600}, {"x": 310, "y": 600},
        {"x": 310, "y": 450}, {"x": 450, "y": 450}, {"x": 450, "y": 150}, {"x": 150, "y": 150},
        {"x": 150, "y": 450}, {"x": 290, "y": 450}, {"x": 290, "y": 600}, {"x": 0, "y": 600}]}]}]}

- Right: the opening has a cutting line 12 mm from its sewing line, 276 mm square, or else the user is told that it can't be cut. SPEC.md asks for the right allowances. NOTES.md excuses only the slit in the slot, where the allowances meet, and these don't meet across the opening.
- Seen: exit code 0, `ok`, and a CUT layer that's just a solid 624 mm square, with cloth 150 mm from any sewing line. It's the same with a 24 mm slot. With a 25 mm slot, the opening is cut.

**2. A panel's name can be drawn on the scrap, though the panel has plenty of room.** This is an L-shaped patch with no hem, whose arms are 300 mm wide:

    {"name": "t", "roll_width": 914, "tolerance": 1, "mark_spacing": 500, "panels": [
      {"name": "patch", "grain": 0, "edges": [{"name": "all", "segments": [
        {"x": 0, "y": 0}, {"x": 1000, "y": 0}, {"x": 1000, "y": 300.1},
        {"x": 300, "y": 300.1}, {"x": 300, "y": 600}, {"x": 0, "y": 600}]}]}]}

- Right: the name is inside the cut. NOTES.md's rule 8 says that it's on the panel wherever there's room for the smallest size. With 300 in place of 300.1, it's inside, and 43 mm high.
- Seen: exit code 0, and a name 0.5 mm high at (500, 300.5), wholly outside the cut, which is at y = 300.1 there. With 303, it's inside, but only 1.9 mm high. A crescent does the same: with a 1,000 mm chord and bows of -200 and 99.5, its 0.5 mm name lies across the cut. It's rare, and it didn't happen on any ordinary sail panel that I generated.

### For the owner to decide
README.md, NOTES.md or FORMAT.md names each of these, and each could hurt a user. I saw them all.
- **Panels cut with different `--curve-marks` don't pair up, and neither the report nor the DXF records MM.** The jib's first seam has 19 marks at 100 and 13 at 150, and both sets are numbered from 1-1. That matters when one panel is cut again.
- **A straight edge that's sewn to a curved one gets the closer marks:** 21 on a 2 m edge with `--curve-marks 100`. This is NOTES.md's open question. I'd keep it, since SPEC.md asks for the same number on both sides.
- **A short stretch of a wide hem can be lost with no flag.** A 12 mm edge ends at (1000, 0), and an edge with an 80 mm hem goes on to (1050, 0.1) and then up to (1050, 500). Its first 50 mm get a 12 mm hem.
- **A stub too short to see can hold a panel back.** The panel (0, 0), (2000, 0), (1700, 890), (0, 890), with a hem of 40 on the slanting edge and 12 on the others, fits a 914 roll exactly. Start the slanting edge with a stub from (1999.99, 0), and it's too wide by 28 mm.
- **A curved panel that's exactly as wide as the roll can be held back.** An 834 mm disc with a 40 mm hem is too wide for a 914 roll by 0.002 mm.
- **Close marks give numbers that cross other ink.** On test/designs/mainsail.json, that's 653 of 16,754 with `--curve-marks 10`, 17 with 15, and none with 25. I searched around about 250 such numbers, and found no clear place at their size.
- **Two panels can get the same name on the cloth.** `a🔴` and `a🟢` are both `a?` in the DXF. `b` and `b ` are accepted together, and so is a name that's just a space. A name of 37 `ü` makes a line that's over DXF's limit.

### Tried, with nothing else found
- About 25,000 generated panels of lines, arcs, traced edges, rounded corners and tiny stubs, measured from the DXF for allowances and stray cloth. Over half were also drawn backward, from another edge, and at another angle.
- 2,500 pairs of panels with `--curve-marks`, against marks worked out separately: their count, order and places, their strokes and their numbers.
- 1,000 nested designs, for gaps and the roll's edges. In 240 more, `check` agreed with `cut`, and `--curve-marks` moved no cut.
- Up to 10,000 nested panels, and panels of 100,000 segments with marks 10 mm apart. The slowest took 14 seconds.
- The jib cut short at every byte, and 4,000 altered copies with right checksums. The design as its own output, through a hard link, standard input and standard output. Pipes, a full standard output, odd names, and odd values of MM.

## 2027-01-09, a second review, at 7cabcf8
This one looks where the first didn't. The code is the same, so the two bugs above are still open. Both new bugs are small, and neither changes a cut.

### Bugs
**1. A long name on a narrow panel is drawn below the smallest size, though there's room for more.** This is a 20 mm strip that lies across the roll, with a 12 mm hem:

    {"name": "t", "roll_width": 914, "tolerance": 1, "mark_spacing": 500, "panels": [
      {"name": "Mainsail batten pocket 3, port side, closing strip", "grain": 0, "edges": [
        {"name": "all", "hem": 12, "segments": [
          {"x": 0, "y": 0}, {"x": 20, "y": 0}, {"x": 20, "y": 800}, {"x": 0, "y": 800}]}]}]}

- Right: the name is at least 0.5 mm high. README.md says that a name is made smaller until it's inside the cut, down to that size. The cut is 44 mm long, so these 50 characters fit at over 0.8 mm.
- Seen: exit code 0, and a name 0.384 mm high. A 10 mm strip with 30 characters gets 0.312 mm. On a 0.2 mm sliver with the same hem and 255 characters, the DXF has a text height of 0.

**2. At the point of a dart that tapers smoothly to nothing, a pair's numbers are 0.5 mm high and on top of each other.** This dart is 1 m long and 10 mm wide at its mouth. Cut it with `--curve-marks 20`:

    {"name": "t", "roll_width": 914, "tolerance": 1, "mark_spacing": 500,
     "kinds": [{"name": "dart", "first": 12, "second": 12}],
     "panels": [{"name": "foot", "grain": 0, "edges": [
       {"name": "rest", "hem": 12, "segments": [{"x": 2000, "y": 405}, {"x": 2000, "y": 800},
         {"x": 0, "y": 800}, {"x": 0, "y": 0}, {"x": 2000, "y": 0}]},
       {"name": "in", "segments": [{"x": 2000, "y": 395, "bow": -1.25}]},
       {"name": "out", "segments": [{"x": 1000, "y": 400, "bow": -1.25}]}]}],
     "seams": [{"kind": "dart", "first": ["foot", "in"], "second": ["foot", "out"]}]}

- Right: the two numbers `1-51` can be read, and are clear of each other. NOTES.md's rule 11 says so wherever there's room, and there's bare cloth all around the point. With bows of -1.2, they're 12 mm high and apart.
- Seen: exit code 0, and both are 0.5 mm high at (1021.805, 412), under their marks' strokes. It's the same for the last pair with `--curve-marks 10` and 15, but not with 25. The dart's two sides are under a micrometre apart there.

### For the owner to decide
The documents allow each of these, or can be read that way, and each could hurt a user. I saw them all.
- **A rounded corner can lose most of its own wider hem, with no flag.** Take a 1,000 by 600 mm panel with a 12 mm hem. Round one corner to a radius of 50 as an edge of its own, from (950, 0) to (1000, 50) with a bow of -14.645, and give that edge a hem of 40. The cut is a plain rectangle, and that hem is 12 mm at its ends, 22 a third of the way along and 38 at most. The outline is smooth there, but it's mitred. With a radius of 90, or 1 mm of straight at each end of that edge, the cut steps and the hem is whole. An 80 mm hem is lost in the same way at a radius of 140. README.md says that edges nearly in line step "however short the wider edge is", so a reader may expect a step.
- **A slot's hem can pass through the panel, stand out on its far side, and hold it back.** A 2,000 by 890 mm panel with a 12 mm hem fits a 914 roll. Give it a slot from x = 1700 to its end, between y = 865 and 875, with a hem of 40 on the slot's lower side and its end. It's then too wide by 3 mm, for cloth that lies beyond the top edge's hem and can't be folded into the slot. Rule 7 could be read against this.
- **A fine, curved dart can be refused as crossing itself, though its arcs don't cross.** One side runs from (1000, 399) to (500, 400) with a bow of 19.75, and the other goes on to (1000, 401) with a bow of -20.25. They're only 0.02 mm apart 50 mm from the point, and the message gives no hint of that.
- **Only the input is protected from `-o`.** `cut jib.sail -o jib.json` replaces the JSON source with a DXF, and `-o other.sail` replaces another design, both with exit code 0. `pack` also exits with 0 when it replaces a good design with one whose outline crosses itself.

### Tried, with nothing else found
- About 12,000 generated panels, notched, stepped or spiky, with hems from 0 to 150 mm and slots as wide as their hems. Each was also drawn backward, mirrored and turned. No cut differed, crossed itself or entered its panel, and no straight edge was short of its allowance away from its corners.
- 8,000 such panels sewn to their mirror images along edges that bend, for marks' strokes and numbers, and 4,000 darts of arcs with `--curve-marks`.
- About 2,500 nested designs of such panels, many on a roll exactly as wide as the widest. The search's answer never failed its check, which would have sent them end to end without a word.
- 1,000 nested discs, combs, crescents or bias strips, and staircase or noisy edges of up to 80,000 segments with hems of up to 300 mm. The slowest took 18 seconds, with four running at once.
- Twelve runs at once, from two builds, wrote the same nested file, and left a shared output whole. Links as input and output, a write that hits the file size limit, and one design appended to another.
- Names that look like XML or DXF codes, the SVG's bounds with panels held back, and JSON with repeated or misspelled fields, or odd numbers.
