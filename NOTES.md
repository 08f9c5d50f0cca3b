# Notes

## Rules that must always hold
1. Both sides of a seam get the same number of marks, in matching order, even when the edges run opposite ways.
2. With `--curve-marks MM`, neighboring marks on a curved edge are never more than MM apart along it, and no edge has fewer marks than without.
3. An allowance is never added twice, and away from its corners every edge has the whole of its own. Every opening that a panel's allowances leave is cut.
4. A panel is cut the same whichever edge is listed first, and whichever way round it's drawn.
5. A panel is never turned off its grain to make it fit. Nesting may turn it end for end, but not with `--one-way`, and never flips it over.
6. A seam whose sides differ by more than the tolerance is always flagged, and so is a panel that's left out. A panel is never held back for cloth beyond its mitred allowances.
7. Each panel that isn't held back is cut exactly once. No two cuts are closer than the gap, and none leaves the roll or is inside another.
8. Ink stays on its own panel, and off the scrap, wherever the panel has room for it. So once a panel is cut out, its name is on it, and so is each mark's number, by that mark, wherever there's room for the smallest size. A mark's stroke always stays on its own panel.
9. A mark's stroke meets the sewing line only at its own mark. Where there's room, no number is drawn over another number, another mark or the panel's name.
10. Once cut out, a nested panel is the same piece as without nesting. Only `--curve-marks` changes what's drawn on a panel, or where, and it changes no cut, no panel's place on the roll and no flag.
11. Nesting never takes more cloth than going end to end with the same gap, and letting panels turn end for end never takes more cloth.
12. The same design and options always give the same layout, in all three commands, however fast or busy the computer is.
13. A damaged design is refused. No command replaces its own input or a JSON source, and only `pack` replaces a design.

## Other rules

### Designs and files
- A design's outlines are always sewing lines, and only the cutting file holds allowances.
- Every panel is drawn as seen from the same side of the sail, clockwise or not. That decides which ends of two joined edges meet.
- A design is refused if it has no panels, two panels with one name, an outline that crosses or touches itself, a segment with no length, or an arc of more than a half circle.
- A source's byte order mark may be that of UTF-8, UTF-16 or UTF-32, though `pack` reads only UTF-8.
- An output file that exists and can't be read is refused, since it might be a source.
- `--roll`, `--gap` and `--curve-marks` are read by their value, so `5.0000` and `1e1` are accepted.
- The report writes its counts and lengths without commas.

### Measuring and cutting
- A seam that differs by exactly the tolerance matches, and a panel that's exactly as wide as the roll fits.
- A sharp tip is cut off where it would run on for more than twice the wider allowance.
- Past a corner, an arc's cutting line runs straight on.
- At an inside corner or a dart, the allowances share the cloth, and no slit is cut between them.
- A gap of about 0.01 mm or less between allowances, which rounding can leave, isn't an opening.

### Marks, numbers and names
- A seam is divided into the fewest equal parts, at least two, that are no longer than the mark spacing on its longer side. Each part is marked at its middle, and marks are numbered from the start of the seam's first edge.
- A mark that falls on a corner inside its own edge is square to the segment that ends there. At a corner of 90° or sharper, it goes only the way that has room. If that's an outside corner with no allowance, the mark is just a dot, with its number.
- The strokes of two marks that face each other each stop halfway, and leave no gap. Across a gore's point or a dart, they look like one line through both sewing lines.
- Where two numbers' usual places overlap, both move.
- A number may cross the grain line, the sewing line and its own mark. A mark may cross the panel's name, and a name that has moved may cross the grain line and the sewing line.

### The roll
- Panels that go end to end lie against the roll's lower edge, and none is turned.
- In a nested layout, straight sides that run along or across the roll can be exactly the gap apart. Slanting sides, corners and curves are left a little further apart, and shallow hollows aren't used.
