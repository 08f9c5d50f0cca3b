# Notes

## Open questions
- **Does the loft already have a file layout?** SPEC.md calls the design file invented and gives no layout, so this project defines one.
- **Can a design's outlines already include cloth for seams?** Taken as no: a design always holds sewing lines, and only the cutting file holds allowances.
- **Can a panel be drawn face down?** Taken as no: every panel is drawn as seen from the same side of the sail, clockwise or not. That decides which ends of two joined edges meet.
- **Should a flagged panel still be cut?** Taken as no, since cloth can't be uncut. A panel that's too wide, and both panels of a seam that doesn't match, are left out of the cutting file. The others are written.

## Rules that must always hold
1. Both sides of a seam get the same number of marks, in matching order, even when the edges run opposite ways.
2. An allowance is never added twice, and no edge goes without its own.
3. A panel is never turned off its grain to make it fit.
4. Nothing is cut off the side of the roll or out of another panel, and a panel that's left out is always flagged.
5. A seam whose sides differ by more than the tolerance is always flagged.
6. A damaged design is refused, and a design is never overwritten by its own output.
