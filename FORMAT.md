# File formats

## The design file
Numbers are little-endian. A length is an `i32` in micrometres, and the y axis points up. A name is a `u8` size and then 1 to 255 bytes of printable UTF-8. A list is a `u32` count and then its items.

| Part | Its fields, in order |
|-|-|
| File | `SAIL`, the `u8` version 1, name, roll width, tolerance, mark spacing, list of seam kinds, list of panels, list of seams, and the `u32` CRC-32 (as in zip) of all that comes before it |
| Seam kind | name, allowance on the seam's first edge, allowance on its second |
| Panel | name, `i32` grain angle, list of at least one edge |
| Edge | name, hem, list of at least one segment |
| Segment | x, y, bow |
| Seam | five `u32` positions, from 0: its kind, the first edge's panel, the first edge, the second edge's panel, the second edge |

- **Outlines are sewing lines,** with no allowance in them. Draw every panel as seen from the same side of the sail. It may run clockwise or counterclockwise.
- **A segment** starts at (x, y), and ends where the panel's next segment starts. The last ends at the first. Its bow is how far its middle stands to the left of its chord: 0 for a line, and up to half the chord for a circular arc, negative for one that bows right.
- **A seam** joins two whole edges, so where one side of a panel meets two panels, make it two edges. An edge that's in no seam gets its hem as its allowance.
- **The grain angle** is the direction in the panel that has to lie along the roll's length, in thousandths of a degree counterclockwise from the x axis.
- **The tolerance** is how much the two sides of a seam may differ in length. **The mark spacing** is the most that neighboring marks may be apart along a seam.

| Field | Range |
|-|-|
| x, y, bow | -200 m to 200 m |
| allowance, hem | 0 to 1 m |
| roll width | 0.001 mm to 1,000 m |
| tolerance | 0 to 1,000 m |
| mark spacing | 10 mm to 1,000 m |
| grain angle | -360° to 360° |

## A design in JSON
`sailcheck pack` makes a design file from JSON with the same fields, as in examples/jib.json. Lengths there are in millimetres and angles in degrees, with up to three places. A seam names its kind, and each side as `["panel", "edge"]`. `hem` and `bow` are 0 if they're left out.

## The cutting file
It's ASCII DXF R12, in millimetres. The x axis runs along the roll, and y runs across it from 0 to the roll's width. Comments (code 999) at the top name the design and any panels that were held back. Panels come in the order in which they start along the roll, and in the design's order on a tie. Each one's pen work comes first, then any openings, and then its outer cut. The text on a panel that's turned end for end has a rotation (code 50) of 180.

| Layer | Tool | What's on it |
|-|-|-|
| CUT | knife | a closed polyline for each panel, with its allowances, and one for each opening in it |
| SEW | pen | the sewing line |
| MARK | pen | a stroke for each alignment mark, across the sewing line and the allowance, as README.md describes |
| GRAIN | pen | a line along the grain |
| LABEL | pen | the panel's name, and each mark's number: `3-2` is seam 3, mark 2 |
