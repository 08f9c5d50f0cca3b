# sailcheck

Checks a sail's binary design file before any cloth is cut. It compares the lengths of joined edges, adds each seam's allowances, and writes the cutting outlines with paired, numbered alignment marks. A panel that's too wide for the roll on its grain, or has a seam that doesn't match, is flagged and left out of the cutting file. The others are written.

Build it with `stet release -o out/sailcheck`, and then try the example:

    out/sailcheck pack examples/jib.json -o out/jib.sail       # make a design file from JSON
    out/sailcheck check out/jib.sail                           # report on its seams and panels
    out/sailcheck cut out/jib.sail -o out/jib.dxf              # report, and write the cutting file
    out/sailcheck cut out/jib.sail --nest -o out/jib.dxf       # the same, on less cloth
    out/sailcheck draw out/jib.sail --roll 850 -o out/jib.svg  # see it on a roll that's too narrow

Lengths are in millimetres, and `--roll` replaces the design's roll width. The exit code is 0 if every panel can be cut, 1 if any is flagged, and 2 if the command couldn't do its job.

**A refused design writes nothing, and leaves any older output of that name as it was,** so check the exit code before you cut from that file. Otherwise the output is replaced, even if every panel is held back.

**No command replaces a JSON source, and only `pack` replaces a design.** That goes by a file's contents, and not its name: a source begins with `{`, after any byte order mark and white space, and a design begins with `SAIL`. The command then exits with 2, prints no report and leaves the file as it was.

[FORMAT.md](FORMAT.md) describes the design file and the DXF, and [NOTES.md](NOTES.md) has the rules that must always hold, and some smaller ones.

## Nesting
Panels go end to end in the design's order, unless you ask for more. `check`, `cut` and `draw` all take these options, and use the same layout.

| Option | What it does |
|-|-|
| `--nest` | Lays the panels out in any order, side by side and into each other's hollows. A panel may be turned end for end, which keeps its grain along the roll. It's never turned by another angle, or flipped over. |
| `--one-way` | Turns no panel end for end, for cloth that has a direction. Without `--nest`, it changes nothing. |
| `--gap MM` | The least distance between two cuts, measured the shortest way, nested or not. It's 20 unless given, and may be from 1 to 1000, with up to three places. |

**Nesting finds a short layout, and not always the shortest.** It never takes more cloth than going end to end, or than it would with `--one-way` added, since that layout is looked for too, on a second core. The search stops after a fixed amount of work, and not at a time, so the same design and options always give the same layout. That's about 3 seconds for a sail of 20 to 200 panels, and 4 to 15 for 1,000. Larger designs nest less tightly. The radial mainsail in test/designs goes from 98.4 m of roll to 28.8 m, or 33.7 m with `--one-way`.

The same panels are held back as without nesting, and take no cloth. A turned panel is turned whole, lettering and all, and none of these three options changes what's drawn on a panel or where. A cut may touch either edge of the roll.

With `--nest`, the report ends with the saving against going end to end with the same gap, and with the share of the cloth that's inside the cuts, less their openings, rounded down.

## Corners
Outside corners are mitred: the two cutting lines meet where they cross, and a wider allowance ends there, on the narrower one's line. If the edges are so nearly in line that the narrower line would run on past the corner for more than twice the wider allowance, the cut steps from one to the other. That holds however short the wider edge is, and whatever is at its other end.

**At any other corner, if the wider edge is too short for its mitre,** the narrower line runs on until it meets the next cutting line, and the short edge keeps only what's inside it. The same limit applies, and past it the cut steps. Within that limit, a mitre may also trim the end of a later edge's allowance that stands out past the narrower line.

Where the allowance changes along a straight side, the cut steps, at whatever angle that side is drawn.

A corner is judged by the two segments that meet there, however short they are. But **an outside corner also steps if it would step were the wider edge a long straight line,** from that corner through its own point 10 mm along, or its end if it's shorter. So a corner that's rounded with a 40 mm hem, between hems of 12, steps at a radius of 14 mm or more, and is mitred at 13.

**That's the limit: a wide hem that turns away within its first 10 mm can still lose that stretch to a mitre, with no flag.** To keep a straight stretch that's so short, make it an edge of its own.

## Openings
Where allowances meet across a narrow slot, no slit is cut between them. **Each opening that they leave behind it gets its own closed cut,** after its panel's pen work and before its outer cut. An opening moves and turns with its panel, and shows in the picture. It's scrap, so "inside the cut" below means outside every opening. Nothing is nested in one, and it changes no size, flag or place.

## Marks
A mark is a stroke that's square to its seam. Going in, it runs 10 mm, or halfway to where it would next meet the panel's sewing line, whichever is less. Going out, it runs across the allowance as far as the cut. But if it would meet the sewing line again on the way, as in a dart, it stops halfway there.

**For closer marks on curved edges,** give `check`, `cut` or `draw` the option `--curve-marks MM`, in any mix with the others. MM may be from 10 to 1000000, with up to three places. A sewn edge that's curved is then marked as though the design's mark spacing were MM, unless the design's is less. An edge is curved if any of its segments is an arc, however slight. An edge of straight segments is straight, even if it bends.

Straight edges keep the design's spacing, **except that a straight edge that's sewn to a curved one gets the closer marks too,** since every mark needs its mate. The option changes no cut, no panel's place and no flag. It's the only one that changes the pen's work on a panel, and with the same MM, that work is the same nested or not. Use the same MM for all of a sail's panels, including any that you cut again, or their marks won't pair up.

## Numbers and names
A mark's number is usually 12 mm high, and 28 mm in from the sewing line. It stays there if it's wholly inside the cut, nearer to its own mark than to any other on its panel, and clear of the panel's name, of every other mark's stroke and of every other number's usual place. Each character is taken to be as wide as it's high, and boxes that only touch are clear.

Any other number moves to a place that's inside the cut and nearest to its own mark, up to 100 mm from that mark along the seam or across it. It's made smaller, in steps, only as far as it takes to fit and to keep clear of other numbers, marks and the panel's name. Below 4 mm it shrinks only to fit. At 4 mm or less it may cross them, if there's no clear place at its size.

Where two marks fall on one point, as at the point of a fine dart, each number goes on the side of its own mark's stroke.

**The smallest size is 0.5 mm.** If no place is found even for that, as on a sliver with no allowance, the number is drawn 0.5 mm high and centred on its mark, and may cross the cut.

A panel's name stands above its grain line, halfway across the panel. It's up to 50 mm high, or a sixth of the panel's width, and is made smaller until it's inside the cut. If that leaves it on the scrap, it moves to a place on the cloth, and is drawn about as large as the room allows. So does a name that's been made smaller than 4 mm, if there's room for one half as high again. It's never below the smallest size. If there's no room anywhere even for that, it stays above the grain line, and may cross the cut.

Names aren't refused or shortened for DXF, whose limit is 255 characters to a line. There, each character outside ASCII, and each `\`, `%` or `^`, takes seven. So 37 of them are over the limit, and an old reader may refuse the file. A character past U+FFFF, as most emoji are, becomes `?`.

## What's proved
Each proof covers one step of the work, and all but the last are about runs that don't panic. Three things that they rely on are only tested: that a command passes on its options and each step's answer, that lines and arcs are measured rightly, and that the shapes are written rightly as DXF. Nothing is proved of the SVG.

- **Marks.** Both sides of a seam get the same number of marks, at least two. Paired marks are the same share of the way along each side, and in matching order, whether the edges run the same way or opposite ways. Each panel gets its own mark of each pair exactly once, and no others. Each mark is drawn as one stroke and one number. The stroke goes 10 mm in, or halfway across the panel if that's less. Only tested: finding which way the edges run, finding the point that's so far along an edge, measuring across the panel, where a stroke's outer end is, and a number's digits and place.
- **Closer marks.** With `--curve-marks`, neighboring marks on an edge that has an arc are never more than MM apart along it, and no seam has fewer marks than without. A seam with no arc keeps the design's spacing. Beyond its first two marks, a seam has no more than its spacing needs. Marks change no panel's cut, openings, size or flags. Only tested: that they move no panel on the roll, and that the report counts the marks that are drawn.
- **Allowances.** Each edge is given exactly one allowance: the one for its side of its seam, or else its hem. Each panel's cut is worked out once, from its own sewing line and its own allowances. A seam is refused exactly when it names something that doesn't exist, sews an edge twice or sews a hemmed edge. Only tested: that the cut really is that far from the sewing line, the shape of its corners, and finding its openings.
- **Grain.** A panel's cut, openings, sewing line and marks are turned together by its own grain angle, whatever the roll's width or the options. Laying the cut on the roll then only slides it, or turns it by exactly 180°, and with `--one-way` only slides it. `--roll` changes nothing in the design but the roll's width. Only tested: how accurate the turn to the grain is, since it's worked in floating point.
- **Flags.** A panel is held back exactly when its cut is wider than the roll, or the sides of one of its seams differ by more than the tolerance. The report's exit code is 1 if any panel is held back, and 0 if none is. Only tested: that the command exits with that code, and the words that flag a seam or a panel.
- **The roll.** No cut leaves the side of the roll or starts before 0, no two are closer than the gap or one inside the other, and the layout is no longer than going end to end. With `--nest`, that's because **the search's answer is checked on every run,** and the panels go end to end if it fails. The check is proved to miss no pair of panels. Letting panels turn end for end never takes more cloth than `--one-way`. Only tested: how it lists a cut's sides, measures between two of them, and tells whether one cut is inside another.
- **The cutting file.** Each panel that isn't held back is drawn once, and no others are. They come in the order in which they start along the roll, and in the design's order on a tie. After the pen's work on a panel, the knife follows each opening that was found and then the outer cut, at the panel's place in the layout, and cuts nothing else. A mark's number is turned exactly when its panel is. A panel's name is never made less than 0.5 mm high. Only tested: that the sewing line, the grain line and the name are drawn, and are moved and turned with their panel.
- **Files.** No bytes can make the reading of a design file panic, and no file with a wrong checksum is accepted. The checks of outlines and seams come after that, and aren't proved never to panic. No command saves over a file that it has just found to be a JSON source, and only `pack` over one that it has found to be a design. Telling those from a file's bytes is only tested, and another program could still change the file between the look and the save.

## What's only tested, or checked at run time
- The geometry is tested on hand-worked and generated panels: arcs, crossings, allowances, mitres, steps and grain.
- That every opening is cut, with no slit and no loss of cloth, is tested on generated collars and tangles of lines. test/scrap.py measures 12,500 openings in one panel, in the DXF and the SVG.
- That a panel is cut the same, to the micrometre, whichever edge is listed first and whichever way round it's drawn, is tested on generated panels. A few mirror images are tested too.
- That paired marks land together is tested on generated seams of lines and arcs.
- That `--curve-marks` moves no panel is tested on generated designs, nested and not, and on the mainsail's DXF. test/curve_marks.py checks that it writes the same files as packing 1,000 curved panels again with that spacing, and measures marks 10 mm apart on panels of 100,000 segments.
- That a stroke stays on its panel and stops short of any other sewing line is tested on generated panels with darts and slots. It's measured on gores in the DXF and the SVG.
- Where the marks' numbers go, and that they keep clear of each other, of other marks and of the name, is tested on generated panels, and measured in the DXF and the SVG. That a name is inside the cut wherever there's room, and off any opening, is tested on generated panels.
- That the search's layouts pass the check, start at 0 and are short is tested on hand-worked and generated panels. So is that everything on a turned panel turns with it. test/nesting.py measures the gaps, the pieces and the report's figures from the DXF, compares the SVG with it, and holds the time limits: 10 seconds for 200 curved panels, and a minute for 1,000 with one of 100,000 segments.
- The report, the DXF and the SVG are tested, and so is every flag in them, on generated designs. test/cutting.py writes its own designs and measures the DXF, with 1,000 panels, with 100,000 segments in one panel, with 80,000 marks 10 mm apart, and at the format's largest coordinates. No real cutter or CAD program has read the DXF.
- A design reads back as it was written, and an output is whole or absent after a crash. Both are tested.
- Every save first checks that the output isn't the input. Arithmetic after the design file has been read is checked for overflow as it runs.
