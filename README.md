# sailcheck

sailcheck is a command that checks a sail's design before any cloth is cut, and writes the file that a cutting machine follows.

A sail is sewn from flat panels. Its design gives each panel's sewing line and the direction of its grain, and says which edges are sewn together. sailcheck compares the lengths of those edges, adds the extra cloth that each seam or hem needs (its *allowance*), and puts numbered marks along both sides of each seam, so that they can be lined up. It then lays the panels out on a roll of cloth.

A panel is *held back* if it's too wide for the roll on its grain, or if one of its seams doesn't match. It's then flagged in the report and left out of the cutting file, and the other panels are still written.

## Cutting a sail
Run these commands in the project's folder. They build the program, pack the example's JSON into a binary design file, and write its cutting file as DXF.

    stet release -o out/sailcheck
    out/sailcheck pack examples/jib.json -o out/jib.sail
    out/sailcheck cut out/jib.sail -o out/jib.dxf

The last command prints this report. All lengths are in millimetres.

    Dinghy jib: roll 914 mm wide, seams to match within 1.5 mm

    Seam  Kind    First          Length  Second         Length  Difference  Marks  Result
       1  felled  jib 1/upper  1852.466  jib 2/lower  1852.000       0.466      5  ok
       2  lap     jib 2/upper  1404.486  jib 3/lower  1404.000       0.486      4  ok
       3  lap     jib 3/upper   956.402  jib 4/lower   956.000       0.402      3  ok
       4  lap     jib 4/upper   508.257  jib 5/lower   508.000       0.257      2  ok

    Panel  Grain    Length    Width  Result
    jib 1      0  2377.581  895.000  ok
    jib 2      0  1933.623  850.000  ok
    jib 3      0  1477.720  832.000  ok
    jib 4      0  1029.720  827.000  ok
    jib 5      0   581.720  830.000  ok

    0 seams mismatched, 0 panels too wide.
    5 of 5 panels can be cut, from 7480.364 mm of cloth.

The first table compares the two sides of each seam. The second gives each panel's size along the roll and across it, with its allowances.

**Check the exit code before you cut.** It's 0 if every panel can be cut, 1 if any is held back, and 2 if the command couldn't do its job.

You can also get the report alone, save cloth by nesting the panels, or draw a picture of the roll. The last of these tries a narrower roll, which holds one panel back, and the picture shows that panel in red.

    out/sailcheck check out/jib.sail
    out/sailcheck cut out/jib.sail --nest -o out/jib.dxf
    out/sailcheck draw out/jib.sail --roll 850 -o out/jib.svg

To describe your own sail, start from examples/jib.json. [FORMAT.md](FORMAT.md) explains its fields, the design file and the DXF.

## What's proved, and what's only tested
Stet's compiler proves these rules for every design. Each proof covers one step of the work, in runs that don't stop on an internal error (a *panic*).

- Both sides of a seam get the same number of marks, in matching order. Finding which way the two edges run is only tested.
- Each edge is given exactly one allowance. That the cut really is that far from the sewing line is only tested.
- A panel is turned by its own grain angle, and after that at most end for end, whatever the roll's width. The accuracy of the turn is only tested.
- A panel is held back exactly when its cut is wider than the roll, or the sides of one of its seams differ by more than the tolerance. Measuring the lines and arcs is only tested.
- No cut leaves the roll, and no two are closer than the gap that you ask for. With `--nest`, that's because the layout is checked on every run. How the check measures a distance is only tested.
- Each panel that isn't held back is drawn once for the cutting file, and no others are. Writing those shapes as DXF is only tested.
- A design file with a wrong checksum is refused. No command saves over a file that it has found to be a JSON source, and only `pack` saves over one that it has found to be a design. Telling those from a file's bytes is only tested.

The shapes of corners and openings, the places of numbers and names, the report's words and the picture are only tested. So is that a command passes its options and each step's answer on to the next. **No real cutter or CAD program has read the DXF.**

The rest of this page is fine print. It gives the [known limits](#known-limits), the rules for each part of the work, and [the proofs and tests in full](#the-proofs-in-full). [NOTES.md](NOTES.md) has the rules that must always hold, and some smaller ones.

## Known limits
### A panel can be held back or refused when you wouldn't expect it
- A stub too short to see can hold a panel back. A corner is judged by the two segments that meet there, so a stub of 0.01 mm can turn its mitre into a step that stands out.
- A slot's wide hem can pass through its panel, stand out on the far side, and hold the panel back.
- A curved panel that's exactly as wide as the roll can be held back by 0.002 mm.
- A fine, curved dart can be refused as crossing itself, though its arcs don't cross.

### The cut can differ from what you drew
- A wide hem that turns away within its first 10 mm can lose that stretch to a mitre, with no flag. To keep a straight stretch that's so short, make it an edge of its own.
- Lengths follow the true arcs, but the cutting file has short lines in their place, and a panel's width is measured on those. The sewing line strays by at most about 0.01 mm. The cut can stray by some tenths of a millimetre, at an arc's mitre or around a tight arc with a wide allowance.

### Marks, numbers and names can mislead
- No output records `--curve-marks`. Use the same MM for all of a sail's panels, including any that you cut again, or their marks won't pair up.
- On a spike about 0.001 mm wide, a mark's stroke can go the wrong way.
- Where marks are about 10 mm apart, or crowd a sharp point, 4 mm numbers can cross other ink although smaller ones might not.
- A number or a name may cross the cut if there's no room for it even at 0.5 mm high, as on a sliver with no allowance.
- While nested panels are still on the roll, a number can be nearer to a neighboring panel's mark than to its own, since nesting moves nothing on a panel. It's still inside its own cut.
- Two different names can look the same on the cloth. They may differ only by a space at the end, or by characters past U+FFFF, such as most emoji, which all become `?` in the DXF.
- Names aren't refused or shortened for DXF, whose limit is 255 characters to a line. There, each character outside ASCII, and each `\`, `%` or `^`, takes seven. So 37 of them are over the limit, and an old reader may refuse the file.

### Files and layouts
- `pack` can replace a good design with one that the other commands refuse, since it checks only ranges and names, and not outlines or links.
- Another program could change an output file between sailcheck's look at it and the save.
- Nesting finds a short layout, and not always the shortest. Larger designs nest less tightly.

## Output files
**A refused design writes nothing, and leaves any older output of that name as it was,** so check the exit code before you cut from that file. Otherwise the output is replaced, even if every panel is held back.

**No command replaces a JSON source, and only `pack` replaces a design.** That goes by a file's contents, and not its name: a source begins with `{`, after any byte order mark and white space, and a design begins with `SAIL`. The command then exits with 2, prints no report and leaves the file as it was.

## The roll and nesting
Panels go end to end in the design's order, unless you ask for more. `check`, `cut` and `draw` all take these options, and use the same layout.

| Option | What it does |
|-|-|
| `--roll MM` | It replaces the design's roll width. |
| `--nest` | It lays the panels out in any order, side by side and into each other's hollows. A panel may be turned end for end, which keeps its grain along the roll. It's never turned by another angle, or flipped over. |
| `--one-way` | It turns no panel end for end, for cloth that has a direction. Without `--nest`, it changes nothing. |
| `--gap MM` | It sets the least distance between two cuts, measured the shortest way, nested or not. It's 20 unless given, and may be from 1 to 1000, with up to three places. |

**Nesting never takes more cloth than going end to end,** or than it would with `--one-way` added, since that layout is looked for too, on a second core. The search stops after a fixed amount of work, and not at a time, so the same design and options always give the same layout. It takes about 3 seconds for a sail of 20 to 200 panels, and 4 to 15 for 1,000. The radial mainsail in test/designs goes from 98.4 m of roll to 28.8 m, or 33.7 m with `--one-way`.

The same panels are held back as without nesting, and take no cloth. A turned panel is turned whole, lettering and all, and none of these options changes what's drawn on a panel or where. A cut may touch either edge of the roll. The picture draws its panels in the design's order, nested or not.

With `--nest`, the report ends with the saving against going end to end with the same gap, and with the share of the cloth that's inside the cuts, less their openings, rounded down.

## Corners
Outside corners are mitred: the two cutting lines meet where they cross, and a wider allowance ends there, on the narrower one's line. If the edges are so nearly in line that the narrower line would run on past the corner for more than twice the wider allowance, the cut steps from one to the other. That holds however short the wider edge is, and whatever is at its other end.

**At any other corner, if the wider edge is too short for its mitre,** the narrower line runs on until it meets the next cutting line, and the short edge keeps only what's inside it. The same limit applies, and past it the cut steps. Within that limit, a mitre may also trim the end of a later edge's allowance that stands out past the narrower line.

Where the allowance changes along a straight side, the cut steps, at whatever angle that side is drawn.

A corner is judged by the two segments that meet there, however short they are. But **an outside corner also steps if it would step were the wider edge a long straight line,** from that corner through its own point 10 mm along, or its end if it's shorter. So a corner that's rounded with a 40 mm hem, between hems of 12, steps at a radius of 14 mm or more, and is mitred at 13.

## Openings
Where allowances meet across a narrow slot, no slit is cut between them. **Each opening that they leave behind it gets its own closed cut,** after its panel's pen work and before its outer cut. An opening moves and turns with its panel, and shows in the picture. It's scrap, so "inside the cut" below means outside every opening. Nothing is nested in one, and it changes no size, flag or place.

## Marks
A mark is a stroke that's square to its seam. Going in, it runs 10 mm, or halfway to where it would next meet the panel's sewing line, whichever is less. Going out, it runs across the allowance as far as the cut. But if it would meet the sewing line again on the way, as in a dart, it stops halfway there.

**For closer marks on curved edges,** give `check`, `cut` or `draw` the option `--curve-marks MM`, in any mix with the others. MM may be from 10 to 1000000, with up to three places. A sewn edge that's curved is then marked as though the design's mark spacing were MM, unless the design's is less. An edge is curved if any of its segments is an arc, however slight. An edge of straight segments is straight, even if it bends.

Straight edges keep the design's spacing, **except that a straight edge that's sewn to a curved one gets the closer marks too,** since every mark needs its mate. The option changes no cut, no panel's place and no flag. It's the only one that changes the pen's work on a panel, and with the same MM, that work is the same nested or not.

## Numbers and names
A mark's number is usually 12 mm high, and 28 mm in from the sewing line. It stays there if it's wholly inside the cut, nearer to its own mark than to any other on its panel, and clear of the panel's name, of every other mark's stroke and of every other number's usual place. Each character is taken to be as wide as it's high, and boxes that only touch are clear.

Any other number moves to a place that's inside the cut and nearest to its own mark, up to 100 mm from that mark along the seam or across it. It's made smaller, in steps, only as far as it takes to fit and to keep clear of other numbers, marks and the panel's name. Below 4 mm it shrinks only to fit. At 4 mm or less it may cross them, if there's no clear place at its size.

Where two marks fall on one point, as at the point of a fine dart, each number goes on the side of its own mark's stroke.

**The smallest size is 0.5 mm.** If no place is found even for that, the number is drawn 0.5 mm high and centred on its mark.

A panel's name stands above its grain line, halfway across the panel. It's up to 50 mm high, or a sixth of the panel's width, and is made smaller until it's inside the cut. If that leaves it on the scrap, it moves to a place on the cloth, and is drawn about as large as the room allows. So does a name that's been made smaller than 4 mm, if there's room for one half as high again. It's never below the smallest size. If there's no room anywhere even for that, it stays above the grain line.

## The proofs in full
Each proof covers one step of the work, and all but the last are about runs that don't panic. Three things that they rely on are only tested: that a command passes on its options and each step's answer, that lines and arcs are measured rightly, and that the shapes are written rightly as DXF. Nothing is proved of the SVG.

- **Marks.** Both sides of a seam get the same number of marks, at least two. Paired marks are the same share of the way along each side, and in matching order, whether the edges run the same way or opposite ways. Each panel gets its own mark of each pair exactly once, and no others. Each mark is drawn as one stroke and one number. The stroke goes 10 mm in, or halfway across the panel if that's less. It's only tested that the program finds which way the edges run, finds the point that's so far along an edge, and measures across the panel. So are a stroke's outer end, and a number's digits and place.
- **Closer marks.** With `--curve-marks`, neighboring marks on an edge that has an arc are never more than MM apart along it, and no seam has fewer marks than without. A seam with no arc keeps the design's spacing. Beyond its first two marks, a seam has no more than its spacing needs. Marks change no panel's cut, openings, size or flags. It's only tested that they move no panel on the roll, and that the report counts the marks that are drawn.
- **Allowances.** Each edge is given exactly one allowance: the one for its side of its seam, or else its hem. Each panel's cut is worked out once, from its own sewing line and its own allowances. A seam is refused exactly when it names something that doesn't exist, sews an edge twice or sews a hemmed edge. It's only tested that the cut really is that far from the sewing line, that its corners have the right shape, and that its openings are found.
- **Grain.** A panel's cut, openings, sewing line and marks are turned together by its own grain angle, whatever the roll's width or the options. Laying the cut on the roll then only slides it, or turns it by exactly 180°, and with `--one-way` only slides it. `--roll` changes nothing in the design but the roll's width. The accuracy of the turn to the grain is only tested, since it's worked in floating point.
- **Flags.** A panel is held back exactly when its cut is wider than the roll, or the sides of one of its seams differ by more than the tolerance. The report's exit code is 1 if any panel is held back, and 0 if none is. It's only tested that the command exits with that code, and that the right words flag a seam or a panel.
- **The roll.** No cut leaves the side of the roll or starts before 0, no two are closer than the gap or one inside the other, and the layout is no longer than going end to end. With `--nest`, that's because **the search's answer is checked on every run,** and the panels go end to end if it fails. The check is proved to miss no pair of panels. Letting panels turn end for end never takes more cloth than `--one-way`. How the check lists a cut's sides, measures between two of them, and tells whether one cut is inside another is only tested.
- **The cutting file.** Each panel that isn't held back is drawn once, and no others are. They come in the order in which they start along the roll, and in the design's order on a tie. After the pen's work on a panel, the knife follows each opening that was found and then the outer cut, at the panel's place in the layout, and cuts nothing else. A mark's number is turned exactly when its panel is. A panel's name is never made less than 0.5 mm high. It's only tested that the sewing line, the grain line and the name are drawn, and are moved and turned with their panel.
- **Files.** No bytes can make the reading of a design file panic, and no file with a wrong checksum is accepted. The checks of outlines and seams come after that, and aren't proved never to panic. No command saves over a file that it has just found to be a JSON source, and only `pack` over one that it has found to be a design. Telling those from a file's bytes is only tested.

## The tests in full
- The geometry is tested on hand-worked and generated panels: arcs, crossings, allowances, mitres, steps and grain.
- That every opening is cut, with no slit and no loss of cloth, is tested on generated collars and tangles of lines. test/scrap.py measures 12,500 openings in one panel, in the DXF and the SVG.
- That a panel is cut the same, to the micrometre, whichever edge is listed first and whichever way round it's drawn, is tested on generated panels. A few mirror images are tested too.
- That paired marks land together is tested on generated seams of lines and arcs.
- That `--curve-marks` moves no panel is tested on generated designs, nested and not, and on the mainsail's DXF. test/curve_marks.py checks that it writes the same files as packing 1,000 curved panels again with that spacing, and measures marks 10 mm apart on panels of 100,000 segments.
- That a stroke stays on its panel and stops short of any other sewing line is tested on generated panels with darts and slots. It's measured on gores in the DXF and the SVG.
- Where the marks' numbers go, and that they keep clear of each other, of other marks and of the name, is tested on generated panels, and measured in the DXF and the SVG. That a name is inside the cut wherever there's room, and off any opening, is tested on generated panels.
- That the search's layouts pass the check, start at 0 and are short is tested on hand-worked and generated panels. So is that everything on a turned panel turns with it. test/nesting.py and test/nesting_largest.py measure the gaps, the pieces and the report's figures from the DXF, and compare the SVG with it. They allow 10 seconds for 200 curved panels, and a minute for 1,000 with one of 100,000 segments.
- The report, the DXF and the SVG are tested, and so is every flag in them, on generated designs. test/cutting.py writes its own designs and measures the DXF, with 1,000 panels, with 100,000 segments in one panel, with 80,000 marks 10 mm apart, and at the format's largest coordinates.
- A design reads back as it was written, and an output is whole or absent after a crash. Both are tested.
- Every save first checks that the output isn't the input. Arithmetic after the design file has been read is checked for overflow as it runs.

## Finding your way in the code
The modules are in src/, with their tests beside them in .tests files. No two depend on each other.

| To change | Start in | Then see |
|-|-|-|
| The commands and their options | main | rules, file_kind |
| How a design is read and checked | sail | design, source, design_reader, design_writer, outline, allowances |
| The shape of a cut | offset | strip, corners, rim, boundary, opening |
| Which panels are cut, and where | plan | pieces, marks, flags, layout, nesting, layout_check, gap_check |
| The search for a nested layout | search | batch, board, no_go, cover |
| What the pen draws | drawing | strokes, numbers, names, lettering, midline |
| What's printed or written | report, dxf, svg | cutting_order, units |

The tests share their designs in samples.tests, their own geometry in measure.tests, and their reading of a drawing in drawn.tests. The scripts in test/ run the built program on large designs, and share test/helpers. To check a change, run `stet prove --thorough` and then `stet test --thorough --scripts`.
