# condition-map

Reads the damage outlines from layered photographs of an artwork, aligns them through exact
transforms, and prints the affected area by layer and kind of damage. It refuses to measure through
an uncalibrated view. Landmarks can fit the transforms, and check them. Trace the painting's edge,
and it also gives the damage as a share of the surface.

    stet release -o out/condition-map
    out/condition-map examples/panel.txt

```
Layer    Damage      Outlines  Area (cm²)
visible  flaking            1       15.00
visible  crack              1        1.51
visible  (all)              2       16.51
uv       flaking            1       18.75
xray     paint loss         1        7.39
(all)    flaking            2       29.38
(all)    crack              1        1.51
(all)    paint loss         1        7.39
(all)    (all)              4       31.34

Measured through:
  uv -> visible (line 8)
  xray -> uv -> visible (lines 9, 8)
```

`--places N` rounds to N decimal places and not 2, `--exact` prints fractions however long they
are, and a file of `-` is standard input. **Overlaps count once:** each row is the area that its
outlines cover together, once they're aligned, so a total can be less than the sum of its rows.

## The survey file

```
layer visible calibrated              # or uncalibrated
layer uv calibrated
reference visible: 400 px = 10 cm     # any unit, and just one reference
register uv to visible: scale 2/3 then shift 12 -4.5
damage uv paint loss: 0,0 120,0 \
  120,90 0,90
```

Statements can come in any order, and `#` starts a comment. A line that ends with `\` goes on in the
next, across blank lines and comments, but only once its statement's colon has been given. Any other
`\` outside a comment makes the file invalid, even in a name or a unit. So a `layer` statement is
always one line.

Numbers are written as `12`, `-0.25` or `2/3`, and are taken exactly. A layer's name is one word,
with no kind of space inside it, not even a no-break one. A kind of damage may be several words. An
outline lists its corners in its own layer's pixels, and closes itself.

**An outline has no holes.** Draw a loss around an island of sound paint as pieces of the same kind,
which may touch or overlap.

**A survey doesn't mark its end,** and its last line needs no line break. So a file that was cut
short may still be valid, and is then measured as it stands.

A registration takes the first layer's pixels to the second's, and is followed in either direction.
Its steps apply from left to right.

| Step | Takes x, y to |
|-|-|
| `same` | x, y |
| `shift X Y` | x + X, y + Y |
| `scale X Y`, or `scale S` for both | X x, Y y |
| `shear X Y` | x + X y, y + Y x |
| `rotate COS SIN` | COS x - SIN y, SIN x + COS y |
| `rotate DEGREES` | the same, for a multiple of 90 |
| `matrix A B C D E F` | A x + B y + C, D x + E y + F |

A rotation is about 0,0, and is clockwise on an image whose y runs down. It has to be exact, as
`rotate 3/5 4/5` is. Write `rotate 1.5`, and the error gives an exact one that's within 0.001
degrees. Coefficients from other software can go in a `matrix`, but check their order: SVG's
`matrix(a b c d e f)` is `matrix a c e b d f` here. A number never has a space in it, so
`scale 1 1/2` is two numbers, and one and a half is `3/2`.

## Shares of the surface

A survey may have one `surface`, which traces the painting's edge on any layer. Its corners are
written as an outline's are, but it isn't damage, so it adds no row and isn't counted as an outline.
This is examples/surface.txt:

```
layer visible calibrated
layer xray calibrated
reference visible: 10 px = 1 cm
register xray to visible: scale 2
surface xray: 0,0 150,0 150,100 0,100
damage visible flaking: 0,0 60,0 60,40 0,40
damage visible loss: 270,0 330,0 330,100 270,100    # half is beyond the edge
```

```
Layer    Damage   Outlines  Area (cm²)  Share (%)
visible  flaking         1       24.00       4.00
visible  loss            1       60.00       5.00
visible  (all)           2       84.00       9.00
(all)    flaking         1       24.00       4.00
(all)    loss            1       60.00       5.00
(all)    (all)           2       84.00       9.00

Surface: 600.00 cm² (line 5)
```

A share is the percentage of the surface that the row's outlines cover. **Damage beyond the edge
counts in the area, but not in the share.** A share is printed as an area is: rounded to the same
places or as a fraction, and with "under", "at least" or "refused" by the same rules.

A surface is refused whenever an outline in its place would be, as when it has fewer than three
corners, crosses itself or is on a layer that can't be measured. A message at its line says why, the
exit code is 1, and its area and every share read `refused`. The damage is still measured.

## Landmarks

A landmark is one spot, such as a nail, and its place on two or more different layers. Its name may
be several words, and no two share one. A survey with landmarks needs one tolerance, which is zero
or more, in the reference's unit, spelled the same. This is examples/landmarks.txt:

```
layer visible calibrated
layer uv calibrated
layer xray calibrated
reference visible: 10 px = 1 cm
tolerance: 0.05 cm
register uv to visible: fit
register visible to xray: scale 2    # written backwards
landmark top left nail: visible 10,20 uv 0,0 xray 5,10
landmark top right nail: visible 210,20 uv 100,0 xray 105,10
landmark knot: visible 212,220 uv 100,100
landmark signature: visible 10,220 uv 0,100
damage uv loss: 0,0 50,0 50,50 0,50
damage xray loss: 60,60 80,60 80,80 60,80
```

```
examples/landmarks.txt:3: xray isn't measured: landmarks miss the tolerance (see lines 8, 9)
examples/landmarks.txt:8: landmark top left nail misses the tolerance: visible and xray land 1.68 cm apart
examples/landmarks.txt:9: landmark top right nail misses the tolerance: visible and xray land 15.83 cm apart
Layer  Damage  Outlines       Area (cm²)
uv     loss           1           100.50
xray   loss      0 of 1          refused
(all)  loss      1 of 2  at least 100.50
(all)  (all)     1 of 2  at least 100.50

Measured through:
  uv -> visible (line 6)

Landmarks:
  visible and uv: 4 of 4 within tolerance, widest gap 0.05 cm (line 8)
  visible and xray: 0 of 2 within tolerance, widest gap 15.83 cm (line 9)
```

`fit` stands alone, with no other step. It's the exact `matrix` that takes all the landmarks that
both layers have from the first layer to the second, with the least sum of squared misses in the
second's pixels. It needs three that aren't in one line on the first layer, and mustn't flatten the
image. It's then a registration like any other, and chains still have to agree exactly.

**A fit can't check a landmark if all of its other landmarks lie exactly in one line** on its first
layer, as two always do. It matches that landmark perfectly, even if it was marked in the wrong
place. Each fit that has such landmarks, calibrated or not, gets a line at the end of the report's
Landmarks section, which changes no figure and no exit code:

```
  fit of uv to visible (line 5): can't check the landmark on line 9
```

**Landmarks that are only nearly in a line get no warning,** though a pixel's error in them can
double an area. So spread four or more across the image. Even then, a fit takes up part of a slip,
and the rest can show at other landmarks: in examples/landmarks.txt, only the knot is off, by
0.2 cm, and each of the fit's gaps is 0.05 cm.

A landmark that's on the reference pairs it with each of its other layers, and any other pairs every
two of its layers. Both places are carried to the reference by calibrated chains, and their distance
there is the gap. A pair isn't checked if either layer has no calibrated chain, or has calibrated
chains that disagree.

A pair fails if its gap is above the tolerance, by however little. That stops both layers, except
one that's on every calibrated chain of the other, as the reference always is. It also stops every
layer that has a calibrated chain through one of those. A stopped layer is refused like any other.

The report has a line for each two layers that a landmark pairs. Gaps round up, to as many places as
areas have, or to 6 with `--exact`.

## What's refused

    out/condition-map examples/faults.txt

```
examples/faults.txt:2: uv isn't measured: its calibrated chains to visible disagree (see line 7)
examples/faults.txt:4: detail isn't measured: every chain to visible involves an uncalibrated view: xray (line 3)
examples/faults.txt:7: chains from visible to uv disagree: 1,0 lands at 201/100,0 by line 7, but at 2,0 by line 6
examples/faults.txt:11: outline crosses or touches itself: the edge from 100,0 to 140,40 meets the edge from 140,0 to 100,40
Layer    Damage   Outlines     Area (cm²)
visible  flaking    1 of 2  at least 4.00
uv       crack      0 of 1        refused
detail   crack      0 of 1        refused
(all)    flaking    1 of 2  at least 4.00
(all)    crack      0 of 2        refused
(all)    (all)      1 of 4  at least 4.00
```

Problems go to standard error, and the rest is still measured. The exit code is 0 if there were
none, 1 if there were some, 2 if the file or the options can't be read (and then no areas are
printed), and 3 if the report couldn't be written.

## What's proved and what's tested

The proofs begin with a survey that has been read, and hold for runs that finish. They say where
each corner lands and which outlines go into each figure. **Working out the area that those outlines
cover is only tested,** and every area and share rests on it. That goes both for the exact area and
for the narrow range around it that's used where corners are long fractions (see Speed).

A chain here is any series of registrations, followed in either direction, that visits no view
twice. It's calibrated if all of its views are. A pair is a landmark's places on two layers.

Proved:
- **Nothing is measured through an uncalibrated view, and no corner drifts.** A measured outline's
  layer has a calibrated chain to the reference, and each corner lands exactly where that chain's
  registrations take it, one at a time.
- **It doesn't matter which calibrated chain is picked.** They all take each measured corner to the
  same place.
- **A refusal has a cause.** A layer is refused for having no chain only if it has none, and for
  calibration only if every chain has an uncalibrated view. Any other refusal of a layer names
  registrations that really disagree with another chain, or landmarks that each have a pair that
  fails. So if all chains agree and no pair fails, a layer with a calibrated chain is never refused.
- **A refusal for calibration names the views responsible:** every uncalibrated view on any of the
  layer's chains, and no calibrated one. Those that it suggests calibrating are the fewest that
  would clear a chain.
- **No disagreement is missed or invented.** If two chains between the same layers disagree, a
  registration on one of them is reported. Each report gives a real way between that registration's
  layers, and a point that really lands at the two different places given.
- **No gap is measured through an uncalibrated view, and none is misjudged.** A checked pair's
  layers both have calibrated chains, and its gap is exactly what any of them give. It fails if
  that's above the tolerance, and not otherwise.
- **A pair is checked wherever it can be,** which is proved only for a survey whose chains all
  agree. There, every pair is checked if both of its layers have calibrated chains.
- **Nothing is measured on or through a layer that a landmark stops.** Each layer that a failed pair
  stops, by the rules above, is refused, and its refusal names every landmark that stops it.
- **No other matrix fits better than `fit` does,** given the places that two layers share, in any
  order.
- **A row leaves nothing out quietly.** Each outline is counted in the row for its layer and kind,
  and in its three totals, and in no other row. A row's area comes from just its measured outlines,
  at the reference's scale. If any weren't measured, it reads "at least" or "refused".
- **The surface is no part of any row's area or count.** Those come from the row's damage alone, and
  no outline is left out on the surface's account.
- **The surface is measured as an outline is:** just where every calibrated chain takes it, and
  never through an uncalibrated view or a stopped layer. It's refused only for a flaw that's found
  in it, or because its layer is refused.
- **A share is the row's overlap with the surface,** as a percentage of the surface. The overlap is
  the sum of their two areas, less the area that they cover together. A share is refused if the
  surface is, and is otherwise exact, a lower bound or refused just as the row's area is.
- **A figure that's rounded from a range is printed just as the exact one would be,** provided that
  the ranges hold the exact areas. A range is used only if all of it would be printed the same, and
  never with `--exact`. If a share's range doesn't settle it, the share is worked out exactly, or
  is zero for damage that's found to be clear of the surface.
- **No share is above 100.** That's checked on every call that works one out, and the run would stop
  before printing one. Rounding is proved not to take a share above 100.
- **Every fault that's found is reported** at its own line, before any area is printed. That covers
  disagreements, failed pairs, flawed outlines, refused layers that have outlines, and a refused
  surface. Unless the report can't be written, the exit code is 1 if there's any such fault, and 0
  if there's none.
- **A step that's accepted means what the table above says,** given its name and its numbers. Steps
  apply from left to right, a registration that's followed backward takes every point back, and a
  rotation that's accepted changes no area.
- **Arithmetic on fractions is right:** adding, subtracting, multiplying, dividing, comparing and
  rounding. That a common factor divides exactly is checked on every call that cancels one.

Only tested, against slow, plain models:
- The area that outlines cover, with overlaps counted once. So it's also only tested that "at least"
  is a true bound, and that the check on shares never stops a run.
- That a range holds the exact area, and that damage that's found to be clear of the surface is. So
  it's also only tested that every printed area and share is the exact figure, rounded once.
- That a survey prints the very same rows, sections and other messages with a surface as without.
- Whether an outline crosses itself. The proofs only say that one with a flaw that's found is
  reported and never measured, and that no other is left out unless its layer is refused.
- That each view that a refusal names is on one of the layer's chains.
- That a disagreement refuses just the layers whose own calibrated chains disagree, and leaves just
  their pairs unchecked.
- That a landmark makes no other pairs and stops no other layers than the rules say, and that a
  printed gap is rounded up.
- That there's a fit just if three places aren't in a line, and that it's the very same matrix in
  any order.
- That the report names just the landmarks that a fit would match wherever they were marked on its
  second layer.
- That a line is continued only after its colon, and that a stray `\` never joins two statements.
- The whole command, on random surveys: reading the file's words and numbers into layers, the scale,
  steps, outlines, the surface, landmarks and the tolerance, the line numbers that they get, which
  rows are shown, and the text of the rows, shares, chains, gaps and messages.

Only tested by examples: the errors for a file that can't be read, finding the landmarks that a
fit's two layers share, the advice on which views to calibrate as it's worded, and that a large
mosaic takes seconds.

## Speed

A thousand outlines of 20 corners, on three layers with 15-digit coefficients, took 0.4 s, and
50,000 took 24 s and 1.4 GB. A crack that's traced on two layers with 20,000 corners each takes
under a second, whichever way it runs. Time grows with the square of the number of outlines that are
piled on the same spot: 200 in one pile took 2 to 4 s.

A mosaic of 20 by 20 tiles, each fitted to a neighbor by landmarks with 12 decimals, and with 3,990
outlines, took 2 s and 0.4 GB. `python3 test/mosaic.py 20 20` writes it. **Time and memory grow with
the number of corners times the length of their chains,** since each fit in a chain makes a corner's
fractions longer, and more so if its landmarks have more decimals. 40 by 40 tiles took 9 s and
2.7 GB, and 400 tiles in a single chain took 7 s and 2.5 GB. So fit tiles by short chains.

Such a row is rounded from a very narrow range around its exact figure, which takes longer for more
places: the 20 by 20 mosaic took 27 s with `--places 255`. If a figure is so near a tie that its
range can't show how it rounds, that row is worked out exactly, which for a whole mosaic can take
minutes. So is a row whose damage lies right against the outside of the surface, with none inside.

A surface about doubles the time, and each row also takes time for each of the surface's corners: an
edge of 20,000 corners added 3 s to a table of 36 rows.

A fit to 100,000 landmarks, with all of their gaps, took about a second. A landmark that isn't on
the reference takes time and memory for every two of its layers: one on 500 layers took 2 s and
300 MB.

With many overlaps, `--exact` is slow, and its fractions are too long to read. A thousand flakes,
each traced on two layers, took 2 s to round, but over a minute to print as a fraction of 750,000
digits. A large mosaic takes longer still. `--places` prints the same exact figure, rounded once.
