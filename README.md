# condition-map

condition-map tells a conservator how much of a painting is damaged. You photograph the painting in
several ways, such as in visible light, in ultraviolet and by X-ray, and outline the damage on each
image. You describe all that in a text file, called a survey. The command aligns the images in exact
fractions, and prints the damaged area by image and by kind of damage. It refuses to measure through
an image whose geometry hasn't been checked.

## A first survey

This is examples/first.txt:

```
layer visible calibrated
layer uv calibrated
reference visible: 10 px = 1 cm
register uv to visible: scale 2
damage visible flaking: 0,0 60,0 60,40 0,40
damage uv flaking: 15,0 45,0 45,20 15,20
```

Build the command, and run it on that file:

    stet build -o out/condition-map
    out/condition-map examples/first.txt

```
Layer    Damage   Outlines  Area (cm²)
visible  flaking         1       24.00
uv       flaking         1       24.00
(all)    flaking         2       36.00
(all)    (all)           2       36.00

Measured through:
  uv -> visible (line 4)
```

- A **layer**, or view, is one image of the painting. You mark it **calibrated** if its geometry has
  been checked, and the command takes your word for that.
- The **reference** is the one layer that has a real-world scale. Here, 10 of its pixels are 1 cm.
  Everything is carried to the reference, and measured there.
- A **registration** says how one layer's pixels map onto another's. Here, 15,0 on uv is 30,0 on
  visible.
- A **chain** is a series of registrations that leads from one layer to another, and visits no view
  twice. It's calibrated if all of its views are, including the two at its ends. A layer is measured
  only if a calibrated chain leads from it to the reference.
- An **outline** lists the corners of one patch of damage, in its own layer's pixels.

**Overlaps count once.** Each row is the area that its outlines cover together, once they're
aligned. Half of each patch above lies on the other, so their total is 36 cm² and not 48.

Figures are rounded to the nearest, with halves up, and damage that would round to zero reads "under
0.01". `--places N` rounds to N decimal places and not 2, and `--exact` prints fractions however
long they are. A file of `-` is standard input.

For a fuller survey, with three layers and three kinds of damage, run this:

    out/condition-map examples/panel.txt

## The survey file

```
layer visible calibrated              # or uncalibrated
layer uv calibrated
reference visible: 400 px = 10 cm     # any unit, and just one reference
register uv to visible: scale 2/3 then shift 12 -4.5
damage uv paint loss: 0,0 120,0 \
  120,90 0,90
```

Statements can come in any order, and `#` starts a comment. A line that ends with `\` goes on in the
next, across blank lines and comments, but only once its statement's colon has been given. Any other
`\` outside a comment makes the file invalid, even in a name or a unit. So a `layer` statement is
always one line.

Numbers are written as `12`, `-0.25` or `2/3`, and are taken exactly. A layer's name is one word,
with no kind of space inside it, not even a no-break one. A kind of damage may be several words. An
outline closes itself, so its first corner needn't be repeated.

**An outline has no holes.** Draw a loss around an island of sound paint as pieces of the same kind,
which may touch or overlap.

**A survey doesn't mark its end,** and its last line needs no line break. So a file that was cut
short may still be valid, and is then measured as it stands.

A registration takes the first layer's pixels to the second's, and is followed in either direction.
Its steps apply from left to right.

| Step | Takes x, y to |
|-|-|
| `same` | x, y |
| `shift X Y` | x + X, y + Y |
| `scale X Y`, or `scale S` for both | X x, Y y |
| `shear X Y` | x + X y, y + Y x |
| `rotate COS SIN` | COS x - SIN y, SIN x + COS y |
| `rotate DEGREES` | the same, for a multiple of 90 |
| `matrix A B C D E F` | A x + B y + C, D x + E y + F |

A rotation is about 0,0, and is clockwise on an image whose y runs down. It has to be exact, as
`rotate 3/5 4/5` is. Write `rotate 1.5`, and the error gives an exact one that's within 0.001
degrees. Coefficients from other software can go in a `matrix`, but check their order: SVG's
`matrix(a b c d e f)` is `matrix a c e b d f` here. A number never has a space in it, so
`scale 1 1/2` is two numbers, and one and a half is `3/2`.

## Shares of the surface

A survey may have one `surface`, which traces the painting's edge on any layer. Its corners are
written as an outline's are, but it isn't damage, so it adds no row and isn't counted as an outline.
This is examples/surface.txt:

```
layer visible calibrated
layer xray calibrated
reference visible: 10 px = 1 cm
register xray to visible: scale 2
surface xray: 0,0 150,0 150,100 0,100
damage visible flaking: 0,0 60,0 60,40 0,40
damage visible loss: 270,0 330,0 330,100 270,100    # half is beyond the edge
```

    out/condition-map examples/surface.txt

```
Layer    Damage   Outlines  Area (cm²)  Share (%)
visible  flaking         1       24.00       4.00
visible  loss            1       60.00       5.00
visible  (all)           2       84.00       9.00
(all)    flaking         1       24.00       4.00
(all)    loss            1       60.00       5.00
(all)    (all)           2       84.00       9.00

Surface: 600.00 cm² (line 5)
```

A share is the percentage of the surface that the row's outlines cover. **Damage beyond the edge
counts in the area, but not in the share.** A share is printed as an area is: rounded to the same
places or as a fraction, and with "under", "at least" or "refused" by the same rules.

A surface is refused whenever an outline in its place would be, as when it has fewer than three
corners, crosses itself or is on a layer that can't be measured. A message at its line says why, the
exit code is 1, and its area and every share read `refused`. The damage is still measured.

## Landmarks

A landmark is one spot, such as a nail, and its place on two or more different layers. Landmarks
check the registrations, and `fit` can work one out from them. A landmark's name may be several
words, and no two share one. A survey with landmarks needs one tolerance, which says how far apart a
landmark's places may land. It's zero or more, in the reference's unit, spelled the same. This is
examples/landmarks.txt:

```
layer visible calibrated
layer uv calibrated
layer xray calibrated
reference visible: 10 px = 1 cm
tolerance: 0.05 cm
register uv to visible: fit
register visible to xray: scale 2    # written backwards
landmark top left nail: visible 10,20 uv 0,0 xray 5,10
landmark top right nail: visible 210,20 uv 100,0 xray 105,10
landmark knot: visible 212,220 uv 100,100
landmark signature: visible 10,220 uv 0,100
damage uv loss: 0,0 50,0 50,50 0,50
damage xray loss: 60,60 80,60 80,80 60,80
```

    out/condition-map examples/landmarks.txt

```
examples/landmarks.txt:3: xray isn't measured: landmarks miss the tolerance (see lines 8, 9)
examples/landmarks.txt:8: landmark top left nail misses the tolerance: visible and xray land 1.68 cm apart
examples/landmarks.txt:9: landmark top right nail misses the tolerance: visible and xray land 15.83 cm apart
Layer  Damage  Outlines       Area (cm²)
uv     loss           1           100.50
xray   loss      0 of 1          refused
(all)  loss      1 of 2  at least 100.50
(all)  (all)     1 of 2  at least 100.50

Measured through:
  uv -> visible (line 6)

Landmarks:
  visible and uv: 4 of 4 within tolerance, widest gap 0.05 cm (line 8)
  visible and xray: 0 of 2 within tolerance, widest gap 15.83 cm (line 9)
```

`fit` stands alone, with no other step. It's the exact `matrix` that takes all the landmarks that
both layers have from the first layer to the second, with the least sum of squared misses in the
second's pixels. It needs three that aren't in one line on the first layer, and mustn't flatten the
image. It's then a registration like any other, and chains still have to agree exactly.

**A fit can't check a landmark if all of its other landmarks lie exactly in one line** on its first
layer, as two always do. It matches that landmark perfectly, even if it was marked in the wrong
place. Each fit that has such landmarks, calibrated or not, gets a line at the end of the report's
Landmarks section, which changes no figure and no exit code:

```
  fit of uv to visible (line 5): can't check the landmark on line 9
```

**Landmarks that are only nearly in a line get no warning,** though a pixel's error in them can
double an area. So spread four or more across the image. Even then, a fit takes up part of a slip,
and the rest can show at other landmarks: in examples/landmarks.txt, only the knot is off, by
0.2 cm, and each of the fit's gaps is 0.05 cm.

A landmark that's on the reference pairs it with each of its other layers, and any other pairs every
two of its layers. Both places are carried to the reference by calibrated chains, and their distance
there is the gap. A pair isn't checked if either layer has no calibrated chain, or has calibrated
chains that disagree.

A pair fails if its gap is above the tolerance, by however little. That stops both layers, except
one that's on every calibrated chain of the other, as the reference always is. It also stops every
layer that has a calibrated chain through one of those. A stopped layer is refused like any other.

The report has a line for each two layers that a landmark pairs. Gaps round up, to as many places as
areas have, or to 6 with `--exact`.

## What's refused

A layer is refused if it has no calibrated chain to the reference, if its calibrated chains don't
agree exactly, or if a landmark stops it. An outline is refused if its layer is, if it crosses
itself, or if it has fewer than three corners. This example has several such faults:

    out/condition-map examples/faults.txt

```
examples/faults.txt:2: uv isn't measured: its calibrated chains to visible disagree (see line 7)
examples/faults.txt:4: detail isn't measured: every chain to visible involves an uncalibrated view: xray (line 3)
examples/faults.txt:7: chains from visible to uv disagree: 1,0 lands at 201/100,0 by line 7, but at 2,0 by line 6
examples/faults.txt:11: outline crosses or touches itself: the edge from 100,0 to 140,40 meets the edge from 140,0 to 100,40
Layer    Damage   Outlines     Area (cm²)
visible  flaking    1 of 2  at least 4.00
uv       crack      0 of 1        refused
detail   crack      0 of 1        refused
(all)    flaking    1 of 2  at least 4.00
(all)    crack      0 of 2        refused
(all)    (all)      1 of 4  at least 4.00
```

A row reads "refused" if none of its outlines was measured. If only some were, it reads "at least",
and is rounded down.

Problems go to standard error, and the rest is still measured. The exit code is 0 if there were
none, 1 if there were some, 2 if the file or the options can't be read (and then no areas are
printed), and 3 if the report couldn't be written.

## What's proved and what's tested

The proofs begin with a survey that has been read, and hold for runs that finish. They say where
each corner lands and which outlines go into each figure. **Working out the area that those outlines
cover is only tested,** and every area and share rests on it.

These rules are proved:
- **Nothing is measured through an uncalibrated view, and no corner drifts.** A measured outline or
  surface has a calibrated chain, and its corners land exactly where every such chain takes them.
- **A refusal has a cause.** An outline or the surface is left out only for a flaw that's found in
  it, or because its layer is refused. A refused layer has no calibrated chain, or else its refusal
  names a real disagreement or a landmark that misses. A refusal for calibration names every
  uncalibrated view on the layer's chains, and no calibrated one.
- **No disagreement is missed or invented.** If two chains between the same layers disagree, a
  registration on one of them is reported, with a point that really lands in two places.
- **Landmarks are judged exactly.** A gap is measured only through calibrated chains, and fails just
  if it's above the tolerance. Nothing is measured on or through a layer that a landmark stops.
- **Transforms and fractions are right.** An accepted step means what the table above says, given
  its name and its numbers. No matrix fits the places that `fit` is given better than it does.
  Fractions add, subtract, multiply, divide, compare and round correctly.
- **A row leaves nothing out quietly.** Its area comes from just the measured outlines of its layer
  and kind, and its share is their overlap with the surface. If any outline wasn't measured, both
  read "at least" or "refused".
- **A figure that's rounded from a range is printed just as the exact one would be,** provided that
  the ranges hold the exact areas. The section on speed says when a range is used.
- **Every fault that's found is reported** at its own line, before any area is printed. That covers
  disagreements, missed landmarks, flawed outlines, refused layers that have outlines, and a refused
  surface. If the report is written, the exit code is 1 if there's such a fault, and 0 if not.

Two more rules are checked on every call, and the run would stop if one were broken: no share is
above 100, and a common factor that's canceled divides exactly.

These are only tested, against slow, plain models:
- The area that outlines cover counts each overlap once. That "at least" is a true bound, and that
  the check on shares never stops a run, both rest on this.
- A range holds the exact area, and damage that's found to be clear of the surface really is. That
  every printed area and share is the exact figure, rounded once, rests on these.
- An outline or a surface is found to cross itself just if it does.
- Each view that a refusal names is on one of the layer's chains. A disagreement refuses just the
  layers whose own calibrated chains disagree, and leaves just their landmarks' pairs unchecked.
- A landmark makes no other pairs and stops no other layers than the rules say, and a printed gap is
  rounded up.
- There's a fit just if three places aren't in a line, and it's the very same matrix in any order.
  The report names just the landmarks that a fit can't check.
- A survey prints the very same rows, sections and other messages with a surface as without.
- The file is read as this page says, so a stray `\` never joins two statements. The right rows are
  shown, and the report and the messages have the right words and line numbers.

Only examples test the errors for a file that can't be read, finding the landmarks that a fit's two
layers share, the wording of the advice on which views to calibrate, and that a large mosaic takes
seconds.

## Speed

A thousand outlines of 20 corners, on three layers with 15-digit coefficients, took 0.4 s, and
50,000 took 24 s and 1.4 GB. A crack that's traced on two layers with 20,000 corners each takes
under a second, whichever way it runs. Time grows with the square of the number of outlines that are
piled on the same spot: 200 in one pile took 2 to 4 s.

A mosaic of 20 by 20 tiles, each fitted to a neighbor by landmarks with 12 decimals, and with 3,990
outlines, took 2 s and 0.4 GB. `python3 test/mosaic.py 20 20` writes it. **Time and memory grow with
the number of corners times the length of their chains,** since each fit in a chain makes a corner's
fractions longer, and more so if its landmarks have more decimals. 40 by 40 tiles took 9 s and
2.7 GB, and 400 tiles in a single chain took 7 s and 2.5 GB. So fit tiles by short chains.

A row whose corners are long fractions is rounded from a very narrow range around its exact figure.
That takes longer for more places: the 20 by 20 mosaic took 27 s with `--places 255`. If a figure is
so near a tie that its range can't show how it rounds, that row is worked out exactly, which for a
whole mosaic can take minutes. So is a row whose damage lies right against the outside of the
surface, with none inside.

A surface about doubles the time, and each row also takes time for each of the surface's corners: an
edge of 20,000 corners added 3 s to a table of 36 rows.

A fit to 100,000 landmarks, with all of their gaps, took about a second. A landmark that isn't on
the reference takes time and memory for every two of its layers: one on 500 layers took 2 s and
300 MB.

With many overlaps, `--exact` is slow, and its fractions are too long to read. A thousand flakes,
each traced on two layers, took 2 s to round, but over a minute to print as a fraction of 750,000
digits. A large mosaic takes longer still. `--places` prints the same exact figure, rounded once.

## Working on the code

src/main.stet calls `parse`, `measure`, `problems_in` and `report`, in that order, and each of them
is a good place to start reading. The claims on `measure`, in src/measure.stet, gather most of
what's proved, and src/proofs/ranges.stet gives the argument about ranges. A module's tests are
beside it, the tests of the whole command are in src/main.tests and src/command/, and the scripts in
test/ try the built program. NOTES.md has the rules that must always hold, and the finer points.

A change has to pass the first two of these. The third makes a build to ship.

    stet prove --thorough
    stet test --thorough --scripts
    stet release -o out/condition-map
