# condition-map

Reads the damage outlines from layered photographs of an artwork, aligns them through exact
transforms, and prints the affected area by layer and kind of damage. It refuses to measure through
an uncalibrated view.

    stet release -o out/condition-map
    out/condition-map examples/panel.txt

```
Layer    Damage      Outlines  Area (cm²)
visible  flaking            1       15.00
visible  crack              1        1.51
visible  (all)              2       16.51
uv       flaking            1       18.75
xray     paint loss         1        7.39
(all)    flaking            2       29.38
(all)    crack              1        1.51
(all)    paint loss         1        7.39
(all)    (all)              4       31.34

Measured through:
  uv -> visible (line 8)
  xray -> uv -> visible (lines 9, 8)
```

`--places N` rounds to N decimal places and not 2, `--exact` prints fractions, and a file of `-` is
standard input. **Overlaps count once:** each row is the area that its outlines cover together, once
they're aligned, so a total can be less than the sum of its rows.

## The survey file

```
layer visible calibrated              # or uncalibrated
layer uv calibrated
reference visible: 400 px = 10 cm     # any unit, and just one reference
register uv to visible: scale 2/3 then shift 12 -4.5
damage uv paint loss: 0,0 120,0 \
  120,90 0,90
```

Statements can come in any order, `#` starts a comment, and `\` continues a line. Numbers are
written as `12`, `-0.25` or `2/3`, and are taken exactly. A layer's name is one word, and a kind of
damage may be several. An outline lists its corners in its own layer's pixels, and closes itself.

A registration takes the first layer's pixels to the second's, and is followed in either direction.
Its steps apply from left to right.

| Step | Takes x, y to |
|-|-|
| `same` | x, y |
| `shift X Y` | x + X, y + Y |
| `scale X Y`, or `scale S` for both | X x, Y y |
| `shear X Y` | x + X y, y + Y x |
| `rotate COS SIN` | COS x - SIN y, SIN x + COS y |
| `rotate DEGREES` | the same, for a multiple of 90 |
| `matrix A B C D E F` | A x + B y + C, D x + E y + F |

A rotation is about 0,0, and is clockwise on an image whose y runs down. It has to be exact, as
`rotate 3/5 4/5` is. Write `rotate 1.5`, and the error gives an exact one that's within 0.001
degrees. Coefficients from other software can go in a `matrix`.

## What's refused

    out/condition-map examples/faults.txt

```
examples/faults.txt:2: uv isn't measured: its calibrated chains to visible disagree (see line 7)
examples/faults.txt:4: detail isn't measured: every chain to visible involves an uncalibrated view: xray (line 3)
examples/faults.txt:7: chains from visible to uv disagree: 1,0 lands at 201/100,0 by line 7, but at 2,0 by line 6
examples/faults.txt:11: outline crosses or touches itself: the edge from 100,0 to 140,40 meets the edge from 140,0 to 100,40
Layer    Damage   Outlines     Area (cm²)
visible  flaking    1 of 2  at least 4.00
uv       crack      0 of 1        refused
detail   crack      0 of 1        refused
(all)    flaking    1 of 2  at least 4.00
(all)    crack      0 of 2        refused
(all)    (all)      1 of 4  at least 4.00
```

Problems go to standard error, and the rest is still measured. The exit code is 0 if there were
none, 1 if there were some, 2 if the file or the options can't be read (and then no areas are
printed), and 3 if the report couldn't be written.

## What's proved and what's tested

Proved:
- An outline is accepted for measuring only if a chain of the survey's registrations leads from its
  layer to the reference, with every view on it calibrated. That the transform used is that chain's,
  and that a layer isn't refused needlessly, are only tested.
- A row's figure is exact only if the row counts all its outlines as measured, and is otherwise a
  lower bound or refused. Sorting outlines into rows, and printing those, are only tested.
- Chaining two transforms takes every point exactly where applying them in turn does, and an inverse
  takes every point back.
- Two transforms are found to disagree if, and only if, they take some point to different places.
  Choosing which chains to compare is only tested.
- Adding, subtracting, multiplying, dividing, comparing and rounding fractions are right. That a
  common factor divides exactly is checked on every call that cancels one.

Tested against slow, plain models: which layers are refused, which views are named, which chains
disagree, whether an outline crosses itself, and the area that outlines cover. Reading the file and
wording the messages are tested by examples.

## Speed

A thousand outlines of 20 corners, on three layers with 15-digit coefficients, took 0.4 s, and
50,000 took 24 s and 1.4 GB. Time grows with the square of the number of edges that are stacked over
the same spot: 200 such outlines in one pile took 2 s. With many overlaps, an `--exact` fraction can
run to thousands of digits.
