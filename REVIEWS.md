# Reviews

## 2027-01-06, at bd51540

**No bug found.** Tried on the built program:

- 4,000 random surveys against a separate model in exact fractions, which walks every chain. They
  had loops, uncalibrated views, fits, missed landmarks, crossed outlines, shared edges and corners
  10⁻²⁵ apart. Every area, count, share, gap and list of responsible views matched, and so did each
  survey's rows without its surface.
- Odd numbers and names, coordinates of 10⁴⁰⁰ and 10⁻⁴⁰⁰, 0 and 255 places, and empty, repeated and
  unreadable surfaces.
- A file that's empty, doubled, cut short or behind a link, the report as input, and a full disk.
- Size: 3,000 overlapping outlines through two fits took 8 s with a surface. 300 cracks across the
  whole painting, and 50,000 missed landmarks, took about 1 s each. The slowest was 1,000 kinds of
  damage with a surface of 20,000 corners: 32 s, and 0.1 s without it. README.md warns of that cost.

### For the owner to decide

Each of these follows the written rules, or a fair reading of them, but can mislead. All exit with 0
and put nothing on standard error. The scale is 1 px = 1 cm, and the worst come first.

1. **A file cut short is measured.** With `surface v: 0,0 300,0 300,200 0,200` last, and cut to end
   in `0,2`, a 60 by 40 patch at 0,0 has a share of 4.31, not 4.00. Should a last line with no line
   break get a warning?
2. **A slip in a step can be another valid step.** `scale 1 1/2`, meant as one and a half, makes a
   10 by 10 patch 50.00, not 225.00. `matrix 2 0 0 2 10 20`, in SVG's order, makes it 2000.00, not
   400.00.
3. **A fit to three landmarks looks checked.** With one marked at `10,0` for `100,0`, that patch is
   1000.00, not 100.00, and the report says "3 of 3 within tolerance, widest gap 0.00 cm". Should it
   say that three check nothing?
4. **Damage beyond the surface isn't pointed out.** A surface whose registration shifts it clear of
   the painting gives 2400.00 cm² of damage a share of 0.00.
5. **A layer is measured although none of its landmarks could be checked,** as when their only other
   layer is uncalibrated. The one sign is "not checked" at the foot of the report.
6. **An island drawn inside a loss is counted as loss.** A 6 by 6 island in a 10 by 10 loss gives
   100.00, not 64.00.
7. **A layer's name can look like two words.** Declare `v detail` uncalibrated, with a no-break
   space, beside a calibrated `v`. Then `damage v detail loss: …`, with plain spaces, is measured on
   `v` as "detail loss". Should a layer's name refuse every kind of space?
8. **Turkish capitals make a second kind.** `boya kaybı` and `BOYA KAYBI` get a row each. Case is
   ignored by Unicode's default rules, which don't pair ı with I.
9. **A share of 99.999 prints as 100.00,** though one near zero gets "under 0.01".

One gap refuses a good survey: fitting all three pairs of three layers, to four landmarks that are
at most 0.15 cm apart with a tolerance of 1 cm, is refused since the chains don't agree exactly.

### What README.md calls proved

Two sentences said more than their claims. The program got both cases right when they were tried.

- "Every pair … is checked, unless one of its layers … is refused for a disagreement." The claim
  (`cannot_align`) lets any pair go unchecked once any chains in the survey disagree, even if both
  of its layers are measured.
- "In a survey whose chains all agree and whose landmarks are all within tolerance, a layer that has
  a calibrated chain is never refused." No claim rules out an extra pair that fails, such as two
  places on opposite sides of the reference's, each just within the tolerance of it.

## 2027-01-06, at e42eb69

A second review, which looked where the first didn't. **One bug found, of speed. No wrong figure.**
Tried on the built program:

- 600 surveys built from known sets of cells, with winding outlines of up to 566 corners, sheared,
  mirrored, repeated and moved out to 10¹⁷. Every exact area, count and share matched.
- 5,000 suggested rotations, which were all exact and within 0.001 degrees.
- Bad and repeated options, odd file names, a slow pipe, closed streams, UTF-16, a file padded with
  zeros, two surveys in one file, and kinds with punctuation or in other scripts.
- Spirals, combs, spiky outlines, 10,000 flakes on a patch of 50,000 corners, and a grid of 2,500
  tiles whose loops agree or don't. Each took 7 s or less. Mosaics of fitted tiles didn't.

### Bug: a mosaic of fitted tiles takes minutes

Infrared and X-ray images of a large painting are often shot as overlapping tiles. This script,
given `N DECIMALS`, writes N by N tiles. Each is fitted to one neighbor by six landmarks with that
many decimals, as software would find them, and five small flakes are traced on both tiles.

```python
import math, random, sys
n, d, u = int(sys.argv[1]), int(sys.argv[2]), random.Random(1).uniform
print("reference t0: 100 px = 1 cm\ntolerance: 0.05 cm")
for t in range(n * n):
    print(f"layer t{t} calibrated")
    if t == 0: continue
    to, dx, dy = (t - 1, 800, 0) if t % n else (t - n, 0, 800)
    spot = lambda: (u(0, 1000 - dx), u(0, 1000 - dy))
    print(f"register t{t} to t{to}: fit")
    for k in range(6):
        x, y = spot()
        print(f"landmark m{t} {k}: t{t} {x:.{d}f},{y:.{d}f}",
              f"t{to} {x + dx + u(-.5, .5):.{d}f},{y + dy + u(-.5, .5):.{d}f}")
    for k in range(5):  # a flake in the overlap, traced on both tiles
        x, y = spot()
        for on, a, b in (t, x, y), (to, x + dx, y + dy):
            rays = [(u(17, 23), i * math.pi / 10) for i in range(20)]
            print(f"damage t{on} flaking:", *(
                f"{round(a + r * math.cos(w))},{round(b + r * math.sin(w))}" for r, w in rays))
```

**The right answer** is the same report in seconds. README.md gives 24 s for 50,000 outlines of this
size, and none of its warnings fits: there's no pile, no surface and no `--exact`. A separate Python
script, with exact fits and crossings and sums kept to 40 places, got the same totals as the first
two rows below in 9 s and 19 s.

**What the release build did,** with three runs at a time on four cores. Each ended with exit code
0. The first had `--places 20`, and the rest had no options.

| Arguments | Outlines | Time | Memory | Total (cm²) |
|-|-|-|-|-|
| `15 12` | 2,240 | 2 min 25 s | 0.8 GB | 148.69 |
| `20 12` | 3,990 | 6 min 21 s | 1.7 GB | 263.31 |
| `20 2` | 3,990 | 77 s | 0.6 GB | 263.34 |
| `20 0` | 3,990 | 26 s | 0.3 GB | 263.68 |

Each file is under 1 MB. `6 12` took 3 s, and `10 12` took 24 s. `20 12` took 0.2 s without its
damage, and 45 s with each fit written as a `matrix` of 15 decimals.

### For the owner to decide

Both follow the rule for `fit`, exit with 0, and say "4 of 4 within tolerance, widest gap 0.00 cm".
In each, `u` is fitted to the reference `v`, at 1 px = 1 cm, and a 10 by 10 patch on `u` is really
100.00.

1. **A fourth landmark doesn't always check a fit.** Put three in a line, as nails along an edge
   are: 0,0, 50,0 and 100,0 on both layers. Mark the fourth `v 50,100 u 50,10`, a slip for 50,100.
   The patch is 1000.00, even with a tolerance of 0.01 cm. README.md says that with more than three
   "a fit shares a slip among them all", which isn't so here.
2. **Landmarks that are nearly in a line turn a pixel's error into a large one.** With 0,0 100,2
   200,0 300,2 on `v`, and 0,0 100,1 200,0 300,1 on `u`, the patch is 200.00. Should a fit warn when
   its landmarks span so little of the image?
