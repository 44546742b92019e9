# Reviews

## 2027-01-06, at bd51540

**No bug found.** Tried on the built program:

- 4,000 random surveys against a separate model in exact fractions, which walks every chain. They
  had loops, uncalibrated views, fits, missed landmarks, crossed outlines, shared edges and corners
  10⁻²⁵ apart. Every area, count, share, gap and list of responsible views matched, and so did each
  survey's rows without its surface.
- Odd numbers and names, coordinates of 10⁴⁰⁰ and 10⁻⁴⁰⁰, 0 and 255 places, and empty, repeated and
  unreadable surfaces.
- A file that's empty, doubled, cut short or behind a link, the report as input, and a full disk.
- Size: 3,000 overlapping outlines through two fits took 8 s with a surface. 300 cracks across the
  whole painting, and 50,000 missed landmarks, took about 1 s each. The slowest was 1,000 kinds of
  damage with a surface of 20,000 corners: 32 s, and 0.1 s without it. README.md warns of that cost.

### For the owner to decide

Each of these follows the written rules, or a fair reading of them, but can mislead. All exit with 0
and put nothing on standard error. The scale is 1 px = 1 cm, and the worst come first.

1. **A file cut short is measured.** With `surface v: 0,0 300,0 300,200 0,200` last, and cut to end
   in `0,2`, a 60 by 40 patch at 0,0 has a share of 4.31, not 4.00. Should a last line with no line
   break get a warning?
2. **A slip in a step can be another valid step.** `scale 1 1/2`, meant as one and a half, makes a
   10 by 10 patch 50.00, not 225.00. `matrix 2 0 0 2 10 20`, in SVG's order, makes it 2000.00, not
   400.00.
3. **A fit to three landmarks looks checked.** With one marked at `10,0` for `100,0`, that patch is
   1000.00, not 100.00, and the report says "3 of 3 within tolerance, widest gap 0.00 cm". Should it
   say that three check nothing?
4. **Damage beyond the surface isn't pointed out.** A surface whose registration shifts it clear of
   the painting gives 2400.00 cm² of damage a share of 0.00.
5. **A layer is measured although none of its landmarks could be checked,** as when their only other
   layer is uncalibrated. The one sign is "not checked" at the foot of the report.
6. **An island drawn inside a loss is counted as loss.** A 6 by 6 island in a 10 by 10 loss gives
   100.00, not 64.00.
7. **A layer's name can look like two words.** Declare `v detail` uncalibrated, with a no-break
   space, beside a calibrated `v`. Then `damage v detail loss: …`, with plain spaces, is measured on
   `v` as "detail loss". Should a layer's name refuse every kind of space?
8. **Turkish capitals make a second kind.** `boya kaybı` and `BOYA KAYBI` get a row each. Case is
   ignored by Unicode's default rules, which don't pair ı with I.
9. **A share of 99.999 prints as 100.00,** though one near zero gets "under 0.01".

One gap refuses a good survey: fitting all three pairs of three layers, to four landmarks that are
at most 0.15 cm apart with a tolerance of 1 cm, is refused since the chains don't agree exactly.

### What README.md calls proved

Two sentences said more than their claims. The program got both cases right when they were tried.

- "Every pair … is checked, unless one of its layers … is refused for a disagreement." The claim
  (`cannot_align`) lets any pair go unchecked once any chains in the survey disagree, even if both
  of its layers are measured.
- "In a survey whose chains all agree and whose landmarks are all within tolerance, a layer that has
  a calibrated chain is never refused." No claim rules out an extra pair that fails, such as two
  places on opposite sides of the reference's, each just within the tolerance of it.
