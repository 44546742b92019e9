# Notes

## Open questions about the spec

None.

## Rules that must always hold

1. No area, share or gap is ever measured through an uncalibrated view.
2. A layer is refused for calibration only if it has no calibrated chain. The refusal names all the
   uncalibrated views on any chain from the layer to the reference, and no others.
3. A patch's area never drifts. Every printed area and share is the exact figure, rounded once,
   however long its chains are.
4. Damage that was outlined twice is counted once in any figure.
5. Chains that disagree are always reported with their lines, and no figure ever depends on which
   calibrated chain was picked.
6. An outline that crosses itself is always reported with its line, and is never measured.
7. A figure that leaves something out never looks complete.
8. A stray `\` never turns two statements into one that's accepted, whichever two they are and
   wherever it stands.
9. A checked landmark that misses the tolerance, by however little, is always reported, and nothing
   is measured on or through a layer that it stops.
10. No other matrix fits the landmarks better than `fit` does, whatever their order.
11. If a fit would match a landmark perfectly wherever it was marked on the second layer, the report
    says so.
12. No share is ever above 100.
13. Adding a surface changes no row's area, and no count of outlines.

## Other rules

### Reading a survey

- Names of layers, kinds and landmarks are compared without regard to case, to the kind of space
  between their words, or to invisible characters, and print as first declared. Case is ignored by
  Unicode's default rules, which don't pair Turkish ı with I, so `boya kaybı` and `BOYA KAYBI` are
  two kinds.
- A name can't be blank, or hold a parenthesis, a comma or a control character. A space at either
  end of a layer's name is ignored, and a zero-width space is invisible, so it doesn't split a name.
- A line ends at LF, CR LF or CR. A comment that holds another kind of line break, such as U+2028,
  makes the file invalid.
- A `\` inside a line, or before its statement's colon, is reported at its own line, and a colon in
  a comment doesn't count. Reading stops there, so the file's other mistakes are reported only once
  it's mended.
- A unit is only a label, and is never converted. It can't hold a numeral, so `1 1/2"` and `1 cm²`
  aren't scales. The reference's pixels are square.
- A number has no exponent, and no limit on its digits.
- `rotate 0 0` has no angle, so its error suggests no rotation.
- A registration that flattens the image, or joins a layer to itself, makes the file invalid.

### Outlines and chains

- An outline that touches itself or doubles back counts as crossing, so a crack is drawn as a thin
  shape. Only its first crossing is reported, and it's checked even if its layer is refused.
- A point that repeats the one before it is ignored, and so is a last point that repeats the first.
- A disagreement is reported once for each loop that's found to disagree, at the registration that
  closes the loop, which needn't be the one that's wrong. A chain through an uncalibrated view is
  reported too, but never overrules a calibrated one.
- If calibrating fewer views than a refusal names would clear a chain, it gives the fewest that
  would.

### Landmarks

- A missing tolerance is reported at the first landmark. A tolerance with no landmarks does nothing.
- While a landmark can't be read, no `fit` is tried, so its faults show only once that's mended.
- A `fit` uses its landmarks whether or not its layers are calibrated, and whether or not they're
  within the tolerance.
- A landmark that a fit can't check is listed for that fit even if another fit checks it. Two
  landmarks on the same spot of a fit's first layer check each other.
- All gaps are found before any layer is stopped, so a stopped layer's pairs are still checked.
- A pair that isn't checked gives no message, and doesn't change the exit code.
- A stopped layer that has outlines gets one message, with the lines of all the landmarks that
  stopped it. If its calibrated chains also disagree, that message gives both reasons.
- A pair's widest gap is found before rounding, and is the earliest landmark's on an exact tie.

### The report

- A layer with no outlines has no rows, no refusal at its own line and no place in "Measured
  through", even if the surface is on it. A layer with one kind of damage has no total.
- A refused surface gets a message at its own line for its layer's refusal, and another for a flaw
  of its own.
- A lower bound can read "at least 0.00", and a share of 99.999 prints as 100.00.
