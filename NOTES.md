# Notes

## Open questions about the spec

None.

## Rules that must always hold

1. Nothing is ever measured through an uncalibrated view.
2. A layer is refused for calibration only if it has no calibrated chain, and the refusal names the
   views responsible and no others.
3. A patch's area never drifts. Every printed area and share is the exact figure, rounded once,
   however long its chains are.
4. Damage that was outlined twice is counted once in any figure.
5. Chains that disagree are always reported with their lines, and I never get a figure that depends
   on which calibrated chain was picked.
6. An outline that crosses itself is always reported with its line, and is never measured.
7. A figure that leaves something out never looks complete.
8. A stray `\` never turns two statements into one that's accepted, whichever two they are and
   wherever it stands.
9. A checked landmark that misses the tolerance, by however little, is always reported, and nothing
   is measured on or through a layer that it stops.
10. No gap is ever measured through an uncalibrated view.
11. No other matrix fits the landmarks better than `fit` does, whatever their order.
12. No share is ever above 100.
13. Adding a surface changes no row's area, and no count of outlines.
14. If a fit would match a landmark perfectly wherever I marked it on the second layer, the report
    says so.

## Other rules

- Names of layers, kinds and landmarks are compared without regard to case, to the kind of space
  between their words, or to invisible characters, and print as first declared. A name can't be
  blank, or hold a parenthesis, a comma or a control character.
- A space at either end of a layer's name is ignored. A zero-width space is an invisible character,
  so it doesn't make a name two words.
- A line ends at LF, CR LF or CR. A comment that holds another kind of line break, such as U+2028,
  makes the file invalid.
- A `\` inside a line, or before its statement's colon, is reported at its own line, and a colon in
  a comment doesn't count. Reading stops there, so the file's other mistakes are reported only once
  it's mended.
- A unit is only a label, and is never converted. It can't hold a numeral, so `1 1/2"` and `1 cm²`
  aren't scales. The reference's pixels are square.
- A number has no exponent, and no limit on its digits.
- `rotate 0 0` has no angle, so its error suggests no rotation.
- A registration that flattens the image, or joins a layer to itself, makes the file invalid.
- An outline that touches itself or doubles back counts as crossing, and only its first crossing is
  reported. It's checked even if its layer is refused.
- An outline needs three corners, so a crack is drawn as a thin shape. A point that repeats the one
  before it is ignored, and so is a last point that repeats the first.
- A layer with no outlines has no rows, and no refusal at its own line. A layer with one kind of
  damage has no total.
- Chains have to agree exactly, fitted or not. The tolerance is only for landmarks.
- A layer whose calibrated chains disagree is refused. A chain through an uncalibrated view is
  reported if it disagrees, and never overrules a calibrated one.
- Both ends of a chain count as its views, so an uncalibrated layer is never measured, and nothing
  is if the reference is uncalibrated.
- The views responsible for a refusal are all the uncalibrated views on any chain from the layer to
  the reference.
- A disagreement is reported once for each loop that's found to disagree, at the registration that
  closes the loop, which needn't be the one that's wrong.
- If calibrating fewer views than were named would clear a chain, the refusal says which.
- Areas round to the nearest, with halves up, and damage that would round to zero prints as "under
  0.01". A lower bound rounds down, even to "at least 0.00".
- The tolerance's unit has to match the reference's character for character, so `CM` isn't `cm`.
- A missing tolerance is reported at the first landmark. A tolerance with no landmarks does nothing.
- While a landmark can't be read, no `fit` is tried, so its faults show only once that's mended.
- A `fit` uses its landmarks whether or not its layers are calibrated, and whether or not they're
  within the tolerance.
- A landmark that a fit can't check is listed for that fit even if another fit checks it. Two
  landmarks on the same spot of a fit's first layer check each other.
- All gaps are found before any layer is stopped, so a stopped layer's pairs are still checked.
- A pair that isn't checked gives no message, and doesn't change the exit code.
- A stopped layer that has outlines gets one message, with the lines of all the landmarks that
  stopped it. If its calibrated chains also disagree, that message gives both reasons.
- A pair's widest gap is found before rounding, and is the earliest landmark's on an exact tie.
- A surface is refused whenever an outline in its place would be: also if it crosses or touches
  itself, or if its layer has no calibrated chain, has calibrated chains that disagree or is
  stopped.
- A refused surface gets a message at its own line for its layer's refusal, and another for a flaw
  of its own. If that layer has outlines, it still gets its message too.
- If a row's area is a lower bound, so is its share, which reads "at least" and rounds down.
- A share just short of the whole rounds like any other, so 99.999 prints as 100.00.
- "Measured through" lists a layer only for its damage, and not for the surface.
