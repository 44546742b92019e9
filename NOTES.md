# Notes

## Open questions about the spec

- **How closely must two chains agree?** The spec gives no tolerance, so they have to agree exactly.
  Registrations that were fitted separately seldom will, and the user then has to drop one.
- **Does a disagreement stop a measurement?** The spec only says that it's reported. A layer whose
  calibrated chains disagree is refused, since picking one would be a guess. A chain through an
  uncalibrated view is reported if it disagrees, but doesn't overrule a calibrated one.
- **Do the ends of a chain count?** Taken as yes: an uncalibrated layer is never measured, and
  nothing is if the reference is uncalibrated.
- **Which views are "responsible"?** Taken as every uncalibrated view on any chain from the layer to
  the reference, where a chain visits no view twice.

## Rules that must always hold

1. Nothing is ever measured through an uncalibrated view.
2. A layer is refused for calibration only if it has no calibrated chain, and the refusal names the
   views responsible and no others.
3. A patch's area never drifts, however long its chain. Only the printed figure is rounded.
4. Damage that was outlined twice is counted once in any figure.
5. Chains that disagree are always reported with their lines, and I never get a figure that depends
   on which calibrated chain was picked.
6. An outline that crosses itself is always reported with its line, and is never measured.
7. A figure that leaves something out never looks complete.
