#!/bin/sh
# Runs large surveys whose exact areas are known through the built program, $PROGRAM.
set -eu

expect_total() {
  timeout 90 "$PROGRAM" --exact survey > out || { echo "$1: exit code $?"; exit 1; }
  total=$(awk '$1 == "(all)" && $2 == "(all)" { print $4 }' out)
  [ "$total" = "$2" ] || { echo "$1: expected $2, but got $total"; exit 1; }
}

# Adds a surface to the survey, and checks the total's area and share.
expect_share() {
  { cat survey; echo "$2"; } > framed
  timeout 90 "$PROGRAM" --exact framed > out || { echo "$1: exit code $?"; exit 1; }
  total=$(awk '$1 == "(all)" && $2 == "(all)" { print $4, $5 }' out)
  [ "$total" = "$3" ] || { echo "$1: expected $3, but got $total"; exit 1; }
}

begin() {
  printf 'layer v0 calibrated\nreference v0: 1 px = 1 mm\n' > survey
}

# Every link changes the area, and each pair of links restores it.
begin
awk 'BEGIN {
  for (i = 1; i <= 2000; i++) {
    print "layer v" i " calibrated"
    steps = i % 2 ? "scale 1/3 then rotate 3/5 4/5" : "scale 3 then shear 0.1 0 then shift 0.1 7"
    print "register v" i " to v" i - 1 ": " steps
  }
  print "damage v2000 crack: 0,0 1,0 0,1/3"
}' >> survey
expect_total 'a chain of 2,000 layers' 1/6

# Each diamond has an area of 18, and shares an area of 2 with each of its neighbors in its row.
begin
awk 'BEGIN {
  print "layer uv calibrated\nregister uv to v0: rotate 5/13 12/13"
  for (y = 0; y < 1000; y += 10) for (x = 0; x < 800; x += 4)
    print "damage uv flaking: " x - 3 "," y, x "," y - 3, x + 3 "," y, x "," y + 3
}' >> survey
expect_total '20,000 overlapping outlines' $((100 * (200 * 18 - 199 * 2)))

# The surface is 4,000 by 500, and holds 49 whole rows of diamonds and two half rows.
expect_share 'a surface that cuts through them' 'surface uv: -100,0 3900,0 3900,500 -100,500' \
  '320200 1601/200'

# Two saws whose teeth cross. Each column has 1 below the teeth, and 3/4 of them.
begin
awk 'BEGIN {
  for (saw = 0; saw < 2; saw++) {
    print "damage v0 loss: 50000,0 0,0 \\"
    for (x = 0; x <= 50000; x++) print x "," 1 + (x + saw) % 2 (x < 50000 ? " \\" : "")
  }
}' >> survey
expect_total 'two outlines of 50,000 corners' 87500

# This saw has 2 in each column, with its teeth just above those of the other two.
edge=$(awk 'BEGIN { for (x = 0; x <= 100000; x++) printf " %d/2,%s", x, x % 2 ? 1.5 : 2.5 }')
expect_share 'a surface of 100,000 corners' "surface v0: 50000,0 0,0$edge" '87500 175/2'

# The same saws, upright, so that each one's teeth are all above one another.
sed -E 's/([0-9]+),([0-9]+)/\2,\1/g' survey > upright
mv upright survey
expect_total 'two upright outlines of 50,000 corners' 87500

# The places are off by a quarter of a pixel, in a checkered pattern that a fit averages away.
begin
awk 'BEGIN {
  print "layer uv calibrated\nregister uv to v0: fit\ntolerance: 1/4 mm"
  for (y = 0; y < 200; y++) for (x = 0; x < 500; x++)
    print "landmark n" x " " y ": uv " x "," y " v0 " 3 * x + ((x + y) % 2 ? 0.25 : -0.25) "," y "/7"
  print "damage uv loss: 0,0 1,0 1,1 0,1"
}' >> survey
expect_total 'a fit to 100,000 landmarks' 3/7

# Every link is fitted and checked. Just the middle one is off, which stops the far half.
begin
awk 'BEGIN {
  print "tolerance: 0 mm"
  for (i = 1; i <= 2000; i++) {
    print "layer v" i " calibrated\nregister v" i " to v" i - 1 ": fit"
    for (k = 0; k < 4; k++) {
      x = k % 2; y = int(k / 2)
      print "landmark n" i " " k ": v" i " " x "," y " v" i - 1 " " x + 1 "," y + (i == 1001 && k == 3)
    }
    print "damage v" i " crack: 0,0 1,0 0,1"
  }
}' >> survey
code=0
timeout 90 "$PROGRAM" survey > out 2> err || code=$?
[ "$code" = 1 ] && grep -q '^(all) *(all) *1000 of 2000 *at least 500.00$' out ||
  { echo "a chain of 2,000 fits: exit code $code, and $(grep '^(all)' out)"; exit 1; }
