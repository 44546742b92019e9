#!/bin/sh
# Runs large surveys whose exact areas are known through the built program, $PROGRAM.
set -eu

# Takes a name, the exit code and what the table's last row says after its "(all) (all)", and then
# the program's arguments.
expect_total() {
  name=$1 expected="$2, $3"
  shift 3
  code=0
  timeout 90 "$PROGRAM" "$@" > out 2> err || code=$?
  found="$code, $(sed -n 's/^(all) *(all) *//p' out | tr -s ' ')"
  [ "$found" = "$expected" ] && return
  echo "$name: expected $expected, but got $found"
  head -n 5 err
  exit 1
}

begin() {
  printf 'layer v0 calibrated\nreference v0: 1 px = 1 mm\n' > survey
}

# Every link changes the area, and each pair of links restores it.
begin
awk 'BEGIN {
  for (i = 1; i <= 2000; i++) {
    print "layer v" i " calibrated"
    steps = i % 2 ? "scale 1/3 then rotate 3/5 4/5" : "scale 3 then shear 0.1 0 then shift 0.1 7"
    print "register v" i " to v" i - 1 ": " steps
  }
  print "damage v2000 crack: 0,0 1,0 0,1/3"
}' >> survey
expect_total 'a chain of 2,000 layers' 0 '1 1/6' --exact survey

# Each diamond has an area of 18, and shares an area of 2 with each of its neighbors in its row.
begin
awk 'BEGIN {
  print "layer uv calibrated\nregister uv to v0: rotate 5/13 12/13"
  for (y = 0; y < 1000; y += 10) for (x = 0; x < 800; x += 4)
    print "damage uv flaking: " x - 3 "," y, x "," y - 3, x + 3 "," y, x "," y + 3
}' >> survey
expect_total '20,000 overlapping outlines' 0 "20000 $((100 * (200 * 18 - 199 * 2)))" --exact survey

# The surface is 4,000 by 500, and holds 49 whole rows of diamonds and two half rows.
echo 'surface uv: -100,0 3900,0 3900,500 -100,500' >> survey
expect_total 'a surface that cuts through them' 0 '20000 320200 1601/200' --exact survey

# Two saws whose teeth cross. Each column has 1 below the teeth, and 3/4 of them.
begin
awk 'BEGIN {
  for (saw = 0; saw < 2; saw++) {
    print "damage v0 loss: 50000,0 0,0 \\"
    for (x = 0; x <= 50000; x++) print x "," 1 + (x + saw) % 2 (x < 50000 ? " \\" : "")
  }
}' >> survey
expect_total 'two outlines of 50,000 corners' 0 '2 87500' --exact survey

# This saw has 2 in each column, with its teeth just above those of the other two.
edge=$(awk 'BEGIN { for (x = 0; x <= 100000; x++) printf " %d/2,%s", x, x % 2 ? 1.5 : 2.5 }')
{ cat survey; echo "surface v0: 50000,0 0,0$edge"; } > with_surface
expect_total 'a surface of 100,000 corners' 0 '2 87500 175/2' --exact with_surface

# The same saws, upright, so that each one's teeth are all above one another.
sed -E 's/([0-9]+),([0-9]+)/\2,\1/g' survey > upright
expect_total 'two upright outlines of 50,000 corners' 0 '2 87500' --exact upright

# The places are off by a quarter of a pixel, in a checkered pattern that a fit averages away.
begin
awk 'BEGIN {
  print "layer uv calibrated\nregister uv to v0: fit\ntolerance: 1/4 mm"
  for (y = 0; y < 200; y++) for (x = 0; x < 500; x++)
    print "landmark n" x " " y ": uv " x "," y " v0 " 3 * x + ((x + y) % 2 ? 0.25 : -0.25) "," y "/7"
  print "damage uv loss: 0,0 1,0 1,1 0,1"
}' >> survey
expect_total 'a fit to 100,000 landmarks' 0 '1 3/7' --exact survey

# Every link is fitted and checked. Just the middle one is off, which stops the far half.
begin
awk 'BEGIN {
  print "tolerance: 0 mm"
  for (i = 1; i <= 2000; i++) {
    print "layer v" i " calibrated\nregister v" i " to v" i - 1 ": fit"
    for (k = 0; k < 4; k++) {
      x = k % 2; y = int(k / 2)
      print "landmark n" i " " k ": v" i " " x "," y " v" i - 1 " " x + 1 "," y + (i == 1001 && k == 3)
    }
    print "damage v" i " crack: 0,0 1,0 0,1"
  }
}' >> survey
expect_total 'a chain of 2,000 fits' 1 '1000 of 2000 at least 500.00' survey
