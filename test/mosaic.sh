#!/bin/sh
# Runs mosaics of fitted tiles, whose chains have very long numbers, through the built program,
# $PROGRAM. Each checksum is that of a report that was worked out wholly in exact fractions.
#
# To make one again, as when the report's wording changes, don't copy what a failure prints, since
# that came from the ranges that are being tested. Turn those off for a moment, by having
# has_long_corners in src/estimate.stet return false. Then write the survey as below, and run it
# with the same options, which takes minutes:
#
#   stet build
#   python3 test/mosaic.py 20 20 > tmp/survey
#   tmp/main tmp/survey | cksum
set -eu

mosaic() { python3 "$(dirname "$0")/mosaic.py" "$@"; }

# Takes a name, the exit code, the report's last row and its checksum, and then any options.
expect_report() {
  name=$1 expected="$2, $3, $4"
  shift 4
  code=0
  timeout 60 "$PROGRAM" "$@" survey > out || code=$?
  found="$code, $(grep '^(all) *(all)' out | tr -s ' '), $(cksum < out)"
  [ "$found" = "$expected" ] || { echo "$name: expected $expected, but got $found"; exit 1; }
}

mosaic 20 20 > survey
expect_report '400 tiles' 0 '(all) (all) 3990 263.31' '2266325489 151069'

mosaic 80 1 > survey
expect_report 'one chain of 80 tiles' 0 '(all) (all) 790 53.03' '1797820897 46562'

# The surface is a diamond, so most tiles lie beyond it and have a share of exactly zero.
mosaic 14 14 > survey
echo 'surface t195: -5000,-9000 -1000,-5000 -5000,-1000 -9000,-5000' >> survey
expect_report 'a surface' 0 '(all) (all) 1950 127.33 1.06' '1376220111 58987'

mosaic 14 14 > survey
printf 'layer raking uncalibrated\ndamage raking flaking: 0,0 9,0 0,9\n' >> survey
expect_report 'a lower bound to 40 places' 1 \
  '(all) (all) 1950 of 1951 at least 127.3284299381809424464247231056836897798851' \
  '4129813066 73611' --places 40
