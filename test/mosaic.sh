#!/bin/sh
# Runs mosaics of fitted tiles, whose chains have very long numbers, through the built program,
# $PROGRAM. Each checksum is that of a report that was worked out wholly in exact fractions.
set -eu

mosaic() { python3 "$(dirname "$0")/mosaic.py" "$@"; }

# Takes a name, the exit code, the report's last row and its checksum, and then any options.
expect_report() {
  name=$1 expected="$2, $3, $4"
  shift 4
  code=0
  timeout 60 "$PROGRAM" "$@" survey > out || code=$?
  found="$code, $(grep '^(all) *(all)' out | tr -s ' '), $(cksum < out)"
  [ "$found" = "$expected" ] || { echo "$name: expected $expected, but got $found"; exit 1; }
}

mosaic 20 20 > survey
expect_report '400 tiles' 0 '(all) (all) 3990 263.31' '2266325489 151069'
