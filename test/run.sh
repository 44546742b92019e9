#!/bin/sh
# Tests the output and exit codes of the built program, $PROGRAM. It runs in an empty folder.
set -eu

# Runs a command, saves what it prints in the files out and err, and checks its exit code.
expect_exit() {
  expected_code=$1
  shift
  code=0
  "$@" > out 2> err || code=$?
  if [ "$code" != "$expected_code" ]; then
    echo "$*: expected exit code $expected_code, but got $code: $(cat err)"
    exit 1
  fi
}

expect_text() {
  grep -qF -- "$2" "$1" || { echo "expected '$2' in $1, but got: $(cat "$1")"; exit 1; }
}

cat > survey <<'END'
layer visible calibrated
layer uv calibrated
reference visible: 10 px = 1 cm
register uv to visible: scale 1/3 then rotate 3/5 4/5
damage uv flaking: 0,0 100,0 0,100
END
expect_exit 0 "$PROGRAM" --exact survey
expect_text out ' 50/9'

sed 's/uv calibrated/uv uncalibrated/' survey > uncalibrated
expect_exit 1 "$PROGRAM" - < uncalibrated
expect_text out refused
expect_text err 'an uncalibrated view: uv (line 2)'

expect_exit 2 "$PROGRAM" missing
expect_text err 'no such file or folder'

expect_exit 0 "$PROGRAM" --help
expect_text out usage
