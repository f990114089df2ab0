#!/bin/sh
# Tests the output and exit codes of the built program, $PROGRAM. It runs in an empty folder.
set -eu

# Runs a command, saves what it prints in the files out and err, and checks its exit code.
expect_exit() {
  expected_code=$1
  shift
  code=0
  "$@" > out 2> err || code=$?
  if [ "$code" != "$expected_code" ]; then
    echo "$*: expected exit code $expected_code, but got $code: $(cat err)"
    exit 1
  fi
}

expect_text() {
  grep -qF -- "$2" "$1" || { echo "expected '$2' in $1, but got: $(cat "$1")"; exit 1; }
}

cat > in <<END
sizes M
fabric knit
piece patch knit allowance 10
outline patch M a=0,0 b=400,0 c=0,300
finished patch:a-b-c-a
END
expect_exit 0 "$PROGRAM" in --measurements
expect_text out 'patch:b-c  450.00'

# A report that couldn't be written must never look like a pass.
if [ -w /dev/full ]; then
  expect_exit 3 sh -c '"$PROGRAM" in > /dev/full'
  expect_text err 'the output is incomplete'
  printf '%s\n' 0 SECTION 0 BLOCK 0 TEXT 1 'Piece Name: a' 0 TEXT 1 'Size: M' 0 ENDBLK \
    0 TEXT 1 'Units: METRIC' 0 ENDSEC 0 EOF > in.dxf
  expect_exit 3 sh -c '"$PROGRAM" in.dxf --corners > /dev/full'
fi

expect_exit 2 "$PROGRAM" missing
expect_text err 'no such file or folder'

expect_exit 0 "$PROGRAM" --help
expect_text out usage
