#!/bin/sh
# Tests the output and exit codes of the built program, $PROGRAM. It runs in an empty folder.
set -eu

# Runs a command, saves what it prints in the files stdout and stderr, and checks its exit code.
expect_exit() {
  expected_code=$1
  shift
  code=0
  "$@" > stdout 2> stderr || code=$?
  if [ "$code" != "$expected_code" ]; then
    echo "$*: expected exit code $expected_code, but got $code: $(cat stderr)"
    exit 1
  fi
}

expect_text() {
  grep -qF -- "$2" "$1" || { echo "expected '$2' in $1, but got: $(cat "$1")"; exit 1; }
}

# This page is too small to show a code, so its blackout needs checking.
printf 'P1 8 1 00100100' > scan.pbm
printf 'page,x,y,width,height,angle,code\n1,0,0,8,1,0,B6\n' > boxes.csv
printf 'P4\n8 1\n\377' > expected.pbm
expect_exit 1 "$PROGRAM" --boxes boxes.csv --out filed scan.pbm
expect_text stdout '1 page, 1 blackout, 1 to check'
expect_text filed/blackouts.csv code_unreadable
cmp expected.pbm filed/pages/0001.pbm

# A run that's refused leaves nothing behind, not even a hidden folder.
before=$(ls -A)
expect_exit 2 "$PROGRAM" --boxes boxes.csv --out refused scan.pbm missing.pbm
expect_text stderr 'missing.pbm: no such file or folder'
[ "$(ls -A)" = "$before" ]

expect_exit 0 "$PROGRAM" --help
expect_text stdout usage
