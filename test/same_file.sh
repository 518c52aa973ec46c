#!/bin/sh
# Any two names for one file are refused, and the file is left as it was, or isn't made.
set -eu

mkdir folder
ln -s . here
ln -s picture link
ln -s ../link folder/link

expect_refusals() {
  for print in "$@"; do
    for diagram in "$@"; do
      before=$(ls -A . folder; cat picture 2> /dev/null || true)
      code=0
      message=$("$PROGRAM" --pixels 50 --print "$print" --diagram "$diagram" 2>&1) || code=$?
      after=$(ls -A . folder; cat picture 2> /dev/null || true)
      test "$code $message" = '2 sporeprint: --print and --diagram are the same file'
      test "$after" = "$before" || { echo "$print and $diagram changed the folder"; exit 1; }
    done
  done
}

set -- picture ./picture "$PWD/picture" folder/../picture here/picture link folder/link
expect_refusals "$@"

echo earlier > picture
ln picture twin
expect_refusals "$@" twin
