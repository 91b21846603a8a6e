#!/bin/sh
# Output that can't be written is reported, whether it's a puzzle, a class or the help.
set -eu

for options in "" "--class 2" --help -h; do
  status=0
  "$PROGRAM" $options > /dev/full 2> complaint || status=$?
  test "$status" -eq 1
  grep -q '^partners: "standard output": the disk is full$' complaint
done
