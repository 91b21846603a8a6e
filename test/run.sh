#!/bin/sh
# Makes the largest puzzle of each level with the built program, $PROGRAM.
set -eu

for level in easy medium hard; do
  "$PROGRAM" --level "$level" --couples 13 --seed 1 --key > first
  "$PROGRAM" --level "$level" --couples 13 --seed 1 --key > second
  cmp first second
  # 13 couples leave 156 pairs to strike out.
  grep -q '^156\. Not ' first
  grep -q '^Answer: ' first
done
