#!/bin/sh
# Makes the largest puzzle of each kind and level with the built program, $PROGRAM.
set -eu

# The arguments are the kind, the level, and the number of steps that the key should have.
check_largest() {
  "$PROGRAM" --kind "$1" --level "$2" --couples 13 --seed 1 --key --out pictures > first
  "$PROGRAM" --kind "$1" --level "$2" --couples 13 --seed 1 --key > second
  cmp first second
  test "$(grep -c '^[0-9]*\. ' first)" = "$3"
  grep -q '^Answer:' first
  grep -q "^<text.*>$3\. " "pictures/$1-$2-13-seed1-key.svg"
}

check_largest pairs easy 156
check_largest pairs medium 156
check_largest pairs hard 156
check_largest rankings easy 12
check_largest rankings medium 13
check_largest rankings hard 19
