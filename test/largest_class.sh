#!/bin/sh
# Makes the largest classes with the built program, and those with the fewest answers to choose from.
set -eu

# The arguments are the kind, the level, the number of couples and the number of sheets.
check_class() {
  "$PROGRAM" --kind "$1" --level "$2" --couples "$3" --class "$4" --seed 1 --key --out sets > printed
  test "$(grep -c '^Name: ' printed)" = "$4"
  test "$(sed -n 's/^Sheet [0-9]* (seed [0-9]*): //p' printed | sort -u | wc -l)" -eq "$4"
  folder="sets/$1-$2-$3-seed1-class$4"
  test "$(grep -c '>Sheet [0-9]*, page 1 of [12]<' "$folder/sheets.html")" = "$4"
  test "$(grep -c '>Sheet [0-9]* (seed ' "$folder/answers.html")" = "$4"
  test "$(grep -c '>Sheet [0-9]*, page 1 of ' "$folder/keys.html")" = "$4"
  rm -r sets
}

for level in easy medium hard; do
  check_class pairs "$level" 4 24
  check_class pairs "$level" 5 100
  check_class rankings "$level" 4 100
done

check_class pairs hard 13 100
check_class rankings easy 13 100
