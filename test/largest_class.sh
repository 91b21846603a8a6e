#!/bin/sh
# Makes the largest classes with the built program, and those with the fewest answers to choose from.
set -eu

# The arguments are the kind, the level, the number of couples, the number of sheets and any
# --rename option.
check_class() {
  "$PROGRAM" --kind "$1" --level "$2" --couples "$3" --class "$4" --seed 1 --key --out sets ${5-} > printed
  test "$(grep -c '^Name: ' printed)" = "$4"
  test "$(sed -n 's/^Sheet [0-9]* (seed [0-9]*): //p' printed | sort -u | wc -l)" -eq "$4"
  folder="sets/$1-$2-$3-seed1-class$4${5+-renamed}"
  test "$(grep -c '>Sheet [0-9]*, page 1 of [12]<' "$folder/sheets.html")" = "$4"
  test "$(grep -c '>Sheet [0-9]* (seed ' "$folder/answers.html")" = "$4"
  test "$(grep -c '>Sheet [0-9]*, page 1 of ' "$folder/keys.html")" = "$4"
  rm -r sets
}

for level in easy medium hard; do
  check_class pairs "$level" 4 24
  check_class pairs "$level" 5 100
  check_class rankings "$level" 4 100
done

check_class pairs hard 13 100
check_class rankings easy 13 100

# Every dancer has a name that's too wide for a key's boxes.
entries=$(echo Ada Ben Cal Dot Eli Fay Gus Hal Ida Jon Kit Lou Max Ned Ola Pia Quin Rex Sam Tia Uma Val Wes Xan Yui Zoe |
  sed -E 's/([A-Z])[a-z]+/&=\1mmm/g; s/ /,/g')
check_class pairs easy 13 100 "--rename=$entries"
