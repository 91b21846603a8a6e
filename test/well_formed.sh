#!/bin/sh
# The pictures of the largest puzzle of each kind and level are well-formed XML.
set -eu

for kind in pairs rankings; do
  for level in easy medium hard; do
    "$PROGRAM" --kind "$kind" --level "$level" --couples 13 --seed 1 --key --out pictures > printed
  done
done

test "$(ls pictures | wc -l)" -eq 12
python3 -c 'import sys, xml.dom.minidom as dom; [dom.parse(name) for name in sys.argv[1:]]' pictures/*
