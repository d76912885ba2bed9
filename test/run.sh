#!/bin/sh
# Runs the built program, $PROGRAM, with its bundled Python, on the examples.
set -e
here=$(dirname "$0")

for name in one_digger westerly changeable; do
  "$PROGRAM" "$here/../examples/$name.json" > out
  diff "$here/$name.out" out
done
