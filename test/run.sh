#!/bin/sh
# Runs the built program, $PROGRAM, with its bundled Python, on the example.
set -e
here=$(dirname "$0")

"$PROGRAM" "$here/../examples/westerly.json" > out
diff "$here/westerly.out" out
