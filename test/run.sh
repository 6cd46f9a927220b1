#!/bin/sh
# Runs the built program, $PROGRAM, on the example night.
set -eu

here=$(dirname "$0")
cp -R "$here/../example" night
"$PROGRAM" night > out
diff "$here/expected/summary.txt" out
