#!/bin/sh
# Runs the built program, $PROGRAM, on the example night.
set -eu

here=$(dirname "$0")
cp -R "$here/../example" night
"$PROGRAM" night --night 2027-01-06 --director dir@example.org > out
diff "$here/expected/summary.txt" out
