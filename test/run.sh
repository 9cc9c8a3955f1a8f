#!/bin/sh
# Runs the built program, $PROGRAM, on a copy of the example park. It starts in an empty folder.
set -e
here=$(dirname "$0")
export TZ=UTC

mkdir park
cp "$here"/../example/park.json "$here"/../example/*.csv park
"$PROGRAM" park --date 2026-07-08 > out
diff "$here/example.out" out

echo 2026-07-07,measured,0.5, >> park/weather.csv
"$PROGRAM" park --date 2026-07-08 > out
diff "$here/corrected.out" out
