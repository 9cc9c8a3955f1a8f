#!/bin/sh
# Runs the built program, $PROGRAM, on a copy of the example park. It starts in an empty folder.
set -e
here=$(dirname "$0")
export TZ=UTC

mkdir park
cp "$here"/../example/park.json "$here"/../example/*.csv park
"$PROGRAM" park --date 2026-07-08 > out
diff "$here/example.out" out

echo 2026-07-07,measured,0.5, >> park/weather.csv
"$PROGRAM" park --date 2026-07-08 > out
diff "$here/corrected.out" out

# The routine in README.md runs as shown, apart from the build.
mkdir tmp
cp -r "$here"/../example example
ln -s "$PROGRAM" tmp/main
sed -n -E 's/^    ((rm|echo|tmp\/main) )/\1/p' "$here/../README.md" > routine
sh -e routine > out
cat "$here/example.out" "$here/next-morning.out" | diff - out
