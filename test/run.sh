#!/bin/sh
# Runs the built program, $PROGRAM, on the village.
set -eu

cp "$(dirname "$0")"/village/* .
"$PROGRAM" before.asc after.asc --buildings buildings.geojson --stable stable.geojson \
  --streets streets.geojson --vehicle quad=1.5 --vehicle truck=3 \
  --before-error 0.4 --after-error 0.3 > printed
diff report.txt printed

"$PROGRAM" --help > printed
grep -q usage printed

# A link that leads nowhere until the map is saved doesn't let the classes replace it.
ln -s map.svg link
status=0
"$PROGRAM" before.asc after.asc --buildings buildings.geojson --stable stable.geojson \
  --streets streets.geojson --vehicle quad=1.5 --before-error 0.4 --after-error 0.3 \
  --map map.svg --classes link > printed 2>&1 || status=$?
test "$status" = 2
grep -q '</svg>' map.svg
