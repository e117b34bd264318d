#!/bin/sh
# Runs the built program, $PROGRAM, on the village.
set -eu

cp "$(dirname "$0")"/village/* .
"$PROGRAM" before.asc after.asc --buildings buildings.geojson --stable stable.geojson \
  --streets streets.geojson --vehicle quad=1.5 --vehicle truck=3 \
  --before-error 0.4 --after-error 0.3 > printed
diff report.txt printed

"$PROGRAM" --help > printed
grep -q usage printed
