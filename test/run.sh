#!/bin/sh
# Runs the built program, $PROGRAM, on the village.
set -eu

cp "$(dirname "$0")"/village/* .
"$PROGRAM" before.asc after.asc --buildings buildings.geojson --stable stable.geojson \
  --streets streets.geojson --vehicle quad=1.5 --vehicle truck=3 \
  --before-error 0.4 --after-error 0.3 > printed
diff report.txt printed

"$PROGRAM" --help > printed
grep -q usage printed
grep -q -e '--min-fill PERCENT' printed

# A link that leads nowhere until the map is saved doesn't let the classes replace it.
ln -s map.svg link
status=0
"$PROGRAM" before.asc after.asc --buildings buildings.geojson --stable stable.geojson \
  --streets streets.geojson --vehicle quad=1.5 --before-error 0.4 --after-error 0.3 \
  --map map.svg --classes link > printed 2>&1 || status=$?
test "$status" = 2
grep -q '</svg>' map.svg

# The old map is refused as the new one, whatever leads to it.
ln -s before.asc soft.asc
ln before.asc hard.asc
ln -s . here
for after in soft.asc hard.asc here/before.asc "$PWD/before.asc" /dev/stdin; do
  status=0
  "$PROGRAM" before.asc "$after" --buildings buildings.geojson --stable stable.geojson \
    --streets streets.geojson --vehicle quad=1.5 --before-error 0.4 --after-error 0.3 \
    --map twice.svg --classes twice.asc < before.asc > printed 2> complaint || status=$?
  test "$status" = 2
  grep -q 'the same file' complaint
  test ! -s printed
  test ! -e twice.svg
  test ! -e twice.asc
done
