#!/bin/sh
# Runs the built program, $PROGRAM, on the village.
set -eu

cp "$(dirname "$0")"/village/* .
"$PROGRAM" before.asc after.asc --buildings buildings.geojson --stable stable.geojson \
  --streets streets.geojson --vehicle quad=1.5 --vehicle truck=3 \
  --before-error 0.4 --after-error 0.3 > printed
diff report.txt printed

"$PROGRAM" --help > printed
grep -q usage printed
grep -q -e '--min-fill PERCENT' printed

# A link that leads nowhere until the map is saved doesn't let the classes replace it.
ln -s map.svg link
status=0
"$PROGRAM" before.asc after.asc --buildings buildings.geojson --stable stable.geojson \
  --streets streets.geojson --vehicle quad=1.5 --before-error 0.4 --after-error 0.3 \
  --map map.svg --classes link > printed 2>&1 || status=$?
test "$status" = 2
grep -q '</svg>' map.svg

# The old map is refused as the new one, whatever leads to it.
ln -s before.asc soft.asc
ln before.asc hard.asc
ln -s . here
for after in soft.asc hard.asc here/before.asc "$PWD/before.asc" /dev/stdin; do
  status=0
  "$PROGRAM" before.asc "$after" --buildings buildings.geojson --stable stable.geojson \
    --streets streets.geojson --vehicle quad=1.5 --before-error 0.4 --after-error 0.3 \
    --map twice.svg --classes twice.asc < before.asc > printed 2> complaint || status=$?
  test "$status" = 2
  grep -q 'the same file' complaint
  test ! -s printed
  test ! -e twice.svg
  test ! -e twice.asc
done

# A town's streets in degrees are refused at once. Measuring their joins would take minutes.
python3 - <<'END'
import json
spots = [(i, j) for i in range(32) for j in range(32)]
links = [(a, b) for a in spots for b in [(a[0] + 1, a[1]), (a[0], a[1] + 1)] if max(b) < 32]
lines = [[[37 + i / 1000, 37 + j / 1000] for i, j in link] for link in links]
features = [{"geometry": {"type": "LineString", "coordinates": line}} for line in lines]
json.dump({"features": features}, open("degrees.geojson", "w"))
field = [[[500000, 4100000], [500008, 4100000], [500008, 4100008]]]
patch = {"geometry": {"type": "Polygon", "coordinates": field}}
json.dump({"features": [patch]}, open("field.geojson", "w"))
header = "ncols 100 nrows 100 xllcorner 500000 yllcorner 4100000 cellsize 1"
for name in ["old.asc", "new.asc"]:
    open(name, "w").write(header + " 500" * 10000)
END
status=0
timeout 20 "$PROGRAM" old.asc new.asc --buildings field.geojson --stable field.geojson \
  --streets degrees.geojson --street-width 6 --vehicle car=2 --before-error 0.4 --after-error 0.3 \
  > printed 2> complaint || status=$?
test "$status" = 2
grep -q 'degrees.geojson: it seems to be in degrees' complaint
test ! -s printed
