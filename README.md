# collapse-map

Compares a town's height maps from before and after an earthquake, for rescue planners. It removes
the offset between the two surveys, and classifies each cell as unchanged, fallen, buried or unknown.
Then it ranks buildings by lost volume, and lists the streets that are too narrow for your vehicles
and the buildings, streets and areas that are still unseen.

## Running it

    stet build -o tmp/collapse-map
    v=test/village
    tmp/collapse-map $v/before.asc $v/after.asc --before-error 0.4 --after-error 0.3 \
      --buildings $v/buildings.geojson --streets $v/streets.geojson --stable $v/stable.geojson \
      --vehicle quad=1.5 --vehicle truck=3 --map tmp/map.svg

That prints [a report](test/village/report.txt), which includes:

    Buildings by lost volume: 3
    Rank  Building  Status            Lost m3  Gained m3  Seen  At
       1  School    likely collapsed       86          0  100%  2,8
       2  Clinic    unseen                  4          0   33%  11,8
       3  Bakery    damaged                 2          0  100%  7,8

    Streets too narrow: 1
    Street       Width left  Too narrow for  Unknown for  Open to  Near
    West Street         2 m  truck           -            quad     2,5

"Intact" only means that the roof that was seen hasn't moved. It doesn't mean that a building is safe.

- **All files** use one projected coordinate system in metres, such as a UTM zone.
- **Height maps** are Esri ASCII grids whose cells have the same size and line up. The new one may
  cover only part of the old one.
- **Buildings and stable ground** are GeoJSON feature collections of polygons.
- **Streets** are centre lines, each with a `width` property, unless you give `--street-width`.
- **A survey's error** is the most that its heights may be wrong by. If you give a typical error
  instead, noise will show as damage.

`--classes FILE` saves the cells' classes as a grid, and `--help` lists the other options. The exit
code is 1 if the surveys can't be compared, 2 for a wrong option or file, and 3 if an output was lost.

## Speed

On four cores with AVX-512, a city of 256 million cells (4 km square at 25 cm) and 50,000 buildings
takes 0.17 s and 43 MB, if its 4 GB of files are in the system's cache. Saving the map and the classes
adds about 0.15 s. `PROGRAM=… slow/city.py` makes that city in the current folder, and times it.

A height map is read once, a few rows at a time, if it's a file with a row on each line. Other line
breaks take three or four passes, and a pipe is held in memory. Heights such as 512.345 are the
quickest to read. Others of up to eight characters take about twice as long in all, and longer ones
up to eight times as long.

## What's proved

- The vector code in src/cells.stet gives the same cell classes and whole-number volume sums as
  the plain version in src/plain.stet, for any run of cells.
- A cell that both surveys saw is unchanged exactly when its change is within the combined error, and
  unchanged cells never add up to any volume.
- A building is unseen exactly when none or too few of its counted cells were seen. It's then picked
  for the unseen list, and never for the intact one. One that was found to lose or gain volume is never
  intact, and no other is called damaged or collapsed.
- Every building that was found to lose volume is ranked, and never below one that lost less.
- A street is only open to vehicles that fit the width that was measured with unknown cells in the
  way. It's too narrow for exactly those that don't fit even without them.

## What's only tested

- Reading the files, lining the maps up and finding the offset.
- Finding, counting and adding up a building's cells, and rounding its volume to cubic metres.
- Measuring the width that's left in a street, against a model that drives a disc along it.
- Storing the classes as runs, and reading them back.
- The unseen areas, the printed report and the saved files.

The fast ways to read heights and shapes, trace outlines, measure streets and lay out tables are each
tested against a plain way.
test/large_town.py also compares the built program with a plain version in Python, on 16 million cells.
Indexes and sums that the compiler can't prove safe are checked at run time.
