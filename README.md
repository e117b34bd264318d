# collapse-map

Compares a town's height maps from before and after an earthquake, for rescue planners. It removes
the offset between the two surveys, and classifies each cell as unchanged, fallen, buried or unknown.
Then it ranks buildings by lost volume, and lists the streets and joins that are too narrow for your
vehicles, and the buildings, streets and areas that are still unseen.

## Running it

    stet build -o tmp/collapse-map
    v=test/village
    tmp/collapse-map $v/before.asc $v/after.asc --before-error 0.4 --after-error 0.3 \
      --buildings $v/buildings.geojson --streets $v/streets.geojson --stable $v/stable.geojson \
      --vehicle quad=1.5 --vehicle truck=3 --map tmp/map.svg

That prints [a report](test/village/report.txt), which includes:

    Buildings by lost volume: 3
    Rank  Building  Status            Lost m3  Gained m3  Seen  At
       1  School    likely collapsed       86          0  100%  2,8
       2  Clinic    unseen                  4          0   33%  11,8
       3  Bakery    damaged                 2          0  100%  7,8

    Streets too narrow: 1
    Street       Width left  Too narrow for  Unknown for  Open to  Near
    West Street         2 m  truck           -            quad     2,5

"Intact" only means that the roof that was seen hasn't moved. It doesn't mean that a building is safe.

- **All files** use one projected coordinate system in metres, such as a UTM zone.
- **Height maps** are Esri ASCII grids whose cells have the same size and line up. The new one may
  cover only part of the old one. The same file is refused as both, by whatever path or link. But a
  copy of the old map looks unchanged, and so does any part of a new one that was filled in from it.
- **Buildings and stable ground** are GeoJSON feature collections of polygons. There's a warning if
  the patches that agree with the offset are more than the combined error apart.
- **Streets** are centre lines, each with a `width` property, unless you give `--street-width`.
- **A survey's error** is the most that its heights may be wrong by. The two combine as the root of
  the sum of their squares, so noise shows as damage where both are near their worst in opposite
  directions. If you give a typical error instead, much more of it will.

`--classes FILE` saves the cells' classes as a grid, and `--help` lists the other options. The exit
code is 1 if the surveys can't be compared, 2 for a wrong option or file, and 3 if an output was lost.

## Joins

Rubble across the place where two streets meet can close a road, and leave each of them open. A join
is where an end of a street, or of any of its parts, is less than half the narrower street's width
from an end of another. Turns count. The way through it runs 30 m along each street, and carries on
into the straightest street where one ends sooner. Each street in it keeps its own width.

If some vehicle fares worse on that way than on each of the two streets alone, the join is listed
under `Joins to check`, and is a purple diamond on the saved map. These aren't checked:

- barriers that reach beyond those 30 m
- longer gaps between two ends
- a street that ends partway along another
- turns between one street's own branches

## Speed

On four cores with AVX-512, a city of 256 million cells (4 km square at 25 cm) and 50,000 buildings
takes about 0.6 s and 44 MB, if its 4 GB of files are in the system's cache. Saving the map and the
classes adds about 0.5 s. `PROGRAM=… slow/city.py` makes that city in the current folder, and times it.
Its 25,000 joins take 0.1 s of that. Joins take 3 to 4 s there if the streets have mixed widths, and
are all curved or all cut into pieces of 10 m.

A height map is read once, a few rows at a time, if it's a file with a row on each line. Other line
breaks take three or four passes, and a pipe is held in memory. Heights such as 512.345 are the
quickest to read. Others of up to eight characters take about twice as long in all, and longer ones
up to eight times as long.

## What's proved

The claims are beside the code, and their longer definitions and lemmas are in src/proofs/. They
cover the runs that don't panic.

**Reading heights**
- A row's words are read in order, with none skipped or read twice. Each height is the decimal that
  its word spells, to the nearest millimetre, or else what the word-at-a-time reader makes of it.
  Reading only stops early at a word that that reader refuses.
- The proof stops there. That reader's handling of exponents, no data and the height limit is only
  tested, and so are reading the header, finding the rows and lining the maps up.

**Classes and volumes**
- A cell that both surveys saw is unchanged exactly when its change is within the combined error, and
  unchanged cells never add up to any volume.
- Every row of the map is stored with the classes that the plain version in src/plain.stet gives its
  heights. The runs that are read back for the streets and the saved grid have just those classes,
  or unknown off the map, and leave no cell out. Passing on the changed ones is only tested.
- Each of a building's rows is counted in exactly one band of rows, even if it's off the map. Its
  counts and whole-number volumes are the plain version's, over all the cells that were traced for it.
- These start from the heights that were read and the cells that were traced. That those are the
  right row's heights, and the cells inside the right outline, is only tested.

**Buildings**
- A building is judged by its own counts. It's unseen exactly when none or too few of its cells were
  seen. It's then picked for the unseen list and never for the intact one, and its share seen is
  under the minimum.
- Any other has likely collapsed exactly when its seen cells lost 1 m on average, and is intact
  exactly when they lost and gained nothing.
- The ranking has each building that lost or gained volume once, and no other. It's in order of lost
  volume, then of gained volume, and then of the file.

**The offset**
- The offset that's removed is the median of the patches', and most of those that were seen agree
  with it. The patches are only refused if none was seen, or there's no such majority.
- The spread for the warning is found exactly when two patches that agree are more than the combined
  error apart, and is the greatest such difference.
- Raising either survey by whole millimetres moves the cells' differences, a patch's median and the
  common offset to match, and doesn't change whether the patches agree. Once the offset has moved
  to match, no class or volume changes, and nor does that spread.
- Each of those steps is proved alone. Gathering a patch's cells, and so that a whole run's findings
  stay the same, is only tested.

**Streets**
- A street is only open to vehicles that fit the least width that it was found to have. It's too
  narrow for exactly those that don't fit the most.
- A street that's found to leave the map is open to none, and no other is given the place "off the map".
- Finding those two widths is only tested, and that includes counting unknown cells as in the way for
  the least. The model drives a disc along straight, bent, winding, looping and doubled-back streets,
  and those that are drawn in parts. It would miss an error of less than 0.6 m.
- Finding the place where a street is narrowest is only tested too.

**Joins**
- Of the joins that were measured, one is picked for the list exactly when the widths that were found
  make it worse for some vehicle than each of its two streets.
- Finding the joins and their ways, passing over those on clear ground, measuring the rest and sorting
  them are only tested. A second model drives a disc along roads of two to four streets, of mixed
  widths. It would miss an error of less than 0.4 m, and may miss one of up to 1 m.

## What's checked at run time

- Each median, since the library that selects it has no proof of its answer.
- Indexes and sums that the compiler can't prove safe.

## What else is only tested

- Reading the shapes, and rounding volumes to cubic metres.
- The unseen areas, the printed report and the saved files.
- A height map that changes while it's read, which is tried before each file operation in turn.

The fast ways to read shapes, trace outlines, measure streets and lay out tables are each tested
against a plain way. src/findings.tests compares generated towns with a model, at many offsets. Two
scripts compare the built program with plain versions in Python: test/large_town.py on 16 million
cells, and test/odd_towns.py on towns of several bands, at several offsets and in several formats.
test/fine_streets.py runs it on streets with half a million obstacles each, and on a join of two,
under a time limit.
