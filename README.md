# collapse-map

This command shows rescue planners what an earthquake did to a town. It compares an old height map
with a new one from a drone. It ranks the buildings by the volume that they lost, and lists the streets
that are too narrow for your vehicles, and the places that are still unseen.

To do that, it first removes the difference in height between the two surveys, which it measures on
ground that didn't move. It then classifies each cell of the map as unchanged, fallen, buried or
unknown. Read [the limits](#limits-that-could-mislead-you) before you act on a report.

## Running it

Run these lines from the project's top folder. They build the program, and try it on a small village.

    stet build -o tmp/collapse-map
    v=test/village
    tmp/collapse-map $v/before.asc $v/after.asc --before-error 0.4 --after-error 0.3 \
      --buildings $v/buildings.geojson --streets $v/streets.geojson --stable $v/stable.geojson \
      --vehicle quad=1.5 --vehicle truck=3 --map tmp/map.svg

That prints [a report](test/village/report.txt), which includes:

    Buildings by lost volume: 3
    Rank  Building  Status            Lost m3  Gained m3  Seen  At
       1  School    likely collapsed       86          0  100%  2,8
       2  Clinic    unseen                  4          0   33%  11,8
       3  Bakery    damaged                 2          0  100%  7,8

    Streets too narrow: 1
    Street       Width left  Too narrow for  Unknown for  Open to  Near
    West Street         2 m  truck           -            quad     2,5

It also saves a map of the findings in tmp/map.svg. The next two sections explain what went in and
what came out. `--help` lists all the options.

### What you give it

- **All files** use one projected coordinate system in metres, such as a UTM zone. A file of shapes is
  refused as being in degrees if every point has x from -180 to 180 and y from -90 to 90. But degrees
  aren't noticed where the old map meets that box, even at its edge.
- **Each kind of shape** is in one file. `--buildings`, `--streets` or `--stable` is refused if it's
  given twice, so merge your districts first.
- **Height maps** are Esri ASCII grids. The new one may have any cell size and corner, and may
  cover only part of the old one. The same file is refused as both, by whatever path or link.
- **Buildings and stable ground** are GeoJSON feature collections of polygons. Stable ground is a few
  patches that you know didn't move.
- **Streets** are centre lines, each with a `width` property, unless you give `--street-width`. If
  `width` is missing or null, that word is read in any capitals, such as `WIDTH`, even with the option.
  Nulls are ignored, and the narrowest of several is taken. No other name is read, not even `ROAD_WIDTH`.
- **A survey's error** is the most that its heights may be wrong by, in metres, and not a typical error.
  The two combine as the root of the sum of their squares. A change within that isn't damage.
- **Each vehicle** has a name and the width that it needs, in metres.

### What it tells you

- **The offset** is how much higher the new survey reads. There's a warning if the patches that agree
  with it are more than the combined error apart.
- **A building** is unseen if under 80% of it was seen, or another share that you give as
  `--min-coverage`. Otherwise it has likely collapsed if what was seen lost 1 m on average, is damaged
  if any of that changed, and is intact if none did. An unseen one is still ranked by any change that
  was seen.
- **A building of several parts** has one row, status and rank, and its volumes are those of them all.
  But it's placed at the part that lost the most volume, then gained the most, then is first in the
  file. Only that part is pointed to, in the report and by the map's number, so look at the others too.
- **The width left** in a street is that of the widest vehicle that can get from end to end. If it's a
  range, such as "2 m to 4 m", the answer depends on ground that the surveys leave uncertain.
- **A join** is where two streets meet, and is listed if it's worse than both of them.

`--classes FILE` saves the cells' classes as a grid: 0 is unchanged, 1 fallen, 2 buried, 3 unknown
and 4 doubtful. The exit code is 1 if the surveys can't be compared, 2 for a wrong option or file, and
3 if an output was lost.

## Limits that could mislead you

**A road may be wrongly open.**
- A mean of finer cells, or one coarse cell, can hide a thin wall or a fallen pole.
- Rubble is missed if it lies between two streets' ends that are too far apart to make a join, or at
  the mouth of a side street that ends partway along another street.
- A barrier is missed if it passes beyond a join's 30 m, or within about half a street's width of that
  street's far end.
- Turns between one street's own branches aren't checked, and nor are longer gaps between its parts.

**A building may be wrongly intact.**
- "Intact" only means that the roof that was seen hasn't moved. It doesn't mean that a building is safe.
- A building that lost a strip no wider than the sideways error may be listed as intact.
- A copy of the old map looks unchanged, and so does any part of a new one that was filled in from it.

**Damage may be false.**
- A map that was cut off inside its very last height is read, and that height is wrong.
- A stable patch that partly moved can give a wrong offset, with no warning. So can patches that were
  barely seen, since each has a whole vote, and they can outvote a good one.
- Noise that's within both surveys' errors shows as damage where they err in opposite directions.
- Zeros for ground that wasn't flown are taken as heights, unless the header names 0 as no data.
- Maps that are out of line show damage along every wall. The next section says what to do.

**A doubt may be false.** One speck of missing height can get a street listed as unseen, at any
`--min-fill`. A street that's drawn twice can get a join with its twin listed.

**Some streets take minutes.** They're those that are cut into features of a metre or less, and those
of mixed widths that have a point every 25 cm or less.

## Surveys that don't line up

If the new map is even a little out sideways, the walls of standing buildings look like damage: fallen
along one side of each, and buried along the other. Remove what you can measure, and allow for the rest.

1. Find a few sharp things that didn't move, such as roof corners, in both maps and all over the town.
   Take each one's old coordinates from its new ones.
2. Give the middle values as `--shift EAST,NORTH`, each from -1000 to 1000 m. The new map is moved back
   by that much before anything else.
3. Give the most that any of them is still out by as `--sideways-error METRES`. Add about one of the
   larger cells, since neither map places an edge better than that.

Say that three corners are 1.8, 2 and 2.3 m farther west in the new map, and 0.9, 1 and 1.1 m farther
north, in cells of 25 cm. A shift of -2,1 leaves up to about 0.3 m, so add:

    --shift -2,1 --sideways-error 0.55

Both are to the millimetre. The sideways error is rounded up to a **reach** of whole old cells, which is
3 here, and may be 20 at most. A fallen or buried cell is **doubtful** instead if its new height is in
the range of the old ones within that many rows and columns, and its old height is in the range of
the new ones, give or take the combined error.

A doubtful cell adds no volume or coverage, and may be in a vehicle's way. It isn't in the unseen areas,
since the drone has been there, but has its own total, and is teal on the saved map. Don't give more
than you need: small buildings become unseen, and real damage by a wall can become doubtful.

Everything is judged on the old map's cells. An old cell's new height is the mean of the new cells whose
centres lie in it, or if those are larger, the height of the one that holds its centre. It has none if
even one of them is missing, or is beyond the new map's edge, unless you give `--min-fill`.

A rotation isn't removed. It shows as a shift that differs across the town. Correct it first, or give a
sideways error that covers the worst of it.

## A new map with specks

If the new cells are finer, a few scattered missing heights can blank much of the old map. With

    --min-fill 75

an old cell only needs 75% of its new heights, and gets the mean of those that are there. The share is
a whole number from 1 to 100, and is 100 by default. It's compared exactly, so three of four are enough
at 75 and not at 76. Heights beyond the new map's edge count as missing. Nothing is borrowed from a
neighbour, so it changes nothing if the new cells are the same size or larger.

A cell that lacks some is classified, saved and drawn as usual. Its whole area counts toward a volume,
and it isn't in the unseen areas. But nobody saw the ground in its gaps, so:

- **It only counts toward a building's coverage for the share that it has.** A roof that lacks 2% of
  its heights is 98% seen. One that has a quarter of each cell's is 25% seen, and is listed as unseen.
- **It never opens a street or a join.** If it's unchanged, it may still be in a vehicle's way, like an
  unknown cell.

Don't give less than you need. At a wall, the mean of a few heights can be far from that of them all,
which can show as damage or hide it.

## Joins

Rubble across the place where two streets meet can close a road, and leave each of them open. A join
is where an end of a street, or of any of its parts, is less than half the narrower street's width
from an end of another. Turns count. The way through it runs 30 m along each street, and carries on
into the straightest street where one ends sooner. Each street in it keeps its own width. A vehicle
also has to get through on just the join's own two streets, however their far ends turn.

If some vehicle fares worse on that way than on each of the two streets alone, the join is listed
under `Joins to check`, and is a purple diamond on the saved map.

## Speed

On four cores with AVX-512, a city of 256 million cells (4 km square at 25 cm) and 50,000 buildings
takes about 0.6 s and 44 MB, if its 4 GB of files are in the system's cache. Saving the map and the
classes adds about 0.5 s. `PROGRAM=… slow/city.py` makes that city in the current folder, and times it.
Its 25,000 joins take 0.1 s of that. Joins take up to 4 s there if the streets have mixed widths, and
are all curved or all cut into pieces of 10 m. If its buildings are all drawn in pairs, as features of two
parts, that adds 0.1 s and 30 MB.

With cells of 50 cm in either map, the city takes under 1 s. If those are the old map's, and the new one
lacks 2% of its heights in specks, it takes 1.3 s and 73 MB with `--min-fill 75`.

A sideways error makes it 1.3 s and 65 MB at a reach of 1, and 4 to 5 s and 82 MB at a reach of 20. Each
core then keeps just the rows within reach, and reads some again. That costs more in a wide map: the
same cells in 1,000 rows take 8 s and 420 MB.

A height map is read once, a few rows at a time, if it's a file with a row on each line. Other line
breaks take three or four passes, and a pipe is held in memory. Heights such as 512.345 are the
quickest to read. Others of up to eight characters take about twice as long in all, and longer ones
up to eight times as long.

## What's proved

A proved rule holds for every input, and a tested one has only been tried on some. The rules are claims
beside the code, and their longer definitions and lemmas are in src/proofs/. They cover the runs that
don't stop with an internal error.

Each rule is proved from the numbers that its step is given. It's only tested that those are the right
ones: your options, the right rows of each map and those within reach, and the cells inside each outline.

**Reading heights**
- A row's heights are read in order, with none skipped or read twice. The fast ways to read one give
  the decimal that's written, to the nearest millimetre.
- Whatever they can't take goes to a slower way, and only that can refuse a height. The slower way is
  only tested, including exponents, no data and the height limit. So is reading the header.

**Maps that don't line up**
- Along each axis, an old cell is given exactly the new cells whose centres lie in it, or the larger one
  that holds its own centre. A centre within a micrometre of an edge counts as east or north of it.
- A cell's mean is that of the heights that are there, rounded down. It's missing exactly when they're
  under the `--min-fill` share. With all its heights it's the same at any share, and raising them by
  whole millimetres raises it as much.
- The share of its heights that a cell lacks is rounded up, so it's zero only if it lacks none.
- The reach is the sideways error in old cells, rounded up, and is refused exactly when it's over 20.
- Putting those to use is only tested: converting corners and cell sizes, removing the shift, finding the
  overlap and the new map's edges, and giving each cell its own heights and the share that it lacks.
  So is the rule that moving the new map and giving that shift changes no finding.

**Classes and volumes**
- A cell that both surveys saw is unchanged exactly when its change is within the combined error, and
  unchanged cells never add up to any volume.
- Every cell gets the class that the plain version gives it, in src/plain.stet and src/plain_doubt.stet.
  An unchanged cell that lacks some of its new heights is marked as such.
- The streets and the saved grid look up just those classes, or unknown off the map. That they then act
  on every cell that's changed or marked, and save a marked one as unchanged, is only tested.
- A sideways error only turns fallen or buried cells into doubtful ones, which add to a building just
  as unknown ones do.
- Each row of a building is counted once, even if it's off the map. Its coverage and its whole-number
  volumes are the plain version's.

**Buildings**
- A building is unseen exactly when none or too few of its own cells were seen. A doubtful cell doesn't
  count as seen, and one that lacks some heights counts for the share that it has.
- An unseen building is picked for the unseen list and never for the intact one, and its share seen is
  under the minimum.
- Any other has likely collapsed exactly when its seen cells lost at least 1 m on average, and is intact
  exactly when they lost and gained nothing. So an intact one may have changed where it wasn't seen.
- The ranking has each building that lost or gained volume once, and no other. It's in order of lost
  volume, then of gained volume, and then of the file.
- Given what each part of a building lost and gained, the one that's picked lost the most, with ties by
  gained volume and then by the file. So it lost some if any part did. Cutting a building into parts,
  matching them with their volumes and giving that part's place are only tested.

**The offset**
- The offset that's removed is the median of the patches' offsets, which is checked on every run, and
  most of those that were seen agree with it. They're only refused if none was seen, or there's no
  such majority.
- The distance for the warning is found exactly when two patches that agree are more than the combined
  error apart, and is the greatest such difference.
- Raising either survey by whole millimetres moves the offset to match. It changes no class or volume,
  even with a sideways error, nor whether the patches agree, nor that distance. This is proved for each
  step alone, so it's only tested that a whole run's findings stay the same.

**Streets**
- Each street is measured twice: its least width left has the unknown cells in the way, and its most
  doesn't. It's only open to vehicles that fit the least, and is too narrow for exactly those that don't
  fit the most.
- A street that's found to leave the map is open to none, and no other is given the place "off the map".
- The measuring is only tested, so it isn't proved that a vehicle can get through an open street. That
  includes taking unknown, doubtful and marked cells as in the way, that a sideways error never opens a
  street or a join, and finding the narrowest place.
- The test drives a disc along straight, bent, winding, looping and doubled-back streets, and those
  that are drawn in parts. It would miss an error of less than 0.6 m.

**Joins**
- A join that was measured is picked for the list exactly when its widths make it worse for some
  vehicle than each of its two streets.
- Finding the joins and their ways, passing over those on clear ground, measuring the rest and sorting
  them are only tested. So it isn't proved that a vehicle can get through an unlisted join.
- One test drives a disc along roads of two to four streets, of mixed widths, and along hooked ones. It
  would miss an error of less than 0.4 m, and may miss one of up to 1 m. Another walls off the join of
  two streets whose far ends turn any way, or lead into a third street.

## What's checked at run time

Each median is checked, since the library that selects it has no proof of its answer. So are the
indexes and sums that the compiler can't prove safe. If a check fails, the run stops with an internal
error.

## What else is only tested

- Reading the shapes and their widths is only tested, and so is rounding volumes to cubic metres.
- So is refusing a file that's given twice, or that seems to be in degrees.
- So are the unseen areas, the doubtful total, the printed report and the saved files.
- A height map that changes while it's read is tested with a change before each file operation in turn.

The fast ways to read shapes, trace outlines, measure streets and lay out tables are each tested
against a plain way. src/findings.tests compares generated towns with a model, at many offsets. Three
scripts compare the built program with plain versions in Python: test/large_town.py on 16 million
cells, test/odd_towns.py on towns of several bands, at several offsets and in several formats, and
test/shifted_towns.py on those with other cell sizes, shifts, sideways errors and specks.
test/fine_streets.py runs it on streets with half a million obstacles each, and on a join of two,
under a time limit.

## Changing it

`stet prove --thorough` and `stet test --thorough --scripts` have to pass. NOTES.md has the rules that
must always hold, and the finer ones that this page leaves out. Each file in src/ begins by saying what
it does, and these are the ones to start from:

- main.stet reads the command line and the files, and findings.stet takes each step of a comparison.
- surveys.stet finds the offset and classifies the cells, and buildings.stet judges and ranks buildings.
- streets.stet measures a street, and join_widths.stet says what a join has to pass.
- report.stet and picture.stet write the report and the map.

A module's tests are beside it. Those of the whole command are in src/command/, with a file for each
topic. The scripts in test/ run the built program.
