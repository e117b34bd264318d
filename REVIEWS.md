# Reviews

## 2027-01-08, at 72a8599

No wrong class, volume or building status was found, and no panic. There are two slow inputs.

### What was tried
- 10,000 small random towns against a separate plain version, with odd cell sizes and corners, shifts,
  specks, shares and reaches. Every offset, class, volume, share and status matched. Their streets
  were tangled, repeated and doubled back, to look for a panic.
- About 10,000 bent streets, streets in parts, joins and chains of streets, against a model that drives
  a disc on a 10 cm grid. None was wrongly open by 0.3 m or more. The model differed on two chains: one
  from a fault of its own, and one where a gap is as wide as the narrower street, as NOTES.md allows.
- Maps that were cut short, doubled, piped or linked, outputs on a link or a full disk, odd names, wrong
  options, and a speckled town of 1 km2 with curved streets of mixed widths.

### Bugs
**1. A streets file in degrees takes minutes.** README.md asks for metres, but degrees are GeoJSON's
usual unit and OpenStreetMap's, so it's an easy slip.
- Input: two flat maps of 100 by 100 cells of 1 m at 500000,4100000, a stable patch on them, no buildings
  and `--vehicle car=2`. The streets are 6 m wide, and link the neighbours in a grid of 32 by 32 points,
  which makes 1,984. Point i,j is at 37 + 0.001 i, 37 + 0.001 j, each moved at random by up to 0.0001.
- Right answer: a refusal, or a report with every street off the map, within a second or so. With the
  points 100 m apart, the very same report takes 0.01 s.
- What it did: printed nothing for 125 s, used about 500 MB, and then gave that report. 1,012 streets took
  7 s. 3,960 were stopped after 500 s, at 1.2 GB, and a city has more than that.

**2. Streets that are cut into very short features take minutes.** That's allowed, and is what comes of
splitting finely drawn lines at every point.
- Input: flat maps of 1,000 by 1,000 cells of 1 m, with a random 1% of the new cells 2 m higher, and
  `--vehicle car=2`. From each point of a 16 by 16 grid, 60 m apart, one street runs 60 m east and one
  north. Each bows 3 m aside, is 4, 6, 8 or 12 m wide, and has a feature for every 0.5 m, so 61,440 in all.
- Right answer: a report in seconds, as README.md gives for a city 16 times this size. The same lines as
  512 whole features take 0.3 s.
- What it did: took 115 s, and listed 55,420 joins. Pieces of 1 m took 10 s, and pieces of 2 m took 1 s.

### Known gaps, for the owner to decide
README.md or NOTES.md allows each of these, but they could hurt a user. All were seen with a combined
error of 0.5 m and a 2 m car.
1. **A wall can be averaged away.** With old cells of 1 m and new ones of 25 cm, a new wall that's 2 m high
   and 25 cm thick, right across a street, leaves it open. The new map shows it plainly.
2. **A building that lost a side can be intact.** One that's 20 m square and 8 m high loses a strip of 3 m,
   and is likely collapsed, with 480 m3 lost. With `--sideways-error 3` it's intact, at 85% seen. A strip
   of 1 m does the same at `--sideways-error 1`. Should doubtful cells keep it off the intact list?
3. **Rubble between two streets is missed.** Two 4 m streets whose ends are 2 m apart are both open, with
   no join listed, though rubble fills the gap. So is a side street that's drawn from a main street's
   kerb, with its mouth walled off just inside the main street.
4. **A map that's cut inside its last height gives a false collapse.** Cutting 512.345 to 51 made an
   untouched building in that corner likely collapsed, with 461 m3 lost and no warning.
5. **A patch that partly moved gives a wrong offset, with no warning.** Half of the only patch sank 2 m.
   The offset came out as -1 m, "1 of 1" agreed, and an untouched building was damaged.
6. **One speck can make a street unseen at any `--min-fill`.** One missing 25 cm height in the middle of a
   4 m street, on old cells of 1 m, leaves "1.5 m to 4 m". This is NOTES.md's first open question.
7. **A street that's drawn twice raises false doubts,** as when a file has each direction as a feature. An
   8 m street that was wholly seen, with 6 m left beside a heap, gets a join of "0 m to 6 m" with its twin.

## 2027-01-08, a second review, at 2769e8c

There's one wrong answer, a walled-off join that isn't listed, and one more slow input. The code is the
same as in the review above, so its two bugs are still open.

Every run had errors of 0.4 and 0.3 m, and the examples have `--vehicle car=2`. Their maps have cells of
1 m, with the ground at 500 m and a stable patch on it. Places are in metres from the maps' south-west
corner, which is at 500000,4100000.

### What was tried
- 6,600 random pairs of maps against a separate plain version, with mixed number formats, no-data values,
  line breaks and headers. Every offset, saved class, cell of the SVG map and unseen area matched. The least
  and most widths of 26,000 straight streets in them were within an exact model's bounds, to a millimetre.
- About 760,000 random roads through a wall that crosses the whole map, so that something has to be listed.
  No street was wrongly open, whole or in parts. Under one in 3,000 of the roads of several streets had
  nothing listed. Those that I looked into were bug 1 or gap 2.
- Roundabouts, a whole town as one feature, finely drawn lines and a patch of 1 km2, on speckled, noisy and
  half-flown maps. Also outputs on standard output, a pipe or a folder, and options that are given twice.

### Bugs
**1. A join that's walled off isn't listed, if one street's far end turns back.** Planners are told that
a closed road is open, with no warning. A slip of 22 cm in drawing a line is enough.
- Input: maps of 100 by 100 cells. The new one has a wall that's 3 m high, from x = 50 to 51, all the way
  from the south edge to the north. West is 8 m wide, from 20.5,20 to 50.5,50. East is 10 m wide, from
  50.5,50 to 65,65 and then back to 64.8,64.9.
- Right answer: `West / East` under `Joins to check`, with 0 m left, by rule 7 of NOTES.md. Nothing can cross
  that wall. It cuts the road within 8 m of the join, so none of README.md's limits applies. Without
  East's last point, the program gives just that answer.
- What it did: printed `Streets open to every vehicle: 2 of 2`, listed no join, and exited with 0.
- A real hook does it too, on the same maps: West is 10 m wide, from 20,70 to 50.5,50, and East is 12 m wide,
  through 50.5,50, 69,54, 70,50 and 60,45. Again it's listed without the last point. Both examples have
  streets of different widths, and the first is listed if both are 10 m wide.

**2. Finely drawn streets of mixed widths take minutes.** Unlike bug 2 of the review above, each street is
one feature. It takes an unusually fine line, so this matters less.
- Input: maps of 4,000 by 4,000 cells, with a random 1% of the new ones 2 m higher. From each point of a
  65 by 65 grid, 60 m apart, one street runs 60 m east and one north, which makes 8,450. Each bows 3 m aside,
  is 4, 6, 8 or 12 m wide, and has a point every 10 cm, rounded to a centimetre.
- Right answer: a report in seconds. README.md gives 3 to 4 s for the joins of such a city, with curved
  streets of mixed widths. The very same lines take 2.8 s if they're all 6 m wide.
- What it did: took 165 s. A point every 25 cm took 24 s, and one every 5 m took 0.4 s.

### More gaps, for the owner to decide
An owner could have wanted each of these, but they could hurt a user. Nothing tells the user of 1, 3 or 4.
1. **A building in several parts is placed at its first part, even if that one stands.** A school has a block
   from 10,10 to 20,20 and another from 150,60 to 180,90, and only the second falls. It ranks first, with
   7,200 m3 lost, but `At` and its number on the SVG map are at 15,15, which is 160 m from the collapse.
2. **A long barrier closes a road with nothing listed.** On the maps of bug 1, a 12 m street runs through
   20,10, 50.5,10 and 50.5,50, and another on through 50.5,90 and 80,90. Both are open and no join is listed,
   as the wall runs along them for over 30 m. Should a barrier that's still unbroken at 30 m raise a doubt?
3. **A second `--buildings` silently replaces the first,** though `--vehicle` adds to a list. A building that
   had wholly collapsed was in the first file, and wasn't in the report at all.
4. **`--street-width` hides a width that's spelt `WIDTH`,** as is common in files that came from shapefiles.
   With `--street-width 6`, an alley with a `WIDTH` of 1.5 was open to the car.
5. **Noise within both surveys' errors is damage.** With nothing changed, and noise spread evenly within
   0.4 and 0.3 m, all 20 buildings were damaged, and a clear 6 m street was too narrow, with 1 m left.
   README.md warns of it, but SPEC.md could be read as ruling it out. Adding the two errors would.
6. **A patch that was barely seen has a whole vote.** Two patches with one seen cell each, both 2 m too high,
   outvoted a field of 1,600 cells. An untouched building was likely collapsed, and the field was the patch
   that was listed to check.
7. **Zeros for ground that wasn't flown are taken as heights,** unless the header names 0 as no data. A house
   of 800 m3 there lost 50,800 m3 and was 100% seen, and no area was unseen. Should a drop of 500 m get a warning?
