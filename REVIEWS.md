# Reviews

## 2027-01-08, at 72a8599

No wrong class, volume or building status was found, and no panic. There are two slow inputs.

### What was tried
- 10,000 small random towns against a separate plain version, with odd cell sizes and corners, shifts,
  specks, shares and reaches. Every offset, class, volume, share and status matched. Their streets
  were tangled, repeated and doubled back, to look for a panic.
- About 10,000 bent streets, streets in parts, joins and chains of streets, against a model that drives
  a disc on a 10 cm grid. None was wrongly open by 0.3 m or more. The model differed on two chains: one
  from a fault of its own, and one where a gap is as wide as the narrower street, as NOTES.md allows.
- Maps that were cut short, doubled, piped or linked, outputs on a link or a full disk, odd names, wrong
  options, and a speckled town of 1 km2 with curved streets of mixed widths.

### Bugs
**1. A streets file in degrees takes minutes.** README.md asks for metres, but degrees are GeoJSON's
usual unit and OpenStreetMap's, so it's an easy slip.
- Input: two flat maps of 100 by 100 cells of 1 m at 500000,4100000, a stable patch on them, no buildings
  and `--vehicle car=2`. The streets are 6 m wide, and link the neighbours in a grid of 32 by 32 points,
  which makes 1,984. Point i,j is at 37 + 0.001 i, 37 + 0.001 j, each moved at random by up to 0.0001.
- Right answer: a refusal, or a report with every street off the map, within a second or so. With the
  points 100 m apart, the very same report takes 0.01 s.
- What it did: printed nothing for 125 s, used about 500 MB, and then gave that report. 1,012 streets took
  7 s. 3,960 were stopped after 500 s, at 1.2 GB, and a city has more than that.

**2. Streets that are cut into very short features take minutes.** That's allowed, and is what comes of
splitting finely drawn lines at every point.
- Input: flat maps of 1,000 by 1,000 cells of 1 m, with a random 1% of the new cells 2 m higher, and
  `--vehicle car=2`. From each point of a 16 by 16 grid, 60 m apart, one street runs 60 m east and one
  north. Each bows 3 m aside, is 4, 6, 8 or 12 m wide, and has a feature for every 0.5 m, so 61,440 in all.
- Right answer: a report in seconds, as README.md gives for a city 16 times this size. The same lines as
  512 whole features take 0.3 s.
- What it did: took 115 s, and listed 55,420 joins. Pieces of 1 m took 10 s, and pieces of 2 m took 1 s.

### Known gaps, for the owner to decide
README.md or NOTES.md allows each of these, but they could hurt a user. All were seen with a combined
error of 0.5 m and a 2 m car.
1. **A wall can be averaged away.** With old cells of 1 m and new ones of 25 cm, a new wall that's 2 m high
   and 25 cm thick, right across a street, leaves it open. The new map shows it plainly.
2. **A building that lost a side can be intact.** One that's 20 m square and 8 m high loses a strip of 3 m,
   and is likely collapsed, with 480 m3 lost. With `--sideways-error 3` it's intact, at 85% seen. A strip
   of 1 m does the same at `--sideways-error 1`. Should doubtful cells keep it off the intact list?
3. **Rubble between two streets is missed.** Two 4 m streets whose ends are 2 m apart are both open, with
   no join listed, though rubble fills the gap. So is a side street that's drawn from a main street's
   kerb, with its mouth walled off just inside the main street.
4. **A map that's cut inside its last height gives a false collapse.** Cutting 512.345 to 51 made an
   untouched building in that corner likely collapsed, with 461 m3 lost and no warning.
5. **A patch that partly moved gives a wrong offset, with no warning.** Half of the only patch sank 2 m.
   The offset came out as -1 m, "1 of 1" agreed, and an untouched building was damaged.
6. **One speck can make a street unseen at any `--min-fill`.** One missing 25 cm height in the middle of a
   4 m street, on old cells of 1 m, leaves "1.5 m to 4 m". This is NOTES.md's first open question.
7. **A street that's drawn twice raises false doubts,** as when a file has each direction as a feature. An
   8 m street that was wholly seen, with 6 m left beside a heap, gets a join of "0 m to 6 m" with its twin.
