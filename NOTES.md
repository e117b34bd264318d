# Notes

## Open questions
None.

## Rules that must always hold
1. A building with too little coverage is listed as unseen, and never as intact.
2. A change within the combined survey error is never counted as damage, and a larger one always is, unless a sideways error makes its cell doubtful.
3. Cell classes and whole-number volumes match a plain version exactly.
4. An offset between the surveys changes no finding, and that includes the joins and the warning about the patches.
5. Every building that lost volume is ranked, and never below one that lost less.
6. A street is only called open to a vehicle if there's a way through it, as wide as that vehicle, on ground that was seen to be unchanged.
7. Within the limits that README.md gives, a vehicle can get through any unlisted join of two streets that are open to it, on ground that was seen to be unchanged, however their far ends turn.
8. A sideways error only turns fallen or buried cells into doubtful ones. It never opens a street to a vehicle.
9. Moving the new map, and giving that shift, changes no finding.
10. A building that lost volume is placed by a part that lost some, and no other part of it lost more.

## Other rules
- The offset is one height for the whole town, and the shift is one distance that the user gives. A tilt shows as patches that disagree.
- The two errors combine as the root of the sum of their squares.
- Too little coverage is less than 80% of a building's cells, unless the user gives another share. A cell that has a new height from just some of those that it needs counts for that share of a cell, there and in the Seen column. The share is exact up to ten new cells each way, and may otherwise be too low by under a 600-millionth of a cell.
- Any changed cell is in a vehicle's way, even a lone one, or a car that has moved.
- An unchanged cell that lacks any of its new heights counts as an unknown one for streets and joins. It's still saved and drawn as unchanged, and is no part of the unseen areas.
- Heights are rounded to whole millimetres. One that's more than 9,000 m from zero is refused, since it's probably an undeclared no-data value.
- NaN is no data, and so is -9999 if the header names no other value.
- Coordinates are within 100,000 km of zero. Cell sizes and widths are from 1 mm to 1 km.
- A height map that was cut short is refused, unless the cut is inside its very last height.
- If a height map changes while it's being read, it's read once more, and refused if it changes again.
- The old map sets the extent and the cells. A cell is unknown if either map lacks it.
- The shift is removed before anything else. Maps that then overlap by no more than a hundredth of the smaller cell are refused.
- If the new cells are no larger, an old cell's new height comes from those whose centres lie in it. Otherwise it comes from the one that holds its centre. Any that would lie beyond the new map's edge are missing.
- An old cell has a new height if at least `--min-fill` percent of those are there, compared exactly, which is all of them by default. It's the mean of those that are there, rounded down to a millimetre. It's used as usual for the patches, the class and a sideways error's ranges, and the cell's whole area counts toward a volume.
- A centre that's within a micrometre of an edge, or exactly that far, belongs to the cell east or north of it. Corners are taken to a tenth of a micrometre, and cell sizes to twelve decimal places.
- The reach is the sideways error in old cells, rounded up, and is 20 at most. A cell's neighbourhood is the old map's cells within that many rows and columns, so new heights beyond the old map's edge are no part of it.
- A fallen or buried cell is doubtful instead if each of its two heights is within the combined error of the other survey's range in its neighbourhood, with the offset removed. A range has every height that its own survey has there, even where the other has none.
- A doubtful cell counts as an unknown one for buildings, streets and joins, but is no part of the unseen areas. The sideways error has no effect on the patches or the offset.
- A shift or a sideways error that's finer than a millimetre is refused, and not rounded. A reach of over 20 is refused even if the maps don't overlap.
- A patch's offset is the median over its cells, and the surveys' offset is the median over the patches. More than half of the patches that were seen have to be within the combined error of it, or there's no report. Those that aren't, or weren't seen, are listed.
- One stable patch is enough. If the highest and the lowest of those that agree differ by more than the combined error, the report warns of it. The offset, the findings and the exit code don't depend on that.
- A cell that's lower by more than the combined error is fallen, and one that's higher is buried. Its whole change then counts. Gained volume never cancels lost volume.
- A building's cells are those whose centres are in its outline, on the map or off it. One with no cells is unseen.
- A building with enough coverage has likely collapsed if its seen cells lost 1 m on average, each counted whole. Otherwise it's damaged if any of them changed, and intact if none did.
- An unseen building that was seen to change is also in the ranking, marked unseen, with just the volume that was seen.
- The ranking uses exact volumes, though it prints the nearest cubic metre. Ties go by gained volume, and then by the file's order.
- A building's place is the middle of the box around it. If it has several parts, each is measured as a building alone, with its own holes and any cells that it shares, and their exact volumes decide which gives the place.
- A feature is named by its `name` property, or else its `id`, or else its number in the file.
- If several files seem to be in degrees, the first of stable ground, buildings and streets is named. An old map that's within a tenth of a micrometre of the degrees' box meets it.
- A shape that can't be used stops the run, and is never skipped. That includes an outline with a side that crosses more than a million rows.
- A vehicle is a disc of its width, so its length and turning circle aren't considered. An exact fit gets through.
- Each street is judged alone, from end to end, and a join never changes its row. A cell is in a street if any part of it is. On a bend, the width left may be understated, and a vehicle may cut across where the two legs overlap.
- A street in several parts is as wide as its narrowest part, and as the lines that they make where their ends are less than half its width apart. The nearest ends are joined first, and at a fork the straightest. Turns into other branches, and longer gaps, aren't checked.
- A street that turns through more than 179 degrees may run into itself, or back along itself. A cell that's beside several of its legs then puts all the width between its places on them in doubt, so the street may be listed as unseen.
- The place that's given for a street is beside its narrowest gap, or on the barrier that closes it. If there are several, only one is given.
- A street that nothing has narrowed, but that was always too narrow for a vehicle, is listed as too narrow "all along".
- A street whose centre line leaves the map is never open.
- Each two ends that meet are a join, so two streets may have several, even at one place. A part that's shorter than it's wide is only joined at its nearer end.
- A way follows a street's own parts first, by the nearest end and then the straightest. Among other streets it takes the straightest, then the nearest, and then the first in the file. It stops if it comes round to a part that it has followed, or to the join's other part.
- A gap in a way isn't counted in its 30 m. It's as wide as the narrower street, and so is the outside of a turn. Where streets overshoot each other, the narrower is cut back.
- A way is judged as a street is, so one that leaves the map is never open. If its width changes and it crosses itself, or would if it went straight on, it's only known to be open within its narrowest street's width. So is one whose own street ends inside a wider street.
- If one of a join's own streets turns back, a vehicle has to get to within about half its width of the way's end. Rubble beside that end may make the width left too low.
- If a way carries on into other streets, it's also judged without them, and the narrower answer counts.
- A join is only compared with its own two streets, so a fault in a third street in its way lists it too.
- In comparing a join with its streets, too narrow is worse than unknown, which is worse than open.
- A join is named in the file's order, and placed at its first street's end. Joins are sorted by their most width, then their least, and then the file's order of their first and second streets.
- An unseen area is unknown cells that are joined by their sides.
- The SVG map numbers the first 50 ranks, and colours each street for the widest vehicle. Its legend only has the mark for joins if one is listed.
- An output replaces an existing file, unless that's an input or the other output. The report is printed before anything is saved, and the classes aren't saved if the map can't be.
