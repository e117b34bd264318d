# Notes

## Open questions
None.

## Rules that must always hold
1. A building with too little coverage is listed as unseen, and never as intact.
2. A change within the combined survey error is never counted as damage, and a larger one always is, unless a sideways error makes its cell doubtful.
3. Cell classes and whole-number volumes match a plain version exactly.
4. An offset between the surveys changes no finding, and that includes the joins and the warning about the patches.
5. Every building that lost volume is ranked, and never below one that lost less.
6. A street is only called open to a vehicle if there's a way through it, as wide as that vehicle, on ground that was seen to be unchanged.
7. Within the limits that README.md gives, a vehicle can get through any unlisted join of two streets that are open to it, on ground that was seen to be unchanged, however their far ends turn.
8. A sideways error only turns fallen or buried cells into doubtful ones. It never opens a street to a vehicle.
9. Moving the new map, and giving that shift, changes no finding.
10. A building that lost volume is placed by a part that lost some, and no other part of it lost more.

## Other rules
These are the ones that neither SPEC.md nor README.md gives.

### Inputs
- Coordinates are within 100,000 km of zero, and cell sizes and widths are from 1 mm to 1 km. A map's corner is taken to a tenth of a micrometre, and its cell size to twelve decimal places.
- NaN is no data, and so is -9999 if the header names no other value. Any other height that's more than 9,000 m from zero is refused, since it's probably an undeclared no-data value.
- A height map that was cut short by a whole height or more is refused.
- If a height map changes while it's being read, it's read once more, and refused if it changes again.
- A feature is named by its `name` property, or else its `id`, or else its number in the file.
- A shape that can't be used stops the run, and is never skipped. That includes an outline with a side that crosses more than a million rows.
- If several files seem to be in degrees, the first of stable ground, buildings and streets is named. An old map that's within a tenth of a micrometre of the degrees' box meets it.
- A shift or a sideways error that's finer than a millimetre is refused, and not rounded.
- Maps that overlap by no more than a hundredth of the smaller cell, once the shift is removed, are refused. Too long a reach is refused before that.

### The offset and the cells
- A patch's offset is the median over its cells. It agrees if that's within the combined error of the surveys' offset, and is listed if it doesn't or wasn't seen. One patch is enough.
- The offset is one height for the whole town, so a tilt shows as patches that disagree. The warning about the patches changes no finding, and nor does it change the exit code.
- A cell is unknown if either map lacks it. It's fallen if it's lower by more than the combined error, and buried if it's higher. Its whole change then counts, and gained volume never cancels lost volume.
- A mean of just some of a cell's new heights is used as usual for the patches and for a sideways error's ranges.
- Those ranges have the offset removed. Each has every height that its own survey has on the old map's cells, even where the other has none. The sideways error has no effect on the patches or the offset.
- An unseen area is unknown cells that are joined by their sides.

### Buildings
- A building's cells are those whose centres are in its outline, on the map or off it. The share of its heights that a cell has is exact up to ten new cells each way, and may otherwise be too low by under a 600-millionth of a cell.
- The ranking, and the choice of a building's part, use exact volumes, though the nearest cubic metre is printed. Each part is measured as a building alone, with its own holes and any cells that it shares.
- A building's place is the middle of the box around it, or around that part.

### Streets
- A vehicle is a disc of its width, so its length and turning circle aren't considered. An exact fit gets through.
- Any changed cell is in a vehicle's way, even a lone one, or a car that has moved. A cell is in a street if any of it is.
- Each street is judged alone, and a join never changes its row. On a bend, the width left may be understated, and a vehicle may cut across where the two legs overlap.
- A street in several parts is as wide as its narrowest part, and as the lines that they make where their ends are less than half its width apart. The nearest ends are linked first, and at a fork the straightest.
- A street that turns through more than 179 degrees may run into itself, or back along itself. A cell that's beside several of its legs then makes all the width between its places on them unknown, so the street may be listed as unseen.
- The place that's given for a street is beside its narrowest gap, or on the barrier that closes it. If there are several, only one is given. A street that nothing has narrowed, but that was always too narrow for a vehicle, is too narrow "all along".

### Joins
- Each two ends that meet are a join, so two streets may have several, even at one place. A part that's shorter than it's wide is only joined at its nearer end.
- A way follows a street's own parts first, by the nearest end and then the straightest. Among other streets it takes the straightest, then the nearest, and then the first in the file. It stops if it comes round to a part that it has followed, or to the join's other part.
- A gap in a way isn't counted in its 30 m. It's as wide as the narrower street, and so is the outside of a turn. Where streets overshoot each other, the narrower is cut back.
- A way is judged as a street is, so one that leaves the map is never open. If its width changes and it crosses itself, or would if it went straight on, it's only known to be open within its narrowest street's width. So is one whose own street ends inside a wider street.
- If one of a join's own streets turns back, rubble beside the way's end may make the width left too low.
- A join is only compared with its own two streets, so a fault in a third street in its way lists it too. Too narrow is worse than unknown, which is worse than open.
- A join is named in the file's order, and placed at its first street's end. Joins are sorted by their most width, then their least, and then the file's order of their first and second streets.

### Outputs
- The SVG map numbers the first 50 ranks, and colours each street for the widest vehicle. Its legend only has the mark for joins if one is listed.
- An output replaces an existing file, unless that's an input or the other output. The report is printed before anything is saved, and the classes aren't saved if the map can't be.
