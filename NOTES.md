# Notes

## Open questions
- **Is the offset only vertical?** It's taken to be one height for the whole town. Flat ground can't show a sideways shift, so the maps have to be lined up already. A tilt shows as patches that disagree.
- **How do the two errors combine?** As the root of the sum of their squares, which is usual for independent surveys. Their plain sum would hide more small damage.
- **What is too little coverage?** Less than 80% of a building's cells, unless the user gives another share.
- **Can a vehicle drive over a low change?** It's assumed that none can. Every buried or fallen cell is in the way, even a lone one, or a car that has moved.

## Rules that must always hold
1. A building with too little coverage is listed as unseen, and never as intact.
2. A change within the combined survey error is never counted as damage, and a larger one always is.
3. Cell classes and whole-number volumes match a plain version exactly.
4. An offset between the surveys changes no finding.
5. Every building that lost volume is ranked, and never below one that lost less.
6. A street is only called open to a vehicle if there's a way through it, as wide as that vehicle, on ground that was seen to be unchanged.
