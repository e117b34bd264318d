#!/usr/bin/env python3
"""Runs the built program on streets that were flown at 2.5 cm, with patchy cells along both sides.

Each has over half a million obstacles, so comparing each with all of its neighbours takes minutes.
"""
import os
import random
import subprocess

from files import line, polygon, write_features, write_grid

CELL, LENGTH, BREADTH = 0.025, 200, 14  # All are in metres.
SECONDS = 30
OPTIONS = """before.asc after.asc --buildings b.json --streets s.json --stable g.json
    --before-error 0.1 --after-error 0.1 --vehicle crane=11""".split()
rng = random.Random(1)


def width_left(rows, points):
    write_grid("before.asc", ["0" * len(rows[0])] * len(rows), cell_size=CELL, no_data=9)
    write_grid("after.asc", rows, cell_size=CELL, no_data=9)
    write_features("b.json", [])
    write_features("g.json", [polygon([[0, 0], [0.5, 0], [0.5, 0.5], [0, 0.5]])])
    write_features("s.json", [line(points)])
    return width_in_row("#1 ")


def width_in_row(name, *more):
    command = [os.environ["PROGRAM"], *OPTIONS, "--street-width", "12", *more]
    report = subprocess.run(command, capture_output=True, text=True, check=True, timeout=SECONDS)
    [row] = [row for row in report.stdout.splitlines() if row.startswith(name)]
    return row.split("  crane")[0].split("  -")[0][len(name) :].strip()


def patchy(height):
    """Returns rows from north to south, in which only the middle 4 m and the margins are clear."""
    columns, rows = round(LENGTH / CELL), round(BREADTH / CELL)
    is_patchy = [2 < abs((row + 0.5) * CELL - BREADTH / 2) < 6 for row in range(rows)]
    return [rng.choices("0" + height, [7, 3], k=columns) if it else "0" * columns for it in is_patchy]


eastward = [[0, BREADTH / 2], [LENGTH, BREADTH / 2]]
assert width_left(patchy("2"), eastward) == "4 m"

# The cells may be unknown, and the street may run either way along the columns.
northward = [[y, x] for x, y in eastward]
assert width_left(list(zip(*patchy("9"))), northward) == "4 m to 12 m"

# Its line may have many points, and a wall may close it at the far end.
walled = [[*row[:-1], "2"] for row in patchy("2")]
assert width_left(walled, [[LENGTH - x, BREADTH / 2] for x in range(0, LENGTH + 1, 5)]) == "0 m"

# It may be slanted, so that no box that's drawn around one side leaves out the other.
side = round(60 / CELL)
slanted = [
    ["2" if 114 <= abs(row - column) <= 339 and rng.random() < 0.7 else "0" for column in range(side)]
    for row in range(side)
]
assert width_left(slanted, [[5, 55], [55, 5]]) == "3.995 m"

# It may be two streets of different widths, with a slanted wall that only closes their join.
rows = patchy("2")
for number, row in enumerate(rows):
    column = len(row) // 2 + number - len(rows) // 2
    rows[number] = [*row[:column], "2", *row[column + 1 :]]
assert width_left(rows, eastward) == "0 m"
middle = [LENGTH / 2, BREADTH / 2]
west, east = ([end, middle] for end in eastward)
write_features("s.json", [line(west), line(east, properties={"width": 10})])
assert width_in_row("#1 / #2", "--vehicle", "quad=1") == "0 m"
