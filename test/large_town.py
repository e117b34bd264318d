#!/usr/bin/env python3
"""Runs the built program, with its real vector code, on a large town with noisy heights.

Every cell's class and every building's volume is compared with a plain version that's written here.
The town repeats one district of 100 m. An argument says how many times, along each side.
"""
import os
import random
import re
import subprocess
import sys
import time

from files import cells, line, polygon, write_features, write_grid

REPEATS = int(sys.argv[1]) if len(sys.argv) > 1 else 10
SIDE, CELL = 401, 0.25  # The odd side makes each district start in another vector lane.
WEST, NORTH = 500_000, 4_100_000
OFFSET, BEFORE_ERROR, AFTER_ERROR = 1370, 300, 100  # Heights are in millimetres.

# Each box is (left, top, right, bottom), in cells.
BUILDINGS = {
    "flats": (20, 70, 151, 180),
    "shop": (170, 120, 230, 180),
    "hall": (260, 60, 380, 180),
    "house": (40, 230, 100, 290),
}
SQUARE = (150, 260, 250, 360)
RUBBLE = (30, 180, 140, 206)  # It leaves 10 of the street's 32 rows, which are 184 to 215.
CHANGES = [(BUILDINGS["flats"], -6000), ((170, 120, 200, 150), -400), (RUBBLE, 1500)]
SMOKE = (300, 20, 401, 170)
rng = random.Random(1)


def survey_district():
    before = {(x, y): 210_000 + 7 * x + 3 * y for x, y in cells((0, 0, SIDE, SIDE))}
    for box in BUILDINGS.values():
        for cell in cells(box):
            before[cell] += 9000
    after = {cell: height + OFFSET + rng.randint(-316, 316) for cell, height in before.items()}
    for box, change in CHANGES:
        for cell in cells(box):
            after[cell] += change
    after.update({cell: before[cell] + OFFSET for cell in cells(SQUARE)})
    after.update({cell: None for cell in cells(SMOKE)})
    return before, after


def plain_class(before, after):
    if after is None:
        return 3
    change = after - OFFSET - before
    if change**2 <= BEFORE_ERROR**2 + AFTER_ERROR**2:
        return 0
    return 1 if change < 0 else 2


def town_rows(word_at):
    return [[word_at((x, y)) for x in range(SIDE)] * REPEATS for y in range(SIDE)] * REPEATS


def write_survey(name, heights):
    rows = town_rows(lambda at: "-9999" if heights[at] is None else str(heights[at] / 1000))
    write_grid(name, rows, WEST, NORTH - len(rows) * CELL, CELL)


def place(district, x, y):
    down, across = divmod(district, REPEATS)
    return [WEST + (across * SIDE + x) * CELL, NORTH - (down * SIDE + y) * CELL]


def outline(name, district, box):
    left, top, right, bottom = box
    corners = [(left, top), (left, bottom), (right, bottom), (right, top), (left, top)]
    return polygon([place(district, x, y) for x, y in corners], id=f"{name}-{district}")


def street(district):
    return line([place(district, 0, 200), place(district, SIDE, 200)], id=f"street-{district}")


before, after = survey_district()
districts = range(REPEATS**2)
write_survey("before.asc", before)
write_survey("after.asc", after)
write_features("b.json", [outline(n, d, box) for d in districts for n, box in BUILDINGS.items()])
write_features("s.json", [street(d) for d in districts])
write_features("g.json", [outline("square", d, SQUARE) for d in districts[:5]])

options = """before.asc after.asc --buildings b.json --streets s.json --stable g.json
    --before-error 0.3 --after-error 0.1 --vehicle ambulance=2.5 --vehicle crane=3
    --street-width 8 --classes classes.asc --map map.svg"""
start = time.monotonic()
report = subprocess.check_output([os.environ["PROGRAM"], *options.split()], text=True)
print(f"{(SIDE * REPEATS) ** 2:,} cells took {time.monotonic() - start:.1f} s")

classes = {cell: plain_class(before[cell], after[cell]) for cell in before}
expected = "".join(" ".join(row) + "\n" for row in town_rows(lambda at: str(classes[at])))
with open("classes.asc") as file:
    assert file.read().split("\n", 5)[5] == expected

ranking = []
for name, status in [("flats", "likely collapsed"), ("shop", "damaged")]:
    fallen = [cell for cell in cells(BUILDINGS[name]) if classes[cell] == 1]
    lost = sum(before[cell] + OFFSET - after[cell] for cell in fallen)
    ranking += [(f"{name}-{d}", status, str((lost + 8000) // 16_000)) for d in districts]
assert re.findall(r"(?m)^ *\d+  (\S+) +(likely collapsed|damaged|unseen) +(\d+)", report) == ranking

assert len(re.findall(r"street-\d+ +2.5 m  crane +- +ambulance", report)) == len(districts)
for title in ["Unseen buildings", "Unseen areas of 10 m2 or more", "Intact buildings"]:
    assert f"{title}: {len(districts)}\n" in report, title
