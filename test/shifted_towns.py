#!/usr/bin/env python3
"""Runs the built program on towns of several bands, whose new maps don't line up with the old ones.

Every cell's class and every building's volumes and coverage are compared with a plain version
that's written here. An argument says how many towns to try. All lengths are in millimetres.
"""
import os
import random
import re
import subprocess
import sys
from fractions import Fraction

from files import cells, corners, polygon, write_features, write_grid

TOWNS = int(sys.argv[1]) if len(sys.argv) > 1 else 6
SIDE, TOLERANCE, OFFSET = 1000, 500, -2345

# Each has the old map's columns and rows, a band's rows, a new cell's side, the reach and the fill.
KINDS = [(4200, 140, 128, 700, 2, 100), (33_000, 45, 16, 1300, 20, 100)]
KINDS += [(16_400, 70, 32, 1000, 5, 100), (8200, 70, 64, 500, 1, 100)]
KINDS += [(8200, 70, 64, 400, 2, 50), (16_400, 36, 32, 500, 3, 75)]


class Map:
    """Its ground is at zero, and `marks` has its other cells. `shares` has the partly seen ones."""

    def __init__(self, columns, rows, west, north, side):
        self.columns, self.rows, self.west, self.north, self.side = columns, rows, west, north, side
        self.marks, self.shares = {}, {}

    def has(self, cell):
        return 0 <= cell[0] < self.columns and 0 <= cell[1] < self.rows

    def height(self, cell):
        return self.marks.get(cell, 0) if self.has(cell) else None

    def centre(self, column, row):
        half = self.side // 2
        return self.west + column * self.side + half, self.north - row * self.side - half

    def holder(self, x, y):
        return (x - self.west) // self.side, -1 - (y - self.north) // self.side

    def paint(self, x, y, size, height):
        (left, top), (right, bottom) = self.holder(x, y), self.holder(x + size, y - size)
        self.marks.update({cell: height for cell in cells((left, top, right + 1, bottom + 1))})

    def save(self, name, lift=0, east=0, north=0):
        rows = [[str(lift / 1000)] * self.columns for _ in range(self.rows)]
        for (x, y), height in self.marks.items():
            if self.has((x, y)):
                rows[y][x] = "-9999" if height is None else str((height + lift) / 1000)
        south = self.north + north - self.rows * self.side
        write_grid(name, rows, (self.west + east) / 1000, south / 1000, self.side / 1000)


def sources(old, new, axis):
    """Returns the new columns that each old one needs, or for axis 1, the rows."""
    count, new_count = (old.rows, new.rows) if axis else (old.columns, new.columns)
    if new.side > old.side:
        return [[new.holder(*old.centre(i, i))[axis]] for i in range(count)]
    found = {}
    for i in range(-20, new_count + 20):
        found.setdefault(old.holder(*new.centre(i, i))[axis], []).append(i)
    return [found[i] for i in range(count)]


def resample(old, new, fill):
    result, columns = Map(old.columns, old.rows, 0, 0, SIDE), sources(old, new, 0)
    for row, ys in enumerate(sources(old, new, 1)):
        for column, xs in enumerate(columns):
            own = [new.height((x, y)) for y in ys for x in xs]
            there = [height for height in own if height is not None]
            mean = sum(there) // len(there) if 100 * len(there) >= fill * len(own) else None
            if len(there) < len(own):
                result.shares[column, row] = Fraction(len(there), len(own))
            if mean != 0:
                result.marks[column, row] = mean
    return result


def is_in_range(height, survey, cell, reach):
    x, y = cell
    near = map(survey.height, cells((x - reach, y - reach, x + reach + 1, y + reach + 1)))
    seen = [own for own in near if own is not None]
    return min(seen) - TOLERANCE <= height <= max(seen) + TOLERANCE


def plain_class(old, new, cell, reach):
    before, after = old.height(cell), new.height(cell)
    if before is None or after is None:
        return 3
    if abs(after - before) <= TOLERANCE:
        return 0
    if is_in_range(after, old, cell, reach) and is_in_range(before, new, cell, reach):
        return 4
    return 1 if after < before else 2


for seed in range(TOWNS):
    rng = random.Random(seed)
    columns, rows, band, side, reach, fill = KINDS[seed % len(KINDS)]
    old = Map(columns, rows, 0, 0, SIDE)
    corner = [250 * rng.randint(-6, 6) for _ in range(2)]
    new = Map(columns * SIDE // side, rows * SIDE // side, *corner, side)
    buildings = []
    for _ in range(200):
        column = rng.choice([0, columns, *rng.sample(range(columns), 8)]) + rng.randint(-5, 5)
        row = rng.choice([0, band, band, rows]) + rng.randint(-reach - 3, reach)
        x, y, size = column * SIDE, -row * SIDE, rng.randrange(4000)
        height = rng.randint(-9000, 9000)
        old.paint(x, y, size, rng.choice([height, height, height, None]))
        east, north = (rng.randint(-reach - 2, reach + 2) * SIDE for _ in range(2))
        new.paint(x + east, y + north, size, rng.choice([height, height, height // 2, None]))
        buildings.append((column - 2, row - 2, column + 6, row + 6))

    if fill < 100:
        for _ in range(new.columns * new.rows // 20):
            new.marks[rng.randrange(new.columns), rng.randrange(new.rows)] = None

    east, north = (rng.randint(-1_000_000, 1_000_000) for _ in range(2))
    old.save("before.asc")
    new.save("after.asc", OFFSET, east, north)
    write_features("b.json", [polygon(corners(box)) for box in buildings])
    write_features("g.json", [polygon(corners((100, 0, 300, rows)))])
    write_features("s.json", [])
    options = f"""before.asc after.asc --buildings b.json --streets s.json --stable g.json
        --before-error 0.4 --after-error 0.3 --vehicle truck=3 --classes classes.asc
        --shift {east / 1000},{north / 1000} --sideways-error {reach} --min-fill {fill}"""
    report = subprocess.check_output([os.environ["PROGRAM"], *options.split()], text=True)

    new = resample(old, new, fill)
    classes = [[plain_class(old, new, (x, y), reach) for x in range(columns)] for y in range(rows)]
    with open("classes.asc") as file:
        assert [list(map(int, line.split())) for line in file.readlines()[5:]] == classes, seed
    counts = [sum(row.count(number) for row in classes) for number in range(5)]
    assert all(counts), seed
    assert re.findall(r"in all: (\d+)", report) == [str(counts[3]), str(counts[4])], seed

    volumes = {}
    for number, box in enumerate(buildings, 1):
        changed = [(x, y) for x, y in cells(box) if old.has((x, y)) and classes[y][x] in (1, 2)]
        rises = [new.height(cell) - old.height(cell) for cell in changed]
        if rises:
            lost, gained = (sum(max(sign * rise, 0) for rise in rises) for sign in (-1, 1))
            volumes[number] = ((lost + 500) // 1000, (gained + 500) // 1000)
    ranking = re.findall(r"(?m)^ *\d+  #(\d+) +[a-z ]+ (\d+) +(\d+)", report)
    assert {int(n): (int(lost), int(gained)) for n, lost, gained in ranking} == volumes, seed

    coverage = {}
    for number, box in enumerate(buildings, 1):
        seen = [(x, y) for x, y in cells(box) if old.has((x, y)) and classes[y][x] < 3]
        coverage[number] = 100 * sum(new.shares.get(cell, 1) for cell in seen) // len(cells(box))
    listed = re.findall(r"#(\d+) .* (\d+)%", report)
    assert {int(n): int(percent) for n, percent in listed} == coverage, seed
