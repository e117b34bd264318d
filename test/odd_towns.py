#!/usr/bin/env python3
"""Runs the built program on towns of several bands, whose new maps and buildings overhang the edges.

Each town is compared with a plain version that's written here. It's run again with both surveys
raised or lowered and written another way, and only the offsets may change.
An argument says how many towns to try.
"""
import os
import random
import re
import subprocess
import sys

from files import cells, corners, line, polygon, write_features, write_grid

TOWNS = int(sys.argv[1]) if len(sys.argv) > 1 else 3
SHAPES = [(1100, 1100), (4200, 300), (70_000, 19)]  # Each has three bands.
TOLERANCE, SIDE = 500, 6  # Heights are in millimetres. A patch's side is in cells of 1 m.
OPTIONS = """--buildings b.json --streets s.json --stable g.json --before-error 0.4
    --after-error 0.3 --vehicle truck=3 --street-width 8 --classes classes.asc""".split()


class Town:
    """Its ground is at zero in both surveys, and `changes` has the new one's other cells.

    A box is (left, top, right, bottom), in cells from the old map's north-west corner.
    """

    def __init__(self, seed):
        rng = random.Random(seed)
        columns, rows = SHAPES[seed % len(SHAPES)]
        self.old = (0, 0, columns, rows)
        self.new = tuple(edge + rng.choice([-3, -1, 0, 2]) for edge in self.old)
        spots = [(-1, 3), (columns // 3, rows // 2), (columns - 9, rows - 8)]
        self.patches = [(x, y, x + SIDE, y + SIDE) for x, y in spots]
        self.buildings, self.changes = [], {}
        for _ in range(150):
            x = rng.choice([0, columns, min(4096, columns), rng.randrange(columns)])
            y = rng.choice([0, rows, rng.randrange(0, rows, 128), rng.randrange(rows)])
            reach = [rng.randint(1, most) for most in (50, 6, 50, 6)]
            box = (x - reach[0], y - reach[1], x + reach[2], y + reach[3])
            self.buildings.append(box)
            share = rng.choice([0, 0, 0.01, 0.3])
            for cell in cells(box):
                if rng.random() < share:
                    self.changes[cell] = rng.choice([None, -30_000, -501, -500, 500, 501])
        for box in self.patches:
            self.changes.update({cell: 0 for cell in cells(box)})

    def rise(self, cell):
        is_mapped = is_within(cell, self.old) and is_within(cell, self.new)
        return self.changes.get(cell, 0) if is_mapped else None


def is_within(cell, box):
    return box[0] <= cell[0] < box[2] and box[1] <= cell[1] < box[3]


def plain_class(rise):
    return 3 if rise is None else 0 if abs(rise) <= TOLERANCE else 1 if rise < 0 else 2


def plain_classes(town):
    _, _, columns, rows = town.old
    words = ([str(plain_class(town.rise((x, y)))) for x in range(columns)] for y in range(rows))
    return "".join(" ".join(row) + "\n" for row in words)


def plain_tables(town):
    """Returns the rows of the ranking, the unseen list and the intact one, without their places."""
    ranked, listed = [], {"unseen": [], "intact": []}
    for number, box in enumerate(town.buildings):
        rises = [town.rise(cell) for cell in cells(box)]
        seen = [rise for rise in rises if rise is not None]
        lost = -sum(rise for rise in seen if rise < -TOLERANCE)
        gained = sum(rise for rise in seen if rise > TOLERANCE)
        if 5 * len(seen) < 4 * len(rises):
            status = "unseen"
        elif lost >= 1000 * len(seen):
            status = "likely collapsed"
        else:
            status = "damaged" if lost or gained else "intact"
        name, share = f"#{number + 1}", f"{100 * len(seen) // len(rises)}%"
        if status in listed:
            listed[status].append([name, share])
        if lost or gained:
            volumes = [str((volume + 500) // 1000) for volume in (lost, gained)]
            ranked.append((-lost, -gained, number, [name, status, *volumes, share]))
    ranking = [[str(rank), *entry[3]] for rank, entry in enumerate(sorted(ranked), 1)]
    return ranking, listed["unseen"], listed["intact"]


def table(report, title):
    lines = report.split(f"\n{title}: ")[1].split("\n\n")[0].splitlines()[2:]
    return [re.split("  +", line.strip())[:-1] for line in lines]


def write_survey(name, box, changes, lift, form, line_end):
    left, top, right, bottom = box
    rows = [[form % (lift / 1000)] * (right - left) for _ in range(top, bottom)]
    for (x, y), change in changes.items():
        if is_within((x, y), box):
            rows[y - top][x - left] = "-9999" if change is None else form % ((lift + change) / 1000)
    write_grid(name, rows, left, -bottom, line_end=line_end)


def run(town, old_lift, new_lift, form="%.3f", line_end="\n", is_piped=False):
    """Returns the report without its offsets, and the classes without their header."""
    write_survey("before.asc", town.old, {}, old_lift, form, line_end)
    write_survey("after.asc", town.new, town.changes, new_lift, form, line_end)
    after = "<(cat after.asc)" if is_piped else "after.asc"
    command = ["bash", "-c", f'"$PROGRAM" before.asc {after} "$@"', "bash", *OPTIONS]
    first_line, rest = subprocess.check_output(command, text=True).split("\n", 1)
    offset = re.fullmatch(r"Offset removed: (\S+) m \(.*: 3 of 3\)", first_line)[1]
    assert round(float(offset) * 1000) == new_lift - old_lift, first_line
    with open("classes.asc") as file:
        return rest, file.read().split("\n", 5)[5]


for seed in range(TOWNS):
    town = Town(seed)
    write_features("b.json", [polygon(corners(box)) for box in town.buildings])
    write_features("g.json", [polygon(corners(box)) for box in town.patches])
    write_features("s.json", [line(corners(box)[1:3]) for box in town.buildings[:20]])
    report, classes = run(town, 500_000, 500_000)
    assert classes == plain_classes(town), seed
    titles = ["Buildings by lost volume", "Unseen buildings", "Intact buildings"]
    for title, expected in zip(titles, plain_tables(town)):
        assert expected and table(report, title) == expected, (seed, title)

    assert run(town, 1_234_567, -1500, line_end="\r\n") == (report, classes), seed
    assert run(town, -8_000_001, 8_000_000, form="%.9f", is_piped=True) == (report, classes), seed
    assert run(town, 7, 100_250, form="%.6e", line_end=" ") == (report, classes), seed
