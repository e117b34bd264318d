#!/usr/bin/env python3
"""Times the built program, $PROGRAM, on a city 4 km square in cells of 25 cm.

The city's 7 GB of files are written to the current folder, unless they're there already. An
argument gives another side, in metres. The digests show whether two builds gave the same answers.
"""
import hashlib
import itertools
import json
import math
import multiprocessing
import os
import random
import subprocess
import sys
import time
from operator import add

METRES = int(sys.argv[1]) if len(sys.argv) > 1 else 4000
SIDE, BLOCK = METRES * 4, 240  # Lengths are in cells, and heights in millimetres.
BLOCKS, SHARE = SIDE // BLOCK, (METRES / 4000) ** 2
WEST, NORTH, OFFSET = 500_000, 4_100_000, 3217
rng = random.Random(1)

# For each survey and row, (from, to, height above the ground), where no height means no data.
marks = {name: [[] for _ in range(SIDE)] for name in ["before", "after"]}


def rectangle(x, y, width, height, angle=0):
    cos, sin = math.cos(angle) / 2, math.sin(angle) / 2
    corners = [(-width, -height), (width, -height), (width, height), (-width, height)]
    return [(x + a * cos - b * sin, y + a * sin + b * cos) for a, b in corners]


def paint(names, ring, height):
    crossings = {}
    for (ax, ay), (bx, by) in zip(ring, ring[1:] + ring[:1]):
        for row in range(math.ceil(min(ay, by) - 0.5), math.ceil(max(ay, by) - 0.5)):
            x = ax + (row + 0.5 - ay) * (bx - ax) / (by - ay)
            crossings.setdefault(row, []).append(min(max(math.ceil(x - 0.5), 0), SIDE))
    for row, columns in crossings.items():
        for name in names if 0 <= row < SIDE else []:
            marks[name][row].append((min(columns), max(columns), height))


def feature(kind, points, **properties):
    places = [[round(WEST + x / 4, 3), round(NORTH - y / 4, 3)] for x, y in points]
    geometry = {"type": kind, "coordinates": [places + places[:1]] if kind == "Polygon" else places}
    return {"type": "Feature", "properties": properties, "geometry": geometry}


def plan_buildings(blocks):
    lots = [(x + 42 + 52 * i, y + 52 + 68 * j) for x, y in blocks for j in range(3) for i in range(4)]
    for number, (x, y) in enumerate(lots[: round(50_000 * SHARE)]):
        size, angle, height = rng.uniform(44, 50), rng.uniform(0.1, 0.5), rng.randint(5000, 15000)
        ring = rectangle(x, y, size, size, angle)
        paint(["before", "after"], ring, height)
        if rng.random() < 0.1:
            paint(["after"], rectangle(x, y, size + 28, size + 28, angle), 900)
            paint(["after"], ring, height // 4)
        elif rng.random() < 0.8:
            for _ in range(rng.randint(2, 10)):
                side, along = rng.randrange(4), rng.random()
                wall = [a + (b - a) * along for a, b in zip(ring[side - 1], ring[side])]
                paint(["after"], rectangle(*wall, 1.5, 1.5), height // 2)
        yield feature("Polygon", ring, name=f"Building {number}")


def plan_streets(blocks):
    lines = [(x, y, *way) for x, y in blocks for way in [(1, 0), (0, 1)]]
    for number, (x, y, east, south) in enumerate(lines[: round(8500 * SHARE)]):
        for name in ["before", "after"] * 3:
            along, across = rng.uniform(30, 210), rng.choice([-12, 12])
            middle = (x + east * along + south * across, y + south * along + east * across)
            paint([name], rectangle(*middle, 18, 7, south * math.pi / 2 + rng.gauss(0, 0.03)), 1500)
        line = [(x, y), (x + east * BLOCK, y + south * BLOCK)]
        yield feature("LineString", line, name=f"Street {number}", width=8)


def plan_gaps():
    area = 0
    while area < 0.02 * SIDE**2:
        x, y, radius = rng.uniform(0, SIDE), rng.uniform(0, SIDE), rng.uniform(4, 60)
        turns = [k * math.pi / 8 for k in range(16)]
        paint(["after"], [(x + radius * math.cos(a), y + radius * math.sin(a)) for a in turns], None)
        area += 3.06 * radius**2


def write_grid(name):
    noise = [max(-70, min(70, round(rng.gauss(0, 25)))) for _ in range(1 << 20)]
    words = [b"%.3f" % (n / 1000) for n in range(600_000)]
    slope = [490_000 + (OFFSET if name == "after" else 0) + column // 2 for column in range(SIDE)]
    with open(f"{name}.asc", "wb") as file:
        file.write(f"ncols {SIDE}\nnrows {SIDE}\nxllcorner {WEST}\n".encode())
        file.write(f"yllcorner {NORTH - METRES}\ncellsize 0.25\nNODATA_value -9999\n".encode())
        for row in range(SIDE):
            lift, at = [row // 3] * SIDE, rng.randrange(len(noise) - SIDE)
            for left, right, height in marks[name][row]:
                lift[left:right] = [row // 3 + (height or 0)] * (right - left)
            line = [words[n] for n in map(add, map(add, slope, lift), noise[at : at + SIDE])]
            for left, right, height in marks[name][row]:
                if height is None:
                    line[left:right] = [b"-9999"] * (right - left)
            file.write(b" ".join(line) + b"\n")


def write_city():
    blocks = [(60 + BLOCK * i, 60 + BLOCK * j) for j in range(BLOCKS) for i in range(BLOCKS)]
    layers = {"buildings": list(plan_buildings(blocks)), "streets": list(plan_streets(blocks))}
    layers["stable"] = [
        feature("Polygon", rectangle(x + 120, y + 120, 160, 160)) for x, y in rng.sample(blocks, 6)
    ]
    plan_gaps()
    for name in marks:
        write_grid(name)
    for name, features in layers.items():
        with open(f"{name}.geojson", "w") as file:
            json.dump({"type": "FeatureCollection", "features": features}, file)


def write_coarse(name):
    """Copies every other row and column of a map, as cells of 50 cm."""
    with open(f"{name}.asc", "rb") as fine, open(f"coarse-{name}.asc", "wb") as file:
        file.write(f"ncols {SIDE // 2}\nnrows {SIDE // 2}\nxllcorner {WEST - 0.125}\n".encode())
        file.write(f"yllcorner {NORTH - METRES + 0.125}\ncellsize 0.5\n".encode())
        for line in itertools.islice(fine, 6, None, 2):
            file.write(b" ".join(line.split()[::2]) + b"\n")


def write_speckled():
    """Copies the new map without 2% of its heights."""
    own = random.Random(2)
    with open("after.asc", "rb") as whole, open("speckled-after.asc", "wb") as file:
        file.writelines(itertools.islice(whole, 6))
        for line in whole:
            words = line.split()
            for column in own.sample(range(SIDE), SIDE // 50):
                words[column] = b"-9999"
            file.write(b" ".join(words) + b"\n")


def run(*more):
    options = """--buildings buildings.geojson --streets streets.geojson
        --stable stable.geojson --before-error 0.1 --after-error 0.1
        --vehicle quad=1.5 --vehicle ambulance=2.5 --vehicle crane=3.5"""
    with open("report.txt", "w") as report:
        start = time.monotonic()
        child = subprocess.Popen([os.environ["PROGRAM"], *options.split(), *more], stdout=report)
        _, status, usage = os.wait4(child.pid, 0)
    assert status == 0
    return time.monotonic() - start, usage.ru_maxrss / 1024


if not os.path.exists("stable.geojson"):
    # It's another process, since a child's peak memory counts its parent's.
    writer = multiprocessing.get_context("fork").Process(target=write_city)
    writer.start()
    writer.join()

for name in marks:
    if not os.path.exists(f"coarse-{name}.asc"):
        write_coarse(name)

if not os.path.exists("speckled-after.asc"):
    write_speckled()

for title, more in [
    ("finer new cells", "coarse-before.asc after.asc"),
    ("specks", "coarse-before.asc speckled-after.asc"),
    ("specks at a fill of 75", "coarse-before.asc speckled-after.asc --min-fill 75"),
    ("coarser new cells", "before.asc coarse-after.asc"),
    ("a reach of 1", "before.asc after.asc --shift 0.25,0 --sideways-error 0.25"),
    ("a reach of 20", "before.asc after.asc --shift 4,3 --sideways-error 5"),
    ("report alone", "before.asc after.asc"),
    ("with map and classes", "before.asc after.asc --map map.svg --classes classes.asc"),
]:
    seconds, megabytes = sorted(run(*more.split()) for _ in range(5))[2]
    print(f"{title}: {seconds:.3f} s, {megabytes:.0f} MB")
for name in ["report.txt", "map.svg", "classes.asc"]:
    with open(name, "rb") as file:
        print(name, hashlib.file_digest(file, "md5").hexdigest())
