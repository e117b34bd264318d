#!/usr/bin/env python3
"""A town's streets in degrees are refused at once. Measuring their joins would take minutes."""
import os
import subprocess

from files import line, polygon, write_features, write_grid

OPTIONS = """before.asc after.asc --buildings field.json --stable field.json --streets degrees.json
    --street-width 6 --vehicle car=2 --before-error 0.4 --after-error 0.3""".split()

spots = [(i, j) for i in range(32) for j in range(32)]
links = [(a, b) for a in spots for b in [(a[0] + 1, a[1]), (a[0], a[1] + 1)] if max(b) < 32]
streets = [line([[37 + i / 1000, 37 + j / 1000] for i, j in link]) for link in links]
write_features("degrees.json", streets)
write_features("field.json", [polygon([[500000, 4100000], [500008, 4100000], [500008, 4100008]])])
for name in ["before.asc", "after.asc"]:
    write_grid(name, [["500"] * 100] * 100, 500_000, 4_100_000, line_end=" ")

command = [os.environ["PROGRAM"], *OPTIONS]
ended = subprocess.run(command, capture_output=True, text=True, timeout=20)
assert (ended.returncode, ended.stdout) == (2, ""), ended
assert "degrees.json: it seems to be in degrees" in ended.stderr, ended
