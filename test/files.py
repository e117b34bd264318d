"""Writes the program's input files, for the scripts in this folder."""
import json


def write_grid(name, rows, west=0, south=0, cell_size=1, no_data=None, line_end="\n"):
    """The rows go from north to south, and each has its heights as words."""
    with open(name, "w") as file:
        file.write(f"ncols {len(rows[0])}\nnrows {len(rows)}\ncellsize {cell_size}\n")
        file.write(f"xllcorner {west}\nyllcorner {south}\n")
        if no_data is not None:
            file.write(f"nodata_value {no_data}\n")
        file.writelines(" ".join(row) + line_end for row in rows)


def line(points, **members):
    """Returns a feature. It may have other members, such as `id` or `properties`."""
    return {**members, "geometry": {"type": "LineString", "coordinates": points}}


def polygon(ring, **members):
    return {**members, "geometry": {"type": "Polygon", "coordinates": [ring]}}


def write_features(name, features):
    with open(name, "w") as file:
        json.dump({"features": list(features)}, file)


def cells(box):
    """A box is (left, top, right, bottom), in cells from a map's north-west corner."""
    left, top, right, bottom = box
    return [(x, y) for y in range(top, bottom) for x in range(left, right)]


def corners(box):
    """Returns a box's corners on the ground, if its cells are 1 m and that corner is at 0,0."""
    left, top, right, bottom = box
    return [[left, -top], [left, -bottom], [right, -bottom], [right, -top]]
