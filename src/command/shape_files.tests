// The files of buildings, streets and stable ground: given twice, wrongly drawn or in degrees.
import random
import server/scenarios { CommandResult, run_command, write_file }
import ../main {
  both_outputs, car, change_file, check_is_refused, command, complaint_about, contents, in_village,
  refusal, report_for,
}
import ../sketch { street }
import ./sites {
  House, district, feature, west, write_features, write_outlines, write_streets, zone,
}

fn check_is_in_degrees(file: Str) {
  reason = "it seems to be in degrees, but must be in the height maps' coordinates, in metres"
  expect complaint_about("{command} {both_outputs}") == "collapse-map: {file}: {reason}\n"
}

// Draws a coordinate that's within a limit, or on it, or now and then just past it.
fn any_degrees(edit rng: random.Rng, limit: F64) -> F64 {
  size = if rng.below(12) == 0 { limit + 0.001 } else { [limit, 37.0 + rng.float()][rng.below(2)] }
  size * [-1.0, 1.0][rng.below(2)]
}

// Returns the corner of a map of 3 cells, in millimetres, and whether it has any of that range.
fn any_corner(edit rng: random.Rng, limit: Int, cell: Int) -> (Int, Bool) {
  corner =
    [limit, limit + 1, -limit - 3 * cell, -limit - 3 * cell - 1, 0, 500_000_000][rng.below(6)]
  (corner, corner <= limit and corner + 3 * cell >= -limit)
}

test "each file of shapes is needed, and another option takes its last value" with scenarios {
  in_village(() => {
    name = each("buildings", "streets", "stable")
    expect run_command(command.replace(" --{name} {name}.geojson", ""))
      == refusal(2, "--{name} is needed (see --help)")
    expect run_command("--before-error 9 {command}")
      == CommandResult { stdout: contents("report.txt") }
  })
}

test "a second file of buildings is refused, and doesn't replace the first" with scenarios {
  in_village(() => {
    fallen = (10.0, 10.0, 20.0, 20.0)
    standing = (24.0, 24.0, 34.0, 34.0)
    houses: List<House> = [("Fallen", fallen, 508.0), ("Standing", standing, 508.0)]
    district(40.0).write(houses, changes: [(fallen, 500.0)])
    write_outlines("buildings.geojson", [("Fallen", [[fallen]])], zone)
    write_outlines("north.geojson", [("Standing", [[standing]])], zone)
    check_is_refused("--buildings", "north.geojson")
  })
}

test "each file of shapes is refused if it's given twice, however that's written" with scenarios {
  in_village(() => {
    name = each("buildings", "streets", "stable")
    write_file("other.geojson", contents("{name}.geojson"))
    again = "--{name}{each(" ", "=")}{each("other", name)}.geojson"
    usual = "{command} --min-area 1 --min-area 10 {both_outputs}"
    arguments = each("{again} {usual}", "{usual} {again}", "{usual} {again} {again}")
    expect complaint_about(arguments).lines()[0].contains("--{name}")
  })
}

test "an outline with a stray point is named" with scenarios {
  in_village(() => {
    change_file("buildings.geojson", "[4, 9]", "[4, 9000000]")
    expect run_command(command)
      == refusal(2, "the outline of School has a side of over a million cells")
  })
}

test "streets in degrees are refused, unless some others are in metres" with scenarios {
  in_village(() => {
    district(40.0).write()
    stray = street("Stray", 6000, [(37.001, 37.001), (37.002, 37.001)])
    write_streets([stray, street("Other", 6000, [(37.002, 37.001), (37.002, 37.002)])])
    check_is_in_degrees("streets.geojson")
    write_streets([
      stray,
      street("Road", 6000, [(500_012.0, 4_100_020.0), (500_036.0, 4_100_020.0)]),
    ])
    expect report_for(car).contains("""
      Unseen streets: 1
      Street  Width left  Too narrow for  Unknown for  Open to  Near
      Stray   0 m to 6 m  -               car          -        off the map

      Streets open to every vehicle: 1 of 2
      """)
  })
}

test "buildings and stable ground in degrees are refused" with scenarios {
  in_village(() => {
    district(40.0).write()
    file = each("buildings.geojson", "stable.geojson")
    write_outlines(file, [("Hall", [[(37.001, 37.001, 37.0012, 37.0012)]])])
    check_is_in_degrees(file)
  })
}

test "shapes are refused just if all their points could be degrees, and none of the old map could" (
  seed: u64,
) with scenarios {
  var rng = random.new(seed)
  cell = [100, 700, 1000, 200_000][rng.below(4)]
  (west, meets_x) = any_corner(edit rng, 180_000, cell)
  (south, meets_y) = any_corner(edit rng, 90_000, cell)
  (x, y, side) = (F64(west) / 1000.0, F64(south) / 1000.0, F64(cell) / 1000.0)

  // A street has three parts. An outline has two, and the second has a hole.
  file = ["buildings.geojson", "streets.geojson", "stable.geojson"][rng.below(3)]
  var features = List<Text>(), points = List<(F64, F64)>()
  for _ in 0..rng.below(3) {
    lines = List.filled_by(3, _ => {
      points.push((any_degrees(edit rng, 180.0), any_degrees(edit rng, 90.0)))
      "[[1, 1], [{points[points.size - 1].0}, {points[points.size - 1].1}], [2, 1]]"
    })

    features.push(
      if file == "streets.geojson" {
        feature(`"width": 4`, "MultiLineString", "[{lines.join(", ")}]")
      } else {
        feature("", "MultiPolygon", "[[{lines[0]}], [{lines[1]}, {lines[2]}]]")
      }
    )
  }

  in_village(() => {
    district(1.0).write()
    write_outlines("stable.geojson", [("Field", [[(x - 1.0, y - 1.0, x + 999.0, y + 999.0)]])])
    for name in ["before.asc", "after.asc"] {
      write_file(
        name,
        "ncols 3 nrows 3 xllcorner {x} yllcorner {y} cellsize {side}" + " 0".repeat(9),
      )
    }

    write_features(file, features)
    could_be = not points.is_empty() and points.all(p => p.0.abs() <= 180.0 and p.1.abs() <= 90.0)
    if could_be and not (meets_x and meets_y) {
      check_is_in_degrees(file)
    } else {
      ended = run_command(command)
      no_patch = refusal(1, "no patch of stable ground is in both surveys")
      expect ended.exit_code == 0 or (file == "stable.geojson" and ended == no_patch)
    }
  })
}

test "stable ground is named before buildings if both are in degrees" with scenarios {
  in_village(() => {
    district(20.0).write()
    triangle = "[[[[37.001, 37.001], [37.0012, 37.001], [37.0012, 37.0012], [37.001, 37.001]]]]"
    for file in ["buildings.geojson", "stable.geojson"] {
      write_features(file, [feature("", "MultiPolygon", triangle)])
    }

    check_is_in_degrees("stable.geojson")
  })
}

test "a wrong old height is named before too long a reach, but after shapes in degrees"
    with scenarios {
  in_village(() => {
    district(20.0).write()
    write_streets([street("Stray", 6000, [(37.001, 37.001), (37.002, 37.001)])])
    too_far = "{command} --sideways-error 21"
    expect run_command(too_far)
      == refusal(2, "--sideways-error can't be over 20 old cells, which are 1 m each")

    write_file("before.asc", contents("before.asc") + "x")
    expect run_command(too_far) == refusal(
      2,
      "before.asc: row 20, column 20: expected nodata_value or a height from -9000 to 9000 metres",
    )
    check_is_in_degrees("streets.geojson")
  })
}
