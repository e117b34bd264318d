// The offset between the surveys, and the patches of stable ground that give it.
import random
import server/scenarios { CommandResult, run_command, write_file }
import ../main { car, command, contents, in_village, inputs, raised, refusal, report_for }
import ./sites { district, feature, no_data, write_features, write_outlines, zone }

// Each patch of stable ground is one cell, which has risen by so many millimetres, or is unseen.
fn run_with_patches(rises: [Int?]) -> CommandResult {
  header = "ncols {rises.size} nrows 1 xllcorner 0 yllcorner 0 cellsize 1\n"
  heights = rises.map(rise => rise.map(own => "{F64(own) / 1000.0}") else "-9999")
  write_file("before.asc", header + "0 ".repeat(rises.size))
  write_file("after.asc", header + heights.join(" "))
  write_features("stable.geojson", List.filled_by(rises.size, x => {
    feature("", "Polygon", "[[[{x}, 0], [{x + 1}, 0], [{x + 1}, 1], [{x}, 1]]]")
  }))

  run_command(command)
}

// Returns the line that follows the combined error, which is 0.5 m.
fn warning_in(ended: CommandResult) -> Text { ended.stdout.lines()[2] }

fn warning_of(metres: F64) -> Text {
  "Warning: the stable patches that agree are {metres} m apart, so the offset may be wrong"
}

// Each patch has its name and its new height. They're 2 m square, along a district's south edge.
fn write_patches(patches: [(Text, F64)], new_ground: F64) {
  site = district(20.0)
  boxes = List.filled_by(patches.size, i => (4.0 * F64(i), 0.0, 4.0 * F64(i) + 2.0, 2.0))
  heights = List.filled_by(patches.size, i => (boxes[i], patches[i].1))
  site.write(changes: [(site.extent, new_ground)] + heights)
  write_outlines(
    "stable.geojson",
    List.filled_by(patches.size, i => (patches[i].0, [[boxes[i]]])),
    zone,
  )
}

test "raising the whole new survey changes nothing but the offsets" (lift: i16) with scenarios {
  in_village(() => {
    write_file("after.asc", raised(contents("after.asc"), lift))
    (_, some(rest)) = contents("report.txt").cut_text("Buildings by") else panic("it has a ranking")
    printed = run_command(command).stdout
    expect printed.starts_with("Offset removed: {F64(2000 + Int(lift)) / 1000.0} m")
    expect printed.ends_with(rest)
  })
}

test "two patches that agree with the offset but not with each other get a warning" with scenarios {
  in_village(() => {
    ended = run_with_patches([0, 800])
    expect ended.stdout.starts_with("Offset removed: 0.4 m (stable patches that agree: 2 of 2)\n")
    expect (ended.exit_code, warning_in(ended)) == (0, warning_of(0.8))
    expect warning_in(run_with_patches([0, 501])) == warning_of(0.501)
    expect warning_in(run_with_patches([0, 500])) == ""
  })
}

test "there's a warning exactly when any two patches that agree are too far apart" (seed: u64)
    with scenarios {
  var rng = random.new(seed)
  lift = rng.between(-8_000_000, 8_000_000)
  rises = List.filled_by(rng.between(1, 9), _ => {
    if rng.below(8) == 0 { none } else { some(lift + 100 * rng.between(-7, 7) + rng.below(2)) }
  })

  seen = rises.filter_map(rise => rise).sorted()
  agreeing = seen.filter(rise => {
    (rise - (seen[(seen.size - 1) / 2] + seen[seen.size / 2]).floor_div(2)).abs() <= 500
  })

  in_village(() => {
    ended = run_with_patches(rises)
    expect ended.exit_code == if 2 * agreeing.size > seen.size { 0 } else { 1 }
    if ended.exit_code == 0 {
      apart = agreeing[agreeing.size - 1] - agreeing[0]
      expect warning_in(ended) == if apart > 500 { warning_of(F64(apart) / 1000.0) } else { "" }
    }
  })
}

test "patches that disagree or weren't seen are listed, and the rest give the offset"
    with scenarios {
  in_village(() => {
    write_patches(
      [("Field", 502.0), ("Square", 502.0), ("Yard", 502.1), ("Slope", 505.0), ("Pond", no_data)],
      502.0,
    )
    expect report_for(car) == """
      Offset removed: 2.05 m (stable patches that agree: 3 of 5)
      Combined survey error: 0.5 m

      Stable patches to check: 2
      Patch  Offset
      Slope     5 m
      Pond   unseen

      Buildings by lost volume: none

      Unseen buildings: none

      Streets too narrow: none

      Unseen streets: none

      Streets open to every vehicle: 0 of 0

      Unseen areas of 10 m2 or more: none

      Unseen in all: 4 of 400 m2

      Intact buildings: none

      """
  })
}

test "two patches that don't agree give no report" with scenarios {
  in_village(() => {
    write_patches([("Field", 500.0), ("Square", 502.0)], 500.0)
    expect run_command("{inputs} {car}")
      == refusal(1, "the patches of stable ground don't agree on an offset")
  })
}
