// Which streets are listed, and where their widths come from.
import server/scenarios { run_command }
import ../main { car, change_file, command, contents, in_village, inputs, refusal, report_for }
import ../sketch { street }
import ../streets { Street }
import ./sites { cells_at, district, feature, write_features }

test "a vehicle that exactly fits gets through" with scenarios {
  in_village(() => {
    expect run_command(command.replace("truck=3", "truck=2")).stdout
      .contains("every vehicle: 3 of 3")
    expect run_command(command.replace("truck=3", "truck=2.001")).stdout
      .contains("every vehicle: 1 of 3")
  })
}

test "a street that was always too narrow isn't said to be off the map" with scenarios {
  in_village(() => {
    expect run_command("{command} --vehicle crane=5").stdout
      .contains("High Street         4 m  crane           -            quad, truck  all along\n")
  })
}

test "vehicles and streets need widths" with scenarios {
  in_village(() => {
    expect run_command(command.replace("truck=3", "truck")).exit_code == 2
    expect run_command(inputs).exit_code == 2
    change_file("streets.geojson", `"width"`, `"lanes"`)
    expect run_command(command) == refusal(
      2,
      `streets.geojson: "features[0]": needs a width among its properties, or --street-width`,
    )
    expect run_command("{command} --street-width 4").stdout == contents("report.txt")
  })
}

test "an alley whose width is spelt in capitals isn't given the usual one" with scenarios {
  in_village(() => {
    district(40.0).write()
    properties = [
      `"name": "Alley", "WIDTH": 1.5`,
      `"name": "Lane", "Width": "1", "WIDTH": 5`,
      `"name": "Road", "WIDTH": 1, "width": 5`,
      `"name": "Path", "width": null, "WIDTH": 1.8`,
      `"name": "Avenue", "ROAD_WIDTH": 1`,
    ]
    write_features("streets.geojson", List.filled_by(5, i => {
      y = 4_100_004 + 7 * i
      feature(properties[i], "LineString", "[[500012, {y}], [500036, {y}]]")
    }))

    expect report_for("{car} --street-width 6").contains("""
      Streets too narrow: 3
      Street  Width left  Too narrow for  Unknown for  Open to  Near
      Lane           1 m  car             -            -        all along
      Alley        1.5 m  car             -            -        all along
      Path         1.8 m  car             -            -        all along

      Unseen streets: none

      Streets open to every vehicle: 2 of 5
      """)
  })
}

test "a street is narrowed by a wall where its parts meet, or by heaps on alternate sides"
    with scenarios {
  in_village(() => {
    lines = [sketch.points([(2.0, 6.0), (10.0, 6.0)]), sketch.points([(18.0, 6.0), (10.0, 6.0)])]
    drawn = [
      Street { name: "Parted", width: 4000, lines },
      street("Chicane", 4000, [(2.0, 14.0), (18.0, 14.0)]),
    ]
    wall = cells_at(1.0, 502.0, [(8.0, 4.0), (9.0, 5.0), (10.0, 6.0), (11.0, 7.0)])
    heaps = [((8.0, 12.0, 9.0, 14.0), 502.0), ((10.0, 14.0, 11.0, 16.0), 502.0)]
    district(20.0, patch: (0.0, 0.0, 4.0, 2.0)).write([], drawn, wall + heaps)
    expect report_for("{car} --vehicle bike=1") == """
      Offset removed: 0 m (stable patches that agree: 1 of 1)
      Combined survey error: 0.5 m

      Buildings by lost volume: none

      Unseen buildings: none

      Streets too narrow: 2
      Street   Width left  Too narrow for  Unknown for  Open to  Near
      Parted          0 m  car, bike       -            -        500009,4100005
      Chicane         1 m  car             -            bike     500011,4100015

      Unseen streets: none

      Streets open to every vehicle: 0 of 2

      Unseen areas of 10 m2 or more: none

      Unseen in all: 0 of 400 m2

      Intact buildings: none

      """
  })
}

test "a width in capitals that isn't a number is refused, even with --street-width" with scenarios {
  in_village(() => {
    district(20.0).write()
    line = "[[500002, 4100006], [500018, 4100006]]"
    write_features("streets.geojson", [
      feature(`"name": "Alley", "WIDTH": "narrow"`, "LineString", line),
    ])
    expect run_command("{inputs} {car} --street-width 6") == refusal(
      2,
      `streets.geojson: "features[0].properties.*": must be a width from 0.001 to 1000 metres`,
    )
  })
}
