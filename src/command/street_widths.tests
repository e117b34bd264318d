// Which streets are listed, and where their widths come from.
import server/scenarios { run_command }
import ../main { car, change_file, command, contents, in_village, inputs, refusal, report_for }
import ./sites { district, feature, write_features }

test "a vehicle that exactly fits gets through" with scenarios {
  in_village(() => {
    expect run_command(command.replace("truck=3", "truck=2")).stdout
      .contains("every vehicle: 3 of 3")
    expect run_command(command.replace("truck=3", "truck=2.001")).stdout
      .contains("every vehicle: 1 of 3")
  })
}

test "a street that was always too narrow isn't said to be off the map" with scenarios {
  in_village(() => {
    expect run_command("{command} --vehicle crane=5").stdout
      .contains("High Street         4 m  crane           -            quad, truck  all along\n")
  })
}

test "vehicles and streets need widths" with scenarios {
  in_village(() => {
    expect run_command(command.replace("truck=3", "truck")).exit_code == 2
    expect run_command(inputs).exit_code == 2
    change_file("streets.geojson", `"width"`, `"lanes"`)
    expect run_command(command) == refusal(
      2,
      `streets.geojson: "features[0]": needs a width among its properties, or --street-width`,
    )
    expect run_command("{command} --street-width 4").stdout == contents("report.txt")
  })
}

test "an alley whose width is spelt in capitals isn't given the usual one" with scenarios {
  in_village(() => {
    district(40.0).write()
    properties = [
      `"name": "Alley", "WIDTH": 1.5`,
      `"name": "Lane", "Width": "1", "WIDTH": 5`,
      `"name": "Road", "WIDTH": 1, "width": 5`,
      `"name": "Path", "width": null, "WIDTH": 1.8`,
      `"name": "Avenue", "ROAD_WIDTH": 1`,
    ]
    write_features("streets.geojson", List.filled_by(5, i => {
      y = 4_100_004 + 7 * i
      feature(properties[i], "LineString", "[[500012, {y}], [500036, {y}]]")
    }))

    expect report_for("{car} --street-width 6").contains("""
      Streets too narrow: 3
      Street  Width left  Too narrow for  Unknown for  Open to  Near
      Lane           1 m  car             -            -        all along
      Alley        1.5 m  car             -            -        all along
      Path         1.8 m  car             -            -        all along

      Unseen streets: none

      Streets open to every vehicle: 2 of 5
      """)
  })
}
