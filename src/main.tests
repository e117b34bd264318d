// These tests run the real main on a simulated machine, which has the files of a small village.
import server/scenarios { CommandResult, read_file, run_command, write_file }

const village = embed "../test/village/"

const command = "before.asc after.asc --buildings buildings.geojson --stable stable.geojson"
  + " --before-error 0.4 --after-error 0.3"
  + " --streets streets.geojson --vehicle quad=1.5 --vehicle truck=3"

fn in_village(scene: fn()) {
  scenarios.run(main, autostart: false, () => {
    for (name, bytes) in village { write_file("./{name}", bytes) }
    scene()
  })
}

fn contents(name: Str) -> Text { read_file(name) else panic("there's no {name}") }

fn change_file(name: Str, from: Str, to: Str) { write_file(name, contents(name).replace(from, to)) }

fn refusal(exit_code: u8, message: Str) -> CommandResult {
  CommandResult { exit_code, stderr: "collapse-map: {message}\n" }
}

test "the village's report" with scenarios {
  in_village(() => {
    expect run_command(command) == CommandResult { stdout: contents("report.txt") }
  })
}

test "raising the whole new survey changes nothing but the offsets" (lift: i16) with scenarios {
  in_village(() => {
    var lifted = ""
    for i, word in contents("after.asc").words().list() {
      is_height = i >= 10 and word != "-9999"
      if is_height and word.to_float() is some(height) {
        lifted.add("{height + F64(lift) / 1000.0} ")
      } else {
        lifted.add("{word} ")
      }
    }

    write_file("after.asc", lifted)
    (_, some(rest)) = contents("report.txt").cut_text("Buildings by") else panic("it has a ranking")
    printed = run_command(command).stdout
    expect printed.starts_with("Offset removed: {F64(2000 + Int(lift)) / 1000.0} m")
    expect printed.ends_with(rest)
  })
}

test "the minimum coverage can be changed" with scenarios {
  in_village(() => {
    expect run_command("{command} --min-coverage 16").stdout.contains("Unseen buildings: none")
    expect run_command("{command} --min-coverage 17").stdout.contains("Unseen buildings: 1")
    expect run_command("{command} --min-coverage 0").exit_code == 2
  })
}

test "smaller unseen areas can be listed" with scenarios {
  in_village(() => {
    expect run_command("{command} --min-area 1").stdout
      .contains("15,9\n      1  9,0         10,1\n")
  })
}

test "a vehicle that exactly fits gets through" with scenarios {
  in_village(() => {
    expect run_command(command.replace("truck=3", "truck=2")).stdout
      .contains("every vehicle: 3 of 3")
    expect run_command(command.replace("truck=3", "truck=2.001")).stdout
      .contains("every vehicle: 1 of 3")
  })
}

test "vehicles and streets need widths" with scenarios {
  in_village(() => {
    expect run_command(command.replace("truck=3", "truck")).exit_code == 2
    expect run_command(command.cut_text(" --vehicle").0).exit_code == 2
    change_file("streets.geojson", `"width"`, `"lanes"`)
    expect run_command(command) == refusal(
      2,
      `streets.geojson: "features[0]": needs a width among its properties, or --street-width`,
    )
    expect run_command("{command} --street-width 4").stdout == contents("report.txt")
  })
}

test "the map shows each finding, with names escaped" with scenarios {
  in_village(() => {
    change_file("buildings.geojson", "School", "<A&B>")
    expect run_command("{command} --map map.svg").exit_code == 0
    map = contents("map.svg")
    expect map.contains("class='buildings collapsed' d='M0.00 187.50L250.00 187.50L250.00 0.00L")
    expect map.contains("<title>&lt;A&amp;B&gt;</title>")
    expect map.contains("class='streets too_narrow' d='M0.00 312.50L312.50 312.50'")
    expect map.contains("class='buried' transform='scale(62.5)' d='M1 3h2v1H1zM1 4h1v1H1z'")
    expect map.contains("<text class='rank' x='125.00' y='93.75'>1</text>")
  })
}

test "the classes are saved as a grid" with scenarios {
  in_village(() => {
    expect run_command("{command} --classes saved.asc").exit_code == 0
    expect contents("saved.asc") == contents("classes.asc")
  })
}

test "an output can't replace an input" with scenarios {
  in_village(() => {
    expect run_command("{command} {each("--map", "--classes")} ./after.asc")
      == refusal(2, "./after.asc: an output can't replace an input")
  })
}

test "the report is printed even if an output can't be saved" with scenarios {
  in_village(() => {
    ended = run_command("{command} --map nowhere/map.svg")
    expect (ended.exit_code, ended.stdout) == (3, contents("report.txt"))
  })
}

test "a name can't send commands to the terminal" with scenarios {
  in_village(() => {
    change_file("buildings.geojson", "School", `\u001b[2J`)
    expect run_command(command).stdout.contains("\u{fffd}[2J")
  })
}

test "a file that can't be read is named" with scenarios {
  in_village(() => {
    expect run_command(command.replace("after.asc", "x")) == refusal(2, "x: no such file or folder")
    change_file("after.asc", "nrows 9", "nrows 10")
    expect run_command(command) == refusal(2, "after.asc: expected 160 heights, but found 144")
    change_file("stable.geojson", "Polygon", "Point")
    expect run_command(command)
      == refusal(2, `stable.geojson: "features[0].geometry": must be a Polygon or a MultiPolygon`)
  })
}

test "an outline with a stray point is named" with scenarios {
  in_village(() => {
    change_file("buildings.geojson", "[4, 9]", "[4, 9000000]")
    expect run_command(command)
      == refusal(2, "the outline of School has a side of over a million cells")
  })
}

test "surveys that can't be compared give no report" with scenarios {
  in_village(() => {
    change_file("after.asc", "yllcorner 0", "yllcorner 3")
    expect run_command(command) == refusal(1, "no patch of stable ground is in both surveys")
    change_file("after.asc", "cellsize 1", "cellsize 2")
    expect run_command(command) == refusal(1, "the maps have different cell sizes")
  })
}

test "a wrong height is refused even if it's off the old map" with scenarios {
  in_village(() => {
    write_file(
      "after.asc",
      contents("after.asc").replace("nrows 9", "nrows 10").replace("yllcorner 0", "yllcorner -1")
        + "x ".repeat(16),
    )
    expect run_command(command) == refusal(
      2,
      "after.asc: row 10, column 1: expected nodata_value or a height from -9000 to 9000 metres",
    )
  })
}

// The lines of a new map that goes two cells past every edge of the old one, without its header.
fn wider_rows() -> List<Text> {
  margin = List.filled(2, "1 ".repeat(19) + "1")
  margin + contents("after.asc").lines()[5..].map(line => "1 1 {line} 1 1") + margin
}

fn run_on_wider(rows: [Text]) -> CommandResult {
  header = "ncols 20 nrows 13 xllcorner -2 yllcorner -2 cellsize 1"
  write_file("after.asc", "{header}\n{rows.join("\n")}\n")
  run_command(command)
}

test "every row of a larger new map is checked, on every side" with scenarios {
  in_village(() => {
    good = wider_rows()
    expect run_on_wider(good) == CommandResult { stdout: contents("report.txt") }
    wanted = "expected nodata_value or a height from -9000 to 9000 metres"
    for row, line in good {
      spoilt: List<(Text, Text)> = [
        ("x{line}", "row {row + 1}, column 1: {wanted}"),
        ("{line}x", "row {row + 1}, column 20: {wanted}"),
        ("1 {line}", "expected 260 heights, but found 261"),
        ("{line[2..]}", "expected 260 heights, but found 259"),
      ]
      for (text, complaint) in spoilt {
        var rows = copy good
        rows[row] = text
        expect run_on_wider(rows) == refusal(2, "after.asc: {complaint}")
      }
    }
  })
}

test "the old map's mistakes come before the new one's" with scenarios {
  in_village(() => {
    write_file("before.asc", contents("before.asc").trim_end() + "x")
    change_file("after.asc", "cellsize 1", each("cellsize 2", "cellsize x", "cellsize 1 1"))
    expect run_command(command.replace("after.asc", each("after.asc", "x"))) == refusal(
      2,
      "before.asc: row 9, column 16: expected nodata_value or a height from -9000 to 9000 metres",
    )
  })
}

test "lines that only look like rows change nothing" with scenarios {
  in_village(() => {
    change_file(
      "after.asc",
      "12\n   14    15    15",
      each("\n12 14 15 15", "12 14\n15 15", "12 14 15 15"),
    )
    expect run_command(command) == CommandResult { stdout: contents("report.txt") }
  })
}

test "the classes are only saved if the map was, but not the other way round" with scenarios {
  in_village(() => {
    expect run_command("{command} --map nowhere/map.svg --classes saved.asc").exit_code == 3
    expect read_file("saved.asc") is none
    expect run_command("{command} --map map.svg --classes nowhere/saved.asc").exit_code == 3
    expect contents("map.svg").ends_with("</svg>\n")
    expect run_command("{command} --map same --classes same").exit_code == 0
    expect contents("same") == contents("classes.asc")
  })
}
