// Height maps that are oddly written, are wrong, or can't be compared.
import server/scenarios { CommandResult, run_command, write_file }
import ../main {
  both_outputs, car, change_file, command, complaint_about, contents, in_village, refusal,
  report_for,
}
import ./sites { district, write_map }

// The lines of a new map that goes two cells past every edge of the old one, without its header.
fn wider_rows() -> List<Text> {
  margin = List.filled(2, "1 ".repeat(19) + "1")
  margin + contents("after.asc").lines()[5..].map(line => "1 1 {line} 1 1") + margin
}

fn run_on_wider(rows: [Text]) -> CommandResult {
  header = "ncols 20 nrows 13 xllcorner -2 yllcorner -2 cellsize 1"
  write_file("after.asc", "{header}\n{rows.join("\n")}\n")
  run_command(command)
}

test "a file that can't be read is named" with scenarios {
  in_village(() => {
    expect run_command(command.replace("after.asc", "x")) == refusal(2, "x: no such file or folder")
    change_file("after.asc", "nrows 9", "nrows 10")
    expect run_command(command) == refusal(2, "after.asc: expected 160 heights, but found 144")
    change_file("stable.geojson", "Polygon", "Point")
    expect run_command(command)
      == refusal(2, `stable.geojson: "features[0].geometry": must be a Polygon or a MultiPolygon`)
  })
}

test "one file isn't taken for both surveys, though a copy is" with scenarios {
  in_village(() => {
    name = each("before.asc", "./before.asc")
    expect complaint_about("{command.replace("after.asc", name)} {both_outputs}")
      == "collapse-map: {name}: the old and the new survey are the same file\n"
    write_file("after.asc", contents("before.asc"))
    expect run_command(command).stdout.contains("Intact buildings: 5\n")
  })
}

test "surveys that can't be compared give no report" with scenarios {
  in_village(() => {
    change_file("after.asc", "yllcorner 0", "yllcorner 3")
    expect run_command(command) == refusal(1, "no patch of stable ground is in both surveys")
    change_file("after.asc", "yllcorner 3", "yllcorner 9")
    expect run_command(command) == refusal(1, "the maps don't overlap")
  })
}

test "lines that only look like rows change nothing" with scenarios {
  in_village(() => {
    change_file(
      "after.asc",
      "12\n   14    15    15",
      each("\n12 14 15 15", "12 14\n15 15", "12 14 15 15"),
    )
    expect run_command(command) == CommandResult { stdout: contents("report.txt") }
  })
}

test "a wrong height is refused even if it's off the old map" with scenarios {
  in_village(() => {
    write_file(
      "after.asc",
      contents("after.asc").replace("nrows 9", "nrows 10").replace("yllcorner 0", "yllcorner -1")
        + "x ".repeat(16),
    )
    expect run_command(command) == refusal(
      2,
      "after.asc: row 10, column 1: expected nodata_value or a height from -9000 to 9000 metres",
    )
  })
}

test "every row of a larger new map is checked, on every side" with scenarios {
  in_village(() => {
    good = wider_rows()
    expect run_on_wider(good) == CommandResult { stdout: contents("report.txt") }
    wanted = "expected nodata_value or a height from -9000 to 9000 metres"
    for row, line in good {
      spoilt: List<(Text, Text)> = [
        ("x{line}", "row {row + 1}, column 1: {wanted}"),
        ("{line}x", "row {row + 1}, column 20: {wanted}"),
        ("1 {line}", "expected 260 heights, but found 261"),
        ("{line[2..]}", "expected 260 heights, but found 259"),
      ]
      for (text, complaint) in spoilt {
        var rows = copy good
        rows[row] = text
        expect run_on_wider(rows) == refusal(2, "after.asc: {complaint}")
      }
    }
  })
}

test "every row of the new map is checked, even if its cells are finer or coarser" with scenarios {
  in_village(() => {
    header = "ncols 50 nrows 30 xllcorner -1 yllcorner -1.3 cellsize {each(0.3, 0.4, 0.9, 2.5)}"
    for row in 0..30 {
      var rows = List.filled(30, "1 ".repeat(49) + "1")
      rows[row] = "1 ".repeat(49) + "x"
      write_file("after.asc", "{header}\n{rows.join("\n")}\n")
      wanted = "expected nodata_value or a height from -9000 to 9000 metres"
      expect run_command(command) == refusal(2, "after.asc: row {row + 1}, column 50: {wanted}")
    }
  })
}

test "the old map's mistakes come before the new one's" with scenarios {
  in_village(() => {
    write_file("before.asc", contents("before.asc").trim_end() + "x")
    change_file("after.asc", "cellsize 1", each("cellsize 2", "cellsize x", "cellsize 1 1"))
    expect run_command(command.replace("after.asc", each("after.asc", "x"))) == refusal(
      2,
      "before.asc: row 9, column 16: expected nodata_value or a height from -9000 to 9000 metres",
    )
  })
}

test "a map may have capitals, a centre for its corner, its own no-data value and any numbers"
    with scenarios {
  in_village(() => {
    district(8.0, patch: (0.0, 0.0, 4.0, 2.0)).write([("House", (2.0, 2.0, 4.0, 6.0), 500.0)])
    write_map("before.asc", (5e5, 41e5, 500_008.0, 4_100_006.0), 2.0, 500.0, [])
    write_file(
      "after.asc",
      "NCOLS 4\r\nNROWS 3\r\nXLLCENTER 500001\r\nYLLCENTER 4100001\r\nCELLSIZE 2\r\n"
        + "NODATA_VALUE 0\r\n5.02e2 501.4995 0\r\nNaN 502 501.4994 502 502\r\n"
        + "502 502.0 5020e-1 502\r\n",
    )
    expect report_for("{car} --min-area 8") == """
      Offset removed: 2 m (stable patches that agree: 1 of 1)
      Combined survey error: 0.5 m

      Buildings by lost volume: 1
      Rank  Building  Status   Lost m3  Gained m3  Seen  At
         1  House     damaged        2          0  100%  500003,4100004

      Unseen buildings: none

      Streets too narrow: none

      Unseen streets: none

      Streets open to every vehicle: 0 of 0

      Unseen areas of 8 m2 or more: 1
      Area m2  South-west      North-east
            8  500004,4100004  500008,4100006

      Unseen in all: 8 of 48 m2

      Intact buildings: none

      """
  })
}
