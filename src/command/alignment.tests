// Maps that don't line up: other cell sizes, --shift and --sideways-error.
import server/scenarios { CommandResult, run_command, write_file }
import ../main {
  bike_and_truck, change_file, check_is_refused, command, contents, in_village, refusal, report_for,
}
import ../sketch { street }
import ./sites { House, east, hall, hamlet, hamlet_road, write_map }

// Nothing has changed, but the new map is 1 m too far east.
fn write_hamlet_out_of_line() {
  houses: List<House> = [
    ("Hall", (2.0, 6.0, 7.0, 10.0), 16.0),
    ("Shed", (2.0, 2.0, 4.0, 4.0), 13.0),
    ("Mast", (10.0, 5.0, 11.0, 6.0), 20.0),
  ]
  hamlet.write(houses, [street("Lane", 3000, [(12.5, 1.0), (12.5, 11.0)])])
  moved = houses.map(((_, box, roof)) => ((box.0 + 1.0, box.1, box.2 + 1.0, box.3), roof))
  write_map("after.asc", hamlet.extent, 1.0, 10.0, moved)
}

test "finer cells are averaged and rounded down, and one that's missing is enough" with scenarios {
  in_village(() => {
    hamlet.write(
      [
        ("Hall", hall, 16.0),
        ("Court", (11.0, 6.0, 13.0, 8.0), 10.0),
        ("Deck", (11.0, 9.0, 13.0, 11.0), 10.0),
      ],
      [hamlet_road()],
    )
    write_map("after.asc", hamlet.extent, 0.5, -10.0, [
      ((4.0, 6.0, 7.5, 10.0), -4.0),
      ((11.0, 9.0, 12.0, 10.0), -9.5),
      ((11.0, 9.0, 11.5, 9.5), -9.499),
      ((11.0, 6.0, 12.0, 7.0), -10.5),
      ((11.0, 6.0, 11.5, 6.5), -10.501),
      ((5.0, 3.0, 5.5, 3.5), -9999.0),
    ])
    expect report_for(bike_and_truck) == """
      Offset removed: -20 m (stable patches that agree: 1 of 1)
      Combined survey error: 0.5 m

      Buildings by lost volume: 2
      Rank  Building  Status            Lost m3  Gained m3  Seen  At
         1  Hall      likely collapsed       36          0  100%  7,8
         2  Court     damaged                 1          0  100%  12,7

      Unseen buildings: none

      Streets too narrow: none

      Unseen streets: 1
      Street  Width left  Too narrow for  Unknown for  Open to  Near
      Road    1 m to 3 m  -               truck        bike     6,4

      Streets open to every vehicle: 0 of 1

      Unseen areas of 10 m2 or more: none

      Unseen in all: 1 of 192 m2

      Intact buildings: 1
      Building  Seen  At
      Deck      100%  12,10

      """
  })
}

test "a coarser cell gives its height to the old cells whose centres it holds" with scenarios {
  in_village(() => {
    hamlet.write([("Hall", hall, 16.0)])
    write_map("after.asc", (0.5, 0.5, 14.5, 12.5), 2.0, 10.0, [((4.5, 6.5, 8.5, 10.5), 16.0)])
    expect report_for(bike_and_truck) == """
      Offset removed: 0 m (stable patches that agree: 1 of 1)
      Combined survey error: 0.5 m

      Buildings by lost volume: 1
      Rank  Building  Status            Lost m3  Gained m3  Seen  At
         1  Hall      likely collapsed       24          0  100%  7,8

      Unseen buildings: none

      Streets too narrow: none

      Unseen streets: none

      Streets open to every vehicle: 0 of 0

      Unseen areas of 10 m2 or more: 1
      Area m2  South-west  North-east
           24  14,0        16,12

      Unseen in all: 24 of 192 m2

      Intact buildings: none

      """
  })
}

test "a known shift is removed before anything else" with scenarios {
  in_village(() => {
    hamlet.write([("Hall", hall, 16.0)], [hamlet_road()])
    write_map("after.asc", hamlet.extent, 1.0, 12.0, [((2.0, 7.0, 7.0, 11.0), 18.0)])
    expect report_for("{bike_and_truck} --shift -2,1") == """
      Shift removed: -2 m east, 1 m north
      Offset removed: 2 m (stable patches that agree: 1 of 1)
      Combined survey error: 0.5 m

      Buildings by lost volume: none

      Unseen buildings: none

      Streets too narrow: none

      Unseen streets: none

      Streets open to every vehicle: 1 of 1

      Unseen areas of 10 m2 or more: 1
      Area m2  South-west  North-east
           38  0,0         16,12

      Unseen in all: 38 of 192 m2

      Intact buildings: 1
      Building  Seen  At
      Hall      100%  7,8

      """
    write_map("after.asc", hamlet.extent, 1.0, 10.0, [(hall, 16.0)])
    expect run_command("{command} --shift 20,0") == refusal(1, "the maps don't overlap")
  })
}

test "moving the new map, and giving that shift, changes nothing else" with scenarios {
  in_village(() => {
    _ = run_command("{command} --map unmoved.svg")
    (east, north) = (each(0.0, 0.5, -1000.0), each(0.0, -0.001, 1000.0))
    change_file("after.asc", "xllcorner 0", "xllcorner {east}")
    change_file("after.asc", "yllcorner 0", "yllcorner {north}")
    expect run_command("{command} --shift {east},{north} --classes saved.asc --map map.svg")
      == CommandResult {
        stdout: "Shift removed: {east} m east, {north} m north\n{contents("report.txt")}",
      }

    expect contents("saved.asc") == contents("classes.asc")
    expect contents("map.svg") == contents("unmoved.svg")
  })
}

test "a wrong shift is refused by name" with scenarios {
  in_village(() => {
    check_is_refused(
      "--shift",
      each("", "1", "1,", ",1", "1,2,3", "x,1", "nan,0", "0.0005,0", "1000.001,0", "0,-1000.001"),
    )
  })
}

test "a wrong sideways error is refused by name" with scenarios {
  in_village(() => {
    check_is_refused(
      "--sideways-error",
      each("", "x", "-0.001", "0.0005", "20.001", "1e15", "21 --shift 20,0"),
    )
  })
}

test "the doubtful area is given just when there's a sideways error, even if it's none"
    with scenarios {
  in_village(() => {
    expect run_command("{command} --sideways-error 0").stdout == contents("report.txt")
    write_file("after.asc", contents("before.asc"))
    expect run_command("{command} --sideways-error {each("0.001", "20")}").stdout
      .contains(" of 144 m2\nDoubtful in all: 0 of 144 m2\n")
  })
}

test "the edges of standing buildings are doubtful, and not damaged" with scenarios {
  in_village(() => {
    write_hamlet_out_of_line()
    expect report_for("{bike_and_truck} --sideways-error 0.4 --classes saved.asc") == """
      Offset removed: 0 m (stable patches that agree: 1 of 1)
      Combined survey error: 0.5 m

      Buildings by lost volume: none

      Unseen buildings: 2
      Building  Seen  At
      Shed       50%  3,3
      Mast        0%  11,6

      Streets too narrow: none

      Unseen streets: 1
      Street  Width left  Too narrow for  Unknown for  Open to  Near
      Lane    2 m to 3 m  -               truck        bike     12,6

      Streets open to every vehicle: 0 of 1

      Unseen areas of 10 m2 or more: none

      Unseen in all: 0 of 192 m2
      Doubtful in all: 14 of 192 m2

      Intact buildings: 1
      Building  Seen  At
      Hall       80%  5,8

      """
    expect contents("saved.asc").lines()[7] == "0 0 4 0 0 0 0 4 0 0 0 0 0 0 0 0"
  })
}

test "a fallen mast and rubble in an alley aren't explained by the heights around them"
    with scenarios {
  in_village(() => {
    left = (2.0, 4.0, 5.0, 10.0)
    right = (6.0, 4.0, 9.0, 10.0)
    hamlet.write(
      [("West", left, 16.0), ("East", right, 16.0), ("Mast", (12.0, 5.0, 13.0, 6.0), 20.0)],
      [street("Alley", 1000, [(5.5, 2.0), (5.5, 11.0)])],
    )
    write_map("after.asc", hamlet.extent, 1.0, 10.0, [
      (left, 16.0),
      (right, 16.0),
      ((5.0, 5.0, 6.0, 8.0), 12.0),
    ])
    expect report_for("{bike_and_truck} --sideways-error 1") == """
      Offset removed: 0 m (stable patches that agree: 1 of 1)
      Combined survey error: 0.5 m

      Buildings by lost volume: 1
      Rank  Building  Status            Lost m3  Gained m3  Seen  At
         1  Mast      likely collapsed       10          0  100%  13,6

      Unseen buildings: none

      Streets too narrow: 1
      Street  Width left  Too narrow for  Unknown for  Open to  Near
      Alley          0 m  bike, truck     -            -        6,7

      Unseen streets: none

      Streets open to every vehicle: 0 of 1

      Unseen areas of 10 m2 or more: none

      Unseen in all: 0 of 192 m2
      Doubtful in all: 2 of 192 m2

      Intact buildings: 2
      Building  Seen  At
      West      100%  4,7
      East      100%  8,7

      """
  })
}

test "the map only has the doubtful colour if some cell is doubtful" with scenarios {
  in_village(() => {
    write_hamlet_out_of_line()
    _ = report_for("{bike_and_truck} --sideways-error 1 --map map.svg")
    map = contents("map.svg")
    expect map.contains("class='doubtful' transform='scale(62.5)' d='M2 2h1v1H2zM7 2h1v1H7z")
    expect map.contains(".doubtful \{ fill: #") and map.contains(">doubtful</text>")

    _ = report_for("{bike_and_truck} --sideways-error 1 --shift 1,0 --map map.svg")
    expect not contents("map.svg").contains("doubtful")
  })
}

test "a collapse is found with finer cells, a shift and a sideways error together" with scenarios {
  in_village(() => {
    hamlet.write([("Hall", (3.0, 3.0, 13.0, 9.0), 16.0)])
    roofs = [((4.25, 6.0, 14.25, 9.0), 15.0), ((4.25, 3.0, 14.25, 6.0), 19.0)]
    write_map("after.asc", (0.25, 0.0, 15.75, 12.0), 0.5, 13.0, roofs)
    expect report_for("{bike_and_truck} --shift 0.25,0 --sideways-error 1") == """
      Shift removed: 0.25 m east, 0 m north
      Offset removed: 3 m (stable patches that agree: 1 of 1)
      Combined survey error: 0.5 m

      Buildings by lost volume: 1
      Rank  Building  Status            Lost m3  Gained m3  Seen  At
         1  Hall      likely collapsed      116          0   91%  8,6

      Unseen buildings: none

      Streets too narrow: none

      Unseen streets: none

      Streets open to every vehicle: 0 of 0

      Unseen areas of 10 m2 or more: 1
      Area m2  South-west  North-east
           12  15,0        16,12

      Unseen in all: 12 of 192 m2
      Doubtful in all: 11 of 192 m2

      Intact buildings: none

      """
  })
}
