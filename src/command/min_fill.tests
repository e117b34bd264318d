// New maps with specks of missing heights, and --min-fill.
import server/scenarios { run_command }
import ../main { bike_and_truck, check_is_refused, command, contents, in_village, report_for }
import ./sites { east, hall, hamlet, hamlet_road, no_data, specks, west, write_map, write_streets }

test "a wrong least share of heights is refused by name" with scenarios {
  in_village(() => {
    check_is_refused("--min-fill", each("", "0", "101", "-1", "75.5", "75%", "x", "1e2"))
  })
}

test "specks don't hide a building or its lost volume, but larger holes do" with scenarios {
  in_village(() => {
    west_side = (0.0, 6.0, 10.0, 12.0)
    east_side = (10.0, 6.0, 16.0, 12.0)
    hamlet.write([("Hall", west_side, 16.0), ("School", east_side, 14.0)], [hamlet_road()])
    roofs = [(west_side, 14.0), (east_side, 16.0)]
    holes = [((1.0, 7.0, 3.0, 8.0), no_data), ((11.0, 7.0, 13.0, 9.0), no_data)]
    on_hall = specks(0.25, [(8.75, 10.75), (6.5, 9.25), (4.0, 8.0)])
    on_school = specks(0.25, [(13.75, 11.25), (11.5, 10.0), (14.25, 9.5), (14.0, 7.0)])
    write_map("after.asc", hamlet.extent, 0.25, 12.0, roofs[..] + holes + on_hall + on_school)
    expect report_for("{bike_and_truck} --min-fill 90") == """
      Offset removed: 2 m (stable patches that agree: 1 of 1)
      Combined survey error: 0.5 m

      Buildings by lost volume: 1
      Rank  Building  Status            Lost m3  Gained m3  Seen  At
         1  Hall      likely collapsed      232          0   96%  5,9

      Unseen buildings: none

      Streets too narrow: none

      Unseen streets: none

      Streets open to every vehicle: 1 of 1

      Unseen areas of 10 m2 or more: none

      Unseen in all: 6 of 192 m2

      Intact buildings: 1
      Building  Seen  At
      School     88%  13,9

      """
    expect report_for(bike_and_truck + each("", " --min-fill 100")) == """
      Offset removed: 2 m (stable patches that agree: 1 of 1)
      Combined survey error: 0.5 m

      Buildings by lost volume: 1
      Rank  Building  Status            Lost m3  Gained m3  Seen  At
         1  Hall      likely collapsed      220          0   91%  5,9

      Unseen buildings: 1
      Building  Seen  At
      School     77%  13,9

      Streets too narrow: none

      Unseen streets: none

      Streets open to every vehicle: 1 of 1

      Unseen areas of 10 m2 or more: none

      Unseen in all: 13 of 192 m2

      Intact buildings: none

      """
  })
}

test "a roof that was mostly missed is unseen, though each of its cells has a height"
    with scenarios {
  in_village(() => {
    hamlet.write([("Hall", hall, 16.0)])
    strips = [6.0, 7.0, 8.0, 9.0].map(y => ((4.0, y, 9.0, y + 0.75), no_data))
    write_map("after.asc", hamlet.extent, 0.25, 10.0, [(hall, 16.0)] + strips)
    printed = report_for("{bike_and_truck} --min-fill 25")
    expect printed.contains("Unseen buildings: 1\nBuilding  Seen  At\nHall       25%  7,8\n")
    expect printed.ends_with("Unseen in all: 0 of 192 m2\n\nIntact buildings: none\n")
  })
}

test "no street or join is opened across a strip that nobody saw" with scenarios {
  in_village(() => {
    hamlet.write([], [hamlet_road()])
    write_map("after.asc", hamlet.extent, 0.25, 10.0, [((8.0, 2.0, 8.25, 5.0), no_data)])
    printed = report_for("{bike_and_truck} --min-fill 75 --map map.svg")
    expect printed.contains("Road    0 m to 3 m  -               bike, truck  -        9,")
    expect printed.contains("every vehicle: 0 of 1") and printed.contains("Unseen in all: 0 of")
    expect contents("map.svg").contains("class='unknown' transform='scale(62.5)' d=''")

    // These cells make a slanted wall, and each street alone has a way past its own half of it.
    write_streets([west(), east()])
    lost = specks(0.25, [(6.0, 2.0), (7.0, 3.0), (8.0, 4.0), (9.0, 5.0)])
    write_map("after.asc", hamlet.extent, 0.25, 10.0, lost)
    expect report_for("{bike_and_truck} --min-fill 75").contains("West / East  0 m to 4 m")
  })
}

test "three heights of four are enough at --min-fill 75, and not at 76" with scenarios {
  in_village(() => {
    hamlet.write([("Hall", hall, 16.0)])
    lost = specks(0.5, [(1.0, 3.0), (4.0, 3.0), (4.5, 3.0), (12.0, 3.0), (12.5, 3.0), (12.0, 3.5)])
    write_map("after.asc", hamlet.extent, 0.5, 10.0, [(hall, 16.0)] + lost)
    expect report_for("{bike_and_truck} --min-area 0 --min-fill 75 --classes saved.asc") == """
      Offset removed: 0 m (stable patches that agree: 1 of 1)
      Combined survey error: 0.5 m

      Buildings by lost volume: none

      Unseen buildings: none

      Streets too narrow: none

      Unseen streets: none

      Streets open to every vehicle: 0 of 0

      Unseen areas of 0 m2 or more: 2
      Area m2  South-west  North-east
            1  4,3         5,4
            1  12,3        13,4

      Unseen in all: 2 of 192 m2

      Intact buildings: 1
      Building  Seen  At
      Hall      100%  7,8

      """
    expect contents("saved.asc").lines()[13] == "0 0 0 0 3 0 0 0 0 0 0 0 3 0 0 0"
    expect report_for("{bike_and_truck} --min-area 0 --min-fill 76") == """
      Offset removed: 0 m (stable patches that agree: 1 of 1)
      Combined survey error: 0.5 m

      Buildings by lost volume: none

      Unseen buildings: none

      Streets too narrow: none

      Unseen streets: none

      Streets open to every vehicle: 0 of 0

      Unseen areas of 0 m2 or more: 3
      Area m2  South-west  North-east
            1  1,3         2,4
            1  4,3         5,4
            1  12,3        13,4

      Unseen in all: 3 of 192 m2

      Intact buildings: 1
      Building  Seen  At
      Hall      100%  7,8

      """
  })
}

test "heights past the edge are missing, and the rest count in a sideways error's ranges"
    with scenarios {
  in_village(() => {
    hamlet.write()
    write_map("before.asc", hamlet.extent, 1.0, 10.0, [((10.0, 5.0, 11.0, 6.0), 20.0)])
    lost = specks(0.5, [(15.5, 8.0), (12.0, 5.0)])
    write_map("after.asc", hamlet.extent, 0.5, 10.0, [((11.5, 5.0, 12.5, 6.0), 20.0)] + lost)
    expect report_for(
      "{bike_and_truck} --min-area 0 --sideways-error 1 --shift 0.5,0 --min-fill 50"
    ) == """
      Shift removed: 0.5 m east, 0 m north
      Offset removed: 0 m (stable patches that agree: 1 of 1)
      Combined survey error: 0.5 m

      Buildings by lost volume: none

      Unseen buildings: none

      Streets too narrow: none

      Unseen streets: none

      Streets open to every vehicle: 0 of 0

      Unseen areas of 0 m2 or more: 1
      Area m2  South-west  North-east
            1  15,8        16,9

      Unseen in all: 1 of 192 m2
      Doubtful in all: 2 of 192 m2

      Intact buildings: none

      """
  })
}

test "a patch's cells have the mean of the heights that are there, rounded down" with scenarios {
  in_village(() => {
    hamlet.write([("Hall", hall, 16.0)])
    lower = [6.0, 7.0, 8.0].map(x => ((x, 0.5, x + 0.5, 1.0), -10.001))
    lost = specks(0.5, [(6.0, 0.0), (7.0, 0.0), (8.0, 0.0)])
    write_map("after.asc", hamlet.extent, 0.5, -10.0, [(hall, -4.0)] + lower + lost)
    expect report_for("{bike_and_truck} --min-fill 75") == """
      Offset removed: -20.001 m (stable patches that agree: 1 of 1)
      Combined survey error: 0.5 m

      Buildings by lost volume: none

      Unseen buildings: none

      Streets too narrow: none

      Unseen streets: none

      Streets open to every vehicle: 0 of 0

      Unseen areas of 10 m2 or more: none

      Unseen in all: 0 of 192 m2

      Intact buildings: 1
      Building  Seen  At
      Hall      100%  7,8

      """
  })
}

test "nothing is borrowed from a neighbour, so larger or equal cells stay missing" with scenarios {
  in_village(() => {
    expect run_command("{command} --min-fill 1").stdout == contents("report.txt")
    hamlet.write()
    write_map("after.asc", hamlet.extent, 2.0, 10.0, specks(2.0, [(10.0, 4.0)]))
    expect report_for("{bike_and_truck} --min-area 0 --min-fill 1") == """
      Offset removed: 0 m (stable patches that agree: 1 of 1)
      Combined survey error: 0.5 m

      Buildings by lost volume: none

      Unseen buildings: none

      Streets too narrow: none

      Unseen streets: none

      Streets open to every vehicle: 0 of 0

      Unseen areas of 0 m2 or more: 1
      Area m2  South-west  North-east
            4  10,4        12,6

      Unseen in all: 4 of 192 m2

      Intact buildings: none

      """
  })
}
