// Which joins are listed, and how they're shown.
import random
import server/scenarios
import ../main { car, contents, in_village, report_for }
import ../roads
import ../sketch { street }
import ../streets { Street }
import ./sites { Site, cells_at, district, east, hamlet, no_data, west }

// Returns a report from its count of open streets up to the unseen areas.
fn joins_in(printed: Str) -> Text {
  (_, some(rest)) = printed.cut_text("open to every vehicle: ") else panic("it counts the streets")
  rest.cut_text("\n\nUnseen areas").0
}

// Rubble lies slantwise across the place 8,4. Its third cell has the height that's given.
fn write_slanted_wall(third: F64, drawn: [Street]) {
  rubble = cells_at(1.0, 12.0, [(6.0, 5.0), (7.0, 4.0), (9.0, 2.0)])
  hamlet.write([], drawn, rubble + cells_at(1.0, third, [(8.0, 3.0)]))
}

// The wall runs right across the map, from south to north.
fn write_long_wall(drawn: [Street]) {
  district(100.0).write([], drawn, [((50.0, 0.0, 51.0, 100.0), 503.0)])
}

fn check_is_walled_off(drawn: [Street]) {
  write_long_wall(drawn)
  expect joins_in(report_for(car)) == """
    2 of {drawn.size}

    Joins to check: 1
    Join         Width left  Too narrow for  Unknown for  Open to  Near
    West / East         0 m  car             -            -        500051,4100050
    """
}

test "a road that's walled off where two streets join is listed" with scenarios {
  in_village(() => {
    write_slanted_wall(12.0, [west(), east()])
    expect joins_in(report_for(car)) == """
      2 of 2

      Joins to check: 1
      Join         Width left  Too narrow for  Unknown for  Open to  Near
      West / East         0 m  car             -            -        8,4
      """
  })
}

test "a walled-off turn from one street into another is listed as a join" with scenarios {
  in_village(() => {
    write_slanted_wall(12.0, [west(), street("North", 4000, [(8.0, 4.0), (8.0, 12.0)])])
    expect joins_in(report_for(car)) == """
      2 of 2

      Joins to check: 1
      Join          Width left  Too narrow for  Unknown for  Open to  Near
      West / North         0 m  car             -            -        8,4
      """
  })
}

test "a join may be unknown for one vehicle and too narrow for another" with scenarios {
  in_village(() => {
    write_slanted_wall(no_data, [east(), west()])
    expect joins_in(report_for("--vehicle bike=1 --vehicle car=2")) == """
      2 of 2

      Joins to check: 1
      Join             Width left  Too narrow for  Unknown for  Open to  Near
      East / West  0 m to 1.414 m  car             bike         -        8,4
      """
  })
}

test "the way through a join carries on past a short street" with scenarios {
  in_village(() => {
    write_slanted_wall(12.0, [
      street("West", 4000, [(7.0, 4.0), (0.0, 4.0)]),
      street("Bridge", 4000, [(7.0, 4.0), (9.0, 4.0)]),
      street("East", 4000, [(16.0, 4.0), (9.0, 4.0)]),
    ])
    expect joins_in(report_for("--vehicle bike=1")) == """
      3 of 3

      Joins to check: 2
      Join           Width left  Too narrow for  Unknown for  Open to  Near
      West / Bridge         0 m  bike            -            -        7,4
      Bridge / East         0 m  bike            -            -        9,4
      """
  })
}

test "a join that's no worse than its streets isn't listed" with scenarios {
  in_village(() => {
    drawn = [
      street("Avenue", 8000, [(0.0, 6.0), (16.0, 6.0)]),
      street("Lane", 4000, [(16.0, 6.0), (24.0, 6.0)]),
    ]
    wider = Site { ..hamlet, extent: (0.0, 0.0, 24.0, 12.0) }
    wider.write([], drawn, [((4.0, 5.0, 5.0, 10.0), 12.0)])
    expect joins_in(report_for("--vehicle truck=3 --vehicle crane=3.5")) == "1 of 2"
  })
}

test "the map marks just the joins that are listed, and explains the mark" with scenarios {
  in_village(() => {
    write_slanted_wall(12.0, [Street { ..west(), name: "<W>" }, east()])
    _ = report_for("{car} --map map.svg")
    map = contents("map.svg")
    expect map.contains("class='join' d='M500.00 500.00m")
    expect map.contains("<title>&lt;W&gt; / East</title>")
    expect map.count("class='join'") == 2 and map.contains(">join to check</text>")

    write_slanted_wall(hamlet.ground, [west(), east()])
    expect joins_in(report_for("--vehicle bike=1.414 --map map.svg")) == "2 of 2"
    expect not contents("map.svg").contains("class='join'")
  })
}

test "a walled-off join is listed though a street's last point goes back" with scenarios {
  in_village(() => check_is_walled_off([
    street("West", 8000, [(20.5, 20.0), (50.5, 50.0)]),
    street("East", 10_000, [(50.5, 50.0), (65.0, 65.0), (64.8, 64.9)]),
  ]))
}

test "a walled-off join is listed though a street ends in a hook" with scenarios {
  in_village(() => check_is_walled_off([
    street("West", 10_000, [(20.0, 70.0), (50.5, 50.0)]),
    street("East", 12_000, [(50.5, 50.0), (69.0, 54.0), (70.0, 50.0), (60.0, 45.0)]),
  ]))
}

test "a walled-off join is listed though a third street comes back through the wall"
    with scenarios {
  in_village(() => check_is_walled_off([
    street("West", 8000, [(30.5, 30.0), (50.5, 50.0)]),
    street("East", 8000, [(50.5, 50.0), (57.5, 57.0)]),
    street("Back", 8000, [(57.5, 57.0), (40.0, 46.0)]),
  ]))
}

test "a walled-off join is listed though a wide third street has room behind the wall"
    with scenarios {
  in_village(() => {
    write_long_wall([
      street("West", 20_000, [(39.83, 53.55), (49.68, 50.0)]),
      street("East", 12_000, [(49.68, 50.0), (58.46, 43.98)]),
      street("Wide", 20_000, [(58.46, 43.98), (51.67, 26.71), (46.39, 21.76)]),
    ])
    expect joins_in(report_for(car)).contains("West / East         0 m  car")
  })
}

test "a vehicle can drive along any road whose streets are open and whose joins aren't listed" (
  seed: u64,
) with scenarios {
  var rng = random.new(seed)
  road = roads.any_road(edit rng)
  heaps = sketch.any_wall(edit rng, gaps: rng.below(2) == 0)
  rubble = cells_at(1.0, 12.0, heaps.map(heap => (heap.x - 0.5, heap.y - 0.5)))
  square = Site { ..hamlet, extent: (0.0, 0.0, 40.0, 40.0) }
  in_village(() => {
    square.write([], road.streets(edit rng), rubble)
    for metres in [1.0, 2.0, 3.0] {
      if joins_in(report_for("--vehicle car={metres}"))
          == "{road.widths.size} of {road.widths.size}" {
        expect road.lets_through(metres - 0.4, heaps)
      }
    }
  })
}
