import ./cells { Calibration, Height, missing }
import ./grid { Frame }
import ./grid_file { GridFile, Source }
import ./sketch { box }
import ./surveys { Surveys }

// Judges the first `length` metres of a row of cells that were all 9 m high.
fn building(after: [Height], length: F64 = 5.0) -> Building {
  frame = sketch.frame_of(after.size, 1)
  old_map = sketch.grid_text(frame, List.filled(after.size, Height(9000)))
  new_map = sketch.grid_text(frame, after)
  maps = Surveys(GridFile(old_map), GridFile(new_map))
  outline = box("a", 0.0, 0.0, length, 1.0)
  census = maps.classify(Calibration { offset: 0, tolerance: 500 }, [outline])
  assess(census.footprints[0], 80)
}

test "the status follows what was lost" {
  expect building([8500, 9500, 8500, 8500, 8500]).status == :intact
  expect building([8499, 9000, 9000, 9000, 9000]).status == :damaged
  expect building([9501, 9000, 9000, 9000, 9000]).status == :damaged
  expect building([4001, 9000, 9000, 9000, 9000]).status == :damaged
  expect building([4000, 9000, 9000, 9000, 9000]).status == :collapsed
}

test "rubble that's heaped on one end doesn't hide what the other lost" {
  leaning = building([2000, 9000, 9000, 9000, 16_000])
  expect (leaning.status, leaning.tally.lost, leaning.tally.gained) == (:collapsed, 7000, 7000)
}

test "too little coverage is unseen, whatever the rest shows" {
  expect building([9000, 9000, 9000, 9000, missing]).status == :intact
  expect building([9000, 9000, 9000, missing, missing]).status == :unseen
  expect building([0, 0, 0, missing, missing]).status == :unseen
}

// Judges five cells that were 9 m high, and now have nine heights each. So many of each cell's are
// missing, and the rest are `roof`.
fn speckled(lacking: [Int], roof: Height = 9000) -> (Status, Int, Int) {
  frame = sketch.frame_of(5, 1)
  old_map = sketch.grid_text(frame, List.filled(5, Height(9000)))
  new_map = sketch.grid_text(
    Frame { ..frame, columns: 15, rows: 3, cell_size: 1.0 / 3.0 },
    List.filled_by(45, i => if i / 15 * 3 + i % 3 < lacking[i % 15 / 3] {
      Height(missing)
    } else {
      roof
    }),
  )
  maps = Surveys(GridFile(old_map), GridFile(new_map), min_fill: 1)
  census = maps.classify(Calibration { offset: 0, tolerance: 500 }, [box("a", 0.0, 0.0, 5.0, 1.0)])
  judged = assess(census.footprints[0], 80)
  (judged.status, judged.percent_seen(), judged.tally.lost)
}

test speckled {
  [1, 1, 1, 1, 1], 9000 => (:intact, 88, 0)
  [2, 2, 2, 2, 1], 9000 => (:intact, 80, 0)
  [9, 0, 0, 0, 0], 9000 => (:intact, 80, 0)
  [2, 2, 2, 2, 2], 9000 => (:unseen, 77, 0)
  [8, 8, 8, 8, 8], 9000 => (:unseen, 11, 0)
  [8, 8, 8, 8, 8], 8000 => (:unseen, 11, 5000)
  [1, 1, 1, 1, 1], 8000 => (:collapsed, 88, 5000)
  [1, 1, 1, 1, 1], 8001 => (:damaged, 88, 4995)
}

test "the part of a building that's off the map counts as not seen" {
  overhanging = building([9000, 9000], 3.0)
  expect (overhanging.status, overhanging.percent_seen()) == (:unseen, 66)
}

test "a building that's mostly off any edge of a map of several bands is unseen" {
  header = "ncols 1100 nrows 1100 xllcorner 0 yllcorner 0 cellsize 1\n"
  flat = Source.of("a", (header + ("0 ".repeat(1100) + "\n").repeat(1100)).into_bytes())
  outlines = [
    box("south", 0.0, -8.0, 10.0, 2.0),
    box("north", 0.0, 1098.0, 10.0, 1108.0),
    box("west", -8.0, 583.0, 2.0, 593.0),
    box("east", 1098.0, 71.0, 1108.0, 81.0),
  ]

  maps = Surveys(GridFile(flat), GridFile(flat))
  census = maps.classify(Calibration { offset: 0, tolerance: 0 }, outlines)
  expect census.map.bands.size == 3
  judged = census.footprints.map(footprint => assess(footprint, 80))
  expect judged.map(one => (one.status, one.percent_seen())) == List.filled(4, (Status.unseen, 20))
}

test "a building that's too small to have a cell is unseen" {
  kiosk = building([9000], 0.3)
  expect (kiosk.status, kiosk.percent_seen()) == (:unseen, 0)
}

test "ties are ranked by gained volume, and then stay in order" {
  town = [
    ("intact", building([9000, 9000], 2.0)),
    ("buried", building([9000, 9900], 2.0)),
    ("b", building([8000, 9000], 2.0)),
    ("a", building([9000, 8000], 2.0)),
    ("heaped", building([8000, 9900], 2.0)),
    ("glimpsed", building([0, missing], 2.0)),
  ]

  expect rank(town.map(each => each.1)).map(i => town[i].0)
    == ["glimpsed", "heaped", "b", "a", "buried"]
  expect rank([]).is_empty()
}
