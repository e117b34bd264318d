import random
import ./grid { Point }
import ./plain
import ./sketch { box }

fn offset_of(offsets: [Offset?]) -> Offset {
  common_offset(offsets.map(offset => Patch { name: "a", offset }), 100)
}

test "a patch's offset ignores a parked truck, and cells that are missing or off the map" {
  frame = sketch.frame_of(5, 1)
  before = sketch.grid_text(frame, [0, 100, 200, missing, 0])
  after = sketch.grid_text(frame, [700, 810, 4000, 0, missing])
  outlines = [box("a", -2.0, -2.0, 9.0, 9.0), box("b", 3.0, 0.0, 9.0, 1.0)]
  expect Surveys(GridFile(before), GridFile(after)).measure_patches(outlines)
    == [Patch { name: "a", offset: 710 }, Patch { name: "b", offset: none }]
}

test "most of the patches that were seen have to agree" {
  expect offset_of([500, none, 520, -3000]) == 500
  expect offset_of([500, 520]) == 510
  expect offset_of([none, none, 7]) == 7
  expect offset_of([500, 900]) fails NoOffset.disputed
  expect offset_of([0, 500, 500, 1000]) fails NoOffset.disputed
  expect offset_of([none]) fails NoOffset.unseen
  expect offset_of([]) fails NoOffset.unseen
}

test "shifting the values shifts their median" (values: List<i16>, shift: i16) {
  expect median(values.map(value => Offset(Int(value) + shift)))
    == median(values.map(value => Offset(value))).map(middle => Offset(middle + shift))
}

test "an outline's cells add up as they do one at a time" (seed: u64) {
  var rng = random.new(seed)
  frame = sketch.frame_of(rng.between(1, 200), rng.between(1, 6))
  rarity = [2, 30, 500][rng.below(3)]
  before = List.filled(frame.columns * frame.rows, Height(0))
  after = before.map(_ => if rng.below(rarity) > 0 {
    Height(0)
  } else {
    [Height(missing), -9, 9][rng.below(3)]
  })

  corners = List.filled_by(rng.between(3, 6), _ => Point {
    x: rng.float() * 240.0 - 20.0,
    y: rng.float() * 12.0 - 3.0,
  })

  outline = Outline("a", corners)
  calibration = Calibration { offset: 1, tolerance: 2 }
  var expected = Footprint {}
  for span in outline.spans(frame) {
    expected.cell_count += span.size()
    Span { row, from, to } = frame.clip(span) else continue
    (start, end) = (row * frame.columns + from, row * frame.columns + to)
    expected.tally.add(plain.tally(before[start..end], after[start..end], calibration))
  }

  (old_map, new_map) = (sketch.grid_text(frame, before), sketch.grid_text(frame, after))
  expect Surveys(GridFile(old_map), GridFile(new_map)).classify(calibration, [outline]).footprints
    == [expected]
}

const town = Frame { columns: 2, rows: 2, west: 10.0, north: 20.0, cell_size: 0.5 }

fn in_town(frame: Frame) -> List<Height> {
  (before, after) = (sketch.grid_text(town, [0, 0, 0, 0]), sketch.grid_text(frame, [1, 2, 3, 4]))
  maps = Surveys(GridFile(before), GridFile(after))
  var reader = Reader {}
  var old_row = [Height(0); 2]
  var new_row = [Height(0); 2]
  var heights = List<Height>(), new_gaps = List<Gap>()
  for number in 0..2 {
    maps.read_row(number, 2, edit reader, edit old_row, edit new_row, edit new_gaps)
    heights.extend(new_row)
  }

  heights
}

test "a map that covers part of the town leaves the rest missing" {
  expect in_town(town) == [1, 2, 3, 4]
  expect in_town(Frame { ..town, west: 10.001 }) == [1, 2, 3, 4]
  expect in_town(Frame { ..town, west: 10.5 }) == [missing, 1, missing, 3]
  expect in_town(Frame { ..town, north: 19.5 }) == [missing, missing, 1, 2]
  expect in_town(Frame { ..town, west: 9.5, north: 20.5 }) == [4, missing, missing, missing]
  expect in_town(Frame { ..town, west: 10.5, columns: 1, rows: 4 }) == [missing, 1, missing, 2]
}
