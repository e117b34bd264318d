import random
import ./grid { Point }
import ./outline { Polygon }
import ./plain
import ./sketch { box }

fn offset_of(offsets: [Offset?]) -> Offset {
  common_offset(offsets.map(offset => Patch { name: "a", offset }), 100)
}

test "a patch's offset ignores a parked truck, and cells that are missing or off the map" {
  surveys = Surveys {
    frame: Frame { columns: 5, rows: 1, west: 0.0, north: 1.0, cell_size: 1.0 },
    before: [0, 100, 200, missing, 0],
    after: [700, 810, 4000, 0, missing],
  }

  expect surveys.measure_patch(box("a", -2.0, -2.0, 9.0, 9.0)).offset == 710
  expect surveys.measure_patch(box("a", 3.0, 0.0, 9.0, 1.0)).offset is none
}

test "most of the patches that were seen have to agree" {
  expect offset_of([500, none, 520, -3000]) == 500
  expect offset_of([500, 520]) == 510
  expect offset_of([none, none, 7]) == 7
  expect offset_of([500, 900]) fails NoOffset.disputed
  expect offset_of([0, 500, 500, 1000]) fails NoOffset.disputed
  expect offset_of([none]) fails NoOffset.unseen
  expect offset_of([]) fails NoOffset.unseen
}

test "shifting the values shifts their median" (values: List<i16>, shift: i16) {
  expect median(values.map(value => Offset(Int(value) + shift)))
    == median(values.map(value => Offset(value))).map(middle => Offset(middle + shift))
}

test "an outline's cells add up as they do one at a time" (seed: u64) {
  var rng = random.new(seed)
  frame = sketch.frame_of(rng.between(1, 200), rng.between(1, 6))
  rarity = [2, 30, 500][rng.below(3)]
  before = List.filled(frame.columns * frame.rows, Height(0))
  after = before.map(_ => if rng.below(rarity) > 0 {
    Height(0)
  } else {
    [Height(missing), -9, 9][rng.below(3)]
  })

  corners = List.filled_by(rng.between(3, 6), _ => Point {
    x: rng.float() * 240.0 - 20.0,
    y: rng.float() * 12.0 - 3.0,
  })

  outline = Outline { name: "a", polygons: [Polygon { rings: [corners] }] }
  calibration = Calibration { offset: 1, tolerance: 2 }
  var expected = Footprint {}
  for span in outline.spans(frame) {
    (start, end) = frame.indexes(span)
    expected.tally.add(plain.tally(before[start..end], after[start..end], calibration))
    expected.cell_count += span.size()
  }

  expect Surveys { frame, before, after }.classify(calibration, [outline]).1 == [expected]
}
