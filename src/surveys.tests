import ./sketch { box }

fn offset_of(offsets: [Offset?]) -> Offset {
  common_offset(offsets.map(offset => Patch { name: "a", offset }), 100)
}

test "a patch's offset ignores a parked truck, and cells that are missing or off the map" {
  surveys = Surveys {
    frame: Frame { columns: 5, rows: 1, west: 0.0, north: 1.0, cell_size: 1.0 },
    before: [0, 100, 200, missing, 0],
    after: [700, 810, 4000, 0, missing],
  }

  expect surveys.measure_patch(box("a", -2.0, -2.0, 9.0, 9.0)).offset == 710
  expect surveys.measure_patch(box("a", 3.0, 0.0, 9.0, 1.0)).offset is none
}

test "most of the patches that were seen have to agree" {
  expect offset_of([500, none, 520, -3000]) == 500
  expect offset_of([500, 520]) == 510
  expect offset_of([none, none, 7]) == 7
  expect offset_of([500, 900]) fails NoOffset.disputed
  expect offset_of([0, 500, 500, 1000]) fails NoOffset.disputed
  expect offset_of([none]) fails NoOffset.unseen
  expect offset_of([]) fails NoOffset.unseen
}

test "shifting the values shifts their median" (values: List<i16>, shift: i16) {
  expect median(values.map(value => Offset(Int(value) + shift)))
    == median(values.map(value => Offset(value))).map(middle => Offset(middle + shift))
}
