// Returns the middle cell's class. The new survey reads 100 higher, and the tolerance is 5.
fn middle_class(before: [Height], after: [Height]) -> Class {
  calibration = Calibration { offset: 100, tolerance: 5, reach: 1 }
  var classes = List.filled(before.size, Class.unknown), doubts = Doubts()
  cells.classify(before, after, calibration, edit classes)
  window = Window { top: 0, before: [copy before], after: [copy after] }
  doubts.mark(before, after, window, calibration, edit classes)
  classes[classes.size / 2]
}

test "each height has to be within the tolerance of the other survey's range" {
  expect middle_class([5, 50, 50], [100, 100, 145]) == :doubtful
  expect middle_class([6, 50, 50], [100, 100, 145]) == :fallen
  expect middle_class([5, 50, 50], [100, 100, 144]) == :fallen
  expect middle_class([45, 0, 0], [150, 150, 105]) == :doubtful
  expect middle_class([44, 0, 0], [150, 150, 105]) == :buried
  expect middle_class([45, 0, 0], [150, 150, 106]) == :buried
}

test "a height that's missing or out of reach explains nothing" {
  expect middle_class([missing, 50, 50], [100, 100, 150]) == :fallen
  expect middle_class([50, 0, 0], [150, 150, missing]) == :buried
  expect middle_class([0, 50, 50, 50, 50], [100, 100, 100, 150, 150]) == :fallen
}

test "a height counts even if the other survey has none there" {
  expect middle_class([0, 50, missing], [missing, 100, 150]) == :doubtful
}
