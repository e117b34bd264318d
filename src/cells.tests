import random

fn classes_of(before: [Height], after: [Height], calibration: Calibration) -> List<Class> {
  var classes = List.filled(before.size, Class.unknown)
  classify(before, after, calibration, edit classes)
  classes
}

test combined_error {
  300, 400               => 500
  300, 100               => 316
  0, 0                   => 0
  max_height, max_height => 12_727_922
}

test "a change counts only once it's past the tolerance, and then in full" {
  calibration = Calibration { offset: 1000, tolerance: 500 }
  before: List<Height> = [0, 0, 0, 0, 0, missing, 0, missing]
  after: List<Height> = [1000, 500, 1500, 499, 1502, 0, missing, missing]
  expect classes_of(before, after, calibration)
    == [:unchanged, :unchanged, :unchanged, :fallen, :buried, :unknown, :unknown, :unknown]
  expect tally(before, after, calibration) == Tally { seen: 5, lost: 501, gained: 502 }
}

test "the largest changes don't overflow a block" {
  high = List.filled(1000, Height(max_height))
  low = List.filled(1000, Height(-max_height))
  expect tally(high, low, Calibration { offset: 2 * max_height, tolerance: 0 })
    == Tally { seen: 1000, lost: 36_000_000_000 }
  expect tally(low, high, Calibration { offset: -2 * max_height, tolerance: 0 })
    == Tally { seen: 1000, gained: 36_000_000_000 }
}

// Most are close together, so that many changes are exactly at the tolerance.
fn any_height(edit rng: random.Rng) -> Height {
  match rng.below(10) {
    0 => missing
    1 => Height(rng.between(-max_height, max_height))
    else => Height(rng.between(-5, 5))
  }
}

test "rows of any length match the plain version" (seed: u64) {
  var rng = random.new(seed)
  size = rng.below(400)
  before = List.filled_by(size, _ => any_height(edit rng))
  after = List.filled_by(size, _ => any_height(edit rng))
  calibration = Calibration {
    offset: Offset(rng.between(-3, 3)),
    tolerance: Tolerance(rng.below(5)),
  }

  expect classes_of(before, after, calibration)
    == List.filled_by(size, i => plain.class_of(before[i], after[i], calibration))
  expect tally(before, after, calibration) == plain.tally(before, after, calibration)
}
