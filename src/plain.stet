// The plain version of the vector code in cells.stet, a cell at a time. The program never runs it.
import ./cells { Calibration, Class, Height, Offset, SurveyError, Tally, missing }

pub fn class_of(before: Height, after: Height, calibration: Calibration) -> Class {
  claim (result is :unknown) == (before == missing or after == missing)

  if before == missing or after == missing { return :unknown }
  corrected = Int(after) - calibration.offset
  if corrected < Int(before) - calibration.tolerance { return :fallen }
  if corrected > Int(before) + calibration.tolerance { return :buried }
  :unchanged
}

// A cell that both surveys saw is unchanged exactly when their errors can explain its change.
pub proof fn error_is_not_damage(
  before: Height,
  after: Height,
  offset: Offset,
  before_error: SurveyError,
  after_error: SurveyError,
) {
  require before != missing, after != missing

  spec change = Int(after) - offset - before
  spec tolerance = cells.combined_error(before_error, after_error)
  claim (class_of(before, after, Calibration { offset, tolerance }) is :unchanged)
    == (change * change <= before_error * before_error + after_error * after_error)

  compare_squares(change.abs(), tolerance)      // For a change that's within the tolerance.
  compare_squares(tolerance + 1, change.abs())  // For one that's beyond it.
}

proof fn compare_squares(a: Int, b: Int) {
  claim if 0 <= a <= b { a * a <= b * b }
}

// Says that a survey saw the same cells as another, and reads higher by `lift` in each.
pub spec fn is_raised(raised: [Height], heights: [Height], lift: Int) -> Bool {
  raised.size == heights.size and every i in 0..heights.size {
    if heights[i] == missing {
      raised[i] == missing
    } else {
      missing < raised[i] and raised[i] == heights[i] + lift
    }
  }
}

// Raising either survey changes no class and no volume, once the offset has followed it.
pub proof fn offset_is_removed(
  before: [Height],
  after: [Height],
  raised_before: [Height],
  raised_after: [Height],
  lifts: (Int, Int),
  first: Calibration,
  second: Calibration,
) {
  require after.size == before.size
  require is_raised(raised_before, before, lifts.0), is_raised(raised_after, after, lifts.1)
  require second.offset == first.offset + lifts.1 - lifts.0, second.tolerance == first.tolerance
  claim every i in 0..before.size {
    class_of(raised_before[i], raised_after[i], second) == class_of(before[i], after[i], first)
  }

  claim tally(raised_before, raised_after, second) == tally(before, after, first)
}

// One of the four numbers in a Tally.
pub type Measure = seen | lost | gained | gaps

pub spec fn Measure.of(self, found: Tally) -> Int {
  match self {
    :seen => found.seen
    :lost => found.lost
    :gained => found.gained
    :gaps => found.gaps
  }
}

// What one cell's two heights add to a measure. `Reading.total` adds up the gaps.
pub spec fn amount(
  measure: Measure,
  before: Height,
  after: Height,
  calibration: Calibration,
) -> Int {
  (class, rise) = (class_of(before, after, calibration), Int(after) - calibration.offset - before)
  match measure {
    :seen => Int(class is not :unknown)
    :lost => if class is :fallen { -rise } else { 0 }
    :gained => if class is :buried { rise } else { 0 }
    :gaps => 0
  }
}

// Adds up a row's cells, from one column up to another. Those that it doesn't have add nothing.
pub spec fn total(
  measure: Measure,
  before: [Height],
  after: [Height],
  calibration: Calibration,
  from: Int,
  to: Int,
) -> Int {
  decreases to - from
  claim if measure is :gaps { result == 0 }

  if to <= from { return 0 }
  earlier = total(measure, before, after, calibration, from, to - 1)
  if not (0 < to <= min(before.size, after.size)) { return earlier }
  earlier + amount(measure, before[to - 1], after[to - 1], calibration)
}

pub spec fn is_classified(
  classes: [Class],
  before: [Height],
  after: [Height],
  calibration: Calibration,
) -> Bool {
  classes.size == before.size
    and after.size == before.size
    and every i in 0..classes.size { classes[i] == class_of(before[i], after[i], calibration) }
}

pub fn classify(
  before: [Height],
  after: [Height],
  calibration: Calibration,
  edit classes: [Class],
) {
  require after.size == before.size, classes.size == before.size

  for i in 0..before.size { classes[i] = class_of(before[i], after[i], calibration) }
}

pub fn tally(before: [Height], after: [Height], calibration: Calibration) -> Tally {
  require after.size == before.size
  claim result.seen <= before.size
  claim every measure: Measure {
    measure.of(result) == total(measure, before, after, calibration, 0, before.size)
  }

  // However many small changes there are, they never add up to damage.
  claim if every i in 0..before.size {
    class_of(before[i], after[i], calibration) is :unchanged | :unknown
  } {
    result == Tally { seen: result.seen }
  }

  var seen = 0, lost = 0, gained = 0
  for i in 0..before.size {
    invariant seen == total(:seen, before, after, calibration, 0, i)
    invariant lost == total(:lost, before, after, calibration, 0, i)
    invariant gained == total(:gained, before, after, calibration, 0, i)

    class = class_of(before[i], after[i], calibration)
    corrected = Int(after[i]) - calibration.offset
    if class is not :unknown { seen += 1 }
    if class is :fallen { lost += before[i] - corrected }
    if class is :buried { gained += corrected - before[i] }
  }

  Tally { seen, lost, gained }
}
