// The plain version of the vector code in cells.stet, a cell at a time. The program never runs it.
import ./cells { Calibration, Class, Height, Offset, SurveyError, Tally, missing }

pub fn class_of(before: Height, after: Height, calibration: Calibration) -> Class {
  claim (result is :unknown) == (before == missing or after == missing)

  if before == missing or after == missing { return :unknown }
  corrected = Int(after) - calibration.offset
  if corrected < Int(before) - calibration.tolerance { return :fallen }
  if corrected > Int(before) + calibration.tolerance { return :buried }
  :unchanged
}

// A cell that both surveys saw is unchanged exactly when their errors can explain its change.
pub proof fn error_is_not_damage(
  before: Height,
  after: Height,
  offset: Offset,
  before_error: SurveyError,
  after_error: SurveyError,
) {
  require before != missing, after != missing

  spec change = Int(after) - offset - before
  spec tolerance = cells.combined_error(before_error, after_error)
  claim (class_of(before, after, Calibration { offset, tolerance }) is :unchanged)
    == (change * change <= before_error * before_error + after_error * after_error)

  compare_squares(change.abs(), tolerance)      // For a change that's within the tolerance.
  compare_squares(tolerance + 1, change.abs())  // For one that's beyond it.
}

proof fn compare_squares(a: Int, b: Int) {
  claim if 0 <= a <= b { a * a <= b * b }
}

pub fn classify(
  before: [Height],
  after: [Height],
  calibration: Calibration,
  edit classes: [Class],
) {
  require after.size == before.size, classes.size == before.size

  for i in 0..before.size { classes[i] = class_of(before[i], after[i], calibration) }
}

pub fn tally(before: [Height], after: [Height], calibration: Calibration) -> Tally {
  require after.size == before.size
  claim result.seen <= before.size

  // However many small changes there are, they never add up to damage.
  claim if every i in 0..before.size {
    class_of(before[i], after[i], calibration) is :unchanged | :unknown
  } {
    result == Tally { seen: result.seen }
  }

  var seen = 0, fallen = 0, buried = 0, lost = 0, gained = 0
  for i in 0..before.size {
    class = class_of(before[i], after[i], calibration)
    corrected = Int(after[i]) - calibration.offset
    if class is not :unknown { seen += 1 }
    if class is :fallen {
      fallen += 1
      lost += before[i] - corrected
    }

    if class is :buried {
      buried += 1
      gained += corrected - before[i]
    }
  }

  Tally { seen, fallen, buried, lost, gained }
}
