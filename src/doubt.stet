// Finds the changes that may only be due to the maps being out of line.
import ./cells { Calibration, Class, Height, max_height, missing }

// Some whole rows of both surveys, from the row `top` on.
pub data Window { top: Size, before: List<List<Height>> = [], after: List<List<Height>> = [] }

// Each column's lowest and highest height in some rows, apart from those that are missing.
data Ranges { lowest: List<i32> = [], highest: List<i32> = [] }

// No height comes this far from zero, even with the offset and the tolerance added to it.
const beyond = 6 * max_height

simd fn Ranges.measure(edit self, rows: [List<Height>], columns: Size) {
  @lowest.clear()
  @lowest.grow_to(columns, beyond)
  @highest.clear()
  @highest.grow_to(columns, -beyond)
  for row in rows { widen(edit @lowest, edit @highest, row) }
}

inline fn widen(edit lowest: [i32], edit highest: [i32], row: [Height]) {
  require lowest.size == row.size, highest.size == row.size

  for i, height in row {
    lowest[i] = min(lowest[i], if height == missing { beyond } else { height })
    highest[i] = max(highest[i], if height == missing { -beyond } else { height })
  }
}

inline fn Ranges.has(self, height: i32, column: Size, calibration: Calibration) -> Bool {
  Calibration { tolerance, reach, .. } = calibration
  (from, to) = (max(column - reach, 0), min(column + reach + 1, @lowest.size))
  (low, high) = (height - tolerance, height + tolerance)
  @lowest[from..to].any(lowest => lowest <= high)
    and @highest[from..to].any(highest => highest >= low)
}

// The space that a core needs. `trusted` is the last row's new heights, but with the doubtful ones
// missing, so that they add up as unknown cells do.
pub type Doubts { before: Ranges, after: Ranges, pub readonly trusted: List<Height> }

pub fn Doubts.new() -> Doubts { Doubts { before: Ranges {}, after: Ranges {}, trusted: [] } }

// Corrects a row's classes. The window has just the rows that are within reach of it.
pub simd fn Doubts.mark(
  edit self,
  before: [Height],
  after: [Height],
  window: Window,
  calibration: Calibration,
  edit classes: [Class],
) {
  @before.measure(window.before, before.size)
  @after.measure(window.after, before.size)
  @trusted.clear()
  @trusted.extend(after)
  for i in 0..classes.size {
    if classes[i] is :fallen | :buried
        and @before.has(after[i] - calibration.offset, i, calibration)
        and @after.has(before[i] + calibration.offset, i, calibration) {
      classes[i] = :doubtful
      @trusted[i] = missing
    }
  }
}
