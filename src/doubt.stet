// Finds the changes that may only be due to the maps being out of line.
import masks
import ./cells { Calibration, Class, Height, Tolerance, max_height, missing }

// Some whole rows of both surveys, from the row `top` on.
pub data Window { top: Size, before: List<List<Height>> = [], after: List<List<Height>> = [] }

// A neighbourhood's columns fit in this many lanes.
const lanes = 64

// Each column's lowest and highest height in some rows. There's a block of padding after them.
data Ranges { lowest: List<Height> = [], highest: List<Height> = [] }

// A missing height is below all others, so it only has to be kept out of the lowest.
inline fn lower(lowest: Height, height: Height) -> Height {
  min(lowest, if height == missing { max_height } else { height })
}

inline fn Ranges.measure_block<n>(edit self, rows: [List<Height>], at: Size) {
  var lowest = [Height(max_height); n], highest = [Height(missing); n]
  for row in rows {
    block = row[at..at + n]
    for k in 0..n { lowest[k] = lower(lowest[k], block[k]) }
    for k in 0..n { highest[k] = max(highest[k], block[k]) }
  }

  @lowest[at..at + n].copy_from(lowest)
  @highest[at..at + n].copy_from(highest)
}

simd fn Ranges.measure(edit self, rows: [List<Height>], columns: Size) {
  @lowest.grow_to(columns + lanes, 0)
  @highest.grow_to(columns + lanes, 0)
  var at: Size = 0
  while at + lanes <= columns {
    @measure_block<lanes>(rows, at)
    at += lanes
  }

  for last in at..columns { @measure_block<1>(rows, last) }
}

inline fn Ranges.has(self, height: i32, from: Size, to: Size, tolerance: Tolerance) -> Bool {
  (lowest, highest) = (@lowest[from..from + lanes], @highest[from..from + lanes])
  (low, high) = (height - tolerance, height + tolerance)
  masks.bitmask_x64(k => lowest[k] <= high).trailing_zeros() < to - from
    and masks.bitmask_x64(k => highest[k] >= low).trailing_zeros() < to - from
}

// The space that a core needs. `trusted` is the last row's new heights, but with the doubtful ones
// missing, so that they add up as unknown cells do.
pub type Doubts { before: Ranges, after: Ranges, pub readonly trusted: List<Height> }

pub fn Doubts.new() -> Doubts { Doubts { before: Ranges {}, after: Ranges {}, trusted: [] } }

// Corrects a row's classes. The window has just the rows that are within reach of it.
pub simd fn Doubts.mark(
  edit self,
  before: [Height],
  after: [Height],
  window: Window,
  calibration: Calibration,
  edit classes: [Class],
) {
  @before.measure(window.before, before.size)
  @after.measure(window.after, before.size)
  @trusted.clear()
  @trusted.extend(after)
  Calibration { offset, tolerance, reach } = calibration
  for i in 0..classes.size {
    if classes[i] is not :fallen | :buried { continue }
    (from, to) = (max(i - reach, 0), min(i + reach + 1, classes.size))
    if @before.has(after[i] - offset, from, to, tolerance)
        and @after.has(before[i] + offset, from, to, tolerance) {
      classes[i] = :doubtful
      @trusted[i] = missing
    }
  }
}
