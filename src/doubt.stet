// Finds the changes that may only be due to the maps being out of line.
//
// The loops here are vector code. plain_doubt.stet says what they have to compute.
import masks
import ./cells { Calibration, Class, Height, Tolerance, max_height, missing }
import ./gaps { Gap }
import ./plain
import ./plain_doubt { Reading, dips_to, rises_to }

// Some whole rows of both surveys, and the new one's gaps, from the row `top` on.
pub data Window {
  top: Size,
  before: List<List<Height>> = [],
  after: List<List<Height>> = [],
  gaps: List<List<Gap>> = [],
}

pub spec fn Window.has_width(self, columns: Int) -> Bool {
  @after.size == @before.size
    and (every row in @before { row.size == columns })
    and every row in @after { row.size == columns }
}

// It leaves out the gaps, which have no part in a doubt.
pub spec fn Window.reading(
  self,
  before: [Height],
  after: [Height],
  calibration: Calibration,
) -> Reading {
  Reading { before, after, gaps: [], old_rows: @before, new_rows: @after, calibration }
}

// A neighbourhood's columns fit in this many lanes.
const lanes = 64

// Each column's lowest and highest height in some rows. There's a block of padding after them.
data Ranges { lowest: List<Height> = [], highest: List<Height> = [] }

// Says that these are a column's lowest and highest heights, or else as far the other way as can
// be.
spec fn are_limits(lowest: Height, highest: Height, rows: [List<Height>], column: Int) -> Bool {
  (every row in rows {
    row.get(column) is some(height) and (height == missing or lowest <= height <= highest)
  })
    and lowest != missing
    and (lowest == max_height or any row in rows { row.get(column) == lowest })
    and (highest == missing or any row in rows { row.get(column) == highest })
}

spec fn Ranges.are_of(self, rows: [List<Height>], columns: Int) -> Bool {
  columns <= min(@lowest.size, @highest.size)
    and every column in 0..columns { are_limits(@lowest[column], @highest[column], rows, column) }
}

// A missing height is below all others, so it only has to be kept out of the lowest.
inline fn lower(lowest: Height, height: Height) -> Height {
  min(lowest, if height == missing { max_height } else { height })
}

inline fn Ranges.measure_block<n>(edit self, rows: [List<Height>], at: Size) {
  proved require @are_of(rows, at)
  claim @are_of(rows, at + n)

  var lowest = [Height(max_height); n], highest = [Height(missing); n]
  for done, row in rows {
    invariant every k in 0..n { are_limits(lowest[k], highest[k], rows[..done], at + k) }

    block = row[at..at + n]
    for k in 0..n { lowest[k] = lower(lowest[k], block[k]) }
    for k in 0..n { highest[k] = max(highest[k], block[k]) }
  }

  @lowest[at..at + n].copy_from(lowest)
  @highest[at..at + n].copy_from(highest)
}

simd fn Ranges.measure(edit self, rows: [List<Height>], columns: Size) {
  claim @are_of(rows, columns)

  @lowest.grow_to(columns + lanes, 0)
  @highest.grow_to(columns + lanes, 0)
  var at: Size = 0
  while at + lanes <= columns {
    @measure_block<lanes>(rows, at)
    at += lanes
  }

  for last in at..columns { @measure_block<1>(rows, last) }
}

inline fn Ranges.has(
  self,
  height: i32,
  from: Size,
  to: Size,
  tolerance: Tolerance,
  rows: ProofOnly<List<List<Height>>>,
) -> Bool {
  proved require @are_of(rows, to), to - from <= lanes, rises_to(-max_height, rows, from, to)
  claim result
    == (dips_to(height + tolerance, rows, from, to)
      and rises_to(height - tolerance, rows, from, to))

  (lowest, highest) = (@lowest[from..from + lanes], @highest[from..from + lanes])
  (low, high) = (height - tolerance, height + tolerance)
  masks.bitmask_x64(k => lowest[k] <= high).trailing_zeros() < to - from
    and masks.bitmask_x64(k => highest[k] >= low).trailing_zeros() < to - from
}

// The space that a core needs. `trusted` is the last row's new heights, but with the doubtful ones
// missing, so that they add up as unknown cells do.
pub type Doubts { before: Ranges, after: Ranges, pub readonly trusted: List<Height> }

pub fn Doubts.new() -> Doubts { Doubts { before: Ranges {}, after: Ranges {}, trusted: [] } }

// Corrects a row's classes. The window has just the rows that are within reach of it.
pub simd fn Doubts.mark(
  edit self,
  before: [Height],
  after: [Height],
  window: Window,
  calibration: Calibration,
  edit classes: [Class],
) {
  proved require plain.is_classified(classes, before, after, calibration), calibration.reach > 0
  proved require window.before.has(before), window.after.has(after)
  spec reading = window.reading(before, after, calibration)
  claim reading.has_classes(classes) and @trusted == reading.trusted()

  // It never clears a cell, or takes one for seen that wasn't.
  claim every i, was in old classes {
    classes[i] == was or (was is :fallen | :buried and classes[i] is :doubtful)
  }

  @before.measure(window.before, before.size)
  @after.measure(window.after, before.size)
  @trusted.clear()
  @trusted.extend(after)
  Calibration { offset, tolerance, reach } = calibration
  for i in 0..classes.size {
    invariant @trusted.size == after.size and every k in 0..classes.size {
      if k < i and reading.is_doubtful(k) {
        classes[k] is :doubtful and @trusted[k] == missing
      } else {
        classes[k] == (old classes)[k] and @trusted[k] == after[k]
      }
    }

    if classes[i] is not :fallen | :buried { continue }
    (from, to) = (max(i - reach, 0), min(i + reach + 1, classes.size))
    if @before.has(after[i] - offset, from, to, tolerance, proof_only(window.before))
        and @after.has(before[i] + offset, from, to, tolerance, proof_only(window.after)) {
      classes[i] = :doubtful
      @trusted[i] = missing
    }
  }
}
