// The plain version of the vector code in doubt.stet and gaps.stet, a cell at a time. Only the
// proofs use it.
import ./cells { Calibration, Class, Height, missing }
import ./gaps { Gap }
import ./plain

// One row of both surveys, each survey's rows that are within reach of it, and how they're
// compared.
pub spec data Reading {
  before: List<Height>,
  after: List<Height>,
  gaps: List<Gap>,
  old_rows: List<List<Height>>,
  new_rows: List<List<Height>>,
  calibration: Calibration,
}

// Says that some height that was seen, from one column up to another, is no higher than a limit.
pub spec fn dips_to(limit: Int, rows: [List<Height>], from: Int, to: Int) -> Bool {
  any column in from..to {
    any row in rows {
      row.get(column) is some(height) and height != missing and height <= limit
    }
  }
}

pub spec fn rises_to(limit: Int, rows: [List<Height>], from: Int, to: Int) -> Bool {
  any column in from..to {
    any row in rows {
      row.get(column) is some(height) and height != missing and height >= limit
    }
  }
}

// Says that a height is within the tolerance of the range of a column's neighbourhood.
pub spec fn Reading.is_in_range(self, height: Int, rows: [List<Height>], column: Int) -> Bool {
  Calibration { tolerance, reach, .. } = @calibration
  (from, to) = (max(column - reach, 0), min(column + reach + 1, @before.size))
  dips_to(height + tolerance, rows, from, to) and rises_to(height - tolerance, rows, from, to)
}

pub spec fn Reading.is_doubtful(self, column: Int) -> Bool {
  @calibration.reach > 0
    and @before.get(column) is some(before)
    and @after.get(column) is some(after)
    and plain.class_of(before, after, @calibration) is :fallen | :buried
    and @is_in_range(after - @calibration.offset, @old_rows, column)
    and @is_in_range(before + @calibration.offset, @new_rows, column)
}

pub spec fn Reading.has_classes(self, classes: [Class]) -> Bool {
  classes.size == @before.size and @after.size == @before.size and every i in 0..classes.size {
    class = plain.class_of(@before[i], @after[i], @calibration)
    classes[i]
      == if @is_doubtful(i) {
        Class.doubtful
      } else if class is :unchanged and (@gaps.get(i) else 0) > 0 {
        Class.patchy
      } else {
        class
      }
  }
}

// The new heights that count toward a building. A doubtful cell has none, like an unknown one.
pub spec fn Reading.trusted(self) -> [Height] {
  range_list(0, @after.size).map(i => if @is_doubtful(i) { Height(missing) } else { @after[i] })
}

// Adds up the gaps of the cells that have both heights, from one column up to another.
pub spec fn total_gap(
  before: [Height],
  after: [Height],
  row_gaps: [Gap],
  from: Int,
  to: Int,
) -> Int {
  decreases to - from
  claim if row_gaps.is_empty() { result == 0 }

  if to <= from { return 0 }
  is_seen =
    (before.get(to - 1) else missing) != missing and (after.get(to - 1) else missing) != missing
  total_gap(before, after, row_gaps, from, to - 1)
    + if is_seen { row_gaps.get(to - 1) else 0 } else { 0 }
}

pub spec fn Reading.total(self, measure: plain.Measure, from: Int, to: Int) -> Int {
  if measure is :gaps { return total_gap(@before, @trusted(), @gaps, from, to) }
  plain.total(measure, @before, @trusted(), @calibration, from, to)
}

spec fn are_raised(raised: [List<Height>], rows: [List<Height>], lift: Int) -> Bool {
  raised.size == rows.size and every k in 0..rows.size { plain.is_raised(raised[k], rows[k], lift) }
}

// Raising either survey leaves the same cells in doubt, once the offset has followed it. The
// heights that are trusted are just raised too, so `plain.offset_is_removed` goes on from there.
pub proof fn doubts_stay(first: Reading, second: Reading, lifts: (Int, Int)) {
  require plain.is_raised(second.before, first.before, lifts.0)
  require plain.is_raised(second.after, first.after, lifts.1)
  require are_raised(second.old_rows, first.old_rows, lifts.0)
  require are_raised(second.new_rows, first.new_rows, lifts.1)
  require second.calibration.offset == first.calibration.offset + lifts.1 - lifts.0
  require second.calibration
    == Calibration { ..first.calibration, offset: second.calibration.offset }
  claim every column: Int { second.is_doubtful(column) == first.is_doubtful(column) }
  claim plain.is_raised(second.trusted(), first.trusted(), lifts.1)
}
