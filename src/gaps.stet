// A cell may have a new height from just some of those that it needs. Nobody saw the rest of it.
import ./cells { Class, Height, Total, missing }
import ./plain_doubt

// A cell's area, in the units of a gap. The usual blocks of new cells divide it exactly.
pub const whole_cell = 25_200 * 25_200

// How much of a cell's area its new height doesn't come from. It's 0 if the cell has no new height.
// A row's gaps may be left out if they're all 0, so that whole rows cost nothing.
pub type Gap = i32 where 0 <= it <= whole_cell

// It's rounded up, so that no more counts as seen than was.
pub fn gap_of(count: Int, needed: Int) -> Gap {
  require 0 < count <= needed
  claim (result - 1) * needed < (needed - count) * whole_cell <= result * needed
  claim (result == 0) == (count == needed)

  Gap((i128(needed - count) * whole_cell + needed - 1) / needed)
}

pub simd fn mark(gaps: [Gap], edit classes: [Class]) {
  require gaps.size <= classes.size
  claim every i, was in old classes {
    classes[i] == if was is :unchanged and (gaps.get(i) else 0) > 0 { Class.patchy } else { was }
  }

  for i in 0..gaps.size {
    classes[i] = if classes[i] is :unchanged and gaps[i] > 0 { :patchy } else { classes[i] }
  }
}

// Adds up the gaps of a row's cells that have both heights, from one column up to another.
pub inline fn total(before: [Height], after: [Height], gaps: [Gap], from: Size, to: Size) -> Total {
  claim result == plain_doubt.total_gap(before, after, gaps, from, to)

  if gaps.is_empty() { return 0 }
  var sum = 0
  for i in from..to {
    sum += if min(before[i], after[i]) == missing { 0 } else { gaps[i] }
  }

  sum
}
