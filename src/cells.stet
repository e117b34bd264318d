// What happened to each cell between the two surveys. All heights are in whole millimetres.
//
// The loops here are vector code. plain.stet says what they have to compute.
import ./plain

// No place on Earth is farther than this from sea level.
pub const max_height = 9_000_000

// The height of a cell that a survey didn't see.
pub const missing = -max_height - 1

pub type Height = i32 where missing <= it <= max_height

// How much higher the new survey reads than the old one, on ground that didn't move.
pub type Offset = i32 where -2 * max_height <= it <= 2 * max_height

// The most that one survey's heights may be wrong by.
pub type SurveyError = Int where 0 <= it <= max_height

// The largest change that the surveys' errors can explain.
pub type Tolerance = i32 where 0 <= it <= 2 * max_height

pub type Percent = Int where 1 <= it <= 100

pub const max_reach = 20

// How many rows and columns the maps may still be out of line by.
pub type Reach = Int where 0 <= it <= max_reach

pub data Calibration { offset: Offset, tolerance: Tolerance, reach: Reach = 0 }

// A doubtful cell's change may only be due to the maps being out of line. A patchy cell is
// unchanged too, but some of its new heights are missing. Only streets and joins tell those apart.
//
// Users rely on the digits, which `--classes` saves. class_map.stet stores a class's position in
// three bits, so there's room for eight. The tests pick classes by their positions too.
pub table Class | digit: u8 {
  unchanged     | '0'
  fallen        | '1'
  buried        | '2'
  unknown       | '3'
  doubtful      | '4'
  patchy        | '0'
}

// Such a cell may be in a vehicle's way, but isn't known to be.
pub inline fn Class.is_uncertain(self) -> Bool { self is :unknown | :doubtful | :patchy }

pub type Total = Int where it >= 0

// How many cells were seen, with the height that the fallen ones lost and the buried ones gained.
// Those two sums are volumes, in units of one cell's area by one millimetre. `gaps` adds up those
// of the cells that were seen.
pub data Tally { seen: Total = 0, lost: Total = 0, gained: Total = 0, gaps: Total = 0 }

pub fn Tally.add(edit self, other: Tally) {
  @seen += other.seen
  @lost += other.lost
  @gained += other.gained
  @gaps += other.gaps
}

// Independent errors combine as the root of the sum of their squares.
pub fn combined_error(before: SurveyError, after: SurveyError) -> Tolerance {
  claim Int(result) * result <= before * before + after * after
  claim (Int(result) + 1) * (result + 1) > before * before + after * after

  Tolerance((before * before + after * after).isqrt())
}

// A Class in a variable isn't vectorized, so the wide lanes work with its number.
inline fn class_number(before: Height, after: Height, calibration: Calibration) -> u8 {
  Calibration { offset, tolerance, .. } = calibration
  (low, high) = (offset - tolerance, offset + tolerance)
  rise: i32 = after - before
  is_unknown = min(before, after) == missing
  number: i32 = if is_unknown { 3 } else if rise < low { 1 } else if rise > high { 2 } else { 0 }
  u8(number)
}

inline fn class_with(number: u8) -> Class {
  if number == 3 {
    :unknown
  } else if number == 1 {
    :fallen
  } else if number == 2 {
    :buried
  } else {
    :unchanged
  }
}

pub simd fn classify(
  before: [Height],
  after: [Height],
  calibration: Calibration,
  edit classes: [Class],
) {
  require after.size == before.size, classes.size == before.size
  claim same as plain.classify
  claim plain.is_classified(classes, before, after, calibration)

  var at: Size = 0
  while at + 64 <= before.size {
    invariant every i in 0..at {
      classes[i] == plain.class_of(before[i], after[i], calibration)
    }

    var numbers = [u8(0); 64]
    for k in 0..64 {
      numbers[k] = class_number(before[at + k], after[at + k], calibration)
    }

    for k in 0..64 { classes[at + k] = class_with(numbers[k]) }

    at += 64
  }

  for last in at..before.size {
    classes[last] = class_with(class_number(before[last], after[last], calibration))
  }
}

// A block's sums fit in 32 bits, which puts twice as many in a vector as an Int would.
const block_size = 96

pub simd fn tally(before: [Height], after: [Height], calibration: Calibration) -> Tally {
  require after.size == before.size
  claim same as plain.tally
  claim every measure: plain.Measure {
    measure.of(result) == plain.total(measure, before, after, calibration, 0, before.size)
  }

  Calibration { offset, tolerance, .. } = calibration
  var total = Tally {}, at: Size = 0
  while at < before.size {
    end = min(at + block_size, before.size)
    var seen: u32 = 0, lost: u32 = 0, gained: u32 = 0
    for i in at..end {
      // A cell adds at most 1 to the count.
      invariant seen <= i - at

      // It changes by at most two heights and the offset, so a block's sums can't overflow.
      invariant max(lost, gained) <= 4 * max_height * (i - at)
      invariant total.seen + seen == plain.total(:seen, before, after, calibration, 0, i)
      invariant total.lost + lost == plain.total(:lost, before, after, calibration, 0, i)
      invariant total.gained + gained == plain.total(:gained, before, after, calibration, 0, i)

      // The volumes only overflow where the plain version's do.
      invariant total.lost + lost == plain.tally.after(i).lost
        and total.gained + gained == plain.tally.after(i).gained

      is_seen = min(before[i], after[i]) != missing
      difference: i32 = after[i] - before[i] - offset
      rise: i32 = if is_seen { difference } else { 0 }
      drop: i32 = -rise
      seen += if is_seen { 1 } else { 0 }
      lost += u32(if drop > tolerance { drop } else { 0 })
      gained += u32(if rise > tolerance { rise } else { 0 })
    }

    total.add(Tally { seen, lost, gained })
    at = end
  }

  total
}
