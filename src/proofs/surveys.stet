// Raising either survey moves the offset that's found by just as much. There's a lemma for each
// step: the cells' rises, a patch's median, the patches' vote and their spread.
// `plain.offset_is_removed` goes on from there. The last lemma is about the map of classes instead.
part of surveys

spec fn rises_before(before: [Height], after: [Height], end: Int) -> [Offset] {
  require 0 <= end <= min(before.size, after.size)

  if end == 0 { return [] }
  earlier = rises_before(before, after, end - 1)
  if before[end - 1] == missing or after[end - 1] == missing { return earlier }
  earlier + [Offset(after[end - 1] - before[end - 1])]
}

spec fn is_shifted(shifted: [Offset], values: [Offset], shift: Int) -> Bool {
  shifted.size == values.size and every i in 0..values.size { shifted[i] == values[i] + shift }
}

pub proof fn rises_follow(
  before: [Height],
  after: [Height],
  raised_before: [Height],
  raised_after: [Height],
  lifts: (Int, Int),
) {
  require after.size == before.size
  require plain.is_raised(raised_before, before, lifts.0)
  require plain.is_raised(raised_after, after, lifts.1)
  claim is_shifted(rises(raised_before, raised_after), rises(before, after), lifts.1 - lifts.0)

  prove every end in 0..before.size + 1 {
    is_shifted(
      rises_before(raised_before, raised_after, end),
      rises_before(before, after, end),
      lifts.1 - lifts.0,
    )
  }
}

proof fn nth_follows(
  values: [Offset],
  shifted: [Offset],
  shift: Int,
  position: Int,
  a: Int,
  b: Int,
) {
  require is_shifted(shifted, values, shift)
  require is_nth(values, position, a), is_nth(shifted, position, b)
  claim b == a + shift

  if b < a + shift { fewer_below(values, shifted, shift, a, b) }

  // It can't be higher either, by the same argument the other way round.
  if b > a + shift { fewer_below(shifted, values, -shift, b, a) }
}

proof fn fewer_below(values: [Offset], shifted: [Offset], shift: Int, a: Int, b: Int) {
  require is_shifted(shifted, values, shift), b < a + shift
  claim shifted.count(other => other <= b) <= values.count(other => other < a)

  if values.size > 0 {
    fewer_below(values[..values.size - 1], shifted[..values.size - 1], shift, a, b)
  }
}

spec fn follows(shifted: Offset?, offset: Offset?, shift: Int) -> Bool {
  if offset is some(a) { shifted is some(b) and b == a + shift } else { shifted is none }
}

proof fn middles_follow(values: [Offset], shifted: [Offset], shift: Int) {
  require is_shifted(shifted, values, shift)
  claim every a: Offset, b: Offset {
    if is_median(values, a) and is_median(shifted, b) { b == a + shift }
  }

  (low, high) = ((values.size - 1) / 2, values.size / 2)
  prove every a: Offset, b: Offset {
    if is_nth(values, low, a) and is_nth(shifted, low, b) { b == a + shift }
  } by {
    nth_follows(values, shifted, shift, low, a, b)
  }

  prove every a: Offset, b: Offset {
    if is_nth(values, high, a) and is_nth(shifted, high, b) { b == a + shift }
  }
}

pub proof fn median_follows(values: [Offset], shifted: [Offset], shift: Int) {
  require is_shifted(shifted, values, shift)
  claim if median(values) returns a and median(shifted) returns b { follows(b, a, shift) }

  middles_follow(values, shifted, shift)
}

spec fn all_follow(shifted: [Patch], patches: [Patch], shift: Int) -> Bool {
  shifted.size == patches.size
    and every i in 0..patches.size { follows(shifted[i].offset, patches[i].offset, shift) }
}

proof fn offsets_follow(patches: [Patch], shifted: [Patch], shift: Int) {
  require all_follow(shifted, patches, shift)
  claim is_shifted(offsets_of(shifted), offsets_of(patches), shift)

  last = patches.size - 1
  if last >= 0 { offsets_follow(patches[..last], shifted[..last], shift) }
}

proof fn same_votes(
  patches: [Patch],
  shifted: [Patch],
  a: Offset,
  b: Offset,
  tolerance: Tolerance,
) {
  require all_follow(shifted, patches, b - a)
  claim shifted.count(patch => patch.agrees_with(b, tolerance))
    == patches.count(patch => patch.agrees_with(a, tolerance))

  last = patches.size - 1
  if last >= 0 {
    same_votes(patches[..last], shifted[..last], a, b, tolerance)
  }
}

// The shift may be negative, so neither town is refused unless both are.
pub proof fn vote_follows(patches: [Patch], shifted: [Patch], shift: Int, tolerance: Tolerance) {
  require all_follow(shifted, patches, shift)
  claim if common_offset(patches, tolerance) returns offset {
    if common_offset(shifted, tolerance) returns moved { moved == offset + shift }
  }

  claim not (common_offset(patches, tolerance) returns _
    and common_offset(shifted, tolerance) fails _)

  offsets_follow(patches, shifted, shift)
  middles_follow(offsets_of(patches), offsets_of(shifted), shift)
  prove every a: Offset, b: Offset {
    if b == a + shift {
      has_majority(shifted, b, tolerance) == has_majority(patches, a, tolerance)
    }
  } by {
    same_votes(patches, shifted, a, b, tolerance)
  }
}

proof fn votes_follow(
  patches: [Patch],
  shifted: [Patch],
  a: Offset,
  b: Offset,
  tolerance: Tolerance,
) {
  require all_follow(shifted, patches, b - a)
  claim is_shifted(votes_for(shifted, b, tolerance), votes_for(patches, a, tolerance), b - a)

  last = patches.size - 1
  if last >= 0 {
    votes_follow(patches[..last], shifted[..last], a, b, tolerance)
  }
}

// The warning stays the same, once the offset has moved with the patches.
pub proof fn spread_stays(
  patches: [Patch],
  shifted: [Patch],
  a: Offset,
  b: Offset,
  tolerance: Tolerance,
) {
  require all_follow(shifted, patches, b - a)
  claim excess_spread(shifted, b, tolerance) == excess_spread(patches, a, tolerance)

  votes_follow(patches, shifted, a, b, tolerance)
}

// Each row that `each_run` reads back has the plain classes of the heights that were read for it.
proof fn map_has_row(census: Census, rows: [(Int, Int)], calibration: Calibration, row: Int) {
  spec frame = census.map.frame

  require census.is_sound(rows, calibration), census.map.bands.size == class_map.band_count(frame)
  require 0 <= row < frame.rows

  claim census.has_row(row, calibration)
}
