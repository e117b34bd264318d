test "a gap is exact for up to ten new cells each way" {
  needed = each(1..=10) * each(1..=10)
  for count in 1..=needed {
    expect needed * gap_of(count, needed) == (needed - count) * whole_cell
  }
}

test "one height in the largest block leaves a gap, whether it's missing or the only one" {
  expect gap_of(999_999_999_999, 1_000_000_000_000) == 1
  expect gap_of(1, 1_000_000_000_000) == whole_cell
}

test "only an unchanged cell with a gap is patchy" {
  var classes: List<Class> = [:unchanged, :unchanged, :fallen, :buried, :unknown, :doubtful]
  mark([0, 1, 1, 1, 1, 1], edit classes)
  expect classes == [:unchanged, :patchy, :fallen, :buried, :unknown, :doubtful]
}
