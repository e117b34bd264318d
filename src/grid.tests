const town = Frame { columns: 2, rows: 2, west: 10.0, north: 20.0, cell_size: 0.5 }

test "volumes are rounded to the nearest cubic metre" {
  expect town.cubic_metres(1999) == 0
  expect town.cubic_metres(2000) == 1
  expect Frame { ..town, cell_size: 0.1 }.cubic_metres(900_000_000_000_000_001) == 9_000_000_000_000
}

test "spans that overlap or touch are merged, but not across a gap or a row" {
  spans = [(1, 0, 2), (0, 6, 7), (0, 4, 5), (0, 1, 2), (0, 0, 4)]
  expect merged(spans.map(((row, from, to)) => Span { row, from, to }))
      .map(span => (span.row, span.from, span.to))
    == [(0, 0, 5), (0, 6, 7), (1, 0, 2)]
}
