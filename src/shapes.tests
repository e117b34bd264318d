import ./sketch

fn shape_of(corners: [(F64, F64)], turn: F64 = 0.0) -> Shape {
  Shape(corners.map(((x, y)) => Point { x, y }.rotate(Point { x: turn.cos(), y: turn.sin() })))
}

fn box(west: F64, south: F64, east: F64, north: F64, turn: F64 = 0.0) -> Shape {
  shape_of([(west, south), (east, south), (east, north), (west, north)], turn)
}

fn legs_of(line: [(F64, F64)]) -> List<Segment> { copy shape_of(line).sides[..line.size - 1] }

test "an edge leaves out the sides that are shared or covered, at any angle" (degrees: u16) {
  turn = F64(degrees).to_radians()
  for (west, south, length) in [(4.0, 0.0, 20.0), (3.0, 0.5, 20.0), (3.0, 0.0, 21.0)] {
    edge = edge_of([box(0.0, 0.0, 4.0, 4.0, turn), box(west, south, 6.0, 1.0, turn)])
    expect (edge.sum(side => side.length) - length).abs() < 1e-5
  }
}

test "a shape's cells are those that it covers any of, and not those that it only touches" {
  frame = sketch.frame_of(4, 4)
  expect box(1.0, 1.0, 3.0, 2.0).spans(frame) == [Span { row: 2, from: 1, to: 3 }]
  expect shape_of([(-0.5, 0.0), (3.5, 0.0), (-0.5, 2.0)]).spans(frame).sorted_by(span => span.row)
    == [Span { row: 2, from: -1, to: 2 }, Span { row: 3, from: -1, to: 4 }]
}

test "a gap is measured between the nearest places" {
  cells = Shape.of_span(Span { row: 3, from: 0, to: 4 }, sketch.frame_of(4, 4))
  expect cells.gap_to(legs_of([(7.0, 9.0), (7.0, 5.0)]), 9.0) == 5.0
  expect cells.gap_to(legs_of([(7.0, 5.0), (2.0, 9.0), (2.0, 3.0)]), 9.0) == 2.0
  expect cells.gap_to(legs_of([(2.0, 9.0), (2.0, -9.0)]), 9.0) == 0.0
  expect cells.gap_to([], 9.0) == 9.0
}

test "a line crosses itself if it comes back to an earlier leg" {
  hook = [(0.0, 0.0), (4.0, 0.0), (4.0, 2.0)]
  expect not crosses_itself(legs_of(hook + [(2.0, 0.1)]))
  expect crosses_itself(legs_of(hook + [(2.0, each(0.0, -1.0))]))
}
