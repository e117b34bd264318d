import random
import ./sketch { box, ring }

const frame = Frame { columns: 3, rows: 3, west: 0.0, north: 3.0, cell_size: 1.0 }

test "a courtyard isn't part of its building" {
  var outline = box("a", 0.0, 0.0, 3.0, 3.0)
  outline.add_ring(ring(1.0, 1.0, 2.0, 2.0), is_hole: true)
  expect outline.spans(frame) == [
    Span { row: 0, from: 0, to: 3 },
    Span { row: 1, from: 0, to: 1 },
    Span { row: 1, from: 2, to: 3 },
    Span { row: 2, from: 0, to: 3 },
  ]
}

test "an outline may be off the map, or miss every centre" {
  expect box("a", -2.0, 3.0, 1.0, 4.0).spans(frame) == [Span { row: -1, from: -2, to: 1 }]
  expect box("a", 0.6, 0.0, 1.4, 3.0).spans(frame).is_empty()
  expect box("a", 0.0, 0.0, 1.0, 4e6).spans(frame) fails TooLarge { name: "a" }
}

// Counts the edges above the point, where the code under test looks along rows.
fn is_inside(point: Point, corners: [Point]) -> Bool {
  var inside = false
  for i, a in corners {
    b = corners[(i + 1) % corners.size]
    if (a.x < point.x) == (b.x < point.x) { continue }
    if a.y + (b.y - a.y) * (point.x - a.x) / (b.x - a.x) > point.y { inside = not inside }
  }

  inside
}

test "the spans are the cells whose centres are in any of the polygons" (seed: u64) {
  var rng = random.new(seed), rings = List<List<Point>>()
  for _ in 0..rng.between(1, 3) {
    size = rng.between(3, 8)
    rings.push(List.filled_by(size, _ => Point {
      x: rng.float() * 12.0 - 4.0,
      y: rng.float() * 12.0 - 4.0,
    }))
  }

  var expected = List<(Int, Int)>()
  for row in -5..7 {
    for column in -4..8 {
      centre = Point { x: F64(column) + 0.5, y: 2.5 - F64(row) }
      if rings.any(corners => is_inside(centre, corners)) { expected.push((row, column)) }
    }
  }

  var outline = Outline("a", rings[0])
  for corners in rings[1..] { outline.add_ring(corners, is_hole: false) }
  spans = outline.spans(frame)
  expect spans.flat_map(span => List.filled_by(span.size(), i => (span.row, span.from + i)))
    == expected
}

test "tracing a ring a few rows at a time gives the same spans" (seed: u64) {
  var rng = random.new(seed), sides = Sides(), found = List<Span>()
  corners = List.filled_by(rng.between(3, 6), _ => Point {
    x: F64(rng.between(-99, 99)) / 6.0,
    y: F64(rng.between(-600, 600)) / 6.0,
  })

  shape = Outline("a", corners)
  (top, bottom) = shape.rows(frame)
  step = rng.between(1, 150)
  for row in top..bottom by step {
    shape.each_span(frame, row, min(row + step, bottom), edit sides, span => {
      if span.size() > 0 { found.push(span) }
    })
  }

  expect found == shape.spans(frame)
}
