import random

const frame = Frame { columns: 0, rows: 0, west: 0.0, north: 0.0, cell_size: 0.25 }

// The plain version measures between the nearest corners of every two cells.
fn is_near(a: Span, b: Span, width: Int) -> Bool {
  down = 250 * max((a.row - b.row).abs() - 1, 0)
  for own in a.from..a.to {
    for other in b.from..b.to {
      across = 250 * max((own - other).abs() - 1, 0)
      if across * across + down * down < width * width { return true }
    }
  }

  false
}

fn any_span(edit rng: random.Rng) -> Span {
  from = rng.between(-40, 40)
  Span { row: rng.between(-40, 40), from, to: from + rng.between(1, 6) }
}

test "a thicket gives each span that's near, and none twice" (seed: u64) {
  var rng = random.new(seed)
  spans = List.filled_by(rng.below(300), _ => any_span(edit rng))
  var thicket = Thicket(spans, frame), left = List.filled_by(spans.size, number => number)
  for _ in 0..20 {
    if not spans.is_empty() {
      number = rng.below(spans.size)
      expect thicket.take_one(number) == left.has(number)
      left.retain(other => other != number)
    }

    (span, width) = (any_span(edit rng), 250 * rng.below(20) + rng.below(2))
    var taken = List<Int>()
    thicket.take_near(span, width, edit taken)
    expect taken.sorted() == left.filter(number => is_near(span, spans[number], width))
    left.retain(number => not taken.has(number))
  }
}
