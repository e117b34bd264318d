import random
import ./sketch

test "every cell's class reads back, from any span" (seed: u64) {
  var rng = random.new(seed), classes = List<Class>()
  frame = sketch.frame_of([1, 63, 64, 512, 700, 1100, 4096, 4200][rng.below(8)], rng.between(1, 3))
  longest = [1, 10, 900][rng.below(3)]
  while classes.size < frame.columns * frame.rows {
    classes.grow_by(rng.between(1, longest), Class.all[rng.below(6)])
  }

  from = rng.between(-3, frame.columns + 2)
  span = Span {
    row: rng.between(-1, frame.rows),
    from,
    to: rng.between(from + 1, frame.columns + 3),
  }

  var found = List.filled(span.size(), Class.unchanged)
  sketch.map_of(frame, classes)
    .each_run(span, (start, end, class) => { found[start - from..end - from].fill(class) })

  expect found
    == List.filled_by(span.size(), i => sketch.class_at(frame, classes, span.row, from + i))
}

test "a run goes on across strips, but not across rows or bands" {
  frame = sketch.frame_of(1 << 18, 3)
  map = sketch.map_of(frame, List.filled(3 << 18, Class.buried))
  expect map.bands.size == 2
  expect map.runs(:buried) == List.filled_by(3, row => Span { row, from: 0, to: 1 << 18 })
}

test "the runs of a class are its cells, in the longest spans possible" (seed: u64) {
  var rng = random.new(seed), classes = List<Class>(), expected = List<Span>()
  frame = sketch.frame_of([1, 3, 64, 512, 1100][rng.below(5)], rng.between(1, 4))
  (longest, wanted) = ([1, 10, 900][rng.below(3)], Class.all[rng.below(6)])
  while classes.size < frame.columns * frame.rows {
    classes.grow_by(rng.between(1, longest), Class.all[rng.below(6)])
  }

  for row in 0..frame.rows {
    var from = 0
    for run in classes.chunk(row, frame.columns).chunks_by(class => class) {
      if run[0] == wanted { expected.push(Span { row, from, to: from + run.size }) }
      from += run.size
    }
  }

  expect sketch.map_of(frame, classes).runs(wanted) == expected
}
