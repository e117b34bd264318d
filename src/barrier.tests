import random

// The street runs north to south, and is 60 cells or 6 m wide.
const frame = Frame { columns: 60, rows: 200, west: 0.0, north: 0.0, cell_size: 0.1 }

fn heap(row: Int, from: Int, to: Int) -> Obstacle {
  Obstacle { span: Span { row, from, to }, to_left: from * 100, to_right: (60 - to) * 100 }
}

// The pinch is one of the obstacles where the street is narrowest, if any narrows it.
data Clearance { width: Int, pinch: Span? }

fn clearance(obstacles: [Obstacle], street_width: Width, own_frame: Frame) -> Clearance {
  width = width_left(obstacles, street_width, own_frame)
  if width == street_width { return Clearance { width, pinch: none } }
  Clearance { width, pinch: pinch_of(obstacles, width, own_frame) }
}

fn width_past(obstacles: [Obstacle]) -> Int { clearance(obstacles, 6000, frame).width }

test "a vehicle takes the widest way round" {
  expect clearance([], 6000, frame) == Clearance { width: 6000, pinch: none }
  expect width_past([heap(0, 20, 25)]) == 3500
  expect width_past([heap(0, 0, 10), heap(0, 39, 60)]) == 2900
  expect clearance([heap(0, 0, 30), heap(99, 0, 60)], 6000, frame).pinch
    == Span { row: 99, from: 0, to: 60 }
}

test "the pinch is at the gap that a vehicle squeezes through, and not where the chain ends" {
  middle = List.filled_by(99, row => heap(row, 30, 31))
  expect clearance([heap(0, 0, 10)] + middle + [heap(99, 30, 60)], 6000, frame)
    == Clearance { width: 2000, pinch: Span { row: 0, from: 0, to: 10 } }
}

test "heaps on opposite sides narrow the street, though they aren't level with each other" {
  expect width_past([heap(0, 0, 30), heap(1, 30, 60)]) == 0
  expect width_past([heap(0, 0, 30), heap(5, 33, 60)]) == 500
}

fn gap(a: Span, b: Span) -> Int {
  across = F64(max(max(a.from - b.to, b.from - a.to), 0))
  frame.millimetres(across.hypot(F64(max((a.row - b.row).abs() - 1, 0))))
}

test "the search agrees with trying every pair of obstacles" (seed: u64) {
  var rng = random.new(seed), obstacles = List<Obstacle>()
  for _ in 0..rng.below(30) {
    from = rng.below(60)
    obstacles.push(heap(rng.between(-50, 50), from, min(from + rng.between(1, 20), 60)))
  }

  // For each obstacle, this becomes the widest gap in the tightest chain from the left kerb.
  var widest: List<Int> = obstacles.map(obstacle => Int(obstacle.to_left)), expected = 6000
  for _ in obstacles {
    for i, a in obstacles {
      for j, b in obstacles {
        widest[i] = min(widest[i], max(widest[j], gap(a.span, b.span)))
      }

      expected = min(expected, max(widest[i], a.to_right))
    }
  }

  expect width_past(obstacles) == expected
}

test "the vector search finds the same width as trying widths does" (seed: u64) {
  var rng = random.new(seed), obstacles = List<Obstacle>()
  cell_size = [0.001, 0.0333, 0.25, 7.0][rng.below(4)]
  scaled = Frame { ..frame, cell_size }
  length = [10, 100, 1000, 40_000][rng.below(4)]
  for _ in 0..rng.below(120) {
    from = rng.between(-30, 29)
    span = Span { row: rng.between(-length, length), from, to: min(from + rng.between(1, 9), 30) }
    obstacles.push(Obstacle {
      span,
      to_left: scaled.millimetres(F64(span.from + 30)),
      to_right: scaled.millimetres(F64(30 - span.to)),
    })
  }

  width = scaled.millimetres(60.0)
  expect clearance(obstacles, width, scaled).width == widest_by_trial(obstacles, width, scaled)
}
