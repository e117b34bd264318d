import random
import ./cells { Class }
import ./sketch { drawn }

test "cells are joined by their sides and not by their corners" {
  expect find(drawn(["...?", "?.?.", "???#"])) == [
    BlindSpot { cell_count: 5, left: 0, top: 1, right: 3, bottom: 3 },
    BlindSpot { cell_count: 1, left: 3, top: 0, right: 4, bottom: 1 },
  ]
  expect find(drawn([".v#"])).is_empty()
}

// Clears the area that has this cell, and returns its size.
fn flood(edit unknown: Set<(Int, Int)>, x: Int, y: Int) -> Int {
  if not unknown.has((x, y)) { return 0 }
  _ = unknown.swap_remove((x, y))
  var size = 1
  for (dx, dy) in [(1, 0), (-1, 0), (0, 1), (0, -1)] { size += flood(edit unknown, x + dx, y + dy) }
  size
}

test "the areas are those of a flood fill" (seed: u64) {
  var rng = random.new(seed)
  var classes = List.filled(64, Class.unchanged)
  var unknown = Set<(Int, Int)>()
  for _ in 0..rng.below(80) {
    i = rng.below(64)
    classes[i] = :unknown
    unknown.add((i % 8, i / 8))
  }

  sizes = List.filled_by(64, i => flood(edit unknown, i % 8, i / 8)).filter(size => size > 0)
  expect find(sketch.map_of(sketch.frame_of(8, 8), classes)).map(spot => spot.cell_count)
    == sizes.sorted().reversed()
}
