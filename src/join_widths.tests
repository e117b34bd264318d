import random
import ./roads { Road }
import ./sketch { drawn, map_with, points }
import ./streets { Street }

fn stretch(width: Width, line: [(F64, F64)]) -> Stretch { Stretch { width, line: points(line) } }

fn widths_left(stretches: [Stretch], map: ClassMap) -> WidthLeft {
  Way.of(stretches).width_left(map)
}

fn stretches_of(road: Road) -> List<Stretch> {
  List.filled_by(road.widths.size, i => Stretch {
    width: road.widths[i],
    line: road.line[i..i + 2],
  })
}

// An avenue of 8 m runs east to 16,6, where a lane of 4 m leaves it. Each block of rubble is given
// by its west, south, east and north sides.
fn avenue_to(lane: [(F64, F64)], blocks: [(Int, Int, Int, Int)]) -> WidthLeft {
  var heaps = List<Point>()
  for (west, south, east, north) in blocks {
    for x in west..east {
      for y in south..north { heaps.push(Point { x: F64(x) + 0.5, y: F64(y) + 0.5 }) }
    }
  }

  stretches = [stretch(8000, [(0.0, 6.0), (16.0, 6.0)]), stretch(4000, [(16.0, 6.0)] + lane)]
  widths_left(stretches, map_with(heaps))
}

test "a vehicle can use all of a wide street's width" {
  expect avenue_to([(24.0, 6.0)], []) == WidthLeft(4000, 4000)
  expect avenue_to([(24.0, 6.0)], [(4, 5, 5, 10)]) == WidthLeft(3000, 3000)
}

test "a vehicle can't use the ground beside a narrow street that leaves a wide one" {
  expect avenue_to([(24.0, 6.0)], [(16, 4, 17, 7)]) == WidthLeft(1000, 1000)
}

test "rubble in a wide street can close the mouth of a narrow one" {
  expect avenue_to([(24.0, 6.0)], [(15, 4, 16, 8)]) == WidthLeft(0, 0)
  expect avenue_to([(24.0, 6.0)], [(14, 4, 15, 8)]) == WidthLeft(1000, 1000)
  expect avenue_to([(24.0, 6.0)], [(14, 5, 15, 7)]) == WidthLeft(1414, 1414)
}

test "a vehicle can turn straight into a lane from the near side of an avenue" {
  expect avenue_to([(16.0, 20.0)], [(12, 2, 13, 7)]) == WidthLeft(3000, 3000)
}

test "a way that crosses itself is only known to be open within its narrowest width" {
  loop_road = [(24.0, 6.0), (24.0, 16.0), (11.0, 16.0), (11.0, 0.0)]
  expect avenue_to(loop_road, [(2, 5, 3, 10)]) == WidthLeft(1000, 3000)
}

test "unknown cells may be in the way, and a way that leaves the map is never open" {
  map = drawn(["......", "......", ".?....", ".?....", ".#....", ".#...."])
  avenue = stretch(6000, [(0.0, 3.0), (5.0, 3.0)])
  expect widths_left([avenue, stretch(4000, [(5.0, 3.0), (6.0, 3.0)])], map)
    == WidthLeft(2000, 4000)
  expect widths_left([avenue, stretch(4000, [(5.0, 3.0), (9.0, 3.0)])], map) == WidthLeft(0, 4000)
}

test "a gap between two streets is part of the way, and is as wide as the narrower" {
  stretches = [stretch(4000, [(0.0, 2.0), (2.0, 2.0)]), stretch(3000, [(3.0, 2.0), (5.0, 2.0)])]
  expect widths_left(stretches, drawn([".....", ".....", "..#..", "..#.."]))
    == WidthLeft(1500, 1500)
}

test "streets that overshoot each other don't make the width beside rubble at their join unknown" {
  map = drawn(["....#...", "........", "........", "........"])
  west = stretch(4000, [(0.0, 2.0), (each(4.01, 5.0), 2.0)])
  east = stretch(each(4000, 5000), [(4.0, 2.0), (4.2, 2.0), (4.2, 2.0), (8.0, 2.0)])
  expect widths_left([west, east], map) == WidthLeft(3000, 3000)
}

test "it's the wider of two streets that has the ground where they overlap" {
  map = drawn([".........", ".........", "....#....", "....#....", ".........", "........."])
  (west, east) = each((6000, 4000), (4000, 6000))
  from = if west > east { 4.5 } else { 3.0 }
  stretches = [
    stretch(Width(west), [(0.0, 3.0), (from + 1.5, 3.0)]),
    stretch(Width(east), [(from, 3.0), (9.0, 3.0)]),
  ]
  expect widths_left(stretches, map) == WidthLeft(1414, 1414)
}

fn any_rubble(edit rng: random.Rng) -> List<Point> {
  if rng.below(2) == 0 { return sketch.any_wall(edit rng, gaps: rng.below(4) > 0) }
  List.filled_by(rng.between(1, 12), _ => {
    Point { x: F64(rng.between(16, 23)) + 0.5, y: F64(rng.between(16, 23)) + 0.5 }
  })
}

test "a way of one width is judged just as a street is" (seed: u64) {
  var rng = random.new(seed)
  (road, map) = (roads.any_road(edit rng), map_with(any_rubble(edit rng)))
  passage = Street { name: "a", width: 6000, lines: [road.line] }.assess(map)
  expect widths_left(stretches_of(road).map(own => Stretch { ..own, width: 6000 }), map)
    == passage.left
}

test "the width that's found is that of the widest disc that can drive through" (seed: u64) {
  var rng = random.new(seed)
  (road, heaps) = (roads.any_road(edit rng), any_rubble(edit rng))
  WidthLeft { at_least, at_most } = widths_left(stretches_of(road), map_with(heaps))
  if at_least > 400 {
    expect road.lets_through(F64(at_least - 400) / 1000.0, heaps)
  }

  // A width may be understated on a bend, if the way has one width as a street does. So it may if
  // several bends make the way cross itself, or leave a speck between its streets.
  is_exact = road.is_straight() or (road.widths is [a, b] and a != b)
  if is_exact and road.widths.all(width => at_most < width) {
    expect not road.lets_through(F64(at_most + 700) / 1000.0, heaps)
  }
}

// Rubble is cleared from the join outward, and only as far as it has to be.
test "a disc that gets along both streets can drive through a join that's on clear ground" (
  seed: u64,
) {
  var rng = random.new(seed), road = roads.any_road(edit rng), heaps = List<Point>()
  while road.widths.size > 2 { road = roads.any_road(edit rng) }
  (stretches, widest) = (stretches_of(road), Width(500 * rng.between(2, 8)))
  for _ in 0..30 {
    heaps.push(Point { x: F64(rng.between(14, 25)) + 0.5, y: F64(rng.between(14, 25)) + 0.5 })
  }

  heaps.sort_by(heap => -grid.distance(heap, road.line[1]))
  while not is_clear_between(stretches, widest, map_with(heaps)) {
    _ = heaps.pop() else panic("a join with no rubble is clear")
  }

  var fits: Int = widest
  for Stretch { width, line, .. } in stretches {
    fits =
      min(fits, Street { name: "a", width, lines: [line] }.assess(map_with(heaps)).left.at_least)
  }

  if fits > 400 { expect road.lets_through(F64(fits - 400) / 1000.0, heaps) }
}

// A line that's snapped to a grid has exact ties, right angles and reversals.
test "a disc of the width that's found can drive along a snapped way" (seed: u64) {
  var rng = random.new(seed)
  line = sketch.any_snapped_line(edit rng)
  road = Road { line, widths: List.filled_by(line.size - 1, _ => Width(1000 * rng.between(3, 8))) }
  ends = [line[0], line[line.size - 1]]
  heaps = any_rubble(edit rng).filter(heap => ends.all(end => grid.distance(heap, end) >= 5.0))
  WidthLeft { at_least, at_most } = widths_left(stretches_of(road), map_with(heaps))
  expect at_least <= at_most
  if at_least > 400 {
    expect road.lets_through(F64(at_least - 400) / 1000.0, heaps)
  }
}

test "a disc of the width that's found can drive along a way whose ends turn back" (seed: u64) {
  var rng = random.new(seed)
  road = roads.any_hooked_road(edit rng)
  ends = [road.line[0], road.line[road.widths.size]]
  heaps = any_rubble(edit rng).filter(heap => ends.all(end => grid.distance(heap, end) >= 5.0))
  WidthLeft { at_least, .. } = widths_left(stretches_of(road), map_with(heaps))
  if at_least > 400 {
    expect road.lets_through(F64(at_least - 400) / 1000.0, heaps)
  }
}

test "a bend of one width is no narrower alone than in a way that carries on wider" (seed: u64) {
  var rng = random.new(seed), road = roads.any_road(edit rng)
  while road.widths.size > 2 { road = roads.any_road(edit rng) }
  own = stretches_of(road).map(stretch => Stretch { ..stretch, width: 6000 })
  (a, b) = (road.line[1], road.line[2])
  whole = own + [Stretch { width: 8000, line: [b, a.mix(b, 1.1)], is_onward: true }]
  map = map_with(any_rubble(edit rng))
  expect Way.of(whole).cut_to(own).width_left(map).at_most >= widths_left(whole, map).at_most
}

test "a way that stops just round a corner of an onward street is still known to be open" {
  map = map_with(points([(9.5, 5.5), (9.5, 6.5)]))
  stretches = [
    stretch(4000, [(0.0, 6.0), (4.0, 6.0)]),
    stretch(12_000, [(4.0, 6.0), (20.0, 6.0)]),
    Stretch { ..stretch(4000, [(20.0, 6.0), (19.9, each(5.7, 6.3))]), is_onward: true },
  ]
  expect widths_left(stretches, map) == WidthLeft(4000, 4000)
}
