import random
import ./cells { Class }
import ./sketch { any_wall, drawn, map_with, points }

fn widths(map: ClassMap, width: Width, line: [(F64, F64)]) -> WidthLeft {
  Street { name: "a", width, lines: [points(line)] }.assess(map).left
}

// The street takes the middle three of five rows, and leaves out the first and last columns.
fn straight(rows: [Str]) -> WidthLeft { widths(drawn(rows), 3000, [(1.0, 2.5), (5.0, 2.5)]) }

test "rubble and holes narrow a street, and unknown cells may" {
  expect straight(["######", "#....?", "#....?", "#....?", "??????"]) == WidthLeft(3000, 3000)
  expect straight(["......", "..#...", "......", "......", "......"]) == WidthLeft(2000, 2000)
  expect straight(["......", "......", "....v.", "......", "......"]) == WidthLeft(1000, 1000)
  expect straight(["......", ".#....", ".?....", "......", "......"]) == WidthLeft(1000, 2000)
  expect straight(["......", ".#....", "..#...", "...#..", "......"]) == WidthLeft(0, 0)
}

test "what's off the map isn't known to be clear" {
  map = drawn(["....", "....", "....", "...."])
  expect widths(map, 2000, [(0.0, 2.0), (4.0, 2.0)]) == WidthLeft(2000, 2000)
  expect widths(map, 2000, [(0.0, 0.5), (4.0, 0.5)]) == WidthLeft(1500, 2000)
  expect widths(map, 2000, [(0.0, 2.0), (4.3, 2.0)]) == WidthLeft(0, 2000)
  expect widths(map, 2000, [(0.0, 2.0), (1e8, 1e8)]) == WidthLeft(0, 2000)
  expect widths(map, 2000, [(50.0, 2.0), (60.0, 2.0)]) == WidthLeft(0, 2000)
}

test "rubble on the outside of a bend counts, even where a loop closes" {
  map = drawn([
    "........", "........", "........", "........", "........", "........", ".#......", "........",
  ])
  expect widths(map, 2000, [(2.0, 6.0), (2.0, 2.0), (2.0, 2.0), (6.0, 2.0)])
    == WidthLeft(1000, 1000)
  expect widths(map, 2000, [(2.0, 2.0), (6.0, 2.0), (6.0, 6.0), (2.0, 6.0), (2.0, 2.0)])
    == WidthLeft(1000, 1000)
}

test "a street in several parts is as wide as its narrowest" {
  lines = [points([(0.0, 1.0), (2.0, 1.0)]), points([(3.0, 1.0), (5.0, 1.0)])]
  expect Street { name: "a", width: 2000, lines }.assess(drawn(["#.#..", "..#.."])) == Passage {
    name: "a",
    left: WidthLeft(1000, 1000),
    pinch: :near(Point { x: 0.5, y: 1.5 }),
    possible_pinch: :near(Point { x: 0.5, y: 1.5 }),
  }
}

test "a street isn't open if it's walled off where two of its parts meet" {
  lines = [points([(0.0, 2.0), (4.0, 2.0)]), points([(4.0, 2.0), (8.0, 2.0)])]
  map = drawn(["..#.....", "...#....", "....#...", ".....#.."])
  passage = Street { name: "a", width: 4000, lines }.assess(map)
  expect passage.left == WidthLeft(0, 0)
}

fn distance_to_leg(p: Point, a: Point, b: Point) -> F64 {
  (x, y) = (b.x - a.x, b.y - a.y)
  share = (((p.x - a.x) * x + (p.y - a.y) * y) / (x * x + y * y)).clamp(0.0, 1.0)
  (p.x - a.x - share * x).hypot(p.y - a.y - share * y)
}

// The model drives a disc over a 40 m square in steps of 20 cm, along a street that's 6 m wide.
fn can_drive(diameter: F64, line: [Point], heaps: [Point]) -> Bool {
  step_at = line.map(p => ((p.x * 5.0).to_int_clamped(0, 199), (p.y * 5.0).to_int_clamped(0, 199)))
  var pending: List<(Int, Int)> = [step_at[0]], is_tried = List.filled(200 * 200, false)
  while pending.pop() is some((x, y)) {
    if replace(edit is_tried[y * 200 + x], true) { continue }
    p = Point { x: F64(x) / 5.0, y: F64(y) / 5.0 }
    var room = -1.0
    for i in 1..line.size {
      room = max(room, 3.0 - distance_to_leg(p, line[i - 1], line[i]))
    }

    for heap in heaps {
      room =
        min(room, max((p.x - heap.x).abs() - 0.5, 0.0).hypot(max((p.y - heap.y).abs() - 0.5, 0.0)))
    }

    if room < diameter / 2.0 { continue }
    if (x, y) == step_at.last() { return true }
    pending.extend([(x - 1, y), (x + 1, y), (x, y - 1), (x, y + 1)])
  }

  false
}

// The street turns by up to `max_turn` radians, to either side.
fn check_against_a_disc(seed: u64, max_turn: F64) {
  is_bent = max_turn > 0.0
  var rng = random.new(seed)
  heading = rng.float() * 6.3
  onward = if is_bent { heading + (rng.float() * 2.0 - 1.0) * max_turn } else { heading }
  line = points([
    (20.0 - 15.0 * heading.cos(), 20.0 - 15.0 * heading.sin()),
    (20.0, 20.0),
    (20.0 + 15.0 * onward.cos(), 20.0 + 15.0 * onward.sin()),
  ])

  var classes = List.filled(1600, Class.unchanged), heaps = List<Point>()
  for _ in 0..rng.between(1, 12) {
    (row, column) = (rng.between(16, 23), rng.between(16, 23))
    classes[row * 40 + column] = Class.all[rng.between(1, 3)]
    heaps.push(Point { x: F64(column) + 0.5, y: 39.5 - F64(row) })
  }

  frame = Frame { columns: 40, rows: 40, west: 0.0, north: 40.0, cell_size: 1.0 }
  passage = Street { name: "a", width: 6000, lines: [line] }.assess(sketch.map_of(frame, classes))
  found = F64(passage.left.at_least) / 1000.0

  // The model's steps can put it 0.3 m to either side of the best path. On a bend, the width that's
  // found may be less than the true one.
  if found > 0.6 { expect can_drive(found - 0.6, line, heaps) }
  if not is_bent { expect not can_drive(found + 0.2, line, heaps) }
}

test "a disc of the width that's found can drive through, at any angle" (seed: u64, is_bent: Bool) {
  check_against_a_disc(seed, if is_bent { 2.7 } else { 0.0 })
}

test "a cell that only grazes the next leg is measured from its own" {
  check_against_a_disc(967, 1.8)
}

test "a point in the middle of a straight street isn't a bend" { check_against_a_disc(5655, 0.0) }

test "rubble that's level with a point on a straight line stays on its own side" {
  map = map_with(points([(20.5, 22.5), (22.5, 21.5)]))
  expect widths(map, 4000, [(20.0, 20.0), (21.5, 21.5), (31.5, 31.5)]) == WidthLeft(1000, 1000)
}

test "more points on a straight line change no width, even if they're on the grid" (seed: u64) {
  var rng = random.new(seed)
  (x, y) = (F64(rng.between(-3, 3)) / 2.0, [-1.5, -1.0, -0.5, 0.5, 1.0, 1.5][rng.below(6)])
  steps = List.filled_by(21, i => F64(i) - 10.0).filter(k => k.abs() == 10.0 or rng.below(2) == 0)
  line = steps.map(k => (20.0 + k * x, 20.0 + k * y))
  map = map_with(any_wall(edit rng, gaps: true))
  whole = widths(map, 6000, [line[0], line[line.size - 1]]).at_least
  expect (widths(map, 6000, line).at_least - whole).abs() <= 1
}

// Its legs may be shorter than it is wide, as where a curve was drawn with many points. A loop
// keeps turning one way, so it often crosses itself.
fn check_a_winding_street(seed: u64, is_loop: Bool) {
  var rng = random.new(seed), heading = rng.float() * 6.3
  var line = points([(20.0 - 12.0 * heading.cos(), 20.0 - 12.0 * heading.sin())])
  (bends, max_turn) = (rng.between(2, 5), [0.3, 0.8, 1.6][rng.below(3)])
  for leg in 0..=bends {
    length = if leg == 0 or leg == bends {
      9.0
    } else {
      0.2 + rng.float() * if is_loop { 3.5 * max_turn } else { 2.3 }
    }

    line.push(Point {
      x: line[leg].x + length * heading.cos(),
      y: line[leg].y + length * heading.sin(),
    })

    turn = rng.float() * 2.0 - 1.0
    heading += if is_loop { (4.7 + turn) / F64(bends) } else { turn * max_turn }
  }

  var classes = List.filled(1600, Class.unchanged), heaps = List<Point>()
  for _ in 0..rng.between(1, 16) {
    (row, column) = (rng.between(14, 25), rng.between(14, 25))
    heap = Point { x: F64(column) + 0.5, y: 39.5 - F64(row) }

    // The model's disc starts and stops on the centre line, so it needs room there.
    if [line[0], line[bends + 1]].any(end => (heap.x - end.x).hypot(heap.y - end.y) < 4.0) {
      continue
    }

    classes[row * 40 + column] = Class.all[rng.between(1, 3)]
    heaps.push(heap)
  }

  found = F64(
    widths(
      sketch.map_of(sketch.frame_of(40, 40), classes),
      6000,
      line.map(p => (p.x, p.y)),
    ).at_least
  ) / 1000.0
  if found > 0.6 { expect can_drive(found - 0.6, line, heaps) }
}

test "a disc of the width that's found can drive along a winding street" (
  seed: u64,
  is_loop: Bool,
) {
  check_a_winding_street(seed, is_loop)
}

test "a knot in the centre line doesn't hide a barrier" {
  check_a_winding_street(each(5375, 11_453, 22_921, 53_453), is_loop: false)
}

test "a knot that's much smaller than the street is wide doesn't hide a barrier" {
  check_a_winding_street(each(72, 9119, 11_429), is_loop: true)
}

test "a street isn't open if it's walled off where its loop joins it" {
  var rows = List<Str>.filled(24, "....................")
  line = [(16.0, 24.0), (16.0, 4.0), (4.0, 4.0), (4.0, 16.0), (16.0, 16.0)]
  expect widths(drawn(rows), 6000, line) == WidthLeft(6000, 6000)
  for row in 4..8 { rows[row] = "...........#........" }
  rows[8] = "...........#########"
  expect widths(drawn(rows), 6000, line).at_least == 0
}

test "a street isn't open if it's walled off at a corner that its line overshoots" {
  line = [(0.0, 12.0), (14.0, 12.0), (12.0, 12.0), (12.0, 0.0)]
  expect widths(drawn(List<Str>.filled(24, "........................")), 6000, line)
    == WidthLeft(6000, 6000)
  wall = List.filled_by(24, row => ".".repeat(23 - row) + "#" + ".".repeat(row))
  expect widths(drawn(wall.map(row => row[..])), 6000, line).at_least == 0
}

// A line that's snapped to a grid has exact ties, right angles and reversals.
test "a disc of the width that's found can drive along a snapped line" (seed: u64) {
  var rng = random.new(seed)
  line = sketch.any_snapped_line(edit rng)
  ends = [line[0], line[line.size - 1]]
  heaps = any_wall(edit rng, gaps: rng.below(2) == 0)
    .filter(heap => ends.all(end => (heap.x - end.x).hypot(heap.y - end.y) >= 4.0))
  found = Street { name: "a", width: 6000, lines: [line] }.assess(map_with(heaps)).left.at_least
  if found > 600 { expect can_drive(F64(found - 600) / 1000.0, line, heaps) }
}

// Cuts a line with one bend near that bend, as a map that was drawn in pieces does. The parts are
// in any order and direction. Either a side road leaves from one of the cuts, or they leave small
// gaps.
fn in_parts(edit rng: random.Rng, line: [Point]) -> List<List<Point>> {
  var cuts = List.filled_by(rng.between(1, 4), _ => F64(rng.between(-12, 12)) / 3.0).sorted()
  cuts.dedup()
  has_side_road = rng.below(2) == 0
  gap = if has_side_road { 0.0 } else { [0.0, 1e-9, 0.2][rng.below(3)] }
  var parts = List<List<Point>>(), from = -15.0
  for to in cuts + [15.0] {
    var part: List<Point> = [place_on(line, from), place_on(line, to)]
    if from < 0.0 < to { part.insert(1, line[1]) }
    if rng.below(2) == 0 { part.reverse() }
    parts.push(part)
    from = to + gap
  }

  if has_side_road {
    (start, x, y) = (place_on(line, cuts[0]), line[2].x - line[0].x, line[2].y - line[0].y)
    parts.push([start, Point { x: start.x - y / 3.0, y: start.y + x / 3.0 }])
  }

  rng.shuffle(edit parts)
  parts
}

// Returns the place that's so many metres past the bend of a line whose legs are 15 m long.
fn place_on(line: [Point], metres: F64) -> Point {
  (bend, end, share) = (line[1], line[if metres < 0.0 { 0 } else { 2 }], metres.abs() / 15.0)
  Point { x: bend.x + (end.x - bend.x) * share, y: bend.y + (end.y - bend.y) * share }
}

test "cutting a street into parts hides no barrier, and makes none" (seed: u64, is_bent: Bool) {
  var rng = random.new(seed)
  heading = rng.float() * 6.3
  onward = if is_bent { heading + rng.float() * 2.0 - 1.0 } else { heading }
  line = points([
    (20.0 - 15.0 * heading.cos(), 20.0 - 15.0 * heading.sin()),
    (20.0, 20.0),
    (20.0 + 15.0 * onward.cos(), 20.0 + 15.0 * onward.sin()),
  ])

  heaps = any_wall(edit rng, gaps: true)
  (map, lines) = (map_with(heaps), in_parts(edit rng, line))
  found = Street { name: "a", width: 6000, lines }.assess(map).left.at_least
  if found > 600 { expect can_drive(F64(found - 600) / 1000.0, line, heaps) }

  // A straight street's width is exact, apart from rounding.
  if not is_bent {
    alone =
      lines.map(part => Street { name: "a", width: 6000, lines: [part] }.assess(map).left.at_least)
    whole = Street { name: "a", width: 6000, lines: [line] }.assess(map).left.at_least
    expect (found - min(whole, alone.min() else whole)).abs() <= 1
  }
}

test "a street is narrowest at a heap, and not halfway along the rubble that faces it" {
  clear = ".".repeat(100)
  map = drawn(["..#{clear[3..]}", "..#{clear[3..]}", clear, "#".repeat(100)])
  street = Street { name: "a", width: 4000, lines: [points([(0.0, 2.0), (100.0, 2.0)])] }
  expect street.assess(map).pinch is :near(place) and place.x < 10.0
}

// The street is 12 m wide and 180 m long. Rubble or holes may line its kerbs, but leave over 5 m,
// and one heap leaves less.
test "the place that's given is within a street's width or two of the narrowest" (seed: u64) {
  var rng = random.new(seed)
  heading = F64(rng.below(4)) * 90.0 + [0.0, 2.0, 90.0][rng.below(3)] * rng.float()
  (x, y) = (heading.to_radians().cos(), heading.to_radians().sin())
  (heap_at, heap_side) = (F64(rng.between(-80, 80)), [-1.0, 1.0][rng.below(2)])
  (heap_reach, class) = (F64(rng.between(2, 6)), Class.all[rng.between(1, 3)])
  (left_share, right_share) = ([0.0, 0.7, 1.0][rng.below(3)], [0.0, 0.7, 1.0][rng.below(3)])
  var classes = List<Class>()
  for cell in 0..200 * 200 {
    (east, north) = (F64(cell % 200) - 99.5, 99.5 - F64(cell / 200))
    (along, across) = (east * x + north * y, east * y - north * x)
    share = if across < 0.0 { left_share } else { right_share }
    is_lined = 3.5 < across.abs() < 8.0 and rng.float() < share
    is_heap = (along - heap_at).abs() < 1.5 and -8.0 < across * heap_side < heap_reach
    classes.push(if is_lined or is_heap { class } else { :unchanged })
  }

  line = points([(100.0 - 90.0 * x, 100.0 - 90.0 * y), (100.0 + 90.0 * x, 100.0 + 90.0 * y)])
  map = sketch.map_of(sketch.frame_of(200, 200), classes)
  passage = Street { name: "a", width: 12_000, lines: [line] }.assess(map)
  expect (if class is :unknown { passage.possible_pinch } else { passage.pinch }) is :near(place)
    and (place.x - 100.0 - heap_at * x).hypot(place.y - 100.0 - heap_at * y) < 18.0
}
