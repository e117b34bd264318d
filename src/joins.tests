import math { pi }
import random
import ./cells { Class }
import ./roads
import ./sketch
import ./streets { Width }

fn leaving(at_least: Int, at_most: Int) -> Passage {
  Passage {
    name: "a",
    left: WidthLeft(at_least, at_most),
    pinch: :all_along,
    possible_pinch: :all_along,
  }
}

fn between(first: Size, second: Size, passage: Passage) -> Join {
  Join { name: "a", first, second, place: Point { x: 0.0, y: 0.0 }, left: passage.left }
}

const car: List<Vehicle> = [Vehicle { name: "car", width: 2000 }]

test "at a join, too narrow is worse than unknown, which is worse than open" {
  worsening = [leaving(2000, 2000), leaving(1999, 2000), leaving(1999, 1999)]
  (first, second, own) = (each(0..3), each(0..3), each(0..3))
  expect to_check([between(first, second, worsening[own])], worsening, car).size
    == Int(own > first and own > second)
}

test "joins are sorted by their most width, their least, and then their streets" {
  in_order = [
    between(2, 3, leaving(900, 900)),
    between(1, 3, leaving(0, 1000)),
    between(0, 2, leaving(500, 1000)),
    between(0, 3, leaving(500, 1000)),
    between(1, 2, leaving(500, 1000)),
  ]
  expect to_check(in_order.reversed(), List.filled(4, leaving(4000, 4000)), car) == in_order
}

// The first two streets meet at about 50,50, and a third may carry on from the second.
fn any_turning_streets(edit rng: random.Rng) -> List<Street> {
  var lines = List<List<Point>>(), from = Point { x: 47.0 + 7.0 * rng.float(), y: 50.0 }
  for k in 0..rng.between(2, 3) {
    if k == 2 { from = lines[1][lines[1].size - 1] }
    heading = [pi, 0.0, pi][k] + pi * (rng.float() - 0.5)
    lines.push(roads.any_turning_line(edit rng, from, heading, 6.0 + 14.0 * rng.float()))
  }

  widths = [3000, 4000, 6000, 8000, 10_000, 12_000, 20_000]
  lines.map(line => Street { name: "a", width: Width(widths[rng.below(7)]), lines: [line] })
}

// Says that a street's far end is within a way's 30 m, and wholly west of the wall, or east of it
// if `side` is 1.
fn ends_beside_wall(street: Street, side: F64) -> Bool {
  line = street.lines[0]
  var length = 0.0
  for i in 1..line.size { length += grid.distance(line[i - 1], line[i]) }
  length < 30.0 and side * (line[line.size - 1].x - 50.5) > F64(street.width) / 2000.0 + 0.5
}

// No vehicle can cross a wall that runs right across the map, so this needs no model.
test "a join of two open streets is listed if a wall parts them, however their far ends turn" (
  seed: u64,
) {
  var rng = random.new(seed), tried = 0
  classes = List.filled_by(10_000, i => if i % 100 == 50 { Class.buried } else { :unchanged })
  map = sketch.map_of(sketch.frame_of(100, 100), classes)
  while tried < 10 {
    drawn = any_turning_streets(edit rng)
    if not (ends_beside_wall(drawn[0], -1.0) and ends_beside_wall(drawn[1], 1.0)) { continue }
    passages = drawn.map(street => street.assess(map))
    if passages[..2].any(passage => passage.left.worst_access(car) is not :open) { continue }
    listed = to_check(measure(drawn, car, map), passages, car)
    expect listed.any(join => (join.first, join.second, join.place) == (0, 1, drawn[0].lines[0][0]))
    tried += 1
  }
}
