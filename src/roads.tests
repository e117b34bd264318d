// A model of a road that's made of several streets, which knows nothing of kerbs or chains. It
// drives a disc over a 40 m square, in steps of 20 cm.
import math { pi }
import random
import ./grid { Point }
import ./streets { Street, Width }

// Each leg of the line has its own width.
pub data Road { line: List<Point>, widths: List<Width> }

fn moved(from: Point, heading: F64, metres: F64) -> Point {
  Point { x: from.x + metres * heading.cos(), y: from.y + metres * heading.sin() }
}

// Two long streets meet in the middle of the square, or have short ones between them.
pub fn any_road(edit rng: random.Rng) -> Road {
  var heading = rng.float() * 6.3
  (middle, links) = (Point { x: 20.0, y: 20.0 }, rng.below(3))
  max_turn = [0.0, 1.0, if links == 0 { 2.5 } else { 1.6 }][rng.below(3)]
  var line: List<Point> = [moved(middle, heading, -15.0), middle]
  for leg in 0..=links {
    heading += (rng.float() * 2.0 - 1.0) * max_turn
    line.push(
      moved(line[leg + 1], heading, if leg == links { 15.0 } else { 0.4 + 2.0 * rng.float() })
    )
  }

  widest = [8, 16][rng.below(2)]
  Road { line, widths: List.filled_by(links + 2, _ => Width(500 * rng.between(8, widest))) }
}

// Returns a line whose first leg has this heading and length. It may go on to end in a slip of the
// hand, a hook, a zigzag or a curve.
pub fn any_turning_line(edit rng: random.Rng, from: Point, start: F64, length: F64) -> List<Point> {
  var line: List<Point> = [from, moved(from, start, length)], heading = start
  (kind, hand) = (rng.below(5), [-1.0, 1.0][rng.below(2)])
  for leg in 1..=[0, 1, rng.between(1, 3), rng.between(1, 3), rng.between(3, 16)][kind] {
    (turn, metres) = match kind {
      1 => ([pi, pi * rng.float()][rng.below(2)], [0.05, 0.22, 1.0, 3.0][rng.below(4)])
      2 => (0.5 + 1.7 * rng.float(), length * (0.1 + 0.6 * rng.float()))
      3 => (pi * (2.0 * rng.float() - 1.0), length * (0.01 + 0.5 * rng.float()))
      else => (0.25, length / 16.0)
    }

    heading += hand * turn
    line.push(moved(line[leg], heading, metres))
  }

  line
}

// Two streets meet in the middle of the square, and the far end of each may turn any way.
pub fn any_hooked_road(edit rng: random.Rng) -> Road {
  (middle, heading) = (Point { x: 20.0, y: 20.0 }, rng.float() * 6.3)
  back = any_turning_line(edit rng, middle, heading, 12.0)
  on = any_turning_line(edit rng, middle, heading + pi + 3.0 * (rng.float() - 0.5), 12.0)
  line = back.reversed() + on[1..]
  if line.any(place => grid.distance(place, middle) > 16.0) { return any_hooked_road(edit rng) }
  widths = [back, on].flat_map(arm => List.filled(arm.size - 1, Width(1000 * rng.between(3, 7))))
  Road { line, widths }
}

pub fn Road.is_straight(self) -> Bool { @line.all(place => @measure(0, place).2 < 1e-9) }

// Each leg is a street. They're in any order and direction, and may stop a little short of each
// other or overshoot.
pub fn Road.streets(self, edit rng: random.Rng) -> List<Street> {
  var drawn = List.filled_by(@widths.size, i => {
    (a, b, slip) = (@line[i], @line[i + 1], [0.0, 0.0, 0.03, -0.03][rng.below(4)])
    var line: List<Point> = [a, a.mix(b, 1.0 + slip / grid.distance(a, b))]
    if rng.below(2) == 0 { line.reverse() }
    Street { name: "a", width: @widths[i], lines: [line] }
  })

  rng.shuffle(edit drawn)
  drawn
}

// Returns how far a place is past a leg's start, past its end, and to one side of it.
fn Road.measure(self, leg: Int, place: Point) -> (F64, F64, F64) {
  (a, b) = (@line[leg], @line[leg + 1])
  (x, y) = (b.x - a.x, b.y - a.y)
  length = (x * x + y * y).sqrt()
  along = ((place.x - a.x) * x + (place.y - a.y) * y) / length
  (along, along - length, ((place.x - a.x) * y - (place.y - a.y) * x).abs() / length)
}

// The road goes on past each end by half its width, so that a disc can stand there. The outside of
// a bend is as wide as its narrower street.
fn Road.covers(self, place: Point) -> Bool {
  for i, width in @widths {
    (past_start, past_end, aside) = @measure(i, place)
    half = F64(width) / 2000.0
    if past_start < if i == 0 { -half } else { -1e-9 } { continue }
    if past_end <= 0.0 or i == @widths.size - 1 {
      if aside <= half and past_end <= half { return true }
    } else if @measure(i + 1, place).0 <= 0.0 {
      if past_end.hypot(aside) * 2000.0 <= F64(min(width, @widths[i + 1])) { return true }
    }
  }

  false
}

const side = 200

fn step_at(place: Point) -> Int {
  grid.whole((place.y * 5.0).floor()) * side + grid.whole((place.x * 5.0).floor())
}

// Sets the steps that are less than a radius, in metres, from one.
fn stamp(edit marks: [Bool], step: Int, radius: F64) {
  (column, row, reach) = (step % side, step / side, grid.whole((radius * 5.0).ceil()))
  for y in max(row - reach, 0)..min(row + reach + 1, side) {
    for x in max(column - reach, 0)..min(column + reach + 1, side) {
      square = (x - column) * (x - column) + (y - row) * (y - row)
      if F64(square) < 25.0 * radius * radius { marks[y * side + x] = true }
    }
  }
}

// The heaps are the centres of cells of 1 m. The steps may stop a disc that has 0.4 m to spare.
pub fn Road.lets_through(self, diameter: F64, heaps: [Point]) -> Bool {
  is_clear = List.filled_by(side * side, step => {
    (x, y) = ((F64(step % side) + 0.5) / 5.0, (F64(step / side) + 0.5) / 5.0)
    @covers(Point { x, y }) and not heaps.has(Point { x: x.floor() + 0.5, y: y.floor() + 0.5 })
  })

  var is_closed = is_clear.map(clear => not clear)
  for step, clear in is_clear {
    if not clear and neighbours(step).any(next => is_clear[next]) {
      stamp(edit is_closed, step, diameter / 2.0)
    }
  }

  var pending: List<Int> = [step_at(@line[0])]
  while pending.pop() is some(step) {
    if replace(edit is_closed[step], true) { continue }
    if step == step_at(@line[@widths.size]) { return true }
    pending.extend(neighbours(step))
  }

  false
}

// A step at the square's edge is its own neighbour on that side.
fn neighbours(step: Int) -> [Int; 4] {
  (x, y) = (step % side, step / side)
  [
    y * side + max(x - 1, 0),
    y * side + min(x + 1, side - 1),
    max(y - 1, 0) * side + x,
    min(y + 1, side - 1) * side + x,
  ]
}
