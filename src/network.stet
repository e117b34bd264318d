// Finds where the streets' ends meet, and follows the way through each of those places.
import ./grid { Point }
import ./street_parts
import ./streets { Street, Width }
import ./join_widths { Stretch }

// A way runs this many metres to each side of its join.
const arm_length = 30.0

// One end of one part of a street. `inward` is the way that the part leaves it.
pub data End { street: Size, part: Size, width: Width, length: F64, place: Point, inward: Point }

// The parts of all the streets are numbered in the file's order. Part k starts at end 2k, and
// finishes at end 2k + 1. `met` has the ends that each one meets, in order.
pub type Network { streets: [Street], pub readonly ends: List<End>, met: List<List<Int>> }

// Rounding keeps a float's error from deciding a tie.
fn millionths(value: F64) -> Int { grid.whole((value * 1e6).round()) }

fn micrometres_between(a: End, b: End) -> Int { millionths(grid.distance(a.place, b.place)) }

// Both ends of a very short part may be in reach, but the way to the farther is through the nearer.
fn is_farther_end(ends: [End], number: Int, from: End) -> Bool {
  ends[number].length * 1000.0 < F64(ends[number].width)
    and micrometres_between(from, ends[number ^ 1]) < micrometres_between(from, ends[number])
}

fn meet(ends: [End], first: Int, second: Int) -> Bool {
  (a, b) = (ends[first], ends[second])
  first / 2 != second / 2
    and micrometres_between(a, b) < 500 * min(a.width, b.width)
    and not is_farther_end(ends, first, b)
    and not is_farther_end(ends, second, a)
}

// The ends are sorted into strips of 50 m, and from south to north in each.
fn strip_of(x: F64) -> Int { grid.whole((x / 50.0).floor()) }

fn ends_met(ends: [End]) -> List<List<Int>> {
  in_order = List
    .filled_by(ends.size, i => (strip_of(ends[i].place.x), ends[i].place.y, i))
    .sorted_by(((strip, y, _)) => (strip, y))
  List.filled_by(ends.size, number => {
    (Point { x, y }, reach) = (ends[number].place, F64(ends[number].width) / 2000.0)
    var met = List<Int>()
    for strip in strip_of(x - reach)..=strip_of(x + reach) {
      from = in_order.partition_point(
        entry => entry.0 < strip or (entry.0 == strip and entry.1 < y - reach)
      )
      for (its_strip, its_y, other) in in_order[from..] {
        if its_strip > strip or its_y > y + reach { break }
        if meet(ends, number, other) { met.push(other) }
      }
    }

    met.sort()
    met
  })
}

pub fn Network.new(streets: [Street]) -> Network {
  var ends = List<End>()
  for street, Street { width, lines, .. } in streets {
    for part, line in lines {
      var length = 0.0
      for i in 1..line.size { length += grid.distance(line[i - 1], line[i]) }
      for street_parts.End { place, inward } in street_parts.ends_of(line) {
        ends.push(End { street, part, width, length, place, inward })
      }
    }
  }

  met = ends_met(ends)
  Network { streets, ends, met }
}

// Returns each two ends of different streets that meet. The first is earlier in the file.
pub fn Network.joins(self) -> List<(Int, Int)> {
  var pairs = List<(Int, Int)>()
  for first, met in @met {
    for second in met {
      if @ends[first].street < @ends[second].street { pairs.push((first, second)) }
    }
  }

  pairs
}

// A street doesn't end where another of its own parts carries on.
fn Network.onward_from(self, number: Int, followed: Set<Int>) -> Int? {
  end = @ends[number]
  choices = @met[number].map(other => {
    bend = end.inward.dot(@ends[other].inward)
    (other, micrometres_between(end, @ends[other]), millionths(bend))
  })

  own = choices.filter(
    ((other, _, _)) => @ends[other].street == end.street and not followed.has(other / 2)
  )
  if own.min_by(((_, gap, bend)) => (gap, bend)) is some((next, _, _)) { return next }
  others = choices.filter(((other, _, _)) => @ends[other].street != end.street)
  (next, _, _) = try others.min_by(((_, gap, bend)) => (bend, gap))
  if followed.has(next / 2) { none } else { next }
}

// Returns the half of a way that leads off from one end of a join. It stops if it comes round to a
// part that it has followed, or to the one on the other side of the join.
fn Network.arm(self, start: Int, opposite: Int) -> List<Stretch> {
  var stretches = List<Stretch>(), followed = Set<Int>(), left = arm_length, next = some(start)
  var is_onward = false
  while next is some(number) {
    End { street, part, width, place, .. } = @ends[number]
    line = @streets[street].lines[part]
    if street != @ends[start].street { is_onward = true }
    var stretch = Stretch { width, line: [place], is_onward }
    for i in 1..line.size {
      (from, to) = (stretch.line[i - 1], line[if number % 2 == 0 { i } else { line.size - 1 - i }])
      length = grid.distance(from, to)
      stretch.line.push(if length > left { from.mix(to, left / length) } else { to })
      left -= length
      if millionths(left) <= 0 { break }
    }

    stretches.push(stretch)
    if millionths(left) <= 0 { break }
    followed.extend([opposite / 2, number / 2])
    next = @onward_from(number ^ 1, followed)
  }

  stretches
}

// Returns the way's stretches in order, from the first end's side to the second's.
pub fn Network.way_through(self, first: Int, second: Int) -> List<Stretch> {
  var stretches = @arm(first, second)
  stretches.reverse()
  for edit stretch in stretches { stretch.line.reverse() }
  stretches.append(@arm(second, first))
  stretches
}
