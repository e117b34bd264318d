// Finds where the streets' ends meet, and follows the way through each of those places.
import ./grid { Point }
import ./join_widths { Stretch }
import ./line_ends { End, both_ends, is_start, line_of, other_end }
import ./streets { Street, Width }

// A way runs this many metres to each side of its join.
const arm_length = 30.0

// One of a street's lines. `street` is a position in the file, and `length` is in metres.
data Part { street: Size, width: Width, line: [Point], length: F64 }

// It has the parts of all the streets in the file's order, and their ends. `met` has the ends that
// each one meets, in order.
pub type Network { parts: List<Part>, ends: List<End>, met: List<List<Int>> }

fn Network.part_at(self, end: Int) -> read Part { @parts[line_of(end)] }

// Returns the position in the file of the street that has this end.
pub fn Network.street_at(self, end: Int) -> Size { @part_at(end).street }

pub fn Network.place_of(self, end: Int) -> Point { @ends[end].place }

// Rounding keeps a float's error from deciding a tie.
fn millionths(value: F64) -> Int { grid.whole((value * 1e6).round()) }

fn micrometres_between(a: End, b: End) -> Int { millionths(grid.distance(a.place, b.place)) }

// Both ends of a very short part may be in reach, but the way to the farther is through the nearer.
fn Network.is_farther_end(self, number: Int, from: End) -> Bool {
  part = @part_at(number)
  part.length * 1000.0 < F64(part.width)
    and micrometres_between(from, @ends[other_end(number)])
      < micrometres_between(from, @ends[number])
}

fn Network.meet(self, first: Int, second: Int) -> Bool {
  (a, b) = (@ends[first], @ends[second])
  line_of(first) != line_of(second)
    and micrometres_between(a, b) < 500 * min(@part_at(first).width, @part_at(second).width)
    and not @is_farther_end(first, b)
    and not @is_farther_end(second, a)
}

// The ends are sorted into strips of 50 m, and from south to north in each.
fn strip_of(x: F64) -> Int { grid.whole((x / 50.0).floor()) }

fn Network.ends_met(self) -> List<List<Int>> {
  in_order = List
    .filled_by(@ends.size, i => (strip_of(@ends[i].place.x), @ends[i].place.y, i))
    .sorted_by(((strip, y, _)) => (strip, y))
  List.filled_by(@ends.size, number => {
    (Point { x, y }, reach) = (@ends[number].place, F64(@part_at(number).width) / 2000.0)
    var met = List<Int>()
    for strip in strip_of(x - reach)..=strip_of(x + reach) {
      from = in_order.partition_point(
        entry => entry.0 < strip or (entry.0 == strip and entry.1 < y - reach)
      )
      for (its_strip, its_y, other) in in_order[from..] {
        if its_strip > strip or its_y > y + reach { break }
        if @meet(number, other) { met.push(other) }
      }
    }

    met.sort()
    met
  })
}

pub fn Network.new(streets: [Street]) -> Network {
  var network = Network { parts: [], ends: [], met: [] }
  for street, Street { width, lines, .. } in streets {
    for line in lines {
      var length = 0.0
      for i in 1..line.size { length += grid.distance(line[i - 1], line[i]) }
      network.parts.push(Part { street, width, line, length })
      network.ends.extend(both_ends(line))
    }
  }

  network.met = network.ends_met()
  network
}

// Returns each two ends of different streets that meet. The first is earlier in the file.
pub fn Network.joins(self) -> List<(Int, Int)> {
  var pairs = List<(Int, Int)>()
  for first, met in @met {
    for second in met {
      if @street_at(first) < @street_at(second) { pairs.push((first, second)) }
    }
  }

  pairs
}

// A street doesn't end where another of its own parts carries on.
fn Network.onward_from(self, number: Int, followed: Set<Int>) -> Int? {
  (end, street) = (@ends[number], @street_at(number))
  choices = @met[number].map(other => {
    (other, micrometres_between(end, @ends[other]), millionths(end.bend_to(@ends[other])))
  })

  own = choices.filter(
    ((other, _, _)) => @street_at(other) == street and not followed.has(line_of(other))
  )
  if own.min_by(((_, gap, bend)) => (gap, bend)) is some((next, _, _)) { return next }
  others = choices.filter(((other, _, _)) => @street_at(other) != street)
  (next, _, _) = try others.min_by(((_, gap, bend)) => (bend, gap))
  if followed.has(line_of(next)) { none } else { next }
}

// Returns the half of a way that leads off from one end of a join. It stops if it comes round to a
// part that it has followed, or to the one on the other side of the join.
fn Network.arm(self, start: Int, opposite: Int) -> List<Stretch> {
  var stretches = List<Stretch>(), followed = Set<Int>(), left = arm_length, next = some(start)
  var is_onward = false
  while next is some(number) {
    Part { street, width, line, .. } = @part_at(number)
    if street != @street_at(start) { is_onward = true }
    var stretch = Stretch { width, line: [@place_of(number)], is_onward }
    for i in 1..line.size {
      (from, to) = (stretch.line[i - 1], line[if is_start(number) { i } else { line.size - 1 - i }])
      length = grid.distance(from, to)
      stretch.line.push(if length > left { from.mix(to, left / length) } else { to })
      left -= length
      if millionths(left) <= 0 { break }
    }

    stretches.push(stretch)
    if millionths(left) <= 0 { break }
    followed.extend([line_of(opposite), line_of(number)])
    next = @onward_from(other_end(number), followed)
  }

  stretches
}

// Returns the way's stretches in order, from the first end's side to the second's.
pub fn Network.way_through(self, first: Int, second: Int) -> List<Stretch> {
  var stretches = @arm(first, second)
  stretches.reverse()
  for edit stretch in stretches { stretch.line.reverse() }
  stretches.append(@arm(second, first))
  stretches
}
