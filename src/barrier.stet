// Finds the widest vehicle that can get past the obstacles in a street.
//
// A vehicle is stopped exactly when a chain of obstacles leads from one kerb to the other, and
// every gap in the chain is too narrow for it. Measuring straight across the street would miss two
// heaps that each cover half of it, one just after the other.
import masks
import ./grid { Frame, Span }
import ./streets { Width }
import ./thicket { Thicket }

// Its distances from the two kerbs are in millimetres.
pub data Obstacle { span: Span, to_left: Size, to_right: Size }

fn thicket_of(obstacles: [Obstacle], frame: Frame) -> Thicket {
  Thicket(obstacles.map(obstacle => obstacle.span), frame)
}

// Takes the obstacles that are nearer to the left kerb than `width`.
fn take_by_kerb(edit waiting: Thicket, obstacles: [Obstacle], width: Int) -> List<Int> {
  var taken = List<Int>()
  for i, obstacle in obstacles {
    if obstacle.to_left < width and waiting.take_one(i) { taken.push(i) }
  }

  taken
}

// Takes all that a vehicle has to keep on its left. Returns none if it's stopped.
fn take_left_side(edit waiting: Thicket, obstacles: [Obstacle], width: Int) -> List<Int>? {
  var taken = List<Int>(), pending = take_by_kerb(edit waiting, obstacles, width)
  while pending.pop() is some(i) {
    if obstacles[i].to_right < width { return none }
    taken.push(i)
    waiting.take_near(obstacles[i].span, width, edit pending)
  }

  taken
}

// Tries widths until it has the widest that fits. This suits a street of any size.
fn widest_by_trial(obstacles: [Obstacle], street_width: Width, frame: Frame) -> Int {
  all = thicket_of(obstacles, frame)
  var fits = 0, too_wide = street_width + 1
  while fits + 1 < too_wide {
    var waiting = copy all
    width = (fits + too_wide) / 2
    is_stopped = take_left_side(edit waiting, obstacles, width) is none
    if is_stopped { too_wide = width } else { fits = width }
  }

  fits
}

// Its ends are positions among the obstacles, and its length is in metres.
data Chain { first: Int, last: Int, length: F64 }

fn is_shorter(a: Chain, b: Chain) -> Bool { (a.length, a.last) < (b.length, b.last) }

// Returns an obstacle that the widest vehicle has to brush past. It's the start of a chain that
// leads from that vehicle's left side to the right kerb, and stops any that's wider. If the street
// is walled off, it's the chain's end. Short chains grow first, so that none wanders along the
// rubble at the right kerb. `fits` is that vehicle's width, which has to be under the street's.
pub fn pinch_of(obstacles: [Obstacle], fits: Int, frame: Frame) -> Span {
  var waiting = thicket_of(obstacles, frame), next = List<Int>()
  left = take_left_side(edit waiting, obstacles, fits) else panic("that vehicle gets through")
  starts = left + take_by_kerb(edit waiting, obstacles, fits + 1)
  var chains = Heap.of(starts.map(i => Chain { first: i, last: i, length: 0.0 }), is_shorter)
  loop {
    chain = chains.pop(is_shorter) else panic("a wider vehicle is stopped")
    Obstacle { span, to_right, .. } = obstacles[chain.last]
    if to_right <= fits {
      return if fits == 0 { span } else { obstacles[chain.first].span }
    }

    waiting.take_near(span, fits + 1, edit next)
    while next.pop() is some(last) {
      (a, b) = (frame.middle_of(span), frame.middle_of(obstacles[last].span))
      length = chain.length + grid.precise_length(a - b)
      chains.push(Chain { first: chain.first, last, length }, is_shorter)
    }
  }
}

// An ordinary street has so few obstacles that it's quicker to compare each with all the others, in
// vector lanes. They have to be within this many cells of the first, so that squares fit in a lane.
const max_distance = 16_000
const max_obstacles = 16_000
const lanes = 16

type Coordinate = i32 where -max_distance <= it <= max_distance

// A gap in cells, squared.
type Square = i32 where it >= 0

// Sixteen obstacles. `waiting` has a bit for each that no chain has reached yet, and `nearest` is
// its narrowest gap to one that has been reached.
data Group {
  row: [Coordinate; lanes] = [0; lanes],
  from: [Coordinate; lanes] = [0; lanes],
  to: [Coordinate; lanes] = [0; lanes],
  to_left: [i32; lanes] = [0; lanes],
  nearest: [Square; lanes] = [i32.max_value(); lanes],
  waiting: u16 = 0,
}

fn groups_of(obstacles: [Obstacle]) -> List<Group>? {
  if obstacles.size > max_obstacles { return none }
  origin = obstacles[0].span
  var groups = List.filled(obstacles.size.ceil_div(lanes), Group {})
  for i, obstacle in obstacles {
    edit group = groups[i / lanes]
    k = i % lanes
    group.row[k] = try Coordinate.of(obstacle.span.row - origin.row)
    group.from[k] = try Coordinate.of(obstacle.span.from - origin.from)
    group.to[k] = try Coordinate.of(obstacle.span.to - origin.from)
    group.to_left[k] = try i32.of(obstacle.to_left)
    group.waiting |= u16(1) << k
  }

  groups
}

fn millimetres_of(square: Int, frame: Frame) -> Int { frame.millimetres(F64(square).sqrt()) }

// Returns the smallest square whose gap is at least `width`, or more than any that's measured.
fn square_for(width: Int, frame: Frame) -> Square {
  cells = (F64(width) - 0.001) / (frame.cell_size * 1000.0)
  var square = (cells * cells).to_int_clamped(0, i32.max_value())
  while square > 0 and millimetres_of(square - 1, frame) >= width { square -= 1 }
  while square < i32.max_value() and millimetres_of(square, frame) < width { square += 1 }
  Square(square)
}

// Marks the lanes of a mask as reached, and adds those that weren't already to `pending`.
inline fn Group.reach(edit self, mask: u16, first: Int, edit pending: List<Int>) {
  var reached = u64(mask & @waiting)
  @waiting &= ~mask
  while reached != 0 {
    pending.push(first + reached.trailing_zeros())
    reached = masks.clear_first_set_bit(reached)
  }
}

// Reaches the obstacles whose gap to the one at `index` has a square under `limit`.
inline fn spread(edit groups: [Group], index: Size, limit: Square, edit pending: List<Int>) {
  (own, lane) = (index / lanes, index % lanes)
  (row, from, to) = (groups[own].row[lane], groups[own].from[lane], groups[own].to[lane])
  for number in 0..groups.size {
    edit group = groups[number]
    if group.waiting == 0 { continue }
    var squares = [Square(0); lanes]
    for k in 0..lanes {
      across: i32 = max(max(from - group.to[k], group.from[k] - to), 0)
      down: i32 = max(max(row - group.row[k], group.row[k] - row) - 1, 0)
      squares[k] = across * across + down * down
    }

    for k in 0..lanes { group.nearest[k] = min(group.nearest[k], squares[k]) }
    mask = masks.bitmask_x16(k => squares[k] < limit)
    if mask & group.waiting != 0 { group.reach(mask, number * lanes, edit pending) }
  }
}

// Grows the chains from the left kerb, and widens the vehicle only when they can't grow further.
simd fn widest(
  take groups: List<Group>,
  obstacles: [Obstacle],
  street_width: Width,
  frame: Frame,
) -> Int {
  var best: Int = street_width, pending = List<Int>()
  for obstacle in obstacles { best = min(best, max(obstacle.to_left, obstacle.to_right)) }
  loop {
    var to_left = [i32.max_value(); lanes], nearest = [i32.max_value(); lanes]
    for group in groups {
      for k in 0..lanes {
        is_waiting = (i32(group.waiting) >> k) & 1 != 0
        to_left[k] = min(to_left[k], if is_waiting { group.to_left[k] } else { i32.max_value() })
        nearest[k] = min(nearest[k], if is_waiting { group.nearest[k] } else { i32.max_value() })
      }
    }

    var least_left = i32.max_value(), least_square = i32.max_value()
    for k in 0..lanes { least_left = min(least_left, to_left[k]) }
    for k in 0..lanes { least_square = min(least_square, nearest[k]) }
    var fits = Int(least_left)
    if least_square < i32.max_value() { fits = min(fits, millimetres_of(least_square, frame)) }
    if fits >= best { return best }

    (limit, reach) = (square_for(fits + 1, frame), i32(fits))
    for number in 0..groups.size {
      edit group = groups[number]
      mask = masks.bitmask_x16(k => (group.to_left[k] <= reach) | (group.nearest[k] < limit))
      group.reach(mask, number * lanes, edit pending)
    }

    while pending.pop() is some(i) {
      if obstacles[i].to_right <= fits { return fits }
      best = min(best, obstacles[i].to_right)
      spread(edit groups, i, limit, edit pending)
    }
  }
}

pub fn width_left(obstacles: [Obstacle], street_width: Width, frame: Frame) -> Int {
  if obstacles.is_empty() { return street_width }
  if take groups_of(obstacles) is some(groups) {
    widest(groups, obstacles, street_width, frame)
  } else {
    widest_by_trial(obstacles, street_width, frame)
  }
}
