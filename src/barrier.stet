// Finds the widest vehicle that can get past the obstacles in a street.
//
// A vehicle is stopped exactly when a chain of obstacles leads from one kerb to the other, and
// every gap in the chain is too narrow for it. Measuring straight across the street would miss two
// heaps that each cover half of it, one just after the other.
import masks
import ./grid { Frame, Span }
import ./streets { Width }

// Its distances from the two kerbs are in millimetres.
pub data Obstacle { span: Span, to_left: Size, to_right: Size }

// The pinch is one of the obstacles where the street is narrowest, if any narrows it.
pub data Clearance { width: Int, pinch: Span? }

fn gap(a: Span, b: Span, frame: Frame) -> Int {
  across = F64(max(max(a.from - b.to, b.from - a.to), 0))
  down = F64(max((a.row - b.row).abs() - 1, 0))
  frame.millimetres((across * across + down * down).sqrt())
}

// Two obstacles with a gap that's narrower than `width` are in the same square tile of this side,
// or in neighbouring ones.
fn tile_side(width: Int, frame: Frame) -> Int {
  var side = 8
  while frame.millimetres(F64(side)) < width { side *= 2 }
  side
}

// The obstacles that no chain has reached yet, in tiles that suit vehicles up to some width.
type Waiting { side: Int, tiles: Map<(Int, Int), List<Int>>, is_reached: List<Bool> }

fn Waiting.new(obstacles: [Obstacle], max_width: Int, frame: Frame) -> Waiting {
  side = tile_side(max_width, frame)
  var tiles = Map<(Int, Int), List<Int>>()
  for i, Obstacle { span, .. } in obstacles {
    for x in span.from.floor_div(side)..=(span.to - 1).floor_div(side) {
      tiles.get_or_insert((x, span.row.floor_div(side)), []).push(i)
    }
  }

  Waiting { side, tiles, is_reached: List.filled(obstacles.size, false) }
}

// Takes out and returns those that a vehicle of this width can't pass on their left.
fn Waiting.reach_from_kerb(edit self, obstacles: [Obstacle], width: Int) -> List<Int> {
  var found = List<Int>()
  for i, obstacle in obstacles {
    if obstacle.to_left < width and not replace(edit @is_reached[i], true) { found.push(i) }
  }

  found
}

// Takes out those whose gap to a span is narrower than `width`, and calls `f` with each.
fn Waiting.reach(
  edit self,
  span: Span,
  obstacles: [Obstacle],
  width: Int,
  frame: Frame,
  f: fn(Int),
) {
  for y in span.row.floor_div(@side) - 1..=span.row.floor_div(@side) + 1 {
    for x in span.from.floor_div(@side) - 1..=(span.to - 1).floor_div(@side) + 1 {
      edit tile = @tiles.get((x, y)) else continue
      for other in tile {
        if not @is_reached[other] and gap(span, obstacles[other].span, frame) < width {
          @is_reached[other] = true
          f(other)
        }
      }

      tile.retain(other => not @is_reached[other])
    }
  }
}

// Takes out and returns all that a vehicle has to keep on its left, or none if it's stopped.
fn Waiting.left_side(edit self, obstacles: [Obstacle], width: Int, frame: Frame) -> List<Int>? {
  var found = List<Int>(), pending = @reach_from_kerb(obstacles, width)
  while pending.pop() is some(i) {
    if obstacles[i].to_right < width { return none }
    found.push(i)
    @reach(obstacles[i].span, obstacles, width, frame, other => pending.push(other))
  }

  found
}

// Tries widths until it has the widest that fits. This suits a street of any size.
fn widest_by_trial(obstacles: [Obstacle], street_width: Width, frame: Frame) -> Int {
  var fits = 0, too_wide = street_width + 1
  while fits + 1 < too_wide {
    width = (fits + too_wide) / 2
    var waiting = Waiting(obstacles, width, frame)
    if waiting.left_side(obstacles, width, frame) is none { too_wide = width } else { fits = width }
  }

  fits
}

// Its ends are positions among the obstacles, and its length is in metres.
data Chain { first: Int, last: Int, length: F64 }

fn is_shorter(a: Chain, b: Chain) -> Bool { (a.length, a.last) < (b.length, b.last) }

// Returns an obstacle that the widest vehicle has to brush past. It's the start of a chain that
// leads from that vehicle's left side to the right kerb, and stops any that's wider. If the street
// is walled off, it's the chain's end. Short chains grow first, so that none wanders along the
// rubble at the right kerb.
fn pinch_of(obstacles: [Obstacle], fits: Int, frame: Frame) -> Span {
  var waiting = Waiting(obstacles, fits + 1, frame)
  left = waiting.left_side(obstacles, fits, frame) else panic("that vehicle gets through")
  starts = left + waiting.reach_from_kerb(obstacles, fits + 1)
  var chains = Heap.of(starts.map(i => Chain { first: i, last: i, length: 0.0 }), is_shorter)
  loop {
    chain = chains.pop(is_shorter) else panic("a wider vehicle is stopped")
    Obstacle { span, to_right, .. } = obstacles[chain.last]
    if to_right <= fits {
      return if fits == 0 { span } else { obstacles[chain.first].span }
    }

    waiting.reach(span, obstacles, fits + 1, frame, last => {
      (a, b) = (frame.middle_of(span), frame.middle_of(obstacles[last].span))
      length = chain.length + (a.x - b.x).hypot(a.y - b.y)
      chains.push(Chain { first: chain.first, last, length }, is_shorter)
    })
  }
}

// An ordinary street has so few obstacles that it's quicker to compare each with all the others, in
// vector lanes. They have to be within this many cells of the first, so that squares fit in a lane.
const max_distance = 16_000
const max_obstacles = 16_000
const lanes = 16

type Coordinate = i32 where -max_distance <= it <= max_distance

// A gap in cells, squared.
type Square = i32 where it >= 0

// Sixteen obstacles. `waiting` has a bit for each that no chain has reached yet, and `nearest` is
// its narrowest gap to one that has been reached.
data Group {
  row: [Coordinate; lanes] = [0; lanes],
  from: [Coordinate; lanes] = [0; lanes],
  to: [Coordinate; lanes] = [0; lanes],
  to_left: [i32; lanes] = [0; lanes],
  nearest: [Square; lanes] = [i32.max_value(); lanes],
  waiting: u16 = 0,
}

fn groups_of(obstacles: [Obstacle]) -> List<Group>? {
  if obstacles.size > max_obstacles { return none }
  origin = obstacles[0].span
  var groups = List.filled(obstacles.size.ceil_div(lanes), Group {})
  for i, obstacle in obstacles {
    edit group = groups[i / lanes]
    k = i % lanes
    group.row[k] = try Coordinate.of(obstacle.span.row - origin.row)
    group.from[k] = try Coordinate.of(obstacle.span.from - origin.from)
    group.to[k] = try Coordinate.of(obstacle.span.to - origin.from)
    group.to_left[k] = try i32.of(obstacle.to_left)
    group.waiting |= u16(1) << k
  }

  groups
}

fn millimetres_of(square: Int, frame: Frame) -> Int { frame.millimetres(F64(square).sqrt()) }

// Returns the smallest square whose gap is at least `width`, or more than any that's measured.
fn square_for(width: Int, frame: Frame) -> Square {
  cells = (F64(width) - 0.001) / (frame.cell_size * 1000.0)
  var square = (cells * cells).to_int_clamped(0, i32.max_value())
  while square > 0 and millimetres_of(square - 1, frame) >= width { square -= 1 }
  while square < i32.max_value() and millimetres_of(square, frame) < width { square += 1 }
  Square(square)
}

// Marks the lanes of a mask as reached, and adds those that weren't already to `pending`.
inline fn Group.reach(edit self, mask: u16, first: Int, edit pending: List<Int>) {
  var reached = u64(mask & @waiting)
  @waiting &= ~mask
  while reached != 0 {
    pending.push(first + reached.trailing_zeros())
    reached = masks.clear_first_set_bit(reached)
  }
}

// Reaches the obstacles whose gap to the one at `index` has a square under `limit`.
inline fn spread(edit groups: [Group], index: Size, limit: Square, edit pending: List<Int>) {
  (own, lane) = (index / lanes, index % lanes)
  (row, from, to) = (groups[own].row[lane], groups[own].from[lane], groups[own].to[lane])
  for number in 0..groups.size {
    edit group = groups[number]
    if group.waiting == 0 { continue }
    var squares = [Square(0); lanes]
    for k in 0..lanes {
      across: i32 = max(max(from - group.to[k], group.from[k] - to), 0)
      down: i32 = max(max(row - group.row[k], group.row[k] - row) - 1, 0)
      squares[k] = across * across + down * down
    }

    for k in 0..lanes { group.nearest[k] = min(group.nearest[k], squares[k]) }
    mask = masks.bitmask_x16(k => squares[k] < limit)
    if mask & group.waiting != 0 { group.reach(mask, number * lanes, edit pending) }
  }
}

// Grows the chains from the left kerb, and widens the vehicle only when they can't grow further.
simd fn widest(
  take groups: List<Group>,
  obstacles: [Obstacle],
  street_width: Width,
  frame: Frame,
) -> Int {
  var best: Int = street_width, pending = List<Int>()
  for obstacle in obstacles { best = min(best, max(obstacle.to_left, obstacle.to_right)) }
  loop {
    var to_left = [i32.max_value(); lanes], nearest = [i32.max_value(); lanes]
    for group in groups {
      for k in 0..lanes {
        is_waiting = (i32(group.waiting) >> k) & 1 != 0
        to_left[k] = min(to_left[k], if is_waiting { group.to_left[k] } else { i32.max_value() })
        nearest[k] = min(nearest[k], if is_waiting { group.nearest[k] } else { i32.max_value() })
      }
    }

    var least_left = i32.max_value(), least_square = i32.max_value()
    for k in 0..lanes { least_left = min(least_left, to_left[k]) }
    for k in 0..lanes { least_square = min(least_square, nearest[k]) }
    var fits = Int(least_left)
    if least_square < i32.max_value() { fits = min(fits, millimetres_of(least_square, frame)) }
    if fits >= best { return best }

    (limit, reach) = (square_for(fits + 1, frame), i32(fits))
    for number in 0..groups.size {
      edit group = groups[number]
      mask = masks.bitmask_x16(k => (group.to_left[k] <= reach) | (group.nearest[k] < limit))
      group.reach(mask, number * lanes, edit pending)
    }

    while pending.pop() is some(i) {
      if obstacles[i].to_right <= fits { return fits }
      best = min(best, obstacles[i].to_right)
      spread(edit groups, i, limit, edit pending)
    }
  }
}

pub fn clearance(obstacles: [Obstacle], street_width: Width, frame: Frame) -> Clearance {
  if obstacles.is_empty() { return Clearance { width: street_width, pinch: none } }
  width = if take groups_of(obstacles) is some(groups) {
    widest(groups, obstacles, street_width, frame)
  } else {
    widest_by_trial(obstacles, street_width, frame)
  }

  if width == street_width { return Clearance { width, pinch: none } }
  Clearance { width, pinch: pinch_of(obstacles, width, frame) }
}
