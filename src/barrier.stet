// Finds the widest vehicle that can get past the obstacles in a street.
//
// A vehicle is stopped exactly when a chain of obstacles leads from one kerb to the other, and
// every gap in the chain is too narrow for it. Measuring straight across the street would miss two
// heaps that each cover half of it, one just after the other.
import masks
import ./grid { Frame, Span }
import ./streets { Width }

// Its distances from the two kerbs are in millimetres.
pub data Obstacle { span: Span, to_left: Size, to_right: Size }

// The pinch is one of the obstacles where the street is narrowest, if any narrows it.
pub data Clearance { width: Int, pinch: Span? }

fn gap(a: Span, b: Span, frame: Frame) -> Int {
  across = F64(max(max(a.from - b.to, b.from - a.to), 0))
  down = F64(max((a.row - b.row).abs() - 1, 0))
  frame.millimetres((across * across + down * down).sqrt())
}

// Two obstacles with a gap that's narrower than `width` are in the same square tile of this side,
// or in neighbouring ones.
fn tile_side(width: Int, frame: Frame) -> Int {
  var side = 8
  while frame.millimetres(F64(side)) < width { side *= 2 }
  side
}

// Returns the last obstacle of a chain that stops a vehicle of this width.
fn find_barrier(obstacles: [Obstacle], width: Int, frame: Frame) -> Span? {
  side = tile_side(width, frame)
  var is_reached = obstacles.map(obstacle => obstacle.to_left < width)
  var pending = List<Int>(), tiles = Map<(Int, Int), List<Int>>()
  for i, obstacle in obstacles {
    span = obstacle.span
    if is_reached[i] {
      pending.push(i)
      continue
    }

    for x in span.from.floor_div(side)..=(span.to - 1).floor_div(side) {
      tiles.get_or_insert((x, span.row.floor_div(side)), []).push(i)
    }
  }

  while pending.pop() is some(i) {
    span = obstacles[i].span
    if obstacles[i].to_right < width { return span }
    for y in span.row.floor_div(side) - 1..=span.row.floor_div(side) + 1 {
      for x in span.from.floor_div(side) - 1..=(span.to - 1).floor_div(side) + 1 {
        edit tile = tiles.get((x, y)) else continue
        for other in tile {
          if not is_reached[other] and gap(span, obstacles[other].span, frame) < width {
            is_reached[other] = true
            pending.push(other)
          }
        }

        tile.retain(other => not is_reached[other])
      }
    }
  }

  none
}

// Tries widths until it has the widest that fits. This suits a street of any size.
fn clearance_by_tiles(obstacles: [Obstacle], street_width: Width, frame: Frame) -> Clearance {
  var fits = 0, too_wide = street_width + 1, pinch: Span? = none
  while fits + 1 < too_wide {
    width = (fits + too_wide) / 2
    if find_barrier(obstacles, width, frame) is some(span) {
      (too_wide, pinch) = (width, span)
    } else {
      fits = width
    }
  }

  Clearance { width: fits, pinch }
}

// An ordinary street has so few obstacles that it's quicker to compare each with all the others, in
// vector lanes. They have to be within this many cells of the first, so that squares fit in a lane.
const max_distance = 16_000
const max_obstacles = 16_000
const lanes = 16

type Coordinate = i32 where -max_distance <= it <= max_distance

// A gap in cells, squared.
type Square = i32 where it >= 0

// Sixteen obstacles. `waiting` has a bit for each that no chain has reached yet, and `nearest` is
// its narrowest gap to one that has been reached.
data Group {
  row: [Coordinate; lanes] = [0; lanes],
  from: [Coordinate; lanes] = [0; lanes],
  to: [Coordinate; lanes] = [0; lanes],
  to_left: [i32; lanes] = [0; lanes],
  nearest: [Square; lanes] = [i32.max_value(); lanes],
  waiting: u16 = 0,
}

fn groups_of(obstacles: [Obstacle]) -> List<Group>? {
  if obstacles.size > max_obstacles { return none }
  origin = obstacles[0].span
  var groups = List.filled(obstacles.size.ceil_div(lanes), Group {})
  for i, obstacle in obstacles {
    edit group = groups[i / lanes]
    k = i % lanes
    group.row[k] = try Coordinate.of(obstacle.span.row - origin.row)
    group.from[k] = try Coordinate.of(obstacle.span.from - origin.from)
    group.to[k] = try Coordinate.of(obstacle.span.to - origin.from)
    group.to_left[k] = try i32.of(obstacle.to_left)
    group.waiting |= u16(1) << k
  }

  groups
}

fn millimetres_of(square: Int, frame: Frame) -> Int { frame.millimetres(F64(square).sqrt()) }

// Returns the smallest square whose gap is at least `width`, or more than any that's measured.
fn square_for(width: Int, frame: Frame) -> Square {
  cells = (F64(width) - 0.001) / (frame.cell_size * 1000.0)
  var square = (cells * cells).to_int_clamped(0, i32.max_value())
  while square > 0 and millimetres_of(square - 1, frame) >= width { square -= 1 }
  while square < i32.max_value() and millimetres_of(square, frame) < width { square += 1 }
  Square(square)
}

// Marks the lanes of a mask as reached, and adds those that weren't already to `pending`.
inline fn Group.reach(edit self, mask: u16, first: Int, edit pending: List<Int>) {
  var reached = u64(mask & @waiting)
  @waiting &= ~mask
  while reached != 0 {
    pending.push(first + reached.trailing_zeros())
    reached = masks.clear_first_set_bit(reached)
  }
}

// Reaches the obstacles whose gap to the one at `index` has a square under `limit`.
inline fn spread(edit groups: [Group], index: Size, limit: Square, edit pending: List<Int>) {
  (own, lane) = (index / lanes, index % lanes)
  (row, from, to) = (groups[own].row[lane], groups[own].from[lane], groups[own].to[lane])
  for number in 0..groups.size {
    edit group = groups[number]
    if group.waiting == 0 { continue }
    var squares = [Square(0); lanes]
    for k in 0..lanes {
      across: i32 = max(max(from - group.to[k], group.from[k] - to), 0)
      down: i32 = max(max(row - group.row[k], group.row[k] - row) - 1, 0)
      squares[k] = across * across + down * down
    }

    for k in 0..lanes { group.nearest[k] = min(group.nearest[k], squares[k]) }
    mask = masks.bitmask_x16(k => squares[k] < limit)
    if mask & group.waiting != 0 { group.reach(mask, number * lanes, edit pending) }
  }
}

// Grows the chains from the left kerb, and widens the vehicle only when they can't grow further.
simd fn widest(
  take groups: List<Group>,
  obstacles: [Obstacle],
  street_width: Width,
  frame: Frame,
) -> Int {
  var best: Int = street_width, pending = List<Int>()
  for obstacle in obstacles { best = min(best, max(obstacle.to_left, obstacle.to_right)) }
  loop {
    var to_left = [i32.max_value(); lanes], nearest = [i32.max_value(); lanes]
    for group in groups {
      for k in 0..lanes {
        is_waiting = (i32(group.waiting) >> k) & 1 != 0
        to_left[k] = min(to_left[k], if is_waiting { group.to_left[k] } else { i32.max_value() })
        nearest[k] = min(nearest[k], if is_waiting { group.nearest[k] } else { i32.max_value() })
      }
    }

    var least_left = i32.max_value(), least_square = i32.max_value()
    for k in 0..lanes { least_left = min(least_left, to_left[k]) }
    for k in 0..lanes { least_square = min(least_square, nearest[k]) }
    var fits = Int(least_left)
    if least_square < i32.max_value() { fits = min(fits, millimetres_of(least_square, frame)) }
    if fits >= best { return best }

    (limit, reach) = (square_for(fits + 1, frame), i32(fits))
    for number in 0..groups.size {
      edit group = groups[number]
      mask = masks.bitmask_x16(k => (group.to_left[k] <= reach) | (group.nearest[k] < limit))
      group.reach(mask, number * lanes, edit pending)
    }

    while pending.pop() is some(i) {
      if obstacles[i].to_right <= fits { return fits }
      best = min(best, obstacles[i].to_right)
      spread(edit groups, i, limit, edit pending)
    }
  }
}

// Returns what `find_barrier` does, by following the chains in the same order.
simd fn pinch_of(
  take groups: List<Group>,
  obstacles: [Obstacle],
  width: Int,
  frame: Frame,
) -> Span? {
  (limit, shift) = (square_for(width, frame), tile_side(width, frame).trailing_zeros())
  var pending = List<Int>()
  for number in 0..groups.size {
    edit group = groups[number]
    group.reach(masks.bitmask_x16(k => group.to_left[k] < width), number * lanes, edit pending)
  }

  while pending.pop() is some(i) {
    if obstacles[i].to_right < width { return obstacles[i].span }
    (had, first_tile) = (pending.size, (obstacles[i].span.from >> shift) - 1)
    spread(edit groups, i, limit, edit pending)
    if pending.size - had > 1 {
      pending[had..].sort_by(other => {
        span = obstacles[other].span
        (span.row >> shift, max(span.from >> shift, first_tile))
      })
    }
  }

  none
}

pub fn clearance(obstacles: [Obstacle], street_width: Width, frame: Frame) -> Clearance {
  if obstacles.is_empty() { return Clearance { width: street_width, pinch: none } }
  groups = groups_of(obstacles) else return clearance_by_tiles(obstacles, street_width, frame)
  width = widest(groups, obstacles, street_width, frame)
  if width == street_width { return Clearance { width, pinch: none } }
  Clearance { width, pinch: pinch_of(groups, obstacles, width + 1, frame) }
}
