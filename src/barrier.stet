// Finds the widest vehicle that can get past the obstacles in a street.
//
// A vehicle is stopped exactly when a chain of obstacles leads from one kerb to the other, and
// every gap in the chain is too narrow for it. Measuring straight across the street would miss two
// heaps that each cover half of it, one just after the other.
import ./grid { Frame, Span }

// Its distances from the two kerbs are in millimetres.
pub data Obstacle { span: Span, to_left: Size, to_right: Size }

// The pinch is one of the obstacles where the street is narrowest, if any narrows it.
pub data Clearance { width: Int, pinch: Span? }

fn gap(a: Span, b: Span, frame: Frame) -> Int {
  across = F64(max(max(a.from - b.to, b.from - a.to), 0))
  down = F64(max((a.row - b.row).abs() - 1, 0))
  frame.millimetres((across * across + down * down).sqrt())
}

// Returns the last obstacle of a chain that stops a vehicle of this width.
fn find_barrier(obstacles: [Obstacle], width: Int, frame: Frame) -> Span? {
  // Two obstacles with a narrow gap are in the same square tile, or in neighbouring ones.
  var side = 8
  while frame.millimetres(F64(side)) < width { side *= 2 }

  var is_reached = obstacles.map(obstacle => obstacle.to_left < width)
  var pending = List<Int>(), tiles = Map<(Int, Int), List<Int>>()
  for i, obstacle in obstacles {
    span = obstacle.span
    if is_reached[i] {
      pending.push(i)
      continue
    }

    for x in span.from.floor_div(side)..=(span.to - 1).floor_div(side) {
      tiles.get_or_insert((x, span.row.floor_div(side)), []).push(i)
    }
  }

  while pending.pop() is some(i) {
    span = obstacles[i].span
    if obstacles[i].to_right < width { return span }
    for y in span.row.floor_div(side) - 1..=span.row.floor_div(side) + 1 {
      for x in span.from.floor_div(side) - 1..=(span.to - 1).floor_div(side) + 1 {
        edit tile = tiles.get((x, y)) else continue
        for other in tile {
          if not is_reached[other] and gap(span, obstacles[other].span, frame) < width {
            is_reached[other] = true
            pending.push(other)
          }
        }

        tile.retain(other => not is_reached[other])
      }
    }
  }

  none
}

pub fn clearance(obstacles: [Obstacle], street_width: Size, frame: Frame) -> Clearance {
  var fits = 0, too_wide = street_width + 1, pinch: Span? = none
  while fits + 1 < too_wide {
    width = (fits + too_wide) / 2
    if find_barrier(obstacles, width, frame) is some(span) {
      (too_wide, pinch) = (width, span)
    } else {
      fits = width
    }
  }

  Clearance { width: fits, pinch }
}
