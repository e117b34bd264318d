// Finds the cells that aren't known to be unchanged in a street or a way of one width, and how far
// each is from the kerbs. Its offset from the centre line says that.
//
// A street is a rectangle along each leg of its centre line, with a wedge to round the outside of
// each bend. A cell counts if any part of it is in the street. Everything is measured in cells.
import ./barrier { Obstacle }
import ./cells { Class }
import ./class_map { ClassMap }
import ./grid { Frame, Point, Span, first_centre }
import ./streets { Width }

// Distances that differ by less than this are the same, apart from rounding.
const hair = 1e-6

// The farthest that a cell reaches from its centre.
const half_diagonal = F64(0.5).sqrt()

// `inward` and `onward` are the directions of the legs before and after. All have a length of 1.
data Leg { start: Point, direction: Point, length: F64, inward: Point?, onward: Point? }

// Where a cell lies across the street: its centre's distance to the right of the centre line, and
// how far it reaches to each side of that. It's `at_bend` if another leg affects those.
data Placement { column: Int, class: Class, offset: F64, reach: F64, at_bend: Bool }

// The changed cells are fallen or buried, so they're in a vehicle's way. The uncertain ones may be,
// and are unknown, doubtful or patchy.
pub data Obstacles { changed: List<Obstacle> = [], uncertain: List<Obstacle> = [] }

pub fn Obstacles.all(self) -> List<Obstacle> { @changed + @uncertain }

fn legs_of(line: [Point]) -> List<Leg> {
  var legs = List<Leg>()
  for i in 1..line.size {
    step = line[i] - line[i - 1]
    length = step.length()
    if length == 0.0 { continue }
    direction = step / length
    inward = legs.last()?.direction
    if not legs.is_empty() { legs[legs.size - 1].onward = direction }
    legs.push(Leg { start: line[i - 1], direction, length, inward, onward: none })
  }

  if legs.size > 1 and line.first() == line.last() {
    legs[legs.size - 1].onward = legs[0].direction
    legs[0].inward = legs[legs.size - 1].direction
  }

  legs
}

// A line has to turn through half a circle before it can run into itself. One that goes back along
// itself turns by just that, or by a degree less if its points were rounded.
fn may_meet_itself(legs: [Leg]) -> Bool {
  var heading = 0.0, least = 0.0, most = 0.0
  for i in 1..legs.size {
    (a, b) = (legs[i - 1].direction, legs[i].direction)
    heading += a.cross(b).atan2(a.dot(b))
    (least, most) = (min(least, heading), max(most, heading))
  }

  most - least > F64(179).to_radians()
}

// A cell is square, so it reaches as far along the street as across it.
fn reach_across(direction: Point) -> F64 { (direction.x.abs() + direction.y.abs()) / 2.0 }

// At least the reach across every direction between the two.
fn reach_at_bend(direction: Point, other: Point) -> F64 {
  turn = grid.precise_length(direction - other)
  min(reach_across(direction) + half_diagonal * turn, half_diagonal)
}

// Returns the step from the leg's start to a cell's centre.
inline fn Leg.step_to(self, row: Int, column: Int) -> Point {
  Point { x: F64(column) + 0.5, y: F64(row) + 0.5 } - @start
}

// Returns none unless the cell is beside this leg, or in the wedge at its end.
inline fn Leg.place(self, row: Int, column: Int, class: Class) -> Placement? {
  step = @step_to(row, column)
  along = step.dot(@direction)
  if along > @length and @onward is some(onward) {
    past = step - @direction.scale(@length)
    if past.dot(onward) > hair { return none }

    // Where the line goes straight on, a cell that's level with the point may be on either side.
    is_gentle = onward.dot(@direction) > 0.5
    turns_right = @direction.cross(onward) > 0.0
    is_left = if is_gentle { @direction.cross(past) < 0.0 } else { turns_right }
    offset = if is_left { -past.length() } else { past.length() }
    return Placement {
      column,
      class,
      offset,
      reach: reach_at_bend(@direction, onward),
      at_bend: true,
    }
  }

  if along < 0.0 and @inward is not none { return none }
  var reach = reach_across(@direction)
  if along + reach < hair or along - reach > @length - hair { return none }
  (passes_start, passes_end) = (along - reach < -hair, along + reach > @length + hair)
  if passes_start and @inward is some(inward) { reach = reach_at_bend(@direction, inward) }
  if passes_end and @onward is some(onward) {
    reach = max(reach, reach_at_bend(@direction, onward))
  }

  at_bend = (passes_start and @inward is not none) or (passes_end and @onward is not none)
  Placement { column, class, offset: @direction.cross(step), reach, at_bend }
}

// Returns none unless the cell is in the street.
inline fn Leg.place_within(
  self,
  half_width: F64,
  row: Int,
  column: Int,
  class: Class,
) -> Placement? {
  placement = try @place(row, column, class)
  if placement.offset.abs() - placement.reach < half_width - hair { placement } else { none }
}

// Returns spans with all the cells that are within `radius` of both this leg and the map, and more.
fn Leg.surroundings(self, radius: F64, frame: Frame) -> List<Span> {
  end_y = @start.y + @direction.y * @length
  top = max(min(@start.y, end_y), 0.0) - radius
  bottom = min(max(@start.y, end_y), F64(frame.rows)) + radius
  var spans = List<Span>()
  spans.reserve(max(first_centre(bottom) - first_centre(top), 0))
  for row in first_centre(top)..first_centre(bottom) {
    // This is the stretch of the leg that's near the row.
    down = F64(row) + 0.5 - @start.y
    (near, far) = if @direction.y == 0.0 {
      (0.0, @length)
    } else {
      ((down - radius) / @direction.y, (down + radius) / @direction.y)
    }

    a = @start.x + @direction.x * near.clamp(0.0, @length)
    b = @start.x + @direction.x * far.clamp(0.0, @length)
    from = first_centre(max(min(a, b), 0.0) - radius)
    to = first_centre(min(max(a, b), F64(frame.columns)) + radius)
    if from < to { spans.push(Span { row, from, to }) }
  }

  spans
}

// Returns a cell's offset if it's in the wedge on the inside of the bend at this leg's start. Only
// very short legs leave any of that outside their own rectangles.
fn Leg.inner_offset(self, half_width: F64, row: Int, column: Int) -> F64? {
  inward = try @inward
  step = @step_to(row, column)
  if step.dot(inward) >= 0.0 or step.dot(@direction) <= 0.0 { return none }
  distance = grid.precise_length(step)
  if distance - half_diagonal >= half_width { return none }
  turns_right = inward.cross(@direction) > 0.0
  if turns_right { distance } else { -distance }
}

// Where a street runs into itself, one leg's left kerb joins another's right, so the nearest leg
// doesn't say which kerb a cell leads to. All the width between its offsets is then unknown.
fn self_crossings(
  placements: [Placement],
  row: Int,
  legs: [Leg],
  half_width: F64,
) -> List<Placement> {
  var found = List<Placement>()
  bends = legs.filter(leg => (leg.start.y - F64(row)).abs() < half_width + 2.0)
  for column, cell in placements.group_by(placement => placement.column) {
    var sides = cell.map(placement => (placement.offset, placement.reach))
    for leg in bends {
      if leg.inner_offset(half_width, row, column) is some(offset) {
        sides.push((offset, half_diagonal))
      }
    }

    if sides.size == 1 { continue }
    var left = F64.infinity(), right = -F64.infinity()
    for (middle, half) in sides {
      (left, right) = (min(left, middle - half), max(right, middle + half))
    }

    (offset, reach) = ((left + right) / 2.0, (right - left) / 2.0)
    found.push(Placement { column, class: :unknown, offset, reach, at_bend: true })
  }

  found
}

// Leaves one placement for each cell, in order. Where legs overlap, the nearest gives the offset.
fn keep_nearest(edit placements: List<Placement>) {
  placements.sort_by_int(placement => placement.column)
  var nearest = List<Placement>()
  for placement in placements {
    if nearest.last() is some(last) and last.column == placement.column {
      is_nearer = placement.offset.abs() < last.offset.abs() - hair
      nearest[nearest.size - 1] = Placement {
        ..last,
        offset: if is_nearer { placement.offset } else { last.offset },
        reach: max(placement.reach, last.reach),
      }
    } else {
      nearest.push(placement)
    }
  }

  placements = nearest
}

// Rows are cut at each multiple of the street's width, so that an obstacle's middle says where it
// is. Returns the first cut that's at or past a column.
inline fn next_cut(column: Int, half_width: F64) -> Int {
  column + (-column).floor_mod(grid.whole((2.0 * half_width).ceil()))
}

// Joins the span to the last obstacle, if it's the next in that row and there's no cut between
// them.
inline fn add_span(edit obstacles: List<Obstacle>, next: Obstacle, half_width: F64) {
  if obstacles.last() is some(last)
      and (last.span.row, last.span.to) == (next.span.row, next.span.from)
      and next_cut(next.span.from, half_width) != next.span.from {
    obstacles[obstacles.size - 1] = Obstacle {
      span: Span { ..last.span, to: next.span.to },
      to_left: min(last.to_left, next.to_left),
      to_right: min(last.to_right, next.to_right),
    }
  } else {
    obstacles.push(next)
  }
}

// Adds the cells from `first` to `last`, which have the same class and reach. Their offsets have to
// go in one direction, so that the cell nearest to each kerb is one of those two.
inline fn Obstacles.add(
  edit self,
  row: Int,
  first: Placement,
  last: Placement,
  half_width: F64,
  frame: Frame,
) {
  (leftmost, rightmost) = if first.offset < last.offset {
    (first.offset, last.offset)
  } else {
    (last.offset, first.offset)
  }

  edit kind = if first.class.is_uncertain() { @uncertain } else { @changed }
  add_span(
    edit kind,
    Obstacle {
      span: Span { row, from: first.column, to: last.column + 1 },
      to_left: frame.millimetres(max(half_width + leftmost - first.reach, 0.0)),
      to_right: frame.millimetres(max(half_width - rightmost - first.reach, 0.0)),
    },
    half_width,
  )
}

// Adds a run of one class that only this leg is near. Away from its bends a leg is a rectangle, so
// the cells between two of its own are in it too.
simd fn Obstacles.add_run(
  edit self,
  run: Span,
  class: Class,
  leg: Leg,
  half_width: F64,
  frame: Frame,
) {
  var from = run.from, to = run.to
  while from < to {
    from += 1
    first = leg.place_within(half_width, run.row, from - 1, class) else continue
    var last = first
    while not first.at_bend and from < to {
      if leg.place_within(half_width, run.row, to - 1, class) is some(placement) {
        if not placement.at_bend { (last, from) = (placement, to) }
        break
      }

      to -= 1
    }

    @add(run.row, first, last, half_width, frame)
  }
}

// Cells off the map are unknown, but those that are far from it are left out.
simd fn along_cells(line: [Point], half_width: F64, map: ClassMap) -> Obstacles {
  legs = legs_of(line)
  may_meet = may_meet_itself(legs)
  var found = Obstacles {}
  var nearby = List<(Span, Int)>()
  for i, leg in legs {
    for span in leg.surroundings(half_width + 2.0, map.frame) { nearby.push((span, i)) }
  }

  if legs.size > 1 { nearby.sort_by_int(((span, _)) => span.row) }
  var placements = List<Placement>()
  for at, (span, i) in nearby {
    if at + 8 < nearby.size { map.prefetch(nearby[at + 8].0) }
    row = span.row
    ends_row = at + 1 == nearby.size or nearby[at + 1].0.row != row
    if ends_row and placements.is_empty() and not may_meet {
      map.each_run(span, (from, to, class) => {
        var start = from
        while start < to {
          end = min(next_cut(start + 1, half_width), to)
          found.add_run(Span { row, from: start, to: end }, class, legs[i], half_width, map.frame)
          start = end
        }
      })

      continue
    }

    map.each_run(span, (from, to, class) => {
      for column in from..to {
        if legs[i].place_within(half_width, row, column, class) is some(cell) {
          placements.push(cell)
        }
      }
    })

    if ends_row {
      may_cross = may_meet and not placements.is_empty()
      crossed = if may_cross { self_crossings(placements, row, legs, half_width) } else { [] }
      keep_nearest(edit placements)
      placements.append(crossed)
      for cell in placements { found.add(row, cell, cell, half_width, map.frame) }
      placements.clear()
    }
  }

  found
}

// The centre line is on the ground, in metres.
pub fn along(line: [Point], width: Width, map: ClassMap) -> Obstacles {
  half_width = F64(width) / 2000.0 / map.frame.cell_size
  along_cells(line.map(place => map.frame.to_cells(place)), half_width, map)
}
