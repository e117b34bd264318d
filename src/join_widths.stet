// Judges the way through a join, which runs along two or more streets.
import ./class_map { ClassMap }
import ./one_width_obstacles
import ./grid { Point, Span, first_centre }
import ./mixed_width_obstacles
import ./streets { Width }
import ./width_left { WidthLeft }

// Some of one street's centre line. It's onward if it's beyond the join's own two streets.
pub data Stretch { width: Width, line: List<Point>, is_onward: Bool = false }

// Each leg of the line has its own width.
data Way { line: List<Point>, widths: List<Width> }

// Leaves out as much of the line's start as only leads toward a place.
fn start_beside(edit line: List<Point>, place: Point) {
  while line is [a, b, ..] {
    (along, whole) = ((place - a).dot(b - a), (b - a).length_squared())
    if along < whole {
      if along > 0.0 { line[0] = a.mix(b, along / whole) }
      return
    }

    _ = line.remove(0)
  }
}

// Streets that overshoot each other would make the way go back along itself, which makes the
// width there unknown. The narrower is cut back first.
fn cut_overshoot(edit before: Stretch, edit after: Stretch) {
  before.line.reverse()
  if before.width < after.width { start_beside(edit before.line, after.line[0]) }
  start_beside(edit after.line, before.line[0])
  start_beside(edit before.line, after.line[0])
  before.line.reverse()
}

// A gap between two stretches is as wide as the narrower. Points within a millimetre are merged.
fn Way.of(take stretches: List<Stretch>) -> Way {
  for k in 1..stretches.size { cut_overshoot(edit stretches[k - 1], edit stretches[k]) }
  var way = Way { line: [stretches[0].line[0]], widths: [] }
  for k, stretch in stretches {
    for i, place in stretch.line {
      if grid.distance(way.line[way.widths.size], place) < 0.001 { continue }
      way.line.push(place)
      way.widths.push(
        if i == 0 { min(stretches[k - 1].width, stretch.width) } else { stretch.width }
      )
    }
  }

  way
}

pub fn widths_left(stretches: [Stretch], map: ClassMap) -> WidthLeft {
  widths_left_in(stretches, stretches, map)
}

// Does that for some of a way's stretches. It's the whole way that decides how they're measured, so
// that a bend isn't understated any more than it is there.
pub fn widths_left_in(stretches: [Stretch], whole: [Stretch], map: ClassMap) -> WidthLeft {
  (way, frame) = (Way.of(stretches), map.frame)
  narrowest = whole.map(stretch => stretch.width).min() else panic("a way has stretches")
  var left = WidthLeft.past(one_width_obstacles.along(way.line, narrowest, map), narrowest, frame)

  // So far it's been one street of the narrowest width. A wider street may have a better way round.
  if left.at_least < narrowest and Way.of(whole).widths.any(width => width > narrowest) {
    var between_kerbs = WidthLeft.all_of(narrowest)
    own_ends = (not stretches[0].is_onward, not stretches[stretches.size - 1].is_onward)
    for traced in mixed_width_obstacles.along(way.line, way.widths, own_ends) {
      own = WidthLeft.past(traced.obstacles(narrowest, map), narrowest, frame)
      between_kerbs =
        between_kerbs.narrower(if traced.is_tangled { own.maybe_closed() } else { own })
    }

    left = left.wider(between_kerbs)
  }

  left.within_map([way.line], frame)
}

// Says that the way is just two streets, with so much unchanged ground round their join that a
// vehicle of up to this width can leave either kerb of one, and cross to the other in the middle.
pub fn is_clear_between(stretches: [Stretch], widest: Width, map: ClassMap) -> Bool {
  [before, after] = stretches else return false
  (end, frame) = (before.line[before.line.size - 1], map.frame)
  half_street = F64(max(before.width, after.width)) / 2000.0
  half_vehicle = F64(min(widest, min(before.width, after.width))) / 2000.0
  room = (half_street - half_vehicle).hypot(half_vehicle) + half_vehicle
  metres = room + grid.distance(end, after.line[0])

  // A cell more takes in those that are only partly in the circle.
  (middle, radius) = (frame.to_cells(end), metres / frame.cell_size + 1.0)
  var is_clear = true
  for row in first_centre(middle.y - radius)..first_centre(middle.y + radius) {
    down = F64(row) + 0.5 - middle.y
    across = max(radius * radius - down * down, 0.0).sqrt()
    span = Span { row, from: first_centre(middle.x - across), to: first_centre(middle.x + across) }
    if span.from < span.to {
      map.each_run(span, (_, _, _) => { is_clear = false })
    }

    if not is_clear { return false }
  }

  true
}
