// Measures the way through a join, which runs along two or more streets. `measure` says what a
// vehicle has to pass.
import ./class_map { ClassMap }
import ./grid { Point, Span, first_centre }
import ./mixed_width_obstacles { EndsToReach, Kerbs, Roadway }
import ./one_width_obstacles
import ./streets { Width }
import ./width_left { WidthLeft }

// Some of one street's centre line. It's onward if it's beyond the join's own two streets.
pub data Stretch { width: Width, line: List<Point>, is_onward: Bool = false }

// Returns the width that's left at a join, or none if its ground is so clear that it's no worse
// than its streets for a vehicle of up to the widest width. A vehicle has to get through all of
// these:
//
// 1. The whole way, which has to be on the map.
// 2. The join's own two streets, if the way carries on into others. It might otherwise get onto an
//    onward street, and yet be cut off from one of those two.
//
// It gets through each if it can keep to a strip that's as wide as the narrowest street.
// Failing that, it may use the whole of a wider street, if it can get between both pairs of kerbs:
//
// a. Those that go straight on past the way's ends.
// b. Those that stop at an end of the join's own streets that turns back. Going straight on from
//    there can lead round a barrier, or cover the kerb that it rests on. These can't stand in for
//    the first, since they may let a vehicle overhang that end.
pub fn measure(stretches: [Stretch], widest: Width, map: ClassMap) -> WidthLeft? {
  if is_clear_between(stretches, widest, map) { return none }
  way = Way.of(stretches)
  left = way.width_left(map)
  own = stretches.filter(stretch => not stretch.is_onward)
  if own.size == stretches.size or is_clear_between(own, widest, map) { return left }
  left.narrower(way.cut_to(own).width_left(map))
}

// Each leg of the line has its own width. It's mixed if any is wider than the narrowest street. A
// vehicle needn't reach an end that's in an onward street.
data Way {
  line: List<Point>,
  widths: List<Width>,
  narrowest: Width,
  is_mixed: Bool,
  to_reach: EndsToReach,
}

// Leaves out as much of the line's start as only leads toward a place.
fn start_beside(edit line: List<Point>, place: Point) {
  while line is [a, b, ..] {
    (along, whole) = ((place - a).dot(b - a), (b - a).length_squared())
    if along < whole {
      if along > 0.0 { line[0] = a.mix(b, along / whole) }
      return
    }

    _ = line.remove(0)
  }
}

// Streets that overshoot each other would make the way go back along itself, which makes the
// width there unknown. The narrower is cut back first.
fn cut_overshoot(edit before: Stretch, edit after: Stretch) {
  before.line.reverse()
  if before.width < after.width { start_beside(edit before.line, after.line[0]) }
  start_beside(edit after.line, before.line[0])
  start_beside(edit before.line, after.line[0])
  before.line.reverse()
}

// A gap between two stretches is as wide as the narrower. Points within a millimetre are merged.
fn Way.of(take stretches: List<Stretch>) -> Way {
  for k in 1..stretches.size { cut_overshoot(edit stretches[k - 1], edit stretches[k]) }
  var line: List<Point> = [stretches[0].line[0]], widths = List<Width>()
  for k, stretch in stretches {
    for i, place in stretch.line {
      if grid.distance(line[widths.size], place) < 0.001 { continue }
      line.push(place)
      widths.push(if i == 0 { min(stretches[k - 1].width, stretch.width) } else { stretch.width })
    }
  }

  narrowest = stretches.map(stretch => stretch.width).min() else panic("a way has stretches")
  is_mixed = widths.any(width => width > narrowest)
  to_reach = EndsToReach {
    start: not stretches[0].is_onward,
    end: not stretches[stretches.size - 1].is_onward,
  }

  Way { line, widths, narrowest, is_mixed, to_reach }
}

// Returns a way of just some of this one's stretches. It's measured as this one is, so that a bend
// isn't understated any more than it is here.
fn Way.cut_to(self, stretches: [Stretch]) -> Way {
  Way { ..Way.of(stretches), narrowest: @narrowest, is_mixed: @is_mixed }
}

fn Way.width_left(self, map: ClassMap) -> WidthLeft {
  found = one_width_obstacles.along(@line, @narrowest, map)
  var left = WidthLeft.past(found, @narrowest, map.frame)
  if @is_mixed and left.at_least < @narrowest { left = left.wider(@width_on_all_ground(map)) }
  left.within_map([@line], map.frame)
}

fn Way.width_on_all_ground(self, map: ClassMap) -> WidthLeft {
  roadway = Roadway(@line, @widths)
  left = @width_between(roadway.straight_on(), roadway, map)
  kerbs = roadway.rounded_off(@to_reach) else return left
  left.narrower(@width_between(kerbs, roadway, map))
}

fn Way.width_between(self, kerbs: Kerbs, roadway: Roadway, map: ClassMap) -> WidthLeft {
  left = WidthLeft.past(roadway.obstacles(kerbs, @narrowest, map), @narrowest, map.frame)
  if kerbs.is_tangled { left.maybe_closed() } else { left }
}

// Says that the way is just two streets, with so much unchanged ground round their join that a
// vehicle of up to this width can leave either kerb of one, and cross to the other in the middle.
fn is_clear_between(stretches: [Stretch], widest: Width, map: ClassMap) -> Bool {
  [before, after] = stretches else return false
  (end, frame) = (before.line[before.line.size - 1], map.frame)
  half_street = F64(max(before.width, after.width)) / 2000.0
  half_vehicle = F64(min(widest, min(before.width, after.width))) / 2000.0
  room = (half_street - half_vehicle).hypot(half_vehicle) + half_vehicle
  metres = room + grid.distance(end, after.line[0])

  // A cell more takes in those that are only partly in the circle.
  (middle, radius) = (frame.to_cells(end), metres / frame.cell_size + 1.0)
  var is_clear = true
  for row in first_centre(middle.y - radius)..first_centre(middle.y + radius) {
    down = F64(row) + 0.5 - middle.y
    across = max(radius * radius - down * down, 0.0).sqrt()
    span = Span { row, from: first_centre(middle.x - across), to: first_centre(middle.x + across) }
    if span.from < span.to {
      map.each_run(span, (_, _, _) => { is_clear = false })
    }

    if not is_clear { return false }
  }

  true
}
