// Finds the obstacles in a way whose width changes, and how far each is from the kerbs.
//
// A cell's offset from the centre line doesn't say that, since rubble in a wide street can close
// the mouth of a narrow one without touching its own kerbs. So this traces the kerbs, as the edge
// of the ground that the legs and the bends cover. Everything is in metres from the way's start.
import math { pi }
import ./barrier { Obstacle }
import ./class_map { ClassMap }
import ./grid { Frame, Point, Span }
import ./one_width_obstacles { Obstacles }
import ./shapes { Segment, Shape }
import ./streets { Width }

// The outside of a bend is rounded in steps of at most this many radians.
const max_step = 0.05

// They're tangled if one leg's left kerb may join another's right, as where the way crosses itself,
// or ends inside a wider street. A barrier may then be missed.
pub type Kerbs { left: List<Segment>, right: List<Segment>, pub readonly is_tangled: Bool = false }

fn rectangle(leg: Segment, width: Width) -> Shape {
  aside = leg.direction.perpendicular().scale(F64(width) / 2000.0)
  Shape([leg.from - aside, leg.to - aside, leg.to + aside, leg.from + aside])
}

// Its arc goes anticlockwise from `start`, which is measured from the centre, by up to half a turn.
fn sector(centre: Point, start: Point, turn: F64) -> Shape {
  steps = grid.whole((turn / max_step).ceil())
  var corners: List<Point> = [centre]
  for step in 0..=steps {
    angle = turn * F64(step) / F64(steps)
    corners.push(centre + start.rotate(Point { x: angle.cos(), y: angle.sin() }))
  }

  Shape(corners)
}

// Returns none if the bend is too slight to leave a gap between the legs' rectangles.
fn wedge(leg: Segment, next: Segment, width: Width) -> Shape? {
  (a, b, radius) = (leg.direction, next.direction, F64(width) / 2000.0)
  turn = a.cross(b).atan2(a.dot(b))
  if turn.abs() * radius < shapes.hair { return none }
  start = if turn > 0.0 {
    a.perpendicular().scale(-radius)
  } else {
    b.perpendicular().scale(radius)
  }

  sector(leg.to, start, turn.abs())
}

// Outside a bend, both legs are equally near, and the one that's more side-on has to decide.
fn is_on_left(place: Point, legs: [Segment]) -> Bool {
  nearest = legs.min_by(leg => leg.distance_to(place) - shapes.hair * leg.offset_of(place).abs())
    else panic("a way has legs")
  nearest.offset_of(place) > 0.0
}

// A shape that's added at one end of a way, so that no kerb closes it. It isn't part of the ground,
// and a vehicle that gets into it has got through. Its leg, if it has one, leads away from the end.
data Outlet { shape: Shape, leg: Segment?, tip: Point, width: Width }

fn Outlet.straight(leg: Segment, width: Width) -> Outlet {
  Outlet { shape: rectangle(leg, width), leg, tip: leg.to, width }
}

// Returns an outlet that only rounds the end off, if this one runs into any of the other shapes.
// The short legs of a curve stick out a little past its end, and that doesn't count.
fn Outlet.clear_of(self, others: [Shape]) -> Outlet {
  leg = @leg else return self
  radius = F64(@width) / 2000.0
  ahead = rectangle(Segment(leg.from + leg.direction.scale(radius / 2.0), leg.to), @width)
  if not others.any(other => ahead.has_side_of(other)) { return self }
  shape = sector(leg.from, leg.direction.perpendicular().scale(-radius), pi)
  Outlet { shape, leg: none, tip: leg.from, width: @width }
}

// The edge that's this near the tip isn't a kerb. The extra tenth takes in the bend before a last
// leg that's very short.
fn Outlet.reach(self) -> F64 { 1.1 * F64(@width) / 2000.0 }

fn Outlet.opens(self, side: Segment) -> Bool {
  max((side.from - @tip).length(), (side.to - @tip).length()) < @reach()
}

fn Outlet.is_beside(self, kerb: [Segment]) -> Bool {
  kerb.any(side => side.distance_to(@tip) < @reach())
}

// Says that the two kerbs never meet, and that each runs up to both outlets.
fn Kerbs.are_apart(self, outlets: [Outlet]) -> Bool {
  outlets.all(outlet => outlet.is_beside(@left) and outlet.is_beside(@right))
    and not shapes.touch(@left, @right)
}

// The ground that a way covers. Its outlets go straight on past each end, until they're well clear
// of it.
pub type Roadway {
  origin: Point,
  legs: List<Segment>,
  ground: List<Shape>,
  start: Outlet,
  end: Outlet,
}

// Each leg of the line has its own width.
pub fn Roadway.new(line: [Point], widths: [Width]) -> Roadway {
  require widths.size > 0, line.size == widths.size + 1

  origin = line[0]
  places = line.map(place => place - origin)
  legs = List.filled_by(widths.size, i => Segment(places[i], places[i + 1]))
  var ground = List<Shape>()
  for i, width in widths {
    if i > 0 and wedge(legs[i - 1], legs[i], min(widths[i - 1], width)) is some(bend) {
      ground.push(bend)
    }

    ground.push(rectangle(legs[i], width))
  }

  far = legs.sum(leg => leg.length) + F64(widths.max() else panic("it has widths")) / 500.0
  (behind, ahead) = (legs[0].reversed().onward(far), legs[legs.size - 1].onward(far))
  start = Outlet.straight(behind, widths[0])
  end = Outlet.straight(ahead, widths[widths.size - 1])
  Roadway { origin, legs, ground, start, end }
}

fn Roadway.trace(self, start: Outlet, end: Outlet) -> Kerbs {
  var legs = copy @legs
  if start.leg is some(leg) { legs.insert(0, leg.reversed()) }
  if end.leg is some(leg) { legs.push(leg) }
  var kerbs = Kerbs { left: [], right: [] }
  for side in shapes.edge_of(@ground + [start.shape, end.shape]) {
    if start.opens(side) or end.opens(side) { continue }
    if is_on_left(side.at(0.5), legs) { kerbs.left.push(side) } else { kerbs.right.push(side) }
  }

  kerbs
}

// Returns the kerbs of a way that goes straight on past both of its ends.
pub fn Roadway.straight_on(self) -> Kerbs {
  (some(behind), some(ahead)) = (@start.leg, @end.leg) else panic("straight outlets have legs")
  is_tangled = shapes.crosses_itself([behind.reversed()] + @legs + [ahead])
  Kerbs { ..@trace(@start, @end), is_tangled }
}

// Says which of a way's two ends a vehicle has to reach.
pub data EndsToReach { start: Bool, end: Bool }

// Returns the kerbs of a way that stops at any of those ends that turns back, or none if none does.
pub fn Roadway.rounded_off(self, to_reach: EndsToReach) -> Kerbs? {
  start = if to_reach.start { @start.clear_of(@ground + [@end.shape]) } else { @start }
  end = if to_reach.end { @end.clear_of(@ground + [@start.shape]) } else { @end }
  if start.leg is not none and end.leg is not none { return none }
  kerbs = @trace(start, end)
  is_tangled = not kerbs.are_apart([start, end])
  Kerbs { ..kerbs, is_tangled }
}

// No vehicle is wider than the narrowest leg, so a kerb that's farther off is given as that far.
pub fn Roadway.obstacles(self, kerbs: Kerbs, narrowest: Width, map: ClassMap) -> Obstacles {
  limit = F64(narrowest) / 1000.0
  frame = Frame {
    ..map.frame,
    west: map.frame.west - @origin.x,
    north: map.frame.north - @origin.y,
  }

  var found = Obstacles {}
  for whole in grid.merged(@ground.flat_map(shape => shape.spans(frame))) {
    map.each_run(whole, (from, to, class) => {
      span = Span { row: whole.row, from, to }
      cells = Shape.of_span(span, frame)
      edit kind = if class.is_uncertain() { found.uncertain } else { found.changed }
      kind.push(Obstacle {
        span,
        to_left: frame.millimetres(cells.gap_to(kerbs.left, limit) / frame.cell_size),
        to_right: frame.millimetres(cells.gap_to(kerbs.right, limit) / frame.cell_size),
      })
    })
  }

  found
}
