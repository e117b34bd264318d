// Finds the obstacles in a way whose width changes, and how far each is from the kerbs.
//
// A cell's offset from the centre line doesn't say that, since rubble in a wide street can close
// the mouth of a narrow one without touching its own kerbs. So this traces the kerbs, as the edge
// of the ground that the legs and the bends cover. Everything is in metres from the way's start.
import vectors { Vec2 }
import ./barrier { Obstacle }
import ./class_map { ClassMap }
import ./corridor { Obstacles }
import ./grid { Frame, Point, Span }
import ./shapes { Segment, Shape, Vector }
import ./streets { Width }

// The outside of a bend is rounded in steps of at most this many radians.
const max_step = 0.05

// If the way crosses itself, one leg's left kerb joins another's right, and a barrier may be
// missed.
pub type Roadway {
  origin: Point,
  ground: List<Shape>,
  left: List<Segment>,
  right: List<Segment>,
  pub readonly crosses_itself: Bool,
}

fn rectangle(leg: Segment, width: Width) -> Shape {
  aside = leg.direction.perpendicular().scale(F64(width) / 2000.0)
  Shape([leg.from - aside, leg.to - aside, leg.to + aside, leg.from + aside])
}

// Returns none if the bend is too slight to leave a gap between the legs' rectangles.
fn wedge(leg: Segment, next: Segment, width: Width) -> Shape? {
  (a, b, radius) = (leg.direction, next.direction, F64(width) / 2000.0)
  turn = a.cross(b).atan2(a.dot(b))
  if turn.abs() * radius < shapes.hair { return none }
  start = if turn > 0.0 {
    a.perpendicular().scale(-radius)
  } else {
    b.perpendicular().scale(radius)
  }

  steps = grid.whole((turn.abs() / max_step).ceil())
  var corners: List<Vector> = [leg.to]
  for step in 0..=steps {
    angle = turn.abs() * F64(step) / F64(steps)
    corners.push(leg.to + start.rotate(Vec2 { x: angle.cos(), y: angle.sin() }))
  }

  Shape(corners)
}

// Outside a bend, both legs are equally near, and the one that's more side-on has to decide.
fn is_on_left(place: Vector, legs: [Segment]) -> Bool {
  nearest = legs.min_by(leg => leg.distance_to(place) - shapes.hair * leg.offset_of(place).abs())
    else panic("a way has legs")
  nearest.offset_of(place) > 0.0
}

// The way goes straight on past each end until it's well clear of itself, so that no kerb closes
// it. Those two legs aren't part of its ground.
pub fn Roadway.new(line: [Point], widths: [Width]) -> Roadway {
  require widths.size > 0, line.size == widths.size + 1

  origin = line[0]
  places = line.map(place => Vec2 { x: place.x - origin.x, y: place.y - origin.y })
  var legs = List.filled_by(widths.size, i => Segment(places[i], places[i + 1]))
  (first, last) = (legs[0], legs[legs.size - 1])
  far = legs.sum(leg => leg.length) + F64(widths.max() else panic("it has widths")) / 500.0
  legs.insert(0, Segment(first.from - first.direction.scale(far), first.from))
  legs.push(Segment(last.to, last.to + last.direction.scale(far)))

  var ground = List<Shape>()
  for i, width in widths {
    if i > 0 and wedge(legs[i], legs[i + 1], min(widths[i - 1], width)) is some(bend) {
      ground.push(bend)
    }

    ground.push(rectangle(legs[i + 1], width))
  }

  beyond = [rectangle(legs[0], widths[0]), rectangle(legs[legs.size - 1], widths[widths.size - 1])]
  var left = List<Segment>(), right = List<Segment>()
  for kerb in shapes.edge_of(ground + beyond) {
    if is_on_left(kerb.at(0.5), legs) { left.push(kerb) } else { right.push(kerb) }
  }

  Roadway { origin, ground, left, right, crosses_itself: shapes.crosses_itself(legs) }
}

// Returns the cells that any of the ground is in, in order.
fn Roadway.spans(self, frame: Frame) -> List<Span> {
  var merged = List<Span>()
  for span in @ground
      .flat_map(shape => shape.spans(frame))
      .sorted_by(span => (span.row, span.from)) {
    if merged.last() is some(last) and last.row == span.row and last.to >= span.from {
      merged[merged.size - 1].to = max(last.to, span.to)
    } else {
      merged.push(span)
    }
  }

  merged
}

// No vehicle is wider than the narrowest leg, so a kerb that's farther off is given as that far.
pub fn Roadway.obstacles(self, narrowest: Width, map: ClassMap) -> Obstacles {
  limit = F64(narrowest) / 1000.0
  frame = Frame {
    ..map.frame,
    west: map.frame.west - @origin.x,
    north: map.frame.north - @origin.y,
  }

  var found = Obstacles {}
  for whole in @spans(frame) {
    map.each_run(whole, (from, to, class) => {
      span = Span { row: whole.row, from, to }
      cells = Shape.of_span(span, frame)
      edit kind = if class.is_uncertain() { found.unknown } else { found.changed }
      kind.push(Obstacle {
        span,
        to_left: frame.millimetres(cells.gap_to(@left, limit) / frame.cell_size),
        to_right: frame.millimetres(cells.gap_to(@right, limit) / frame.cell_size),
      })
    })
  }

  found
}
