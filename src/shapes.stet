// Straight lines and convex shapes on the ground, in metres east and north of somewhere nearby.
import ./grid { Frame, Point, Span }

// Distances that differ by less than this are the same, apart from rounding.
pub const hair = 1e-7

pub data Segment { from: Point, to: Point, length: F64, direction: Point }

pub fn Segment.new(from: Point, to: Point) -> Segment {
  length = (to - from).length()
  Segment { from, to, length, direction: (to - from).scale(1.0 / length) }
}

pub fn Segment.at(self, share: F64) -> Point { @from.mix(@to, share) }

pub fn Segment.reversed(self) -> Segment { Segment(@to, @from) }

// Returns a segment of this length that goes straight on from the end.
pub fn Segment.onward(self, length: F64) -> Segment { Segment(@to, @to + @direction.scale(length)) }

// How far a place is to the left of the segment's line.
pub fn Segment.offset_of(self, place: Point) -> F64 { @direction.cross(place - @from) }

pub fn Segment.distance_to(self, place: Point) -> F64 {
  along = (place - @from).dot(@direction).clamp(0.0, @length)
  (place - @from - @direction.scale(along)).length()
}

fn Segment.straddles(self, other: Segment) -> Bool {
  (a, b) = (other.offset_of(@from), other.offset_of(@to))
  min(a, b) < -hair / 2.0 and max(a, b) > hair / 2.0
}

fn Segment.gap_to(self, other: Segment) -> F64 {
  if @straddles(other) and other.straddles(self) { return 0.0 }
  min(
    min(@distance_to(other.from), @distance_to(other.to)),
    min(other.distance_to(@from), other.distance_to(@to)),
  )
}

// Each leg starts where the last one ends. Touching counts as crossing.
pub fn crosses_itself(legs: [Segment]) -> Bool {
  for i in 2..legs.size {
    if legs[..i - 1].any(earlier => earlier.gap_to(legs[i]) < hair) { return true }
  }

  false
}

// The pieces of an edge may stop a few hairs short of each other, so a millimetre is near enough.
pub fn touch(these: [Segment], those: [Segment]) -> Bool {
  these.any(one => those.any(other => one.gap_to(other) < 0.001))
}

pub type Shape { sides: List<Segment> }

// The corners have to go anticlockwise round a convex shape.
pub fn Shape.new(corners: [Point]) -> Shape {
  Shape {
    sides: List.filled_by(corners.size, i => Segment(corners[i], corners[(i + 1) % corners.size])),
  }
}

pub fn Shape.of_span(span: Span, frame: Frame) -> Shape {
  Span { row, from, to } = span
  Shape([(from, row), (from, row + 1), (to, row + 1), (to, row)].map(((across, down)) => {
    frame.to_ground(Point { x: F64(across), y: F64(down) })
  }))
}

// Returns the distance from the shape's sides to the nearest segment, but no more than a limit.
pub fn Shape.gap_to(self, segments: [Segment], limit: F64) -> F64 {
  (corner, reach) = (@sides[0].from, @sides.sum(side => side.length) / 2.0)
  var gap = limit
  for segment in segments {
    if segment.distance_to(corner) - reach >= gap { continue }
    for side in @sides { gap = min(gap, side.gap_to(segment)) }
  }

  gap
}

// Returns the shares of a segment between which it's inside the shape, or within half a hair of it.
fn Shape.overlap(self, segment: Segment) -> (F64, F64)? {
  var enters = 0.0, leaves = 1.0
  for side in @sides {
    (a, b) = (side.offset_of(segment.from) + hair / 2.0, side.offset_of(segment.to) + hair / 2.0)
    if a < 0.0 and b < 0.0 { return none }
    if a < 0.0 { enters = max(enters, a / (a - b)) }
    if b < 0.0 { leaves = min(leaves, a / (a - b)) }
  }

  if enters < leaves { (enters, leaves) } else { none }
}

// Says that some of the other shape's edge is in this one.
pub fn Shape.has_side_of(self, other: Shape) -> Bool {
  other.sides.any(side => @overlap(side) is not none)
}

// The corners of a box round some segments, each of which starts where the last ends, and a
// millimetre to spare.
data Bounds { low: Point, high: Point }

fn Bounds.of(segments: [Segment]) -> Bounds {
  var low = segments[0].from, high = low
  for Segment { to, .. } in segments { (low, high) = (low.min(to), high.max(to)) }
  spare = Point { x: 0.001, y: 0.001 }
  Bounds { low: low - spare, high: high + spare }
}

fn Bounds.meets(self, other: Bounds) -> Bool {
  @low.x < other.high.x
    and other.low.x < @high.x
    and @low.y < other.high.y
    and other.low.y < @high.y
}

// Returns the edge of all the ground that the shapes cover, in pieces that may overlap. Each side
// is moved out by a hair, so that one which lies between two shapes is inside the other.
pub fn edge_of(shapes: [Shape]) -> List<Segment> {
  var edge = List<Segment>(), covered = List<(F64, F64)>()
  boxes = shapes.map(shape => Bounds.of(shape.sides))
  for shape in shapes {
    for own in shape.sides {
      outward = own.direction.perpendicular().scale(-hair)
      side = Segment(own.from + outward, own.to + outward)
      around = Bounds.of([side])
      covered.clear()
      for i, box in boxes {
        if box.meets(around) and shapes[i].overlap(side) is some(part) { covered.push(part) }
      }

      covered.sort_by(((enters, _)) => enters)
      covered.push((1.0, 1.0))
      var reached = 0.0
      for (enters, leaves) in covered {
        if (enters - reached) * side.length > hair {
          edge.push(Segment(side.at(reached), side.at(enters)))
        }

        reached = max(reached, leaves)
      }
    }
  }

  edge
}

// Returns the cells that any of the shape is in.
pub fn Shape.spans(self, frame: Frame) -> List<Span> {
  slack = hair / frame.cell_size
  var by_row = Map<Int, Span>()
  for side in @sides {
    (a, b) = (frame.to_cells(side.from), frame.to_cells(side.to))
    (top, bottom) = cells_between(a.y, b.y, slack)
    for row in top..bottom {
      (enters, leaves) = if a.y == b.y {
        (0.0, 1.0)
      } else {
        ((F64(row) - a.y) / (b.y - a.y), (F64(row + 1) - a.y) / (b.y - a.y))
      }

      (start, end) = (a.mix(b, enters.clamp(0.0, 1.0)), a.mix(b, leaves.clamp(0.0, 1.0)))
      (from, to) = cells_between(start.x, end.x, slack)
      edit span = by_row.get_or_insert(row, Span { row, from, to })
      (span.from, span.to) = (min(span.from, from), max(span.to, to))
    }
  }

  by_row.values().filter(span => span.from < span.to)
}

// Returns the first row or column that's between two positions by more than the slack, and the one
// after the last.
fn cells_between(a: F64, b: F64, slack: F64) -> (Int, Int) {
  (grid.whole((min(a, b) + slack).floor()), grid.whole((max(a, b) - slack).ceil()))
}
