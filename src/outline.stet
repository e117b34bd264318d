// Finds the cells that an outline covers, which are those whose centres are inside it.
import ./grid { Frame, Point, Span, first_centre }

// Where a ring starts among an outline's corners. One that isn't a hole starts a new polygon.
data Ring { start: Size, is_hole: Bool }

// Polygons, each of which is an outer ring and its holes. A ring's last point is joined to its
// first. Most outlines have just one ring, so their corners are all that they have to store.
pub type Outline { pub name: Text, pub readonly corners: List<Point>, later_rings: List<Ring> }

pub Outline is Equal

pub fn Outline.new(take name: Text, take first_ring: List<Point>) -> Outline {
  Outline { name, corners: first_ring, later_rings: [] }
}

pub fn Outline.add_ring(edit self, ring: [Point], is_hole: Bool) {
  @later_rings.push(Ring { start: @corners.size, is_hole })
  @corners.extend(ring)
}

pub fn Outline.ring_count(self) -> Size { @later_rings.size + 1 }

pub inline fn Outline.ring(self, number: Size) -> [Point] {
  start = if number == 0 { 0 } else { @later_rings[number - 1].start }
  @corners[start..@later_rings.get(number)?.start else @corners.size]
}

pub fn Outline.part_count(self) -> Size { @later_rings.count(ring => not ring.is_hole) + 1 }

// Returns each polygon, with its holes, as an outline of the same name.
pub fn Outline.parts(self) -> List<Outline> {
  var parts: List<Outline> = [Outline(@name, @ring(0))]
  for i, Ring { is_hole, .. } in @later_rings {
    if is_hole {
      parts[parts.size - 1].add_ring(@ring(i + 1), is_hole)
    } else {
      parts.push(Outline(@name, @ring(i + 1)))
    }
  }

  parts
}

// The middle of the box around the outline. No one place stands for several parts.
pub fn Outline.middle(self) -> Point {
  require @part_count() == 1

  ring = @ring(0)
  var low = ring[0], high = ring[0]
  for corner in ring {
    low = Point { x: min(low.x, corner.x), y: min(low.y, corner.y) }
    high = Point { x: max(high.x, corner.x), y: max(high.y, corner.y) }
  }

  Point { x: (low.x + high.x) / 2.0, y: (low.y + high.y) / 2.0 }
}

pub data TooLarge { name: Text }

// Cells off the map are visited too, so a stray point could otherwise take all of the memory.
const max_edge_rows = 1_000_000

// Returns the first row whose centres the outline may cover, and the row after its last.
pub simd fn Outline.rows(self, frame: Frame) -> (Int, Int) {
  var top = Int.max_value(), bottom = Int.min_value()
  for number in 0..@ring_count() {
    ring = @ring(number)
    var last = first_centre(frame.to_cells(ring[ring.size - 1]).y)
    for corner in ring {
      row = first_centre(frame.to_cells(corner).y)
      if (row - last).abs() > max_edge_rows { fail TooLarge { name: @name } }
      (top, bottom, last) = (min(top, row), max(bottom, row), row)
    }
  }

  (top, bottom)
}

// A side in cells, which crosses the centres of its first row and of those before its end row.
data Edge { top: Point, bottom: Point, first_row: Int, end_row: Int }

// Going from north to south gives neighbours the same rounding on a wall that they share.
inline fn Edge.new(a: Point, b: Point, from_row: Int, to_row: Int) -> Edge {
  (top, bottom) = if a.y < b.y { (a, b) } else { (b, a) }
  first_row = max(first_centre(top.y), from_row)
  Edge { top, bottom, first_row, end_row: min(first_centre(bottom.y), to_row) }
}

inline fn Edge.x_at(self, row: F64) -> F64 {
  @top.x + (row + 0.5 - @top.y) * (@bottom.x - @top.x) / (@bottom.y - @top.y)
}

// Adds each (row, column) at which a line through a row's centres goes in or out of a ring.
fn add_crossings(
  edit crossings: List<(Int, Int)>,
  ring: [Point],
  frame: Frame,
  from_row: Int,
  to_row: Int,
) {
  for i, corner in ring {
    (a, b) = (frame.to_cells(corner), frame.to_cells(ring[(i + 1) % ring.size]))
    edge = Edge(a, b, from_row, to_row)
    for row in edge.first_row..edge.end_row {
      crossings.push((row, first_centre(edge.x_at(F64(row)))))
    }
  }
}

// Returns each cell of those rows once, even where polygons overlap.
fn Outline.spans_between(self, frame: Frame, from_row: Int, to_row: Int) -> List<Span> {
  var pieces = List<Span>(), crossings = List<(Int, Int)>()
  for number in 0..@ring_count() {
    add_crossings(edit crossings, @ring(number), frame, from_row, to_row)
    if @later_rings.get(number) is some(next) and next.is_hole { continue }
    crossings.sort()
    for pair in crossings.chunks(2) {
      piece = Span { row: pair[0].0, from: pair[0].1, to: pair[1].1 }
      if piece.size() > 0 { pieces.push(piece) }
    }

    crossings.clear()
  }

  grid.merged(pieces)
}

// Returns all of the outline's cells, including those that are off the map.
pub fn Outline.spans(self, frame: Frame) -> List<Span> {
  (top, bottom) = @rows(frame)
  @spans_between(frame, top, bottom)
}

const batch_rows = 64

// Where a ring crosses each of some rows, on its way south and on its way north. There's room to
// write eight at a time.
pub type Sides { columns: [[F64; batch_rows + 8]; 2] }

pub fn Sides.new() -> Sides { Sides { columns: [[0.0; batch_rows + 8]; 2] } }

// Returns false unless the ring crosses each row just twice, as most buildings do. The rows have to
// be among the ring's own, so it crosses each at least once each way.
inline fn Sides.trace(edit self, ring: [Point], frame: Frame, from_row: Int, to_row: Int) -> Bool {
  var crossings = 0, a = frame.to_cells(ring[ring.size - 1])
  for corner in ring {
    b = frame.to_cells(corner)
    edge = Edge(a, b, from_row, to_row)
    edit side = @columns[Int(a.y < b.y)]
    for row in edge.first_row..edge.end_row by 8 {
      edit columns = side[row - from_row..row - from_row + 8]
      (first, left) = (F64(row), F64(edge.end_row - row))
      for k in 0..8 {
        column = (edge.x_at(first + F64(k)) - 0.5).ceil()
        columns[k] = if F64(k) < left { column } else { columns[k] }
      }
    }

    (crossings, a) = (crossings + max(edge.end_row - edge.first_row, 0), b)
  }

  crossings == 2 * (to_row - from_row)
}

// Calls `f` with the outline's spans in some of the rows that `rows` gives. A span may be empty.
pub inline fn Outline.each_span(
  self,
  frame: Frame,
  from_row: Int,
  to_row: Int,
  edit sides: Sides,
  f: fn(Span),
) {
  var top = from_row
  while top < to_row and @later_rings.is_empty() {
    bottom = min(top + batch_rows, to_row)
    if not sides.trace(@corners, frame, top, bottom) { break }
    for k in 0..bottom - top {
      (a, b) = (grid.whole(sides.columns[0][k]), grid.whole(sides.columns[1][k]))
      f(Span { row: top + k, from: min(a, b), to: max(a, b) })
    }

    top = bottom
  }

  if top < to_row {
    for span in @spans_between(frame, top, to_row) { f(span) }
  }
}
