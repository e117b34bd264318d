// Where a map's cells lie on the ground.
import vectors { Vec2 }

// Coordinates and sizes are in metres. No projection of the Earth goes past this.
pub const max_coordinate = 1e8

// A smaller cell means that the map is in degrees.
pub type CellSize = F64 where 0.001 <= it <= 1000.0

// A place on the ground, or a step from one to another. It's in metres east and north, unless it
// came from `to_cells`.
pub type Point = Vec2<F64>

pub inline fn distance(a: Point, b: Point) -> F64 { (b - a).length() }

// This is slower than `length`, and may differ from it in the last bit. That can decide a tie, so
// swapping one for the other changes some answers.
pub inline fn precise_length(step: Point) -> F64 { step.x.hypot(step.y) }

// Rows count from the north edge and columns from the west.
pub data Frame { columns: Size, rows: Size, west: F64, north: F64, cell_size: CellSize }

// The cells of one row, from a column up to but not including another. They may be off the map.
pub data Span { row: Int, from: Int, to: Int }

pub fn Span.size(self) -> Int { @to - @from }

// Returns the same cells in order, as the longest spans possible.
pub fn merged(take spans: List<Span>) -> List<Span> {
  spans.sort_by(span => (span.row, span.from))
  var longest = List<Span>()
  for span in spans {
    if longest.last() is some(last) and last.row == span.row and span.from <= last.to {
      longest[longest.size - 1].to = max(last.to, span.to)
    } else {
      longest.push(span)
    }
  }

  longest
}

// Returns the part of a span that's on the map, if any is.
pub fn Frame.clip(self, span: Span) -> Span? {
  (from, to) = (max(span.from, 0), min(span.to, @columns))
  if 0 <= span.row < @rows and from < to { Span { row: span.row, from, to } } else { none }
}

// Measures a place in cells from the north-west corner, so that y grows southward.
pub fn Frame.to_cells(self, place: Point) -> Point {
  Point { x: (place.x - @west) / @cell_size, y: (@north - place.y) / @cell_size }
}

pub fn Frame.to_ground(self, position: Point) -> Point {
  Point { x: @west + position.x * @cell_size, y: @north - position.y * @cell_size }
}

pub fn Frame.middle_of(self, span: Span) -> Point {
  @to_ground(Point { x: F64(span.from + span.to) / 2.0, y: F64(span.row) + 0.5 })
}

// Turns a distance in cells into whole millimetres. It's rounded down, but the extra micrometre
// keeps a float's error from making a gap narrower than a vehicle that exactly fits it.
pub fn Frame.millimetres(self, cells: F64) -> Int {
  (cells * @cell_size * 1000.0 + 0.001).floor().to_int() else panic("coordinates are bounded")
}

pub fn Frame.square_metres(self, cell_count: Int) -> Int { @cubic_metres(cell_count * 1000) }

// Turns a sum of cells' heights in millimetres into the nearest whole number of cubic metres.
pub fn Frame.cubic_metres(self, millimetres: Int) -> Int {
  side = i128((@cell_size * 1e6).round().to_int() else panic("a cell's size is bounded"))
  cubic_metre: i128 = 1_000_000_000_000_000  // The side is in micrometres.
  Int((side * side * millimetres + cubic_metre / 2) / cubic_metre)
}

// Converts a whole number of cells.
pub fn whole(cells: F64) -> Int {
  cells.to_int() else panic("coordinates and cell sizes are bounded")
}

// Returns the first row or column whose centre is at or past a position that's measured in cells.
pub fn first_centre(position: F64) -> Int { whole((position - 0.5).ceil()) }
