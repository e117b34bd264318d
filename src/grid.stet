// Where a map's cells lie on the ground.
import ./cells { Height, missing }

// Coordinates and sizes are in metres. No projection of the Earth goes past this.
pub const max_coordinate = 1e8

// A smaller cell means that the map is in degrees.
pub type CellSize = F64 where 0.001 <= it <= 1000.0

// A place on the ground, in metres east and north unless it came from `to_cells`.
pub data Point { x: F64, y: F64 }

// Rows count from the north edge and columns from the west.
pub data Frame { columns: Size, rows: Size, west: F64, north: F64, cell_size: CellSize }

// The cells of one row, from a column up to but not including another. They may be off the map.
pub data Span { row: Int, from: Int, to: Int }

pub fn Span.size(self) -> Int { @to - @from }

// Returns where the part of a span that's on the map starts and ends, in a list of all the cells.
pub fn Frame.indexes(self, span: Span) -> (Int, Int) {
  (from, to) = (max(span.from, 0), min(span.to, @columns))
  if span.row < 0 or span.row >= @rows or from >= to { return (0, 0) }
  (span.row * @columns + from, span.row * @columns + to)
}

// Measures a place in cells from the north-west corner, so that y grows southward.
pub fn Frame.to_cells(self, place: Point) -> Point {
  Point { x: (place.x - @west) / @cell_size, y: (@north - place.y) / @cell_size }
}

pub fn Frame.to_ground(self, position: Point) -> Point {
  Point { x: @west + position.x * @cell_size, y: @north - position.y * @cell_size }
}

pub fn Frame.middle_of(self, span: Span) -> Point {
  @to_ground(Point { x: F64(span.from + span.to) / 2.0, y: F64(span.row) + 0.5 })
}

// Turns a distance in cells into whole millimetres. It's rounded down, but the extra micrometre
// keeps a float's error from making a gap narrower than a vehicle that exactly fits it.
pub fn Frame.millimetres(self, cells: F64) -> Int {
  (cells * @cell_size * 1000.0 + 0.001).floor().to_int() else panic("coordinates are bounded")
}

pub fn Frame.square_metres(self, cell_count: Int) -> Int { @cubic_metres(cell_count * 1000) }

// Turns a sum of cells' heights in millimetres into the nearest whole number of cubic metres.
pub fn Frame.cubic_metres(self, millimetres: Int) -> Int {
  side = i128((@cell_size * 1e6).round().to_int() else panic("a cell's size is bounded"))
  cubic_metre: i128 = 1_000_000_000_000_000  // The side is in micrometres.
  Int((side * side * millimetres + cubic_metre / 2) / cubic_metre)
}

// Converts a whole number of cells.
pub fn whole(cells: F64) -> Int {
  cells.to_int() else panic("coordinates and cell sizes are bounded")
}

// Returns the first row or column whose centre is at or past a position that's measured in cells.
pub fn first_centre(position: F64) -> Int { whole((position - 0.5).ceil()) }

pub data Grid { frame: Frame, heights: List<Height> }

pub table Mismatch | message: Str {
  cell_size        | "the maps have different cell sizes"
  lattice          | "the maps' cells don't line up"
  no_overlap       | "the maps don't overlap"
}

// Headers are rounded, so two maps line up if they're never farther apart than this part of a cell.
const slack = 0.01

fn whole_cells(cells: F64) -> Int {
  if (cells - cells.round()).abs() > slack { fail Mismatch.lattice }
  whole(cells.round())
}

// Returns the grid's heights for the cells of another frame. Those that it lacks are missing.
pub fn Grid.heights_in(take self, target: Frame) -> List<Height> {
  source = @frame
  drift = (source.cell_size / target.cell_size - 1.0).abs() * F64(max(source.columns, source.rows))
  if drift > slack { fail Mismatch.cell_size }
  left = whole_cells((source.west - target.west) / target.cell_size)
  top = whole_cells((target.north - source.north) / target.cell_size)
  if (left, top, source.columns, source.rows) == (0, 0, target.columns, target.rows) {
    return take @heights
  }

  (from, to) = (max(left, 0), min(left + source.columns, target.columns))
  (first_row, end_row) = (max(top, 0), min(top + source.rows, target.rows))
  if from >= to or first_row >= end_row { fail Mismatch.no_overlap }

  var heights = List.filled(target.columns * target.rows, Height(missing))
  for row in first_row..end_row {
    there = (row - top) * source.columns - left
    here = row * target.columns
    heights[here + from..here + to].copy_from(@heights[there + from..there + to])
  }

  heights
}
