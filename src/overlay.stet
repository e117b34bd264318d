// Which of the new map's cells give each old cell its height.
//
// Lengths are in whole picometres, so that a float's error can't take a centre across an edge.
import ./cells { Percent, Reach }
import ./grid { Frame }
import ./means

pub type Metres = Decimal(3)
pub type Distance = Metres where -1000 <= it <= 1000

// How many metres east and north the new map shows things, from where the old one does.
pub data Shift { east: Distance = 0, north: Distance = 0 }

pub Shift is Shown {
  fn text(self) -> Text { "{@east},{@north}" }
}

pub Shift is FromText {
  misfit = "must be metres east and north, as in -2,0.25, each to the millimetre and within 1000"

  fn read(text: Str) -> Shift? {
    (east, some(north)) = text.cut(',') else return none
    Shift {
      east: try Distance.of(try Metres.read(east)),
      north: try Distance.of(try Metres.read(north)),
    }
  }
}

const metre = 1_000_000_000_000
const millimetre = metre / 1000
const micrometre = metre / 1_000_000

type Side = Int where 0 < it <= 1000 * metre

fn side_of(frame: Frame) -> Side { Side(grid.whole((frame.cell_size * F64(metre)).round())) }

pub type SidewaysError = Metres where it >= 0

// Returns none if it's too many cells.
pub fn reach_of(error: SidewaysError, frame: Frame) -> Reach? {
  spec length = error.units * millimetre
  claim if result is some(reach) {
    (reach - 1) * side_of(frame) < length <= reach * side_of(frame)
  } else {
    length > 20 * side_of(frame)
  }

  Reach.of((i128(error.units) * millimetre + side_of(frame) - 1) / side_of(frame))
}

// A float only has a large coordinate to a tenth of a micrometre.
fn position_of(coordinate: F64) -> i128 {
  tenths = grid.whole(((coordinate - coordinate.floor()) * 1e7).round())
  i128(grid.whole(coordinate.floor())) * metre + tenths * (micrometre / 10)
}

// It points east or north from the old map's north-west corner, and the new map's is at `start`.
// Each map's cells are numbered along it from that map's own corner, and go on past its edges.
data Axis { old_side: Side, new_side: Side, start: i128 }

fn start_of(old_corner: F64, new_corner: F64, shift: Distance) -> i128 {
  position_of(new_corner) - shift.units * millimetre - position_of(old_corner)
}

// Says that a centre belongs to a cell, which begins at `edge`. It's doubled, to keep it whole.
spec fn holds(edge: Int, side: Int, twice_centre: Int) -> Bool {
  2 * (edge - micrometre) <= twice_centre < 2 * (edge + side - micrometre)
}

// Returns the first new cell whose centre is in an old cell, or past it.
fn Axis.first_centre(self, cell: Int) -> Int {
  short = 2 * (i128(cell) * @old_side - micrometre - @start) - @new_side
  Int(-(-short).floor_div(2 * @new_side))
}

// Returns the first new cell that an old one needs, and the one after the last.
fn Axis.sources(self, cell: Int) -> (Int, Int) {
  claim result.0 < result.1
  claim if @new_side <= @old_side {
    every own: Int {
      (result.0 <= own < result.1)
        == holds(cell * @old_side, @old_side, 2 * @start + (2 * own + 1) * @new_side)
    }
  } else {
    result.1 == result.0 + 1
      and holds(@start + result.0 * @new_side, @new_side, (2 * cell + 1) * @old_side)
  }

  if @new_side <= @old_side { return (@first_centre(cell), @first_centre(cell + 1)) }
  past = 2 * (i128(cell) * @old_side + micrometre - @start) + @old_side
  holder = Int(past.floor_div(2 * @new_side))
  (holder, holder + 1)
}

// Each map has so many cells along the axis, or back along it if they're negative. Headers are
// rounded, so maps that share just a hundredth of a cell only touch.
fn Axis.overlaps(self, old_count: Int, new_count: Int) -> Bool {
  (old_end, new_end) = (i128(old_count) * @old_side, @start + i128(new_count) * @new_side)
  from = max(min(0, old_end), min(@start, new_end))
  to = min(max(0, old_end), max(@start, new_end))
  100 * (to - from) > min(@old_side, @new_side)
}

// The new rows or columns that each old one needs, from the old one `first` on. Some may be beyond
// the new map's edge, but it leaves out the old ones that need too many of those to have a height.
pub data Sources { first: Size, ranges: List<(Int, Int)> }

// Returns the part of a range that's in a map of so many rows or columns.
pub inline fn within(range: (Int, Int), count: Size) -> (Size, Size) {
  (range.0.clamp(0, count), range.1.clamp(0, count))
}

fn Sources.new(
  old_count: Size,
  new_count: Size,
  min_fill: Percent,
  range_for: fn(Int) -> (Int, Int),
) -> Sources {
  var found = Sources { first: 0, ranges: [] }
  for cell in 0..old_count {
    range = range_for(cell)
    (from, to) = within(range, new_count)
    if means.is_enough(to - from, range.1 - range.0, min_fill) {
      found.ranges.push(range)
    } else if found.ranges.is_empty() {
      found.first = cell + 1
    }
  }

  found
}

pub fn Sources.get(self, cell: Size) -> (Int, Int)? { @ranges.get(cell - @first) }

// Returns the first new one that any old one needs, and the one after the last.
pub fn Sources.used(self) -> (Int, Int) {
  if @ranges.is_empty() { (0, 0) } else { (@ranges[0].0, @ranges[@ranges.size - 1].1) }
}

pub data NoOverlap {}

pub data Overlay { columns: Sources, rows: Sources }

pub fn Overlay.new(
  before: Frame,
  after: Frame,
  shift: Shift = Shift {},
  min_fill: Percent = 100,
) -> Overlay {
  (old_side, new_side) = (side_of(before), side_of(after))
  east = Axis { old_side, new_side, start: start_of(before.west, after.west, shift.east) }
  north = Axis { old_side, new_side, start: start_of(before.north, after.north, shift.north) }
  if not (east.overlaps(before.columns, after.columns)
      and north.overlaps(-before.rows, -after.rows)) {
    fail NoOverlap {}
  }

  Overlay {
    columns: Sources(before.columns, after.columns, min_fill, column => east.sources(column)),
    rows: Sources(before.rows, after.rows, min_fill, row => {
      (from, to) = north.sources(-1 - row)
      (-to, -from)
    }),
  }
}
