import random
import ./sketch

// A map whose lengths are whole centimetres.
data Layout { columns: Size, rows: Size, west: Int, north: Int, side: Int }

fn Layout.frame(self) -> Frame {
  (west, north) = (F64(50_000_000 + @west) / 100.0, F64(410_000_000 + @north) / 100.0)
  Frame { columns: @columns, rows: @rows, west, north, cell_size: F64(@side) / 100.0 }
}

// Returns the column and the row that hold the centre of another map's cell.
fn Layout.holder(self, other: Layout, column: Int, row: Int) -> (Int, Int) {
  east = 2 * (other.west - @west) + (2 * column + 1) * other.side
  north = 2 * (other.north - @north) - (2 * row + 1) * other.side
  (east.floor_div(2 * @side), -1 - north.floor_div(2 * @side))
}

fn Layout.height(self, heights: [Height], cell: (Int, Int)) -> Height {
  (column, row) = cell
  if 0 <= column < @columns and 0 <= row < @rows {
    heights[row * @columns + column]
  } else {
    missing
  }
}

// The plain version hands each new cell to its old one, including those beyond the edges.
// It returns each old cell's height and gap.
fn plain_cells(
  before: Layout,
  after: Layout,
  heights: [Height],
  min_fill: Percent,
) -> List<(Height, Int)> {
  var handed = Map<(Int, Int), List<Int>>()
  for row in -4..after.rows + 4 {
    for column in -4..after.columns + 4 {
      handed.get_or_insert(before.holder(after, column, row), [])
        .push(after.height(heights, (column, row)))
    }
  }

  List.filled_by(before.columns * before.rows, i => {
    (column, row) = (i % before.columns, i / before.columns)
    if after.side > before.side {
      return (after.height(heights, after.holder(before, column, row)), 0)
    }

    own = handed.get((column, row)) else return (Height(missing), 0)
    there = own.filter(height => height != missing)
    if there.size * 100 / own.size < min_fill { return (Height(missing), 0) }
    gap = (own.count(height => height == missing) * gaps.whole_cell).ceil_div(own.size)
    (Height(there.sum().floor_div(there.size)), gap)
  })
}

// One height in `rarity` is missing.
fn check_any_layout(edit rng: random.Rng, rarity: Size, min_fill: Percent) {
  before = Layout {
    columns: rng.between(3, 60),
    rows: rng.between(3, 5),
    west: 0,
    north: 0,
    side: 30,
  }

  side = [10, 15, 29, 30, 30, 31, 60, rng.between(8, 100)][rng.below(8)]
  after = Layout {
    columns: (30 * before.columns + rng.between(-30, 90)).ceil_div(side),
    rows: (30 * before.rows + rng.between(-30, 90)).ceil_div(side),
    west: 5 * rng.between(-9, 9),
    north: 5 * rng.between(-9, 9),
    side,
  }

  heights = List.filled_by(after.columns * after.rows, _ => {
    Height(if rng.below(rarity) == 0 { missing } else { rng.between(-9000, 9000) })
  })

  source = sketch.grid_text(after.frame(), heights)
  map = Resampled(GridFile(source), before.frame(), Shift {}, min_fill)
  expected = plain_cells(before, after, heights, min_fill)
  var scratch = Scratch(), found = List.filled(before.columns, Height(1)), found_gaps = List<Gap>()
  for row in 0..before.rows {
    own = expected.chunk(row, before.columns)
    (wanted, wanted_gaps) = (own.map(cell => cell.0), own.map(cell => cell.1))
    from = rng.below(before.columns - 1)
    if map.read_part(row, from, edit scratch, edit found[from..from + 2]) {
      expect found[from..from + 2] == wanted[from..from + 2]
    }

    map.read_row(row, before.rows, edit scratch, edit found, edit found_gaps)
    expect found == wanted
    expect found_gaps.map(gap => Int(gap)) == if wanted_gaps.sum() > 0 { wanted_gaps } else { [] }
  }
}

test "cells of any size and corner give the plain version's heights, in whole rows or parts" (
  seed: u64,
) {
  var rng = random.new(seed)
  check_any_layout(edit rng, 40, 100)
}

test "cells of any size and corner give the plain version's heights at any --min-fill" (seed: u64) {
  var rng = random.new(seed)
  rarity = [2, 5, 40][rng.below(3)]
  min_fill = Percent([1, 25, 50, 75, 76, rng.between(1, 100)][rng.below(6)])
  check_any_layout(edit rng, rarity, min_fill)
}
