import random

const town = Frame { columns: 3, rows: 3, west: 500_000.1, north: 99_000_000.7, cell_size: 0.3 }

// The new map's north-west corner is so many metres east and north of the town's.
fn over_town(
  count: Size,
  cell_size: grid.CellSize,
  east: F64,
  north: F64,
  min_fill: Percent = 100,
) -> Overlay {
  Overlay(
    town,
    Frame {
      columns: count,
      rows: count,
      west: town.west + east,
      north: town.north + north,
      cell_size,
    },
    Shift {},
    min_fill,
  )
}

test "an old cell needs the finer cells whose centres lie in it, and all of them" {
  expect over_town(4, 0.21, 0.0, 0.0).columns.ranges == [(0, 1), (1, 3), (3, 4)]
  expect over_town(8, 0.1, 0.0, 0.0).rows.ranges == [(0, 3), (3, 6)]
  expect over_town(8, 0.1, 0.1, 0.0).columns == Sources { first: 1, ranges: [(2, 5), (5, 8)] }
  expect over_town(2, 0.1, 0.3, 0.0).columns.ranges.is_empty()
}

test "an old cell may need cells beyond the new map's edges, if enough are left" {
  expect over_town(6, 0.1, 0.1, 0.0, 33).columns.ranges == [(-1, 2), (2, 5), (5, 8)]
  expect over_town(6, 0.1, 0.1, 0.0, 34).columns.ranges == [(-1, 2), (2, 5)]
  expect over_town(6, 0.1, 0.0, -0.1, 67).rows == Sources { first: 1, ranges: [(2, 5)] }
  expect over_town(1, 0.1, 0.4, 0.0, 1).columns == Sources { first: 1, ranges: [(-1, 2)] }
}

test "an old cell needs just the coarser cell that holds its centre" {
  expect over_town(2, 0.5, 0.0, 0.0).columns.ranges == [(0, 1), (0, 1), (1, 2)]
  expect over_town(1, 0.5, 0.0, -0.2).rows == Sources { first: 1, ranges: [(0, 1)] }
}

test "a new centre within a micrometre of an edge belongs to the old cell east or north of it" {
  short = each(-2, -1, 0, 1, 2)
  metres = 0.15 - F64(short) / 1e6
  Overlay { columns, rows } = over_town(3, 0.3, metres, metres)
  expect columns.get(1) == if short <= 1 { (0, 1) } else { (1, 2) }
  expect rows.get(1) == if short <= 1 { (2, 3) } else { (1, 2) }
}

test "an old centre within a micrometre of an edge belongs to the new cell east or north of it" {
  short = each(-2, -1, 0, 1, 2)
  past = F64(short) / 1e6
  Overlay { columns, rows } = over_town(2, 0.6, past - 0.15, past + 0.15)
  expect columns.get(1) == if short <= 1 { (1, 2) } else { (0, 1) }
  expect rows.get(1) == if short <= 1 { (0, 1) } else { (1, 2) }
}

test "maps that only touch don't overlap, on any side" {
  (east, north) = each((1.0, 0.0), (-1.0, 0.0), (0.0, 1.0), (0.0, -1.0))
  apart = each(0.897, 0.9, 1000.0)
  expect over_town(3, 0.3, apart * east, apart * north) fails NoOverlap {}
  _ = over_town(3, 0.3, 0.896 * east, 0.896 * north)
}

test "a shift undoes a move exactly, even for centres at the very limit of an edge" (seed: u64) {
  var rng = random.new(seed)
  (east, north) = (rng.between(-1_000_000, 1_000_000), rng.between(-1_000_000, 1_000_000))
  cell_size = grid.CellSize([0.1, 0.3, 0.6][rng.below(3)])
  gap = 0.15 + F64(rng.between(-1, 1)) / 1e6
  moved = Frame {
    columns: 9,
    rows: 9,
    west: town.west + gap + F64(east) / 1000.0,
    north: town.north + gap + F64(north) / 1000.0,
    cell_size,
  }

  expect Overlay(town, moved, Shift { east: Metres.units(east), north: Metres.units(north) })
    == over_town(9, cell_size, gap, gap)
}

fn reach_in(error: SidewaysError, cell_size: grid.CellSize) -> Reach? {
  reach_of(error, Frame { ..town, cell_size })
}

test reach_in {
  0, 1.0                       => 0
  0.001, 1000.0                => 1
  2.1, 0.3                     => 7
  2.101, 0.3                   => 8
  1.4, 0.07                    => 20
  20_000, 1000.0               => 20
  20.001, 1.0                  => none
  9_000_000_000_000_000, 0.001 => none
}
