// Judges each building by the cells inside its outline, and ranks them.
import ./cells { Percent, Tally }
import ./footprints { Footprint }
import ./gaps { whole_cell }

// A building has likely collapsed if what was seen of it lost this many millimetres on average.
const collapse_drop = 1000

pub table Status | text: Str {
  collapsed      | "likely collapsed"
  damaged        | "damaged"
  unseen         | "unseen"
  intact         | "intact"
}

pub data Building { cell_count: Int, tally: Tally, status: Status }

// A cell only counts toward coverage for the share of its new heights that it has.
fn area_seen(tally: Tally) -> i128 { i128(tally.seen) * whole_cell - tally.gaps }

fn status_of(tally: Tally, cell_count: Int, min_coverage: Percent) -> Status {
  needed = i128(cell_count) * whole_cell * min_coverage
  if tally.seen == 0 or area_seen(tally) * 100 < needed { return :unseen }
  if tally.lost >= tally.seen * collapse_drop { return :collapsed }
  if tally.lost > 0 or tally.gained > 0 { :damaged } else { :intact }
}

// Says that a building has these cells, and the status that they call for.
pub spec fn Building.is_verdict_on(self, footprint: Footprint, min_coverage: Percent) -> Bool {
  Footprint { tally, cell_count } = footprint
  is_covered = tally.seen > 0
    and (tally.seen * whole_cell - tally.gaps) * 100 >= cell_count * whole_cell * min_coverage
  @tally == tally
    and @cell_count == cell_count
    and (@status is :unseen) == not is_covered
    and (@status is :intact) == (is_covered and tally.lost == 0 and tally.gained == 0)
    and (@status is :collapsed) == (is_covered and tally.lost >= 1000 * tally.seen)
}

pub fn assess(footprint: Footprint, min_coverage: Percent) -> Building {
  claim result.is_verdict_on(footprint, min_coverage)

  // Rescuers aren't sent past a building that nobody saw, or that was seen to change.
  claim if result.status is :intact {
    footprint.tally.seen > 0 and footprint.tally.lost == 0 and footprint.tally.gained == 0
  }

  // Nor past one with more gaps in its cells than the user allows it to have unseen.
  claim if result.status is :intact and footprint.tally.seen <= footprint.cell_count {
    100 * footprint.tally.gaps <= (100 - min_coverage) * footprint.cell_count * whole_cell
  }

  // Nor is a building called damaged without a change beyond the surveys' error.
  claim if result.status is :collapsed | :damaged {
    footprint.tally.lost > 0 or footprint.tally.gained > 0
  }

  Footprint { tally, cell_count } = footprint
  status = status_of(tally, cell_count, min_coverage)
  Building { cell_count, tally, status }
}

// It's rounded down, so that an unseen building never seems to meet the minimum.
pub fn Building.percent_seen(self) -> Int {
  if @cell_count == 0 {
    0
  } else {
    Int(area_seen(@tally) * 100 / (i128(@cell_count) * whole_cell))
  }
}

// The share that's printed is under the minimum for exactly the unseen buildings.
pub proof fn share_agrees_with_status(footprint: Footprint, min_coverage: Percent) {
  require footprint.tally.seen <= footprint.cell_count
  require footprint.tally.seen <= 1 << 48  // No disk holds a map of more cells.

  spec building = assess(footprint, min_coverage)
  claim (building.percent_seen() < min_coverage) == (building.status is :unseen)
}

// Ties go by gained volume, and then by the file's order.
spec fn outranks(buildings: [Building], first: Int, second: Int) -> Bool {
  require 0 <= first < buildings.size, 0 <= second < buildings.size

  (a, b) = (buildings[first].tally, buildings[second].tally)
  if a.lost != b.lost { return a.lost > b.lost }
  if a.gained != b.gained { a.gained > b.gained } else { first < second }
}

// It has just the buildings that lost or gained volume, in order. None outranks itself, so none is
// there twice.
pub spec fn is_ranking(ranking: [Int], buildings: [Building]) -> Bool {
  (every i in ranking { 0 <= i < buildings.size })
    and (every i, building in buildings {
      ranking.has(i) == (building.tally.lost > 0 or building.tally.gained > 0)
    })
    and every later in 0..ranking.size {
      every earlier in 0..later { outranks(buildings, ranking[earlier], ranking[later]) }
    }
}

// Returns positions in the list. An unseen building is ranked too, by what it was seen to lose.
pub fn rank(buildings: [Building]) -> List<Int> {
  claim is_ranking(result, buildings)

  positions(buildings)
    .filter(i => buildings[i].tally.lost > 0 or buildings[i].tally.gained > 0)
    .sorted_by(i => (-buildings[i].tally.lost, -buildings[i].tally.gained))
}

// Returns positions in the list.
pub fn with_status(buildings: [Building], status: Status) -> List<Int> {
  claim every i in 0..buildings.size { result.has(i) == (buildings[i].status == status) }
  claim every i in result { 0 <= i < buildings.size }
  claim every k in 1..result.size { result[k - 1] < result[k] }

  positions(buildings).filter(i => buildings[i].status == status)
}

fn positions(buildings: [Building]) -> List<Int> { List.filled_by(buildings.size, i => i) }
