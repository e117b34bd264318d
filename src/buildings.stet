// Judges each building by the cells inside its outline, and ranks them.
import ./cells { Tally }
import ./footprints { Footprint }

pub type Percent = Int where 1 <= it <= 100

// A building has likely collapsed if what was seen of it lost this many millimetres on average.
const collapse_drop = 1000

pub table Status | text: Str {
  collapsed      | "likely collapsed"
  damaged        | "damaged"
  unseen         | "unseen"
  intact         | "intact"
}

pub data Building { cell_count: Int, tally: Tally, status: Status }

fn status_of(tally: Tally, cell_count: Int, min_coverage: Percent) -> Status {
  if tally.seen == 0 or i128(tally.seen) * 100 < i128(cell_count) * min_coverage { return :unseen }
  if tally.lost >= tally.seen * collapse_drop { return :collapsed }
  if tally.lost > 0 or tally.gained > 0 { :damaged } else { :intact }
}

pub fn assess(footprint: Footprint, min_coverage: Percent) -> Building {
  claim (result.status is :unseen)
    == (result.tally.seen == 0 or result.tally.seen * 100 < result.cell_count * min_coverage)

  // Rescuers aren't sent past a building that nobody saw, or that was seen to change.
  claim if result.status is :intact {
    result.tally.seen > 0 and result.tally.lost == 0 and result.tally.gained == 0
  }

  // Nor is a building called damaged without a change beyond the surveys' error.
  claim if result.status is :collapsed | :damaged {
    result.tally.lost > 0 or result.tally.gained > 0
  }

  Footprint { tally, cell_count } = footprint
  status = status_of(tally, cell_count, min_coverage)
  Building { cell_count, tally, status }
}

// It's rounded down, so that an unseen building never seems to meet the minimum.
pub fn Building.percent_seen(self) -> Int {
  if @cell_count == 0 { 0 } else { @tally.seen * 100 / @cell_count }
}

// Returns positions in the list. An unseen building is ranked too, by what it was seen to lose.
pub fn rank(buildings: [Building]) -> List<Int> {
  claim every i in result { 0 <= i < buildings.size }
  claim every i in 0..buildings.size {
    if buildings[i].tally.lost > 0 { result.has(i) }
  }

  claim every k in 1..result.size {
    buildings[result[k - 1]].tally.lost >= buildings[result[k]].tally.lost
  }

  positions(buildings)
    .filter(i => buildings[i].tally.lost > 0 or buildings[i].tally.gained > 0)
    .sorted_by(i => (-buildings[i].tally.lost, -buildings[i].tally.gained))
}

// Returns positions in the list.
pub fn with_status(buildings: [Building], status: Status) -> List<Int> {
  claim every i in 0..buildings.size { result.has(i) == (buildings[i].status == status) }

  positions(buildings).filter(i => buildings[i].status == status)
}

fn positions(buildings: [Building]) -> List<Int> { List.filled_by(buildings.size, i => i) }
