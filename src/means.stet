// The mean heights of blocks of cells. Their rows are added up one at a time, and aren't kept.
import ./cells { Height, max_height, missing }

// Each column's sum and its lowest height, which is missing if any of them is.
pub type Totals { sums: List<Int>, lowest: List<Height>, row_count: Size }

pub fn Totals.new() -> Totals { Totals { sums: [], lowest: [], row_count: 0 } }

pub fn Totals.restart(edit self, columns: Size) {
  @sums.clear()
  @sums.grow_to(columns, 0)
  @lowest.clear()
  @lowest.grow_to(columns, max_height)
  @row_count = 0
}

pub simd fn Totals.add_row(edit self, heights: [Height]) {
  require heights.size == @sums.size, heights.size == @lowest.size

  for i in 0..heights.size { @sums[i] += heights[i] }
  for i in 0..heights.size { @lowest[i] = min(@lowest[i], heights[i]) }
  @row_count += 1
}

// It's rounded down and not toward zero, so raising the heights raises it as much.
pub inline fn Totals.mean(self, from: Size, to: Size) -> Height {
  var sum = 0
  for column in from..to {
    if @lowest[column] == missing { return missing }
    sum += @sums[column]
  }

  Height(sum.floor_div((to - from) * @row_count))
}
