// The mean heights of blocks of cells. Their rows are added up one at a time, and aren't kept.
import ./cells { Height, max_height, missing }

// Each column's sum and its lowest height, which is missing if any of them is.
pub type Totals {
  sums: List<Int>,
  lowest: List<Height>,
  row_count: Size,
  pub readonly rows: ProofOnly<List<List<Height>>>,
}
  claim @row_count == @rows.size and @lowest.size == @sums.size
  claim every column in 0..@sums.size {
    @sums[column] == column_sum(@rows, column)
      and (@lowest[column] == missing) == has_gap(@rows, column)
  }

spec fn column_sum(rows: [List<Height>], column: Int) -> Int {
  rows.sum(row => row.get(column) else missing)
}

spec fn has_gap(rows: [List<Height>], column: Int) -> Bool {
  any row in rows { (row.get(column) else missing) == missing }
}

spec fn block_sum(rows: [List<Height>], from: Int, to: Int) -> Int {
  decreases to - from

  if to <= from { 0 } else { block_sum(rows, from, to - 1) + column_sum(rows, to - 1) }
}

pub fn Totals.new() -> Totals {
  Totals { sums: [], lowest: [], row_count: 0, rows: proof_only([]) }
}

pub fn Totals.restart(edit self, columns: Size) {
  claim @rows.is_empty()

  @sums.clear()
  @sums.grow_to(columns, 0)
  @lowest.clear()
  @lowest.grow_to(columns, max_height)
  @row_count = 0
  @rows = proof_only([])
}

pub simd fn Totals.add_row(edit self, heights: [Height]) {
  require heights.size == @sums.size, heights.size == @lowest.size
  claim @rows == old @rows + [heights]

  for i in 0..heights.size { @sums[i] += heights[i] }
  for i in 0..heights.size { @lowest[i] = min(@lowest[i], heights[i]) }
  @row_count += 1
  @rows = proof_only(@rows + [heights])
}

// It's rounded down and not toward zero, so raising the heights raises it as much.
pub inline fn Totals.mean(self, from: Size, to: Size) -> Height {
  require from < to
  spec count = (to - from) * @rows.size
  claim if any column in from..to { has_gap(@rows, column) } {
    result == missing
  } else {
    result * count <= block_sum(@rows, from, to) < (result + 1) * count
  }

  var sum = 0
  for column in from..to {
    if @lowest[column] == missing { return missing }
    sum += @sums[column]
  }

  Height(sum.floor_div((to - from) * @row_count))
}
