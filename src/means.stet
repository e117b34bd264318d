// The mean heights of blocks of cells. Their rows are added up one at a time, and aren't kept.
import ./cells { Height, Percent, missing }

// The sum of the heights that each column has, and how many those are.
pub type Totals {
  sums: List<Int>,
  counts: List<u32>,
  pub readonly rows: ProofOnly<List<List<Height>>>,
}
  claim @counts.size == @sums.size
  claim every column in 0..@sums.size {
    @sums[column] == column_sum(@rows, column) and @counts[column] == column_count(@rows, column)
  }

spec fn column_sum(rows: [List<Height>], column: Int) -> Int {
  rows.sum(row => if row.get(column) is some(height) and height != missing { height } else { 0 })
}

spec fn column_count(rows: [List<Height>], column: Int) -> Int {
  rows.count(row => row.get(column) is some(height) and height != missing)
}

spec fn block_sum(rows: [List<Height>], from: Int, to: Int) -> Int {
  decreases to - from

  if to <= from { 0 } else { block_sum(rows, from, to - 1) + column_sum(rows, to - 1) }
}

spec fn block_count(rows: [List<Height>], from: Int, to: Int) -> Int {
  decreases to - from

  if to <= from { 0 } else { block_count(rows, from, to - 1) + column_count(rows, to - 1) }
}

pub fn Totals.new() -> Totals { Totals { sums: [], counts: [], rows: proof_only([]) } }

pub fn Totals.restart(edit self, columns: Size) {
  claim @rows.is_empty()

  @sums.clear()
  @sums.grow_to(columns, 0)
  @counts.clear()
  @counts.grow_to(columns, 0)
  @rows = proof_only([])
}

pub simd fn Totals.add_row(edit self, heights: [Height]) {
  require heights.size == @sums.size, heights.size == @counts.size
  claim @rows == old @rows + [heights]

  for i in 0..heights.size {
    @sums[i] += if heights[i] == missing { 0 } else { heights[i] }
  }

  for i in 0..heights.size {
    @counts[i] += if heights[i] == missing { 0 } else { 1 }
  }

  @rows = proof_only(@rows + [heights])
}

// An old cell needs so many new heights. The sum and the count are of those that are there.
pub data Block { needed: Int, sum: Int, count: Int }

pub inline fn Totals.block(self, from: Size, to: Size, needed: Int) -> Block {
  claim result.needed == needed
  claim result.sum == block_sum(@rows, from, to) and result.count == block_count(@rows, from, to)

  var sum = 0, count = 0
  for column in from..to {
    sum += @sums[column]
    count += @counts[column]
  }

  Block { needed, sum, count }
}

pub inline fn is_enough(count: Int, needed: Int, min_fill: Percent) -> Bool {
  100 * count >= min_fill * needed
}

// It's rounded down and not toward zero, so raising the heights raises it as much.
pub inline fn Block.mean(self, min_fill: Percent) -> Height {
  claim if 100 * @count >= min_fill * @needed {
    result * @count <= @sum < (result + 1) * @count
  } else {
    result == missing
  }

  if is_enough(@count, @needed, min_fill) { Height(@sum.floor_div(@count)) } else { missing }
}
