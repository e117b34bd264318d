// The mean heights of blocks of cells. Their rows are added up one at a time, and aren't kept.
import ./cells { Height, Percent, Total, missing }

// The sum of the heights that each column has, and how many those are. They're measured up from
// `missing`, so that it adds nothing, and no sum is negative, which makes dividing it quicker.
pub type Totals {
  sums: List<Total>,
  counts: List<u32>,
  pub readonly rows: ProofOnly<List<List<Height>>>,
}
  claim @counts.size == @sums.size and every row in @rows { row.size == @sums.size }
  claim every column in 0..@sums.size {
    @counts[column] == column_count(@rows, column)
      and @sums[column] + missing * column_count(@rows, column) == column_sum(@rows, column)
  }

spec fn column_sum(rows: [List<Height>], column: Int) -> Int {
  rows.sum(row => if row.get(column) is some(height) and height != missing { height } else { 0 })
}

spec fn column_count(rows: [List<Height>], column: Int) -> Int {
  rows.count(row => row.get(column) is some(height) and height != missing)
}

spec fn block_sum(rows: [List<Height>], from: Int, to: Int) -> Int {
  decreases to - from

  if to <= from { 0 } else { block_sum(rows, from, to - 1) + column_sum(rows, to - 1) }
}

spec fn block_count(rows: [List<Height>], from: Int, to: Int) -> Int {
  decreases to - from

  if to <= from { 0 } else { block_count(rows, from, to - 1) + column_count(rows, to - 1) }
}

pub fn Totals.new() -> Totals { Totals { sums: [], counts: [], rows: proof_only([]) } }

// Starts again with one row. No row may be shorter than an earlier one.
pub simd fn Totals.restart(edit self, heights: [Height]) {
  require heights.size >= @sums.size
  claim @rows == [heights]

  @sums.grow_to(heights.size, 0)
  @counts.grow_to(heights.size, 0)
  for i in 0..heights.size { @sums[i] = heights[i] - missing }
  for i in 0..heights.size { @counts[i] = u32(Int(heights[i] != missing)) }
  @rows = proof_only([heights])
}

pub simd fn Totals.add_row(edit self, heights: [Height]) {
  require heights.size == @sums.size, heights.size == @counts.size
  claim @rows == old @rows + [heights]

  for i in 0..heights.size { @sums[i] += heights[i] - missing }
  for i in 0..heights.size { @counts[i] += u32(Int(heights[i] != missing)) }
  @rows = proof_only(@rows + [heights])
}

// An old cell needs so many new heights. The sum and the count are of those that are there.
pub data Block { needed: Int, sum: Total, count: Total }

// Columns that are beyond an edge have no heights.
pub inline fn Totals.block(self, from: Int, to: Int, needed: Int) -> Block {
  require @counts.size == @sums.size
  claim result.needed == needed
  claim result.count == block_count(@rows, from, to)
  claim result.sum + missing * result.count == block_sum(@rows, from, to)

  var sum: Total = 0, count: Total = 0
  for column in max(from, 0)..min(to, @sums.size) {
    sum += @sums[column]
    count += @counts[column]
  }

  Block { needed, sum, count }
}

pub inline fn is_enough(count: Int, needed: Int, min_fill: Percent) -> Bool {
  claim if needed >= 0 { result == (100 * count >= min_fill * needed) }

  count == needed or 100 * count >= min_fill * needed
}

// It's rounded down and not toward zero, so raising the heights raises it as much.
pub inline fn Block.mean(self, min_fill: Percent) -> Height {
  claim if 100 * @count >= min_fill * @needed {
    result * @count <= @sum + missing * @count < (result + 1) * @count
  } else {
    result == missing
  }

  if is_enough(@count, @needed, min_fill) { Height(missing + @sum / @count) } else { missing }
}

// A cell that has all its heights gets the same one, whatever the share.
pub proof fn whole_block_ignores_share(block: Block, a: Percent, b: Percent) {
  require 0 < block.count == block.needed
  require block.count <= block.sum <= (cells.max_height - missing) * block.count
  claim block.mean(a) == block.mean(b) and block.mean(a) != missing
}

// Raising the heights that are there raises their mean as much, and doesn't change whether it has
// one.
pub proof fn mean_follows(block: Block, raised: Block, lift: Int, min_fill: Percent) {
  require block.needed > 0, raised.needed == block.needed, raised.count == block.count
  require raised.sum == block.sum + lift * block.count, min(block.sum, raised.sum) >= block.count
  claim if block.mean(min_fill) returns low and raised.mean(min_fill) returns high {
    if low == missing { high == missing } else { high != missing and high == low + lift }
  }
}
