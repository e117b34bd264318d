// Reads the new map as if it had the old one's cells.
import ./cells { Height, Percent, missing }
import ./gaps { Gap, gap_of }
import ./grid { Frame }
import ./grid_file { Buffer, GridFile }
import ./means { Totals }
import ./overlay { Overlay, Shift, Sources }

// If the columns are single, each old one needs just one new one. If they line up, it's its own
// too.
pub type Resampled {
  file: GridFile,
  columns: Sources,
  rows: Sources,
  columns_are_single: Bool,
  columns_line_up: Bool,
  min_fill: Percent,
}

pub fn Resampled.new(
  take file: GridFile,
  target: Frame,
  shift: Shift,
  min_fill: Percent,
) -> Resampled {
  Overlay { columns, rows } = Overlay(target, file.frame(), shift, min_fill)
  (from, to) = columns.used()
  Resampled {
    file,
    columns,
    rows,
    columns_are_single: columns.ranges.all(range => range.1 == range.0 + 1),
    columns_line_up: to - from == columns.ranges.size,
    min_fill,
  }
}

// The space that a core needs to read it. `held` says which new row `heights` still has.
pub type Scratch { text: Buffer, heights: List<Height>, totals: Totals, held: Int? }

pub fn Scratch.new() -> Scratch {
  Scratch { text: Buffer(), heights: [], totals: Totals(), held: none }
}

// Reads one of the old map's rows, and its gaps if it has any. It may read ahead as far as
// `end_row`.
pub fn Resampled.read_row(
  self,
  row: Size,
  end_row: Size,
  edit scratch: Scratch,
  edit heights: [Height],
  edit gaps: List<Gap>,
) {
  gaps.clear()
  (first, end) = @rows.get(row) else {
    heights.fill(missing)
    return
  }

  (left, right) = (@columns.first, @columns.first + @columns.ranges.size)
  heights[..left].fill(missing)
  heights[right..].fill(missing)
  (width, row_count) = (@file.frame().columns, @file.frame().rows)
  (_, ahead) = overlay.within(@rows.get(end_row - 1) else @rows.used(), row_count)
  if @columns_line_up and end == first + 1 and right - left == width {
    @file.read_row(first, ahead, edit scratch.text, edit heights[left..right])
    return
  }

  scratch.heights.grow_to(width, 0)
  if @columns_are_single and end == first + 1 {
    if scratch.held != first {
      @file.read_row(first, ahead, edit scratch.text, edit scratch.heights)
    }

    scratch.held = first
    if @columns_line_up {
      (from, to) = @columns.used()
      heights[left..right].copy_from(scratch.heights[from..to])
    } else {
      for i, (own, _) in @columns.ranges { heights[left + i] = scratch.heights[own] }
    }

    return
  }

  scratch.held = none
  (top, bottom) = overlay.within((first, end), row_count)
  for own in top..bottom {
    @file.read_row(own, ahead, edit scratch.text, edit scratch.heights)
    if own == top {
      scratch.totals.restart(scratch.heights)
    } else {
      scratch.totals.add_row(scratch.heights)
    }
  }

  @take_means(scratch.totals, end - first, edit heights, edit gaps)
}

// The totals are those of the new rows that an old one needs, apart from any beyond the edge.
fn Resampled.take_means(
  self,
  totals: Totals,
  rows_needed: Int,
  edit heights: [Height],
  edit gaps: List<Gap>,
) {
  for i, range in @columns.ranges {
    (column, needed) = (@columns.first + i, (range.1 - range.0) * rows_needed)
    block = totals.block(range.0, range.1, needed)
    heights[column] = block.mean(@min_fill)
    if block.count != needed and heights[column] != missing {
      gaps.grow_to(heights.size, 0)
      gaps[column] = gap_of(block.count, needed)
    }
  }
}

// Reads some of a row's heights, from a column on. Returns false if it should be read whole.
pub fn Resampled.read_part(
  self,
  row: Size,
  from: Size,
  edit scratch: Scratch,
  edit heights: [Height],
) -> Bool {
  (first, end) = @rows.get(row) else return false
  (own_from, _) = @columns.get(from) else return false
  @columns_line_up
    and end == first + 1
    and @columns.get(from + heights.size - 1) is not none
    and @file.read_part(first, own_from, edit scratch.text, edit heights)
}

// Fails at any word that isn't a height, in the rows that no old row needs.
pub fn Resampled.check_unused_rows(self) {
  (first, end) = overlay.within(@rows.used(), @file.frame().rows)
  @file.check_rows(0, first)
  @file.check_rows(end, @file.frame().rows)
}
