// Lays out a long table as `unicode.format_table` would, on all cores and with no Text for each
// cell.
import parallel
import unicode { Align }

// A cell's size in bytes, and its width on a terminal.
data Cell { size: u32, width: u32 }

// Some rows' cells, one after another.
pub type Cells { text: Text, cells: List<Cell> }

const plain = ascii_set_where(c => c is ' '..='~')

pub fn Cells.add(edit self, cell: Str) {
  if cell.bytes.all(byte => plain.has(byte)) {
    @text.add(cell)
    @cells.push(Cell { size: u32(cell.size), width: u32(cell.size) })
  } else {
    // The library decides what's safe to show.
    line = unicode.format_table([[cell]], [])
    shown = line.trim_suffix("\n")
    @text.add(shown)
    @cells.push(Cell { size: u32(shown.size), width: u32(unicode.display_width(shown)) })
  }
}

fn Cells.widths(self, column_count: Size) -> List<Int> {
  var widths = List.filled(column_count, 0)
  for row in @cells.chunks(column_count) {
    for column, cell in row { widths[column] = max(widths[column], cell.width) }
  }

  widths
}

fn Cells.lines(self, columns: [(Str, Align)], widths: [Int]) -> List<u8> {
  longest = widths.sum() + 2 * widths.size
  var size = 0, from = 0, at = 0
  for cell in @cells { size += Int(cell.size) - cell.width }
  var lines = List.filled(size + longest * (@cells.size / widths.size), u8(' '))
  for row in @cells.chunks(widths.size) {
    var start = at
    for column, cell in row {
      padding = widths[column] - cell.width
      at = if columns[column].1 is :right { start + padding } else { start }
      lines[at..at + cell.size].copy_from(@text.bytes[from..from + cell.size])
      (from, at, start) = (from + cell.size, at + cell.size, start + padding + cell.size + 2)
    }

    lines[at] = '\n'
    at += 1
  }

  lines.truncate(at)
  lines
}

const batch_rows = 512

// Returns the table's text in pieces. `fill` has to add a cell for each column, and the last
// column's can't be empty.
pub fn format(
  columns: [(Str, Align)],
  row_count: Size,
  fill: pure fn(Int, edit Cells),
) -> List<List<u8>> {
  batches = parallel.filled_by(row_count / batch_rows + 1, batch => {
    var cells = Cells { text: "", cells: [] }
    if batch == 0 {
      for (title, _) in columns { cells.add(title) }
    }

    for row in batch * batch_rows..min((batch + 1) * batch_rows, row_count) {
      fill(row, edit cells)
    }

    (cells.widths(columns.size), cells)
  })

  var widths = List.filled(columns.size, 0)
  for (own, _) in batches {
    for column, width in own { widths[column] = max(widths[column], width) }
  }

  parallel.map(batches, ((_, cells)) => cells.lines(columns, widths))
}
