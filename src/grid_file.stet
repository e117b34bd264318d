// Reads a height map a few rows at a time, on any core, so that it's never all in memory.
import cores
import io
import ./ascii_grid { Layout }
import ./cells { Height }
import ./grid { Frame }
import ./words

// The message names the file.
pub data BadGrid { message: Text }

// A pipe can only be read once, and in order, so its bytes are kept.
type Bytes = on_disk(io.File, Path) | in_memory(List<u8>)

pub type Source { name: Text, bytes: Bytes }

pub fn Source.of(name: Str, take bytes: List<u8>) -> Source {
  Source { name, bytes: :in_memory(bytes) }
}

pub fn Source.open(name: Str, path: Path) -> Source {
  file = io.open(path)
  stat = file.stat()
  if stat.kind is :file and stat.size > 0 { return Source { name, bytes: :on_disk(file, path) } }
  Source.of(name, file.read_all())
}

// Fails if another program changes the file while `f` runs.
pub fn Source.fail_if_changed<T: Owned, E>(self, f: fn() -> T fails E | io.Error) -> T {
  match @bytes {
    :on_disk(file, _) => file.fail_if_changed(f)
    :in_memory(_) => f()
  }
}

fn Source.size(self) -> Size {
  match @bytes {
    :on_disk(file, _) => file.size()
    :in_memory(bytes) => bytes.size
  }
}

fn Source.read(self, at: Size, edit into: [u8]) {
  match @bytes {
    :on_disk(file, _) => if file.read_at(at, edit into) < into.size { fail file.error(:changed) }
    :in_memory(bytes) => into.copy_from(bytes[at..at + into.size])
  }
}

fn Source.bytes_between(self, from: Size, to: Size) -> List<u8> {
  var bytes = List.filled(to - from, u8(0))
  @read(from, edit bytes)
  bytes
}

fn Source.complaint(self, reason: Str) -> BadGrid { BadGrid { message: "{@name}: {reason}" } }

fn Source.layout(self, size: Size) -> Layout {
  var wanted = 512
  loop {
    start = @bytes_between(0, min(wanted, size))
    layout = Layout.parse(start, is_whole: start.size == size) catch e { fail @complaint(e.reason) }
    if layout is some(found) { return found }
    wanted *= 4
  }
}

// Finds each row by counting words, since a line needn't be a row. The count comes first, so that a
// false header can't make anything allocate more than the file holds.
fn Source.count_rows(self, layout: Layout, size: Size, piece_size: Size) -> List<Size> {
  require piece_size > 0

  // A piece has a word if it has the blank just before it.
  places =
    List.filled_by((size - layout.size).ceil_div(piece_size), k => layout.size + k * piece_size)
  counts =
    cores.map(places, at => words.count_words(@bytes_between(at, min(at + piece_size + 1, size))))
  (columns, expected, found) =
    (layout.frame.columns, layout.frame.columns * layout.frame.rows, counts.sum())
  if found != expected {
    fail @complaint("expected {expected} heights, but found {found}")
  }

  var pieces = List<(Size, Size)>(), before = 0
  for k, count in counts {
    to_next_row = (-before).floor_mod(columns)
    if to_next_row < count { pieces.push((places[k], to_next_row)) }
    before += count
  }

  starts = cores
    .map(pieces, ((at, first)) => {
      words.word_starts(@bytes_between(at, min(at + piece_size + 1, size)), first, columns)
        .map(start => Size(at + start))
    })
    .flatten()

  if starts.size != layout.frame.rows { fail @complaint("it changed while it was being read") }
  starts
}

// A long line's end is first looked for within this many bytes of where it would be if the line
// were as long as the last.
const leeway = 512

// Returns where the lines start whose line feeds are in a range. It may miss some, and it gives up
// at one that's shorter than `shortest`.
fn Source.line_starts(self, from: Size, to: Size, size: Size, shortest: Int) -> List<Size> {
  var starts = List<Size>(), buffer = List.filled(32 * leeway, u8(0)), at = from, length = 0
  while at < to {
    is_hop = length > 8 * leeway and at + length - leeway < size
    start = if is_hop { at + length - leeway } else { at }
    edit text = buffer[..min(if is_hop { 2 * leeway } else { buffer.size }, size - start)]
    @read(start, edit text)
    var done = 0
    length = 0
    while text[done..].find('\n') is some(skipped) {
      done += skipped + 1
      if starts.last() is some(last) { length = start + done - last }
      if start + done > to or 0 < length < shortest { return starts }
      starts.push(start + done)
    }

    if done > 0 { at = start + done } else if not is_hop { at += text.size }
  }

  starts
}

// Cores that share an open file slow each other's short reads, so each part opens its own.
fn Source.all_line_starts(self, from: Size, size: Size, shortest: Int) -> List<Size> {
  part_size = max((size - from).ceil_div(8), 1 << 20)
  firsts = List.filled_by((size - from).ceil_div(part_size), k => from + k * part_size)
  parts = cores.map(firsts, first => {
    to = min(first + part_size, size)
    if firsts.size > 1 and @bytes is :on_disk(_, path) {
      own = Source { name: @name, bytes: :on_disk(io.open(path), path) }
      own.line_starts(first, to, size, shortest)
    } else {
      @line_starts(first, to, size, shortest)
    }
  })

  parts.flatten()
}

// The lines are probably all as long as the first, if the file's size and a few line feeds agree.
fn Source.even_line_starts(self, layout: Layout, size: Size) -> List<Size>? {
  Frame { columns, rows, .. } = layout.frame
  ahead = min(layout.size + 32 * columns, size)
  [first, second, ..] = @line_starts(layout.size, ahead, size, 2 * columns) else return none
  if (size - first) % rows != 0 or (size - first) / rows != second - first { return none }
  starts = List.filled_by(rows, row => Size(first + (second - first) * row))
  for row in 1..rows by rows.ceil_div(16) {
    if @bytes_between(starts[row] - 1, starts[row]) != "\n".bytes { return none }
  }

  starts
}

// Guesses that each line is a row, which takes very little reading. Every byte after the header is
// in one of the rows, so if the guess is wrong, `read_row` fails on at least one of them.
fn Source.guess_rows(self, layout: Layout, size: Size) -> List<Size>? {
  Frame { columns, rows, .. } = layout.frame
  body = size - layout.size
  if body / 2 < columns * rows { return none }
  var starts = @even_line_starts(layout, size) else @all_line_starts(layout.size, size, 2 * columns)
  if starts.size < rows { return none }
  starts.truncate(rows)
  starts[0] = layout.size
  starts
}

// `row_starts` says where each row's text starts, and then where the file ends.
pub type GridFile { source: read Source, layout: Layout, row_starts: List<Size> }

// This is about as much text as stays in a core's own cache.
const read_size = 1 << 17

// Its rows are only known to be the right ones once all of them have been read without a failure.
pub fn GridFile.new(source: Source) -> GridFile {
  size = source.size()
  layout = source.layout(size)
  starts = source.guess_rows(layout, size) else source.count_rows(layout, size, read_size)
  GridFile { source, layout, row_starts: starts + [size] }
}

fn GridFile.counted(source: Source, piece_size: Size) -> GridFile {
  size = source.size()
  layout = source.layout(size)
  GridFile { source, layout, row_starts: source.count_rows(layout, size, piece_size) + [size] }
}

pub fn GridFile.frame(self) -> Frame { @layout.frame }

// The text that one core has read, from one place in a file up to another.
pub type Buffer { bytes: List<u8>, from: Size, to: Size }

pub fn Buffer.new() -> Buffer { Buffer { bytes: [], from: 0, to: 0 } }

// Reads one row. It may read ahead as far as `end_row`.
pub fn GridFile.read_row(
  self,
  row: Size,
  end_row: Size,
  edit buffer: Buffer,
  edit heights: [Height],
) {
  require heights.size == @layout.frame.columns

  (start, end) = (@row_starts[row], @row_starts[row + 1])
  if start < buffer.from or end > buffer.to {
    var last = row + 1
    while last < end_row and @row_starts[last + 1] - start <= read_size { last += 1 }

    // The system copies faster from a whole cache line.
    (buffer.from, buffer.to) = (start - start % 64, @row_starts[last])
    if buffer.bytes.size < buffer.to - buffer.from {
      buffer.bytes = List.filled((buffer.to - buffer.from) * 17 / 16, u8(0))
    }

    @source.read(buffer.from, edit buffer.bytes[..buffer.to - buffer.from])
  }

  text = buffer.bytes[start - buffer.from..end - buffer.from]
  var at: Size = 0
  count = words.read_heights(text, edit at, @layout.no_data, edit heights)
  if count < heights.size or words.skip_blanks(text, at) < text.size {
    place = "row {row + 1}, column {count + 1}"
    fail @source.complaint("{place}: expected nodata_value or a height from -9000 to 9000 metres")
  }
}

// Reads some of a row's heights from whichever of its ends is nearer, and doesn't check the rest.
// Returns false if it should be read whole, because it's short or isn't as even as was hoped.
pub fn GridFile.read_part(
  self,
  row: Size,
  from: Size,
  edit buffer: Buffer,
  edit heights: [Height],
) -> Bool {
  (start, end, columns) = (@row_starts[row], @row_starts[row + 1], @layout.frame.columns)
  (to, to_end) = (from + heights.size, columns - from)
  size = Int(i128(end - start) * (min(to, to_end) + 2) / columns) * 33 / 32 + 64
  if size >= end - start { return false }

  // Only words that follow a blank are counted, which leaves out one whose start was cut off.
  buffer.bytes.grow_to(size + 1, 0)
  (buffer.from, buffer.to) = (0, 0)
  edit text = buffer.bytes[..size + 1]
  var skipped: Int = from
  text[0] = ' '
  if to <= to_end {
    @source.read(start, edit text[1..])
  } else {
    @source.read(end - size - 1, edit text)
    skipped = words.count_words(text) - to_end
  }

  if skipped < 0 { return false }
  [first] = words.word_starts(text, skipped, text.size) else return false
  var at = first
  words.read_heights(text, edit at, @layout.no_data, edit heights) == heights.size
    and (to > to_end or at < text.size)
}

// Fails at the first word of those rows that isn't a height.
pub fn GridFile.check_rows(self, from_row: Size, to_row: Size) {
  batch = (1 << 20).ceil_div(@layout.frame.columns)
  firsts = List.filled_by((to_row - from_row).ceil_div(batch), k => from_row + k * batch)

  // Failing inside the map could cancel an earlier batch, and so hide the first complaint.
  complaints = cores.map(firsts, first => {
    end_row = min(first + batch, to_row)
    var buffer = Buffer(), heights = List.filled(@layout.frame.columns, Height(0))
    for row in first..end_row {
      @read_row(row, end_row, edit buffer, edit heights) catch BadGrid(complaint) {
        return some(complaint)
      }
    }

    none
  })

  for complaint in complaints {
    if complaint is some(first) { fail first }
  }
}

// Opens a grid without guessing, and reads all of it to find anything that's wrong.
pub fn GridFile.checked(source: Source) -> GridFile {
  file = GridFile.counted(source, read_size)
  file.check_rows(0, file.frame().rows)
  file
}
