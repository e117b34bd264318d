// The class of every cell. Few cells differ from the one before, so only those are stored.
part proofs/class_map

import masks
import parallel
import ./cells { Class }
import ./grid { Frame, Span }

// Rows are cut into strips of this many cells, so that a column can be found without a long search.
const strip_size = 512

// A cell's place in its strip, times eight, plus its class's position.
type Change = u16 where it % 8 < Class.all.size

fn class_of(change: Change) -> Class { Class.all[change & 7] }

// Some whole rows, which one core works on. `changes` has the cells whose class isn't that of the
// cell before, after one for an unchanged cell. `starts` says where each strip's begin, and end.
pub type Band {
  changes: List<Change>,
  starts: List<u32>,
  pub readonly rows: ProofOnly<List<List<Class>>>,
}
  claim @changes.size > 0 and @starts.size > 0 and @starts[@starts.size - 1] == @changes.size
  claim every number, row in @rows {
    stores_row(@changes, @starts, number * strips_in(row.size), row)
  }

pub fn Band.new() -> Band {
  Band { changes: [Change(Int(Class.unchanged))], starts: [1], rows: proof_only([]) }
}

pub spec fn Band.has_width(self, columns: Int) -> Bool {
  @starts.size == @rows.size * strips_in(columns) + 1
}

// A band has a power of two of rows, and about a million cells.
pub fn band_shift(frame: Frame) -> Size { Size(max(20 - Int(frame.columns).bit_width(), 0)) }

pub fn band_count(frame: Frame) -> Size { Size(frame.rows.ceil_div(1 << band_shift(frame))) }

// Returns a band's first row, and the row after its last.
pub fn band_rows(frame: Frame, number: Int) -> (Int, Int) {
  (number << band_shift(frame), min((number + 1) << band_shift(frame), frame.rows))
}

// Says that a band answers for a row. The first and the last also do for those off the map.
pub spec fn has_row(frame: Frame, number: Int, row: Int) -> Bool {
  height = 1 << band_shift(frame)
  number * height <= max(min(row, frame.rows - 1), 0) < (number + 1) * height
}

// Every row, on the map or off it, is in just one band.
pub proof fn one_band_has_each_row(frame: Frame, row: Int) {
  require frame.rows > 0
  claim any number in 0..band_count(frame) { has_row(frame, number, row) }
  claim every a: Int, b: Int {
    if has_row(frame, a, row) and has_row(frame, b, row) { a == b }
  }

  prove has_row(frame, max(min(row, frame.rows - 1), 0) / (1 << band_shift(frame)), row)
}

// Cells are compared 64 at a time, and a pass takes this many of those blocks.
const pass_blocks = 64

// Has a bit for each cell whose class isn't that of the one before. There may be fewer than 64.
inline fn differences(classes: [Class], at: Size, first_differs: Bool) -> u64 {
  proved require at < classes.size
  claim is_mask(result, classes, first_differs, at)

  if at > 0 and at + 64 <= classes.size {
    block = classes[at - 1..at + 64]
    return masks.bitmask_x64(k => block[k] != block[k + 1])
  }

  var bits = u64(Int(if at == 0 { first_differs } else { classes[at - 1] != classes[at] }))
  for i in at + 1..min(at + 64, classes.size) {
    bits |= if classes[i - 1] != classes[i] { u64(1) <<% (i - at) } else { 0 }
  }

  bits
}

// How many changes a block has is hard to predict, so they're written four at a time, even if there
// are fewer. Returns where they end.
inline fn write_block(
  edit changes: [Change],
  start: Size,
  bits: u64,
  at: Size,
  classes: [Class],
  line: ProofOnly<Line>,
) -> Size {
  proved require line.classes == classes and line.is_block(bits, at) and start == line.position(at)
  proved require line.is_written(changes, at)
  claim line.is_written(changes, at + 64) and result == line.position(at + 64)

  proof count_bits(bits, line, at, 0)
  (end, last) = (start + bits.count_ones(), bits.bit_width() - 1)
  var rest = bits, to = start
  spec var done = 0
  while to < end {
    invariant line.is_rest(rest, at, done) and line.position(at + done) == min(to, end)
    invariant line.is_written(changes, at + done)

    for k in 0..4 {
      invariant line.is_rest(rest, at, done) and line.position(at + done) == min(to + k, end)
      invariant line.is_written(changes, at + done)

      i = at + min(rest.trailing_zeros(), last)
      spec was = changes
      changes[to + k] = Change((i & (strip_size - 1)) * 8 + Int(classes[i]))
      proof next_bit(rest, line, at, done)
      prove rest == 0 or has_bit(bits, rest.trailing_zeros())
      prove rest == 0 or i == at + rest.trailing_zeros()
      proof write_one(changes, was, to + k, line, at + done, at + after_first(rest))
      spec done = after_first(rest)
      rest = masks.clear_first_set_bit(rest)
    }

    to += 4
  }

  proof pass_over(changes, line, at + done, at + 64)
  end
}

// A block's differences, and its first column.
type Block = (u64, Size)

// Which blocks have changes is hard to predict too, so they're listed without a branch. This adds
// where each strip's changes will end, and returns how many blocks it listed.
inline fn list_blocks(
  edit busy: [Block; pass_blocks],
  edit starts: List<u32>,
  edit size: Size,
  first: Size,
  end: Size,
  classes: [Class],
  first_differs: Bool,
  line: ProofOnly<Line>,
) -> Size {
  proved require line.classes == classes and line.first_differs == first_differs
  proved require first % strip_size == 0 and first < end <= classes.size
  proved require end % strip_size == 0 or end == classes.size
  proved require size == line.position(first) and line.has_starts(starts, first)
  claim size == line.position(end) and line.has_starts(starts, end)
  claim line.is_listed(busy, result, first, end)

  var count: Size = 0
  for strip in first..end by strip_size {
    for at in strip..min(strip + strip_size, end) by 64 {
      invariant size == line.position(min(at, end))
        and line.is_listed(busy, count, first, min(at, end))

      bits = differences(classes, at, first_differs)
      proof count_bits(bits, line, at, 0)
      proof list_one(busy, count, bits, line, first, at, min(at + 64, end))
      busy[count] = (bits, at)
      count += Int(bits != 0)
      size += bits.count_ones()
    }

    prove size == line.position(min(strip + strip_size, end))
    starts.push(u32(size))
  }

  count
}

pub simd fn Band.add_row(edit self, classes: [Class]) {
  proved require @has_width(classes.size)
  claim @rows == old @rows + [classes] and @has_width(classes.size)

  first_differs = classes[0] != class_of(@changes[@changes.size - 1])
  line: ProofOnly<Line> =
    proof_only(Line { classes, first_differs, changes: @changes, starts: @starts })
  var busy = [(u64(0), Size(0)); pass_blocks]
  for first in 0..classes.size by 64 * pass_blocks {
    invariant line.is_stored(@changes, @starts, min(first, classes.size))

    end = min(first + 64 * pass_blocks, classes.size)
    var size: Size = @changes.size, next = size
    count =
      list_blocks(edit busy, edit @starts, edit size, first, end, classes, first_differs, line)
    spec short = @changes
    @changes.grow_to(size + 4, 0)
    proof keep_written(@changes, short, line, first)
    for k, (bits, at) in busy[..count] {
      invariant line.is_written(@changes, reached(busy, k, first))
      invariant next == line.position(reached(busy, k, first))

      proof pass_over(@changes, line, reached(busy, k, first), at)
      next = write_block(edit @changes, next, bits, at, classes, line)
    }

    proof pass_over(@changes, line, reached(busy, count, first), end)
    spec long = @changes
    @changes.truncate(size)
    proof keep_written(@changes, long, line, end)
  }

  proof row_is_stored(@changes, @starts, line)
  prove every number, row in @rows {
    stores_row(@changes, @starts, number * strips_in(row.size), row)
  } by {
    row_stays(@changes, @starts, line, number * strips_in(row.size), row)
  }

  @rows = proof_only(@rows + [classes])
}

// Gives back the room that was set aside for more rows.
pub fn Band.finish(edit self) {
  claim @rows == old @rows

  @changes.shrink_to_fit()
  @starts.shrink_to_fit()
}

// Passes over up to 32 of a strip's changes that are at or before a place in it.
inline fn Band.skip_to(self, place: Size, start: Size, end: Size) -> Size {
  claim if start <= end { start <= result <= end }
  claim if start < result {
    @changes.get(result - 1) is some(passed) and passed / 8 <= place
  }

  if start + 32 > @changes.size { return start }
  (block, last) = (@changes[start..start + 32], u16(place * 8 + 7))
  min(start + masks.bitmask_x32(k => block[k] > last).trailing_zeros(), end)
}

pub data ClassMap { frame: Frame, bands: List<Band> }

// The classes that were added as one of the map's rows.
pub spec fn ClassMap.row(self, row: Int) -> [Class] {
  opaque

  height = 1 << band_shift(@frame)
  band = @bands.get(row / height) else return []
  band.rows.get(row % height) else []
}

// Says that all of some cells have a class, provided that the whole of their row was added.
spec fn ClassMap.are_all(self, row: Int, from: Int, to: Int, class: Class) -> Bool {
  is_off_map = not (0 <= row < @frame.rows) or min(to, @frame.columns) <= max(from, 0)
  if is_off_map { return class is :unknown }
  @row(row).size != @frame.columns or is_run(@row(row), from, to, class)
}

// Returns a row's band, and that band's starts from the row's first strip on.
inline fn ClassMap.row_starts(self, row: Size) -> (read Band, [u32]) {
  claim if @row(row).size == @frame.columns and @frame.columns > 0 {
    stores_row(result.0.changes, result.1, 0, @row(row))
  }

  shift = band_shift(@frame)
  band = @bands[row >> shift]
  number = row & ((1 << shift) - 1)
  first = number * @frame.columns.ceil_div(strip_size)
  (band, band.starts[first..])
}

// Starts loading what `each_run` will need for a span.
pub inline fn ClassMap.prefetch(self, span: Span) {
  Span { row, from, .. } = @frame.clip(span) else return
  (band, starts) = @row_starts(row)
  band.changes.prefetch(starts[from / strip_size])
  band.changes.prefetch(starts[from / strip_size] + 31)
}

// Passes on the cells from `start` up to `end`, unless they're unchanged, and moves past them.
inline fn ClassMap.pass_on(
  self,
  row: Int,
  edit start: Int,
  end: Int,
  class: Class,
  f: fn(Int, Int, Class),
) {
  proved require @are_all(row, start, end, class)

  if class is not :unchanged { f(start, end, class) }
  start = end
}

// Calls `f` with the columns and the class of each longest run in a span, in order, apart from
// those that are unchanged. Cells off the map are unknown, and are runs of their own.
//
// Only `pass_on` may call `f` or move `start`, so that its proof covers every cell.
pub inline fn ClassMap.each_run(self, span: Span, f: fn(Int, Int, Class)) {
  var start = span.from
  if @frame.clip(span) is some(Span { row, from, to }) {
    if start < from { @pass_on(row, edit start, from, :unknown, f) }
    (band, starts) = @row_starts(row)
    first =
      band.skip_to(from % strip_size, starts[from / strip_size], starts[from / strip_size + 1])
    var class = class_of(band.changes[first - 1])
    spec walk = Walk { changes: band.changes, starts, row: @row(row), from, to, first }
    spec is_whole = walk.row.size == @frame.columns
    prove if is_whole { walk.is_at_strip(from / strip_size, start, class) } by { begin_walk(walk) }
    for strip in from / strip_size..(to - 1) / strip_size + 1 {
      invariant from <= start < to and if is_whole { walk.is_at_strip(strip, start, class) }

      next = max(starts[strip], first)
      for k, change in band.changes[next..starts[strip + 1]] {
        invariant from <= start < to and if is_whole { walk.is_at(strip, next + k, start, class) }

        proof take_step(walk, strip, next + k, start, class)
        column = strip * strip_size + change / 8
        if column >= to { break }
        if column > start { @pass_on(row, edit start, column, class, f) }
        class = class_of(change)
      }

      proof end_strip(walk, strip, start, class)
    }

    @pass_on(row, edit start, to, class, f)
    if to < span.to { @pass_on(row, edit start, span.to, :unknown, f) }
  } else {
    @pass_on(span.row, edit start, span.to, :unknown, f)
  }

  leaves_none_out(span, start)
}

fn leaves_none_out(span: Span, end: Int) {
  proved require end == span.to
}

// Calls `f` with one band's cells of a class, as the longest spans possible, in order.
pub inline fn ClassMap.each_run_in_band(self, number: Int, wanted: Class, f: fn(Span)) {
  (top, bottom) = band_rows(@frame, number)
  (band, strips) = (@bands[number], @frame.columns.ceil_div(strip_size))
  var is_open = wanted is :unchanged, edges = List<Int>()
  for row in top..bottom {
    starts = band.starts[(row - top) * strips..]
    edges.grow_to(starts[strips] - starts[0] + 2, 0)

    // Every change is written, and only those that start or end a run are kept, to save a branch.
    edges[0] = 0
    var count = Int(is_open)
    for strip in 0..strips {
      for change in band.changes[starts[strip]..starts[strip + 1]] {
        is_wanted = change & 7 == Int(wanted)
        edges[count] = strip * strip_size + change / 8
        (count, is_open) = (count + Int(is_open != is_wanted), is_wanted)
      }
    }

    edges[count] = @frame.columns
    for k in 0..count by 2 {
      if edges[k] < edges[k + 1] { f(Span { row, from: edges[k], to: edges[k + 1] }) }
    }
  }
}

pub fn ClassMap.runs(self, class: Class) -> List<Span> {
  var runs = List<Span>()
  for number in 0..@bands.size { @each_run_in_band(number, class, run => runs.push(run)) }
  runs
}

pub fn ClassMap.count(self, class: Class) -> Int {
  counts = parallel.filled_by(@bands.size, number => {
    var count = 0
    @each_run_in_band(number, class, run => { count += run.size() })
    count
  })

  counts.sum()
}
