// The class of every cell. Few cells differ from the one before, so only those are stored.
import masks
import ./cells { Class }
import ./grid { Frame, Span }

// Rows are cut into strips of this many cells, so that a column can be found without a long search.
const strip_size = 512

// A cell's place in its strip, times four, plus its class.
type Change = u16

fn class_of(change: Change) -> Class { Class.all[change & 3] }

// Some whole rows, which one core works on. `changes` has the cells whose class isn't that of the
// cell before, after one for an unchanged cell. `starts` says where each strip's begin, and end.
pub type Band { changes: List<Change>, starts: List<u32> }

pub fn Band.new() -> Band { Band { changes: [0], starts: [1] } }

// A band has a power of two of rows, and about a million cells.
pub fn band_shift(frame: Frame) -> Size { Size(max(20 - Int(frame.columns).bit_width(), 0)) }

pub fn band_count(frame: Frame) -> Size { Size(frame.rows.ceil_div(1 << band_shift(frame))) }

// Returns a band's first row, and the row after its last.
pub fn band_rows(frame: Frame, number: Int) -> (Int, Int) {
  (number << band_shift(frame), min((number + 1) << band_shift(frame), frame.rows))
}

// Says that a band answers for a row. The first and the last also do for those off the map.
pub spec fn has_row(frame: Frame, number: Int, row: Int) -> Bool {
  height = 1 << band_shift(frame)
  number * height <= max(min(row, frame.rows - 1), 0) < (number + 1) * height
}

// Every row, on the map or off it, is in just one band.
pub proof fn one_band_has_each_row(frame: Frame, row: Int) {
  require frame.rows > 0
  claim any number in 0..band_count(frame) { has_row(frame, number, row) }
  claim every a: Int, b: Int {
    if has_row(frame, a, row) and has_row(frame, b, row) { a == b }
  }

  prove has_row(frame, max(min(row, frame.rows - 1), 0) / (1 << band_shift(frame)), row)
}

// Cells are compared 64 at a time, and a pass takes this many of those blocks.
const pass_blocks = 64

// Has a bit for each cell whose class isn't that of the one before. There may be fewer than 64.
inline fn differences(classes: [Class], at: Size, first_differs: Bool) -> u64 {
  if at > 0 and at + 64 <= classes.size {
    block = classes[at - 1..at + 64]
    return masks.bitmask_x64(k => block[k] != block[k + 1])
  }

  var bits = u64(Int(if at == 0 { first_differs } else { classes[at - 1] != classes[at] }))
  for i in at + 1..min(at + 64, classes.size) {
    bits |= u64(Int(classes[i - 1] != classes[i])) << (i - at)
  }

  bits
}

// Which blocks have changes, and how many, is hard to predict. So this lists those blocks without a
// branch, and then writes their changes four at a time, even if there are fewer.
pub simd fn Band.add_row(edit self, classes: [Class]) {
  first_differs = classes[0] != class_of(@changes[@changes.size - 1])
  var busy = [(u64(0), Size(0)); pass_blocks]
  for first in 0..classes.size by 64 * pass_blocks {
    end = min(first + 64 * pass_blocks, classes.size)
    var busy_count: Size = 0, size = @changes.size, next = size
    for strip in first..end by strip_size {
      for at in strip..min(strip + strip_size, end) by 64 {
        bits = differences(classes, at, first_differs)
        busy[busy_count] = (bits, at)
        busy_count += Int(bits != 0)
        size += bits.count_ones()
      }

      @starts.push(u32(size))
    }

    @changes.grow_to(size + 4, 0)
    edit changes = @changes[..]
    for (bits, at) in busy[..busy_count] {
      var rest = bits, to = next
      next += bits.count_ones()
      last = bits.bit_width() - 1
      while to < next {
        edit four = changes[to..to + 4]
        for k in 0..4 {
          i = at + min(rest.trailing_zeros(), last)
          four[k] = Change((i & (strip_size - 1)) * 4 + Int(classes[i]))
          rest = masks.clear_first_set_bit(rest)
        }

        to += 4
      }
    }

    @changes.truncate(size)
  }
}

// Gives back the room that was set aside for more rows.
pub fn Band.finish(edit self) {
  @changes.shrink_to_fit()
  @starts.shrink_to_fit()
}

// Passes over up to 32 of a strip's changes that are at or before a place in it.
inline fn Band.skip_to(self, place: Size, start: Size, end: Size) -> Size {
  if start + 32 > @changes.size { return start }
  (block, last) = (@changes[start..start + 32], Change(place * 4 + 3))
  min(start + masks.bitmask_x32(k => block[k] > last).trailing_zeros(), end)
}

pub data ClassMap { frame: Frame, bands: List<Band> }

// Returns a row's band, and that band's starts from the row's first strip on.
inline fn ClassMap.row_starts(self, row: Size) -> (read Band, [u32]) {
  shift = band_shift(@frame)
  band = @bands[row >> shift]
  (band, band.starts[(row & ((1 << shift) - 1)) * @frame.columns.ceil_div(strip_size)..])
}

// Starts loading what `each_run` will need for a span.
pub inline fn ClassMap.prefetch(self, span: Span) {
  Span { row, from, .. } = @frame.clip(span) else return
  (band, starts) = @row_starts(row)
  band.changes.prefetch(starts[from / strip_size])
  band.changes.prefetch(starts[from / strip_size] + 31)
}

// Calls `f` with the columns and the class of each longest run in a span, in order, apart from
// those that are unchanged. Cells off the map are unknown, and are runs of their own.
pub inline fn ClassMap.each_run(self, span: Span, f: fn(Int, Int, Class)) {
  Span { from, to, .. } = @frame.clip(span) else {
    f(span.from, span.to, :unknown)
    return
  }

  if span.from < from { f(span.from, from, :unknown) }
  (band, starts) = @row_starts(span.row)
  first = band.skip_to(from % strip_size, starts[from / strip_size], starts[from / strip_size + 1])
  var start = from, class = class_of(band.changes[first - 1])
  for strip in from / strip_size..=(to - 1) / strip_size {
    for change in band.changes[max(starts[strip], first)..starts[strip + 1]] {
      column = strip * strip_size + change / 4
      if column >= to { break }
      if column > start {
        if class is not :unchanged { f(start, column, class) }
        start = column
      }

      class = class_of(change)
    }
  }

  if class is not :unchanged { f(start, to, class) }
  if to < span.to { f(to, span.to, :unknown) }
}

// Calls `f` with one band's cells of a class, as the longest spans possible, in order.
pub inline fn ClassMap.each_run_in_band(self, number: Int, wanted: Class, f: fn(Span)) {
  (top, bottom) = band_rows(@frame, number)
  (band, strips) = (@bands[number], @frame.columns.ceil_div(strip_size))
  var is_open = wanted is :unchanged, edges = List<Int>()
  for row in top..bottom {
    starts = band.starts[(row - top) * strips..]
    edges.grow_to(starts[strips] - starts[0] + 2, 0)

    // Every change is written, and only those that start or end a run are kept, to save a branch.
    edges[0] = 0
    var count = Int(is_open)
    for strip in 0..strips {
      for change in band.changes[starts[strip]..starts[strip + 1]] {
        is_wanted = change & 3 == Int(wanted)
        edges[count] = strip * strip_size + change / 4
        (count, is_open) = (count + Int(is_open != is_wanted), is_wanted)
      }
    }

    edges[count] = @frame.columns
    for k in 0..count by 2 {
      if edges[k] < edges[k + 1] { f(Span { row, from: edges[k], to: edges[k + 1] }) }
    }
  }
}

pub fn ClassMap.runs(self, class: Class) -> List<Span> {
  var runs = List<Span>()
  for number in 0..@bands.size { @each_run_in_band(number, class, run => runs.push(run)) }
  runs
}
