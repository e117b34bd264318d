// The class of every cell. Few cells differ from the one before, so only those are stored.
import masks
import cpu/simd512
import ./cells { Class }
import ./grid { Frame, Span }

// Rows are cut into strips of this many cells, so that a column can be found without a long search.
const strip_size = 512

// A cell's place in its strip, times four, plus its class.
type Change = u16

fn class_of(change: Change) -> Class { Class.all[change & 3] }

// Some whole rows, which one core works on. `changes` has the cells whose class isn't that of the
// cell before, after one for an unchanged cell. `starts` says where each strip's begin, and end.
pub type Band { changes: List<Change>, starts: List<u32> }

pub fn Band.new() -> Band { Band { changes: [0], starts: [1] } }

// A band has a power of two of rows, and about a million cells.
pub fn band_shift(frame: Frame) -> Size { Size(max(20 - Int(frame.columns).bit_width(), 0)) }

pub fn band_count(frame: Frame) -> Size { Size(frame.rows.ceil_div(1 << band_shift(frame))) }

// Returns a band's first row, and the row after its last.
pub fn band_rows(frame: Frame, number: Int) -> (Int, Int) {
  (number << band_shift(frame), min((number + 1) << band_shift(frame), frame.rows))
}

pub simd fn Band.add_row(edit self, classes: [Class]) {
  simd512.enable()
  var last = class_of(@changes[@changes.size - 1]), found = [Change(0); strip_size + 4]
  for strip in classes.chunks(strip_size) {
    var count: Size = 0, at: Size = 0
    while at + 64 <= strip.size {
      block = strip[at..at + 64]
      low = masks.bitmask_x64(k => block[k] is :fallen | :unknown)
      high = masks.bitmask_x64(k => block[k] is :buried | :unknown)
      var differs =
        (low ^ ((low <<% 1) | u64(Int(last) & 1))) | (high ^ ((high <<% 1) | u64(Int(last) >> 1)))
      end = count + differs.count_ones()

      // Four are written at a time, even if there are fewer, so the branch is easy to predict.
      loop {
        for k in 0..4 {
          lane = (differs | (1 << 63)).trailing_zeros()
          found[count + k] = Change((at + lane) * 4 + Int(block[lane]))
          differs = masks.clear_first_set_bit(differs)
        }

        count += 4
        if differs == 0 { break }
      }

      (count, last, at) = (end, block[63], at + 64)
    }

    for i in at..strip.size {
      found[count] = Change(i * 4 + Int(strip[i]))
      count += Int(strip[i] != last)
      last = strip[i]
    }

    @changes.extend(found[..count])
    @starts.push(u32(@changes.size))
  }
}

// Gives back the room that was set aside for more rows.
pub fn Band.finish(edit self) {
  @changes.shrink_to_fit()
  @starts.shrink_to_fit()
}

pub data ClassMap { frame: Frame, bands: List<Band> }

// Calls `f` with the columns and the class of each longest run in a span, in order, apart from
// those that are unchanged. Cells off the map are unknown, and are runs of their own.
pub inline fn ClassMap.each_run(self, span: Span, f: fn(Int, Int, Class)) {
  Span { from, to, .. } = @frame.clip(span) else {
    f(span.from, span.to, :unknown)
    return
  }

  if span.from < from { f(span.from, from, :unknown) }
  shift = band_shift(@frame)
  band = @bands[span.row >> shift]
  starts = band.starts[(span.row & ((1 << shift) - 1)) * @frame.columns.ceil_div(strip_size)..]
  var start = from, class = class_of(band.changes[starts[from / strip_size] - 1])
  for strip in from / strip_size..=(to - 1) / strip_size {
    for change in band.changes[starts[strip]..starts[strip + 1]] {
      column = strip * strip_size + change / 4
      if column >= to { break }
      if column > start {
        if class is not :unchanged { f(start, column, class) }
        start = column
      }

      class = class_of(change)
    }
  }

  if class is not :unchanged { f(start, to, class) }
  if to < span.to { f(to, span.to, :unknown) }
}

// Calls `f` with one band's cells of a class, as the longest spans possible, in order.
pub inline fn ClassMap.each_run_in_band(self, number: Int, wanted: Class, f: fn(Span)) {
  (top, bottom) = band_rows(@frame, number)
  (band, strips) = (@bands[number], @frame.columns.ceil_div(strip_size))
  var is_open = wanted is :unchanged, edges = List<Int>()
  for row in top..bottom {
    starts = band.starts[(row - top) * strips..]
    edges.grow_to(starts[strips] - starts[0] + 2, 0)

    // Every change is written, and only those that start or end a run are kept, to save a branch.
    edges[0] = 0
    var count = Int(is_open)
    for strip in 0..strips {
      for change in band.changes[starts[strip]..starts[strip + 1]] {
        is_wanted = change & 3 == Int(wanted)
        edges[count] = strip * strip_size + change / 4
        (count, is_open) = (count + Int(is_open != is_wanted), is_wanted)
      }
    }

    edges[count] = @frame.columns
    for k in 0..count by 2 {
      if edges[k] < edges[k + 1] { f(Span { row, from: edges[k], to: edges[k + 1] }) }
    }
  }
}

pub fn ClassMap.runs(self, class: Class) -> List<Span> {
  var runs = List<Span>()
  for number in 0..@bands.size { @each_run_in_band(number, class, run => runs.push(run)) }
  runs
}
