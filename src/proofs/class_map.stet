// Why a band's changes stand for the rows that were added to it.
part of class_map

spec fn strips_in(columns: Int) -> Int { (columns + strip_size - 1) / strip_size }

// A strip's changes are those from `start` up to `end`, and its columns from `left` up to `right`.
spec data Strip { start: Int, end: Int, left: Int, right: Int }

// The column of a change. Those of other strips count as being at this one's edges.
spec fn Strip.column(self, changes: [Change], k: Int) -> Int {
  if k < @start { return @left }
  if k < @end and 0 <= k < changes.size { @left + changes[k] / 8 } else { @right }
}

// Says that the changes are in order, and that each cell has the class of the last one before it.
spec fn Strip.stores(self, changes: [Change], row: [Class]) -> Bool {
  opaque

  0 < @start <= @end <= changes.size
    and 0 <= @left <= @right <= row.size
    and every k in @start..@end + 1 { @has_run(changes, row, k) }
}

// Says so of the cells between one change and the one before.
spec fn Strip.has_run(self, changes: [Change], row: [Class], k: Int) -> Bool {
  (from, to) = (@column(changes, k - 1), @column(changes, k))
  @left <= from <= to <= @right
    and 0 < k <= changes.size
    and is_run(row, from, to, class_of(changes[k - 1]))
}

spec fn is_run(row: [Class], from: Int, to: Int, class: Class) -> Bool {
  0 <= from and to <= row.size and every column in from..to { row[column] == class }
}

// A row's strips have the starts from `first` on.
spec fn strip_of(starts: [u32], first: Int, number: Int, columns: Int) -> Strip {
  Strip {
    start: starts.get(first + number) else 0,
    end: starts.get(first + number + 1) else 0,
    left: number * strip_size,
    right: min((number + 1) * strip_size, columns),
  }
}

spec fn stores_row(changes: [Change], starts: [u32], first: Int, row: [Class]) -> Bool {
  opaque

  0 <= first
    and first + strips_in(row.size) < starts.size
    and every number in 0..strips_in(row.size) {
      strip_of(starts, first, number, row.size).stores(changes, row)
    }
}

// A row that's being added, and what the band had before it.
spec data Line {
  classes: List<Class>,
  first_differs: Bool,
  changes: List<Change>,
  starts: List<u32>,
}

spec fn differs(classes: [Class], first_differs: Bool, column: Int) -> Bool {
  0 <= column < classes.size
    and if column == 0 { first_differs } else { classes[column - 1] != classes[column] }
}

spec fn Line.changes_at(self, column: Int) -> Bool { differs(@classes, @first_differs, column) }

// Where the changes from a column on belong.
spec fn Line.position(self, column: Int) -> Int {
  claim result >= @changes.size

  if column <= 0 { @changes.size } else { @position(column - 1) + Int(@changes_at(column - 1)) }
}

proof fn same_position(line: Line, from: Int, to: Int) {
  require 0 <= from <= to, every column in from..to { not line.changes_at(column) }
  claim line.position(to) == line.position(from)

  if from < to { same_position(line, from, to - 1) }
}

spec fn is_mask(bits: u64, classes: [Class], first_differs: Bool, at: Int) -> Bool {
  every k in 0..64 { has_bit(bits, k) == differs(classes, first_differs, at + k) }
}

spec fn Line.is_block(self, bits: u64, at: Int) -> Bool { @is_rest(bits, at, 0) }

// Says that a mask has a block's differences, apart from those of its first `done` cells.
spec fn Line.is_rest(self, bits: u64, at: Int, done: Int) -> Bool {
  0 <= at
    and 0 <= done <= 64
    and every k in 0..64 { has_bit(bits, k) == (k >= done and @changes_at(at + k)) }
}

spec fn after_first(bits: u64) -> Int { min(bits.trailing_zeros() + 1, 64) }

proof fn next_bit(bits: u64, line: Line, at: Int, done: Int) {
  spec next = after_first(bits)

  require line.is_rest(bits, at, done)

  claim line.is_rest(masks.clear_first_set_bit(bits), at, next) and next >= done + Int(bits != 0)
  claim line.position(at + next) == line.position(at + done) + Int(bits != 0)
  claim every column in at + done..at + next {
    line.changes_at(column) == (bits != 0 and column == at + next - 1)
  }

  first = bits.trailing_zeros()

  same_position(line, at + done, at + first)
}

proof fn count_bits(bits: u64, line: Line, at: Int, done: Int) {
  require line.is_rest(bits, at, done)
  decreases 64 - done
  claim line.position(at + 64) == line.position(at + done) + bits.count_ones()

  next_bit(bits, line, at, done)
  if bits != 0 {
    count_bits(masks.clear_first_set_bit(bits), line, at, after_first(bits))
    prove masks.clear_first_set_bit(bits).count_ones() == bits.count_ones() - 1
  }
}

spec fn Line.is_change(self, change: Change, column: Int) -> Bool {
  change / 8 == column % strip_size and @classes.get(column) == class_of(change)
}

// Says that the earlier rows' changes are still there, and then those before a column of this one.
spec fn Line.is_written(self, changes: [Change], end: Int) -> Bool {
  opaque

  claim if result { @position(end) <= changes.size }
  claim if end == 0 and changes == @changes { result }

  @position(end) <= changes.size
    and (every k in 0..@changes.size { changes[k] == @changes[k] })
    and every column in 0..end {
      if @changes_at(column) {
        changes.get(@position(column)) is some(change) and @is_change(change, column)
      }
    }
}

proof fn keep_written(now: [Change], was: [Change], line: Line, end: Int) {
  require line.is_written(was, end), line.position(end) <= now.size
  require every k in 0..line.position(end) { now[k] == was[k] }
  claim line.is_written(now, end)
}

proof fn pass_over(changes: [Change], line: Line, from: Int, to: Int) {
  require line.is_written(changes, from), line.position(from) == line.position(to), 0 <= from
  claim line.is_written(changes, to)
}

// It writes the only change between two columns, or else something past the changes so far.
proof fn write_one(now: [Change], was: [Change], index: Int, line: Line, from: Int, to: Int) {
  require line.is_written(was, from), 0 <= from <= to, line.position(from) <= index < was.size
  require now.size == was.size, every k in 0..index { now[k] == was[k] }
  require every column in from..to {
    if line.changes_at(column) {
      column == to - 1 and index == line.position(from) and line.is_change(now[index], column)
    }
  }

  claim line.is_written(now, to)

  if from < to { same_position(line, from, to - 1) }
}

// The column after the first so many blocks of a list.
spec fn reached(busy: [Block], count: Int, first: Int) -> Int {
  if 0 < count <= busy.size { busy[count - 1].1 + 64 } else { first }
}

// Says that the first blocks of a list have all the changes between two columns, in order.
spec fn Line.is_listed(self, busy: [Block], count: Int, first: Int, end: Int) -> Bool {
  0 <= count <= busy.size
    and @position(reached(busy, count, first)) == @position(end)
    and every k in 0..count {
      @is_block(busy[k].0, busy[k].1) and @position(reached(busy, k, first)) == @position(busy[k].1)
    }
}

proof fn list_one(
  busy: [Block],
  count: Int,
  bits: u64,
  line: Line,
  first: Int,
  at: Size,
  end: Int,
) {
  require line.is_listed(busy, count, first, at), line.is_block(bits, at)
  require end == min(at + 64, line.classes.size)
  claim line.position(end) == line.position(at + 64)
  claim if count < busy.size {
    line.is_listed(busy.with_item_at(count, (bits, at)), count + Int(bits != 0), first, end)
  }

  same_position(line, end, at + 64)
  count_bits(bits, line, at, 0)
}

spec fn Line.has_starts(self, starts: [u32], end: Int) -> Bool {
  end >= 0
    and starts.size == @starts.size + strips_in(end)
    and (every k in 0..@starts.size { starts[k] == @starts[k] })
    and every k in @starts.size..starts.size {
      starts[k] == @position(min((k - @starts.size + 1) * strip_size, @classes.size))
    }
}

spec fn Line.is_stored(self, changes: [Change], starts: [u32], end: Int) -> Bool {
  @is_written(changes, end) and changes.size == @position(end) and @has_starts(starts, end)
}

spec fn Line.follows_on(self) -> Bool {
  @changes.last() is some(last)
    and @classes.first() is some(first)
    and @first_differs == (first != class_of(last))
    and @starts.last() is some(start)
    and start == @changes.size
}

// A cell has the class of the last change that's at or before it.
proof fn last_change(changes: [Change], line: Line, column: Int) {
  require line.follows_on(),
    line.is_written(changes, line.classes.size),
    0 <= column < line.classes.size
  claim changes.get(line.position(column + 1) - 1) is some(change)
    and class_of(change) == line.classes[column]
    and if line.changes_at(column) { change / 8 == column % strip_size }

  if column > 0 { last_change(changes, line, column - 1) }
}

spec fn Line.strip(self, left: Int, right: Int) -> Strip {
  Strip { start: @position(left), end: @position(right), left, right }
}

proof fn strip_is_stored(changes: [Change], line: Line, left: Int, right: Int) {
  require line.follows_on(), line.is_written(changes, line.classes.size)
  require 0 <= left <= right <= min(left + strip_size, line.classes.size), left % strip_size == 0
  decreases right
  claim line.strip(left, right).stores(changes, line.classes)

  if left < right {
    strip_is_stored(changes, line, left, right - 1)
    last_change(changes, line, right - 1)
  }
}

proof fn row_is_stored(changes: [Change], starts: [u32], line: Line) {
  require line.follows_on(), line.is_stored(changes, starts, line.classes.size)
  claim stores_row(changes, starts, line.starts.size - 1, line.classes)
  claim starts[starts.size - 1] == changes.size

  prove every number in 0..strips_in(line.classes.size) {
    strip_of(starts, line.starts.size - 1, number, line.classes.size).stores(changes, line.classes)
  } by {
    strip = strip_of(starts, line.starts.size - 1, number, line.classes.size)
    strip_is_stored(changes, line, strip.left, strip.right)
  }
}

// Adding a row leaves an earlier one as it was.
proof fn row_stays(changes: [Change], starts: [u32], line: Line, first: Int, row: [Class]) {
  require line.is_stored(changes, starts, line.classes.size),
    stores_row(line.changes, line.starts, first, row)
  claim stores_row(changes, starts, first, row)
}

// A walk over a row's cells from one column up to another, which begins at the change `first`.
spec data Walk {
  changes: List<Change>,
  starts: List<u32>,
  row: List<Class>,
  from: Int,
  to: Int,
  first: Int,
}

spec fn Walk.strip(self, number: Int) -> Strip { strip_of(@starts, 0, number, @row.size) }

spec fn Walk.is_valid(self) -> Bool {
  strip = @strip(@from / strip_size)
  stores_row(@changes, @starts, 0, @row)
    and 0 <= @from < @to <= @row.size
    and (if strip.start <= strip.end { strip.start <= @first <= strip.end })
}

// Says that change `k` is next, and that the cells from `start` up to it have this class.
spec fn Walk.is_at(self, number: Int, k: Int, start: Int, class: Class) -> Bool {
  opaque

  strip = @strip(number)
  @is_valid()
    and 0 <= number * strip_size < @to
    and max(strip.start, @first) <= k <= strip.end
    and @from <= start
    and @changes.get(k - 1) is some(last)
    and class == class_of(last)
    and is_run(@row, start, strip.column(@changes, k), class)
}

spec fn Walk.is_at_strip(self, number: Int, start: Int, class: Class) -> Bool {
  if number * strip_size >= @to { return is_run(@row, start, @to, class) }
  @is_at(number, max(@strip(number).start, @first), start, class)
}

proof fn begin_walk(walk: Walk) {
  spec number = walk.from / strip_size

  require walk.is_valid()
  require if walk.strip(number).start < walk.first {
    walk.changes.get(walk.first - 1) is some(passed) and passed / 8 <= walk.from % strip_size
  }

  claim walk.changes.get(walk.first - 1) is some(last)
    and walk.is_at_strip(number, walk.from, class_of(last))
}

proof fn take_step(walk: Walk, number: Int, k: Int, start: Int, class: Class) {
  claim if walk.is_at(number, k, start, class)
      and k < walk.strip(number).end
      and walk.changes.get(k) is some(change) {
    column = number * strip_size + change / 8
    is_run(walk.row, start, column, class)
      and column <= (number + 1) * strip_size
      and walk.is_at(number, k + 1, max(start, column), class_of(change))
  }
}

proof fn end_strip(walk: Walk, number: Int, start: Int, class: Class) {
  spec end = walk.strip(number).end
  claim if walk.is_at(number, end, start, class) { walk.is_at_strip(number + 1, start, class) }
}
