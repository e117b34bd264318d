// Why the counters' totals are those of the plain version.
part of footprints

// The spans that an outline gave when it was asked for some of its rows.
pub spec data Traced { outline: Int, rows: (Int, Int), spans: List<Span> }

spec fn Traced.and_then(self, last: Span) -> Traced { Traced { ..self, spans: @spans + [last] } }

fn with_span(traced: ProofOnly<Traced>, span: Span) -> ProofOnly<Traced> {
  proof_only(traced.and_then(span))
}

// All that a band's counter has been given. Only the proofs keep it.
pub spec data Record {
  top: Int,
  bottom: Int,
  columns: Int,
  traced: List<Traced>,
  readings: List<Reading>,
}

pub spec fn Record.members(self) -> [Int] { @traced.map(traced => traced.outline) }

spec fn Record.and_then(self, last: Traced) -> Record {
  Record { ..self, traced: @traced + [last] }
}

pub spec fn Record.after_reading(self, last: Reading) -> Record {
  Record { ..self, readings: @readings + [last] }
}

// Says that every outline was asked, once, for just those of its rows that are in this band.
pub spec fn Record.is_of_band(self, band: Int, rows: [(Int, Int)], frame: Frame) -> Bool {
  opaque

  height = 1 << class_map.band_shift(frame)
  @top == band * height
    and @bottom == min(@top + height, frame.rows)
    and @columns == frame.columns
    and lists_all(@members(), band, rows, rows.size, frame)
    and every traced in @traced {
      rows.get(traced.outline) is some(all) and is_share(traced.rows, all, frame, band)
    }
}

spec fn size_of(spans: [Span]) -> Int { spans.sum(span => span.to - span.from) }

// The plain total of some spans' cells, in the rows that have been read.
spec fn total_read(
  measure: Measure,
  spans: [Span],
  readings: [Reading],
  top: Int,
  columns: Int,
) -> Int {
  last = spans.last() else return 0
  earlier = total_read(measure, spans[..spans.size - 1], readings, top, columns)
  reading = readings.get(last.row - top) else return earlier
  earlier + reading.total(measure, max(last.from, 0), min(last.to, columns))
}

spec fn Record.total(self, measure: Measure, spans: [Span]) -> Int {
  total_read(measure, spans, @readings, @top, @columns)
}

spec fn Record.spans_of(self, outline: Int) -> [Span] {
  if @members().find(outline) is some(portion) { @traced[portion].spans } else { [] }
}

// Says that an outline's footprint counts all of its spans' cells, and has the plain totals of
// those that are on the map.
pub spec fn adds_up(footprint: Footprint, outline: Int, records: [Record]) -> Bool {
  opaque

  claim if records.is_empty() and footprint == Footprint {} { result }

  footprint.cell_count == records.sum(record => size_of(record.spans_of(outline)))
    and every measure: Measure {
      measure.of(footprint.tally)
        == records.sum(record => record.total(measure, record.spans_of(outline)))
    }
}

// What some cells count for until their row has been read.
spec fn assumed(measure: Measure, size: Int) -> Int {
  if measure is :seen { size } else { 0 }
}

// A copy of some cells has their total, even with missing cells after it.
proof fn window_total(
  old_window: [Height],
  new_window: [Height],
  before: [Height],
  after: [Height],
  calibration: Calibration,
  from: Int,
  to: Int,
) {
  require 0 <= from <= to <= min(before.size, after.size)
  require to - from <= old_window.size, new_window.size == old_window.size
  require every k in 0..to - from {
    old_window[k] == before[from + k] and new_window[k] == after[from + k]
  }

  require every k in to - from..old_window.size { old_window[k] == missing }
  claim every measure: Measure {
    plain.total(measure, old_window, new_window, calibration, 0, old_window.size)
      == plain.total(measure, before, after, calibration, from, to)
  } by {
    prove every k in 0..old_window.size + 1 {
      plain.total(measure, old_window, new_window, calibration, 0, k)
        == plain.total(measure, before, after, calibration, from, min(from + k, to))
    }
  }
}

spec fn fits(pieces: [Piece], columns: Int) -> Bool {
  every piece in pieces { piece.from <= piece.to <= columns }
}

spec data Columns { from: Int, to: Int }

spec fn columns_of(portion: Int, pieces: [Piece]) -> [Columns] {
  last = pieces.last() else return []
  earlier = columns_of(portion, pieces[..pieces.size - 1])
  if last.portion == portion {
    earlier + [Columns { from: last.from, to: last.to }]
  } else {
    earlier
  }
}

// How far some cells' real total is from what was assumed.
spec fn correction(measure: Measure, ranges: [Columns], reading: Reading) -> Int {
  Columns { from, to } = ranges.last() else return 0
  correction(measure, ranges[..ranges.size - 1], reading)
    + reading.total(measure, from, to)
    - assumed(measure, to - from)
}

// Says that each portion has been corrected for its own pieces, and for nothing else.
spec fn is_corrected(
  now: [Footprint],
  was: [Footprint],
  pieces: [Piece],
  reading: Reading,
) -> Bool {
  now.size == was.size
    and (every portion in 0..now.size { now[portion].cell_count == was[portion].cell_count })
    and every portion in 0..now.size {
      every measure: Measure {
        measure.of(now[portion].tally)
          == measure.of(was[portion].tally)
            + correction(measure, columns_of(portion, pieces), reading)
      }
    }
}

spec fn correct_alike(kept: [Piece], all: [Piece], reading: Reading) -> Bool {
  every portion: Int, measure: Measure {
    correction(measure, columns_of(portion, kept), reading)
      == correction(measure, columns_of(portion, all), reading)
  }
}

// A piece can be dropped if all of its cells are unchanged.
proof fn keep_or_drop(
  kept: [Piece],
  all: [Piece],
  piece: Piece,
  classes: [Class],
  reading: Reading,
) {
  require correct_alike(kept, all, reading), piece.from <= piece.to <= classes.size
  require reading.has_classes(classes)
  claim correct_alike(kept + [piece], all + [piece], reading)
  claim if every i in Int(piece.from)..Int(piece.to) { classes[i] is :unchanged } {
    correct_alike(kept, all + [piece], reading)
  }

  (from, to) = (Int(piece.from), Int(piece.to))
  if every i in from..to { classes[i] is :unchanged } {
    prove every measure: Measure {
      reading.total(measure, from, to) == assumed(measure, to - from)
    } by {
      prove every end in from..to + 1 {
        reading.total(measure, from, end) == assumed(measure, end - from)
      }
    }
  }
}

// Counts the cells on the map that some spans have in a range of rows.
spec fn cells_in(spans: [Span], top: Int, bottom: Int, columns: Int) -> Int {
  claim if bottom <= top { result == 0 }

  last = spans.last() else return 0
  own = if top <= last.row < bottom { max(min(last.to, columns) - max(last.from, 0), 0) } else { 0 }
  cells_in(spans[..spans.size - 1], top, bottom, columns) + own
}

spec fn Record.unread(self, spans: [Span]) -> Int {
  cells_in(spans, @top + @readings.size, @bottom, @columns)
}

// Says that each portion has the totals of its cells that were read, and assumes the rest.
spec fn is_counted(portions: [Footprint], record: Record) -> Bool {
  portions.size == record.traced.size and every portion, traced in record.traced {
    portions[portion].cell_count == size_of(traced.spans) and every measure: Measure {
      measure.of(portions[portion].tally)
        == record.total(measure, traced.spans) + assumed(measure, record.unread(traced.spans))
    }
  }
}

pub spec fn is_final(portions: [Footprint], record: Record) -> Bool {
  is_counted(portions, record) and record.top + record.readings.size == record.bottom
}

spec fn columns_in_row(row: Int, spans: [Span], columns: Int) -> [Columns] {
  last = spans.last() else return []
  earlier = columns_in_row(row, spans[..spans.size - 1], columns)
  (from, to) = (max(last.from, 0), min(last.to, columns))
  if last.row == row and from < to { earlier + [Columns { from, to }] } else { earlier }
}

// Says that a row's pieces are what each portion's spans have in it.
spec fn is_filed(pieces: [Piece], row: Int, record: Record) -> Bool {
  fits(pieces, record.columns) and every portion: Int {
    columns_of(portion, pieces)
      == if record.traced.get(portion) is some(traced) {
        columns_in_row(record.top + row, traced.spans, record.columns)
      } else {
        []
      }
  }
}

proof fn nothing_read(spans: [Span], record: Record) {
  require record.readings.is_empty()
  claim every measure: Measure { record.total(measure, spans) == 0 }

  if spans.size > 0 { nothing_read(spans[..spans.size - 1], record) }
}

proof fn read_one_more(measure: Measure, spans: [Span], record: Record, reading: Reading) {
  spec row = record.top + record.readings.size
  spec next = record.after_reading(reading)

  require row < record.bottom

  claim next.total(measure, spans) + assumed(measure, next.unread(spans))
    == record.total(measure, spans)
      + assumed(measure, record.unread(spans))
      + correction(measure, columns_in_row(row, spans, record.columns), reading)

  if spans.size > 0 {
    read_one_more(measure, spans[..spans.size - 1], record, reading)
  }
}

proof fn count_one_more(
  now: [Footprint],
  was: [Footprint],
  pieces: [Piece],
  record: Record,
  reading: Reading,
) {
  require is_counted(was, record), is_filed(pieces, record.readings.size, record)
  require is_corrected(now, was, pieces, reading), record.top + record.readings.size < record.bottom
  require was.size <= Int.max_value()
  claim is_counted(now, record.after_reading(reading))

  next = record.after_reading(reading)
  prove every portion, traced in record.traced {
    every measure: Measure {
      measure.of(now[portion].tally)
        == next.total(measure, traced.spans) + assumed(measure, next.unread(traced.spans))
    }
  } by {
    read_one_more(measure, traced.spans, record, reading)
  }
}

pub proof fn add_one_more(
  now: [Footprint],
  was: [Footprint],
  portions: [Footprint],
  records: [Record],
  record: Record,
) {
  require every i, footprint in was { adds_up(footprint, i, records) }
  require is_final(portions, record), is_added(now, was, record.members(), portions)
  claim every i, footprint in now { adds_up(footprint, i, records + [record]) } by {
    prove adds_up(was[i], i, records)
    if record.members().find(i) is some(portion) { prove is_sum(now[i], was[i], portions[portion]) }
    prove now[i].cell_count == was[i].cell_count + size_of(record.spans_of(i))
    prove every measure: Measure {
      measure.of(now[i].tally)
        == measure.of(was[i].tally) + record.total(measure, record.spans_of(i))
    }
  }
}
