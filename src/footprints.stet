// Adds up the cells of every outline while the rows go by, so that no row has to be kept.
part proofs/footprints

import masks
import parallel
import ./cells { Calibration, Class, Height, Tally, missing }
import ./class_map
import ./gaps { Gap }
import ./grid { Frame, Span }
import ./outline { Outline, Sides }
import ./plain { Measure }
import ./plain_doubt { Reading }

// The count includes cells that are off the map.
pub data Footprint { tally: Tally = Tally {}, cell_count: Int = 0 }

// Each outline's first row and the row after its last, and the outlines that each band has a
// portion of. The first and last bands also take the rows that are off the map.
pub type Plan {
  pub readonly frame: Frame,
  pub readonly rows: List<(Int, Int)>,
  pub readonly by_band: List<List<Int>>,
}
  claim @by_band.size == class_map.band_count(@frame)
  claim every band, members in @by_band { lists_all(members, band, @rows, @rows.size, @frame) }

// Says that a band lists each of the first outlines that has a row in it, and none twice.
spec fn lists_all(members: [Int], band: Int, rows: [(Int, Int)], count: Int, frame: Frame) -> Bool {
  (every i in members { 0 <= i < count })
    and (every k in 0..members.size {
      every j in 0..k { members[j] < members[k] }
    })
    and every i in 0..min(count, rows.size) {
      if meets(rows[i], frame, band) { members.has(i) }
    }
}

spec fn meets(rows: (Int, Int), frame: Frame, band: Int) -> Bool {
  opaque

  any row in rows.0..rows.1 { class_map.has_row(frame, band, row) }
}

// Returns the first band that some rows are in, and the one after the last.
fn bands_of(rows: (Int, Int), frame: Frame) -> (Int, Int) {
  claim every band: Int {
    if meets(rows, frame, band) { result.0 <= band < result.1 }
  }

  (shift, last_row) = (class_map.band_shift(frame), frame.rows - 1)
  (rows.0.clamp(0, last_row) >> shift, ((rows.1 - 1).clamp(0, last_row) >> shift) + 1)
}

// Returns those of some rows that are in a band.
fn rows_in_band(rows: (Int, Int), frame: Frame, band: Int) -> (Int, Int) {
  proved require 0 <= band < class_map.band_count(frame)
  claim is_share(result, rows, frame, band)

  (top, bottom) = class_map.band_rows(frame, band)
  from = if top == 0 { rows.0 } else { max(rows.0, top) }
  to = if bottom == frame.rows { rows.1 } else { min(rows.1, bottom) }
  (from, to)
}

spec fn is_share(share: (Int, Int), rows: (Int, Int), frame: Frame, band: Int) -> Bool {
  opaque

  every row: Int {
    (share.0 <= row < share.1) == (rows.0 <= row < rows.1 and class_map.has_row(frame, band, row))
  }
}

pub fn Plan.new(outlines: [Outline], frame: Frame) -> Plan {
  claim if succeeds { result.is_for(outlines) and identical(result.frame, frame) }

  rows = parallel.map(outlines, outline => outline.rows(frame))
  var by_band = List.filled(class_map.band_count(frame), List<Int>())
  for i, own in rows {
    invariant every band, members in by_band { lists_all(members, band, rows, i, frame) }

    spec earlier = by_band
    (first, end) = bands_of(own, frame)
    for band in first..end {
      invariant every k, members in by_band {
        members == if first <= k < band { earlier[k] + [i] } else { earlier[k] }
      }

      by_band[band].push(i)
    }
  }

  Plan { frame, rows, by_band }
}

pub spec fn Plan.is_for(self, outlines: [Outline]) -> Bool {
  @rows.size == outlines.size
    and every i, outline in outlines { outline.rows(@frame) returns own and own == @rows[i] }
}

// Adds what a band's counter found to the outlines' totals.
pub fn Plan.add_portions(self, band: Int, portions: [Footprint], edit totals: [Footprint]) {
  require 0 <= band < @by_band.size and portions.size == @by_band[band].size
  claim is_added(totals, old totals, @by_band[band], portions)

  for portion, i in @by_band[band] {
    totals[i].tally.add(portions[portion].tally)
    totals[i].cell_count += portions[portion].cell_count
  }
}

// Says that each portion has been added to its own outline, and that no other outline has changed.
spec fn is_added(
  now: [Footprint],
  was: [Footprint],
  members: [Int],
  portions: [Footprint],
) -> Bool {
  now.size == was.size
    and members.size <= portions.size
    and (every i in 0..now.size { members.has(i) or now[i] == was[i] })
    and every portion, i in members {
      0 <= i < now.size and is_sum(now[i], was[i], portions[portion])
    }
}

spec fn is_sum(sum: Footprint, a: Footprint, b: Footprint) -> Bool {
  sum.cell_count == a.cell_count + b.cell_count and every measure: Measure {
    measure.of(sum.tally) == measure.of(a.tally) + measure.of(b.tally)
  }
}

// The cells of one portion, in one row of the map.
data Piece { from: u32, to: u32, portion: u32 }

// Works on one band. A portion is what an outline has in it. Its cells count as seen and unchanged
// until their row says otherwise.
pub type Counter {
  portions: List<Footprint>,
  by_row: List<List<Piece>>,
  pub readonly record: ProofOnly<Record>,
}
  claim @by_row.size == @record.bottom - @record.top
  claim is_counted(@portions, @record)
  claim every row in @record.readings.size..@by_row.size { is_filed(@by_row[row], row, @record) }

// Files the pieces that an outline has in some of a band's rows, as that band's next portion.
inline fn trace_portion(
  outlines: [Outline],
  outline: Int,
  rows: (Int, Int),
  frame: Frame,
  top: Int,
  portion: Int,
  edit sides: Sides,
  edit by_row: [List<Piece>],
  record: ProofOnly<Record>,
) -> (Footprint, ProofOnly<Traced>) {
  proved require record.top == top and record.bottom == top + by_row.size
  proved require 0 <= top and record.bottom <= frame.rows and record.columns == frame.columns
  proved require record.traced.size == portion and record.readings.is_empty()
  proved require every row, pieces in by_row { is_filed(pieces, row, record) }
  claim result.1.outline == outline and result.1.rows == rows
  claim result.0.cell_count == size_of(result.1.spans)
  claim result.0.tally.seen == record.unread(result.1.spans)
  claim result.0.tally == Tally { seen: result.0.tally.seen }
  claim every row, pieces in by_row { is_filed(pieces, row, record.and_then(result.1)) }

  var cell_count = 0, seen = 0
  var traced: ProofOnly<Traced> = proof_only(Traced { outline, rows, spans: [] })
  outlines[outline].each_span(frame, rows.0, rows.1, edit sides, span => {
    invariant cell_count == size_of(traced.spans) and seen == record.unread(traced.spans)
    invariant every row, pieces in by_row { is_filed(pieces, row, record.and_then(traced)) }

    cell_count += span.size()
    if frame.clip(span) is some(Span { row, from, to }) {
      seen += to - from
      by_row[row - top].push(Piece { from: u32(from), to: u32(to), portion: u32(portion) })
    }

    traced = with_span(traced, span)
  })

  (Footprint { tally: Tally { seen }, cell_count }, traced)
}

pub simd fn Plan.counter(self, band: Int, outlines: [Outline]) -> Counter {
  require 0 <= band < @by_band.size
  claim result.record.readings.is_empty() and result.record.is_of_band(band, @rows, @frame)
  claim result.record.members() == @by_band[band] and result.record.columns == @frame.columns
  claim (result.record.top, result.record.bottom) == class_map.band_rows(@frame, band)

  (top, bottom) = class_map.band_rows(@frame, band)
  var portions = List<Footprint>()
  var by_row = List.filled(bottom - top, List<Piece>())
  var sides = Sides()
  spec var record = Record { top, bottom, columns: @frame.columns, traced: [], readings: [] }
  portions.reserve_exact(@by_band[band].size)
  for portion, i in @by_band[band] {
    invariant record
      == Record { top, bottom, columns: @frame.columns, traced: record.traced, readings: [] }
    invariant record.traced.size == portion and is_counted(portions, record)
    invariant every k, traced in record.traced {
      traced.outline == @by_band[band][k]
        and is_share(traced.rows, @rows[traced.outline], @frame, band)
    }

    rows = rows_in_band(@rows[i], @frame, band)
    (footprint, traced) = trace_portion(
      outlines,
      i,
      rows,
      @frame,
      top,
      portion,
      edit sides,
      edit by_row,
      proof_only(record),
    )
    proof nothing_read(traced.spans, record)
    portions.push(footprint)
    spec record = record.and_then(traced)
  }

  Counter { portions, by_row, record: proof_only(record) }
}

// Most pieces fit in this many lanes.
const lanes = 64

inline fn may_have_changed(piece: Piece, classes: [Class]) -> Bool {
  claim result or every i in Int(piece.from)..Int(piece.to) { classes.get(i) == :unchanged }

  (from, size) = (Int(piece.from), Int(piece.to) - piece.from)
  if size > lanes or from + lanes > classes.size { return true }
  block = classes[from..from + lanes]
  masks.bitmask_x64(k => block[k] is not :unchanged).trailing_zeros() < size
}

// A loop of a fixed length is quicker, so a short piece is padded with missing cells.
inline fn tally_piece(
  piece: Piece,
  before: [Height],
  after: [Height],
  calibration: Calibration,
) -> Tally {
  proved require piece.from <= piece.to <= before.size, after.size == before.size
  claim every measure: Measure {
    measure.of(result) == plain.total(measure, before, after, calibration, piece.from, piece.to)
  }

  (from, to) = (Int(piece.from), Int(piece.to))
  if to - from > lanes or from + lanes > before.size {
    return cells.tally(before[from..to], after[from..to], calibration)
  }

  (window, size) = (before[from..from + lanes], i32(to - from))
  var padded = [Height(missing); lanes]
  for k in 0..lanes {
    height = window[k]
    padded[k] = if i32(k) < size { height } else { missing }
  }

  (old_window, new_window) = (padded[..], after[from..from + lanes])
  found = cells.tally(old_window, new_window, calibration)

  proof window_total(old_window, new_window, before, after, calibration, from, to)
  found
}

// Corrects the portions for one row's pieces, which it overwrites.
inline fn correct(
  edit portions: [Footprint],
  edit pieces: [Piece],
  before: [Height],
  after: [Height],
  new_gaps: [Gap],
  classes: [Class],
  calibration: Calibration,
  reading: ProofOnly<Reading>,
) {
  proved require reading.has_classes(classes), fits(pieces, before.size)
  proved require before == reading.before,
    after == reading.trusted(),
    new_gaps == reading.gaps,
    calibration == reading.calibration
  claim is_corrected(portions, old portions, old pieces, reading)

  // Which pieces changed is hard to predict, so they're moved to the front without a branch.
  spec all = pieces
  var count = 0
  for i in 0..pieces.size {
    invariant 0 <= count <= i and pieces.size == all.size and fits(pieces, before.size)

    // The pieces that were kept call for the same corrections as all those so far.
    invariant correct_alike(pieces[..count], all[..i], reading)

    piece = pieces[i]
    spec kept = pieces[..count]
    pieces[count] = piece
    count += Int(may_have_changed(piece, classes))
    proof keep_or_drop(kept, all[..i], piece, classes, reading)
  }

  for at, piece in pieces[..count] {
    invariant is_corrected(portions, old portions, pieces[..at], reading)

    edit tally = portions[piece.portion].tally
    tally.seen -= piece.to - piece.from
    tally.add(tally_piece(piece, before, after, calibration))
    tally.gaps += gaps.total(before, after, new_gaps, piece.from, piece.to)
  }
}

// The row counts from the band's first. A doubtful cell's new height has to be missing.
pub simd fn Counter.add_row(
  edit self,
  row: Int,
  before: [Height],
  after: [Height],
  new_gaps: [Gap],
  classes: [Class],
  calibration: Calibration,
  reading: ProofOnly<Reading>,
) {
  proved require row == @record.readings.size and @record.top + row < @record.bottom
  proved require before == reading.before,
    after == reading.trusted(),
    new_gaps == reading.gaps,
    calibration == reading.calibration
  proved require reading.has_classes(classes), classes.size == @record.columns
  claim @record == (old @record).after_reading(reading)

  spec was = @portions
  spec pieces = @by_row[row]
  correct(edit @portions, edit @by_row[row], before, after, new_gaps, classes, calibration, reading)
  proof count_one_more(@portions, was, pieces, @record, reading)
  @record = proof_only(@record.after_reading(reading))
}

pub fn Counter.finish(take self) -> List<Footprint> {
  proved require @record.top + @record.readings.size == @record.bottom
  claim is_final(result, (old self).record)

  take @portions
}
