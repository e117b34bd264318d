// Adds up the cells of every outline while the rows go by, so that no row has to be kept.
part proofs/footprints

import masks
import parallel
import ./cells { Calibration, Class, Height, Tally, missing }
import ./class_map
import ./grid { Frame, Span }
import ./outline { Outline, Sides }
import ./plain { Measure }

// The count includes cells that are off the map.
pub data Footprint { tally: Tally = Tally {}, cell_count: Int = 0 }

// Each outline's first row and the row after its last, and the outlines that each band has a part
// of. The first and last bands also take the rows that are off the map.
pub type Plan { pub readonly frame: Frame, rows: List<(Int, Int)>, by_band: List<List<Int>> }

pub fn Plan.new(outlines: [Outline], frame: Frame) -> Plan {
  rows = parallel.map(outlines, outline => outline.rows(frame))
  (shift, last_row) = (class_map.band_shift(frame), frame.rows - 1)
  var by_band = List.filled(class_map.band_count(frame), List<Int>())
  for i, (top, bottom) in rows {
    for band in top.clamp(0, last_row) >> shift..=(bottom - 1).clamp(0, last_row) >> shift {
      by_band[band].push(i)
    }
  }

  Plan { frame, rows, by_band }
}

// Adds what a band's counter found to the outlines' totals.
pub fn Plan.add_parts(self, band: Int, parts: [Footprint], edit totals: [Footprint]) {
  for part, i in @by_band[band] {
    totals[i].tally.add(parts[part].tally)
    totals[i].cell_count += parts[part].cell_count
  }
}

// The cells of one part, in one row of the map.
data Piece { from: u32, to: u32, part: u32 }

// Works on one band. A part is what an outline has in it. Its cells count as seen and unchanged
// until their row says otherwise.
pub type Counter { parts: List<Footprint>, by_row: List<List<Piece>> }

pub spec fn Counter.suits(self, frame: Frame, band: Int) -> Bool {
  (top, bottom) = class_map.band_rows(frame, band)
  @by_row.size == bottom - top and every pieces in @by_row { fits(pieces, frame.columns) }
}

pub simd fn Plan.counter(self, band: Int, outlines: [Outline]) -> Counter {
  claim result.suits(@frame, band)

  (top, bottom) = class_map.band_rows(@frame, band)
  var parts = List<Footprint>(), by_row = List.filled(bottom - top, List<Piece>()), sides = Sides()
  parts.reserve_exact(@by_band[band].size)
  for part, i in @by_band[band] {
    from_row = if top == 0 { @rows[i].0 } else { max(@rows[i].0, top) }
    to_row = if bottom == @frame.rows { @rows[i].1 } else { min(@rows[i].1, bottom) }
    var cell_count = 0, seen = 0
    outlines[i].each_span(@frame, from_row, to_row, edit sides, span => {
      cell_count += span.size()
      if @frame.clip(span) is some(Span { row, from, to }) {
        seen += to - from
        by_row[row - top].push(Piece { from: u32(from), to: u32(to), part: u32(part) })
      }
    })

    parts.push(Footprint { tally: Tally { seen }, cell_count })
  }

  Counter { parts, by_row }
}

// Most pieces fit in this many lanes.
const lanes = 64

inline fn may_have_changed(piece: Piece, classes: [Class]) -> Bool {
  claim result or every i in Int(piece.from)..Int(piece.to) { classes.get(i) == :unchanged }

  (from, size) = (Int(piece.from), Int(piece.to) - piece.from)
  if size > lanes or from + lanes > classes.size { return true }
  block = classes[from..from + lanes]
  masks.bitmask_x64(k => block[k] is not :unchanged).trailing_zeros() < size
}

// A loop of a fixed length is quicker, so a short piece is padded with missing cells.
inline fn tally_piece(
  piece: Piece,
  before: [Height],
  after: [Height],
  calibration: Calibration,
) -> Tally {
  proved require piece.from <= piece.to <= before.size, after.size == before.size
  claim every measure: Measure {
    measure.of(result) == plain.total(measure, before, after, calibration, piece.from, piece.to)
  }

  (from, to) = (Int(piece.from), Int(piece.to))
  if to - from > lanes or from + lanes > before.size {
    proof window_total(before[from..to], after[from..to], before, after, calibration, from, to)
    return cells.tally(before[from..to], after[from..to], calibration)
  }

  (window, size) = (before[from..from + lanes], i32(to - from))
  var padded = [Height(missing); lanes]
  for k in 0..lanes {
    height = window[k]
    padded[k] = if i32(k) < size { height } else { missing }
  }

  (old_window, new_window) = (padded[..], after[from..from + lanes])
  found = cells.tally(old_window, new_window, calibration)
  prove every measure: Measure {
    measure.of(found)
      == plain.total(measure, old_window, new_window, calibration, 0, old_window.size)
  }

  proof window_total(old_window, new_window, before, after, calibration, from, to)
  found
}

// The row counts from the band's first.
pub simd fn Counter.add_row(
  edit self,
  row: Int,
  before: [Height],
  after: [Height],
  classes: [Class],
  calibration: Calibration,
) {
  proved require plain.is_classified(classes, before, after, calibration)
  proved require 0 <= row < @by_row.size and fits(@by_row[row], before.size)
  claim is_corrected(@parts, old @parts, (old @by_row)[row], Reading { before, after, calibration })
  claim @by_row.size == old @by_row.size and fits(@by_row[row], before.size)
  claim every other in 0..@by_row.size { other == row or @by_row[other] == (old @by_row)[other] }

  spec reading = Reading { before, after, calibration }
  spec all = @by_row[row]

  // Which pieces changed is hard to predict, so they're moved to the front without a branch.
  edit pieces = @by_row[row][..]
  var count = 0
  for i in 0..pieces.size {
    invariant 0 <= count <= i and pieces.size == all.size and fits(pieces, before.size)
    invariant every k in i..all.size { pieces[k] == all[k] }
    invariant correct_alike(pieces[..count], all[..i], reading)

    piece = pieces[i]
    spec kept = pieces[..count]
    pieces[count] = piece
    count += Int(may_have_changed(piece, classes))
    proof keep_or_drop(kept, all[..i], piece, classes, reading)
    prove all[..i + 1] == all[..i] + [piece]
    prove pieces[..count] == if count > kept.size { kept + [piece] } else { kept }
  }

  for at, piece in pieces[..count] {
    invariant is_corrected(@parts, old @parts, pieces[..at], reading)

    spec earlier = @parts
    edit tally = @parts[piece.part].tally
    tally.seen -= piece.to - piece.from
    tally.add(tally_piece(piece, before, after, calibration))
    proof correct_one_more(@parts, earlier, old @parts, pieces[..at], piece, reading)
    prove pieces[..at + 1] == pieces[..at] + [piece]
  }
}

pub fn Counter.finish(take self) -> List<Footprint> { take @parts }
