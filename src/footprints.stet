// Adds up the cells of every outline while the rows go by, so that no row has to be kept.
import masks
import parallel
import ./cells { Calibration, Class, Height, Tally, missing }
import ./class_map
import ./grid { Frame, Span }
import ./outline { Outline, Sides }

// The count includes cells that are off the map.
pub data Footprint { tally: Tally = Tally {}, cell_count: Int = 0 }

// Each outline's first row and the row after its last, and the outlines that each band has a part
// of. The first and last bands also take the rows that are off the map.
pub type Plan { frame: Frame, rows: List<(Int, Int)>, by_band: List<List<Int>> }

pub fn Plan.new(outlines: [Outline], frame: Frame) -> Plan {
  rows = parallel.map(outlines, outline => outline.rows(frame))
  (shift, last_row) = (class_map.band_shift(frame), frame.rows - 1)
  var by_band = List.filled(class_map.band_count(frame), List<Int>())
  for i, (top, bottom) in rows {
    for band in top.clamp(0, last_row) >> shift..=(bottom - 1).clamp(0, last_row) >> shift {
      by_band[band].push(i)
    }
  }

  Plan { frame, rows, by_band }
}

// Adds what a band's counter found to the outlines' totals.
pub fn Plan.add_parts(self, band: Int, parts: [Footprint], edit totals: [Footprint]) {
  for part, i in @by_band[band] {
    totals[i].tally.add(parts[part].tally)
    totals[i].cell_count += parts[part].cell_count
  }
}

// The cells of one part, in one row of the map.
data Piece { from: u32, to: u32, part: u32 }

// Works on one band. A part is what an outline has in it. Its cells count as seen and unchanged
// until their row says otherwise.
pub type Counter { parts: List<Footprint>, by_row: List<List<Piece>> }

pub simd fn Plan.counter(self, band: Int, outlines: [Outline]) -> Counter {
  (top, bottom) = class_map.band_rows(@frame, band)
  var parts = List<Footprint>(), by_row = List.filled(bottom - top, List<Piece>()), sides = Sides()
  parts.reserve_exact(@by_band[band].size)
  for part, i in @by_band[band] {
    from_row = if top == 0 { @rows[i].0 } else { max(@rows[i].0, top) }
    to_row = if bottom == @frame.rows { @rows[i].1 } else { min(@rows[i].1, bottom) }
    var cell_count = 0, seen = 0
    outlines[i].each_span(@frame, from_row, to_row, edit sides, span => {
      cell_count += span.size()
      if @frame.clip(span) is some(Span { row, from, to }) {
        seen += to - from
        by_row[row - top].push(Piece { from: u32(from), to: u32(to), part: u32(part) })
      }
    })

    parts.push(Footprint { tally: Tally { seen }, cell_count })
  }

  Counter { parts, by_row }
}

// Most pieces fit in this many lanes.
const lanes = 64

inline fn may_have_changed(piece: Piece, classes: [Class]) -> Bool {
  (from, size) = (Int(piece.from), Int(piece.to) - piece.from)
  if size > lanes or from + lanes > classes.size { return true }
  block = classes[from..from + lanes]
  masks.bitmask_x64(k => block[k] is not :unchanged).trailing_zeros() < size
}

// A loop of a fixed length is quicker, so a short piece is padded with missing cells.
inline fn tally_piece(
  piece: Piece,
  before: [Height],
  after: [Height],
  calibration: Calibration,
) -> Tally {
  (from, to) = (Int(piece.from), Int(piece.to))
  if to - from > lanes or from + lanes > before.size {
    return cells.tally(before[from..to], after[from..to], calibration)
  }

  (window, size) = (before[from..from + lanes], i32(to - from))
  var padded = [Height(missing); lanes]
  for k in 0..lanes {
    height = window[k]
    padded[k] = if i32(k) < size { height } else { missing }
  }

  cells.tally(padded, after[from..from + lanes], calibration)
}

// The row counts from the band's first.
pub simd fn Counter.add_row(
  edit self,
  row: Int,
  before: [Height],
  after: [Height],
  classes: [Class],
  calibration: Calibration,
) {
  // Which pieces changed is hard to predict, so they're moved to the front without a branch.
  edit pieces = @by_row[row][..]
  var count = 0
  for i in 0..pieces.size {
    piece = pieces[i]
    pieces[count] = piece
    count += Int(may_have_changed(piece, classes))
  }

  for piece in pieces[..count] {
    edit tally = @parts[piece.part].tally
    tally.seen -= piece.to - piece.from
    tally.add(tally_piece(piece, before, after, calibration))
  }
}

pub fn Counter.finish(take self) -> List<Footprint> { take @parts }
