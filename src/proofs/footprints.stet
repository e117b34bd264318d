// Why the counters' totals are those of the plain version.
part of footprints

// One row of both surveys, and what it was compared with.
pub spec data Reading { before: List<Height>, after: List<Height>, calibration: Calibration }

spec fn Reading.total(self, measure: Measure, from: Int, to: Int) -> Int {
  plain.total(measure, @before, @after, @calibration, from, to)
}

// What some cells count for until their row has been read.
spec fn assumed(measure: Measure, size: Int) -> Int {
  if measure is :seen { size } else { 0 }
}

// A copy of some cells has their total, even with missing cells after it.
proof fn window_total(
  old_window: [Height],
  new_window: [Height],
  before: [Height],
  after: [Height],
  calibration: Calibration,
  from: Int,
  to: Int,
) {
  require 0 <= from <= to <= min(before.size, after.size)
  require to - from <= old_window.size, new_window.size == old_window.size
  require every k in 0..to - from {
    old_window[k] == before[from + k] and new_window[k] == after[from + k]
  }

  require every k in to - from..old_window.size { old_window[k] == missing }
  claim every measure: Measure {
    plain.total(measure, old_window, new_window, calibration, 0, old_window.size)
      == plain.total(measure, before, after, calibration, from, to)
  } by {
    prove every k in 0..old_window.size + 1 {
      plain.total(measure, old_window, new_window, calibration, 0, k)
        == plain.total(measure, before, after, calibration, from, min(from + k, to))
    }
  }
}

spec fn fits(pieces: [Piece], columns: Int) -> Bool {
  every piece in pieces { piece.from <= piece.to <= columns }
}

spec data Columns { from: Int, to: Int }

spec fn columns_of(part: Int, pieces: [Piece]) -> [Columns] {
  last = pieces.last() else return []
  earlier = columns_of(part, pieces[..pieces.size - 1])
  if last.part == part { earlier + [Columns { from: last.from, to: last.to }] } else { earlier }
}

// How far some cells' real total is from what was assumed.
spec fn correction(measure: Measure, ranges: [Columns], reading: Reading) -> Int {
  Columns { from, to } = ranges.last() else return 0
  correction(measure, ranges[..ranges.size - 1], reading)
    + reading.total(measure, from, to)
    - assumed(measure, to - from)
}

// Says that each part has been corrected for its own pieces, and for nothing else.
spec fn is_corrected(
  now: [Footprint],
  was: [Footprint],
  pieces: [Piece],
  reading: Reading,
) -> Bool {
  now.size == was.size
    and (every part in 0..now.size { now[part].cell_count == was[part].cell_count })
    and every part in 0..now.size {
      every measure: Measure {
        measure.of(now[part].tally)
          == measure.of(was[part].tally) + correction(measure, columns_of(part, pieces), reading)
      }
    }
}

spec fn correct_alike(kept: [Piece], all: [Piece], reading: Reading) -> Bool {
  every part: Int, measure: Measure {
    correction(measure, columns_of(part, kept), reading)
      == correction(measure, columns_of(part, all), reading)
  }
}

proof fn one_more_piece(pieces: [Piece], piece: Piece, reading: Reading) {
  claim every part: Int, measure: Measure {
    correction(measure, columns_of(part, pieces + [piece]), reading)
      == correction(measure, columns_of(part, pieces), reading)
        + if part == piece.part {
          reading.total(measure, piece.from, piece.to) - assumed(measure, piece.to - piece.from)
        } else {
          0
        }
  }
}

// A piece can be dropped if all of its cells are unchanged.
proof fn keep_or_drop(
  kept: [Piece],
  all: [Piece],
  piece: Piece,
  classes: [Class],
  reading: Reading,
) {
  require correct_alike(kept, all, reading), piece.from <= piece.to <= classes.size
  require plain.is_classified(classes, reading.before, reading.after, reading.calibration)
  claim correct_alike(kept + [piece], all + [piece], reading)
  claim if every i in Int(piece.from)..Int(piece.to) { classes[i] is :unchanged } {
    correct_alike(kept, all + [piece], reading)
  }

  one_more_piece(kept, piece, reading)
  one_more_piece(all, piece, reading)
  (from, to) = (Int(piece.from), Int(piece.to))
  if every i in from..to { classes[i] is :unchanged } {
    prove every measure: Measure {
      reading.total(measure, from, to) == assumed(measure, to - from)
    } by {
      prove every end in from..to + 1 {
        reading.total(measure, from, end) == assumed(measure, end - from)
      }
    }
  }
}

proof fn correct_one_more(
  now: [Footprint],
  earlier: [Footprint],
  was: [Footprint],
  pieces: [Piece],
  piece: Piece,
  reading: Reading,
) {
  require is_corrected(earlier, was, pieces, reading), now.size == was.size, piece.part < now.size
  require every part in 0..now.size { part == piece.part or now[part] == earlier[part] }
  require now[piece.part].cell_count == earlier[piece.part].cell_count
  require every measure: Measure {
    measure.of(now[piece.part].tally) - measure.of(earlier[piece.part].tally)
      == reading.total(measure, piece.from, piece.to) - assumed(measure, piece.to - piece.from)
  }

  claim is_corrected(now, was, pieces + [piece], reading)

  one_more_piece(pieces, piece, reading)
}
