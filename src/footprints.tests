import random
import ./grid { Point }
import ./plain
import ./sketch

// Outlines stay within this many columns, so the rest of a wide row needn't be filled in.
const reach = 150

fn any_outline(edit rng: random.Rng, frame: Frame) -> Outline {
  (middle, height) = (rng.float() * F64(frame.rows + 8) - 4.0, [1.0, 6.0, 40.0][rng.below(3)])
  corners = List.filled_by(rng.between(3, 6), _ => Point {
    x: rng.float() * F64(reach + 20) - 20.0,
    y: middle + (rng.float() - 0.5) * height,
  })

  Outline("a", corners)
}

// Takes the steps that `Surveys.classify` does, without any text to read.
fn count_in_bands(
  outlines: [Outline],
  frame: Frame,
  after: [List<Height>],
  calibration: Calibration,
) -> List<Footprint> {
  (plan, before) = (Plan(outlines, frame), List.filled(frame.columns, Height(0)))
  var totals = List.filled(outlines.size, Footprint {})
  var heights = copy before, classes = List.filled(frame.columns, Class.unchanged)
  for band in 0..class_map.band_count(frame) {
    (top, bottom) = class_map.band_rows(frame, band)
    var counter = plan.counter(band, outlines)
    for row in top..bottom {
      heights[..reach].copy_from(after[row])
      plain.classify(before[..reach], after[row], calibration, edit classes[..reach])
      spec reading = Reading {
        before,
        after: heights,
        gaps: [],
        old_rows: [],
        new_rows: [],
        calibration,
      }

      counter.add_row(row - top, before, heights, [], classes, calibration, proof_only(reading))
    }

    plan.add_portions(band, counter.finish(), edit totals)
  }

  totals
}

test "outlines add up over several bands, and past the north and south edges" (seed: u64) {
  var rng = random.new(seed)

  // Bands this wide have eight rows, four or one.
  frame = sketch.frame_of([1 << 16, 1 << 17, 1 << 19][rng.below(3)], rng.between(9, 20))
  expect class_map.band_count(frame) > 1
  outlines = List.filled_by(rng.between(2, 6), _ => any_outline(edit rng, frame))
  rarity = [2, 30, 500][rng.below(3)]
  after = List.filled_by(frame.rows, _ => List.filled_by(reach, _ => {
    if rng.below(rarity) > 0 { Height(0) } else { [Height(missing), -9, 9][rng.below(3)] }
  }))

  calibration = Calibration { offset: 1, tolerance: 2 }
  expected = outlines.map(outline => {
    var total = Footprint {}
    for span in outline.spans(frame) {
      total.cell_count += span.size()
      Span { row, from, to } = frame.clip(span) else continue
      before = List.filled(to - from, Height(0))
      total.tally.add(plain.tally(before, after[row][from..to], calibration))
    }

    total
  })

  expect count_in_bands(outlines, frame, after, calibration) == expected
}
