// The two surveys on the same cells, and the offset between them.
import parallel
import sorted
import ./cells { Calibration, Class, Height, Offset, Tolerance, missing }
import ./class_map { Band, ClassMap }
import ./footprints { Footprint }
import ./grid { Frame, Grid }
import ./outline { Outline }

pub data Surveys { frame: Frame, before: List<Height>, after: List<Height> }

// The old map says how far the town goes.
pub fn Surveys.new(take before: Grid, take after: Grid) -> Surveys {
  Grid { frame, heights } = take before
  Surveys { frame, before: heights, after: after.heights_in(frame) }
}

// Classifies every cell, and adds up those of each outline.
pub fn Surveys.classify(
  self,
  calibration: Calibration,
  outlines: [Outline],
) -> (ClassMap, List<Footprint>) {
  plan = footprints.Plan(outlines, @frame)
  results = parallel.filled_by(class_map.band_count(@frame), number => {
    (top, bottom) = class_map.band_rows(@frame, number)
    var band = Band(), counter = plan.counter(number, outlines)
    var classes = List.filled(@frame.columns, Class.unchanged)
    for row in top..bottom {
      (before, after) = (@before.chunk(row, @frame.columns), @after.chunk(row, @frame.columns))
      cells.classify(before, after, calibration, edit classes)
      band.add_row(classes)
      counter.add_row(row - top, before, after, classes, calibration)
    }

    band.finish()
    (band, counter.finish())
  })

  var map = ClassMap { frame: @frame, bands: [] }, totals = List.filled(outlines.size, Footprint {})
  for (band, parts) in take results {
    plan.add_parts(map.bands.size, parts, edit totals)
    map.bands.push(band)
  }

  (map, totals)
}

// A patch of stable ground. It has no offset if none of its cells is in both surveys.
pub data Patch { name: Text, offset: Offset? }

pub fn Patch.agrees_with(self, offset: Offset, tolerance: Tolerance) -> Bool {
  @offset is some(own) and (own - offset).abs() <= tolerance
}

pub table NoOffset | message: Str {
  unseen           | "no patch of stable ground is in both surveys"
  disputed         | "the patches of stable ground don't agree on an offset"
}

// A half is rounded down and not toward zero, so shifting the values shifts the median as much.
fn median(take values: List<Offset>) -> Offset? {
  if values.is_empty() { return none }
  var sum = 0
  for middle in [(values.size - 1) / 2, values.size / 2] {
    sorted.select_nth(edit values, middle, (a, b) => a < b)
    sum += values[middle]
  }

  Offset(sum.floor_div(2))
}

pub fn Surveys.measure_patch(self, outline: Outline) -> Patch {
  var differences = List<Offset>()
  for span in outline.spans(@frame) {
    (start, end) = @frame.indexes(span)
    for i in start..end {
      if @before[i] != missing and @after[i] != missing { differences.push(@after[i] - @before[i]) }
    }
  }

  Patch { name: outline.name, offset: median(differences) }
}

// Each patch has one vote, so a large one that did move can't outweigh the others.
pub fn common_offset(patches: [Patch], tolerance: Tolerance) -> Offset {
  offsets = patches.filter_map(patch => patch.offset)
  offset = median(offsets) else fail NoOffset.unseen
  votes = patches.count(patch => patch.agrees_with(offset, tolerance))
  if votes * 2 <= offsets.size { fail NoOffset.disputed }
  offset
}
