// The two surveys on the same cells, and the offset between them.
import cores
import parallel
import sorted
import ./cells { Calibration, Class, Height, Offset, Tolerance, missing }
import ./class_map { Band, ClassMap }
import ./footprints { Footprint }
import ./grid { Frame, Span }
import ./grid_file { Buffer, GridFile }
import ./outline { Outline }

// The new map's first cell is in column `left` and row `top` of the old one.
pub type Surveys { frame: Frame, before: GridFile, after: GridFile, left: Int, top: Int }

// The old map says how far the town goes.
pub fn Surveys.new(take before: GridFile, take after: GridFile) -> Surveys {
  frame = before.frame()
  (left, top) = after.frame().place_in(frame)
  Surveys { frame, before, after, left, top }
}

// One row of both surveys, on the old map's cells, and the space that a core needs to read it.
type Row {
  before: List<Height>,
  after: List<Height>,
  unshifted: List<Height>,
  old_text: Buffer,
  new_text: Buffer,
}

fn Row.new(frame: Frame) -> Row {
  before = List.filled(frame.columns, Height(0))
  after = List.filled(frame.columns, Height(missing))
  Row { before, after, unshifted: [], old_text: Buffer(), new_text: Buffer() }
}

// The cells that the new map lacks are missing. It may read ahead as far as `end_row`.
fn Surveys.read_row(self, number: Size, end_row: Size, edit row: Row) {
  @before.read_row(number, end_row, edit row.old_text, edit row.before)
  Frame { columns, rows, .. } = @after.frame()
  (own_number, own_end) = (number - @top, min(end_row - @top, rows))
  if not (0 <= own_number < rows) {
    row.after.fill(missing)
  } else if @left >= 0 and @left + columns <= @frame.columns {
    @after.read_row(own_number, own_end, edit row.new_text, edit row.after[@left..@left + columns])
  } else {
    row.unshifted.grow_to(columns, 0)
    @after.read_row(own_number, own_end, edit row.new_text, edit row.unshifted)
    (from, to) = (max(@left, 0), min(@left + columns, @frame.columns))
    row.after[from..to].copy_from(row.unshifted[from - @left..to - @left])
  }
}

// Reads at least the cells of a span.
fn Surveys.read_span(self, span: Span, edit row: Row) {
  Span { row: number, from, to } = span
  own = Span { row: number - @top, from: from - @left, to: to - @left }
  is_read = @after.frame().clip(own) == own
    and @before.read_part(number, from, edit row.old_text, edit row.before[from..to])
    and @after.read_part(own.row, own.from, edit row.new_text, edit row.after[from..to])
  if not is_read { @read_row(number, number + 1, edit row) }
}

// Classifies every cell, and adds up those of each outline. It reads all of both files.
pub fn Surveys.classify(
  self,
  calibration: Calibration,
  outlines: [Outline],
) -> (ClassMap, List<Footprint>) {
  plan = footprints.Plan(outlines, @frame)
  rows = @after.frame().rows
  @after.check_rows(0, max(-@top, 0))
  @after.check_rows(min(@frame.rows - @top, rows), rows)

  numbers = List.filled_by(class_map.band_count(@frame), number => number)
  nothing = (ClassMap { frame: @frame, bands: [] }, List.filled(outlines.size, Footprint {}))
  cores.fold(
    numbers,
    :in_order,
    nothing,
    number => @classify_band(number, calibration, plan.counter(number, outlines)),
    (edit found, take result) => {
      (band, parts) = take result
      plan.add_parts(found.0.bands.size, parts, edit found.1)
      found.0.bands.push(band)
    },
  )
}

fn Surveys.classify_band(
  self,
  number: Int,
  calibration: Calibration,
  take counter: footprints.Counter,
) -> (Band, List<Footprint>) {
  (top, bottom) = class_map.band_rows(@frame, number)
  var band = Band(), row = Row(@frame), classes = List.filled(@frame.columns, Class.unchanged)
  for at in top..bottom {
    @read_row(at, bottom, edit row)
    cells.classify(row.before, row.after, calibration, edit classes)
    band.add_row(classes)
    counter.add_row(at - top, row.before, row.after, classes, calibration)
  }

  band.finish()
  (band, counter.finish())
}

// A patch of stable ground. It has no offset if none of its cells is in both surveys.
pub data Patch { name: Text, offset: Offset? }

pub fn Patch.agrees_with(self, offset: Offset, tolerance: Tolerance) -> Bool {
  @offset is some(own) and (own - offset).abs() <= tolerance
}

pub table NoOffset | message: Str {
  unseen           | "no patch of stable ground is in both surveys"
  disputed         | "the patches of stable ground don't agree on an offset"
}

// A half is rounded down and not toward zero, so shifting the values shifts the median as much.
fn median(take values: List<Offset>) -> Offset? {
  if values.is_empty() { return none }
  var sum = 0
  for middle in [(values.size - 1) / 2, values.size / 2] {
    sorted.select_nth(edit values, middle, (a, b) => a < b)
    sum += values[middle]
  }

  Offset(sum.floor_div(2))
}

// Returns each span's differences, for the cells that both surveys saw. The spans are in order of
// row.
fn Surveys.differences(self, spans: [(Span, Int)]) -> List<(Int, List<Offset>)> {
  var row = Row(@frame), found = List<(Int, List<Offset>)>()
  for group in spans.chunks_by(((span, _)) => span.row) {
    var around = copy group[0].0
    for (span, _) in group {
      (around.from, around.to) = (min(around.from, span.from), max(around.to, span.to))
    }

    @read_span(around, edit row)
    for (span, patch) in group {
      var differences = List<Offset>()
      for i in span.from..span.to {
        if min(row.before[i], row.after[i]) != missing {
          differences.push(row.after[i] - row.before[i])
        }
      }

      found.push((patch, differences))
    }
  }

  found
}

pub fn Surveys.measure_patches(self, outlines: [Outline]) -> List<Patch> {
  var spans = List<(Span, Int)>()
  for patch, own in parallel.map(outlines, outline => outline.spans(@frame)) {
    for span in own {
      if @frame.clip(span) is some(part) { spans.push((part, patch)) }
    }
  }

  spans.sort_by_int(((span, _)) => span.row)
  shift = max(class_map.band_shift(@frame) - 2, 0)
  by_patch = cores.fold(
    spans.chunks_by(((span, _)) => span.row >> shift),
    :in_order,
    List.filled(outlines.size, List<Offset>()),
    batch => @differences(batch),
    (edit by_patch, take found) => {
      for (patch, differences) in found { by_patch[patch].extend(differences) }
    },
  )

  parallel.filled_by(outlines.size, i => Patch {
    name: outlines[i].name,
    offset: median(by_patch[i]),
  })
}

// Each patch has one vote, so a large one that did move can't outweigh the others.
pub fn common_offset(patches: [Patch], tolerance: Tolerance) -> Offset {
  offsets = patches.filter_map(patch => patch.offset)
  offset = median(offsets) else fail NoOffset.unseen
  votes = patches.count(patch => patch.agrees_with(offset, tolerance))
  if votes * 2 <= offsets.size { fail NoOffset.disputed }
  offset
}
