// The two surveys on the same cells, and the offset between them.
part proofs/surveys

import cores
import parallel
import sorted
import ./cells { Calibration, Class, Height, Offset, Percent, Reach, Tolerance, missing }
import ./class_map { Band, ClassMap }
import ./doubt { Doubts, Window }
import ./footprints { Footprint, Record }
import ./gaps { Gap }
import ./grid { Frame, Span }
import ./grid_file { Buffer, GridFile }
import ./outline { Outline }
import ./overlay { Shift }
import ./plain
import ./plain_doubt { Reading }
import ./resampled { Resampled, Scratch }

pub type Surveys { frame: Frame, before: GridFile, after: Resampled }

// The old map says how far the town goes, and what its cells are.
pub fn Surveys.new(
  take before: GridFile,
  take after: GridFile,
  shift: Shift = Shift {},
  min_fill: Percent = 100,
) -> Surveys {
  frame = before.frame()
  Surveys { frame, before, after: Resampled(after, frame, shift, min_fill) }
}

// The space that a core needs to read both surveys.
data Reader { old_text: Buffer = Buffer(), new_text: Scratch = Scratch() }

// The cells that the new map lacks are missing. It may read ahead as far as `end_row`.
fn Surveys.read_row(
  self,
  row: Size,
  end_row: Size,
  edit reader: Reader,
  edit before: [Height],
  edit after: [Height],
  edit new_gaps: List<Gap>,
) {
  @before.read_row(row, end_row, edit reader.old_text, edit before)
  @after.read_row(row, end_row, edit reader.new_text, edit after, edit new_gaps)
}

// Reads at least the cells of a span, into their places in a whole row.
fn Surveys.read_span(
  self,
  span: Span,
  edit reader: Reader,
  edit before: [Height],
  edit after: [Height],
) {
  Span { row, from, to } = span
  is_read = @after.read_part(row, from, edit reader.new_text, edit after[from..to])
    and @before.read_part(row, from, edit reader.old_text, edit before[from..to])
  if not is_read {
    var unused = List<Gap>()
    @read_row(row, row + 1, edit reader, edit before, edit after, edit unused)
  }
}

// Moves the window south, until it has just the rows that are within reach of one.
fn Surveys.slide(
  self,
  edit window: Window,
  row: Size,
  end_row: Size,
  reach: Reach,
  edit reader: Reader,
) {
  proved require window.has_width(@frame.columns)
  claim if succeeds { window.has_width(@frame.columns) }

  var before = List<Height>(), after = List<Height>(), new_gaps = List<Gap>()
  while window.top < row - reach {
    (before, after) = (window.before.remove(0), window.after.remove(0))
    new_gaps = window.gaps.remove(0)
    window.top += 1
  }

  for next in window.top + window.before.size..min(row + reach + 1, @frame.rows) {
    before.grow_to(@frame.columns, 0)
    after.grow_to(@frame.columns, 0)
    @read_row(
      next,
      min(end_row + reach, @frame.rows),
      edit reader,
      edit before,
      edit after,
      edit new_gaps,
    )
    window.before.push(replace(edit before, []))
    window.after.push(replace(edit after, []))
    window.gaps.push(replace(edit new_gaps, []))
  }
}

// Only the proofs keep the records, which have each band's heights and the outlines' spans in it.
pub data Census { map: ClassMap, footprints: List<Footprint>, records: ProofOnly<List<Record>> }

// Says that a band has a reading of each of its rows, which used this calibration.
spec fn is_read(record: Record, calibration: Calibration) -> Bool {
  record.top + record.readings.size == record.bottom
    and every reading in record.readings { reading.calibration == calibration }
}

// Says that a band has the plain version's classes of the rows that were read.
spec fn has_classes(band: Band, record: Record) -> Bool {
  band.rows.size == record.readings.size and every row, reading in record.readings {
    band.rows[row].size == record.columns and reading.has_classes(band.rows[row])
  }
}

// Says that the classes and the footprints are the plain version's, in the bands that the census
// has. `rows` has each outline's first row and the row after its last.
spec fn Census.is_sound(self, rows: [(Int, Int)], calibration: Calibration) -> Bool {
  @records.size == @map.bands.size
    and (every i, footprint in @footprints { footprints.adds_up(footprint, i, @records) })
    and every band, record in @records {
      record.is_of_band(band, rows, @map.frame)
        and is_read(record, calibration)
        and has_classes(@map.bands[band], record)
    }
}

spec fn Census.has_row(self, row: Int, calibration: Calibration) -> Bool {
  opaque

  @records.get(row / (1 << class_map.band_shift(@map.frame))) is some(record)
    and record.readings.get(row - record.top) is some(reading)
    and reading.before.size == @map.frame.columns
    and reading.calibration == calibration
    and reading.has_classes(@map.row(row))
}

// Says that it has every band and every outline.
spec fn Census.is_whole(self, frame: Frame, outlines: [Outline]) -> Bool {
  identical(@map.frame, frame)
    and @map.bands.size == class_map.band_count(frame)
    and @footprints.size == outlines.size
}

// Classifies every cell, and adds up those of each outline. It reads all of both files.
pub fn Surveys.classify(self, calibration: Calibration, outlines: [Outline]) -> Census {
  claim if succeeds { result.is_whole(@frame, outlines) }
  claim if succeeds {
    every row in 0..@frame.rows { result.has_row(row, calibration) }
  }

  claim if succeeds {
    any footprints.Plan.new(_, _) returned plan {
      plan.is_for(outlines)
        and identical(plan.frame, @frame)
        and result.is_sound(plan.rows, calibration)
    }
  }

  plan = footprints.Plan(outlines, @frame)
  @after.check_unused_rows()
  census = @classify_bands(calibration, outlines, plan)
  prove every row in 0..@frame.rows { census.has_row(row, calibration) } by {
    map_has_row(census, plan.rows, calibration, row)
  }

  census
}

fn Surveys.classify_bands(
  self,
  calibration: Calibration,
  outlines: [Outline],
  plan: footprints.Plan,
) -> Census {
  proved require identical(plan.frame, @frame)
  claim if succeeds { result.is_sound(plan.rows, calibration) }
  claim if succeeds { result.is_whole(@frame, outlines) }

  numbers = List.filled_by(class_map.band_count(@frame), number => number)
  results = cores.map(numbers, number => @classify_band(number, calibration, outlines, plan))
  prove every k, done in results { done.is_sound(k, plan, calibration) }
  var census = Census {
    map: ClassMap { frame: @frame, bands: [] },
    footprints: List.filled(outlines.size, Footprint {}),
    records: proof_only([]),
  }

  for number, done in take results {
    invariant census.map.bands.size == number and census.footprints.size == outlines.size
    invariant identical(census.map.frame, @frame) and census.is_sound(plan.rows, calibration)

    prove done.is_sound(number, plan, calibration)
    BandCensus { band, portions, record } = take done
    spec was = census.footprints
    plan.add_portions(number, portions, edit census.footprints)
    proof footprints.add_one_more(census.footprints, was, portions, census.records, record)
    census.map.bands.push(band)
    census.records = proof_only(census.records + [record])
  }

  census
}

data BandCensus { band: Band, portions: List<Footprint>, record: ProofOnly<Record> }

spec fn BandCensus.is_sound(
  self,
  number: Int,
  plan: footprints.Plan,
  calibration: Calibration,
) -> Bool {
  opaque

  footprints.is_final(@portions, @record)
    and is_read(@record, calibration)
    and has_classes(@band, @record)
    and @record.is_of_band(number, plan.rows, plan.frame)
    and plan.by_band.get(number) is some(members)
    and members == @record.members()
}

fn Surveys.classify_band(
  self,
  number: Int,
  calibration: Calibration,
  outlines: [Outline],
  plan: footprints.Plan,
) -> BandCensus {
  proved require identical(plan.frame, @frame)
  claim if succeeds { result.is_sound(number, plan, calibration) }

  var counter = plan.counter(number, outlines)
  spec start = counter.record
  (top, bottom) = class_map.band_rows(@frame, number)
  var band = Band(), reader = Reader {}, classes = List.filled(@frame.columns, Class.unchanged)
  var window = Window { top: max(top - calibration.reach, 0) }, doubts = Doubts()
  for at in top..bottom {
    invariant counter.record == Record { ..start, readings: counter.record.readings }
    invariant band.has_width(@frame.columns) and has_classes(band, counter.record)
    invariant counter.record.readings.size == at - top and window.has_width(@frame.columns)
    invariant every reading in counter.record.readings { reading.calibration == calibration }

    @slide(edit window, at, bottom, calibration.reach, edit reader)
    (before, after) = (window.before[at - window.top][..], window.after[at - window.top][..])
    new_gaps = window.gaps[at - window.top][..]
    reading: ProofOnly<Reading> =
      proof_only(Reading { ..window.reading(before, after, calibration), gaps: new_gaps })
    cells.classify(before, after, calibration, edit classes)
    if calibration.reach > 0 {
      doubts.mark(before, after, window, calibration, edit classes)
    }

    gaps.mark(new_gaps, edit classes)
    trusted = if calibration.reach > 0 { doubts.trusted[..] } else { after }
    band.add_row(classes)
    counter.add_row(at - top, before, trusted, new_gaps, classes, calibration, reading)
  }

  band.finish()
  record = counter.record
  prove record.is_of_band(number, plan.rows, plan.frame)
  BandCensus { band, portions: counter.finish(), record }
}

// A patch of stable ground. It has no offset if none of its cells is in both surveys.
pub data Patch { name: Text, offset: Offset? }

pub fn Patch.agrees_with(self, offset: Offset, tolerance: Tolerance) -> Bool {
  claim result == (@offset is some(its) and offset - tolerance <= its <= offset + tolerance)

  @offset is some(own) and (own - offset).abs() <= tolerance
}

pub table NoOffset | message: Str {
  unseen           | "no patch of stable ground is in both surveys"
  disputed         | "the patches of stable ground don't agree on an offset"
}

// Says that sorting the values would put this one at that position.
spec fn is_nth(values: [Offset], position: Int, value: Int) -> Bool {
  values.count(other => other < value) <= position < values.count(other => other <= value)
}

// The library proves nothing about the order that it leaves, so its answer is checked.
fn nth(values: [Offset], position: Size) -> Offset {
  require position < values.size
  claim is_nth(values, position, result)

  var shuffled = copy values
  sorted.select_nth(edit shuffled, position, (a, b) => a < b)
  value = shuffled[position]
  (below, up_to) = (values.count(other => other < value), values.count(other => other <= value))
  if below <= position < up_to { value } else { panic("select_nth finds that value") }
}

// A half is rounded down and not toward zero, so shifting the values shifts the median as much.
spec fn is_median(values: [Offset], middle: Int) -> Bool {
  opaque

  claim if result { not values.is_empty() }

  any low: Offset, high: Offset {
    is_nth(values, (values.size - 1) / 2, low)
      and is_nth(values, values.size / 2, high)
      and 2 * middle <= low + high <= 2 * middle + 1
  }
}

fn median(values: [Offset]) -> Offset? {
  claim if result is some(middle) { is_median(values, middle) } else { values.is_empty() }

  if values.is_empty() { return none }
  (low, high) = (nth(values, (values.size - 1) / 2), nth(values, values.size / 2))
  Offset((Int(low) + high).floor_div(2))
}

// How much higher the new survey reads, in each cell that both saw.
fn rises(before: [Height], after: [Height]) -> List<Offset> {
  require after.size == before.size
  claim result == rises_before(before, after, before.size)

  var found = List<Offset>()
  for i in 0..before.size {
    if min(before[i], after[i]) != missing { found.push(after[i] - before[i]) }
  }

  found
}

// Returns each span's differences, for the cells that both surveys saw. The spans are in order of
// row.
fn Surveys.differences(self, spans: [(Span, Int)]) -> List<(Int, List<Offset>)> {
  var before = List.filled(@frame.columns, Height(0)), after = copy before
  var reader = Reader {}, found = List<(Int, List<Offset>)>()
  for group in spans.chunks_by(((span, _)) => span.row) {
    var around = copy group[0].0
    for (span, _) in group {
      (around.from, around.to) = (min(around.from, span.from), max(around.to, span.to))
    }

    @read_span(around, edit reader, edit before, edit after)
    for (Span { from, to, .. }, patch) in group {
      found.push((patch, rises(before[from..to], after[from..to])))
    }
  }

  found
}

pub fn Surveys.measure_patches(self, outlines: [Outline]) -> List<Patch> {
  var spans = List<(Span, Int)>()
  for patch, own in parallel.map(outlines, outline => outline.spans(@frame)) {
    for span in own {
      if @frame.clip(span) is some(part) { spans.push((part, patch)) }
    }
  }

  spans.sort_by_int(((span, _)) => span.row)
  shift = max(class_map.band_shift(@frame) - 2, 0)
  by_patch = cores.fold(
    spans.chunks_by(((span, _)) => span.row >> shift),
    :in_order,
    List.filled(outlines.size, List<Offset>()),
    batch => @differences(batch),
    (edit by_patch, take found) => {
      for (patch, differences) in found { by_patch[patch].extend(differences) }
    },
  )

  parallel.filled_by(outlines.size, i => Patch {
    name: outlines[i].name,
    offset: median(by_patch[i]),
  })
}

spec fn offsets_of(patches: [Patch]) -> [Offset] { patches.filter_map(patch => patch.offset) }

spec fn has_majority(patches: [Patch], offset: Offset, tolerance: Tolerance) -> Bool {
  opaque

  2 * patches.count(patch => patch.agrees_with(offset, tolerance)) > offsets_of(patches).size
}

// Each patch has one vote, so a large one that did move can't outweigh the others.
pub fn common_offset(patches: [Patch], tolerance: Tolerance) -> Offset {
  claim if succeeds {
    is_median(offsets_of(patches), result) and has_majority(patches, result, tolerance)
  }

  claim if fails {
    offsets_of(patches).is_empty() or any middle: Offset {
      is_median(offsets_of(patches), middle) and not has_majority(patches, middle, tolerance)
    }
  }

  offsets = patches.filter_map(patch => patch.offset)
  offset = median(offsets) else fail NoOffset.unseen
  votes = patches.count(patch => patch.agrees_with(offset, tolerance))
  if votes * 2 <= offsets.size { fail NoOffset.disputed }
  offset
}

// The offsets of the patches that agree with the common one.
spec fn votes_for(patches: [Patch], offset: Offset, tolerance: Tolerance) -> [Offset] {
  offsets_of(patches).filter(own => offset - tolerance <= own <= offset + tolerance)
}

// Two patches can be twice the tolerance apart, and both agree with the offset between them.
// Returns how far apart those that agree are, if that's more than the tolerance.
pub fn excess_spread(patches: [Patch], offset: Offset, tolerance: Tolerance) -> Int? {
  spec votes = votes_for(patches, offset, tolerance)

  claim every a in votes {
    every b in votes { a - b <= (result else tolerance) }
  }

  claim if result is some(spread) {
    spread > tolerance and any a in votes {
      any b in votes { a - b == spread }
    }
  }

  agreeing = patches.filter_map(patch => if patch.agrees_with(offset, tolerance) {
    patch.offset
  } else {
    none
  })

  spread = Int(try agreeing.max()) - (try agreeing.min())
  if spread > tolerance { spread } else { none }
}
