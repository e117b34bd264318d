// The findings as text for a terminal.
import unicode { Align }
import ./buildings { Status }
import ./findings { Findings, Town }
import ./grid { Point }
import ./joins { Join }
import ./overlay { Shift }
import ./streets { Passage, Place, Vehicle }
import ./surveys
import ./tables { Cells }
import ./width_left { Access, WidthLeft }

fn metres(millimetres: Int) -> Text { "{F64(millimetres) / 1000.0} m" }

fn position(place: Point) -> Text { "{place.x.to_fixed(0)},{place.y.to_fixed(0)}" }

// The text is kept in pieces, since joining them would only take time.
type Report { pieces: List<List<u8>> }

fn Report.add(edit self, text: Str) { @pieces.push(copy text.bytes) }

fn Report.add_table(
  edit self,
  title: Str,
  columns: [(Str, Align)],
  row_count: Size,
  fill: pure fn(Int, edit Cells),
) {
  if row_count == 0 {
    @add("\n{title}: none\n")
  } else {
    @add("\n{title}: {row_count}\n")
    @pieces.append(tables.format(columns, row_count, fill))
  }
}

fn Report.add_calibration(edit self, found: Findings) {
  (offset, tolerance) = (found.calibration.offset, found.calibration.tolerance)
  to_check = found.patches.filter(patch => not patch.agrees_with(offset, tolerance))
  @add("""
    Offset removed: {metres(offset)} (stable patches that agree: {found.patches.size - to_check.size} of {found.patches.size})
    Combined survey error: {metres(tolerance)}

    """)
  if surveys.excess_spread(found.patches, offset, tolerance) is some(spread) {
    @add("Warning: the stable patches that agree are {metres(spread)} apart,")
    @add(" so the offset may be wrong\n")
  }

  if to_check.is_empty() { return }
  columns: List<(Str, Align)> = [("Patch", :left), ("Offset", :right)]
  @add_table("Stable patches to check", columns, to_check.size, (i, edit row) => {
    row.add(to_check[i].name)
    row.add(to_check[i].offset.map(own => metres(own)) else "unseen")
  })
}

// A table visits the buildings out of order, so this starts loading those that are soon to come.
inline fn prefetch(to_come: [Int], found: Findings, town: Town) {
  if to_come.size > 8 {
    found.buildings.prefetch(to_come[8])
    town.buildings.prefetch(to_come[8])
    found.places.prefetch(to_come[8])
    town.buildings[to_come[4]].name.bytes.prefetch(0)
  }
}

fn Report.add_ranking(edit self, found: Findings, town: Town) {
  columns: List<(Str, Align)> = [
    ("Rank", :right),
    ("Building", :left),
    ("Status", :left),
    ("Lost m3", :right),
    ("Gained m3", :right),
    ("Seen", :right),
    ("At", :left),
  ]
  @add_table("Buildings by lost volume", columns, found.ranking.size, (i, edit row) => {
    prefetch(found.ranking[i..], found, town)
    (building, outline) = (found.buildings[found.ranking[i]], town.buildings[found.ranking[i]])
    row.add("{i + 1}")
    row.add(outline.name)
    row.add(building.status.text)
    row.add("{found.map.frame.cubic_metres(building.tally.lost)}")
    row.add("{found.map.frame.cubic_metres(building.tally.gained)}")
    row.add("{building.percent_seen()}%")
    row.add(position(found.places[found.ranking[i]]))
  })
}

fn Report.add_buildings(edit self, title: Str, status: Status, found: Findings, town: Town) {
  listed = buildings.with_status(found.buildings, status)
  columns: List<(Str, Align)> = [("Building", :left), ("Seen", :right), ("At", :left)]
  @add_table(title, columns, listed.size, (i, edit row) => {
    prefetch(listed[i..], found, town)
    row.add(town.buildings[listed[i]].name)
    row.add("{found.buildings[listed[i]].percent_seen()}%")
    row.add(position(found.places[listed[i]]))
  })
}

fn vehicles_with(access: Access, left: WidthLeft, vehicles: [Vehicle]) -> Text {
  names = vehicles.filter(vehicle => left.access(vehicle) == access).map(vehicle => vehicle.name)
  if names.is_empty() { "-" } else { names.join(", ") }
}

fn passage_columns(subject: Str) -> List<(Str, Align)> {
  [
    (subject, :left),
    ("Width left", :right),
    ("Too narrow for", :left),
    ("Unknown for", :left),
    ("Open to", :left),
    ("Near", :left),
  ]
}

fn add_passage(edit row: Cells, name: Str, left: WidthLeft, place: Place, vehicles: [Vehicle]) {
  var width = metres(left.at_most)
  if left.at_least < left.at_most { width = "{metres(left.at_least)} to {width}" }
  row.add(name)
  row.add(width)
  for access in [Access.too_narrow, :unseen, :open] {
    row.add(vehicles_with(access, left, vehicles))
  }

  match place {
    :near(point) => row.add(position(point))
    :all_along => row.add("all along")
    :off_map => row.add("off the map")
  }
}

fn streets_with(access: Access, passages: [Passage], vehicles: [Vehicle]) -> List<Passage> {
  passages
    .filter(passage => passage.left.worst_access(vehicles) == access)
    .sorted_by(passage => (passage.left.at_most, passage.left.at_least))
}

fn Report.add_streets(edit self, passages: [Passage], vehicles: [Vehicle]) {
  narrow = streets_with(:too_narrow, passages, vehicles)
  unseen = streets_with(:unseen, passages, vehicles)
  columns = passage_columns("Street")
  @add_table("Streets too narrow", columns, narrow.size, (i, edit row) => {
    add_passage(edit row, narrow[i].name, narrow[i].left, narrow[i].pinch, vehicles)
  })

  @add_table("Unseen streets", columns, unseen.size, (i, edit row) => {
    add_passage(edit row, unseen[i].name, unseen[i].left, unseen[i].possible_pinch, vehicles)
  })

  @add(
    "\nStreets open to every vehicle: {passages.size - narrow.size - unseen.size} of {passages.size}\n"
  )
}

fn Report.add_joins(edit self, listed: [Join], vehicles: [Vehicle]) {
  if listed.is_empty() { return }
  @add_table("Joins to check", passage_columns("Join"), listed.size, (i, edit row) => {
    add_passage(edit row, listed[i].name, listed[i].left, :near(listed[i].place), vehicles)
  })
}

fn Report.add_areas(edit self, found: Findings, min_area: Int) {
  (frame, spots) = (found.map.frame, found.blind_spots)
  count = spots.partition_point(spot => frame.square_metres(spot.cell_count) >= min_area)
  columns: List<(Str, Align)> = [("Area m2", :right), ("South-west", :left), ("North-east", :left)]
  @add_table("Unseen areas of {min_area} m2 or more", columns, count, (i, edit row) => {
    spot = spots[i]
    row.add("{frame.square_metres(spot.cell_count)}")
    row.add(position(frame.to_ground(Point { x: F64(spot.left), y: F64(spot.bottom) })))
    row.add(position(frame.to_ground(Point { x: F64(spot.right), y: F64(spot.top) })))
  })

  unseen = frame.square_metres(spots.sum(spot => spot.cell_count))
  whole = frame.square_metres(frame.columns * frame.rows)
  @add("\nUnseen in all: {unseen} of {whole} m2\n")
  if found.calibration.reach > 0 {
    @add("Doubtful in all: {frame.square_metres(found.doubtful_cells)} of {whole} m2\n")
  }
}

pub fn pieces(
  found: Findings,
  town: Town,
  vehicles: [Vehicle],
  min_area: Int,
  shift: Shift?,
) -> List<List<u8>> {
  var report = Report { pieces: [] }
  if shift is some(Shift { east, north }) {
    report.add("Shift removed: {metres(east.units)} east, {metres(north.units)} north\n")
  }

  report.add_calibration(found)
  report.add_ranking(found, town)
  report.add_buildings("Unseen buildings", :unseen, found, town)
  report.add_streets(found.passages, vehicles)
  report.add_joins(found.joins, vehicles)
  report.add_areas(found, min_area)
  report.add_buildings("Intact buildings", :intact, found, town)
  take report.pieces
}
