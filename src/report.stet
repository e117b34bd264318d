// The findings as text for a terminal.
import unicode { Align }
import ./buildings { Building }
import ./findings { Findings }
import ./grid { Point }
import ./streets { Access, Passage, Vehicle }

fn metres(millimetres: Int) -> Text { "{F64(millimetres) / 1000.0} m" }

fn position(place: Point) -> Text { "{place.x.to_fixed(0)},{place.y.to_fixed(0)}" }

fn section(title: Str, columns: [(Str, Align)], rows: [List<Text>]) -> Text {
  if rows.is_empty() { return "{title}: none\n" }
  var lines: List<List<Text>> = [columns.map(column => "{column.0}")]
  lines.extend(rows)
  "{title}: {rows.size}\n{unicode.format_table(lines, columns.map(column => column.1))}"
}

fn calibration_section(found: Findings) -> Text {
  (offset, tolerance) = (found.calibration.offset, found.calibration.tolerance)
  var rows = List<List<Text>>()
  for patch in found.patches {
    if patch.agrees_with(offset, tolerance) { continue }
    rows.push([patch.name, patch.offset.map(own => metres(own)) else "unseen"])
  }

  summary = """
    Offset removed: {metres(offset)} (stable patches that agree: {found.patches.size - rows.size} of {found.patches.size})
    Combined survey error: {metres(tolerance)}

    """
  if rows.is_empty() { return summary }
  "{summary}\n" + section("Stable patches to check", [("Patch", :left), ("Offset", :right)], rows)
}

fn ranking_section(found: Findings) -> Text {
  var rows = List<List<Text>>()
  for i, building in buildings.rank(found.buildings) {
    rows.push([
      "{i + 1}",
      building.name,
      building.status.text,
      "{found.map.frame.cubic_metres(building.tally.lost)}",
      "{found.map.frame.cubic_metres(building.tally.gained)}",
      "{building.percent_seen()}%",
      position(building.place),
    ])
  }

  columns: List<(Str, Align)> = [
    ("Rank", :right),
    ("Building", :left),
    ("Status", :left),
    ("Lost m3", :right),
    ("Gained m3", :right),
    ("Seen", :right),
    ("At", :left),
  ]
  section("Buildings by lost volume", columns, rows)
}

fn building_section(title: Str, listed: [Building]) -> Text {
  var rows = List<List<Text>>()
  for building in listed {
    rows.push([building.name, "{building.percent_seen()}%", position(building.place)])
  }

  section(title, [("Building", :left), ("Seen", :right), ("At", :left)], rows)
}

fn vehicles_with(access: Access, passage: Passage, vehicles: [Vehicle]) -> Text {
  names = vehicles.filter(vehicle => passage.access(vehicle) == access).map(vehicle => vehicle.name)
  if names.is_empty() { "-" } else { names.join(", ") }
}

fn street_row(passage: Passage, place: Point?, vehicles: [Vehicle]) -> List<Text> {
  var width = metres(passage.at_most)
  if passage.at_least < passage.at_most { width = "{metres(passage.at_least)} to {width}" }
  [
    passage.name,
    width,
    vehicles_with(:too_narrow, passage, vehicles),
    vehicles_with(:unseen, passage, vehicles),
    vehicles_with(:open, passage, vehicles),
    place.map(position) else "off the map",
  ]
}

fn street_sections(passages: [Passage], vehicles: [Vehicle]) -> Text {
  var narrow = List<List<Text>>(), unseen = List<List<Text>>()
  for passage in passages.sorted_by(each => (each.at_most, each.at_least)) {
    match passage.worst_access(vehicles) {
      :too_narrow => narrow.push(street_row(passage, passage.pinch, vehicles))
      :unseen => unseen.push(street_row(passage, passage.doubt, vehicles))
      :open => {}
    }
  }

  columns: List<(Str, Align)> = [
    ("Street", :left),
    ("Width left", :right),
    ("Too narrow for", :left),
    ("Unknown for", :left),
    ("Open to", :left),
    ("Near", :left),
  ]
  sections = [
    section("Streets too narrow", columns, narrow),
    section("Unseen streets", columns, unseen),
    "Streets open to every vehicle: {passages.size - narrow.size - unseen.size} of {passages.size}\n",
  ]
  sections.join("\n")
}

fn area_section(found: Findings, min_area: Int) -> Text {
  frame = found.map.frame
  var rows = List<List<Text>>()
  for spot in found.blind_spots {
    area = frame.square_metres(spot.cell_count)
    if area < min_area { break }
    south_west = frame.to_ground(Point { x: F64(spot.left), y: F64(spot.bottom) })
    north_east = frame.to_ground(Point { x: F64(spot.right), y: F64(spot.top) })
    rows.push(["{area}", position(south_west), position(north_east)])
  }

  unseen = frame.square_metres(found.blind_spots.sum(spot => spot.cell_count))
  columns: List<(Str, Align)> = [("Area m2", :right), ("South-west", :left), ("North-east", :left)]
  section("Unseen areas of {min_area} m2 or more", columns, rows)
    + "\nUnseen in all: {unseen} of {frame.square_metres(frame.columns * frame.rows)} m2\n"
}

pub fn text(found: Findings, vehicles: [Vehicle], min_area: Int) -> Text {
  sections = [
    calibration_section(found),
    ranking_section(found),
    building_section("Unseen buildings", buildings.with_status(found.buildings, :unseen)),
    street_sections(found.passages, vehicles),
    area_section(found, min_area),
    building_section("Intact buildings", buildings.with_status(found.buildings, :intact)),
  ]
  sections.join("\n")
}
