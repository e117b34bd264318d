// The findings as text for a terminal.
import unicode { Align }
import ./buildings { Building }
import ./findings { Findings }
import ./grid { Point }

fn metres(millimetres: Int) -> Text { "{F64(millimetres) / 1000.0} m" }

fn position(place: Point) -> Text { "{place.x.to_fixed(0)},{place.y.to_fixed(0)}" }

fn section(title: Str, columns: [(Str, Align)], rows: [List<Text>]) -> Text {
  if rows.is_empty() { return "{title}: none\n" }
  var lines: List<List<Text>> = [columns.map(column => "{column.0}")]
  lines.extend(rows)
  "{title}: {rows.size}\n{unicode.format_table(lines, columns.map(column => column.1))}"
}

fn calibration_section(found: Findings) -> Text {
  (offset, tolerance) = (found.calibration.offset, found.calibration.tolerance)
  var rows = List<List<Text>>()
  for patch in found.patches {
    if patch.agrees_with(offset, tolerance) { continue }
    rows.push([patch.name, patch.offset.map(own => metres(own)) else "unseen"])
  }

  summary = """
    Offset removed: {metres(offset)} (stable patches that agree: {found.patches.size - rows.size} of {found.patches.size})
    Combined survey error: {metres(tolerance)}

    """
  if rows.is_empty() { return summary }
  "{summary}\n" + section("Stable patches to check", [("Patch", :left), ("Offset", :right)], rows)
}

fn ranking_section(found: Findings) -> Text {
  var rows = List<List<Text>>()
  for i, building in buildings.rank(found.buildings) {
    rows.push([
      "{i + 1}",
      building.name,
      building.status.text,
      "{found.frame.cubic_metres(building.tally.lost)}",
      "{found.frame.cubic_metres(building.tally.gained)}",
      "{building.percent_seen()}%",
      position(building.place),
    ])
  }

  columns: List<(Str, Align)> = [
    ("Rank", :right),
    ("Building", :left),
    ("Status", :left),
    ("Lost m3", :right),
    ("Gained m3", :right),
    ("Seen", :right),
    ("At", :left),
  ]
  section("Buildings by lost volume", columns, rows)
}

fn building_section(title: Str, listed: [Building]) -> Text {
  var rows = List<List<Text>>()
  for building in listed {
    rows.push([building.name, "{building.percent_seen()}%", position(building.place)])
  }

  section(title, [("Building", :left), ("Seen", :right), ("At", :left)], rows)
}

pub fn text(found: Findings) -> Text {
  sections = [
    calibration_section(found),
    ranking_section(found),
    building_section("Unseen buildings", buildings.with_status(found.buildings, :unseen)),
    building_section("Intact buildings", buildings.with_status(found.buildings, :intact)),
  ]
  sections.join("\n")
}
