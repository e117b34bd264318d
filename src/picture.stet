// The findings as an SVG map, with north at the top.
import markup
import printf
import ./cells { Class }
import ./findings { Findings, Town }
import ./class_map { ClassMap }
import ./grid { Frame, Point }
import ./streets { Vehicle }

// The map's longer side, in pixels.
const side = 1000.0

// More numbers than this would hide the town.
const ranks_shown = 50

const style: Html = embed "picture-style.html"

fn scale(frame: Frame) -> F64 { side / F64(max(frame.columns, frame.rows)) }

fn pixel(place: Point, frame: Frame) -> (Text, Text) {
  position = frame.to_cells(place)
  ((position.x * scale(frame)).to_fixed(2), (position.y * scale(frame)).to_fixed(2))
}

fn path_through(line: [Point], frame: Frame) -> Text {
  "M" + line.map(place => pixel(place, frame)).map(((x, y)) => "{x} {y}").join("L")
}

fn shape(class: Str, name: Str, path: Str) -> Html {
  "<path class='{class}' d='{path}'><title>{printf.replace_control_chars(name)}</title></path>\n"
}

fn cell_layer(map: ClassMap, class: Class) -> Html {
  var path = ""
  for run in map.runs(class) { path.add("M{run.from} {run.row}h{run.size()}v1H{run.from}z") }
  "<path class='{class.name}' transform='scale({scale(map.frame)})' d='{path}'/>\n"
}

fn legend(top: F64) -> List<Html> {
  groups: List<(Str, List<Str>)> = [
    ("Cells", ["fallen", "buried", "unknown"]),
    ("Buildings", ["collapsed", "damaged", "unseen", "intact"]),
    ("Streets", ["too_narrow", "unseen", "open"]),
  ]

  var parts = List<Html>()
  for row, (group, classes) in groups {
    y = top + 26.0 * F64(row + 1)
    parts.push("<text x='12' y='{y}'>{group}</text>\n")
    for column, class in classes {
      x = 110 + 130 * column
      sample = if group == "Streets" { "M{x} {y}h24" } else { "M{x} {y - 7.0}h24v14h-24z" }
      parts.push(shape("{group.lower_ascii()} {class}", class, sample))
      parts.push("<text x='{x + 32}' y='{y}'>{class.replace("_", " ")}</text>\n")
    }
  }

  parts
}

pub fn svg(found: Findings, town: Town, vehicles: [Vehicle]) -> Text {
  frame = found.map.frame
  var layers = [Class.unknown, :buried, :fallen].map(class => cell_layer(found.map, class))
  for i, street in town.streets {
    path = street.lines.map(line => path_through(line, frame)).join("")
    layers.push(shape("streets {found.passages[i].worst_access(vehicles).name}", street.name, path))
  }

  for i, outline in town.buildings {
    rings = outline.polygons.flat_map(polygon => polygon.rings)
    path = rings.map(ring => "{path_through(ring, frame)}z").join("")
    layers.push(shape("buildings {found.buildings[i].status.name}", outline.name, path))
  }

  for i, building in found.ranking.first_items(ranks_shown) {
    (x, y) = pixel(town.buildings[building].middle(), frame)
    layers.push("<text class='rank' x='{x}' y='{y}'>{i + 1}</text>\n")
  }

  (width, height) = (F64(frame.columns) * scale(frame), F64(frame.rows) * scale(frame))
  picture: Html = """
    <svg xmlns='http://www.w3.org/2000/svg' viewBox='0 0 {side} {height + 100.0}'>
    {style}<rect width='100%' height='100%' fill='white'/>
    <svg width='{width}' height='{height}'>
    <rect class='unchanged' width='100%' height='100%'/>
    {layers}</svg>
    {legend(height)}</svg>

    """
  picture.text()
}
