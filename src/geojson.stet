// Reads the planners' shapes from GeoJSON feature collections, in the height maps' coordinates.
import json { Node }
import parallel
import ./grid { Point, max_coordinate }
import ./outline { Outline }
import ./streets { Street, Width }

const powers_of_ten: [F64; 16] = [
  1e0, 1e1, 1e2, 1e3, 1e4, 1e5, 1e6, 1e7, 1e8, 1e9, 1e10, 1e11, 1e12, 1e13, 1e14, 1e15,
]

// Reads a JSON number with no sign or exponent, and at most 15 digits. Its digits and its power of
// ten are then exact floats, so dividing them rounds correctly.
fn short_number(written: [u8]) -> F64? {
  if written.size > 15 { return none }
  var digits = 0, places = 0
  for i, byte in written {
    if byte.is_digit() {
      digits = digits * 10 + (byte - '0')
    } else if byte == '.' {
      places = written.size - 1 - i
    } else {
      return none
    }
  }

  F64(digits) / powers_of_ten[places]
}

fn coordinate(node: Node) -> F64 {
  value = if node.value() is :number(written) and short_number(written) is some(short) {
    short
  } else {
    node.float()
  }

  if value.abs() <= max_coordinate { return value }
  fail node.error("must be a coordinate in metres")
}

fn point(node: Node) -> Point {
  Point { x: coordinate(node.item(0)), y: coordinate(node.item(1)) }
}

// Adds a polygon's rings to an outline, or starts the outline with them.
fn add_polygon(edit outline: Outline?, node: Node, feature: Node) {
  var is_hole = false
  _ = node.list(min_items: 1, f: ring => {
    var corners = ring.list(min_items: 3, f: point)
    if edit outline is some(so_far) {
      so_far.add_ring(corners, is_hole)
    } else {
      corners.shrink_to_fit()
      outline = Outline(name_of(feature), corners)
    }

    is_hole = true
  })
}

// It's empty if the feature has no name of its own.
fn name_of(feature: Node) -> Text {
  properties = feature.at("properties")
  for node in [properties.at("name"), properties.at("id"), feature.at("id")] {
    if node.as_text() is some(name) and not name.is_blank() { return name }
    if node.as_int() is some(id) { return "{id}" }
  }

  ""
}

// Cuts a text at commas that seem to be between features, into pieces of at least `size` bytes.
fn cut_between_features(text: [u8], size: Size) -> List<[u8]> {
  var pieces = List<[u8]>(), start = 0, at = size
  while at < text.size and text[at..].find('}') is some(skipped) {
    at += skipped + 1
    if text[at..].trim_start().strip_prefix(",") is some(rest)
        and rest.trim_start().starts_with("\{") {
      pieces.push(text[start..at])
      start = text.size - rest.size
      at = start + size
    }
  }

  pieces.push(text[start..])
  pieces
}

data BadCut {}

// Makes each piece a collection of its own, and reads those on all cores. If a cut wasn't between
// features, some piece isn't a collection that ends with its features, and this fails.
fn read_pieces<T: Owned>(pieces: [[u8]], read: pure fn(Node) -> T fails json.Error) -> List<T> {
  parts = parallel.filled_by(pieces.size, k => {
    (is_first, is_last) = (k == 0, k == pieces.size - 1)
    document = json.parse(concat([
      if is_first { "" } else { `{"features":[` },
      pieces[k],
      if is_last { "" } else { "]}" },
    ]))
    names: List<Text> = document.root().entries().map(member => "{member.name}")
    if not is_last and names.last() != "features" { fail BadCut {} }
    (names.filter(name => name != "features"), document.at("features").list(f: read))
  })

  var other_names = Set<Text>(), found = List<T>()
  found.reserve_exact(parts.sum(part => part.1.size))
  for (names, features) in take parts {
    for name in names {
      if other_names.has(name) { fail BadCut {} }
      other_names.add(name)
    }

    found.append(features)
  }

  found
}

// If anything is wrong, the text is read again whole, so that the complaint has the right place.
fn features<T: Owned>(
  text: [u8],
  piece_size: Size,
  read: pure fn(Node) -> T fails json.Error,
) -> List<T> {
  if piece_size < text.size <= json.max_size {
    found = some(read_pieces(cut_between_features(text, piece_size), read)) catch _ { none }
    if take found is some(all) { return all }
  }

  json.parse(text).at("features").items().map(read)
}

const usual_piece_size = 1 << 16

fn outline_of(feature: Node) -> Outline {
  geometry = feature.at("geometry")
  coordinates = geometry.at("coordinates")
  var outline: Outline? = none
  match geometry.at("type").as_text() {
    some("Polygon") => add_polygon(edit outline, coordinates, feature)
    some("MultiPolygon") =>
      _ = coordinates.list(min_items: 1, f: polygon => add_polygon(edit outline, polygon, feature))
    else => fail geometry.error("must be a Polygon or a MultiPolygon")
  }

  (take outline) else panic("a polygon has a ring")
}

pub fn outlines(text: [u8], piece_size: Size = usual_piece_size) -> List<Outline> {
  var found = features(text, piece_size, outline_of)
  for i, edit outline in found {
    if outline.name.is_empty() { outline.name = "#{i + 1}" }
  }

  found
}

fn line(node: Node) -> List<Point> {
  points = node.list(f: point)
  if points.all(place => place == points[0]) { fail node.error("must have two different points") }
  points
}

// OpenStreetMap gives a width as text.
fn written_width(node: Node) -> Width {
  written = node.as_text() else node.as_written()
  streets.parse_width(written) else fail node.error("must be a width from 0.001 to 1000 metres")
}

// A shapefile's names are often in capitals.
fn width_of(feature: Node, usual: Width?) -> Width {
  properties = feature.at("properties")
  if properties.at("width").has_value() { return written_width(properties.at("width")) }
  var found = List<Width>()
  if properties.as_object() is some(members) {
    for json.Member { name, value } in members {
      if name.equals_no_case_ascii("width") and value.has_value() {
        found.push(written_width(value))
      }
    }
  }

  found.min()
    else usual
    else fail feature.error("needs a width among its properties, or --street-width")
}

fn street_of(feature: Node, usual_width: Width?) -> Street {
  geometry = feature.at("geometry")
  coordinates = geometry.at("coordinates")
  lines: List<List<Point>> = match geometry.at("type").as_text() {
    some("LineString") => [line(coordinates)]
    some("MultiLineString") => coordinates.list(min_items: 1, f: line)
    else => fail geometry.error("must be a LineString or a MultiLineString")
  }

  Street { name: name_of(feature), width: width_of(feature, usual_width), lines }
}

pub fn centre_lines(
  text: [u8],
  usual_width: Width?,
  piece_size: Size = usual_piece_size,
) -> List<Street> {
  var found = features(text, piece_size, feature => street_of(feature, usual_width))
  for i, edit street in found {
    if street.name.is_empty() { street.name = "#{i + 1}" }
  }

  found
}
