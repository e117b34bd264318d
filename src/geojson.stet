// Reads the planners' shapes from GeoJSON feature collections, in the height maps' coordinates.
import json { Node }
import ./grid { Point, max_coordinate }
import ./outline { Outline, Polygon }
import ./streets { Street, Width }

fn coordinate(node: Node) -> F64 {
  value = node.float()
  if value.abs() <= max_coordinate { return value }
  fail node.error("must be a coordinate in metres")
}

fn point(node: Node) -> Point {
  Point { x: coordinate(node.item(0)), y: coordinate(node.item(1)) }
}

fn polygon(node: Node) -> Polygon {
  Polygon { rings: node.list(min_items: 1, f: ring => ring.list(min_items: 3, f: point)) }
}

fn name_of(feature: Node, number: Int) -> Text {
  properties = feature.at("properties")
  for node in [properties.at("name"), properties.at("id"), feature.at("id")] {
    if node.as_text() is some(name) and not name.is_blank() { return name }
    if node.as_int() is some(id) { return "{id}" }
  }

  "#{number}"
}

pub fn outlines(text: [u8]) -> List<Outline> {
  document = json.parse(text)
  var found = List<Outline>()
  for feature in document.at("features").items() {
    geometry = feature.at("geometry")
    coordinates = geometry.at("coordinates")
    polygons: List<Polygon> = match geometry.at("type").as_text() {
      some("Polygon") => [polygon(coordinates)]
      some("MultiPolygon") => coordinates.list(min_items: 1, f: polygon)
      else => fail geometry.error("must be a Polygon or a MultiPolygon")
    }

    found.push(Outline { name: name_of(feature, found.size + 1), polygons })
  }

  found
}

fn line(node: Node) -> List<Point> {
  points = node.list(f: point)
  if points.all(place => place == points[0]) { fail node.error("must have two different points") }
  points
}

// OpenStreetMap gives a width as text.
fn width_of(feature: Node, usual: Width?) -> Width {
  node = feature.at("properties").at("width")
  if not node.has_value() {
    return usual else fail feature.error("needs a width among its properties, or --street-width")
  }

  written = node.as_text() else node.as_written()
  streets.parse_width(written) else fail node.error("must be a width from 0.001 to 1000 metres")
}

pub fn centre_lines(text: [u8], usual_width: Width?) -> List<Street> {
  document = json.parse(text)
  var found = List<Street>()
  for feature in document.at("features").items() {
    geometry = feature.at("geometry")
    coordinates = geometry.at("coordinates")
    lines: List<List<Point>> = match geometry.at("type").as_text() {
      some("LineString") => [line(coordinates)]
      some("MultiLineString") => coordinates.list(min_items: 1, f: line)
      else => fail geometry.error("must be a LineString or a MultiLineString")
    }

    name = name_of(feature, found.size + 1)
    found.push(Street { name, width: width_of(feature, usual_width), lines })
  }

  found
}
