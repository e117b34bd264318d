// Helpers with which the command's tests write a town's files. Lengths and heights are in metres.
import server/scenarios { write_file }
import ../grid { Point }
import ../sketch { street }
import ../streets { Street }

// A rectangle's west, south, east and north sides.
pub type Sides = (F64, F64, F64, F64)

// A rectangle, and the height of everything in it.
pub type Block = (Sides, F64)

// A polygon's outer ring, and then its courtyards.
pub type Polygon = List<Sides>

// A building's name, its outline and the height of its roof.
pub type House = (Text, Sides, F64)

pub const no_data = -9999.0

pub fn is_in(box: Sides, x: F64, y: F64) -> Bool { box.0 < x < box.2 and box.1 < y < box.3 }

// Returns cells of this side and height, each given by its south-west corner.
pub fn cells_at(side: F64, height: F64, corners: [(F64, F64)]) -> List<Block> {
  corners.map(((x, y)) => ((x, y, x + side, y + side), height))
}

pub fn specks(side: F64, corners: [(F64, F64)]) -> List<Block> { cells_at(side, no_data, corners) }

// Writes a map of level ground with blocks on it. Where they overlap, the last one wins.
pub fn write_map(name: Str, extent: Sides, cell_size: F64, ground: F64, blocks: [Block]) {
  (west, south, east, north) = extent
  (columns, rows) = (grid.whole((east - west) / cell_size), grid.whole((north - south) / cell_size))
  var text = "ncols {columns} nrows {rows} xllcorner {west} yllcorner {south} cellsize {cell_size}"
  for row in 0..rows {
    for column in 0..columns {
      (x, y) = (west + (F64(column) + 0.5) * cell_size, north - (F64(row) + 0.5) * cell_size)
      block = blocks.last_where(((box, _)) => is_in(box, x, y))
      text.add("{if column == 0 { "\n" } else { " " }}{block.map(found => found.1) else ground}")
    }
  }

  write_file(name, text)
}

pub fn feature(properties: Str, kind: Str, coordinates: Str) -> Text {
  geometry = "\{\"type\": \"{kind}\", \"coordinates\": {coordinates}}"
  "\{\"properties\": \{{properties}}, \"geometry\": {geometry}}"
}

pub fn write_features(name: Str, features: [Text]) {
  write_file(name, `{"features": [` + features.join(", ") + "]}")
}

const unmoved = Point { x: 0.0, y: 0.0 }

// The south-west corner of a district, which is where a real town in a UTM zone might be.
pub const zone = Point { x: 5e5, y: 41e5 }

fn moved(box: Sides, origin: Point) -> Sides {
  (box.0 + origin.x, box.1 + origin.y, box.2 + origin.x, box.3 + origin.y)
}

pub fn ring(box: Sides, origin: Point = unmoved) -> Text {
  (west, south, east, north) = moved(box, origin)
  "[[{west}, {south}], [{east}, {south}], [{east}, {north}], [{west}, {north}]]"
}

// Each outline has its name and its parts, which are measured from the origin.
pub fn write_outlines(file: Str, outlines: [(Text, List<Polygon>)], origin: Point = unmoved) {
  write_features(file, outlines.map(((name, parts)) => {
    polygons = parts.map(part => part.map(box => ring(box, origin)).join(", "))
    feature("\"name\": \"{name}\"", "MultiPolygon", "[[{polygons.join("], [")}]]")
  }))
}

pub fn write_streets(drawn: [Street], origin: Point = unmoved) {
  write_features("streets.geojson", drawn.map(road => {
    lines = road.lines.map(line => {
      line.map(place => place + origin).map(place => "[{place.x}, {place.y}]").join(", ")
    })

    properties = "\"name\": \"{road.name}\", \"width\": {F64(road.width) / 1000.0}"
    feature(properties, "MultiLineString", "[[{lines.join("], [")}]]")
  }))
}

// Level ground with one stable patch. Everything on it is measured from its origin.
pub data Site { extent: Sides, ground: F64, patch: Sides, origin: Point = unmoved }

pub const hamlet = Site {
  extent: (0.0, 0.0, 16.0, 12.0),
  ground: 10.0,
  patch: (6.0, 0.0, 9.0, 1.0),
}

// These fit in the hamlet. West and East meet at 8,4.
pub const hall: Sides = (4.0, 6.0, 9.0, 10.0)

pub fn hamlet_road() -> Street { street("Road", 3000, [(3.0, 3.5), (13.0, 3.5)]) }

pub fn west() -> Street { street("West", 4000, [(0.0, 4.0), (8.0, 4.0)]) }
pub fn east() -> Street { street("East", 4000, [(8.0, 4.0), (16.0, 4.0)]) }

pub fn district(side: F64, patch: Sides = (0.0, 0.0, 8.0, 8.0)) -> Site {
  Site { extent: (0.0, 0.0, side, side), ground: 500.0, patch, origin: zone }
}

// Writes all five of the command's inputs. Both maps have cells of 1 m and show the houses, and the
// new one has the changes on top.
pub fn Site.write(self, houses: [House] = [], drawn: [Street] = [], changes: [Block] = []) {
  roofs = houses.map(((_, box, roof)) => (box, roof))
  for (name, blocks) in [("before.asc", roofs), ("after.asc", roofs + changes)] {
    placed = blocks.map(((box, height)) => (moved(box, @origin), height))
    write_map(name, moved(@extent, @origin), 1.0, @ground, placed)
  }

  write_outlines("buildings.geojson", houses.map(((name, box, _)) => (name, [[box]])), @origin)
  write_outlines("stable.geojson", [("Field", [[@patch]])], @origin)
  write_streets(drawn, @origin)
}
