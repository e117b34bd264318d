// Helpers with which tests describe a town.
import ./grid { Point }
import ./outline { Outline, Polygon }

pub fn points(pairs: [(F64, F64)]) -> List<Point> { pairs.map(((x, y)) => Point { x, y }) }

pub fn ring(west: F64, south: F64, east: F64, north: F64) -> List<Point> {
  points([(west, south), (east, south), (east, north), (west, north)])
}

pub fn box(name: Str, west: F64, south: F64, east: F64, north: F64) -> Outline {
  Outline { name, polygons: [Polygon { rings: [ring(west, south, east, north)] }] }
}
