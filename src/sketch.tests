// Helpers with which tests describe a town.
import ./cells { Class }
import ./grid { ClassMap, Frame, Point }
import ./outline { Outline, Polygon }

pub fn points(pairs: [(F64, F64)]) -> List<Point> { pairs.map(((x, y)) => Point { x, y }) }

pub fn ring(west: F64, south: F64, east: F64, north: F64) -> List<Point> {
  points([(west, south), (east, south), (east, north), (west, north)])
}

pub fn box(name: Str, west: F64, south: F64, east: F64, north: F64) -> Outline {
  Outline { name, polygons: [Polygon { rings: [ring(west, south, east, north)] }] }
}

// Each letter is a cell of 1 m: . is unchanged, v fallen, # buried and ? unknown.
pub fn drawn(rows: [Str]) -> ClassMap {
  var classes = List<Class>()
  for row in rows {
    for letter in row.bytes {
      classes.push(Class.all[".v#?".find(letter) else panic("not a class")])
    }
  }

  north = F64(rows.size)
  frame = Frame { columns: rows[0].size, rows: rows.size, west: 0.0, north, cell_size: 1.0 }
  ClassMap { frame, classes }
}
