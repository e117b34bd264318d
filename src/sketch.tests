// Helpers with which tests describe a town.
import random
import ./cells { Class, Height, missing }
import ./class_map { Band, ClassMap }
import ./grid { Frame, Point }
import ./grid_file { Source }
import ./outline { Outline }
import ./streets { Street, Width }

pub fn points(pairs: [(F64, F64)]) -> List<Point> { pairs.map(((x, y)) => Point { x, y }) }

pub fn ring(west: F64, south: F64, east: F64, north: F64) -> List<Point> {
  points([(west, south), (east, south), (east, north), (west, north)])
}

pub fn box(name: Str, west: F64, south: F64, east: F64, north: F64) -> Outline {
  Outline(name, ring(west, south, east, north))
}

pub fn street(name: Str, width: Width, line: [(F64, F64)]) -> Street {
  Street { name, width, lines: [points(line)] }
}

// Each letter is a cell of 1 m: . is unchanged, v fallen, # buried and ? unknown.
pub fn drawn(rows: [Str]) -> ClassMap {
  var classes = List<Class>()
  for row in rows {
    for letter in row.bytes {
      classes.push(Class.all[".v#?".find(letter) else panic("not a class")])
    }
  }

  map_of(frame_of(rows[0].size, rows.size), classes)
}

pub fn frame_of(columns: Size, rows: Size) -> Frame {
  Frame { columns, rows, west: 0.0, north: F64(rows), cell_size: 1.0 }
}

pub fn map_of(frame: Frame, classes: [Class]) -> ClassMap {
  bands = List.filled_by(class_map.band_count(frame), number => {
    (top, bottom) = class_map.band_rows(frame, number)
    var band = Band()
    for row in top..bottom { band.add_row(classes.chunk(row, frame.columns)) }
    band
  })

  ClassMap { frame, bands }
}

const compass: List<(F64, F64)> = [
  (1.0, 0.0),
  (1.0, 1.0),
  (0.0, 1.0),
  (-1.0, 1.0),
  (-1.0, 0.0),
  (-1.0, -1.0),
  (0.0, -1.0),
  (1.0, -1.0),
]

pub fn any_snapped_line(edit rng: random.Rng) -> List<Point> {
  var heading = rng.below(8)
  var line = points([(20.0 - 10.0 * compass[heading].0, 20.0 - 10.0 * compass[heading].1)])
  bends = rng.between(2, 3)
  for leg in 0..=bends {
    length = if leg == 0 or leg == bends { 10.0 } else { F64(rng.between(1, 6)) / 2.0 }
    (x, y) = compass[heading]
    line.push(Point { x: line[leg].x + length * x, y: line[leg].y + length * y })
    heading = (heading + if rng.below(3) == 0 { 4 } else { rng.below(8) }) % 8
  }

  line
}

// Returns the centres of a wall's cells. It lies across the middle of a 40 m square, at any slant.
pub fn any_wall(edit rng: random.Rng, gaps: Bool) -> List<Point> {
  slant = rng.float() * 3.2
  var heaps = List<Point>()
  for step in -7..=7 {
    if gaps and rng.below(4) == 0 { continue }
    (x, y) = (20.0 + F64(step) * slant.cos(), 20.0 + F64(step) * slant.sin())
    heaps.push(Point { x: x.floor() + 0.5, y: y.floor() + 0.5 })
  }

  heaps
}

pub fn map_with(heaps: [Point]) -> ClassMap {
  var classes = List.filled(1600, Class.unchanged)
  for Point { x, y } in heaps {
    classes[(39 - y.to_int_clamped(0, 39)) * 40 + x.to_int_clamped(0, 39)] = :buried
  }

  map_of(frame_of(40, 40), classes)
}

// A plain map has a class for each cell.
pub fn class_at(frame: Frame, classes: [Class], row: Int, column: Int) -> Class {
  if not (0 <= row < frame.rows and 0 <= column < frame.columns) { return :unknown }
  classes[row * frame.columns + column]
}

pub fn grid_text(frame: Frame, heights: [Height]) -> Source {
  Frame { columns, rows, west, north, cell_size } = frame
  var text = "ncols {columns} nrows {rows} cellsize {cell_size}\n"
  text.add("xllcorner {west} yllcorner {north - F64(rows) * cell_size}\n")
  for i, height in heights {
    text.add(if height == missing { "-9999" } else { "{F64(height) / 1000.0}" })
    text.add(if (i + 1) % columns == 0 { "\n" } else { " " })
  }

  Source.of("a", text.into_bytes())
}
