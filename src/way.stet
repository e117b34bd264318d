// Judges the way through a join, which runs along two or more streets.
import ./class_map { ClassMap }
import ./grid { Point }
import ./streets { Passage, Street, Width }

// Some of one street's centre line.
pub data Stretch { width: Width, line: List<Point> }

// Each leg of the line has its own width.
data Way { line: List<Point>, widths: List<Width> }

// A gap between two stretches is as wide as the narrower. Points within a millimetre are merged.
fn Way.of(stretches: [Stretch]) -> Way {
  var way = Way { line: [stretches[0].line[0]], widths: [] }
  for k, stretch in stretches {
    for i, place in stretch.line {
      if way.line[way.widths.size].distance_to(place) < 0.001 { continue }
      way.line.push(place)
      way.widths.push(
        if i == 0 { min(stretches[k - 1].width, stretch.width) } else { stretch.width }
      )
    }
  }

  way
}

pub fn assess(name: Str, stretches: [Stretch], map: ClassMap) -> Passage {
  way = Way.of(stretches)
  narrowest = stretches.map(stretch => stretch.width).min() else panic("a way has stretches")
  Street { name, width: narrowest, lines: [way.line] }.assess(map)
}
