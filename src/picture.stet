// The findings as an SVG map, with north at the top.
import markup
import printf
import ./cells { Class }
import ./findings { Findings, Town }
import ./class_map { ClassMap }
import ./grid { Frame, Point, Span }
import ./pieces
import ./streets { Vehicle }

// The map's longer side, in pixels.
const side = 1000.0

// More numbers than this would hide the town.
const ranks_shown = 50

const style: Html = embed "picture-style.html"
const doubtful_style = "<style>.doubtful \{ fill: #2a9d9f }</style>\n"

fn scale(frame: Frame) -> F64 { side / F64(max(frame.columns, frame.rows)) }

fn pixel(place: Point, frame: Frame) -> Point { frame.to_cells(place).scale(scale(frame)) }

// Adds `value.to_fixed(2)`, which is only needed off the picture or very near a tie.
inline fn add_coordinate(edit text: Text, value: F64) {
  nearest = (value * 100.0 + 0.5).floor()
  if 0.0 < value <= side and (value * 100.0 - nearest).abs() < 0.4999 {
    hundredths = grid.whole(nearest)
    text.add("{hundredths / 100}.")
    text.push('0' + u8(hundredths / 10 % 10))
    text.push('0' + u8(hundredths % 10))
  } else {
    text.add(value.to_fixed(2))
  }
}

simd fn add_line(edit path: Text, line: [Point], frame: Frame) {
  path.reserve(16 * line.size)
  for i, place in line {
    Point { x, y } = pixel(place, frame)
    path.push(if i == 0 { 'M' } else { 'L' })
    add_coordinate(edit path, x)
    path.push(' ')
    add_coordinate(edit path, y)
  }
}

fn shape(class: Str, name: Str, path: Str) -> Html {
  "<path class='{class}' d='{path}'><title>{printf.replace_control_chars(name)}</title></path>\n"
}

const four_digits: List<u32> = List.filled_by(10_000, n => n.zero_pad(4).bytes.load_le32(0))

// Writes a number and the byte after it, and returns where they end. It may write up to eight
// bytes.
inline fn put_number(edit text: [u8], at: Size, number: Size, after: u8) -> Size {
  var end = at
  if 0 < number < 100_000_000 {
    digits = u64(four_digits[number / 10_000]) | (u64(four_digits[number % 10_000]) << 32)
    zeros = (digits & 0x0f0f_0f0f_0f0f_0f0f).trailing_zeros() / 8
    text.store_le64(at, digits >> (8 * zeros))
    end += 8 - zeros
  } else {
    written = "{number}"
    end += written.size
    text[at..end].copy_from(written)
  }

  text[end] = after
  end + 1
}

// A row or a column has at most ten digits.
const longest_run = 48

inline fn put_run(edit text: [u8], at: Size, run: Span) -> Size {
  text[at] = 'M'
  var end = put_number(edit text, at + 1, run.from, ' ')
  end = put_number(edit text, end, run.row, 'h')
  end = put_number(edit text, end, run.size(), 'v')
  text[end..end + 2].copy_from("1H")
  put_number(edit text, end + 2, run.from, 'z')
}

// Each run is a rectangle. The path has only numbers in it, so nothing needs escaping.
simd fn add_runs(edit path: List<u8>, map: ClassMap, band: Int, class: Class) {
  var end = path.size
  map.each_run_in_band(band, class, run => {
    if end + longest_run > path.size { path.grow_by(100 * longest_run, 0) }
    end = put_run(edit path, end, run)
  })

  path.truncate(end)
}

fn street_shape(i: Int, found: Findings, town: Town, vehicles: [Vehicle]) -> Html {
  var path = ""
  for line in town.streets[i].lines { add_line(edit path, line, found.map.frame) }
  shape("streets {found.passages[i].left.worst_access(vehicles).name}", town.streets[i].name, path)
}

fn building_shape(i: Int, found: Findings, town: Town) -> Html {
  var path = ""
  for number in 0..town.buildings[i].ring_count() {
    add_line(edit path, town.buildings[i].ring(number), found.map.frame)
    path.add("z")
  }

  shape("buildings {found.buildings[i].status.name}", town.buildings[i].name, path)
}

// It's a diamond around a pixel, and leaves the rubble there in sight.
fn join_shape(name: Str, middle: Point) -> Html {
  shape("join", name, "M{middle.x.to_fixed(2)} {middle.y.to_fixed(2)}m-10 0l10 -10l10 10l-10 10z")
}

const shapes_per_piece = 256

fn write_shapes<E>(count: Size, add: nonblocking fn([u8]) fails E, shape_at: pure fn(Int) -> Html)
    fails E {
  pieces.write(count.ceil_div(shapes_per_piece), add, (number, edit text) => {
    for i in number * shapes_per_piece..min((number + 1) * shapes_per_piece, count) {
      text.extend(shape_at(i).xml())
    }
  })
}

fn legend(top: F64, has_doubts: Bool, has_joins: Bool) -> List<Html> {
  var kinds: List<Str> = ["fallen", "buried", "unknown"]
  if has_doubts { kinds.push("doubtful") }
  groups: List<(Str, List<Str>)> = [
    ("Cells", kinds),
    ("Buildings", ["collapsed", "damaged", "unseen", "intact"]),
    ("Streets", ["too_narrow", "unseen", "open"]),
  ]

  var parts = List<Html>()
  for row, (group, classes) in groups {
    y = top + 26.0 * F64(row + 1)
    parts.push("<text x='12' y='{y}'>{group}</text>\n")
    for column, class in classes {
      x = 110 + 130 * column
      sample = if group == "Streets" { "M{x} {y}h24" } else { "M{x} {y - 7.0}h24v14h-24z" }
      parts.push(shape("{group.lower_ascii()} {class}", class, sample))
      parts.push("<text x='{x + 32}' y='{y}'>{class.replace("_", " ")}</text>\n")
    }

    if group == "Streets" and has_joins {
      x = 110 + 130 * classes.size
      parts.push(join_shape("join to check", Point { x: F64(x + 12), y }))
      parts.push("<text x='{x + 32}' y='{y}'>join to check</text>\n")
    }
  }

  parts
}

pub fn write_svg<E>(
  found: Findings,
  town: Town,
  vehicles: [Vehicle],
  add: nonblocking fn([u8]) fails E,
) fails E {
  (map, frame) = (found.map, found.map.frame)
  (width, height) = (F64(frame.columns) * scale(frame), F64(frame.rows) * scale(frame))
  add("""
    <svg xmlns='http://www.w3.org/2000/svg' viewBox='0 0 {side} {height + 100.0}'>
    {style.text()}<rect width='100%' height='100%' fill='white'/>
    <svg width='{width}' height='{height}'>
    <rect class='unchanged' width='100%' height='100%'/>

    """)
  has_doubts = found.doubtful_cells > 0
  if has_doubts { add(doubtful_style) }
  for class in [Class.unknown, :doubtful, :buried, :fallen] {
    if class is :doubtful and not has_doubts { continue }
    add("<path class='{class.name}' transform='scale({scale(frame)})' d='")
    pieces.write(map.bands.size, add, (band, edit path) => add_runs(edit path, map, band, class))
    add("'/>\n")
  }

  write_shapes(town.streets.size, add, i => street_shape(i, found, town, vehicles))
  write_shapes(town.buildings.size, add, i => building_shape(i, found, town))
  write_shapes(found.joins.size, add, i => {
    join_shape(found.joins[i].name, pixel(found.joins[i].place, frame))
  })

  for i, building in found.ranking.first_items(ranks_shown) {
    Point { x, y } = pixel(found.places[building], frame)
    add("<text class='rank' x='{x.to_fixed(2)}' y='{y.to_fixed(2)}'>{i + 1}</text>\n")
  }

  add("</svg>\n")
  for part in legend(height, has_doubts, has_joins: not found.joins.is_empty()) { add(part.text()) }
  add("</svg>\n")
}
