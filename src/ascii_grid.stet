// Esri ASCII grids: a header of names and numbers, and then the heights in metres, north row first.
import ./cells { Class }
import ./class_map { ClassMap }
import ./grid { CellSize, Frame, Span, max_coordinate }
import ./pieces
import ./words { NoData, next_word }

pub data Malformed { reason: Text }

const header_names: List<Text> = [
  "ncols", "nrows", "xllcorner", "yllcorner", "xllcenter", "yllcenter", "cellsize", "nodata_value",
]

type Header { values: Map<Text, List<u8>>, size: Size }

// Returns none if the header may go on in the rest of the file.
fn Header.parse(text: [u8], is_whole: Bool) -> Header? {
  var values = Map<Text, List<u8>>(), at: Size = 0
  loop {
    size = at
    name = next_word(text, edit at).first_items(20).utf8_lossy().lower_ascii()
    if at == text.size and not is_whole { return none }
    if not header_names.has(name) { return Header { values, size } }
    if values.has(name) { fail Malformed { reason: "the header has {name} twice" } }
    values[name] = copy next_word(text, edit at)
  }
}

fn Header.word(self, name: Str) -> [u8] {
  @values.get(name)
    else fail Malformed { reason: "expected an Esri ASCII grid, but found no {name}" }
}

fn Header.count(self, name: Str) -> Size {
  if @word(name).to_int() is some(count) and 1 <= count <= i32.max_value() { return count }
  fail Malformed { reason: "{name} must be a whole number from 1 to {i32.max_value()}" }
}

// Returns the grid's west edge for the axis x, or its south edge for y.
fn Header.edge(self, axis: Str, cell_size: CellSize) -> F64 {
  is_centred = @values.has("{axis}llcenter")
  name = if is_centred { "{axis}llcenter" } else { "{axis}llcorner" }
  if @word(name).to_float() is some(value) and value.abs() <= max_coordinate {
    return if is_centred { value - cell_size / 2.0 } else { value }
  }

  fail Malformed { reason: "{name} must be a coordinate in metres" }
}

fn Header.frame(self) -> Frame {
  (columns, rows) = (@count("ncols"), @count("nrows"))
  if @word("cellsize").to_float() is some(size) and CellSize.of(size) is some(cell_size) {
    (west, south) = (@edge("x", cell_size), @edge("y", cell_size))
    return Frame { columns, rows, west, north: south + F64(rows) * cell_size, cell_size }
  }

  fail Malformed { reason: "cellsize must be from 0.001 to 1000, in metres and not degrees" }
}

fn Header.no_data(self) -> NoData {
  word = if @values.has("nodata_value") { @word("nodata_value") } else { "-9999".bytes }
  NoData.parse(word) else fail Malformed { reason: "nodata_value must be a number" }
}

// What a header says, and its size in bytes. A blank follows it, unless the file ends there.
pub data Layout { frame: Frame, no_data: NoData, size: Size }

// Returns none if it needs more than this start of the file.
pub fn Layout.parse(start: [u8], is_whole: Bool) -> Layout? {
  text = start.strip_prefix([0xef, 0xbb, 0xbf]) else start
  header = try Header.parse(text, is_whole)
  Layout {
    frame: header.frame(),
    no_data: header.no_data(),
    size: header.size + start.size - text.size,
  }
}

const piece_size = 1 << 18

// Writes each cell as its class's digit.
pub fn write_classes<E>(map: ClassMap, add: nonblocking fn([u8]) fails E) fails E {
  Frame { columns, rows, west, north, cell_size } = map.frame
  header = """
    ncols {columns}
    nrows {rows}
    xllcorner {west}
    yllcorner {north - F64(rows) * cell_size}
    cellsize {cell_size}

    """

  add(header)
  usual = Class.unchanged.digit
  unchanged = "{Char(usual)} ".repeat(columns - 1) + "{Char(usual)}\n"
  step = piece_size.ceil_div(unchanged.size)
  pieces.write(rows.ceil_div(step), add, (number, edit text) => {
    for row in number * step..min((number + 1) * step, rows) {
      text.extend(unchanged)
      edit line = text[text.size - unchanged.size..]
      map.each_run(Span { row, from: 0, to: columns }, (from, to, class) => {
        digit = class.digit
        if digit != usual {
          for column in from..to { line[2 * column] = digit }
        }
      })
    }
  })
}
