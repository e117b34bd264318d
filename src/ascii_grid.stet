// Esri ASCII grids: a header of names and numbers, and then the heights in metres, north row first.
import parallel
import ./cells { Height, max_height, missing }
import ./grid { CellSize, ClassMap, Frame, Grid, max_coordinate }

pub data Malformed { reason: Text }

const header_names: List<Text> = [
  "ncols", "nrows", "xllcorner", "yllcorner", "xllcenter", "yllcenter", "cellsize", "nodata_value",
]

type Header { values: Map<Text, List<u8>>, size: Size }

// The value that marks a missing height. Writers print it with varying digits, so it's compared as
// a height if it could be one, and otherwise at the precision that rasters are stored in.
data NoData { millimetres: Int?, value: F32? }

fn is_blank(byte: u8) -> Bool { byte <= ' ' }

// Moves `at` past the next word. At the end of the text, that's empty.
inline fn next_word(text: [u8], edit at: Size) -> [u8] {
  var start = at
  while start < text.size and is_blank(text[start]) { start += 1 }
  var end = start
  while end < text.size and not is_blank(text[end]) { end += 1 }
  at = end
  text[start..end]
}

fn Header.parse(text: [u8]) -> Header {
  var values = Map<Text, List<u8>>(), at: Size = 0
  loop {
    size = at
    name = next_word(text, edit at).first_items(20).utf8_lossy().lower_ascii()
    if not header_names.has(name) { return Header { values, size } }
    if values.has(name) { fail Malformed { reason: "the header has {name} twice" } }
    values[name] = copy next_word(text, edit at)
  }
}

fn Header.word(self, name: Str) -> [u8] {
  @values.get(name)
    else fail Malformed { reason: "expected an Esri ASCII grid, but found no {name}" }
}

fn Header.count(self, name: Str) -> Size {
  if @word(name).to_int() is some(count) and 1 <= count <= i32.max_value() { return count }
  fail Malformed { reason: "{name} must be a whole number from 1 to {i32.max_value()}" }
}

// Returns the grid's west edge for the axis x, or its south edge for y.
fn Header.edge(self, axis: Str, cell_size: CellSize) -> F64 {
  is_centred = @values.has("{axis}llcenter")
  name = if is_centred { "{axis}llcenter" } else { "{axis}llcorner" }
  if @word(name).to_float() is some(value) and value.abs() <= max_coordinate {
    return if is_centred { value - cell_size / 2.0 } else { value }
  }

  fail Malformed { reason: "{name} must be a coordinate in metres" }
}

fn Header.frame(self) -> Frame {
  (columns, rows) = (@count("ncols"), @count("nrows"))
  if @word("cellsize").to_float() is some(size) and CellSize.of(size) is some(cell_size) {
    (west, south) = (@edge("x", cell_size), @edge("y", cell_size))
    return Frame { columns, rows, west, north: south + F64(rows) * cell_size, cell_size }
  }

  fail Malformed { reason: "cellsize must be from 0.001 to 1000, in metres and not degrees" }
}

fn Header.no_data(self) -> NoData {
  word = if @values.has("nodata_value") { @word("nodata_value") } else { "-9999".bytes }
  if is_nan(word) { return NoData { millimetres: none, value: none } }
  value = word.to_float() else fail Malformed { reason: "nodata_value must be a number" }
  NoData { millimetres: millimetres(word), value: F32(value) }
}

fn is_nan(word: [u8]) -> Bool {
  word.equals_no_case_ascii("nan") or word.equals_no_case_ascii("-nan")
}

// Reads a plain decimal under 10,000, such as -12.345, which is what nearly every height is.
inline fn short_decimal(word: [u8]) -> Int? {
  is_negative = word.first() == '-'
  start = Int(is_negative)
  var at = start, value = 0
  while at < word.size and at < start + 4 and word[at].is_digit() {
    value = value * 10 + (word[at] - '0')
    at += 1
  }

  if at == start or (at < word.size and word[at] != '.') { return none }

  // The fourth place is the last that can change how it's rounded.
  for place in 1..=4 {
    digit: u8 = word.get(at + place) else '0'
    if not digit.is_digit() { return none }
    value = value * 10 + (digit - '0')
  }

  for i in at + 5..word.size {
    if not word[i].is_digit() { return none }
  }

  rounded = (value + 5) / 10
  if is_negative { -rounded } else { rounded }
}

// Halves are rounded away from zero.
inline fn millimetres(word: [u8]) -> Int? {
  if short_decimal(word) is some(value) { return value }
  ((try word.to_float()) * 1000.0).round().to_int()
}

inline fn parse_height(word: [u8], no_data: NoData) -> Height? {
  if millimetres(word) is some(value) and -max_height <= value <= max_height {
    return if value == no_data.millimetres { missing } else { Height(value) }
  }

  if is_nan(word) or F32(try word.to_float()) == no_data.value { missing } else { none }
}

// The piece has to begin with a blank.
simd fn count_words(piece: [u8]) -> Int {
  var count = 0
  for i in 1..piece.size {
    count += Int(is_blank(piece[i - 1]) & (not is_blank(piece[i])))
  }

  count
}

// Cuts the text just before blanks, into pieces of at least `size` bytes, apart from the last.
fn cut_between_words(text: [u8], size: Size) -> List<[u8]> {
  require size > 0

  var pieces = List<[u8]>(), start = 0
  while start < text.size {
    var end = min(start + size, text.size)
    while end < text.size and not is_blank(text[end]) { end += 1 }
    pieces.push(text[start..end])
    start = end
  }

  pieces
}

// Counting the words first says where each piece's heights go, so all cores can read at once. It
// also means that a false header can't make this allocate more than the file holds.
pub fn parse(file: [u8], piece_size: Size = 1 << 18) -> Grid {
  text = file.strip_prefix([0xef, 0xbb, 0xbf]) else file
  header = Header.parse(text)
  (frame, no_data) = (header.frame(), header.no_data())
  pieces = cut_between_words(text[header.size..], piece_size)
  var starts: List<Int> = [0], found = 0
  for count in parallel.map(pieces, piece => count_words(piece)) {
    found += count
    starts.push(found)
  }

  expected = frame.columns * frame.rows
  if found != expected {
    fail Malformed { reason: "expected {expected} heights, but found {found}" }
  }

  var heights = List.filled(expected, Height(0))
  parallel.parts(edit heights, starts, (k, edit part) => {
    piece = pieces[k]
    var at: Size = 0
    for i in 0..part.size {
      part[i] =
        parse_height(next_word(piece, edit at), no_data) else fail bad_height(starts[k] + i, frame)
    }
  })

  Grid { frame, heights }
}

fn bad_height(index: Int, frame: Frame) -> Malformed {
  place = "row {index / frame.columns + 1}, column {index % frame.columns + 1}"
  Malformed { reason: "{place}: expected nodata_value or a height from -9000 to 9000 metres" }
}

// Writes each class as its number: 0 is unchanged, 1 fallen, 2 buried and 3 unknown.
pub fn of_classes(map: ClassMap) -> List<u8> {
  Frame { columns, rows, west, north, cell_size } = map.frame
  header = """
    ncols {columns}
    nrows {rows}
    xllcorner {west}
    yllcorner {north - F64(rows) * cell_size}
    cellsize {cell_size}

    """

  var text = copy header.bytes
  text.grow_by(2 * map.classes.size, ' ')
  text[header.size..].parallel_chunks(2 * columns, (start, edit line) => {
    for column in 0..columns {
      line[2 * column] = '0' + u8(Int(map.classes[start / 2 + column]))
    }

    line[line.size - 1] = '\n'
  })

  text
}
