// Esri ASCII grids: a header of names and numbers, and then the heights in metres, north row first.
import parallel
import ./cells { Height }
import ./class_map { ClassMap }
import ./grid { CellSize, Frame, Grid, Span, max_coordinate }
import ./words { NoData, is_blank, next_word }

pub data Malformed { reason: Text }

const header_names: List<Text> = [
  "ncols", "nrows", "xllcorner", "yllcorner", "xllcenter", "yllcenter", "cellsize", "nodata_value",
]

type Header { values: Map<Text, List<u8>>, size: Size }

fn Header.parse(text: [u8]) -> Header {
  var values = Map<Text, List<u8>>(), at: Size = 0
  loop {
    size = at
    name = next_word(text, edit at).first_items(20).utf8_lossy().lower_ascii()
    if not header_names.has(name) { return Header { values, size } }
    if values.has(name) { fail Malformed { reason: "the header has {name} twice" } }
    values[name] = copy next_word(text, edit at)
  }
}

fn Header.word(self, name: Str) -> [u8] {
  @values.get(name)
    else fail Malformed { reason: "expected an Esri ASCII grid, but found no {name}" }
}

fn Header.count(self, name: Str) -> Size {
  if @word(name).to_int() is some(count) and 1 <= count <= i32.max_value() { return count }
  fail Malformed { reason: "{name} must be a whole number from 1 to {i32.max_value()}" }
}

// Returns the grid's west edge for the axis x, or its south edge for y.
fn Header.edge(self, axis: Str, cell_size: CellSize) -> F64 {
  is_centred = @values.has("{axis}llcenter")
  name = if is_centred { "{axis}llcenter" } else { "{axis}llcorner" }
  if @word(name).to_float() is some(value) and value.abs() <= max_coordinate {
    return if is_centred { value - cell_size / 2.0 } else { value }
  }

  fail Malformed { reason: "{name} must be a coordinate in metres" }
}

fn Header.frame(self) -> Frame {
  (columns, rows) = (@count("ncols"), @count("nrows"))
  if @word("cellsize").to_float() is some(size) and CellSize.of(size) is some(cell_size) {
    (west, south) = (@edge("x", cell_size), @edge("y", cell_size))
    return Frame { columns, rows, west, north: south + F64(rows) * cell_size, cell_size }
  }

  fail Malformed { reason: "cellsize must be from 0.001 to 1000, in metres and not degrees" }
}

fn Header.no_data(self) -> NoData {
  word = if @values.has("nodata_value") { @word("nodata_value") } else { "-9999".bytes }
  NoData.parse(word) else fail Malformed { reason: "nodata_value must be a number" }
}

// The piece has to begin with a blank.
simd fn count_words(piece: [u8]) -> Int {
  var count = 0
  for i in 1..piece.size {
    count += Int(is_blank(piece[i - 1]) & (not is_blank(piece[i])))
  }

  count
}

// Cuts the text just before blanks, into pieces of at least `size` bytes, apart from the last.
fn cut_between_words(text: [u8], size: Size) -> List<[u8]> {
  require size > 0

  var pieces = List<[u8]>(), start = 0
  while start < text.size {
    var end = min(start + size, text.size)
    while end < text.size and not is_blank(text[end]) { end += 1 }
    pieces.push(text[start..end])
    start = end
  }

  pieces
}

// Counting the words first says where each piece's heights go, so all cores can read at once. It
// also means that a false header can't make this allocate more than the file holds.
pub fn parse(file: [u8], piece_size: Size = 1 << 18) -> Grid {
  text = file.strip_prefix([0xef, 0xbb, 0xbf]) else file
  header = Header.parse(text)
  (frame, no_data) = (header.frame(), header.no_data())
  pieces = cut_between_words(text[header.size..], piece_size)
  var starts: List<Int> = [0], found = 0
  for count in parallel.map(pieces, piece => count_words(piece)) {
    found += count
    starts.push(found)
  }

  expected = frame.columns * frame.rows
  if found != expected {
    fail Malformed { reason: "expected {expected} heights, but found {found}" }
  }

  var heights = List.filled(expected, Height(0))
  parallel.parts(edit heights, starts, (k, edit part) => {
    var at: Size = 0
    count = words.read_heights(pieces[k], edit at, no_data, edit part)
    if count < part.size { fail bad_height(starts[k] + count, frame) }
  })

  Grid { frame, heights }
}

fn bad_height(index: Int, frame: Frame) -> Malformed {
  place = "row {index / frame.columns + 1}, column {index % frame.columns + 1}"
  Malformed { reason: "{place}: expected nodata_value or a height from -9000 to 9000 metres" }
}

// Writes each class as its number: 0 is unchanged, 1 fallen, 2 buried and 3 unknown.
pub fn of_classes(map: ClassMap) -> List<u8> {
  Frame { columns, rows, west, north, cell_size } = map.frame
  header = """
    ncols {columns}
    nrows {rows}
    xllcorner {west}
    yllcorner {north - F64(rows) * cell_size}
    cellsize {cell_size}

    """

  var text = copy header.bytes
  text.grow_by(2 * columns * rows, ' ')
  text[header.size..].parallel_chunks(2 * columns, (start, edit line) => {
    for column in 0..columns { line[2 * column] = '0' }
    map.each_run(Span { row: start / line.size, from: 0, to: columns }, (from, to, class) => {
      for column in from..to { line[2 * column] = '0' + u8(Int(class)) }
    })

    line[line.size - 1] = '\n'
  })

  text
}
