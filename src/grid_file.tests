import random
import ./cells { missing }

// Reads every row, and looks for the rows in pieces of that size.
fn parse(text: Str, piece_size: Size = 1000) -> (Frame, List<Height>) {
  source = Source.of("a", copy text.bytes)
  file = GridFile.counted(source, piece_size)
  Frame { columns, rows, .. } = file.frame()
  var heights = List.filled(columns * rows, Height(0)), buffer = Buffer()
  for row in 0..rows {
    file.read_row(row, rows, edit buffer, edit heights.chunk(row, columns))
  }

  (file.frame(), heights)
}

fn one_row(words: [Text], more_header: Str = "") -> Text {
  "ncols {words.size}\nnrows 1\nxllcorner 0\nyllcorner 0\ncellsize 1\n{more_header}\n{words.join(" ")}"
}

fn height(word: Str, more_header: Str = "") -> Height { parse(one_row([word], more_header)).1[0] }

fn complaint(text: Str) -> Text {
  source = Source.of("a", copy text.bytes)
  _ = GridFile.checked(source) catch BadGrid(e) { return e.message.trim_prefix("a: ") }
  "none"
}

test "a grid from Windows, placed by its corner cell's centre" {
  text = "\u{feff}NCOLS 2\r\nNROWS 2\r\nXLLCENTER 10.25\r\nYLLCENTER 20.25\r\nCELLSIZE 0.5\r\n 1 2.5\r\n-9999\t-3\r\n"
  expect parse(text)
    == (
      Frame { columns: 2, rows: 2, west: 10.0, north: 21.0, cell_size: 0.5 },
      [1000, 2500, missing, -3000],
    )
}

test height {
  "12.340000152587890625", ""       => 12_340
  "0.0005", ""                      => 1
  "-0.0005", ""                     => -1
  "0.00049", ""                     => 0
  "7.", ""                          => 7000
  "+1.25e2", ""                     => 125_000
  "000012", ""                      => 12_000
  "-9000", ""                       => -9_000_000
  "-9999.0", ""                     => missing
  "NaN", ""                         => missing
  "-nan", "NODATA_value nan"        => missing
  "0.00", "NODATA_value 0"          => missing
  "-32767", "NODATA_value -32767.0" => missing
  "-3.4028235e+38", "NODATA_value -3.4028234663852885981e+38" => missing
}

test "what isn't a height is refused, with its place" {
  word =
    each("x", "-", "1,5", "1.2.3", "1.00000x", "inf", "1e99", "9000.001", "-9000.001", "-32767")
  expect complaint(one_row(["1", word]))
    == "row 1, column 2: expected nodata_value or a height from -9000 to 9000 metres"
}

test "a wrong header is refused" {
  good = one_row(["1", "2"])
  expect complaint("II*") == "expected an Esri ASCII grid, but found no ncols"
  expect complaint("nrows 1 {good}") == "the header has nrows twice"
  expect complaint("{good} 3") == "expected 2 heights, but found 3"
  expect complaint(good.replace("nrows 1", "nrows 2000000000"))
    == "expected 4000000000 heights, but found 2"
  expect complaint(good.replace("nrows 1", "nrows 0")).starts_with("nrows must be")
  expect complaint(good.replace("size 1", "size 0.00001")).starts_with("cellsize must be")
  expect complaint(good.replace("xllcorner 0", "xllcorner nan")).starts_with("xllcorner must be")
  expect complaint(one_row(["1"], "nodata_value x")) == "nodata_value must be a number"
}

test "heights read back, wherever the text is cut" (first: Height, rest: List<Height>, cut: u8) {
  heights = [first] + rest
  words = heights.map(value => if value == missing { "-9999" } else { "{F64(value) / 1000.0}" })
  expect parse(one_row(words), Int(cut) + 1).1 == heights
}

test "a row needn't be a line" (columns: u8, cut: u8) {
  heights = List.filled_by(3 * (Int(columns) + 1), i => Height(i * 1000))
  var text = "ncols {heights.size / 3} nrows 3 xllcorner 0 yllcorner 0 cellsize 1"
  for i in 0..heights.size {
    text.add(if i % 7 == 3 { "\n{i}" } else { " {i}" })
  }

  expect parse(text, Int(cut) + 1).1 == heights
}

test "a header may be of any length" {
  padding = " ".repeat(each(440..470))
  expect parse(padding + one_row(["1", "-2"], "nodata_value -2")).1 == [1000, missing]
}

test "long lines are found, whether or not they're as long as the last" (seed: u64) {
  var rng = random.new(seed), expected = List<Size>()
  var text = "ncols 2 nrows 12 xllcorner 0 yllcorner 0 cellsize 1"
  for row in 0..12 {
    expected.push(if row == 0 { text.size } else { text.size + 2 })
    text.add("\r\n1{" ".repeat([9000, 9000, 9300, 12_000][rng.below(4)])}2")
  }

  text.add(["", "\n", "\n\n\n"][rng.below(3)])
  source = Source.of("a", text.into_bytes())
  expect source.guess_rows(source.layout(source.size()), source.size()) == expected
}

test "a part of a row is read rightly, or not at all" (seed: u64) {
  var rng = random.new(seed), buffer = Buffer()
  longest = [9, 1000, 8999][rng.below(3)]
  heights = List.filled_by(200, i => Height(1000 * rng.below(if i < 100 { longest } else { 9 })))
  text = one_row(heights.map(height => "{height / 1000}")) + ["", "\n"][rng.below(2)]
  source = Source.of("a", text.into_bytes())
  file = GridFile.counted(source, 1000)
  for _ in 0..20 {
    from = rng.below(200)
    var part = List.filled(rng.between(1, 200 - from), Height(0))
    if file.read_part(0, from, edit buffer, edit part) {
      expect part == heights[from..from + part.size]
    } else {
      expect longest > 9 or part.size > 20
    }
  }
}

test "lines of one length are found from the file's size, but it isn't enough" {
  header = "ncols 2 nrows 3 xllcorner 0 yllcorner 0 cellsize 1"
  even = Source.of("a", copy "{header}\n10 2\n3 40\n50 6\n".bytes)
  expect even.even_line_starts(even.layout(even.size()), even.size())
    == [header.size + 1, header.size + 6, header.size + 11]
  uneven = Source.of("a", copy "{header}\n10 2\n3 4\n50 60\n".bytes)
  expect uneven.even_line_starts(uneven.layout(uneven.size()), uneven.size()) is none
}
