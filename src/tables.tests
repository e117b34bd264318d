fn check_against_the_library(rows: [(Text, Text)], last: Align) {
  columns: List<(Str, Align)> = [("Name", :left), ("Size", :right), ("At", last)]
  pieces = format(columns, rows.size, (i, edit cells) => {
    cells.add(rows[i].0)
    cells.add(rows[i].1)
    cells.add("{i}")
  })

  var lines: List<List<Text>> = [["Name", "Size", "At"]]
  for i, (name, size) in rows { lines.push([name, size, "{i}"]) }
  expect pieces.flatten() == unicode.format_table(lines, [:left, :right, last]).bytes
}

test "any cells are laid out as the library does" (rows: List<(Text, Text)>, is_right: Bool) {
  check_against_the_library(rows, if is_right { :right } else { :left })
}

test "wide, invisible and unsafe characters are laid out as the library does" {
  name = each(
    "学校",
    " é ",
    "e\u{301}",
    "\u{200e}",
    "a\u{200f} ",
    "\u{202e}b",
    "a\tb\n",
    "👩\u{200d}🚒",
    "",
  )
  check_against_the_library([(name, "1"), ("Clinic", name)], :left)
}

test "a wide cell in a late batch widens the early ones" {
  var rows = List<(Text, Text)>.filled(each(512, 600), ("a", "1"))
  rows[rows.size - 1] = ("a long name", "1000000")
  check_against_the_library(rows, :left)
}
