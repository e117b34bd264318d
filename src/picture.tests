test "a coordinate is rounded as the library does" (thousandths: i32, other: F64) {
  for value in [F64(thousandths) / 1000.0, F64(thousandths) / 8.0, other] {
    var text = ""
    add_coordinate(edit text, value)
    expect text == value.to_fixed(2)
  }
}

test "a run is written as the library would write its numbers" (row: u32, from: u16, size: u8) {
  var text = List.filled(longest_run, u8(0))
  for top in [Int(row), 0, 9999, 10_000, 99_999_999, 100_000_000] {
    end = put_run(edit text, 0, Span { row: top, from, to: Int(from) + size })
    expect text[..end] == "M{from} {top}h{size}v1H{from}z".bytes
  }
}
