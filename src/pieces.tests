test "every piece is added once, in order" (count: u8) {
  var text = List<u8>()
  write(count, piece => text.extend(piece), (number, edit piece) => piece.push(u8(number)))
  expect text == List.filled_by(count, number => u8(number))
}
