import random

// The plain version reads a word at a time.
fn plain_heights(text: [u8], no_data: NoData) -> List<Height> {
  var heights = List<Height>(), at: Size = 0
  while parse_height(next_word(text, edit at), no_data) is some(height) { heights.push(height) }
  heights
}

fn any_digits(edit rng: random.Rng, count: Int) -> Text {
  List.filled_by(count, _ => "{rng.below(10)}").join("")
}

const odd_words: List<Text> = [
  "-9999", "-9999.000", "nan", "1e2", "+5", "7.", ".5", "000.000", "500.000", "9000", "-9000.0004",
]

fn any_word(edit rng: random.Rng, style: Int) -> Text {
  match style {
    0 => odd_words[rng.below(odd_words.size)]
    1 => "{rng.between(-8999, 8999)}.{any_digits(edit rng, rng.below(30))}"
    2 => "{rng.between(-99, 99)}.{any_digits(edit rng, rng.below(5))}"
    3 => any_digits(edit rng, rng.between(1, 3))
    4 => "{rng.between(-8999, 8999)}.{any_digits(edit rng, rng.between(1, 3))}"
    else => "{any_digits(edit rng, 3)}.{any_digits(edit rng, 3)}"
  }
}

// Words come in runs of one style, or of one word. One byte may then be spoilt.
fn any_text(edit rng: random.Rng) -> List<u8> {
  var text = List<u8>()
  for _ in 0..rng.below(12) {
    (style, is_repeated) = (rng.below(7), rng.below(3) == 0)
    var word = any_word(edit rng, style)
    for _ in 0..rng.below(40) {
      if not is_repeated { word = any_word(edit rng, style) }
      text.extend(word)
      text.extend(if rng.below(30) == 0 { ["\n", "\r\n", "\t", "   "][rng.below(4)] } else { " " })
    }
  }

  if not text.is_empty() and rng.below(2) == 0 { text[rng.below(text.size)] = u8(rng.below(256)) }
  if rng.below(2) == 0 { _ = text.pop() }
  text
}

test "the heights are the plain version's, however many are read at a time" (seed: u64) {
  var rng = random.new(seed)
  text = any_text(edit rng)
  no_data = NoData.parse(["-9999", "0", "500", "nan"][rng.below(4)]) else panic("it's a number")
  var heights = List<Height>(), at: Size = 0
  loop {
    var part = List.filled(rng.between(1, 200), Height(0))
    count = read_heights(text, edit at, no_data, edit part)
    heights.extend(part[..count])
    if count < part.size { break }
  }

  expect heights == plain_heights(text, no_data)
}

test "no wrong byte gets past the vector code" {
  no_data = NoData.parse("-9999") else panic("it's a number")
  var text = each("512.345 ", "1234.567 ", "-1.5 ", "12 ").repeat(64).into_bytes()
  var heights = List.filled(80, Height(0))
  var at: Size = 0
  text[each(56..72)] = each(0, ' ', '!', '-', '.', '/', '0', '9', ':', 0xb0, 0xff)
  count = read_heights(text, edit at, no_data, edit heights)
  expect heights[..count] == plain_heights(text, no_data)
}
