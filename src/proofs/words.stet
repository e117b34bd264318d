// Why the quick ways to read a height give the number that its word spells.
part of words

proof fn has_point(text: [u8], start: Int, point: Int, end: Int, value: Int) {
  require spells_with(text, start, point, end, value)
  claim spells(text, start, end, value)
}

spec fn is_aligned_word(text: [u8], start: Int, value: Int) -> Bool {
  value >= 0
    and spells(text, start, start + 7, value)
    and text.get(start + 7) is some(after)
    and is_blank(after)
}

// Says that a byte suits its place in a word such as 512.345, and which digit it is.
spec fn fits_place(byte: u8, place: Int, digit: Int) -> Bool {
  if place == 3 { return byte == '.' }
  if place == 7 { is_blank(byte) } else { '0' <= byte <= '9' and digit == byte - '0' }
}

proof fn in_range_fits(byte: u8, lane: Int) {
  require 0 <= lane < 64, byte -% lowest[lane] <= spread[lane]
  claim fits_place(byte, lane % 8, min(byte -% lowest[lane], 9)) by { cases lane }
}

proof fn eight_places(text: [u8], start: Int, digits: [Digit]) {
  require 0 <= start, start + 8 <= text.size, digits.size == 8
  require every k in 0..8 { fits_place(text[start + k], k, digits[k]) }

  spec value = 1000 * (100 * digits[0] + 10 * digits[1] + digits[2])
    + 100 * digits[4]
    + 10 * digits[5]
    + digits[6]
  claim is_aligned_word(text, start, value)

  has_point(text, start, start + 3, start + 7, value)
}

spec fn four_bytes(digits: u64, at: Int) -> Int {
  require 0 <= at <= 4

  1000 * byte_of(digits, at)
    + 100 * byte_of(digits, at + 1)
    + 10 * byte_of(digits, at + 2)
    + byte_of(digits, at + 3)
}

proof fn digits_lead(loaded: u64) {
  spec digits = loaded ^ 0x3030_3030_3030_3030
  claim every k in 0..8 {
    if k < not_digits(digits).trailing_zeros() / 8 {
      '0' <= byte_of(loaded, k) <= '9' and byte_of(digits, k) == byte_of(loaded, k) - '0'
    }
  } by bits
}

// The metres end at the fourth byte, and the places start after it.
proof fn move_digits(metres: u64, size: Int, fraction: u64, places: Int) {
  require 1 <= size <= 4, 0 <= places <= 4

  spec low = (metres <<% (64 - 8 * size)) >> 32
  spec digits = low | ((fraction & ((u64(1) <<% (8 * places)) -% 1)) <<% 32)
  claim if places == 0 { digits == low } by bits
  claim every k in 0..4 {
    byte_of(digits, k) == if k + size >= 4 { byte_of(metres, k + size - 4) } else { 0 }
  } by bits

  claim every k in 4..8 {
    byte_of(digits, k) == if k - 4 < places { byte_of(fraction, k - 4) } else { 0 }
  } by bits
}

proof fn decimal_is_spelt(text: [u8], point: Int, end: Int, digits: u64) {
  require 0 < point <= end <= text.size

  spec first = Int(text[0] == '-')
  spec rounded = (Int(join_digits(digits)) + 5) / 10

  require first < point <= first + 4
  require every i in first..end {
    if i == point { text[i] == '.' } else { '0' <= text[i] <= '9' }
  }

  require every k in 0..4 {
    byte_of(digits, k) == digit_at(text, point - 4 + k, first, end)
  }

  require every k in 4..8 {
    byte_of(digits, k) == digit_at(text, point - 3 + k, first, end)
  }

  claim spells(text, 0, end, if first == 1 { -rounded } else { rounded })

  prove every k in 0..8 { byte_of(digits, k) <= 9 }
  prove four_bytes(digits, 0) == four_digits(text, point - 4, first, end)
  prove four_bytes(digits, 4) == four_digits(text, point + 1, first, end)
  has_point(text, 0, point, end, if first == 1 { -rounded } else { rounded })
}
