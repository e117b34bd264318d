// Why the quick ways to read a height give the number that its word spells.
part of words

spec fn is_aligned_word(text: [u8], start: Int, value: Int) -> Bool {
  value >= 0
    and spells(text, start, start + 7, value)
    and text.get(start + 7) is some(after)
    and is_blank(after)
}

// Says that a byte suits its place in a word such as 512.345, and which digit it is.
spec fn fits_place(byte: u8, place: Int, digit: Int) -> Bool {
  if place == 3 { return byte == '.' }
  if place == 7 { is_blank(byte) } else { '0' <= byte <= '9' and digit == byte - '0' }
}

proof fn in_range_fits(byte: u8, lane: Int) {
  require 0 <= lane < 64, byte -% lowest[lane] <= spread[lane]
  claim fits_place(byte, lane % 8, min(byte -% lowest[lane], 9))
}

proof fn eight_places(text: [u8], start: Int, digits: [Digit]) {
  require 0 <= start, start + 8 <= text.size, digits.size == 8
  require every k in 0..8 { fits_place(text[start + k], k, digits[k]) }

  spec value = 1000 * (100 * digits[0] + 10 * digits[1] + digits[2])
    + 100 * digits[4]
    + 10 * digits[5]
    + digits[6]
  claim is_aligned_word(text, start, value)
}

spec fn four_bytes(digits: u64, at: Int) -> Int {
  require 0 <= at <= 4

  1000 * byte_of(digits, at)
    + 100 * byte_of(digits, at + 1)
    + 10 * byte_of(digits, at + 2)
    + byte_of(digits, at + 3)
}

proof fn digits_lead(loaded: u64) {
  spec digits = loaded ^ 0x3030_3030_3030_3030
  claim every k in 0..8 {
    if k < not_digits(digits).trailing_zeros() / 8 {
      '0' <= byte_of(loaded, k) <= '9' and byte_of(digits, k) == byte_of(loaded, k) - '0'
    }
  } by bits
}

// The metres end at the fourth byte, and the places start after it.
proof fn move_digits(metres: u64, size: Int, fraction: u64, places: Int) {
  require 1 <= size <= 4, 0 <= places <= 4

  spec low = (metres <<% (64 - 8 * size)) >> 32
  spec digits = low | ((fraction & ((u64(1) <<% (8 * places)) -% 1)) <<% 32)
  claim if places == 0 { digits == low } by bits
  claim every k in 0..4 {
    byte_of(digits, k) == if k + size >= 4 { byte_of(metres, k + size - 4) } else { 0 }
  } by bits

  claim every k in 4..8 {
    byte_of(digits, k) == if k - 4 < places { byte_of(fraction, k - 4) } else { 0 }
  } by bits
}

proof fn decimal_is_spelt(text: [u8], point: Int, end: Int, digits: u64) {
  require 0 < point <= end <= text.size

  spec first = Int(text[0] == '-')
  spec rounded = (Int(join_digits(digits)) + 5) / 10

  require first < point <= first + 4
  require every i in first..end {
    if i == point { text[i] == '.' } else { '0' <= text[i] <= '9' }
  }

  require every k in 0..4 {
    byte_of(digits, k) == digit_at(text, point - 4 + k, first, end)
  }

  require every k in 4..8 {
    byte_of(digits, k) == digit_at(text, point - 3 + k, first, end)
  }

  claim spells(text, 0, end, if first == 1 { -rounded } else { rounded })

  prove every k in 0..8 { byte_of(digits, k) <= 9 }
  prove four_bytes(digits, 0) == four_digits(text, point - 4, first, end)
}

// Says that a word has this many places, and that `digits` has its digits in its top bytes.
spec fn is_squeezed(loaded: u64, length: Int, places: Int, digits: u64) -> Bool {
  require 1 <= length <= 8, 0 <= places <= 3

  first = Int(byte_of(loaded, 0) == '-')
  point = if places == 0 { length } else { length - places - 1 }
  first < point
    and (every i in 0..8 {
      if first <= i < length {
        if i == point { byte_of(loaded, i) == '.' } else { '0' <= byte_of(loaded, i) <= '9' }
      }
    })
    and every k in 0..8 {
      i = point + places - 8 + k + Int(k >= 8 - places)
      byte_of(digits, k) == if first <= i < length { byte_of(loaded, i) - '0' } else { 0 }
    }
}

spec fn places_for(scale: u64) -> Int {
  if scale == 1 { 3 } else if scale == 10 { 2 } else { Int(scale == 100) }
}

spec fn squeezes_well(loaded: u64, length: Int) -> Bool {
  require 1 <= length <= 8

  (is_plain, digits, scale) = squeeze(loaded, u64(length))
  every places in 0..4 {
    if is_plain and places_for(scale) == places { is_squeezed(loaded, length, places, digits) }
  }
}

proof fn squeezes(loaded: u64, length: u64) {
  spec found = squeeze(loaded, length)

  require length > 0, found.0

  claim length <= 8 and found.2 is 1 | 10 | 100 | 1000
  claim is_squeezed(loaded, Int(length), places_for(found.2), found.1)

  // All of the lengths at once are too much for a proof by bits.
  if length == 1 { prove squeezes_well(loaded, 1) by bits }
  if length == 2 { prove squeezes_well(loaded, 2) by bits }
  if length == 3 { prove squeezes_well(loaded, 3) by bits }
  if length == 4 { prove squeezes_well(loaded, 4) by bits }
  if length == 5 { prove squeezes_well(loaded, 5) by bits }
  if length == 6 { prove squeezes_well(loaded, 6) by bits }
  if length == 7 { prove squeezes_well(loaded, 7) by bits }
  if length == 8 { prove squeezes_well(loaded, 8) by bits }
}

proof fn squeezed_is_spelt(text: [u8], start: Int, loaded: u64, length: u64) {
  spec found = squeeze(loaded, length)
  spec size = Int(join_digits(found.1)) * found.2

  require length > 0, found.0, 0 <= start, start + 8 <= text.size, loaded == text.load_le64(start)

  claim spells(text, start, start + length, if loaded & 0xff == '-' { -size } else { size })

  squeezes(loaded, length)
  digits_are_spelt(text, start, loaded, Int(length), found.1, found.2)
}

proof fn digits_are_spelt(
  text: [u8],
  start: Int,
  loaded: u64,
  length: Int,
  digits: u64,
  scale: u64,
) {
  spec size = (10_000 * four_bytes(digits, 0) + four_bytes(digits, 4)) * scale

  require 1 <= length <= 8, scale is 1 | 10 | 100 | 1000, 0 <= start, start + 8 <= text.size
  require is_squeezed(loaded, length, places_for(scale), digits)
  require every k in 0..8 { byte_of(loaded, k) == text[start + k] }

  claim every k in 0..8 { byte_of(digits, k) <= 9 }
  claim spells(text, start, start + length, if text[start] == '-' { -size } else { size })

  (places, first, end) = (places_for(scale), start + Int(text[start] == '-'), start + length)
  point = if places == 0 { end } else { end - places - 1 }
  prove every i in first..end {
    if i == point { text[i] == '.' } else { '0' <= text[i] <= '9' }
  }

  prove every k in 0..8 {
    byte_of(digits, k) == digit_at(text, point + places - 8 + k + Int(k >= 8 - places), first, end)
  }

  prove 100_000_000 * four_digits(text, point - 8, first, end)
      + 10_000 * four_digits(text, point - 4, first, end)
      + four_digits(text, point + 1, first, end)
    == 10 * size
}

spec fn are_blank(text: [u8], from: Int, to: Int) -> Bool {
  0 <= from <= to <= text.size and every i in from..to { is_blank(text[i]) }
}

// Says where the first word from a place on starts and ends.
spec fn is_word(text: [u8], from: Int, start: Int, end: Int) -> Bool {
  are_blank(text, from, start)
    and start <= end <= text.size
    and (every i in start..end { not is_blank(text[i]) })
    and (end == text.size or (start < end and is_blank(text[end])))
}

// Says that the first word from a place on ends with a blank at `end`, and spells this height.
spec fn is_next(text: [u8], from: Int, end: Int, absent: Height, height: Height) -> Bool {
  opaque

  end < text.size and any start in from..end {
    is_word(text, from, start, end) and reads_as(text, start, end, absent, height)
  }
}

proof fn starts_at(text: [u8], from: Int, start: Int, end: Int, absent: Height, height: Height) {
  require are_blank(text, from, start), reads_as(text, start, end, absent, height)
  require end < text.size, is_blank(text[end])
  claim is_next(text, from, end, absent, height)
}

spec fn are_next(text: [u8], ends: [Size], count: Int, absent: Height, heights: [Height]) -> Bool {
  0 <= count < ends.size
    and count <= heights.size
    and ends[0] == 0
    and every k in 0..count { is_next(text, ends[k], ends[k + 1], absent, heights[k]) }
}

spec fn is_loaded(text: [u8], from: Int, end: Int, loaded: u64, length: u64) -> Bool {
  text.size == 96
    and length > 0
    and end < 64
    and is_word(text, from, end - length, end)
    and loaded == text.load_le64(end - length)
}

// Says that a mask has a bit for each word that starts in the first 64 bytes, from a place on.
spec fn are_firsts(firsts: u64, text: [u8], from: Int) -> Bool {
  text.size == 96 and 0 <= from < 96 and (from == 0 or is_blank(text[from])) and every i in 0..64 {
    has_bit(firsts, i)
      == (i >= from and not is_blank(text[i]) and (i == 0 or is_blank(text[i - 1])))
  }
}

// Says too that another has a bit for the blank after each of those words.
spec fn are_edges(firsts: u64, lasts: u64, text: [u8], from: Int) -> Bool {
  opaque

  are_firsts(firsts, text, from) and every i in 0..64 {
    has_bit(lasts, i) == (i > from and is_blank(text[i]) and not is_blank(text[i - 1]))
  }
}

proof fn edges_of_words(text: [u8], blanks: u64) {
  spec firsts = ~blanks & ((blanks <<% 1) | 1)
  spec lasts = blanks & (~blanks <<% 1)

  require text.size == 96, every k in 0..64 { has_bit(blanks, k) == is_blank(text[k]) }

  claim are_firsts(firsts, text, 0) and are_edges(firsts, lasts, text, 0)
}

proof fn blank_until_first(firsts: u64, text: [u8], from: Int) {
  require are_firsts(firsts, text, from)
  claim are_blank(text, from, max(firsts.trailing_zeros(), from))
}

proof fn next_edges(firsts: u64, lasts: u64, text: [u8], from: Int) {
  spec first = firsts.trailing_zeros()
  spec end = lasts.trailing_zeros()
  spec later = masks.clear_first_set_bit(lasts)
  claim if lasts != 0 { later.count_ones() == lasts.count_ones() - 1 }
  claim if lasts != 0 and are_edges(firsts, lasts, text, from) {
    is_word(text, from, first, end)
      and are_edges(masks.clear_first_set_bit(firsts), later, text, end)
  } by {
    blank_until_first(firsts, text, from)
    prove has_bit(lasts, end)
    prove first < end and has_bit(firsts, first)
    prove every i in first..end { not is_blank(text[i]) } by { prove not has_bit(lasts, i) }
  }
}

proof fn pass_blanks(text: [u8], from: Int, to: Int) {
  require are_blank(text, from, to)
  claim word_start(text, from) == word_start(text, to)
}

// A word spells the same in a whole text as in a block of it.
proof fn spells_in_whole(text: [u8], at: Int, size: Int, start: Int, end: Int, value: Int) {
  require 0 <= at, 0 <= size, at + size <= text.size, spells(text[at..at + size], start, end, value)
  claim spells(text, at + start, at + end, value)

  block = text[at..at + size]
  prove every point in start..end + 1 {
    if spells_with(block, start, point, end, value) { spells(text, at + start, at + end, value) }
  } by {
    first = start + Int(block[start] == '-')
    prove every i in point - 8..point + 5 {
      digit_at(block, i, first, end) == digit_at(text, at + i, at + first, at + end)
    }
  }
}

// One more height has been read, from the block of `size` bytes that starts at `at`.
proof fn read_next(
  words: Words,
  heights: [Height],
  count: Int,
  at: Int,
  size: Int,
  from: Int,
  end: Int,
) {
  require 0 <= at, 0 <= size, at + size <= words.text.size
  require words.are_read(heights, count, at + from), count < heights.size
  require is_next(words.text[at..at + size], from, end, words.absent(), heights[count])
  claim words.are_read(heights, count + 1, at + end)

  (text, absent, height) = (words.text, words.absent(), heights[count])
  block = text[at..at + size]
  prove every start in from..end {
    if is_word(block, from, start, end) and reads_as(block, start, end, absent, height) {
      words.has(count, height) and word_end(text, words.start(count)) == at + end
    }
  } by {
    spells_in_whole(text, at, size, start, end, if height == missing { absent } else { height })
  }
}

proof fn read_aligned_block(words: Words, heights: [Height], count: Int, at: Int, taken: Int) {
  require words.are_read(heights, count, at),
    at + 128 <= words.text.size,
    count + 16 <= heights.size

  spec block = words.text[at..at + 128]

  require 0 <= taken <= 16,
    every k in 0..taken {
      reads_as(block, 8 * k, 8 * k + 7, words.absent(), heights[count..count + 16][k])
        and is_blank(block[8 * k + 7])
    }

  claim words.are_read(heights, count + taken, at + 8 * taken)

  if taken > 0 {
    k = taken - 1
    read_aligned_block(words, heights, count, at, k)
    read_next(words, heights, count + k, at, 128, 8 * k, 8 * k + 7)
  }
}

proof fn read_short_block(
  words: Words,
  heights: [Height],
  count: Int,
  at: Int,
  taken: Int,
  size: Int,
) {
  require words.are_read(heights, count, at), at + 96 <= words.text.size, count + 8 <= heights.size

  spec block = words.text[at..at + 96]
  spec eight = heights[count..count + 8]

  require any ends: [Size; 9] {
    are_next(block, ends, taken, words.absent(), eight) and ends[taken] == size
  }

  claim words.are_read(heights, count + taken, at + size)

  prove every ends: [Size; 9] {
    if are_next(block, ends, taken, words.absent(), eight) {
      words.are_read(heights, count + taken, at + ends[taken])
    }
  } by {
    read_each(words, heights, count, at, ends, taken)
  }
}

proof fn read_each(words: Words, heights: [Height], count: Int, at: Int, ends: [Size], taken: Int) {
  require words.are_read(heights, count, at), at + 96 <= words.text.size, count + 8 <= heights.size
  require are_next(words.text[at..at + 96], ends, taken, words.absent(), heights[count..count + 8])
  claim words.are_read(heights, count + taken, at + ends[taken])

  if taken > 0 {
    read_each(words, heights, count, at, ends, taken - 1)
    read_next(words, heights, count + taken - 1, at, 96, ends[taken - 1], ends[taken])
  }
}

proof fn decimal_is_next(block: [u8], firsts: u64, from: Int, absent: Height, value: Height) {
  require are_firsts(firsts, block, from), firsts != 0, value != missing

  spec first = firsts.trailing_zeros()
  spec front = block[first..first + 32]
  spec end = word_end(block, first)
  spec height = if value == absent { Height(missing) } else { value }

  require any size in 0..32 { spells(front, 0, size, value) and is_blank(front[size]) }

  claim is_next(block, from, end, absent, height)
  claim are_firsts(masks.clear_first_set_bit(firsts), block, end)

  blank_until_first(firsts, block, from)
  prove every size in 0..32 {
    if spells(front, 0, size, value) and is_blank(front[size]) {
      end == first + size and spells(block, first, end, value)
    }
  } by {
    spells_in_whole(block, first, 32, 0, size, value)
  }
}

proof fn parse_next(words: Words, heights: [Height], count: Int, at: Int) {
  require words.are_read(heights, count, at)

  spec start = word_start(words.text, at)
  spec end = word_end(words.text, start)
  claim words.has(count, parse_height(words.text[start..end], words.no_data))
  claim word_start(words.text, end) == words.start(count + 1)
}

// Words with the same bytes are as missing as the first.
proof fn repeat_word(words: Words, number: Int, start: Int, end: Int, repeats: Int) {
  spec text = words.text
  spec stride = end - start + 1

  decreases repeats
  require text.size <= 1 << 48, number >= 0, repeats >= 0, end + stride * repeats < text.size
  require words.start(number) == start, is_word(text, start, start, end)
  require parse_height(text[start..end], words.no_data) == Height(missing)
  require every i in start..start + stride * repeats { text[i + stride] == text[i] }

  claim every k in number..number + repeats + 1 { words.has(k, Height(missing)) }
  claim word_start(text, end + stride * repeats) == words.start(number + repeats + 1)

  if repeats > 0 {
    repeat_word(words, number + 1, end + 1, end + stride, repeats - 1)
  }
}
