// Reads a grid's words as heights, in whole millimetres.
//
// `parse_height` says what a word means. `read_heights` tries three quicker ways first, each of
// which takes more kinds of word than the last: `read_aligned`, `read_short` and `read_decimal`.
part proofs/words

import masks
import ./cells { Height, max_height, missing }

// The value that marks a missing height. Writers print it with varying digits, so it's compared as
// a height if it could be one, and otherwise at the precision that rasters are stored in.
pub type NoData { millimetres: Int?, value: F32? }

pub fn NoData.parse(word: [u8]) -> NoData? {
  if is_nan(word) { return NoData { millimetres: none, value: none } }
  NoData { millimetres: millimetres(word), value: F32(try word.to_float()) }
}

fn is_blank(byte: u8) -> Bool { byte <= ' ' }

pub inline fn skip_blanks(text: [u8], from: Size) -> Size {
  claim if from <= text.size { result == word_start(text, from) }

  var at = from
  while at < text.size and is_blank(text[at]) { at += 1 }
  at
}

// Moves `at` past the next word. At the end of the text, that's empty.
pub inline fn next_word(text: [u8], edit at: Size) -> [u8] {
  claim if old at <= text.size {
    is_word(text, old at, at - result.size, at) and result == text[at - result.size..at]
  }

  start = skip_blanks(text, at)
  var end = start
  while end < text.size and not is_blank(text[end]) { end += 1 }
  at = end
  text[start..end]
}

// Counts the words that follow a blank.
pub simd fn count_words(text: [u8]) -> Size {
  var total: Size = 0
  for at in 0..text.size by 64 { total += firsts_after(text, at).count_ones() }
  total
}

// Has a bit for each of 64 bytes that's a blank with a word after it.
inline fn firsts_after(text: [u8], at: Size) -> u64 {
  if at + 65 <= text.size {
    block = text[at..at + 65]
    return masks.bitmask_x64(k => is_blank(block[k]))
      & masks.bitmask_x64(k => not is_blank(block[k + 1]))
  }

  var firsts: u64 = 0
  for i in at..text.size - 1 {
    if is_blank(text[i]) and not is_blank(text[i + 1]) { firsts |= u64(1) << (i - at) }
  }

  firsts
}

// Of the words that follow a blank, returns where number `first` starts, and each `step` after it.
pub simd fn word_starts(text: [u8], first: Size, step: Size) -> List<Size> {
  var found = List<Size>(), to_skip: Int = first
  for at in 0..text.size by 64 {
    var firsts = firsts_after(text, at)
    while to_skip < firsts.count_ones() {
      for _ in 0..to_skip { firsts = masks.clear_first_set_bit(firsts) }
      found.push(at + firsts.trailing_zeros() + 1)
      to_skip = step
    }

    to_skip -= firsts.count_ones()
  }

  found
}

fn is_nan(word: [u8]) -> Bool {
  word.equals_no_case_ascii("nan") or word.equals_no_case_ascii("-nan")
}

// Says that a word is a plain decimal of up to eight whole digits, such as -12.3456, and that it's
// nearest to this many millimetres. Halves are rounded away from zero.
spec fn spells(text: [u8], start: Int, end: Int, value: Int) -> Bool {
  opaque

  claim if result {
    0 <= start < end <= text.size and every i in start..end { text[i] > ' ' }
  }

  any point in start..end + 1 { spells_with(text, start, point, end, value) }
}

// A word with no point has it at its end.
spec fn spells_with(text: [u8], start: Int, point: Int, end: Int, value: Int) -> Bool {
  if not (0 <= start < point <= end <= text.size) { return false }
  first = start + Int(text[start] == '-')
  tenths = 100_000_000 * four_digits(text, point - 8, first, end)
    + 10_000 * four_digits(text, point - 4, first, end)
    + four_digits(text, point + 1, first, end)
  first < point <= first + 8
    and (every i in first..end {
      if i == point { text[i] == '.' } else { '0' <= text[i] <= '9' }
    })
    and value == if first > start { -((tenths + 5) / 10) } else { (tenths + 5) / 10 }
}

spec fn four_digits(text: [u8], at: Int, first: Int, end: Int) -> Int {
  1000 * digit_at(text, at, first, end)
    + 100 * digit_at(text, at + 1, first, end)
    + 10 * digit_at(text, at + 2, first, end)
    + digit_at(text, at + 3, first, end)
}

// A number has zeros before its first digit and after its end.
spec fn digit_at(text: [u8], at: Int, first: Int, end: Int) -> Int {
  if max(first, 0) <= at < min(end, text.size) { Int(text[at]) - '0' } else { 0 }
}

// Says that a word spells a height, which is missing if it's the one that marks no data.
spec fn reads_as(text: [u8], start: Int, end: Int, absent: Height, height: Height) -> Bool {
  value = if height == missing { absent } else { height }
  value != missing and (height == missing or height != absent) and spells(text, start, end, value)
}

// Reads a plain decimal under 10,000, such as -12.345, which is what nearly every height is.
inline fn short_decimal(word: [u8]) -> Int? {
  claim if result is some(found) { spells(word, 0, word.size, found) }

  is_negative = word.first() == '-'
  start = Int(is_negative)
  var at = start, value = 0
  while at < word.size and at < start + 4 and word[at].is_digit() {
    invariant start <= at <= start + 4 and value == four_digits(word, at - 4, start, word.size)

    value = value * 10 + (word[at] - '0')
    at += 1
  }

  if at == start or (at < word.size and word[at] != '.') { return none }

  // The fourth place is the last that can change how it's rounded.
  for place in 1..=4 {
    digit: u8 = word.get(at + place) else '0'
    if not digit.is_digit() { return none }
    value = value * 10 + (digit - '0')
  }

  for i in at + 5..word.size {
    if not word[i].is_digit() { return none }
  }

  rounded = (value + 5) / 10
  if is_negative { -rounded } else { rounded }
}

// Halves are rounded away from zero.
inline fn millimetres(word: [u8]) -> Int? {
  if short_decimal(word) is some(value) { return value }
  ((try word.to_float()) * 1000.0).round().to_int()
}

inline fn parse_height(word: [u8], no_data: NoData) -> Height? {
  if millimetres(word) is some(value) and -max_height <= value <= max_height {
    return if value == no_data.millimetres { missing } else { Height(value) }
  }

  if is_nan(word) or F32(try word.to_float()) == no_data.value { missing } else { none }
}

fn for_each_word(pattern: [u8; 8]) -> [u8; 64] {
  var row = [u8(0); 64]
  for k in 0..64 { row[k] = pattern[k % 8] }
  row
}

// A word such as 512.345 and its blank take eight bytes, each of which is in a range.
const lowest = for_each_word(['0', '0', '0', '.', '0', '0', '0', 0])
const spread = for_each_word([9, 9, 9, 0, 9, 9, 9, ' '])
const weight: [Digit; 4] = [10, 1, 1, 0]

// These ranges leave no guard in the vector code. They allow for any weight in any lane.
type Digit = u8 where it <= 10
type Pair = i16 where 0 <= it <= 200
type Three = i32 where 0 <= it <= 2200
type NarrowThree = i16 where 0 <= it <= 2200

// Joins the digits of eight words in pairs, and then in threes. The mask has the bytes that are
// wrong.
inline fn read_threes(text: [u8], at: Size) -> (u64, [Three; 16]) {
  require at + 64 <= text.size
  claim every k in 0..result.0.trailing_zeros() / 8 {
    is_aligned_word(text, at + 8 * k, 1000 * result.1[2 * k] + result.1[2 * k + 1])
  }

  var bytes = [u8(0); 64], digits = [Digit(0); 64], pairs = [Pair(0); 32], threes = [Three(0); 16]
  for k in 0..64 { bytes[k] = text[at + k] -% lowest[k] }
  wrong = masks.bitmask_x64(k => bytes[k] > spread[k])
  for k in 0..64 { digits[k] = min(bytes[k], 9) }
  for k in 0..32 {
    pairs[k] = i16(digits[2 * k]) * i16(weight[2 * k % 4])
      + i16(digits[2 * k + 1]) * i16(weight[(2 * k + 1) % 4])
  }

  for k in 0..16 { threes[k] = i32(pairs[2 * k]) * 10 + i32(pairs[2 * k + 1]) }
  prove every k in 0..16 {
    threes[k] == 100 * digits[4 * k] + 10 * digits[4 * k + 1] + digits[4 * k + 2]
  }

  prove every k in 0..wrong.trailing_zeros() { fits_place(text[at + k], k % 8, digits[k]) } by {
    in_range_fits(text[at + k], k)
  }

  prove every k in 0..wrong.trailing_zeros() / 8 {
    is_aligned_word(text, at + 8 * k, 1000 * threes[2 * k] + threes[2 * k + 1])
  } by {
    eight_places(text, at + 8 * k, digits[8 * k..8 * k + 8])
  }

  (wrong, threes)
}

// Reads 16 words such as 512.345, and returns how many came before one of another form. The heights
// from that one on mean nothing.
inline fn read_aligned(text: [u8], absent: Height, edit heights: [Height]) -> Size {
  require text.size == 128, heights.size == 16
  claim result <= 16 and every k in 0..result {
    reads_as(text, 8 * k, 8 * k + 7, absent, heights[k]) and is_blank(text[8 * k + 7])
  }

  var wrong = [u64(0); 2], threes = [[Three(0); 16]; 2]
  for half in 0..2 { (wrong[half], threes[half]) = read_threes(text, 64 * half) }

  var parts = [NarrowThree(0); 32], values = [Height(0); 16]
  for k in 0..16 { parts[k] = NarrowThree(threes[0][k]) }
  for k in 0..16 { parts[16 + k] = NarrowThree(threes[1][k]) }
  for k in 0..16 { values[k] = i32(parts[2 * k]) * 1000 + i32(parts[2 * k + 1]) }
  for k in 0..16 {
    heights[k] = if values[k] == absent { missing } else { values[k] }
  }

  if wrong[0] | wrong[1] == 0 { return 16 }
  if wrong[0] != 0 { wrong[0].trailing_zeros() / 8 } else { 8 + wrong[1].trailing_zeros() / 8 }
}

const each_byte: u64 = 0x0101_0101_0101_0101

// Has the top bit of each byte that's more than 9.
inline fn not_digits(digits: u64) -> u64 {
  (((digits & (each_byte * 0x7f)) + each_byte * 0x76) | digits) & (each_byte * 0x80)
}

// Turns eight digits, one in each byte and the lowest first, into their number.
inline fn join_digits(digits: u64) -> u32 {
  claim if every k in 0..8 { byte_of(digits, k) <= 9 } {
    result == 10_000 * four_bytes(digits, 0) + four_bytes(digits, 4)
  }

  pairs = ((digits *% (10 << 8 | 1)) >> 8) & 0x00ff_00ff_00ff_00ff
  fours = ((pairs *% (100 << 16 | 1)) >> 16) & 0x0000_ffff_0000_ffff
  u32((fours *% (10_000 << 32 | 1)) >> 32)
}

// Takes a word in the low bytes of a lane. Returns whether it's a plain decimal of up to eight
// bytes and three places, its digits, and how many millimetres the last of them stands for.
inline fn squeeze(loaded: u64, length: u64) -> (Bool, u64, u64) {
  claim result.2 <= 1000

  // The word moves to the top of its lane without its sign, and then its point is squeezed out.
  is_negative = loaded & 0xff == '-'
  shift = (64 -% (length <<% 3)) & 63
  word =
    ((loaded ^ (each_byte * '0')) & (if is_negative { ~u64(0xff) } else { ~u64(0) })) <<% Int(shift)
  point = not_digits(word) >> 7
  before = if point == 0 { 0 } else { word & (point -% 1) }
  after = word & ~(point *% 0xff) & ~before
  scale: u64 = if point == 1 << 32 {
    1
  } else if point == 1 << 40 {
    10
  } else if point == 1 << 48 {
    100
  } else {
    1000
  }

  // The lowest bit of the byte where the first digit has to be, or 0 for a lone sign.
  first = (if is_negative { u64(0x100) } else { 1 }) <<% Int(shift)
  is_right = (length <= 8)
    & (first != 0)
    & (first != point)
    & ((point == 0) | (scale != 1000))
    & (word & (point *% 0xff) == point *% ('.' ^ '0'))
  (is_right, (before <<% 8) | after, scale)
}

// Reads the first eight words that end in 64 bytes, if they have up to eight bytes and three
// places, as 1234.567 and -1.5 do. Returns how many came before one that doesn't, and where they
// end.
inline fn read_short(
  text: [u8],
  blanks: u64,
  absent: Height,
  edit heights: [Height],
) -> (Size, Size) {
  require text.size == 96, heights.size == 8
  proved require every k in 0..64 { has_bit(blanks, k) == is_blank(text[k]) }
  claim any ends: [Size; 9] {
    are_next(text, ends, result.0, absent, heights) and ends[result.0] == result.1
  }

  var firsts = ~blanks & ((blanks <<% 1) | 1), lasts = blanks & (~blanks <<% 1)
  var loaded = [u64(0); 8], sizes = [u64(0); 8], ends = [Size(0); 9]
  available = min(lasts.count_ones(), 8)
  proof edges_of_words(text, blanks)
  spec word_count = lasts.count_ones()
  for k in 0..8 {
    invariant ends[0] == 0
      and if k <= available {
        lasts.count_ones() == word_count - k and are_edges(firsts, lasts, text, ends[k])
      }

    invariant every j in 0..min(k, available) {
      is_loaded(text, ends[j], ends[j + 1], loaded[j], sizes[j])
    }

    proof next_edges(firsts, lasts, text, ends[k])
    (first, end) = (firsts.trailing_zeros(), lasts.trailing_zeros())
    (loaded[k], sizes[k], ends[k + 1]) = (text.load_le64(first), u64(end - first), end)
    (firsts, lasts) = (masks.clear_first_set_bit(firsts), masks.clear_first_set_bit(lasts))
  }

  var values = [Height(0); 8], wrong: u64 = 1 << 8
  for k in 0..8 {
    invariant has_bit(wrong, 8) and every j in 0..min(k, available) {
      has_bit(wrong, j)
        or (values[j] != missing and spells(text, ends[j + 1] - sizes[j], ends[j + 1], values[j]))
    }

    (is_plain, digits, scale) = squeeze(loaded[k], sizes[k])
    size = u64(join_digits(digits)) * scale
    is_right = is_plain & (size <= max_height)
    prove if k < available and is_plain {
      spells(
        text,
        ends[k + 1] - sizes[k],
        ends[k + 1],
        if loaded[k] & 0xff == '-' { -Int(size) } else { Int(size) },
      )
    } by {
      squeezed_is_spelt(text, ends[k + 1] - sizes[k], loaded[k], sizes[k])
    }

    wrong |= if is_right { 0 } else { u64(1) << k }
    magnitude = i32(min(size, max_height))
    values[k] = if loaded[k] & 0xff == '-' { -magnitude } else { magnitude }
  }

  for k in 0..8 {
    heights[k] = if values[k] == absent { missing } else { values[k] }
  }

  prove every k in 0..min(wrong.trailing_zeros(), available) {
    is_next(text, ends[k], ends[k + 1], absent, heights[k])
  } by {
    prove not has_bit(wrong, k) and is_loaded(text, ends[k], ends[k + 1], loaded[k], sizes[k])
    starts_at(text, ends[k], ends[k + 1] - sizes[k], ends[k + 1], absent, heights[k])
  }

  // With this branch, the next block can start before these words have been checked.
  if wrong.trailing_zeros() >= available { return (available, ends[available]) }
  (wrong.trailing_zeros(), ends[wrong.trailing_zeros()])
}

// Returns the values of eight digits, one in each byte, and how many of them really are digits.
inline fn leading_digits(text: [u8], at: Size) -> (u64, Size) {
  require at + 8 <= text.size
  claim result.1 <= 8
  claim every i in at..at + result.1 { '0' <= text[i] <= '9' }
  claim every k in 0..result.1 { byte_of(result.0, k) == text[at + k] - '0' }

  proof digits_lead(text.load_le64(at))
  digits = text.load_le64(at) ^ (each_byte * '0')
  (digits, not_digits(digits).trailing_zeros() / 8)
}

// Reads a plain decimal of any width from the front of 32 bytes, if it ends within them.
inline fn read_decimal(text: [u8]) -> Height? {
  require text.size == 32
  claim if result is some(height) {
    height != missing and any end in 0..32 { spells(text, 0, end, height) and is_blank(text[end]) }
  }

  sign = Int(text[0] == '-')
  (metres, size) = leading_digits(text, sign)
  if not (1 <= size <= 4) { return none }
  var digits = (metres <<% (64 - 8 * size)) >> 32, end = sign + size
  proof move_digits(metres, size, 0, 0)
  if text[end] == '.' {
    (fraction, places) = leading_digits(text, end + 1)
    proof move_digits(metres, size, fraction, min(places, 4))
    digits |= (fraction & ((u64(1) << (8 * min(places, 4))) - 1)) << 32
    end += 1 + places
    if places == 8 {
      end += leading_digits(text, end).1
      end += leading_digits(text, end).1
    }
  }

  if not is_blank(text[end]) { return none }
  rounded = (Int(join_digits(digits)) + 5) / 10
  if rounded > max_height { return none }
  proof decimal_is_spelt(text, sign + size, end, digits)
  Height(if sign == 1 { -rounded } else { rounded })
}

// Reads the plain decimals that start in 64 bytes. Finding them first lets the processor work on
// several at once. Returns false if it stopped before the last.
inline fn read_decimals(
  text: [u8],
  edit start: Size,
  absent: Height,
  edit heights: [Height],
  edit count: Size,
  words: ProofOnly<Words>,
) -> Bool {
  proved require words.text == text
    and words.absent() == absent
    and words.are_read(heights, count, start)
  claim words.are_read(heights, count, start)

  block = text[start..start + 96]
  blanks = masks.bitmask_x64(k => is_blank(block[k]))
  var firsts = ~blanks & ((blanks <<% 1) | 1)
  spec var done = 0
  while firsts != 0 and count < heights.size {
    // `done` is where the last word ended, which may be past the 64 bytes.
    invariant are_firsts(firsts, block, done) and words.are_read(heights, count, start + done)
    invariant every i in 63..done { not is_blank(block[i]) }

    first = firsts.trailing_zeros()
    height = read_decimal(block[first..first + 32]) else break
    heights[count] = if height == absent { missing } else { height }
    proof decimal_is_next(block, firsts, done, absent, height)
    proof read_next(words, heights, count, start, 96, done, word_end(block, first))
    spec done = word_end(block, first)
    count += 1
    firsts = masks.clear_first_set_bit(firsts)
  }

  proof blank_until_first(firsts, block, done)
  spec stop = max(min(firsts.trailing_zeros(), 63), done)

  proof pass_blanks(text, start + done, start + stop)
  if firsts != 0 {
    start += firsts.trailing_zeros()
    return false
  }

  var end: Size = 63
  while not is_blank(block[end]) { end += 1 }

  start += end
  true
}

// The words of a text, from one place on.
spec data Words { text: List<u8>, from: Int, no_data: NoData }

spec fn word_start(text: [u8], at: Int) -> Int {
  decreases text.size - at
  claim if 0 <= at <= text.size {
    are_blank(text, at, result) and (result == text.size or not is_blank(text[result]))
  }

  if 0 <= at < text.size and text[at] <= ' ' { word_start(text, at + 1) } else { at }
}

spec fn word_end(text: [u8], at: Int) -> Int {
  decreases text.size - at
  claim if 0 <= at <= text.size {
    at <= result <= text.size
      and (result == text.size or is_blank(text[result]))
      and every i in at..result { not is_blank(text[i]) }
  }

  if 0 <= at < text.size and text[at] > ' ' { word_end(text, at + 1) } else { at }
}

spec fn Words.start(self, number: Int) -> Int {
  word_start(@text, if number <= 0 { @from } else { word_end(@text, @start(number - 1)) })
}

spec fn Words.absent(self) -> Height {
  if @no_data.millimetres is some(value) and missing < value <= max_height {
    Height(value)
  } else {
    missing
  }
}

// Says that `parse_height` gives this for one of the words, or else that the word spells it.
spec fn Words.has(self, number: Int, height: Height?) -> Bool {
  opaque

  start = @start(number)
  end = word_end(@text, start)
  (0 <= start <= end <= @text.size <= 1 << 48
      and parse_height(@text[start..end], @no_data) == height)
    or (height is some(found) and reads_as(@text, start, end, @absent(), found))
}

// Says that the first heights are the first words', and that only blanks are left before the next.
spec fn Words.are_read(self, heights: [Height], count: Int, at: Int) -> Bool {
  0 <= count <= heights.size
    and 0 <= at <= @text.size <= 1 << 48
    and word_start(@text, at) == @start(count)
    and every k in 0..count { @has(k, heights[k]) }
}

// Reads the next words as heights, and moves `at` past them. Returns how many it read, which is too
// few if the text ends or a word isn't a height.
pub simd fn read_heights(
  text: [u8],
  edit at: Size,
  no_data: NoData,
  edit heights: [Height],
) -> Size {
  require at <= text.size
  spec given = Words { text, from: old at, no_data }
  claim result <= heights.size and every k in 0..result { given.has(k, heights[k]) }
  claim if result < heights.size {
    given.has(result, none)
  } else {
    word_start(text, at) == given.start(result)
  }

  words: ProofOnly<Words> = proof_only(Words { text, from: at, no_data })
  absent = Height.of(no_data.millimetres else missing) else Height(missing)
  var start = at, count: Size = 0
  while count < heights.size {
    invariant words.are_read(heights, count, start)

    start = skip_blanks(text, start)
    while start + 128 <= text.size and count + 16 <= heights.size {
      invariant words.are_read(heights, count, start)

      taken = read_aligned(text[start..start + 128], absent, edit heights[count..count + 16])
      proof read_aligned_block(words, heights, count, start, taken)
      if taken < 16 {
        (start, count) = (start + 8 * taken, count + taken)
        break
      }

      (start, count) = (start + 128, count + 16)
    }

    var is_aligned = false
    while start + 96 <= text.size and count + 8 <= heights.size and not is_aligned {
      invariant words.are_read(heights, count, start)

      block = text[start..start + 96]
      blanks = masks.bitmask_x64(k => is_blank(block[k]))
      if blanks.count_ones() < 7 { break }
      (taken, size) = read_short(block, blanks, absent, edit heights[count..count + 8])
      proof read_short_block(words, heights, count, start, taken, size)
      if taken == 0 { break }
      (start, count) = (start + size, count + taken)
      is_aligned = blanks == each_byte and text[start - 4] == '.'
    }

    if count == heights.size { break }
    if is_aligned { continue }

    if start + 96 <= text.size {
      if read_decimals(text, edit start, absent, edit heights, edit count, words) { continue }
      if count == heights.size { break }
    }

    proof parse_next(words, heights, count, start)
    word = next_word(text, edit start)
    heights[count] = parse_height(word, no_data) else break
    count += 1

    // Missing heights come in runs.
    if heights[count - 1] == missing and start < text.size {
      (first, stride) = (start - word.size, word.size + 1)
      rest = text[first + stride..].first_items(stride * (heights.size - count))
      same = rest.common_prefix(text[first..]).size
      repeats = same / stride

      proof repeat_word(words, count - 1, first, start, repeats)
      heights[count..count + repeats].fill(missing)
      (start, count) = (start + stride * repeats, count + repeats)
    } else {
      // So do words such as 5.1e+02, which the quicker ways would only be tried on in vain.
      for _ in 0..min(32, heights.size - count) {
        invariant words.are_read(heights, count, start)

        proof parse_next(words, heights, count, start)
        heights[count] = parse_height(next_word(text, edit start), no_data) else return count
        count += 1
      }
    }
  }

  at = start
  count
}
