part of definitions

// Equal numbers have the same bytes.
pub proof fn same_number(width: Int, a: [u8], a_at: Int, b: [u8], b_at: Int) {
  require is_number_width(width), 0 <= a_at <= a.size - width, 0 <= b_at <= b.size - width
  claim if every k in 0..width { a[a_at + k] == b[b_at + k] } {
    number_at(a, width, a_at) == number_at(b, width, b_at)
  }

  claim if number_at(a, width, a_at) == number_at(b, width, b_at) {
    every k in 0..width { a[a_at + k] == b[b_at + k] }
  }
}

pub proof fn same_word(a: [u8], a_at: Int, b: [u8], b_at: Int) {
  require 0 <= a_at <= a.size - 8, 0 <= b_at <= b.size - 8, a.load_le64(a_at) == b.load_le64(b_at)
  claim a[a_at..a_at + 8] == b[b_at..b_at + 8]
}

// The same, for a run of numbers.
pub proof fn same_numbers(width: Int, a: [u8], b: [u8], b_at: Int, size: Int) {
  require is_number_width(width), 0 <= size <= a.size, 0 <= b_at <= b.size - size, size % width == 0
  require every at in 0..size {
    if at % width == 0 { number_at(a, width, at) == number_at(b, width, b_at + at) }
  }

  claim every at in 0..size { a[at] == b[b_at + at] } by {
    start = at - at % width
    same_number(width, a, start, b, b_at + start)
  }
}

proof fn numbers_read_back(bytes: [u8], width: Int, numbers: [Int]) {
  require is_number_width(width), numbers.size == bytes.size / width
  require every number in numbers { 0 <= number < modulus(width) }
  claim every at in bytes.size - bytes.size % width..bytes.size {
    with_numbers(bytes, width, numbers)[at] == bytes[at]
  }

  claim every at in 0..bytes.size - bytes.size % width {
    if at % width == 0 {
      number_at(with_numbers(bytes, width, numbers), width, at) == numbers[at / width]
    }
  } by {
    written = with_numbers(bytes, width, numbers)
    prove at + width <= bytes.size and at / width < numbers.size
    prove every k in 0..width { written[at + k] == byte_of(numbers[at / width], k) }
  }
}

pub proof fn words_of_flipped(bytes: [u8]) {
  claim every at in bytes.size / 8 * 8..bytes.size { flipped(bytes)[at] == bytes[at] }
  claim every i in 0..bytes.size / 8 {
    flipped(bytes).load_le64(8 * i) == flipped_word(bytes.load_le64(8 * i))
  } by {
    prove number_at(flipped(bytes), 8, 8 * i) == flipped_word(bytes.load_le64(8 * i))
  }

  numbers_read_back(
    bytes,
    8,
    range_list(0, bytes.size / 8).map(i => Int(flipped_word(bytes.load_le64(8 * i)))),
  )
}

pub spec fn are_flipped(from: [u8], to: [u8], count: Int) -> Bool {
  8 * count <= min(from.size, to.size)
    and every i in 0..count { to.load_le64(8 * i) == flipped_word(from.load_le64(8 * i)) }
}

pub proof fn piece_of_flipped(bytes: [u8], start: Int, piece: [u8], words: [u8]) {
  require 0 <= start <= bytes.size - piece.size,
    start % 8 == 0,
    piece == bytes[start..][..piece.size]
  require words.size == piece.size / 8 * 8, are_flipped(piece, words, piece.size / 8)
  claim words == flipped(bytes)[start..][..words.size]

  words_of_flipped(bytes)

  same_numbers(8, words, flipped(bytes), start, words.size)
}

proof fn word_flips_back(word: u64) { claim flipped_word(flipped_word(word)) == word by bits }

pub proof fn flip_undoes_itself(bytes: [u8]) {
  claim flipped(flipped(bytes)) == bytes

  back = flipped(flipped(bytes))
  words_of_flipped(bytes)
  words_of_flipped(flipped(bytes))
  prove every at in 0..bytes.size / 8 * 8 {
    if at % 8 == 0 { number_at(back, 8, at) == number_at(bytes, 8, at) }
  } by {
    word_flips_back(bytes.load_le64(at))
  }

  same_numbers(8, back, bytes, 0, bytes.size / 8 * 8)
}
