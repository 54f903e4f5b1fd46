// Words and bytes as strings of bits, highest first. These are only for claims.

// The word's lowest `count` bits.
pub spec fn word_bits(word: u64, count: Int) -> [Bool] {
  opaque

  require count >= 0
  claim result.size == count
  claim every i in 0..count { result[i] == has_bit(word, count - 1 - i) }

  range_list(0, count).map(i => has_bit(word, count - 1 - i))
}

pub spec fn stream_bits(bytes: [u8]) -> [Bool] {
  opaque

  claim result.size == 8 * bytes.size
  claim every i in 0..result.size { result[i] == bit_at(bytes, i) }

  range_list(0, 8 * bytes.size).map(i => bit_at(bytes, i))
}

pub spec fn bit_at(bytes: [u8], position: Int) -> Bool {
  opaque

  position >= 0 and bytes.get(position / 8) is some(byte) and has_bit(byte, 7 - position % 8)
}

// The word has no bits but its lowest `count`.
pub spec fn fits(word: u64, count: Int) -> Bool { 0 <= count < 64 and word >> count == 0 }

pub proof fn bits_of_a_shift(word: u64, distance: Int) {
  require 0 <= distance < 64
  claim every k in 0..64 { has_bit(word <<% distance, k) == has_bit(word, k - distance) }
  claim every k in 0..64 { has_bit(word >> distance, k) == has_bit(word, k + distance) }
}

// Puts a few bits after those of a word.
pub proof fn bits_of_a_join(high: u64, low: u64, count: Int) {
  require fits(low, count)
  claim every k in 0..64 {
    has_bit((high <<% count) | low, k)
      == if k < count { has_bit(low, k) } else { has_bit(high, k - count) }
  }
}

pub proof fn size_of_a_join(high: u64, size: Int, low: u64, count: Int) {
  require fits(high, size), fits(low, count), size + count < 64
  claim fits((high <<% count) | low, size + count)
}

pub proof fn same_bits(a: u64, b: u64, count: Int) {
  require fits(a, count), fits(b, count), word_bits(a, count) == word_bits(b, count)
  claim a == b

  if a != b {
    k = (a ^ b).trailing_zeros()
    prove k < count and has_bit(a, k) != has_bit(b, k)
  }
}

pub proof fn bits_of_a_load(bytes: [u8], at: Int) {
  require 0 <= at <= bytes.size - 8
  claim every position in 8 * at..8 * at + 64 {
    bit_at(bytes, position) == has_bit(bytes.load_be64(at), 8 * at + 63 - position)
  } by {
    (place, k) = (position / 8 - at, 7 - position % 8)
    prove u8.wrap(bytes.load_be64(at) >> (56 - 8 * place)) == bytes[at + place]
  }
}

pub proof fn bit_of_a_byte(word: u64, place: Int, k: Int) {
  require 0 <= place < 8, 0 <= k < 8
  claim has_bit(u8.wrap(word >> (8 * place)), k) == has_bit(word, 8 * place + k)
}

pub proof fn bits_of_the_same_bytes(a: [u8], b: [u8], size: Int) {
  require 0 <= size <= min(a.size, b.size), a[..size] == b[..size]
  claim every position in 0..8 * size { bit_at(a, position) == bit_at(b, position) }
}

// How many of the word's lowest `count` bits are set.
pub spec fn ones(word: u64, count: Int) -> Int {
  claim 0 <= result <= max(count, 0)

  if count <= 0 { 0 } else { ones(word, count - 1) + Int(has_bit(word, count - 1)) }
}

pub proof fn ones_are_counted(word: u64) { claim word.count_ones() == ones(word, 64) }
