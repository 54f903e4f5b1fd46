part of canonical

pub proof fn messages_join(lengths: Lengths, a: [u8], b: [u8]) {
  claim message(lengths, a + b) == message(lengths, a) + message(lengths, b)
}

pub proof fn message_splits(lengths: Lengths, bytes: [u8], at: Int) {
  require 0 <= at <= bytes.size
  claim message(lengths, bytes) == message(lengths, bytes[..at]) + message(lengths, bytes[at..])
}

pub proof fn short_message(lengths: Lengths, bytes: [u8]) {
  claim if bytes.size == 0 { message(lengths, bytes).size == 0 }
  claim if bytes.size == 1 { message(lengths, bytes) == code_bits(lengths, bytes[0]) }
}

pub proof fn size_of_a_message(lengths: Lengths, bytes: [u8]) {
  decreases bytes.size
  claim message(lengths, bytes).size <= max_length * bytes.size

  if bytes.size > 0 { size_of_a_message(lengths, bytes[1..]) }
}

pub proof fn counts_grow(lengths: Lengths, length: Int, start: Int, end: Int) {
  require 0 <= start <= end <= 256
  decreases end
  claim count_below(lengths, length, start) <= count_below(lengths, length, end)
  claim if every value in start..end { lengths[value] != length } {
    count_below(lengths, length, start) == count_below(lengths, length, end)
  }

  if start < end { counts_grow(lengths, length, start, end - 1) }
}

// Longer codes start after all those of this length.
pub proof fn longer_codes_follow(lengths: Lengths, length: Int, longer: Int) {
  require 1 <= length < longer <= max_length + 1
  decreases longer
  claim first_code(lengths, longer)
    >= (first_code(lengths, length) + count_below(lengths, length, 256)) << (longer - length)

  if length + 1 < longer { longer_codes_follow(lengths, length, longer - 1) }
}

pub proof fn code_fits(lengths: Lengths, value: u8) {
  require lengths[value] > 0
  claim code_of(lengths, value)
    == first_code(lengths, lengths[value]) + count_below(lengths, lengths[value], value)
  claim count_below(lengths, lengths[value], value) < count_below(lengths, lengths[value], 256)
  claim if is_complete(lengths) { fits(code_of(lengths, value), lengths[value]) }
}

pub proof fn first_code_is_small(lengths: Lengths, length: Int) {
  require 0 <= length <= max_length + 1
  claim first_code(lengths, length) <= 1 << 20 by { unfold first_code 13 }
}

proof fn no_code_starts_another(lengths: Lengths, a: u8, b: u8) {
  require is_complete(lengths),
    lengths[a] > 0,
    code_bits(lengths, a).is_prefix_of(code_bits(lengths, b))
  claim a == b

  (short, long) = (Int(lengths[a]), Int(lengths[b]))
  start = code_of(lengths, b) >> (long - short)
  code_fits(lengths, a)
  code_fits(lengths, b)
  bit_strings.same_bits(code_of(lengths, a), start, short)
  if short < long {
    prove start >= first_code(lengths, short) + count_below(lengths, short, 256)
  } else if a != b {
    counts_grow(lengths, short, min(a, b) + 1, max(a, b))
  }
}

// A string of bits can only be read in one way.
pub proof fn one_reading(lengths: Lengths, a: [u8], b: [u8], bits: [Bool]) {
  require is_complete(lengths), a.size == b.size, has_codes(lengths, a), has_codes(lengths, b)
  require message(lengths, a).is_prefix_of(bits), message(lengths, b).is_prefix_of(bits)
  decreases a.size
  claim a == b

  if a.size > 0 {
    message_splits(lengths, a, 1)
    message_splits(lengths, b, 1)
    short_message(lengths, a[..1])
    if lengths[a[0]] <= lengths[b[0]] {
      no_code_starts_another(lengths, a[0], b[0])
    } else {
      no_code_starts_another(lengths, b[0], a[0])
    }

    one_reading(lengths, a[1..], b[1..], bits[lengths[a[0]]..])
  }
}

proof fn codes_of_a_pair(lengths: Lengths, zero: u8, one: u8) {
  require zero < one, lengths[zero] == 1, lengths[one] == 1
  require every value in 0..256 { lengths[value] == 0 or value == zero or value == one }
  claim code_bits(lengths, zero) == [false] and code_bits(lengths, one) == [true]

  counts_grow(lengths, 1, 0, zero)
  counts_grow(lengths, 1, zero + 1, one)
}

// With just two values, each byte is a bit.
pub proof fn message_of_a_pair(lengths: Lengths, zero: u8, one: u8, bytes: [u8]) {
  require is_pair(lengths, zero, one), has_codes(lengths, bytes)
  decreases bytes.size
  claim message(lengths, bytes).size == bytes.size
  claim every i in 0..bytes.size { message(lengths, bytes)[i] == (bytes[i] == one) }

  if bytes.size > 0 { message_of_a_pair(lengths, zero, one, bytes[1..]) }
}
