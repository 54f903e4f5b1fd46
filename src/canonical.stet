// What the encoder and the decoder both work out from a code's lengths.
part proofs/canonical

import masks
import ./bit_strings { fits, word_bits }
import ./code_lengths { Lengths, max_length }

// The codes of these bytes, one after another.
pub spec fn message(lengths: Lengths, bytes: [u8]) -> [Bool] {
  opaque

  bytes.flat_map(byte => code_bits(lengths, byte))
}

pub spec fn code_bits(lengths: Lengths, value: u8) -> List<Bool> {
  word_bits(code_of(lengths, value), lengths[value])
}

// Shorter codes come first, and then those of lower values.
pub spec fn code_of(lengths: Lengths, value: u8) -> u64 {
  opaque

  u64.wrap(first_code(lengths, lengths[value]) + count_below(lengths, lengths[value], value))
}

pub spec fn first_code(lengths: Lengths, length: Int) -> Int {
  claim result >= 0

  if length <= 1 { return 0 }
  2 * (first_code(lengths, length - 1) + count_below(lengths, length - 1, 256))
}

// How many values below `end` have a code of this length.
pub spec fn count_below(lengths: Lengths, length: Int, end: Int) -> Int {
  claim 0 <= result <= max(end, 0)

  if not 0 < end <= 256 { return 0 }
  count_below(lengths, length, end - 1) + Int(lengths[end - 1] == length)
}

// Every string of bits starts with exactly one code.
pub spec fn is_complete(lengths: Lengths) -> Bool {
  first_code(lengths, max_length + 1) == 2 << max_length
}

pub spec fn has_codes(lengths: Lengths, bytes: [u8]) -> Bool {
  every byte in bytes { lengths[byte] > 0 }
}

// Returns a bit for each value that has a code.
pub inline fn used_values(lengths: Lengths) -> [u64; 4] {
  claim are_used(lengths, result)

  var used = [u64(0); 4]
  for quarter in 0..4 {
    used[quarter] = masks.bitmask_x64(k => lengths[64 * quarter + k] != 0)
  }

  used
}

pub spec fn are_used(lengths: Lengths, used: [u64; 4]) -> Bool {
  every value in 0..256 {
    has_bit(used[value / 64], value % 64) == (lengths[value] != 0)
  }
}

// The values that have a code, from the lowest.
pub data Values { items: [u8; 256], count: u16 }

pub inline fn list_values(lengths: Lengths) -> Values {
  claim result.are_listed(lengths, 256)

  used = used_values(lengths)
  var values = Values { items: [0; 256], count: 0 }
  for quarter in 0..4 {
    var left = used[quarter]
    spec var done = 0
    while left != 0 {
      invariant 0 <= done <= 64 and values.are_listed(lengths, 64 * quarter + done)
      invariant every k in 0..64 {
        has_bit(left, k) == (k >= done and lengths[64 * quarter + k] != 0)
      }

      bit = masks.first_set_bit(left)
      values.items[u8.wrap(values.count)] = u8(64 * quarter + bit)
      values.count +%= 1

      left = masks.clear_first_set_bit(left)
      spec done = bit + 1
    }
  }

  values
}

// The list has just the values below `end` that have a code, in order.
pub spec fn Values.are_listed(self, lengths: Lengths, end: Int) -> Bool {
  @count <= @after(@count) <= end <= 256
    and (every value in @after(@count)..end { lengths[value] == 0 })
    and every i in 0..@count {
      @after(i) <= @items[i]
        and lengths[@items[i]] > 0
        and every value in @after(i)..Int(@items[i]) { lengths[value] == 0 }
    }
}

// The value just after the first `count` of them.
pub spec fn Values.after(self, count: Int) -> Int {
  if 0 < count <= 256 { @items[count - 1] + 1 } else { 0 }
}

// Returns the values whose codes are 0 and 1, if those are all that there are.
pub inline fn Values.pair(self, lengths: Lengths) -> (u8, u8)? {
  proved require @are_listed(lengths, 256)
  claim if result is some((zero, one)) { is_pair(lengths, zero, one) }

  (zero, one) = (@items[0], @items[1])
  if @count != 2 or lengths[zero] != 1 or lengths[one] != 1 { return none }
  proof codes_of_a_pair(lengths, zero, one)
  (zero, one)
}

pub spec fn is_pair(lengths: Lengths, zero: u8, one: u8) -> Bool {
  code_bits(lengths, zero) == [false]
    and code_bits(lengths, one) == [true]
    and every value in 0..256 { lengths[value] == 0 or value == zero or value == one }
}

pub type ByLength = [u16; max_length + 1]

pub inline fn count_by_length(lengths: Lengths) -> ByLength {
  claim every length in 1..=max_length { result[length] == count_below(lengths, length, 256) }

  var counts = [u16(0); max_length + 1]
  for length in 1..=max_length {
    sought = u8(length)
    low = count_in(lengths, 0, sought) + count_in(lengths, 1, sought)
    counts[length] = u16(low + count_in(lengths, 2, sought) + count_in(lengths, 3, sought))
  }

  counts
}

inline fn count_in(lengths: Lengths, quarter: Int, length: u8) -> Int {
  proved require 0 <= quarter < 4
  claim result
    == count_below(lengths, length, 64 * quarter + 64) - count_below(lengths, length, 64 * quarter)

  found = masks.bitmask_x64(k => lengths[64 * quarter + k] == length)
  prove every k in 0..=64 {
    bit_strings.ones(found, k)
      == count_below(lengths, length, 64 * quarter + k) - count_below(lengths, length, 64 * quarter)
  }

  found.count_ones()
}
