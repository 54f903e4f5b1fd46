// What the encoder and the decoder both work out from a code's lengths.
import masks
import ./code_lengths { Lengths, max_length }

// Returns a bit for each value that has a code.
pub inline fn used_values(lengths: Lengths) -> [u64; 4] {
  var used = [u64(0); 4]
  for quarter in 0..4 {
    used[quarter] = masks.bitmask_x64(k => lengths[64 * quarter + k] != 0)
  }

  used
}

pub inline fn each_used(used: [u64; 4], visit: fn(u8)) {
  for quarter in 0..4 {
    var left = used[quarter]
    while left != 0 {
      visit(u8(64 * quarter + masks.first_set_bit(left)))
      left = masks.clear_first_set_bit(left)
    }
  }
}

pub type ByLength = [u16; max_length + 1]

pub inline fn count_by_length(lengths: Lengths) -> ByLength {
  var counts = [u16(0); max_length + 1]
  for length in 1..=max_length {
    sought = u8(length)
    low = count_in(lengths, 0, sought) + count_in(lengths, 1, sought)
    counts[length] = u16(low + count_in(lengths, 2, sought) + count_in(lengths, 3, sought))
  }

  counts
}

inline fn count_in(lengths: Lengths, quarter: Int, length: u8) -> Int {
  masks.bitmask_x64(k => lengths[64 * quarter + k] == length).count_ones()
}
