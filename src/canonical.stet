// What the encoder and the decoder both work out from a code's lengths.
import masks
import ./code_lengths { Lengths, max_length }

// Returns a bit for each value that has a code.
pub inline fn used_values(lengths: Lengths) -> [u64; 4] {
  var used = [u64(0); 4]
  for quarter in 0..4 {
    used[quarter] = masks.bitmask_x64(k => lengths[64 * quarter + k] != 0)
  }

  used
}

pub inline fn each_used(used: [u64; 4], visit: fn(u8)) {
  for quarter in 0..4 {
    var left = used[quarter]
    while left != 0 {
      visit(u8(64 * quarter + masks.first_set_bit(left)))
      left = masks.clear_first_set_bit(left)
    }
  }
}

pub type ByLength = [Int; max_length + 1]

pub inline fn count_by_length(lengths: Lengths) -> ByLength {
  var counts = [0; max_length + 1]
  for length in 1..=max_length {
    for quarter in 0..4 {
      counts[length] += masks.bitmask_x64(k => lengths[64 * quarter + k] == u8(length)).count_ones()
    }
  }

  counts
}
