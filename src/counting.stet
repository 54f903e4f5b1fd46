// Counts how often each byte value occurs in each segment. It's most of the search's work.
import masks
import cpu/simd512
import ./processor { Vectors }

pub const segment_size = 4096

pub type Counts = [u16; 256]

// A quad is four values in a row, from a multiple of 4. `quads` has a bit for each one that occurs.
pub data Tally { counts: Counts = [0; 256], quads: u64 = 0 }

// How many of each byte's lowest bits have to be told apart. Each one doubles the values to count.
pub type Detail = Int where 4 <= it <= 8

pub const full_detail = 8

// Without AVX-512, less detail would save nothing.
pub fn least_detail(vectors: Vectors) -> Detail {
  if vectors is :wide { 4 } else { full_detail }
}

// Fills in a tally for each segment. It may count a segment as if the bits past `detail` were 0.
pub fn count(bytes: [u8], vectors: Vectors, edit tallies: [Tally], detail: Detail = full_detail) {
  require tallies.size == bytes.size.ceil_div(segment_size)

  whole = if vectors is :wide { bytes.size / segment_size } else { 0 }
  for i in whole..tallies.size {
    tallies[i] = count_singly(bytes.chunk_up_to(i, segment_size))
  }

  if whole == 0 { return }

  match detail {
    4 => count_by_sets<4>(bytes, edit tallies[..whole])
    5 => count_by_sets<5>(bytes, edit tallies[..whole])
    6 => count_by_sets<6>(bytes, edit tallies[..whole])
    7 => count_by_sets<7>(bytes, edit tallies[..whole])
    else => count_by_sets<8>(bytes, edit tallies[..whole])
  }
}

// Counts into eight tables in turn, so that a run of one byte needn't wait on a single counter.
simd fn count_singly(segment: [u8]) -> Tally {
  var tables = [[u16(0); 256]; 8], counts = [u16(0); 256]
  for i in 0..segment.size / 8 {
    for k in 0..8 { tables[k][segment[8 * i + k]] += 1 }
  }

  for byte in segment[segment.size / 8 * 8..] { counts[byte] += 1 }
  for k in 0..8 {
    for value in 0..256 { counts[value] += tables[k][value] }
  }

  quads = masks.bitmask_x64(quad => {
    (counts[4 * quad] | counts[4 * quad + 1] | counts[4 * quad + 2] | counts[4 * quad + 3]) != 0
  })

  Tally { counts, quads }
}

// A set of a segment's bytes, with a bit for each. That's eight of AVX-512's registers.
type Members = [[u64; 8]; 8]

// `digits[d][n]` has the bytes whose digit `d` in base 4 is `n`, counting from the highest. The
// lowest digit is kept as the bytes that have each of its bits.
type Sets { digits: [[Members; 4]; 3], low_bits: [Members; 2] }

// The bytes that have a value are an intersection of four sets, so a few instructions count them.
// Filtered data has few values, which makes that several times faster than visiting each byte.
simd fn count_by_sets<detail>(bytes: [u8], edit tallies: [Tally]) {
  require tallies.size * segment_size <= bytes.size

  simd512.enable()
  var sets = Sets { digits: [[[[0; 8]; 8]; 4]; 3], low_bits: [[[0; 8]; 8]; 2] }
  for i in 0..tallies.size {
    fill<detail>(edit sets, bytes[i * segment_size..(i + 1) * segment_size])
    edit tally = tallies[i]
    for value in 0..256 { tally.counts[value] = 0 }
    tally.quads = 0

    // A group is sixteen values. Most are empty, so go down through the digits to skip those.
    var groups = u64(0)
    for first in 0..max(1, (1 << detail) / 64) {
      if detail <= 6 or not is_empty(sets.digits[0][first]) { groups |= u64(15) << (4 * first) }
    }

    groups &= (u64(1) << (1 << (detail - 4))) - 1
    while groups != 0 {
      count_group<detail>(sets, masks.first_set_bit(groups) & 15, edit tally)
      groups = masks.clear_first_set_bit(groups)
    }
  }
}

inline fn count_group<detail>(sets: Sets, group: Int, edit tally: Tally) {
  var sixteen = sets.digits[1][group % 4]
  if detail > 6 { sixteen = both(sixteen, sets.digits[0][group / 4]) }
  if detail > 4 and is_empty(sixteen) { return }

  for third in 0..4 {
    var four = sets.digits[2][third]
    if detail > 4 { four = both(four, sixteen) }
    if is_empty(four) { continue }
    quad = 4 * group + third
    packed = count_quad(four, sets.low_bits[0], sets.low_bits[1])
    tally.quads |= u64(1) << quad
    tally.counts[4 * quad] = u16.wrap(packed)
    tally.counts[4 * quad + 1] = u16.wrap(packed >> 16)
    tally.counts[4 * quad + 2] = u16.wrap(packed >> 32)
    tally.counts[4 * quad + 3] = u16.wrap(packed >> 48)
  }
}

// Which bit stands for which byte doesn't matter, as long as it's the same in every set. So this
// transposes the bits of eight rows, without moving anything along a row.
inline fn fill<detail>(edit sets: Sets, segment: [u8]) {
  require segment.size == segment_size

  for part in 0..8 {
    var rows = [[u64(0); 8]; 8]
    for row in 0..8 {
      for k in 0..8 {
        rows[row][k] = segment.load_le64(512 * part + 64 * row + 8 * k)
      }
    }

    exchange(edit rows, 4, 0x0f0f_0f0f_0f0f_0f0f)
    exchange(edit rows, 2, 0x3333_3333_3333_3333)
    exchange(edit rows, 1, 0x5555_5555_5555_5555)
    for row in 1..8 {
      for k in 0..8 {
        rows[row][k] = if row < detail { rows[row][k].rotate_right(row) } else { 0 }
      }
    }

    for bit in 0..2 {
      for k in 0..8 { sets.low_bits[bit][part][k] = rows[bit][k] }
    }

    for digit in 0..3 {
      if 6 - 2 * digit >= detail { continue }
      (high, low) = (rows[7 - 2 * digit], rows[6 - 2 * digit])
      for k in 0..8 { sets.digits[digit][0][part][k] = ~high[k] & ~low[k] }
      for k in 0..8 { sets.digits[digit][1][part][k] = ~high[k] & low[k] }
      for k in 0..8 { sets.digits[digit][2][part][k] = high[k] & ~low[k] }
      for k in 0..8 { sets.digits[digit][3][part][k] = high[k] & low[k] }
    }
  }
}

// In each pair of rows that are `distance` apart, exchanges the second's bits in the mask with the
// first's that are outside it. To save a shift, it leaves the second rotated left by `distance`.
inline fn exchange(edit rows: [[u64; 8]; 8], distance: Int, mask: u64) {
  for pair in 0..4 {
    row = pair / distance * 2 * distance + pair % distance
    for k in 0..8 {
      (a, b) = (rows[row][k], rows[row + distance][k].rotate_left(distance))
      rows[row][k] = (a & mask) | (b & ~mask)
      rows[row + distance][k] = (a & ~mask) | (b & mask)
    }
  }
}

inline fn both(a: Members, b: Members) -> Members {
  var common = [[u64(0); 8]; 8]
  for row in 0..8 {
    for k in 0..8 { common[row][k] = a[row][k] & b[row][k] }
  }

  common
}

inline fn is_empty(members: Members) -> Bool {
  var merged = [u64(0); 8], found = u8(0)
  for row in 0..8 {
    for k in 0..8 { merged[k] |= members[row][k] }
  }

  for k in 0..8 {
    found |= if merged[k] != 0 { u8(1) << k } else { 0 }
  }

  found == 0
}

// Returns the counts of a quad's four values, in 16 bits each. `odd` and `upper` are the bytes that
// have bit 0 and bit 1. No count is over 4,096, so none carries into the next.
inline fn count_quad(quad: Members, odd: Members, upper: Members) -> u64 {
  var sums = [[u64(0); 8]; 4]
  for row in 0..8 {
    for k in 0..8 {
      sums[0][k] += u64(quad[row][k].count_ones())
      sums[1][k] += u64((quad[row][k] & odd[row][k]).count_ones())
      sums[2][k] += u64((quad[row][k] & upper[row][k]).count_ones())
      sums[3][k] += u64((quad[row][k] & odd[row][k] & upper[row][k]).count_ones())
    }
  }

  var packed = [u64(0); 8], total = u64(0)
  for k in 0..8 {
    packed[k] = sums[0][k] | (sums[1][k] << 16) | (sums[2][k] << 32) | (sums[3][k] << 48)
  }

  for k in 0..8 { total += packed[k] }

  // Each sum also took in the values that have more bits set, so take those away.
  total -= total >> 32
  total - ((total >> 16) & 0x0000_ffff_0000_ffff)
}
