// Counts how often each byte value occurs in each segment. It's most of the search's work.
part proofs/counting

import masks
import cpu/simd512
import ./bit_strings { ones }
import ./processor { Vectors }

pub const segment_size = 4096

pub type Counts = [u16; 256]

// A quad is four values in a row, from a multiple of 4. `quads` has a bit for each one that occurs.
pub data Tally { counts: Counts = [0; 256], quads: u64 = 0 }

// No value that occurs is left out.
pub spec fn Tally.covers(self, segment: [u8]) -> Bool {
  every byte in segment { @has(byte) }
}

pub spec fn Tally.has(self, value: u8) -> Bool { @counts[value] > 0 and has_bit(@quads, value / 4) }

pub spec fn segment_of(bytes: [u8], number: Int) -> [u8] {
  bytes.slice(number * segment_size, min((number + 1) * segment_size, bytes.size)) else []
}

// How many of each byte's lowest bits have to be told apart. Each one doubles the values to count.
pub type Detail = Int where 4 <= it <= 8

pub const full_detail = 8

// Without AVX-512, less detail would save nothing.
pub fn least_detail(vectors: Vectors) -> Detail {
  if vectors is :wide { 4 } else { full_detail }
}

// Fills in a tally for each segment. It may count a segment as if the bits past `detail` were 0.
pub fn count(bytes: [u8], vectors: Vectors, edit tallies: [Tally], detail: Detail = full_detail) {
  require tallies.size == bytes.size.ceil_div(segment_size)
  claim if detail == full_detail {
    every i, tally in tallies { tally.covers(segment_of(bytes, i)) }
  }

  whole = if vectors is :wide { bytes.size / segment_size } else { 0 }
  for i in whole..tallies.size {
    invariant every done in whole..i { tallies[done].covers(segment_of(bytes, done)) }

    tallies[i] = count_singly(bytes.chunk_up_to(i, segment_size))
  }

  if whole == 0 { return }

  match detail {
    4 => count_by_sets<4>(bytes, edit tallies[..whole])
    5 => count_by_sets<5>(bytes, edit tallies[..whole])
    6 => count_by_sets<6>(bytes, edit tallies[..whole])
    7 => count_by_sets<7>(bytes, edit tallies[..whole])
    else => count_by_sets<8>(bytes, edit tallies[..whole])
  }
}

// Counts into eight tables in turn, so that a run of one byte needn't wait on a single counter.
simd fn count_singly(segment: [u8]) -> Tally {
  claim result.covers(segment)

  var tables = [[u16(0); 256]; 8], counts = [u16(0); 256]
  for i in 0..segment.size / 8 {
    invariant every at in 0..8 * i { tables[at % 8][segment[at]] > 0 }

    for k in 0..8 { tables[k][segment[8 * i + k]] += 1 }
  }

  whole = segment.size / 8 * 8
  for i in whole..segment.size { counts[segment[i]] += 1 }

  for k in 0..8 {
    invariant every at in 0..segment.size {
      if at >= whole or at % 8 < k { counts[segment[at]] > 0 }
    }

    for value in 0..256 { counts[value] += tables[k][value] }
  }

  quads = masks.bitmask_x64(quad => {
    (counts[4 * quad] | counts[4 * quad + 1] | counts[4 * quad + 2] | counts[4 * quad + 3]) != 0
  })

  Tally { counts, quads }
}

// A set of a segment's bytes, with a bit for each. That's eight of AVX-512's registers.
type Members = [[u64; 8]; 8]

// `digits[d][n]` has the bytes whose digit `d` in base 4 is `n`, counting from the highest. The
// lowest digit is kept as the bytes that have each of its bits.
type Sets { digits: [[Members; 4]; 3], low_bits: [Members; 2] }

// The bytes that have a value are an intersection of four sets, so a few instructions count them.
// Filtered data has few values, which makes that several times faster than visiting each byte.
simd fn count_by_sets<detail>(bytes: [u8], edit tallies: [Tally]) {
  require tallies.size * segment_size <= bytes.size
  claim detail < full_detail or every i, tally in tallies { tally.covers(segment_of(bytes, i)) }

  simd512.enable()
  var sets = Sets { digits: [[[[0; 8]; 8]; 4]; 3], low_bits: [[[0; 8]; 8]; 2] }
  for i in 0..tallies.size {
    invariant detail < full_detail
      or every done in 0..i { tallies[done].covers(segment_of(bytes, done)) }

    fill<detail>(edit sets, bytes[i * segment_size..(i + 1) * segment_size])
    count_sets<detail>(sets, edit tallies[i])
  }
}

inline fn count_sets<detail>(sets: Sets, edit tally: Tally) {
  claim detail < full_detail or every value: u8 {
    if sets.has(value) { tally.has(value) }
  }

  for value in 0..256 { tally.counts[value] = 0 }
  tally.quads = 0

  // A group is sixteen values. Most are empty, so go down through the digits to skip those.
  var groups = u64(0)
  for first in 0..max(1, (1 << detail) / 64) {
    invariant detail < full_detail or every value: u8 {
      if value < 64 * first and sets.has(value) { has_bit(groups, value / 16) }
    }

    proof digits_of_members(sets)
    if detail <= 6 or not is_empty(sets.digits[0][first]) { groups |= u64(15) << (4 * first) }
  }

  groups &= (u64(1) << (1 << (detail - 4))) - 1
  while groups != 0 {
    invariant detail < full_detail
      or groups < 1 << 16 and every value: u8 {
        if sets.has(value) { tally.has(value) or has_bit(groups, value / 16) }
      }

    count_group<detail>(sets, masks.first_set_bit(groups) & 15, edit tally)
    groups = masks.clear_first_set_bit(groups)
  }
}

inline fn count_group<detail>(sets: Sets, group: Int, edit tally: Tally) {
  proved require 0 <= group < 16
  claim detail < full_detail or has_counted(sets, old tally, tally, 16 * group, 16 * group + 16)

  var sixteen = sets.digits[1][group % 4]
  if detail > 6 { sixteen = both(sixteen, sets.digits[0][group / 4]) }
  if detail > 4 and is_empty(sixteen) { return }

  for third in 0..4 {
    invariant detail < full_detail
      or has_counted(sets, old tally, tally, 16 * group, 16 * group + 4 * third)

    var four = sets.digits[2][third]
    if detail > 4 { four = both(four, sixteen) }
    if is_empty(four) { continue }
    quad = 4 * group + third
    packed = count_quad(four, sets.low_bits[0], sets.low_bits[1])
    prove detail < full_detail or every value: u8 {
      if value / 4 == quad and sets.has(value) { field(packed, value % 4) > 0 }
    }

    tally.quads |= u64(1) << quad
    tally.counts[4 * quad] = u16.wrap(packed)
    tally.counts[4 * quad + 1] = u16.wrap(packed >> 16)
    tally.counts[4 * quad + 2] = u16.wrap(packed >> 32)
    tally.counts[4 * quad + 3] = u16.wrap(packed >> 48)
  }
}

// Which bit stands for which byte doesn't matter, as long as it's the same in every set. So this
// transposes the bits of eight rows, without moving anything along a row.
inline fn fill<detail>(edit sets: Sets, segment: [u8]) {
  require segment.size == segment_size
  claim detail < full_detail or every at in 0..segment_size { sets.holds(at, segment[at]) }

  for part in 0..8 {
    spec before = sets
    rows = bit_rows<detail>(segment, part)
    set_part<detail>(edit sets, part, rows)
    if detail == full_detail {
      proof part_is_held(before, sets, segment, part, rows)
    }
  }
}

// Returns a row for each bit of a part's bytes.
inline fn bit_rows<detail>(segment: [u8], part: Int) -> Members {
  proved require 0 <= part < 8, segment.size == segment_size
  claim detail < full_detail or are_bit_rows(result, segment, part)

  var rows = [[u64(0); 8]; 8]
  for row in 0..8 {
    for k in 0..8 {
      rows[row][k] = segment.load_le64(512 * part + 64 * row + 8 * k)
    }
  }

  fours = exchanged(rows, 4, 0x0f0f_0f0f_0f0f_0f0f)
  pairs = exchanged(fours, 2, 0x3333_3333_3333_3333)
  singles = exchanged(pairs, 1, 0x5555_5555_5555_5555)
  var bits = singles
  for row in 1..8 {
    for k in 0..8 {
      bits[row][k] = if row < detail { singles[row][k].rotate_right(row) } else { 0 }
    }
  }

  if detail == full_detail {
    proof exchanges_transpose(segment, part, rows, fours, pairs, singles, bits)
  }

  bits
}

inline fn set_part<detail>(edit sets: Sets, part: Int, rows: Members) {
  proved require 0 <= part < 8
  claim detail < full_detail or is_set_from(old sets, sets, part, rows)

  for bit in 0..2 {
    for k in 0..8 { sets.low_bits[bit][part][k] = rows[bit][k] }
  }

  for digit in 0..3 {
    invariant detail < full_detail or has_digits(old sets, sets, part, rows, digit)

    if 6 - 2 * digit >= detail { continue }
    (high, low) = (rows[7 - 2 * digit], rows[6 - 2 * digit])
    for k in 0..8 { sets.digits[digit][0][part][k] = ~high[k] & ~low[k] }
    for k in 0..8 { sets.digits[digit][1][part][k] = ~high[k] & low[k] }
    for k in 0..8 { sets.digits[digit][2][part][k] = high[k] & ~low[k] }
    for k in 0..8 { sets.digits[digit][3][part][k] = high[k] & low[k] }
  }
}

// In each pair of rows that are `distance` apart, exchanges the second's bits in the mask with the
// first's that are outside it. To save a shift, it leaves the second rotated left by `distance`.
inline fn exchanged(rows: Members, distance: Int, mask: u64) -> Members {
  proved require distance == 1 or distance == 2 or distance == 4
  claim is_exchanged(rows, result, distance, mask)

  var mixed = [[u64(0); 8]; 8]
  for row in 0..8 {
    for k in 0..8 {
      (a, b) = (rows[row & ~distance][k], rows[row | distance][k].rotate_left(distance))
      mixed[row][k] = if row & distance == 0 {
        (a & mask) | (b & ~mask)
      } else {
        (a & ~mask) | (b & mask)
      }
    }
  }

  mixed
}

inline fn both(a: Members, b: Members) -> Members {
  claim every row in 0..8 {
    every k in 0..8 { result[row][k] == a[row][k] & b[row][k] }
  }

  var common = [[u64(0); 8]; 8]
  for row in 0..8 {
    for k in 0..8 { common[row][k] = a[row][k] & b[row][k] }
  }

  common
}

inline fn is_empty(members: Members) -> Bool {
  claim if result { is_blank(members) }

  var merged = [u64(0); 8], found = u8(0)
  for row in 0..8 {
    invariant every done in 0..row {
      every k in 0..8 { merged[k] != 0 or members[done][k] == 0 }
    }

    for k in 0..8 { merged[k] |= members[row][k] }
  }

  for k in 0..8 {
    found |= if merged[k] != 0 { u8(1) << k } else { 0 }
  }

  found == 0
}

// Returns the counts of a quad's four values, in 16 bits each. `odd` and `upper` are the bytes that
// have bit 0 and bit 1. No count is over 4,096, so none carries into the next.
inline fn count_quad(quad: Members, odd: Members, upper: Members) -> u64 {
  claim every low in 0..4 {
    every row in 0..8 {
      every k in 0..8 {
        with_digit(quad[row][k], upper[row][k], odd[row][k], low) == 0 or field(result, low) > 0
      }
    }
  } by {
    one_member_counts(Quad { quad, odd, upper }, low, row, k)
  }

  spec sets = Quad { quad, odd, upper }
  var sums = [[u64(0); 8]; 4]
  for row in 0..8 {
    for k in 0..8 {
      invariant every lane in 0..8 {
        sets.are_sums(sums, lane, if lane < k { row + 1 } else { row })
      }

      proof counts_add_up(quad[row][k], upper[row][k], odd[row][k])
      sums[0][k] += u64(quad[row][k].count_ones())
      sums[1][k] += u64((quad[row][k] & odd[row][k]).count_ones())
      sums[2][k] += u64((quad[row][k] & upper[row][k]).count_ones())
      sums[3][k] += u64((quad[row][k] & odd[row][k] & upper[row][k]).count_ones())
    }
  }

  var packed = [u64(0); 8], total = u64(0)
  for k in 0..8 {
    packed[k] = sums[0][k] | (sums[1][k] << 16) | (sums[2][k] << 32) | (sums[3][k] << 48)
  }

  for k in 0..8 {
    proof fields_add_up(sums[0][k], sums[1][k], sums[2][k], sums[3][k])
    total += packed[k]
  }

  proof fields_separate(
    total,
    sets.total(0, 8),
    sets.total(1, 8),
    sets.total(2, 8),
    sets.total(3, 8),
  )

  // Each sum also took in the values that have more bits set, so take those away.
  total -= total >> 32
  total - ((total >> 16) & 0x0000_ffff_0000_ffff)
}
