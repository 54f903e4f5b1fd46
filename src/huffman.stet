// Writes and reads a short run of bytes in a Huffman code. Numbers are little-endian.
//
//   4 bytes       a bit for each group of eight byte values, set if any of them has a code
//   4 bytes each  the eight code lengths of each such group, in four bits each, lowest first
//   2 bytes x 4   the position in bits at which each lane's codes end
//   the rest      the codes, highest bit first, padded with zeros to a whole byte
//
// Codes are canonical: shorter ones come first, and then those of lower values. A lane is a quarter
// of the bytes, and the last one also has the remainder. Knowing where each starts lets the decoder
// work on all four at once.
import chip { VectorWidth }
import masks
import cpu/simd512
import ./code_lengths { Lengths, max_length }
import ./code_writer { Code, Cursor, Stream, run_size }
import ./counting

pub const max_input = counting.segment_size

const lanes = 4
const table_size = 1 << max_length
const max_bits = max_input * max_length

// This many codes fit in a word, beside up to seven bits of a byte that's partly used.
const codes_per_word = 5

// Returns the exact number of bytes that `encode` adds, given the quads of values that occur and
// the bits that the codes take. A group is two quads.
pub fn encoded_size(quads: u64, bits: Size) -> Size {
  groups = ((quads | (quads >> 1)) & 0x5555_5555_5555_5555).count_ones()
  4 + 4 * groups + 2 * lanes + bits.ceil_div(8)
}

// Every byte has to have a code.
pub simd fn encode(bytes: [u8], lengths: Lengths, vectors: VectorWidth, edit out: List<u8>) {
  require bytes.size <= max_input

  simd512.enable()
  write_lengths(lengths, edit out)

  // If no two values have the same six low bits, those are enough to look up a code.
  used = used_values(lengths)
  count = used.sum(quarter => quarter.count_ones())
  by_rows = vectors is :bytes64 and bytes.size == lanes * run_size
  is_folded = by_rows and (used[0] | used[1] | used[2] | used[3]).count_ones() == count

  var code = Code {}, next = first_codes(count_by_length(lengths)), highest = u8(0)
  each_used(used, value => {
    (at, length) = (if is_folded { value & 63 } else { value }, lengths[value])
    code.lengths[at] = length
    code.bits[at] = u16(next[length])
    next[length] += 1
    highest = value
  })

  var stream: Stream = [0; code_writer.stream_size], cursor = Cursor {}
  for lane in 0..lanes {
    (start, end) = lane_range(bytes.size, lane)
    if count == 2 and bytes.size == lanes * run_size {
      cursor.write_bits(bytes[start..end], highest, edit stream)
    } else if is_folded {
      code_writer.write_rows<1>(edit cursor, bytes[start..end], code, edit stream)
    } else if by_rows {
      code_writer.write_rows<4>(edit cursor, bytes[start..end], code, edit stream)
    } else {
      cursor.write(bytes[start..end], code, edit stream)
    }

    out.put_le16(u16(cursor.position))
  }

  out.extend(stream[..cursor.position.ceil_div(8)])
}

// Returns a bit for each value that has a code.
inline fn used_values(lengths: Lengths) -> [u64; 4] {
  var used = [u64(0); 4]
  for quarter in 0..4 {
    used[quarter] = masks.bitmask_x64(k => lengths[64 * quarter + k] != 0)
  }

  used
}

inline fn each_used(used: [u64; 4], visit: fn(u8)) {
  for quarter in 0..4 {
    var left = used[quarter]
    while left != 0 {
      visit(u8(64 * quarter + masks.first_set_bit(left)))
      left = masks.clear_first_set_bit(left)
    }
  }
}

type ByLength = [Int; max_length + 1]

inline fn count_by_length(lengths: Lengths) -> ByLength {
  var counts = [0; max_length + 1]
  for length in 1..=max_length {
    for quarter in 0..4 {
      counts[length] += masks.bitmask_x64(k => lengths[64 * quarter + k] == u8(length)).count_ones()
    }
  }

  counts
}

inline fn first_codes(counts: ByLength) -> ByLength {
  var first = [0; max_length + 1]
  for length in 2..=max_length { first[length] = 2 * (first[length - 1] + counts[length - 1]) }
  first
}

// Fills `to`, and returns how much of the input that took, or none if the input is damaged.
pub fn decode(input: [u8], edit to: [u8]) -> Size? {
  require to.size <= max_input
  claim if result is some(size) { size <= input.size }

  (lengths, ends_at) = try read_lengths(input)
  var positions = [0; lanes], ends = [0; lanes]
  for lane in 0..lanes {
    ends[lane] = try input.le16(ends_at + 2 * lane)
    if lane > 0 { positions[lane] = ends[lane - 1] }
  }

  if ends.any(end => end > max_bits) { return none }
  stream_at = ends_at + 2 * lanes
  used = stream_at + ends[lanes - 1].ceil_div(8)

  // There's room for a damaged lane to run on past its end, so that the loop needn't look for that.
  var stream = [u8(0); 1 << 13]
  stream[..used - stream_at].copy_from(try input.slice(stream_at, used))

  var table = [u16(0); table_size]
  if not fill_table(lengths, edit table) { return none }

  lane_size = to.size / lanes
  words = lane_size / codes_per_word
  for word in 0..words {
    // No entry moves a lane on by more than 15 bits, so even a damaged one stays inside `stream`.
    invariant every position in positions { 0 <= position <= max_bits + 15 * codes_per_word * word }

    for lane in 0..lanes {
      at = lane * lane_size + word * codes_per_word
      read_codes(stream, table, edit positions[lane], edit to[at..at + codes_per_word])
    }
  }

  for lane in 0..lanes {
    (start, end) = lane_range(to.size, lane)
    var position = positions[lane]
    for at in start + words * codes_per_word..end {
      read_codes(stream, table, edit position, edit to[at..at + 1])
    }

    if position != ends[lane] { return none }
  }

  used
}

inline fn read_codes(stream: [u8], table: [u16; table_size], edit position: Int, edit to: [u8]) {
  var window = stream.load_be64(position >> 3) <<% (position & 7)
  for k in 0..to.size {
    entry = table[window >> (64 - max_length)]
    to[k] = u8(entry >> 8)
    window <<%= entry & 15
    position += entry & 15
  }
}

inline fn lane_range(size: Size, lane: Int) -> (Size, Size) {
  (lane * (size / lanes), if lane == lanes - 1 { size } else { (lane + 1) * (size / lanes) })
}

// The table has an entry for every string of `max_length` bits, about the code that it starts with:
// the value in its high byte, and the length in its low one. Returns false unless the codes fill
// the table exactly.
fn fill_table(lengths: Lengths, edit table: [u16; table_size]) -> Bool {
  var next = first_slots(lengths)
  for value, length in lengths {
    if length == 0 { continue }
    end = next[length] + (table_size >> length)
    if end > table_size { return false }
    table[next[length]..end].fill(u16(value << 8) | length)
    next[length] = end
  }

  next[max_length] == table_size
}

// Returns where in the table the codes of each length start.
inline fn first_slots(lengths: Lengths) -> [Int; max_length + 1] {
  var shares = [0; max_length + 1], first = [0; max_length + 1]
  for length in lengths { shares[length] += table_size >> length }
  for length in 2..=max_length { first[length] = first[length - 1] + shares[length - 1] }
  first
}

inline fn write_lengths(lengths: Lengths, edit out: List<u8>) {
  var nibbles = [u8(0); 128]
  for k in 0..128 { nibbles[k] = lengths[2 * k] | (lengths[2 * k + 1] << 4) }

  groups = masks.bitmask_x32(group => nibbles.load_le32(4 * group) != 0)
  out.put_le32(groups)
  var left = u64(groups)
  while left != 0 {
    out.put_le32(nibbles.load_le32(4 * masks.first_set_bit(left)))
    left = masks.clear_first_set_bit(left)
  }
}

// Returns the lengths and where they end.
fn read_lengths(input: [u8]) -> (Lengths, Size)? {
  groups = try input.le32(0)
  var lengths: Lengths = [0; 256], at: Size = 4
  for group in 0..32 {
    if (groups >> group) & 1 == 0 { continue }
    packed = try input.le32(at)
    at += 4
    for k in 0..8 {
      length = u8((packed >> (4 * k)) & 15)
      if length > max_length { return none }
      lengths[8 * group + k] = length
    }
  }

  (lengths, at)
}
