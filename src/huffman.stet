// Writes and reads a short run of bytes in a Huffman code. Numbers are little-endian.
//
//   4 bytes       a bit for each group of eight byte values, set if any of them has a code
//   4 bytes each  the eight code lengths of each such group, in four bits each, lowest first
//   2 bytes x 4   the position in bits at which each lane's codes end
//   the rest      the codes, highest bit first, padded with zeros to a whole byte
//
// Codes are canonical: shorter ones come first, and then those of lower values. A lane is a quarter
// of the bytes, and the last one also has the remainder. Knowing where each starts lets the decoder
// work on all four at once.
import masks
import cpu/simd512
import ./canonical { ByLength, count_by_length, list_values, used_values }
import ./code_lengths { Lengths, max_length }
import ./code_reader { Position, Reader, lanes }
import ./code_writer { Code, Cursor, Stream, run_size }
import ./counting
import ./processor { Vectors }

pub const max_input = counting.segment_size

// Returns the exact number of bytes that `encode` adds, given the quads of values that occur and
// the bits that the codes take. A group is two quads.
pub fn encoded_size(quads: u64, bits: Size) -> Size {
  groups = ((quads | (quads >> 1)) & 0x5555_5555_5555_5555).count_ones()
  4 + 4 * groups + 2 * lanes + bits.ceil_div(8)
}

// Every byte has to have a code. `stream` is only working memory.
pub simd fn encode(
  bytes: [u8],
  lengths: Lengths,
  vectors: Vectors,
  edit stream: Stream,
  edit out: List<u8>,
) {
  require bytes.size <= max_input

  simd512.enable()
  write_lengths(lengths, edit out)

  // If no two values have the same six low bits, those are enough to look up a code.
  (used, values) = (used_values(lengths), list_values(lengths))
  shared = (used[0] & used[1]) | (used[2] & used[3]) | ((used[0] | used[1]) & (used[2] | used[3]))
  by_rows = vectors is :wide and bytes.size == lanes * run_size
  is_folded = by_rows and shared == 0

  var code = Code {}, next = first_codes(count_by_length(lengths))
  for value in values.items[..values.count] {
    (at, length) = (if is_folded { value & 63 } else { value }, lengths[value])
    code.lengths[at] = length
    code.bits[at] = next[length]
    next[length] += 1
  }

  var cursor = Cursor {}
  for lane in 0..lanes {
    (start, end) = lane_range(bytes.size, lane)
    if bytes.size == lanes * run_size and values.pair(lengths) is some((_, one)) {
      cursor.write_bits(bytes[start..end], one, edit stream)
    } else if is_folded {
      code_writer.write_rows<1>(edit cursor, bytes[start..end], code, edit stream)
    } else if by_rows {
      code_writer.write_rows<4>(edit cursor, bytes[start..end], code, edit stream)
    } else {
      cursor.write(bytes[start..end], code, edit stream)
    }

    out.put_le16(u16(cursor.position))
  }

  out.extend(stream[..cursor.position.ceil_div(8)])
}

inline fn first_codes(counts: ByLength) -> ByLength {
  var first = [u16(0); max_length + 1]
  for length in 2..=max_length { first[length] = 2 * (first[length - 1] + counts[length - 1]) }
  first
}

// Fills `to`, and returns how much of the input that took, or none if the input is damaged.
pub fn decode(input: [u8], edit reader: Reader, edit to: [u8]) -> Size? {
  require to.size <= max_input
  claim if result is some(size) { size <= input.size }

  (lengths, ends_at) = try read_lengths(input)
  var ends: [Position; lanes] = [0; lanes]
  for lane in 0..lanes {
    ends[lane] = try Position.of(try input.le16(ends_at + 2 * lane))
  }

  stream_at = ends_at + 2 * lanes
  used = stream_at + ends[lanes - 1].ceil_div(8)
  stream = try input.slice(stream_at, used)
  is_a_bit_each = to.size == max_input and ends == [1024, 2048, 3072, 4096]
  if is_a_bit_each and two_values(lengths) is some((zero, one)) {
    code_reader.read_bits(stream, zero, one, edit to)
    return used
  }

  if reader.set_code(lengths) and reader.read(lengths, stream, ends, edit to) { used } else { none }
}

simd fn two_values(lengths: Lengths) -> (u8, u8)? { list_values(lengths).pair(lengths) }

inline fn lane_range(size: Size, lane: Int) -> (Size, Size) {
  (lane * (size / lanes), if lane == lanes - 1 { size } else { (lane + 1) * (size / lanes) })
}

inline fn write_lengths(lengths: Lengths, edit out: List<u8>) {
  var nibbles = [u8(0); 128]
  for k in 0..128 { nibbles[k] = lengths[2 * k] | (lengths[2 * k + 1] << 4) }

  groups = masks.bitmask_x32(group => nibbles.load_le32(4 * group) != 0)
  out.put_le32(groups)
  var left = u64(groups)
  while left != 0 {
    out.put_le32(nibbles.load_le32(4 * masks.first_set_bit(left)))
    left = masks.clear_first_set_bit(left)
  }
}

// Returns the lengths and where they end.
simd fn read_lengths(input: [u8]) -> (Lengths, Size)? {
  var groups = u64(try input.le32(0)), nibbles = [u8(0); 128], at: Size = 4
  while groups != 0 {
    nibbles.store_le32(4 * masks.first_set_bit(groups), try input.le32(at))
    groups = masks.clear_first_set_bit(groups)
    at += 4
  }

  var lengths: Lengths = [0; 256], longest = u8(0)
  for k in 0..128 {
    (even, odd) = (nibbles[k] & 15, nibbles[k] >> 4)
    longest = max(longest, max(even, odd))
    lengths[2 * k] = min(even, max_length)
    lengths[2 * k + 1] = min(odd, max_length)
  }

  if longest <= max_length { (lengths, at) } else { none }
}
