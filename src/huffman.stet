// Writes and reads a short run of bytes in a Huffman code. Numbers are little-endian.
//
//   4 bytes       a bit for each group of eight byte values, set if any of them has a code
//   4 bytes each  the eight code lengths of each such group, in four bits each, lowest first
//   2 bytes x 4   the position in bits at which each lane's codes end
//   the rest      the codes, highest bit first, padded with zeros to a whole byte
//
// Codes are canonical: shorter ones come first, and then those of lower values. A lane is a quarter
// of the bytes, and the last one also has the remainder. Knowing where each starts lets the decoder
// work on all four at once.
part proofs/huffman

import masks
import cpu/simd512
import ./bit_strings { ones, stream_bits }
import ./canonical {
  ByLength, count_by_length, has_codes, is_complete, list_values, message, used_values,
}
import ./code_lengths { Lengths, max_length }
import ./code_reader { Position, Reader, lane_start, lanes }
import ./code_writer { Code, Cursor, Script, Stream, run_size }
import ./counting
import ./processor { Vectors }

pub const max_input = counting.segment_size

// The input starts with these bytes, in the code that has these lengths.
pub spec fn spells(input: [u8], lengths: Lengths, bytes: [u8]) -> Bool {
  is_complete(lengths)
    and has_codes(lengths, bytes)
    and has_lengths(input, lengths)
    and size_in(input) <= input.size
    and (every lane in 0..lanes {
      end_in(input, lane) == message(lengths, bytes[..lane_start(bytes.size, lane + 1)]).size
    })
    and message(lengths, bytes)
      .is_prefix_of(stream_bits(input[table_size(input) + 2 * lanes..size_in(input)]))
}

// How much of the input that takes.
pub spec fn size_in(input: [u8]) -> Int {
  table_size(input) + 2 * lanes + end_in(input, lanes - 1).ceil_div(8)
}

spec fn end_in(input: [u8], lane: Int) -> Int {
  Int(input.le16(table_size(input) + 2 * lane) else 0)
}

spec fn has_lengths(input: [u8], lengths: Lengths) -> Bool {
  table_size(input) <= input.size and every k in 0..128 {
    two_lengths(input, k) == lengths[2 * k] + 16 * lengths[2 * k + 1]
  }
}

spec fn two_lengths(input: [u8], k: Int) -> u8 {
  opaque

  if not has_bit(groups_in(input), k / 4) { return 0 }
  input.get(4 + 4 * ones(groups_in(input), k / 4) + k % 4) else 0
}

spec fn table_size(input: [u8]) -> Int { 4 + 4 * ones(groups_in(input), 32) }

spec fn groups_in(input: [u8]) -> u64 { u64(input.le32(0) else 0) }

// Returns the exact number of bytes that `encode` adds, given the quads of values that occur and
// the bits that the codes take. A group is two quads.
pub fn encoded_size(quads: u64, bits: Size) -> Size {
  groups = ((quads | (quads >> 1)) & 0x5555_5555_5555_5555).count_ones()
  4 + 4 * groups + 2 * lanes + bits.ceil_div(8)
}

// `stream` is only working memory.
pub simd fn encode(
  bytes: [u8],
  lengths: Lengths,
  vectors: Vectors,
  edit stream: Stream,
  edit out: List<u8>,
) {
  require bytes.size <= max_input
  proved require has_codes(lengths, bytes)
  claim (old out).is_prefix_of(out)
  claim spells(out[old out.size..], lengths, bytes)
    and size_in(out[old out.size..]) == out.size - old out.size

  simd512.enable()
  write_lengths(lengths, edit out)
  spec table = out[old out.size..]
  ends = write_codes(bytes, lengths, vectors, edit stream)
  for lane, end in ends {
    invariant out.size == old out.size + table.size + 2 * lane
      and (old out + table).is_prefix_of(out)

    out.put_le16(end)
  }

  out.extend(stream[..Int(ends[lanes - 1]).ceil_div(8)])
  proof parts_spell(out[old out.size..], table, ends, stream, lengths, bytes)
}

// Returns the position at which each lane ends.
inline fn write_codes(
  bytes: [u8],
  lengths: Lengths,
  vectors: Vectors,
  edit stream: Stream,
) -> [u16; lanes] {
  proved require bytes.size <= max_input, has_codes(lengths, bytes)
  claim is_complete(lengths) and are_written(lengths, bytes, result, stream)

  // If no two values have the same six low bits, those are enough to look up a code.
  (used, values) = (used_values(lengths), list_values(lengths))
  shared = (used[0] & used[1]) | (used[2] & used[3]) | ((used[0] | used[1]) & (used[2] | used[3]))
  by_rows = vectors is :wide and bytes.size == lanes * run_size
  is_folded = by_rows and shared == 0
  mask: u8 = if is_folded { 63 } else { 255 }
  proof values_stay_apart(lengths, used, mask)
  code = make_code(lengths, values, mask)
  pair = if bytes.size == lanes * run_size { values.pair(lengths) } else { none }

  spec bits = message(lengths, bytes)
  proof canonical.short_message(lengths, bytes[..0])
  var cursor = Cursor {}, ends = [u16(0); lanes]
  for lane in 0..lanes {
    invariant cursor.has_written(bits, stream)
      and cursor.position == position_of(lengths, bytes, lane_start(bytes.size, lane))
    invariant every done in 0..lane {
      ends[done] == position_of(lengths, bytes, lane_start(bytes.size, done + 1))
    }

    (start, end) = lane_range(bytes.size, lane)
    run = bytes[start..end]
    spec script = script_of(lengths, bytes, start, end)
    proof code_follows_the_script(lengths, bytes, start, end, code, mask)
    if pair is some((zero, one)) {
      proof script_of_a_pair(lengths, zero, one, bytes, start, end)
      cursor.write_bits(run, one, edit stream, proof_only(script))
    } else if is_folded {
      code_writer.write_rows<1>(edit cursor, run, code, edit stream, proof_only(script))
    } else if by_rows {
      code_writer.write_rows<4>(edit cursor, run, code, edit stream, proof_only(script))
    } else {
      cursor.write(run, code, edit stream, proof_only(script))
    }

    ends[lane] = u16(cursor.position)
  }

  ends
}

// Each value's code goes where its bits in the mask say.
inline fn make_code(lengths: Lengths, values: canonical.Values, mask: u8) -> Code {
  proved require values.are_listed(lengths, 256), are_apart(lengths, mask)
  claim is_complete(lengths) and has_entries(result, lengths, mask, 256)

  var code = Code {}, next = first_codes(lengths)
  for i, value in values.items[..values.count] {
    invariant has_entries(code, lengths, mask, values.after(i))
    invariant every length in 1..=max_length {
      next[length]
        == canonical.first_code(lengths, length)
          + canonical.count_below(lengths, length, values.after(i))
    }

    prove every length in 1..=max_length {
      canonical.count_below(lengths, length, values.after(i))
        == canonical.count_below(lengths, length, value)
    }

    proof canonical.code_fits(lengths, value)
    length = lengths[value]
    code.lengths[value & mask] = length
    code.bits[value & mask] = next[length]
    next[length] +%= 1
  }

  code
}

// Nothing is proved about how the lengths were chosen, so this checks that a decoder can use them.
inline fn first_codes(lengths: Lengths) -> ByLength {
  claim is_complete(lengths)
  claim every length in 1..=max_length { result[length] == canonical.first_code(lengths, length) }

  counts = count_by_length(lengths)
  var first = [u16(0); max_length + 1]
  for length in 2..max_length + 1 { first[length] = 2 * (first[length - 1] + counts[length - 1]) }

  if first[max_length] + counts[max_length] != 1 << max_length {
    panic("every string of bits starts with one code")
  }

  first
}

// Fills `to`, and returns how much of the input that took, or none if the input is damaged.
pub fn decode(input: [u8], edit reader: Reader, edit to: [u8]) -> Size? {
  require to.size <= max_input
  claim if result is some(size) { size <= input.size }
  claim every code: Lengths {
    every original: List<u8> {
      if original.size == to.size and spells(input, code, original) {
        result == size_in(input) and to == original
      }
    }
  }

  prove every code: Lengths {
    every original: List<u8> {
      if original.size == to.size and spells(input, code, original) { has_ends(input) }
    }
  } by {
    ends_are_positions(input, code, original)
  }

  (lengths, ends_at) = try read_lengths(input)
  ends = try read_ends(input, ends_at)
  stream_at = ends_at + 2 * lanes
  used = stream_at + ends[lanes - 1].ceil_div(8)
  stream = try input.slice(stream_at, used)

  if read_codes(lengths, stream, ends, edit reader, edit to) { used } else { none }
}

inline fn read_ends(input: [u8], at: Size) -> [Position; lanes]? {
  proved require at == table_size(input)
  claim if result is some(ends) {
    every lane in 0..lanes { ends[lane] == end_in(input, lane) }
  } else {
    not has_ends(input)
  }

  var ends: [Position; lanes] = [0; lanes]
  for lane in 0..lanes { ends[lane] = try Position.of(try input.le16(at + 2 * lane)) }

  ends
}

inline fn read_codes(
  lengths: Lengths,
  stream: [u8],
  ends: [Position; lanes],
  edit reader: Reader,
  edit to: [u8],
) -> Bool {
  require to.size <= max_input, stream.size == ends[lanes - 1].ceil_div(8)
  claim every original: List<u8> {
    if original.size == to.size
        and is_complete(lengths)
        and code_reader.spells(stream, ends, lengths, original) {
      result and to == original
    }
  }

  is_a_bit_each = to.size == max_input and ends == [1024, 2048, 3072, 4096]
  if is_a_bit_each and two_values(lengths) is some((zero, one)) {
    code_reader.read_bits(stream, zero, one, edit to)

    return true
  }

  reader.set_code(lengths) and reader.read(lengths, stream, ends, edit to)
}

simd fn two_values(lengths: Lengths) -> (u8, u8)? {
  claim if result is some((zero, one)) { canonical.is_pair(lengths, zero, one) }

  list_values(lengths).pair(lengths)
}

inline fn lane_range(size: Size, lane: Int) -> (Size, Size) {
  (lane * (size / lanes), if lane == lanes - 1 { size } else { (lane + 1) * (size / lanes) })
}

inline fn write_lengths(lengths: Lengths, edit out: List<u8>) {
  claim (old out).is_prefix_of(out) and has_lengths(out[old out.size..], lengths)
  claim table_size(out[old out.size..]) == out.size - old out.size

  var nibbles = [u8(0); 128]
  for k in 0..128 { nibbles[k] = lengths[2 * k] | (lengths[2 * k + 1] << 4) }

  groups = masks.bitmask_x32(group => nibbles.load_le32(4 * group) != 0)
  out.put_le32(groups)
  var left = u64(groups)
  spec var done = 0
  while left != 0 {
    invariant has_groups(out[old out.size..], nibbles, groups, done)
      and out.size == old out.size + 4 + 4 * ones(groups, done)

    group = masks.first_set_bit(left)
    proof next_group(groups, left, done, group)
    out.put_le32(nibbles.load_le32(4 * group))
    left = masks.clear_first_set_bit(left)
    spec done = group + 1
  }

  proof next_group(groups, left, done, 32)
  prove every k in 0..128 { two_lengths(out[old out.size..], k) == nibbles[k] } by {
    prove has_bit(groups, k / 4) == (nibbles.load_le32(4 * (k / 4)) != 0)
    prove k / 4 < done or not has_bit(left, k / 4)
  }
}

// Returns the lengths and where they end.
simd fn read_lengths(input: [u8]) -> (Lengths, Size)? {
  claim if result is some((_, end)) { end == table_size(input) }
  claim every code: Lengths {
    if has_lengths(input, code) { result is some((lengths, _)) and lengths == code }
  }

  (nibbles, end) = try read_nibbles(input)
  var lengths: Lengths = [0; 256], longest = u8(0)
  for k in 0..128 {
    invariant every value in 0..2 * k { lengths[value] == min(nibble(nibbles, value), max_length) }

    (even, odd) = (nibbles[k] & 15, nibbles[k] >> 4)
    longest = max(longest, max(even, odd))
    lengths[2 * k] = min(even, max_length)
    lengths[2 * k + 1] = min(odd, max_length)
  }

  if longest <= max_length { (lengths, end) } else { none }
}

inline fn read_nibbles(input: [u8]) -> ([u8; 128], Size)? {
  claim if result is some((nibbles, end)) {
    end == table_size(input) and every k in 0..128 { nibbles[k] == two_lengths(input, k) }
  } else {
    table_size(input) > input.size
  }

  groups = try input.le32(0)
  var left = u64(groups), nibbles = [u8(0); 128], at: Size = 4
  spec var done = 0
  while left != 0 {
    invariant are_left(groups, left, done) and at == 4 + 4 * ones(groups, done)
    invariant every k in 0..128 {
      nibbles[k] == if k < 4 * done { two_lengths(input, k) } else { 0 }
    }

    group = masks.first_set_bit(left)
    proof next_group(groups, left, done, group)
    proof ones_grow(groups, group + 1, 32)
    nibbles.store_le32(4 * group, try input.le32(at))

    left = masks.clear_first_set_bit(left)
    at += 4
    spec done = group + 1
  }

  proof next_group(groups, left, done, 32)
  (nibbles, at)
}
