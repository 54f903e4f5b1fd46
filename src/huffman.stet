// Writes and reads a short run of bytes in a Huffman code. Numbers are little-endian.
//
//   4 bytes       a bit for each group of eight byte values, set if any of them has a code
//   4 bytes each  the eight code lengths of each such group, in four bits each, lowest first
//   2 bytes x 4   the position in bits at which each lane's codes end
//   the rest      the codes, highest bit first, padded with zeros to a whole byte
//
// Codes are canonical: shorter ones come first, and then those of lower values. A lane is a quarter
// of the bytes, and the last one also has the remainder. Knowing where each starts lets the decoder
// work on all four at once.
import ./code_lengths { Lengths, max_length }
import ./counting

pub const max_input = counting.segment_size

const lanes = 4
const table_size = 1 << max_length
const max_bits = max_input * max_length

// This many codes fit in a word, beside up to seven bits of a byte that's partly used.
const codes_per_word = 5

// Returns the exact number of bytes that `encode` adds, given the quads of values that occur and
// the bits that the codes take. A group is two quads.
pub fn encoded_size(quads: u64, bits: Size) -> Size {
  groups = ((quads | (quads >> 1)) & 0x5555_5555_5555_5555).count_ones()
  4 + 4 * groups + 2 * lanes + bits.ceil_div(8)
}

// Every byte has to have a code.
pub fn encode(bytes: [u8], lengths: Lengths, edit out: List<u8>) {
  require bytes.size <= max_input

  write_lengths(lengths, edit out)

  var codes = [u16(0); 256], next = first_slots(lengths)
  for value, length in lengths {
    if length == 0 { continue }
    codes[value] = u16(next[length] >> (max_length - length))
    next[length] += table_size >> length
  }

  var stream = [u8(0); max_bits / 8 + 8], pending = u64(0), position = 0
  for lane in 0..lanes {
    (start, end) = lane_range(bytes.size, lane)
    var at = start
    while at < end {
      // The codes are joined by themselves first, so that this needn't wait for the last word.
      var joined = u64(0), joined_bits = 0
      if at + codes_per_word <= end {
        for k in 0..codes_per_word {
          byte = bytes[at + k]
          joined = (joined <<% lengths[byte]) | codes[byte]
          joined_bits += lengths[byte]
        }

        at += codes_per_word
      } else {
        (joined, joined_bits) = (u64(codes[bytes[at]]), Int(lengths[bytes[at]]))
        at += 1
      }

      // Older bits fall off the top of `pending`, once they've been stored.
      pending = (pending <<% joined_bits) | joined
      stream.store_be64(position >> 3, pending <<% (64 - (position & 7) - joined_bits))
      position += joined_bits
    }

    out.put_le16(u16(position))
  }

  out.extend(stream[..position.ceil_div(8)])
}

// Fills `to`, and returns how much of the input that took, or none if the input is damaged.
pub fn decode(input: [u8], edit to: [u8]) -> Size? {
  require to.size <= max_input
  claim if result is some(size) { size <= input.size }

  (lengths, ends_at) = try read_lengths(input)
  var positions = [0; lanes], ends = [0; lanes]
  for lane in 0..lanes {
    ends[lane] = try input.le16(ends_at + 2 * lane)
    if lane > 0 { positions[lane] = ends[lane - 1] }
  }

  if ends.any(end => end > max_bits) { return none }
  stream_at = ends_at + 2 * lanes
  used = stream_at + ends[lanes - 1].ceil_div(8)

  // There's room for a damaged lane to run on past its end, so that the loop needn't look for that.
  var stream = [u8(0); 1 << 13]
  stream[..used - stream_at].copy_from(try input.slice(stream_at, used))

  var table = [u16(0); table_size]
  if not fill_table(lengths, edit table) { return none }

  lane_size = to.size / lanes
  words = lane_size / codes_per_word
  for word in 0..words {
    // No entry moves a lane on by more than 15 bits, so even a damaged one stays inside `stream`.
    invariant every position in positions { 0 <= position <= max_bits + 15 * codes_per_word * word }

    for lane in 0..lanes {
      at = lane * lane_size + word * codes_per_word
      read_codes(stream, table, edit positions[lane], edit to[at..at + codes_per_word])
    }
  }

  for lane in 0..lanes {
    (start, end) = lane_range(to.size, lane)
    var position = positions[lane]
    for at in start + words * codes_per_word..end {
      read_codes(stream, table, edit position, edit to[at..at + 1])
    }

    if position != ends[lane] { return none }
  }

  used
}

inline fn read_codes(stream: [u8], table: [u16; table_size], edit position: Int, edit to: [u8]) {
  var window = stream.load_be64(position >> 3) <<% (position & 7)
  for k in 0..to.size {
    entry = table[window >> (64 - max_length)]
    to[k] = u8(entry >> 8)
    window <<%= entry & 15
    position += entry & 15
  }
}

inline fn lane_range(size: Size, lane: Int) -> (Size, Size) {
  (lane * (size / lanes), if lane == lanes - 1 { size } else { (lane + 1) * (size / lanes) })
}

// The table has an entry for every string of `max_length` bits, about the code that it starts with:
// the value in its high byte, and the length in its low one. Returns false unless the codes fill
// the table exactly.
fn fill_table(lengths: Lengths, edit table: [u16; table_size]) -> Bool {
  var next = first_slots(lengths)
  for value, length in lengths {
    if length == 0 { continue }
    end = next[length] + (table_size >> length)
    if end > table_size { return false }
    table[next[length]..end].fill(u16(value << 8) | length)
    next[length] = end
  }

  next[max_length] == table_size
}

// Returns where in the table the codes of each length start.
inline fn first_slots(lengths: Lengths) -> [Int; max_length + 1] {
  var shares = [0; max_length + 1], first = [0; max_length + 1]
  for length in lengths { shares[length] += table_size >> length }
  for length in 2..=max_length { first[length] = first[length - 1] + shares[length - 1] }
  first
}

fn used_groups(lengths: Lengths) -> u32 {
  var groups = u32(0)
  for group in 0..32 {
    var any_length = u8(0)
    for k in 0..8 { any_length |= lengths[8 * group + k] }
    groups |= u32(any_length != 0) << group
  }

  groups
}

fn write_lengths(lengths: Lengths, edit out: List<u8>) {
  groups = used_groups(lengths)
  out.put_le32(groups)
  for group in 0..32 {
    if (groups >> group) & 1 == 0 { continue }
    var packed = u32(0)
    for k in 0..8 { packed |= u32(lengths[8 * group + k]) << (4 * k) }
    out.put_le32(packed)
  }
}

// Returns the lengths and where they end.
fn read_lengths(input: [u8]) -> (Lengths, Size)? {
  groups = try input.le32(0)
  var lengths: Lengths = [0; 256], at: Size = 4
  for group in 0..32 {
    if (groups >> group) & 1 == 0 { continue }
    packed = try input.le32(at)
    at += 4
    for k in 0..8 {
      length = u8((packed >> (4 * k)) & 15)
      if length > max_length { return none }
      lengths[8 * group + k] = length
    }
  }

  (lengths, at)
}
