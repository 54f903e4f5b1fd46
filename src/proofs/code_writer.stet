part of code_writer

spec fn has_bits(stream: Stream, bits: [Bool], end: Int) -> Bool {
  0 <= end <= bits.size and every position in 0..end { bit_at(stream, position) == bits[position] }
}

// The word's lowest `count` bits are those that come just before `end`.
spec fn ends_with(bits: [Bool], end: Int, word: u64, count: Int) -> Bool {
  0 <= count <= 64
    and count <= end <= bits.size
    and every position in end - count..end { has_bit(word, end - 1 - position) == bits[position] }
}

// The word is just the codes of the bytes from `first` up to `end`.
pub spec fn is_piece(script: Script, first: Int, end: Int, word: u64, size: Int) -> Bool {
  0 <= first <= end < script.starts.size
    and script.starts[end] == script.starts[first] + size
    and fits(word, size)
    and ends_with(script.bits, script.starts[end], word, size)
}

proof fn joins(bits: [Bool], middle: Int, high: u64, size: Int, low: u64, count: Int) {
  require ends_with(bits, middle, high, size),
    ends_with(bits, middle + count, low, count),
    fits(low, count)
  claim ends_with(bits, middle + count, (high <<% count) | low, min(size + count, 64))
}

proof fn pieces_join(
  script: Script,
  first: Int,
  middle: Int,
  end: Int,
  high: u64,
  size: Int,
  low: u64,
  count: Int,
) {
  require is_piece(script, first, middle, high, size),
    is_piece(script, middle, end, low, count),
    size + count < 64
  claim is_piece(script, first, end, (high <<% count) | low, size + count)

  bit_strings.size_of_a_join(high, size, low, count)
}

// A word that's stored from the start of a byte has that byte's earlier bits too.
proof fn stores(
  bits: [Bool],
  before: Stream,
  after: Stream,
  start: Int,
  end: Int,
  word: u64,
  shift: Int,
) {
  require has_bits(before, bits, start), start < end, start / 8 + 8 <= stream_size
  require ends_with(bits, end, word, end - start / 8 * 8), shift == 64 - (end - start / 8 * 8)
  require after[..start / 8] == before[..start / 8], after.load_be64(start / 8) == word <<% shift
  claim has_bits(after, bits, end)

  bit_strings.bits_of_the_same_bytes(before, after, start / 8)
  bit_strings.bits_of_a_load(after, start / 8)
}

// A mask's lowest bit is the last of its first byte.
proof fn bit_of_a_mask(bytes: [u8], at: Int, mask: u64, k: Int) {
  require 0 <= at <= bytes.size - 8, bytes.load_le64(at) == mask, 0 <= k < 64
  claim 0 <= k ^ 7 < 64 and k ^ 7 ^ 7 == k and bit_at(bytes, 8 * at + k) == has_bit(mask, k ^ 7)

  prove k ^ 7 == k / 8 * 8 + 7 - k % 8
  prove u8.wrap(mask >> (8 * (k / 8))) == bytes[at + k / 8]
}

// The bits and the size of lane k, where a lane has this many codes.
spec fn Joined.bits(self, codes: Int, k: Int) -> u64 {
  opaque

  lane_of(@low, codes, k)
    | (lane_of(@high, codes, k) <<% if codes == 1 { 8 } else if codes == 2 { 16 } else { 32 })
}

spec fn Joined.count(self, codes: Int, k: Int) -> Int {
  opaque

  claim result >= 0

  Int(lane_of(@size, codes, k))
}

spec fn lane_of(row: [u8; 64], codes: Int, k: Int) -> u64 {
  match codes {
    1 if 0 <= k < 64 => u64(row[k])
    2 if 0 <= k < 32 => u64(row.load_le16(2 * k))
    4 if 0 <= k < 16 => u64(row.load_le32(4 * k))
    else => 0
  }
}

spec fn Joined.are_codes(self, codes: Int) -> Bool {
  codes > 0 and every k in 0..64 / codes { codes <= @count(codes, k) <= codes * max_length }
}

spec fn Joined.are_pieces(self, script: Script, at: Int, codes: Int) -> Bool {
  @are_codes(codes) and every k in 0..64 / codes {
    is_piece(script, at + codes * k, at + codes * k + codes, @bits(codes, k), @count(codes, k))
  }
}

// Each of the first `done` lanes is two of the other's.
spec fn Joined.joins(self, parts: Joined, codes: Int, done: Int) -> Bool {
  every k in 0..done {
    shift = parts.count(codes, 2 * k + 1)
    shift < 64
      and @bits(2 * codes, k) == (parts.bits(codes, 2 * k) <<% shift) | parts.bits(codes, 2 * k + 1)
      and @count(2 * codes, k) == parts.count(codes, 2 * k) + shift
  }
}

spec fn are_halves(fours: Joined, front: Pieces, back: Pieces, done: Int) -> Bool {
  every k in 0..min(done, 8) {
    front.bits[k] == fours.bits(4, 2 * k)
      and back.bits[k] == fours.bits(4, 2 * k + 1)
      and front.size[k] == fours.count(4, 2 * k)
      and back.size[k] == fours.count(4, 2 * k + 1)
  }
}

spec fn Pieces.is_joined(self, front: Pieces, back: Pieces) -> Bool {
  every k in 0..8 {
    @bits[k] == (front.bits[k] <<% (back.size[k] & 63)) | back.bits[k]
      and @size[k] == front.size[k] +% back.size[k]
  }
}

// The piece comes just before `end`, and `before` has the rest of the byte that it starts in.
spec fn follows(bits: [Bool], before: u64, piece: u64, size: Int, end: Int) -> Bool {
  opaque

  1 <= size <= word_bits
    and fits(piece, size)
    and ends_with(bits, end, piece, size)
    and ends_with(bits, end - size, before, (end - size) % 8)
}

// Storing the word at this place writes the bits up to `end`.
spec fn is_placed(bits: [Bool], start: Int, end: Int, word: u64, place: Int) -> Bool {
  0 <= start < end <= bits.size
    and place == start / 8
    and end <= 8 * place + 64
    and every position in 8 * place..end {
      has_bit(word.swap_bytes(), 8 * place + 63 - position) == bits[position]
    }
}

proof fn earlier_lanes_stay(before: Joined, after: Joined, codes: Int, lane: Int) {
  require codes == 2 or codes == 4, 0 <= lane < 64 / codes
  require every at in 0..codes * lane {
    after.low[at] == before.low[at]
      and after.high[at] == before.high[at]
      and after.size[at] == before.size[at]
  }

  claim every k in 0..lane {
    after.bits(codes, k) == before.bits(codes, k)
      and after.count(codes, k) == before.count(codes, k)
  }
}

proof fn singles_are_pieces(
  script: Script,
  bytes: [u8],
  code: Code,
  mask: u8,
  at: Int,
  singles: Joined,
) {
  require script.is_for(bytes, code, mask), 0 <= at <= bytes.size - 64
  require every k in 0..64 { singles.has_entry(k, code, bytes[at + k] & mask) }
  claim singles.are_pieces(script, at, 1)

  prove every k in 0..64 {
    singles.bits(1, k) == code.bits[bytes[at + k] & mask]
      and singles.count(1, k) == code.lengths[bytes[at + k] & mask]
  }
}

spec fn Joined.has_entry(self, k: Int, code: Code, value: u8) -> Bool {
  0 <= k < 64
    and @low[k] == u8.wrap(code.bits[value])
    and @high[k] == code.bits[value] >> 8
    and @size[k] == code.lengths[value]
}

proof fn halves_of_a_join(front: u32, back: u32, shift: u32) {
  require 1 <= shift < 32
  claim u64((front <<% shift) | back) | (u64(front >> ((32 - shift) & 31)) << 32)
    == (u64(front) <<% shift) | back
}

proof fn bits_at_the_top(bits: [Bool], place: Int, end: Int, word: u64, shift: Int, top: u64) {
  require ends_with(bits, end, word, end - 8 * place),
    shift == 64 - (end - 8 * place),
    shift < 64,
    top == word <<% shift
  claim every position in 8 * place..end {
    has_bit(top, 8 * place + 63 - position) == bits[position]
  }
}

proof fn swapped_twice(word: u64) { claim word.swap_bytes().swap_bytes() == word }

proof fn joined_are_pieces(script: Script, at: Int, codes: Int, parts: Joined, joined: Joined) {
  require codes == 1 or codes == 2,
    parts.are_pieces(script, at, codes),
    joined.joins(parts, codes, 32 / codes)
  claim joined.are_pieces(script, at, 2 * codes)

  prove every k in 0..32 / codes {
    2 * codes <= joined.count(2 * codes, k) <= 2 * codes * max_length
      and is_piece(
        script,
        at + 2 * codes * k,
        at + 2 * codes * k + 2 * codes,
        joined.bits(2 * codes, k),
        joined.count(2 * codes, k),
      )
  } by {
    (first, a, b) = (at + 2 * codes * k, 2 * k, 2 * k + 1)
    pieces_join(
      script,
      first,
      first + codes,
      first + 2 * codes,
      parts.bits(codes, a),
      parts.count(codes, a),
      parts.bits(codes, b),
      parts.count(codes, b),
    )
  }
}

proof fn lanes_of_a_row(
  script: Script,
  at: Int,
  fours: Joined,
  front: Pieces,
  back: Pieces,
  whole: Pieces,
  before: Words,
) {
  require 0 <= at < script.starts.size - 64, fours.are_pieces(script, at, 4)
  require are_halves(fours, front, back, 8), whole.is_joined(front, back)
  require ends_with(script.bits, script.starts[at], before[0], script.starts[at] % 8)
  require every k in 1..8 { before[k] == whole.bits[k - 1] }
  claim ends_with(script.bits, script.starts[at + 64], whole.bits[7], script.starts[at + 64] % 8)
  claim every k in 0..8 { is_a_lane(script, at + 8 * k, front, back, whole, before, k) } by {
    prove ends_with(
      script.bits,
      script.starts[at + 8 * k],
      before[k],
      script.starts[at + 8 * k] % 8,
    ) by {
      if k > 0 {
        prove ends_with(script.bits, script.starts[at + 8 * (k - 1) + 8], whole.bits[k - 1], 8)
      }
    }

    lane_of_a_row(script, at + 8 * k, front, back, whole, before, k)
  }

  prove every k in 0..8 {
    ends_with(script.bits, script.starts[at + 8 * k + 8], whole.bits[k], 8)
  } by {
    joins(
      script.bits,
      script.starts[at + 8 * k + 4],
      front.bits[k],
      front.size[k],
      back.bits[k],
      back.size[k],
    )
  }
}

// Lane k has the eight codes from `first` on, which can be placed whole or in halves.
spec fn is_a_lane(
  script: Script,
  first: Int,
  front: Pieces,
  back: Pieces,
  whole: Pieces,
  before: Words,
  k: Int,
) -> Bool {
  require 0 <= first < script.starts.size - 8, 0 <= k < 8

  (start, middle, end) = (script.starts[first], script.starts[first + 4], script.starts[first + 8])
  0 <= start
    and end <= script.bits.size
    and middle == start + front.size[k]
    and end == middle + back.size[k]
    and end == start + whole.size[k]
    and follows(script.bits, before[k], front.bits[k], front.size[k], middle)
    and follows(
      script.bits,
      (before[k] <<% (front.size[k] & 63)) | front.bits[k],
      back.bits[k],
      back.size[k],
      end,
    )
    and (whole.size[k] > word_bits
      or follows(script.bits, before[k], whole.bits[k], whole.size[k], end))
}

proof fn lane_of_a_row(
  script: Script,
  first: Int,
  front: Pieces,
  back: Pieces,
  whole: Pieces,
  before: Words,
  k: Int,
) {
  require 0 <= k < 8,
    whole.is_joined(front, back),
    4 <= front.size[k] <= 44,
    4 <= back.size[k] <= 44
  require is_piece(script, first, first + 4, front.bits[k], front.size[k])
  require is_piece(script, first + 4, first + 8, back.bits[k], back.size[k])
  require ends_with(script.bits, script.starts[first], before[k], script.starts[first] % 8)
  claim is_a_lane(script, first, front, back, whole, before, k)

  start = script.starts[first]
  joins(script.bits, start, before[k], start % 8, front.bits[k], front.size[k])
  if whole.size[k] <= word_bits {
    pieces_join(
      script,
      first,
      first + 4,
      first + 8,
      front.bits[k],
      front.size[k],
      back.bits[k],
      back.size[k],
    )
  }
}

proof fn placing(
  bits: [Bool],
  before: u64,
  piece: u64,
  size: u64,
  end: u64,
  word: u64,
  place: u64,
) {
  require bits.size < 1 << 16, follows(bits, before, piece, size, end), place == (end -% size) >> 3
  require word
    == (((before <<% (size & 63)) | piece) <<% ((((end -% size) & ~7) -% end) & 63)).swap_bytes()
  claim is_placed(bits, end - size, end, word, place)

  (start, joined) = (end - size, (before <<% size) | piece)
  shift = 64 - (end - start / 8 * 8)
  joins(bits, start, before, start % 8, piece, size)
  prove (((end -% size) & ~7) -% end) & 63 == shift
  prove size & 63 == size
  swapped_twice(((before <<% (size & 63)) | piece) <<% ((((end -% size) & ~7) -% end) & 63))
  prove word.swap_bytes() == joined <<% shift and place == start / 8
  bits_at_the_top(bits, start / 8, end, joined, shift, word.swap_bytes())
}
