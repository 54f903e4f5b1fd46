// Writes the codes of a run of bytes, highest bit first.
import masks
import cpu/simd512
import ./code_lengths { Lengths, max_length }
import ./vectors { load }

pub data Code { lengths: Lengths = [0; 256], bits: [u16; 256] = [0; 256] }

// There's room to store a word at any position that fits in 16 bits, as a segment's all do.
pub const stream_size = (1 << 13) + 8
pub type Stream = [u8; stream_size]

// A position in bits, and the bits just before it.
pub data Cursor { position: Size = 0, pending: u64 = 0 }

// This many bits fit in a word, beside those of a byte that's partly used.
const word_bits = 57
const codes_per_word = word_bits / max_length

// How many bytes `write_rows` takes at a time.
pub const run_size = 1024

inline fn Cursor.put(edit self, bits: u64, count: u64, edit stream: Stream) {
  // Older bits fall off the top of `pending`, once they've been stored.
  @pending = (@pending <<% (count & 63)) | bits
  stream.store_be64(@position >> 3, @pending <<% ((0 -% u64(@position & 7) -% count) & 63))
  @position += Int(count & 63)
}

pub inline fn Cursor.write(edit self, bytes: [u8], code: Code, edit stream: Stream) {
  whole = bytes.size / codes_per_word
  for word in 0..whole {
    // The codes are joined by themselves first, so that this needn't wait for the last word.
    var joined = u64(0), count = u64(0)
    for k in 0..codes_per_word {
      byte = bytes[word * codes_per_word + k]
      joined = (joined <<% code.lengths[byte]) | code.bits[byte]
      count += code.lengths[byte]
    }

    @put(joined, count, edit stream)
  }

  for byte in bytes[whole * codes_per_word..] {
    @put(code.bits[byte], code.lengths[byte], edit stream)
  }
}

// Does what `write` does for a code with just two values, of which `one` is the higher.
pub simd fn Cursor.write_bits(edit self, bytes: [u8], one: u8, edit stream: Stream) {
  require bytes.size == run_size, @position % 8 == 0

  simd512.enable()
  edit words = stream[@position / 8..][..run_size / 8]
  for i in 0..run_size / 64 {
    row = load<64>(bytes, 64 * i)
    var turned = [u8(0); 64]
    for k in 0..64 { turned[k] = row[k ^ 7] }
    words.store_le64(8 * i, masks.bitmask_x64(k => turned[k] == one))
  }

  @position += run_size
}

// Does what `write` does, with AVX-512. It looks up 64 codes at once, and joins them in pairs until
// they fill words. A lookup reads 64 entries, so there's one for each of the code's first n
// quarters.
pub simd fn write_rows<n>(edit cursor: Cursor, bytes: [u8], code: Code, edit stream: Stream) {
  require bytes.size == run_size

  simd512.enable()
  var low_bytes = [[u8(0); 64]; n], high_bytes = [[u8(0); 64]; n], lengths = [[u8(0); 64]; n]
  for quarter in 0..n {
    for k in 0..64 { low_bytes[quarter][k] = u8.wrap(code.bits[64 * quarter + k]) }
    for k in 0..64 {
      high_bytes[quarter][k] = u8(code.bits[64 * quarter + k] >> 8)
    }

    for k in 0..64 { lengths[quarter][k] = code.lengths[64 * quarter + k] }
  }

  var ends = [u64(cursor.position); 8], pending = [cursor.pending; 8]
  var words = [[u64(0); 8]; 2], places = [[u64(0); 8]; 2], at: Size = 0
  while at + 64 <= run_size {
    row = load<64>(bytes, at)
    pairs = join_singles(look_up(low_bytes, row), look_up(high_bytes, row), look_up(lengths, row))
    (front, back) = halves(join_pairs(pairs))
    whole = front.then(back)

    var too_long = u8(0)
    for k in 0..8 {
      too_long |= if whole.size[k] > word_bits { u8(1) << k } else { 0 }
    }

    // Eight codes have at least eight bits, so a word only shares a byte with the one before it.
    var before = [u64(0); 8]
    for k in 0..8 {
      before[k] = if k == 0 { pending[7] } else { whole.bits[k - 1] }
    }

    pending = whole.bits
    ends = running_totals(ends, whole.size)

    // The slots take turns so that they stay in memory, where single lanes are quicker to read.
    slot = (at >> 6) & 1
    if too_long == 0 {
      whole.place(before, ends, edit words[slot], edit places[slot])
      for k in 0..8 {
        stream.store_le64(Int(places[slot][k] & 0x1fff), words[slot][k])
      }
    } else {
      var middles = [u64(0); 8]
      for k in 0..8 { middles[k] = ends[k] -% back.size[k] }
      front.place(before, middles, edit words[0], edit places[0])
      back.place(front.after(before), ends, edit words[1], edit places[1])
      for k in 0..8 {
        for half in 0..2 {
          stream.store_le64(Int(places[half][k] & 0x1fff), words[half][k])
        }
      }
    }

    at += 64
  }

  cursor = Cursor { position: Int(ends[7]), pending: pending[7] }
}

inline fn look_up<n>(table: [[u8; 64]; n], row: [u8; 64]) -> [u8; 64] {
  var found = [u8(0); 64]
  for quarter in 0..n {
    var entries = [u8(0); 64], part = [u8(0); 64]
    for k in 0..64 { part[k] = table[quarter][k] }
    for k in 0..64 { entries[k] = part[row[k] & 63] }
    for k in 0..64 {
      found[k] = if quarter == 0 or row[k] >= u8(64 * quarter) { entries[k] } else { found[k] }
    }
  }

  found
}

type Words = [u64; 8]

// In each lane, some joined codes and their size. Bits that don't fit fall off the top.
type Pieces { bits: Words, size: Words }

inline fn Pieces.after(self, before: Words) -> Words {
  var bits = [u64(0); 8]
  for k in 0..8 { bits[k] = (before[k] <<% (@size[k] & 63)) | @bits[k] }
  bits
}

inline fn Pieces.then(self, next: Pieces) -> Pieces {
  var size = [u64(0); 8]
  for k in 0..8 { size[k] = @size[k] +% next.size[k] }
  Pieces { bits: next.after(@bits), size }
}

// Works out what `Cursor.put` would store for each piece, and where, given the position of its end.
inline fn Pieces.place(self, before: Words, ends: Words, edit words: Words, edit places: Words) {
  var bits = @after(before), starts = [u64(0); 8]
  for k in 0..8 {
    starts[k] = ends[k] -% @size[k]
    bits[k] = (bits[k] <<% (((starts[k] & ~7) -% ends[k]) & 63)).swap_bytes()
  }

  for k in 0..8 { words[k] = bits[k] }
  for k in 0..8 { places[k] = starts[k] >> 3 }
}

// Adds up the sizes, going on from the last of the earlier totals.
inline fn running_totals(earlier: Words, sizes: Words) -> Words {
  var totals = add_shifted<4>(add_shifted<2>(add_shifted<1>(sizes))), carried = [u64(0); 8]
  for k in 0..8 { carried[k] = earlier[k | 7] }
  for k in 0..8 { totals[k] +%= carried[k] }
  totals
}

inline fn add_shifted<distance>(row: Words) -> Words {
  var sums = [u64(0); 8]
  for k in 0..8 {
    sums[k] = if k < distance { 0 } else { row[k - distance] }
  }

  for k in 0..8 { sums[k] +%= row[k] }
  sums
}

// In each lane, the low and high halves of some joined codes, and their size in bits.
type Joined { low: [u8; 64], high: [u8; 64], size: [u8; 64] }

inline fn join_singles(low: [u8; 64], high: [u8; 64], size: [u8; 64]) -> Joined {
  var new_low = [u8(0); 64], new_high = [u8(0); 64], new_size = [u8(0); 64]
  for k in 0..32 {
    (lows, highs, sizes) = (low.load_le16(2 * k), high.load_le16(2 * k), size.load_le16(2 * k))
    (front, back) = ((lows & 0xff) | (highs <<% 8), (lows >> 8) | (highs & 0xff00))
    shift = (sizes >> 8) & 15
    new_low.store_le16(2 * k, (front <<% shift) | back)
    new_high.store_le16(2 * k, front >> ((16 - shift) & 15))
    new_size.store_le16(2 * k, (sizes & 0xff) + shift)
  }

  Joined { low: new_low, high: new_high, size: new_size }
}

inline fn join_pairs(pairs: Joined) -> Joined {
  var low = [u8(0); 64], high = [u8(0); 64], size = [u8(0); 64]
  for k in 0..16 {
    (lows, highs, sizes) =
      (pairs.low.load_le32(4 * k), pairs.high.load_le32(4 * k), pairs.size.load_le32(4 * k))
    (front, back) = ((lows & 0xffff) | (highs <<% 16), (lows >> 16) | (highs & 0xffff_0000))
    shift = (sizes >> 16) & 31
    low.store_le32(4 * k, (front <<% shift) | back)
    high.store_le32(4 * k, front >> ((32 - shift) & 31))
    size.store_le32(4 * k, (sizes & 0xffff) + shift)
  }

  Joined { low, high, size }
}

// Returns the first four and the last four of every eight codes.
inline fn halves(fours: Joined) -> (Pieces, Pieces) {
  var front = [u64(0); 8], front_size = [u64(0); 8], back = [u64(0); 8], back_size = [u64(0); 8]
  for k in 0..8 {
    (lows, highs) = (fours.low.load_le64(8 * k), fours.high.load_le64(8 * k))
    front[k] = (lows & 0xffff_ffff) | (highs <<% 32)
    back[k] = (lows >> 32) | (highs & 0xffff_ffff_0000_0000)
    front_size[k] = fours.size.load_le64(8 * k) & 63
    back_size[k] = (fours.size.load_le64(8 * k) >> 32) & 63
  }

  (Pieces { bits: front, size: front_size }, Pieces { bits: back, size: back_size })
}
