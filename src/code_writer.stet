// Writes the codes of a run of bytes, highest bit first.
part proofs/code_writer

import masks
import cpu/simd512
import ./bit_strings { bit_at, fits }
import ./code_lengths { Lengths, max_length }
import ./vectors { load }

pub data Code { lengths: Lengths = [0; 256], bits: [u16; 256] = [0; 256] }

// There's room to store a word at any position that fits in 16 bits, as a segment's all do.
pub const stream_size = (1 << 13) + 8
pub type Stream = [u8; stream_size]

// A position in bits, and the bits just before it.
pub data Cursor { position: Size = 0, pending: u64 = 0 }

// For claims, all the bits that the stream should get. The code of byte i of a run goes from
// `starts[i]` to `starts[i + 1]`.
pub spec data Script { bits: List<Bool>, starts: List<Int> }

// The code spells the run as the script says. A byte is looked up by its bits in the mask.
pub spec fn Script.is_for(self, bytes: [u8], code: Code, mask: u8) -> Bool {
  @starts.size == bytes.size + 1 and @bits.size < 1 << 16 and every i in 0..bytes.size {
    code.lengths[bytes[i] & mask] > 0
      and is_piece(self, i, i + 1, code.bits[bytes[i] & mask], code.lengths[bytes[i] & mask])
  }
}

// The stream has the first of these bits, up to the cursor.
pub spec fn Cursor.has_written(self, bits: [Bool], stream: Stream) -> Bool {
  has_bits(stream, bits, @position) and ends_with(bits, @position, @pending, @position % 8)
}

// This many bits fit in a word, beside those of a byte that's partly used.
const word_bits = 57
const codes_per_word = word_bits / max_length

// How many bytes `write_rows` takes at a time.
pub const run_size = 1024

inline fn Cursor.put(
  edit self,
  bits: u64,
  count: u64,
  edit stream: Stream,
  script: ProofOnly<Script>,
) {
  proved require @has_written(script.bits, stream), 1 <= count <= word_bits
  proved require fits(bits, Int(count)),
    ends_with(script.bits, @position + Int(count), bits, Int(count))
  claim @has_written(script.bits, stream) and @position == old @position + Int(count)

  proof joins(script.bits, @position, @pending, @position % 8, bits, Int(count))

  // Older bits fall off the top of `pending`, once they've been stored.
  @pending = (@pending <<% (count & 63)) | bits
  shift = (0 -% u64(@position & 7) -% count) & 63
  stream.store_be64(@position >> 3, @pending <<% shift)
  proof stores(
    script.bits,
    old stream,
    stream,
    @position,
    @position + Int(count),
    @pending,
    Int(shift),
  )
  @position += Int(count & 63)
}

pub inline fn Cursor.write(
  edit self,
  bytes: [u8],
  code: Code,
  edit stream: Stream,
  script: ProofOnly<Script>,
) {
  proved require script.is_for(bytes, code, 255),
    @position == script.starts[0],
    @has_written(script.bits, stream)
  claim @position == script.starts[bytes.size] and @has_written(script.bits, stream)

  whole = bytes.size / codes_per_word
  for word in 0..whole {
    invariant @position == script.starts[word * codes_per_word]
      and @has_written(script.bits, stream)

    // The codes are joined by themselves first, so that this needn't wait for the last word.
    var joined = u64(0), count = u64(0)
    spec first = word * codes_per_word
    for k in 0..codes_per_word {
      invariant k <= count <= k * max_length
        and is_piece(script, first, first + k, joined, Int(count))

      byte = bytes[word * codes_per_word + k]
      proof pieces_join(
        script,
        first,
        first + k,
        first + k + 1,
        joined,
        Int(count),
        code.bits[byte],
        code.lengths[byte],
      )
      joined = (joined <<% code.lengths[byte]) | code.bits[byte]
      count += code.lengths[byte]
    }

    @put(joined, count, edit stream, script)
  }

  for i in whole * codes_per_word..bytes.size {
    invariant @position == script.starts[i] and @has_written(script.bits, stream)

    @put(code.bits[bytes[i]], code.lengths[bytes[i]], edit stream, script)
  }
}

// Does what `write` does for a code with just two values, of which `one` is the higher.
pub simd fn Cursor.write_bits(
  edit self,
  bytes: [u8],
  one: u8,
  edit stream: Stream,
  script: ProofOnly<Script>,
) {
  require bytes.size == run_size, @position % 8 == 0
  proved require @has_written(script.bits, stream), @position + run_size <= script.bits.size
  proved require every i in 0..run_size { script.bits[@position + i] == (bytes[i] == one) }
  claim @position == old @position + run_size and @has_written(script.bits, stream)

  simd512.enable()
  edit words = stream[@position / 8..][..run_size / 8]
  for i in 0..run_size / 64 {
    invariant every at in 0..64 * i { bit_at(words, at) == (bytes[at] == one) }

    row = load<64>(bytes, 64 * i)
    var turned = [u8(0); 64]
    for k in 0..64 { turned[k] = row[k ^ 7] }
    spec before = words
    mask = masks.bitmask_x64(k => turned[k] == one)
    words.store_le64(8 * i, mask)
    proof bit_strings.bits_of_the_same_bytes(before, words, 8 * i)
    prove every at in 64 * i..64 * i + 64 { bit_at(words, at) == (bytes[at] == one) } by {
      bit_of_a_mask(words, 8 * i, mask, at - 64 * i)
    }
  }

  @position += run_size
}

// Does what `write` does, with AVX-512. It looks up 64 codes at once, and joins them in pairs until
// they fill words. A lookup reads 64 entries, so there's one for each of the code's first n
// quarters.
pub simd fn write_rows<n>(
  edit cursor: Cursor,
  bytes: [u8],
  code: Code,
  edit stream: Stream,
  script: ProofOnly<Script>,
) {
  require bytes.size == run_size
  proved require script.is_for(bytes, code, u8(64 * n - 1))
  proved require cursor.position == script.starts[0], cursor.has_written(script.bits, stream)
  claim cursor.position == script.starts[run_size] and cursor.has_written(script.bits, stream)

  simd512.enable()
  low_bytes = table_of<n>(value => u8.wrap(code.bits[value]))
  high_bytes = table_of<n>(value => u8(code.bits[value] >> 8))
  lengths = table_of<n>(value => code.lengths[value])

  var ends = [u64(cursor.position); 8], pending = [cursor.pending; 8]
  var words = [[u64(0); 8]; 2], places = [[u64(0); 8]; 2], at: Size = 0
  while at + 64 <= run_size {
    invariant at % 64 == 0 and at <= run_size and ends[7] == script.starts[at]

    row = load<64>(bytes, at)
    singles = Joined {
      low: look_up(low_bytes, row),
      high: look_up(high_bytes, row),
      size: look_up(lengths, row),
    }

    proof singles_are_pieces(script, bytes, code, u8(64 * n - 1), at, singles)
    pairs = join_singles(singles)
    proof joined_are_pieces(script, at, 1, singles, pairs)
    fours = join_pairs(pairs)
    proof joined_are_pieces(script, at, 2, pairs, fours)
    (front, back) = halves(fours)
    whole = front.then(back)

    var too_long = u8(0)
    for k in 0..8 {
      invariant if too_long == 0 {
        every lane in 0..k { whole.size[lane] <= word_bits }
      }

      too_long |= if whole.size[k] > word_bits { u8(1) << k } else { 0 }
    }

    // Eight codes have at least eight bits, so a word only shares a byte with the one before it.
    var before = [u64(0); 8]
    for k in 0..8 {
      before[k] = if k == 0 { pending[7] } else { whole.bits[k - 1] }
    }

    proof lanes_of_a_row(script, at, fours, front, back, whole, before)
    pending = whole.bits
    ends = running_totals(ends, whole.size)
    prove every k in 0..8 { ends[k] == script.starts[at + 8 * k + 8] }

    // The slots take turns so that they stay in memory, where single lanes are quicker to read.
    slot = (at >> 6) & 1
    if too_long == 0 {
      whole.place(before, ends, edit words[slot], edit places[slot], script)
      for k in 0..8 {
        invariant has_bits(stream, script.bits, script.starts[at + 8 * k])

        store_word(words[slot][k], places[slot][k], edit stream)
      }
    } else {
      var middles = [u64(0); 8]
      for k in 0..8 { middles[k] = ends[k] -% back.size[k] }
      front.place(before, middles, edit words[0], edit places[0], script)
      back.place(front.after(before), ends, edit words[1], edit places[1], script)
      for k in 0..8 {
        invariant has_bits(stream, script.bits, script.starts[at + 8 * k])

        store_word(words[0][k], places[0][k], edit stream)
        prove has_bits(stream, script.bits, script.starts[at + 8 * k + 4])
        store_word(words[1][k], places[1][k], edit stream)
      }
    }

    at += 64
  }

  cursor = Cursor { position: Int(ends[7]), pending: pending[7] }
}

inline fn table_of<n>(entry: fn(u8) -> u8) -> [[u8; 64]; n] {
  claim every value in 0..64 * n { result[value / 64][value % 64] == entry(u8(value)) }

  var table = [[u8(0); 64]; n]
  for quarter in 0..n {
    for k in 0..64 { table[quarter][k] = entry(u8(64 * quarter + k)) }
  }

  table
}

inline fn look_up<n>(table: [[u8; 64]; n], row: [u8; 64]) -> [u8; 64] {
  claim every k in 0..64 { result[k] == table[min(row[k] / 64, n - 1)][row[k] % 64] }

  var found = [u8(0); 64]
  for quarter in 0..n {
    var entries = [u8(0); 64], part = [u8(0); 64]
    for k in 0..64 { part[k] = table[quarter][k] }
    for k in 0..64 { entries[k] = part[row[k] & 63] }
    for k in 0..64 {
      found[k] = if quarter == 0 or row[k] >= u8(64 * quarter) { entries[k] } else { found[k] }
    }
  }

  found
}

inline fn store_word(word: u64, place: u64, edit stream: Stream) {
  claim if place < 0x2000 {
    every position in 0..8 * Int(place) + 64 {
      bit_at(stream, position)
        == if position < 8 * Int(place) {
          bit_at(old stream, position)
        } else {
          has_bit(word.swap_bytes(), 8 * Int(place) + 63 - position)
        }
    }
  }

  at = Int(place & 0x1fff)
  stream.store_le64(at, word)
  proof bit_strings.bits_of_a_load(stream, at)
}

type Words = [u64; 8]

// In each lane, some joined codes and their size. Bits that don't fit fall off the top.
type Pieces { bits: Words, size: Words }

inline fn Pieces.after(self, before: Words) -> Words {
  claim every k in 0..8 { result[k] == (before[k] <<% (@size[k] & 63)) | @bits[k] }

  var bits = [u64(0); 8]
  for k in 0..8 { bits[k] = (before[k] <<% (@size[k] & 63)) | @bits[k] }
  bits
}

inline fn Pieces.then(self, next: Pieces) -> Pieces {
  claim result.is_joined(self, next)

  var size = [u64(0); 8]
  for k in 0..8 { size[k] = @size[k] +% next.size[k] }
  Pieces { bits: next.after(@bits), size }
}

// Works out what `Cursor.put` would store for each piece, and where, given the position of its end.
inline fn Pieces.place(
  self,
  before: Words,
  ends: Words,
  edit words: Words,
  edit places: Words,
  script: ProofOnly<Script>,
) {
  proved require script.bits.size < 1 << 16
  proved require every k in 0..8 { follows(script.bits, before[k], @bits[k], @size[k], ends[k]) }
  claim every k in 0..8 {
    is_placed(script.bits, ends[k] - @size[k], ends[k], words[k], places[k])
  } by {
    placing(script.bits, before[k], @bits[k], @size[k], ends[k], words[k], places[k])
  }

  var bits = @after(before), starts = [u64(0); 8]
  for k in 0..8 {
    starts[k] = ends[k] -% @size[k]
    bits[k] = (bits[k] <<% (((starts[k] & ~7) -% ends[k]) & 63)).swap_bytes()
  }

  for k in 0..8 { words[k] = bits[k] }
  for k in 0..8 { places[k] = starts[k] >> 3 }
}

// Adds up the sizes, going on from the last of the earlier totals.
inline fn running_totals(earlier: Words, sizes: Words) -> Words {
  claim every k in 0..8 {
    result[k] == (if k == 0 { earlier[7] } else { result[k - 1] }) +% sizes[k]
  }

  var totals = add_shifted<4>(add_shifted<2>(add_shifted<1>(sizes))), carried = [u64(0); 8]
  for k in 0..8 { carried[k] = earlier[k | 7] }
  for k in 0..8 { totals[k] +%= carried[k] }
  totals
}

inline fn add_shifted<distance>(row: Words) -> Words {
  claim every k in 0..8 {
    result[k] == if k < distance { row[k] } else { row[k - distance] +% row[k] }
  }

  var sums = [u64(0); 8]
  for k in 0..8 {
    sums[k] = if k < distance { 0 } else { row[k - distance] }
  }

  for k in 0..8 { sums[k] +%= row[k] }
  sums
}

// In each lane, the low and high halves of some joined codes, and their size in bits.
type Joined { low: [u8; 64], high: [u8; 64], size: [u8; 64] }

inline fn join_singles(singles: Joined) -> Joined {
  proved require singles.are_codes(1)
  claim result.joins(singles, 1, 32)

  var joined = Joined { low: [0; 64], high: [0; 64], size: [0; 64] }
  for k in 0..32 {
    invariant joined.joins(singles, 1, k)

    (lows, highs, sizes) =
      (singles.low.load_le16(2 * k), singles.high.load_le16(2 * k), singles.size.load_le16(2 * k))
    (front, back) = ((lows & 0xff) | (highs <<% 8), (lows >> 8) | (highs & 0xff00))
    shift = (sizes >> 8) & 15
    prove front == singles.bits(1, 2 * k) and back == singles.bits(1, 2 * k + 1)
    prove sizes & 0xff == singles.count(1, 2 * k) and shift == singles.count(1, 2 * k + 1)
    joined.low.store_le16(2 * k, (front <<% shift) | back)
    joined.high.store_le16(2 * k, front >> ((16 - shift) & 15))
    joined.size.store_le16(2 * k, (sizes & 0xff) + shift)
    prove joined.bits(2, k) == (u64(front) <<% shift) | back
  }

  joined
}

inline fn join_pairs(pairs: Joined) -> Joined {
  proved require pairs.are_codes(2)
  claim result.joins(pairs, 2, 16)

  var joined = Joined { low: [0; 64], high: [0; 64], size: [0; 64] }
  for k in 0..16 {
    invariant joined.joins(pairs, 2, k)

    spec before = joined
    (lows, highs, sizes) =
      (pairs.low.load_le32(4 * k), pairs.high.load_le32(4 * k), pairs.size.load_le32(4 * k))
    (front, back) = ((lows & 0xffff) | (highs <<% 16), (lows >> 16) | (highs & 0xffff_0000))
    shift = (sizes >> 16) & 31
    prove front == pairs.bits(2, 2 * k) and back == pairs.bits(2, 2 * k + 1)
    prove sizes & 0xffff == pairs.count(2, 2 * k) and shift == pairs.count(2, 2 * k + 1)
    joined.low.store_le32(4 * k, (front <<% shift) | back)
    joined.high.store_le32(4 * k, front >> ((32 - shift) & 31))
    joined.size.store_le32(4 * k, (sizes & 0xffff) + shift)
    proof halves_of_a_join(front, back, shift)
    proof earlier_lanes_stay(before, joined, 4, k)
  }

  joined
}

// Returns the first four and the last four of every eight codes.
inline fn halves(fours: Joined) -> (Pieces, Pieces) {
  proved require fours.are_codes(4)
  claim are_halves(fours, result.0, result.1, 8)

  var front = Pieces { bits: [0; 8], size: [0; 8] }, back = Pieces { bits: [0; 8], size: [0; 8] }
  for k in 0..8 {
    (lows, highs) = (fours.low.load_le64(8 * k), fours.high.load_le64(8 * k))
    front.bits[k] = (lows & 0xffff_ffff) | (highs <<% 32)
    back.bits[k] = (lows >> 32) | (highs & 0xffff_ffff_0000_0000)
    front.size[k] = fours.size.load_le64(8 * k) & 63
    back.size[k] = (fours.size.load_le64(8 * k) >> 32) & 63
  }

  (front, back)
}
