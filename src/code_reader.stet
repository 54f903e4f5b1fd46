// Reads the codes of a run of bytes, several with each lookup, from four lanes at once.
part proofs/code_lanes, proofs/code_tables

import cpu/simd512
import ./bit_strings { stream_bits, word_bits }
import ./canonical { count_below, first_code, has_codes, is_complete, message }
import ./code_lengths { Lengths, max_length }
import ./counting { segment_size }
import ./vectors { load, store }

pub const lanes = 4
pub const max_bits = segment_size * max_length

pub type Position = Int where 0 <= it <= max_bits

// The first byte of a lane. The last lane also has the remainder.
pub spec fn lane_start(size: Int, lane: Int) -> Int {
  require size >= 0
  claim 0 <= result <= size

  match lane {
    0..=3 => lane * (size / lanes)
    else => size
  }
}

// The stream starts with the codes of these bytes, and their lanes end at these positions.
pub spec fn spells(stream: [u8], ends: [Position; lanes], lengths: Lengths, bytes: [u8]) -> Bool {
  has_codes(lengths, bytes)
    and message(lengths, bytes).is_prefix_of(stream_bits(stream))
    and every lane in 0..lanes {
      ends[lane] == message(lengths, bytes[..lane_start(bytes.size, lane + 1)]).size
    }
}

const table_size = 1 << max_length

// An entry says which codes a string of bits starts with. Its eight bytes are up to six values, the
// bits that they take, and how many there are.
const max_values = 6
const bits_byte = 6
const count_byte = 7

// This many lookups fit in a word, beside up to seven bits of a byte that's partly used.
const lookups_per_word = 5

// Each lookup gives at least one value.
const max_words = (segment_size / lanes + lanes).ceil_div(lookups_per_word)

// A lane's values are this far from the next lane's, since its last word gives a few too many.
const lane_room = segment_size / lanes + 64

// The decoder's working memory. Nothing that's left in it changes what a later call returns.
pub type Reader {
  // The table for strings of b bits starts at entry 2^b.
  tables: [u8; 8 * (2 * table_size + 8)] = [0; 8 * (2 * table_size + 8)],

  // Both have room for a damaged lane to run on, so that the loop needn't look for that.
  stream: [u8; 9216] = [0; 9216],
  values: [u8; 6144] = [0; 6144],
}

// Each string of the longest length has an entry that gives some of the values it starts with.
pub spec fn Reader.has_code(self, lengths: Lengths) -> Bool { is_table(@tables, lengths) }

pub fn Reader.new() -> Reader { Reader {} }

// Returns false unless every string of bits starts with exactly one code.
//
// What follows a code is a shorter string, so its entries are a shorter string's table with one
// value put in front. Those tables are kept with their values moved up to leave room for it.
pub simd fn Reader.set_code(edit self, lengths: Lengths) -> Bool {
  claim result == is_complete(lengths)
  claim if result { @has_code(lengths) }

  simd512.enable()
  counts = canonical.count_by_length(lengths)
  var next = [u8(0); max_length + 1], used = 0, codes = 0
  for length in 1..max_length + 1 {
    invariant used == shorter(lengths, length, 256) and 2 * codes == first_code(lengths, length)
    invariant every done in 1..length { next[done] == u8.wrap(shorter(lengths, done, 256)) }

    proof shorter_grows(lengths, length, length + 1, 256)
    next[length] = u8.wrap(used)
    used += counts[length]
    codes = 2 * codes + counts[length]
  }

  if codes != table_size { return false }

  // An entry for each code by itself, in the order of the codes.
  var all_singles = [u64(0); 256]
  values = canonical.list_values(lengths)
  for i, value in values.items[..values.count] {
    invariant has_sorted(lengths, all_singles, next, values.after(i))

    spec before = (all_singles, next)
    length = lengths[value]
    all_singles[next[length]] = single_of(value, length)
    next[length] +%= 1
    proof single_is_sorted(lengths, before.0, before.1, all_singles, next, values.after(i), value)
  }

  singles = all_singles.first_items(used)
  proof singles_are_sorted(lengths, all_singles, next, values.after(values.count))

  // A code of one bit could give too many values, so then the last few bits give none.
  shortest = bits_of(singles[0])
  ignored = if shortest == 1 { max_length - max_values } else { 0 }
  for bits in 0..max_length + 1 - max(shortest, 1) {
    invariant has_tables(@tables, lengths, shortest, bits)

    spec before = @tables
    end = @fill_table(bits, singles, is_ignored: bits <= ignored, lengths: proof_only(lengths))
    spec filled = @tables
    @clear_table(bits, end)
    proof table_is_added(before, filled, @tables, lengths, shortest, bits, end)
  }

  _ = @fill_table(max_length, singles, is_ignored: false, lengths: proof_only(lengths))
  proof last_table(@tables, lengths, shortest)
  true
}

inline fn single_of(value: u8, length: u8) -> u64 {
  (1 << (8 * count_byte)) | (u64(length) << (8 * bits_byte)) | u64(value)
}

// Returns where the strings that start with a whole code end. It writes eight entries at a time,
// and any that run over are overwritten.
inline fn Reader.fill_table(
  edit self,
  bits: Int,
  singles: [u64],
  is_ignored: Bool,
  lengths: ProofOnly<Lengths>,
) -> Size {
  require 0 <= bits <= max_length
  proved require are_singles(lengths, singles)
  proved require is_ignored
    or most_values(bits_of(singles[0]), bits) > 0
    or bits < bits_of(singles[0])
  proved require has_tables(@tables, lengths, bits_of(singles[0]), bits + 1 - bits_of(singles[0]))
  claim 1 << bits <= result <= 2 << bits
    and (bits < max_length or is_ignored or result == 2 * table_size)
  claim keeps_entries(old @tables, @tables, 1 << bits)
  claim has_entries(@tables, lengths, bits_of(singles[0]), bits, result)

  spec shortest = bits_of(singles[0])
  var at: Size = 1 << bits
  if is_ignored { return at }
  for i, single in singles {
    length = bits_of(single)
    if length > bits { break }
    size = 1 << (bits - length)
    spec before = @tables
    proof place_of_a_single(lengths, singles, bits, i, at)
    @put_in_front(single, size, at, is_last: bits == max_length)
    proof entries_are_added(old @tables, before, @tables, lengths, shortest, bits, single, at)
    at += size
  }

  at
}

// Copies the table that has `size` entries to `at`, and puts a value in front of each.
inline fn Reader.put_in_front(edit self, single: u64, size: Size, at: Size, is_last: Bool) {
  require at + size <= 2 * table_size
  proved require 2 * size <= at
  claim keeps_entries(old @tables, @tables, at)
    and are_in_front(old @tables, @tables, single, size, at, size, is_last)

  for i in 0..size by 8 {
    spec before = @tables
    row = in_front(single, load<64>(@tables, 8 * (size + i)), is_last)
    store(edit @tables, 8 * (at + i), row)
    proof row_of_entries(before, @tables, at + i, row)
    proof entries_of_a_row(before, size + i, before[8 * (size + i)..][..64])
  }
}

inline fn in_front(single: u64, row: [u8; 64], is_last: Bool) -> [u8; 64] {
  claim every k in 0..8 {
    entry_at(result, k) == with_value(entry_at(row, k), single, is_last)
  }

  var entries = [u64(0); 8], out = [u8(0); 64]
  for k in 0..8 {
    entries[k] = with_value(row.load_le64(8 * k), single, is_last)
  }

  for k in 0..8 {
    invariant every done in 0..k { out.load_le64(8 * done) == entries[done] }

    out.store_le64(8 * k, entries[k])
  }

  out
}

inline fn with_value(entry: u64, single: u64, is_last: Bool) -> u64 {
  if is_last { entry +% single } else { leave_room(entry +% single) }
}

// The strings from `end` on give no values.
inline fn Reader.clear_table(edit self, bits: Int, end: Size) {
  require 0 <= bits < max_length
  proved require 1 << bits <= end <= 2 << bits
  claim keeps_entries(old @tables, @tables, end)
    and every at in end..2 << bits { entry_at(@tables, at) == 0 }

  for at in end..2 << bits by 8 {
    invariant keeps_entries(old @tables, @tables, end)
      and every done in end..at { entry_at(@tables, done) == 0 }

    store(edit @tables, 8 * at, [u8(0); 64])
  }
}

inline fn leave_room(entry: u64) -> u64 {
  (entry & 0xffff_0000_0000_0000) | ((entry & 0xff_ffff_ffff) << 8)
}

inline fn bits_of(entry: u64) -> Int { Int((entry >> (8 * bits_byte)) & 15) }

// Fills `to` from the code that was set. Returns false unless each lane ends where it should.
pub simd fn Reader.read(
  edit self,
  lengths: Lengths,
  stream: [u8],
  ends: [Position; lanes],
  edit to: [u8],
) -> Bool {
  require stream.size <= max_bits / 8, to.size <= segment_size
  proved require is_complete(lengths), @has_code(lengths)
  claim every original: List<u8> {
    if original.size == to.size and spells(stream, ends, lengths, original) {
      result and to == original
    }
  }

  @stream[..stream.size].copy_from(stream)
  lane_size = to.size / lanes
  var a = Lane.new(0, 0, lengths), b = Lane.new(1, ends[0], lengths)
  var c = Lane.new(2, ends[1], lengths), d = Lane.new(3, ends[2], lengths)
  for word in 0..max_words {
    invariant a.is_within(word) and b.is_within(word) and c.is_within(word) and d.is_within(word)
    invariant @has_read(a) and @has_read(b) and @has_read(c) and @has_read(d)

    if a.count >= lane_size or b.count >= lane_size { break }
    if c.count >= lane_size or d.count >= lane_size { break }
    @fill_window(edit a)
    @fill_window(edit b)
    @fill_window(edit c)
    @fill_window(edit d)
    for lookup in 0..lookups_per_word {
      invariant @is_reading(a, lookup)
        and @is_reading(b, lookup)
        and @is_reading(c, lookup)
        and @is_reading(d, lookup)

      @look_up(0, edit a, proof_only(lookup))
      @look_up(1, edit b, proof_only(lookup))
      @look_up(2, edit c, proof_only(lookup))
      @look_up(3, edit d, proof_only(lookup))
    }

    a.advance()
    b.advance()
    c.advance()
    d.advance()
  }

  first = @finish_lane(0, a, lengths, edit to[..lane_size])
  second = @finish_lane(1, b, lengths, edit to[lane_size..2 * lane_size])
  third = @finish_lane(2, c, lengths, edit to[2 * lane_size..3 * lane_size])
  fourth = @finish_lane(3, d, lengths, edit to[3 * lane_size..])
  spec found = [first, second, third, fourth]

  prove every original: List<u8> {
    if original.size == to.size and spells(stream, ends, lengths, original) {
      to == original and every lane in 0..lanes { found[lane] == ends[lane] }
    }
  } by {
    lanes_are_the_original(stream, @stream, ends, lengths, to, found, original)
  }

  first == ends[0] and second == ends[1] and third == ends[2] and fourth == ends[3]
}

// A position in bits, the bits from there on, and how many values have been read.
type Lane { position: Int, window: u64 = 0, count: Int = 0, track: ProofOnly<Track> }

inline fn Lane.new(_number: Int, position: Position, _lengths: Lengths) -> Lane {
  Lane {
    position,
    track: proof_only(Track { number: _number, start: position, lengths: _lengths }),
  }
}

spec fn Lane.is_within(self, words: Int) -> Bool {
  0 <= @position <= max_bits + 64 * words and 0 <= @count <= lane_room + 255 * lookups_per_word
}

// The lowest bit is a marker, which shows later how far the window has been shifted.
inline fn Reader.fill_window(self, edit lane: Lane) {
  lane.window = (@stream.load_be64(lane.position >> 3) <<% (lane.position & 7)) | 1
  proof window_is_full(@stream, lane)
}

inline fn Reader.look_up(edit self, number: Int, edit lane: Lane, lookup: ProofOnly<Int>) {
  proved require number == lane.track.number, 0 <= lookup < lookups_per_word
  proved require @has_code(lane.track.lengths), @is_reading(lane, lookup)
  claim @is_reading(lane, lookup + 1)
    and lane.count > old lane.count
    and keeps_other_lanes(old @values, @values, number)

  at = 8 * (table_size + Int(lane.window >> (64 - max_length)))
  lane.window <<%= @tables[at + bits_byte] & 63
  found = @tables[at + count_byte]
  @values.store_le64(number * lane_room + lane.count, @tables.load_le64(at))
  lane.count += found
  proof lookup_is_right(@tables, @stream, old @values, @values, old lane, lane, lookup)
}

inline fn Lane.advance(edit self) { @position += @window.trailing_zeros() }

// Reads the rest of a lane by itself. Returns the position after the last value that's wanted.
inline fn Reader.finish_lane(
  edit self,
  number: Int,
  start: Lane,
  lengths: Lengths,
  edit to: [u8],
) -> Int {
  proved require start.is_within(max_words),
    0 <= number < lanes,
    to.size < segment_size / lanes + lanes
  proved require number == start.track.number,
    lengths == start.track.lengths,
    @has_code(lengths),
    @has_read(start)
  claim is_run(@stream, lengths, to, start.track.start, result)
    and keeps_other_lanes(old @values, @values, number)

  var lane = start
  for word in 0..max_words {
    invariant lane.track == start.track
      and @has_read(lane)
      and lane.count >= lookups_per_word * word

    if lane.count >= to.size { break }
    @fill_window(edit lane)
    for lookup in 0..lookups_per_word { @look_up(number, edit lane, proof_only(lookup)) }

    lane.advance()
  }

  values = @values[number * lane_room..]
  to.copy_from(values[..to.size])
  var end = lane.position
  for extra in reverse to.size..lane.count {
    proof run_is_shortened(@stream, lengths, values[..extra + 1], start.track.start, end)
    end -= lengths[values[extra]]
  }

  end
}

// Does what `read` does for a code with just two values, and a whole segment.
pub simd fn read_bits(stream: [u8], zero: u8, one: u8, edit to: [u8]) {
  require stream.size == segment_size / 8, to.size == segment_size
  claim every i in 0..segment_size {
    to[i] == if bit_strings.bit_at(stream, i) { one } else { zero }
  }

  simd512.enable()
  for i in 0..segment_size / 512 {
    bytes = load<64>(stream, 64 * i)
    for part in 0..8 {
      invariant every at in 0..512 * i + 64 * part {
        to[at] == if bit_strings.bit_at(stream, at) { one } else { zero }
      }

      var spread = [u8(0); 64], row = [u8(0); 64]
      for k in 0..64 { spread[k] = bytes[8 * part + k / 8] }
      for k in 0..64 {
        row[k] = if spread[k] & (u8(0x80) >> (k % 8)) != 0 { one } else { zero }
      }

      store(edit to, 512 * i + 64 * part, row)
    }
  }
}
