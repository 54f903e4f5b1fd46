// Reads the codes of a run of bytes, several with each lookup, from four lanes at once.
import cpu/simd512
import ./canonical
import ./code_lengths { Lengths, max_length }
import ./counting { segment_size }
import ./vectors { load, store }

pub const lanes = 4
pub const max_bits = segment_size * max_length

pub type Position = Int where 0 <= it <= max_bits

const table_size = 1 << max_length

// An entry says which codes a string of bits starts with. Its eight bytes are up to six values, the
// bits that they take, and how many there are.
const max_values = 6
const bits_byte = 6
const count_byte = 7

// This many lookups fit in a word, beside up to seven bits of a byte that's partly used.
const lookups_per_word = 5

// Each lookup gives at least one value.
const max_words = (segment_size / lanes + lanes).ceil_div(lookups_per_word)

// A lane's values are this far from the next lane's, since its last word gives a few too many.
const lane_room = segment_size / lanes + 64

// The decoder's working memory. Nothing that's left in it changes what a later call returns.
pub type Reader {
  // The table for strings of b bits starts at entry 2^b.
  tables: [u8; 8 * (2 * table_size + 8)] = [0; 8 * (2 * table_size + 8)],

  // Both have room for a damaged lane to run on, so that the loop needn't look for that.
  stream: [u8; 9216] = [0; 9216],
  values: [u8; 6144] = [0; 6144],
}

pub fn Reader.new() -> Reader { Reader {} }

// Returns false unless every string of bits starts with exactly one code.
//
// What follows a code is a shorter string, so its entries are a shorter string's table with one
// value put in front. Those tables are kept with their values moved up to leave room for it.
pub simd fn Reader.set_code(edit self, lengths: Lengths) -> Bool {
  simd512.enable()
  counts = canonical.count_by_length(lengths)
  var next = [u8(0); max_length + 1], used = 0
  for length in 1..=max_length {
    next[length] = u8.wrap(used)
    used += counts[length]
  }

  if used == 0 { return false }

  // An entry for each code by itself, in the order of the codes.
  var singles = [u64(0); 256]
  values = canonical.list_values(lengths)
  for value in values.items[..values.count] {
    length = lengths[value]
    singles[next[length]] = (1 << (8 * count_byte)) | (u64(length) << (8 * bits_byte)) | u64(value)
    next[length] +%= 1
  }

  // A code of one bit could give too many values, so then the last few bits give none.
  shortest = bits_of(singles[0])
  ignored = if shortest == 1 { max_length - max_values } else { 0 }
  for bits in 0..=min(max_length - shortest, max_length - 1) {
    end = @fill_table(bits, singles.first_items(if bits > ignored { used } else { 0 }), leave_room)
      else return false
    for at in end..2 << bits by 8 { store(edit @tables, 8 * at, [u8(0); 64]) }
  }

  @fill_table(max_length, singles.first_items(used), entry => entry) == 2 * table_size
}

// Returns where the strings that start with a whole code end, or none if there are too many codes.
// It writes eight entries at a time, and any that run over are overwritten.
inline fn Reader.fill_table(edit self, bits: Int, singles: [u64], finish: fn(u64) -> u64) -> Size? {
  var at: Size = 1 << bits
  for single in singles {
    length = bits_of(single)
    if length > bits { break }
    size = 1 << (bits - length)
    if at + size > 2 << bits { return none }
    for i in 0..size by 8 {
      var row = load<64>(@tables, 8 * (size + i)), entries = [u64(0); 8]
      for k in 0..8 { entries[k] = finish(row.load_le64(8 * k) +% single) }
      for k in 0..8 { row.store_le64(8 * k, entries[k]) }
      store(edit @tables, 8 * (at + i), row)
    }

    at += size
  }

  at
}

inline fn leave_room(entry: u64) -> u64 {
  (entry & 0xffff_0000_0000_0000) | ((entry & 0xff_ffff_ffff) << 8)
}

inline fn bits_of(entry: u64) -> Int { Int((entry >> (8 * bits_byte)) & 15) }

// Fills `to` from the code that was set. Returns false unless each lane ends where it should.
pub simd fn Reader.read(
  edit self,
  lengths: Lengths,
  stream: [u8],
  ends: [Position; lanes],
  edit to: [u8],
) -> Bool {
  require stream.size <= max_bits / 8, to.size <= segment_size

  @stream[..stream.size].copy_from(stream)
  lane_size = to.size / lanes
  var a = Lane { position: 0 }, b = Lane { position: ends[0] }
  var c = Lane { position: ends[1] }, d = Lane { position: ends[2] }
  for word in 0..max_words {
    invariant a.is_within(word) and b.is_within(word) and c.is_within(word) and d.is_within(word)

    if a.count >= lane_size or b.count >= lane_size { break }
    if c.count >= lane_size or d.count >= lane_size { break }
    @fill_window(edit a)
    @fill_window(edit b)
    @fill_window(edit c)
    @fill_window(edit d)
    for _ in 0..lookups_per_word {
      @look_up(0, edit a)
      @look_up(1, edit b)
      @look_up(2, edit c)
      @look_up(3, edit d)
    }

    a.advance()
    b.advance()
    c.advance()
    d.advance()
  }

  @finish_lane(0, a, lengths, edit to[..lane_size]) == ends[0]
    and @finish_lane(1, b, lengths, edit to[lane_size..2 * lane_size]) == ends[1]
    and @finish_lane(2, c, lengths, edit to[2 * lane_size..3 * lane_size]) == ends[2]
    and @finish_lane(3, d, lengths, edit to[3 * lane_size..]) == ends[3]
}

// A position in bits, the bits from there on, and how many values have been read.
type Lane { position: Int, window: u64 = 0, count: Int = 0 }

spec fn Lane.is_within(self, words: Int) -> Bool {
  0 <= @position <= max_bits + 64 * words and 0 <= @count <= lane_room + 255 * lookups_per_word
}

// The lowest bit is a marker, which shows later how far the window has been shifted.
inline fn Reader.fill_window(self, edit lane: Lane) {
  lane.window = (@stream.load_be64(lane.position >> 3) <<% (lane.position & 7)) | 1
}

inline fn Reader.look_up(edit self, number: Int, edit lane: Lane) {
  at = 8 * (table_size + Int(lane.window >> (64 - max_length)))
  lane.window <<%= @tables[at + bits_byte] & 63
  found = @tables[at + count_byte]
  @values.store_le64(number * lane_room + lane.count, @tables.load_le64(at))
  lane.count += found
}

inline fn Lane.advance(edit self) { @position += @window.trailing_zeros() }

// Reads the rest of a lane by itself. Returns the position after the last value that's wanted.
inline fn Reader.finish_lane(
  edit self,
  number: Int,
  start: Lane,
  lengths: Lengths,
  edit to: [u8],
) -> Int {
  proved require start.is_within(max_words), 0 <= number < lanes, to.size <= lane_room

  var lane = start
  for word in 0..max_words {
    invariant lane.is_within(max_words + word)

    if lane.count >= to.size { break }
    @fill_window(edit lane)
    for _ in 0..lookups_per_word { @look_up(number, edit lane) }
    lane.advance()
  }

  values = @values[number * lane_room..]
  to.copy_from(values[..to.size])
  for extra in to.size..lane.count { lane.position -= lengths[values[extra]] }
  lane.position
}

// Does what `read` does for a code with just two values, and a whole segment.
pub simd fn read_bits(stream: [u8], zero: u8, one: u8, edit to: [u8]) {
  require stream.size == segment_size / 8, to.size == segment_size

  simd512.enable()
  for i in 0..segment_size / 512 {
    bytes = load<64>(stream, 64 * i)
    for part in 0..8 {
      var row = [u8(0); 64]
      for k in 0..64 { row[k] = bytes[8 * part + k / 8] }
      for k in 0..64 {
        row[k] = if row[k] & (u8(0x80) >> (k % 8)) != 0 { one } else { zero }
      }

      store(edit to, 512 * i + 64 * part, row)
    }
  }
}
