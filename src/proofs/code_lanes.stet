part of code_reader

// Which lane it is, where it started, and its code.
data Track { number: Int, start: Int, lengths: Lengths }

// The bits from `start` to `end` are the codes of these values.
spec fn is_run(stream: [u8], lengths: Lengths, values: [u8], start: Int, end: Int) -> Bool {
  opaque

  has_codes(lengths, values)
    and 0 <= start <= end <= 8 * stream.size
    and message(lengths, values) == stream_bits(stream)[start..end]
}

spec fn area_of(values: [u8], number: Int) -> [u8] {
  values.slice(number * lane_room, number * lane_room + lane_room) else []
}

spec fn keeps_other_lanes(before: [u8], after: [u8], number: Int) -> Bool {
  every other in 0..lanes {
    other == number or area_of(after, other) == area_of(before, other)
  }
}

// The lane's values so far are those whose codes come before `end`.
spec fn has_values(stream: [u8], area: [u8], lane: Lane, end: Int) -> Bool {
  0 <= lane.track.number < lanes
    and 0 <= lane.count <= area.size
    and is_run(stream, lane.track.lengths, area[..lane.count], lane.track.start, end)
}

spec fn Reader.has_read(self, lane: Lane) -> Bool {
  has_values(@stream, area_of(@values, lane.track.number), lane, lane.position)
}

spec fn Reader.is_reading(self, lane: Lane, lookups: Int) -> Bool {
  is_reading(@stream, @values, lane, lookups)
}

spec fn is_reading(stream: [u8], values: [u8], lane: Lane, lookups: Int) -> Bool {
  shift = lane.window.trailing_zeros()
  shift <= max_length * lookups
    and lane.count < segment_size / lanes + lanes + max_values * lookups
    and is_window(stream, lane.position, lane.window)
    and has_values(stream, area_of(values, lane.track.number), lane, lane.position + shift)
}

spec fn is_window(stream: [u8], position: Int, window: u64) -> Bool {
  opaque

  0 <= position
    and position / 8 + 8 <= stream.size
    and window != 0
    and window
      == ((stream.load_be64(position / 8) <<% (position % 8)) | 1) <<% window.trailing_zeros()
}

proof fn window_is_full(stream: [u8], lane: Lane) {
  require 0 <= lane.position, lane.position / 8 + 8 <= stream.size
  require lane.window == (stream.load_be64(lane.position >> 3) <<% (lane.position & 7)) | 1
  claim lane.window.trailing_zeros() == 0 and is_window(stream, lane.position, lane.window)
}

proof fn marker_moves(word: u64, shift: Int, more: Int) {
  require 0 <= shift, 0 <= more, shift + more < 64
  claim ((word | 1) <<% shift) <<% more == (word | 1) <<% (shift + more)
  claim ((word | 1) <<% (shift + more)).trailing_zeros() == shift + more
}

proof fn window_moves(stream: [u8], position: Int, window: u64, more: Int) {
  require is_window(stream, position, window),
    window.trailing_zeros() <= 44,
    0 <= more <= max_length

  spec start = position + window.trailing_zeros()
  claim is_window(stream, position, window <<% more)
    and (window <<% more).trailing_zeros() == window.trailing_zeros() + more
  claim 0 <= start <= 8 * stream.size - max_length
    and word_bits(window >> (64 - max_length), max_length)
      == stream_bits(stream)[start..start + max_length]

  (loaded, shift) = (stream.load_be64(position / 8), window.trailing_zeros())
  word = loaded <<% (position % 8)
  marker_moves(word, shift, more)
  bit_strings.bits_of_a_load(stream, position / 8)
  prove every i in 0..max_length {
    has_bit(window >> (64 - max_length), max_length - 1 - i)
      == bit_strings.bit_at(stream, start + i)
  } by {
    bit_of_a_window(loaded, position % 8, shift, i)
  }
}

proof fn bit_of_a_window(loaded: u64, offset: Int, shift: Int, i: Int) {
  require 0 <= offset < 8, 0 <= shift <= 44, 0 <= i < max_length
  claim has_bit((((loaded <<% offset) | 1) <<% shift) >> (64 - max_length), max_length - 1 - i)
    == has_bit(loaded, 63 - offset - shift - i)

  marked = (loaded <<% offset) | 1
  bit_strings.bits_of_a_shift(marked <<% shift, 64 - max_length)
}

proof fn bytes_of_a_word(bytes: [u8], at: Int) {
  require 0 <= at <= bytes.size - 8
  claim every place in 0..8 { byte_in(bytes.load_le64(at), place) == bytes[at + place] }
}

proof fn lookup_is_right(
  tables: [u8],
  stream: [u8],
  before: [u8],
  after: [u8],
  was: Lane,
  lane: Lane,
  lookups: Int,
) {
  spec at = 8 * (table_size + Int(was.window >> (64 - max_length)))
  spec place = was.track.number * lane_room + was.count

  require is_table(tables, was.track.lengths),
    is_reading(stream, before, was, lookups),
    0 <= lookups < lookups_per_word
  require tables.size >= 16 * table_size,
    before.size >= lanes * lane_room,
    after.size == before.size
  require lane.track == was.track, lane.position == was.position
  require lane.window == was.window <<% (tables[at + bits_byte] & 63),
    lane.count == was.count + tables[at + count_byte]
  require after.load_le64(place) == tables.load_le64(at)
  require every i in 0..after.size {
    if i < place or i >= place + 8 { after[i] == before[i] }
  }

  claim is_reading(stream, after, lane, lookups + 1) and lane.count > was.count
  claim keeps_other_lanes(before, after, was.track.number)

  (track, entry, string) = (was.track, tables.load_le64(at), was.window >> (64 - max_length))
  (size, start) = (Int(byte_in(entry, bits_byte)), was.position + was.window.trailing_zeros())
  prove entry == entry_at(tables, table_size + Int(string))
  prove 1 <= byte_in(entry, count_byte) <= max_values
    and is_entry(entry, 0, track.lengths, word_bits(string, max_length))
  bytes_of_a_word(tables, at)
  bytes_of_a_word(after, place)
  window_moves(stream, was.position, was.window, size)
  earlier = area_of(before, track.number)[..was.count]
  prove area_of(after, track.number)[..lane.count] == earlier + values_in(entry, 0)
  prove is_run(stream, track.lengths, values_in(entry, 0), start, start + size)
  runs_join(stream, track.lengths, earlier, values_in(entry, 0), track.start, start, start + size)
}

proof fn runs_join(
  stream: [u8],
  lengths: Lengths,
  a: [u8],
  b: [u8],
  start: Int,
  middle: Int,
  end: Int,
) {
  require is_run(stream, lengths, a, start, middle), is_run(stream, lengths, b, middle, end)
  claim is_run(stream, lengths, a + b, start, end)
}

proof fn run_is_shortened(stream: [u8], lengths: Lengths, values: [u8], start: Int, end: Int) {
  require is_run(stream, lengths, values, start, end), values.size > 0
  claim is_run(
    stream,
    lengths,
    values[..values.size - 1],
    start,
    end - lengths[values[values.size - 1]],
  )
}

// This lane of the bytes was read from where the one before it should end.
spec fn is_lane(
  stream: [u8],
  ends: [Position; lanes],
  lengths: Lengths,
  bytes: [u8],
  lane: Int,
  end: Int,
) -> Bool {
  0 <= lane < lanes
    and bytes.slice(lane_start(bytes.size, lane), lane_start(bytes.size, lane + 1)) is some(run)
    and is_run(stream, lengths, run, if lane == 0 { 0 } else { ends[lane - 1] }, end)
}

proof fn lane_is_the_original(
  stream: [u8],
  padded: [u8],
  ends: [Position; lanes],
  lengths: Lengths,
  bytes: [u8],
  original: [u8],
  lane: Int,
  found: Int,
) {
  require is_complete(lengths), stream.is_prefix_of(padded), original.size == bytes.size
  require spells(stream, ends, lengths, original),
    is_lane(padded, ends, lengths, bytes, lane, found)
  claim found == ends[lane]
  claim every i in lane_start(bytes.size, lane)..lane_start(bytes.size, lane + 1) {
    bytes[i] == original[i]
  }

  (first, end) = (lane_start(bytes.size, lane), lane_start(bytes.size, lane + 1))
  start = if lane == 0 { 0 } else { ends[lane - 1] }
  prove message(lengths, original).is_prefix_of(stream_bits(padded))
  canonical.one_reading(
    lengths,
    bytes[first..end],
    original[first..end],
    stream_bits(padded)[start..],
  )
}

proof fn lanes_are_the_original(
  stream: [u8],
  padded: [u8],
  ends: [Position; lanes],
  lengths: Lengths,
  bytes: [u8],
  found: [Int],
  original: [u8],
) {
  require is_complete(lengths),
    stream.is_prefix_of(padded),
    original.size == bytes.size,
    found.size == lanes
  require spells(stream, ends, lengths, original),
    every lane in 0..lanes { is_lane(padded, ends, lengths, bytes, lane, found[lane]) }
  claim bytes == original and every lane in 0..lanes { found[lane] == ends[lane] }

  lane_is_the_original(stream, padded, ends, lengths, bytes, original, 0, found[0])
  lane_is_the_original(stream, padded, ends, lengths, bytes, original, 1, found[1])
  lane_is_the_original(stream, padded, ends, lengths, bytes, original, 2, found[2])
  lane_is_the_original(stream, padded, ends, lengths, bytes, original, 3, found[3])
}
