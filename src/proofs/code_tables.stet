part of code_reader

spec fn entry_at(tables: [u8], at: Int) -> u64 {
  opaque

  if 0 <= at < tables.size / 8 { tables.load_le64(8 * at) } else { 0 }
}

spec fn keeps_entries(before: [u8], after: [u8], end: Int) -> Bool {
  every at in 0..end { entry_at(after, at) == entry_at(before, at) }
}

spec fn byte_in(entry: u64, place: Int) -> u8 {
  if 0 <= place < 8 { u8.wrap(entry >> (8 * place)) } else { 0 }
}

// An entry's values start at its first byte, or at its second if it has left room.
spec fn values_in(entry: u64, first: Int) -> [u8] {
  opaque

  claim result.size == byte_in(entry, count_byte)
  claim every i in 0..result.size { result[i] == byte_in(entry, first + i) }

  range_list(0, byte_in(entry, count_byte)).map(i => byte_in(entry, first + i))
}

// The string starts with the codes of the entry's values.
spec fn is_entry(entry: u64, first: Int, lengths: Lengths, string: [Bool]) -> Bool {
  values = values_in(entry, first)
  has_codes(lengths, values)
    and message(lengths, values).size == byte_in(entry, bits_byte)
    and message(lengths, values).is_prefix_of(string)
}

spec fn is_table(tables: [u8], lengths: Lengths) -> Bool {
  opaque

  every string in 0..table_size {
    entry = entry_at(tables, table_size + string)
    1 <= byte_in(entry, count_byte) <= max_values
      and is_entry(entry, 0, lengths, word_bits(u64(string), max_length))
  }
}

spec fn most_values(shortest: Int, bits: Int) -> Int {
  if shortest == 1 { max(bits - (max_length - max_values), 0) } else { bits / 2 }
}

// The entry at this place is right for the table of strings that have this many bits.
spec fn belongs(entry: u64, lengths: Lengths, shortest: Int, bits: Int, at: Int) -> Bool {
  opaque

  0 <= bits <= max_length
    and byte_in(entry, count_byte) <= most_values(shortest, bits)
    and (if bits == max_length { byte_in(entry, count_byte) > 0 } else { byte_in(entry, 0) == 0 })
    and is_entry(
      entry,
      Int(bits < max_length),
      lengths,
      word_bits(u64.wrap(at - (1 << bits)), bits),
    )
}

spec fn has_entries(tables: [u8], lengths: Lengths, shortest: Int, bits: Int, end: Int) -> Bool {
  0 <= bits <= max_length
    and every at in 1 << bits..end { belongs(entry_at(tables, at), lengths, shortest, bits, at) }
}

spec fn has_tables(tables: [u8], lengths: Lengths, shortest: Int, count: Int) -> Bool {
  every bits in 0..min(count, max_length) {
    has_entries(tables, lengths, shortest, bits, 2 << bits)
  }
}

spec fn are_in_front(
  before: [u8],
  after: [u8],
  single: u64,
  size: Int,
  at: Int,
  done: Int,
  is_last: Bool,
) -> Bool {
  every to in at..at + done {
    entry_at(after, to) == with_value(entry_at(before, size + to - at), single, is_last)
  }
}

// How many values below `end` have a code that's shorter than this.
spec fn shorter(lengths: Lengths, length: Int, end: Int) -> Int {
  claim 0 <= result <= max(end, 0)

  if not 0 < end <= 256 { return 0 }
  shorter(lengths, length, end - 1) + Int(0 < lengths[end - 1] < length)
}

proof fn shorter_grows(lengths: Lengths, length: Int, longer: Int, end: Int) {
  require 1 <= length < longer, 0 <= end <= 256
  decreases end
  claim shorter(lengths, 1, end) == 0
  claim shorter(lengths, length + 1, end)
    == shorter(lengths, length, end) + count_below(lengths, length, end)
  claim shorter(lengths, length + 1, end) <= shorter(lengths, longer, end)

  if end > 0 { shorter_grows(lengths, length, longer, end - 1) }
}

// This is the entry of the code that has this rank among those of its length.
spec fn is_single(single: u64, lengths: Lengths, length: Int, rank: Int) -> Bool {
  opaque

  value = u8.wrap(single)
  lengths[value] == length
    and single == single_of(value, lengths[value])
    and count_below(lengths, length, value) == rank
}

// The values below `end` are in their places.
spec fn has_sorted(
  lengths: Lengths,
  singles: [u64; 256],
  next: [u8; max_length + 1],
  end: Int,
) -> Bool {
  every length in 1..=max_length {
    first = shorter(lengths, length, 256)
    next[length] == u8.wrap(first + count_below(lengths, length, end))
      and every i in first..min(first + count_below(lengths, length, end), 256) {
        is_single(singles[i], lengths, length, i - first)
      }
  }
}

proof fn single_is_sorted(
  lengths: Lengths,
  before: [u64; 256],
  was_next: [u8; max_length + 1],
  after: [u64; 256],
  next: [u8; max_length + 1],
  done: Int,
  value: u8,
) {
  require has_sorted(lengths, before, was_next, done), 0 <= done <= value, lengths[value] > 0
  require every skipped in done..Int(value) { lengths[skipped] == 0 }
  require every i in 0..256 {
    after[i]
      == if i == was_next[lengths[value]] { single_of(value, lengths[value]) } else { before[i] }
  }

  require every length in 1..=max_length {
    next[length] == was_next[length] +% u8(length == lengths[value])
  }

  claim has_sorted(lengths, after, next, value + 1)

  own = Int(lengths[value])
  place = shorter(lengths, own, 256) + count_below(lengths, own, value)
  canonical.code_fits(lengths, value)
  canonical.counts_grow(lengths, own, done, value)
  shorter_grows(lengths, own, own + 1, 256)
  prove was_next[own] == place
  prove is_single(after[place], lengths, own, count_below(lengths, own, value))
  prove every length in 1..=max_length {
    first = shorter(lengths, length, 256)
    count_below(lengths, length, value + 1)
        == count_below(lengths, length, done) + Int(length == own)
      and (length == own or place < first or place >= first + count_below(lengths, length, done))
  } by {
    canonical.counts_grow(lengths, length, done, value)
    canonical.counts_grow(lengths, length, done, 256)
    if length != own {
      shorter_grows(lengths, min(length, own), max(length, own), 256)
    }
  }
}

// How many of the longest strings start with one of the first `count` codes, if it's no longer than
// this.
spec fn covered(lengths: Lengths, count: Int, length: Int) -> Int {
  if not 0 < length <= max_length { return 0 }
  among = min(max(count - shorter(lengths, length, 256), 0), count_below(lengths, length, 256))
  covered(lengths, count, length - 1) + scaled(among, max_length - length)
}

spec fn scaled(number: Int, bits: Int) -> Int {
  if bits <= 0 { number } else { 2 * scaled(number, bits - 1) }
}

proof fn scaled_is_shifted(number: Int, bits: Int) {
  require 0 <= bits <= max_length + 1
  claim scaled(number, bits) == number << bits
}

proof fn scaling_adds(a: Int, b: Int, bits: Int) {
  decreases max(bits, 0)
  claim scaled(a + b, bits) == scaled(a, bits) + scaled(b, bits) and scaled(0, bits) == 0

  if bits > 0 { scaling_adds(a, b, bits - 1) }
}

proof fn all_are_covered(lengths: Lengths, count: Int, length: Int) {
  require 0 <= length <= max_length, count >= shorter(lengths, length + 1, 256)
  decreases length
  claim 2 * covered(lengths, count, length)
    == scaled(first_code(lengths, length + 1), max_length - length)

  if length > 0 {
    (first, among, bits) =
      (first_code(lengths, length), count_below(lengths, length, 256), max_length - length)
    shorter_grows(lengths, length, length + 1, 256)
    all_are_covered(lengths, count, length - 1)
    scaling_adds(first, among, bits)
    scaling_adds(first + among, first + among, bits)
  }
}

proof fn some_are_covered(lengths: Lengths, own: Int, rank: Int, length: Int) {
  require 1 <= own <= length <= max_length, 0 <= rank <= count_below(lengths, own, 256)
  decreases length
  claim covered(lengths, shorter(lengths, own, 256) + rank, length)
    == scaled(first_code(lengths, own) + rank, max_length - own)

  if length == own {
    all_are_covered(lengths, shorter(lengths, own, 256) + rank, own - 1)
    scaling_adds(first_code(lengths, own), rank, max_length - own)
  } else {
    some_are_covered(lengths, own, rank, length - 1)
    shorter_grows(lengths, own, length, 256)
    scaling_adds(0, 0, max_length - length)
  }
}

// The codes are in order, and each starts the strings that come after the last one's.
spec fn are_singles(lengths: Lengths, singles: [u64]) -> Bool {
  is_complete(lengths)
    and singles.size > 0
    and covered(lengths, 0, max_length) == 0
    and covered(lengths, singles.size, max_length) == table_size
    and every i, single in singles {
      is_next_single(lengths, single, i)
        and 1 <= bits_of(singles[0]) <= bits_of(single) <= max_length
    }
}

spec fn is_next_single(lengths: Lengths, single: u64, i: Int) -> Bool {
  opaque

  (value, length) = (u8.wrap(single), bits_of(single))
  code = Int(canonical.code_of(lengths, value))
  0 < length == lengths[value]
    and single == single_of(value, lengths[value])
    and covered(lengths, i, max_length) == scaled(code, max_length - length)
    and covered(lengths, i + 1, max_length) == scaled(code + 1, max_length - length)
}

// The length of the code that comes at this place in their order.
spec fn length_at(lengths: Lengths, i: Int, most: Int) -> Int {
  claim 1 <= result <= max(most, 1)
  claim if 0 <= i < shorter(lengths, most + 1, 256) and most >= 1 {
    shorter(lengths, result, 256) <= i < shorter(lengths, result + 1, 256)
  } by {
    shorter_grows(lengths, 1, 2, 256)
  }

  if most <= 1 { return 1 }
  if shorter(lengths, most, 256) <= i { most } else { length_at(lengths, i, most - 1) }
}

proof fn single_is_next(lengths: Lengths, singles: [u64; 256], next: [u8; max_length + 1], i: Int) {
  require has_sorted(lengths, singles, next, 256), 0 <= i < shorter(lengths, max_length + 1, 256)
  claim is_next_single(lengths, singles[i], i)
    and bits_of(singles[i]) == length_at(lengths, i, max_length)

  length = length_at(lengths, i, max_length)
  rank = i - shorter(lengths, length, 256)
  shorter_grows(lengths, length, length + 1, 256)
  prove is_single(singles[i], lengths, length, rank)
  canonical.code_fits(lengths, u8.wrap(singles[i]))
  some_are_covered(lengths, length, rank, max_length)
  some_are_covered(lengths, length, rank + 1, max_length)
  prove bits_of(singles[i]) == length
}

proof fn singles_are_sorted(
  lengths: Lengths,
  singles: [u64; 256],
  next: [u8; max_length + 1],
  done: Int,
) {
  require is_complete(lengths), has_sorted(lengths, singles, next, done), 0 <= done <= 256
  require every value in done..256 { lengths[value] == 0 }
  claim are_singles(lengths, singles[..shorter(lengths, max_length + 1, 256)])

  used = shorter(lengths, max_length + 1, 256)
  prove every length in 1..=max_length {
    count_below(lengths, length, done) == count_below(lengths, length, 256)
  } by {
    canonical.counts_grow(lengths, length, done, 256)
  }

  shorter_grows(lengths, 1, 2, 256)
  all_are_covered(lengths, used, max_length)
  some_are_covered(lengths, 1, 0, max_length)
  prove every i in 0..used {
    is_next_single(lengths, singles[i], i)
      and 1 <= bits_of(singles[0]) <= bits_of(singles[i]) <= max_length
  } by {
    single_is_next(lengths, singles, next, 0)
    single_is_next(lengths, singles, next, i)
    (first, length) = (length_at(lengths, 0, max_length), length_at(lengths, i, max_length))
    if length < first { shorter_grows(lengths, length, first, 256) }
  }
}

// This is where the strings that start with code number i come in a table.
spec fn is_place(lengths: Lengths, bits: Int, i: Int, at: Int) -> Bool {
  0 <= bits <= max_length
    and 1 << bits <= at <= 2 << bits
    and (at - (1 << bits)) << (max_length - bits) == covered(lengths, i, max_length)
}

proof fn place_of_a_single(lengths: Lengths, singles: [u64], bits: Int, i: Int, at: Int) {
  require are_singles(lengths, singles),
    0 <= i < singles.size,
    is_place(lengths, bits, i, at),
    bits_of(singles[i]) <= bits
  claim is_place(lengths, bits, i + 1, at + (1 << (bits - bits_of(singles[i]))))
  claim is_place_of(lengths, singles[i], bits, at) and 2 << (bits - bits_of(singles[i])) <= at

  (value, length) = (u8.wrap(singles[i]), bits_of(singles[i]))
  code = Int(canonical.code_of(lengths, value))
  prove is_next_single(lengths, singles[i], i)
  canonical.code_fits(lengths, value)
  scaled_is_shifted(code, max_length - length)
  strings_of_a_code(u64(code), length, bits, at - (1 << bits))
}

proof fn strings_of_a_code(code: u64, length: Int, bits: Int, first: Int) {
  require 1 <= length <= bits <= max_length,
    bit_strings.fits(code, length),
    first << (max_length - bits) == code << (max_length - length)
  claim first == code << (bits - length)
    and first + (1 << (bits - length)) <= 1 << bits
    and (first + (1 << (bits - length))) << (max_length - bits)
      == (code + 1) << (max_length - length)
    and 2 << (bits - length) <= 1 << bits
}

spec fn is_place_of(lengths: Lengths, single: u64, bits: Int, at: Int) -> Bool {
  (value, length) = (u8.wrap(single), bits_of(single))
  0 < length == lengths[value]
    and length <= bits <= max_length
    and single == single_of(value, lengths[value])
    and bit_strings.fits(canonical.code_of(lengths, value), length)
    and at == (1 << bits) + (canonical.code_of(lengths, value) << (bits - length))
}

proof fn entries_of_a_row(tables: [u8], at: Int, row: [u8]) {
  require 0 <= at <= tables.size / 8 - 8, row == tables[8 * at..][..64]
  claim every other in at..at + 8 { entry_at(tables, other) == entry_at(row, other - at) }
}

proof fn row_of_entries(before: [u8], after: [u8], at: Int, row: [u8]) {
  require before.size == after.size,
    0 <= at <= after.size / 8 - 8,
    row == after[8 * at..][..64],
    after[..8 * at] == before[..8 * at]
  claim keeps_entries(before, after, at)
  claim every other in at..at + 8 { entry_at(after, other) == entry_at(row, other - at) }
}

proof fn entries_are_added(
  first: [u8],
  before: [u8],
  after: [u8],
  lengths: Lengths,
  shortest: Int,
  bits: Int,
  single: u64,
  at: Int,
) {
  require is_place_of(lengths, single, bits, at),
    1 <= shortest <= bits_of(single),
    most_values(shortest, bits) > 0
  require has_tables(first, lengths, shortest, bits + 1 - shortest),
    keeps_entries(first, before, 1 << bits)
  require has_entries(before, lengths, shortest, bits, at), keeps_entries(before, after, at)

  spec size = 1 << (bits - bits_of(single))

  require 2 * size <= 1 << bits,
    are_in_front(before, after, single, size, at, size, bits == max_length)

  claim has_entries(after, lengths, shortest, bits, at + size)

  prove every to in at..at + size { belongs(entry_at(after, to), lengths, shortest, bits, to) } by {
    entry_belongs(entry_at(first, size + to - at), lengths, shortest, bits, single, at, to - at)
  }
}

proof fn entry_belongs(
  entry: u64,
  lengths: Lengths,
  shortest: Int,
  bits: Int,
  single: u64,
  at: Int,
  string: Int,
) {
  require is_place_of(lengths, single, bits, at),
    1 <= shortest <= bits_of(single),
    most_values(shortest, bits) > 0

  spec rest = bits - bits_of(single)

  require 0 <= string < 1 << rest, belongs(entry, lengths, shortest, rest, (1 << rest) + string)

  claim belongs(with_value(entry, single, bits == max_length), lengths, shortest, bits, at + string)

  (value, longer, first) =
    (u8.wrap(single), with_value(entry, single, bits == max_length), Int(bits < max_length))
  code = canonical.code_of(lengths, value)
  prove is_entry(entry, 1, lengths, word_bits(u64(string), rest))
  prove byte_in(entry, count_byte) + 1 <= most_values(shortest, bits) <= max_values - first
  bytes_with_value(entry, value, lengths[value], bits == max_length)
  prove values_in(longer, first) == [value] + values_in(entry, 1)
  canonical.messages_join(lengths, [value], values_in(entry, 1))
  strings_join(code, bits - rest, u64(string), rest)
}

proof fn bytes_with_value(entry: u64, value: u8, length: u8, is_last: Bool) {
  require byte_in(entry, 0) == 0,
    byte_in(entry, bits_byte) <= max_length,
    byte_in(entry, count_byte) < max_values,
    length <= max_length

  spec longer = with_value(entry, single_of(value, length), is_last)
  spec first = Int(not is_last)
  claim byte_in(longer, count_byte) == byte_in(entry, count_byte) + 1
  claim byte_in(longer, bits_byte) == byte_in(entry, bits_byte) + length
  claim byte_in(longer, first) == value and (is_last or byte_in(longer, 0) == 0)
  claim every place in 1..max_values - first {
    byte_in(longer, first + place) == byte_in(entry, place)
  }
}

proof fn strings_join(high: u64, size: Int, low: u64, count: Int) {
  require bit_strings.fits(high, size), 0 <= count, size + count <= max_length, low < 1 << count
  claim (high << count) + low < table_size

  claim word_bits(u64((high << count) + low), size + count)
    == word_bits(high, size) + word_bits(low, count)

  prove bit_strings.fits(low, count) by { cases count }
  prove high < table_size
  prove (high << count) + low == (high <<% count) | low

  bit_strings.bits_of_a_join(high, low, count)
}

proof fn table_is_added(
  before: [u8],
  filled: [u8],
  after: [u8],
  lengths: Lengths,
  shortest: Int,
  bits: Int,
  end: Int,
) {
  require 0 <= bits < max_length,
    1 << bits <= end <= 2 << bits,
    has_tables(before, lengths, shortest, bits)
  require keeps_entries(before, filled, 1 << bits),
    has_entries(filled, lengths, shortest, bits, end)
  require keeps_entries(filled, after, end), every at in end..2 << bits { entry_at(after, at) == 0 }
  claim has_tables(after, lengths, shortest, bits + 1)
}

proof fn last_table(tables: [u8], lengths: Lengths, shortest: Int) {
  require has_entries(tables, lengths, shortest, max_length, 2 * table_size)
  claim is_table(tables, lengths)
}
