part of huffman

// Where the code of a byte starts.
spec fn position_of(lengths: Lengths, bytes: [u8], at: Int) -> Int {
  message(lengths, bytes.first_items(max(at, 0))).size
}

spec fn script_of(lengths: Lengths, bytes: [u8], start: Int, end: Int) -> Script {
  Script {
    bits: message(lengths, bytes),
    starts: range_list(start, end + 1).map(at => position_of(lengths, bytes, at)),
  }
}

spec fn are_written(lengths: Lengths, bytes: [u8], ends: [u16; lanes], stream: Stream) -> Bool {
  message(lengths, bytes).is_prefix_of(stream_bits(stream)) and every lane in 0..lanes {
    ends[lane] == position_of(lengths, bytes, lane_start(bytes.size, lane + 1))
  }
}

// No two values that have codes have the same bits in the mask.
spec fn are_apart(lengths: Lengths, mask: u8) -> Bool {
  every a: u8 {
    every b: u8 {
      if lengths[a] > 0 and lengths[b] > 0 and a & mask == b & mask { a == b }
    }
  }
}

spec fn has_entries(code: Code, lengths: Lengths, mask: u8, end: Int) -> Bool {
  every value: u8 {
    if value < end and lengths[value] > 0 {
      code.lengths[value & mask] == lengths[value]
        and code.bits[value & mask] == canonical.code_of(lengths, value)
    }
  }
}

proof fn values_stay_apart(lengths: Lengths, used: [u64; 4], mask: u8) {
  require canonical.are_used(lengths, used)
  require mask == 255
    or mask == 63
      and (used[0] & used[1]) | (used[2] & used[3]) | ((used[0] | used[1]) & (used[2] | used[3]))
        == 0
  claim are_apart(lengths, mask)

  if mask == 63 {
    prove every a: u8 {
      every b: u8 {
        if lengths[a] > 0 and lengths[b] > 0 and a & mask == b & mask { a == b }
      }
    } by {
      prove a % 64 == b % 64 and has_bit(used[a / 64], a % 64) and has_bit(used[b / 64], a % 64)
    }
  }
}

proof fn code_follows_the_script(
  lengths: Lengths,
  bytes: [u8],
  start: Int,
  end: Int,
  code: Code,
  mask: u8,
) {
  require 0 <= start <= end <= bytes.size <= max_input
  require is_complete(lengths), has_codes(lengths, bytes), has_entries(code, lengths, mask, 256)
  claim script_of(lengths, bytes, start, end).is_for(bytes[start..end], code, mask)

  script = script_of(lengths, bytes, start, end)
  canonical.size_of_a_message(lengths, bytes)
  prove every i in 0..end - start {
    code_writer.is_piece(
      script,
      i,
      i + 1,
      canonical.code_of(lengths, bytes[start + i]),
      lengths[bytes[start + i]],
    )
  } by {
    canonical.code_fits(lengths, bytes[start + i])
  }
}

proof fn script_of_a_pair(lengths: Lengths, zero: u8, one: u8, bytes: [u8], start: Int, end: Int) {
  require canonical.is_pair(lengths, zero, one),
    has_codes(lengths, bytes),
    0 <= start <= end <= bytes.size
  claim position_of(lengths, bytes, start) == start and position_of(lengths, bytes, end) == end
  claim message(lengths, bytes).size == bytes.size
  claim every i in 0..end - start {
    message(lengths, bytes)[start + i] == (bytes[start..end][i] == one)
  }

  canonical.message_of_a_pair(lengths, zero, one, bytes)
}

// `left` has the groups from `done` on.
spec fn are_left(groups: u32, left: u64, done: Int) -> Bool {
  0 <= done <= 32 and every k in 0..64 { has_bit(left, k) == (k >= done and has_bit(groups, k)) }
}

// The table has these groups' lengths, as far as `done`.
spec fn has_groups(table: [u8], nibbles: [u8; 128], groups: u32, done: Int) -> Bool {
  table.le32(0) == groups and every k in 0..min(4 * done, 128) {
    if has_bit(groups, k / 4) { table.get(4 + 4 * ones(groups, k / 4) + k % 4) == nibbles[k] }
  }
}

proof fn next_group(groups: u32, left: u64, done: Int, group: Int) {
  require are_left(groups, left, done),
    0 <= group <= 64,
    every k in 0..group { not has_bit(left, k) }
  require group == 32 or has_bit(left, group)
  claim done <= group <= 32 and ones(groups, group) == ones(groups, done)
  claim every k in done..group { not has_bit(groups, k) }
}

proof fn ones_grow(word: u64, start: Int, end: Int) {
  require 0 <= start <= end
  decreases end
  claim ones(word, start) <= ones(word, end)

  if start < end { ones_grow(word, start, end - 1) }
}

// What comes after a table doesn't change it.
proof fn table_is_kept(table: [u8], longer: [u8], lengths: Lengths) {
  require has_lengths(table, lengths), table.is_prefix_of(longer)
  claim has_lengths(longer, lengths) and table_size(longer) == table_size(table)

  prove groups_in(longer) == groups_in(table)
}

proof fn parts_spell(
  coded: [u8],
  table: [u8],
  ends: [u16; lanes],
  stream: Stream,
  lengths: Lengths,
  bytes: [u8],
) {
  require is_complete(lengths), has_codes(lengths, bytes), are_written(lengths, bytes, ends, stream)
  require has_lengths(table, lengths), table_size(table) == table.size, table.is_prefix_of(coded)
  require every lane in 0..lanes { coded.le16(table.size + 2 * lane) == ends[lane] }
  require coded[table.size + 2 * lanes..] == stream[..Int(ends[lanes - 1]).ceil_div(8)]
  claim spells(coded, lengths, bytes) and size_in(coded) == coded.size

  table_is_kept(table, coded, lengths)
  bit_strings.bits_of_the_same_bytes(
    coded[table.size + 2 * lanes..],
    stream,
    Int(ends[lanes - 1]).ceil_div(8),
  )
}

pub proof fn spelling_is_kept(input: [u8], longer: [u8], lengths: Lengths, bytes: [u8]) {
  require spells(input, lengths, bytes), input.is_prefix_of(longer)
  claim spells(longer, lengths, bytes) and size_in(longer) == size_in(input)

  table_is_kept(input, longer, lengths)
}

spec fn nibble(nibbles: [u8; 128], value: Int) -> u8 {
  if not 0 <= value < 256 { return 0 }
  if value % 2 == 0 { nibbles[value / 2] % 16 } else { nibbles[value / 2] / 16 }
}

spec fn has_ends(input: [u8]) -> Bool {
  table_size(input) + 2 * lanes <= input.size
    and every lane in 0..lanes { end_in(input, lane) <= code_reader.max_bits }
}

proof fn ends_are_positions(input: [u8], lengths: Lengths, bytes: [u8]) {
  require spells(input, lengths, bytes), bytes.size <= max_input
  claim has_ends(input)

  prove every lane in 0..lanes { end_in(input, lane) <= code_reader.max_bits } by {
    canonical.size_of_a_message(lengths, bytes[..lane_start(bytes.size, lane + 1)])
  }
}
