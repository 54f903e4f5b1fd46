part of counting

spec fn is_blank(members: Members) -> Bool {
  every row in 0..8 {
    every k in 0..8 { members[row][k] == 0 }
  }
}

// Keeps the members whose two bits make this digit.
spec fn with_digit(members: u64, high: u64, low: u64, digit: Int) -> u64 {
  members & (if digit >= 2 { high } else { ~high }) & (if digit % 2 == 1 { low } else { ~low })
}

// A word of the set of bytes that have this value.
spec fn Sets.members(self, value: u8, part: Int, k: Int) -> u64 {
  require 0 <= part < 8, 0 <= k < 8

  sixteen = @digits[1][value / 16 % 4][part][k] & @digits[0][value / 64][part][k]
  with_digit(
    @digits[2][value / 4 % 4][part][k] & sixteen,
    @low_bits[1][part][k],
    @low_bits[0][part][k],
    value % 4,
  )
}

spec fn Sets.has(self, value: u8) -> Bool {
  any part in 0..8 {
    any k in 0..8 { @members(value, part, k) != 0 }
  }
}

// The bit that stands for this byte of the segment is in the value's set.
spec fn Sets.holds(self, at: Int, value: u8) -> Bool {
  opaque

  0 <= at < segment_size and has_bit(@members(value, at / 512, at / 8 % 8), bit_of(at))
}

spec fn bit_of(at: Int) -> Int { 8 * (at % 8) + at / 64 % 8 }

// The values in the range are in the tally if they're in the sets, and no others were lost.
spec fn has_counted(sets: Sets, before: Tally, after: Tally, start: Int, end: Int) -> Bool {
  every value: u8 {
    if sets.has(value) and (start <= value < end or before.has(value)) { after.has(value) }
  }
}

spec fn is_exchanged(rows: Members, mixed: Members, distance: Int, mask: u64) -> Bool {
  require distance == 1 or distance == 2 or distance == 4

  every row in 0..8 {
    every k in 0..8 {
      (a, b) = (rows[row & ~distance][k], rows[row | distance][k].rotate_left(distance))
      mixed[row][k]
        == if row & distance == 0 { (a & mask) | (b & ~mask) } else { (a & ~mask) | (b & mask) }
    }
  }
}

spec fn are_bit_rows(rows: Members, segment: [u8], part: Int) -> Bool {
  0 <= part < segment.size / 512 and every at in 512 * part..512 * part + 512 {
    every bit in 0..8 {
      has_bit(rows[bit][at / 8 % 8], bit_of(at)) == has_bit(segment[at], bit)
    }
  }
}

spec fn has_digits(before: Sets, after: Sets, part: Int, rows: Members, done: Int) -> Bool {
  every digit in 0..3 {
    every n in 0..4 {
      every other in 0..8 {
        every k in 0..8 {
          after.digits[digit][n][other][k]
            == if other == part and digit < done {
              with_digit(u64.max_value(), rows[7 - 2 * digit][k], rows[6 - 2 * digit][k], n)
            } else {
              before.digits[digit][n][other][k]
            }
        }
      }
    }
  }
}

spec fn is_set_from(before: Sets, after: Sets, part: Int, rows: Members) -> Bool {
  has_digits(before, after, part, rows, 3) and every bit in 0..2 {
    every other in 0..8 {
      every k in 0..8 {
        after.low_bits[bit][other][k]
          == if other == part { rows[bit][k] } else { before.low_bits[bit][other][k] }
      }
    }
  }
}

proof fn exchanges_transpose(
  segment: [u8],
  part: Int,
  rows: Members,
  fours: Members,
  pairs: Members,
  singles: Members,
  bits: Members,
) {
  require 0 <= part < 8, segment.size == segment_size
  require every row in 0..8 {
    every k in 0..8 {
      rows[row][k] == segment.load_le64(512 * part + 64 * row + 8 * k)
    }
  }

  require is_exchanged(rows, fours, 4, 0x0f0f_0f0f_0f0f_0f0f),
    is_exchanged(fours, pairs, 2, 0x3333_3333_3333_3333)
  require is_exchanged(pairs, singles, 1, 0x5555_5555_5555_5555)
  require every row in 0..8 {
    every k in 0..8 { bits[row][k] == singles[row][k].rotate_right(row) }
  }

  claim are_bit_rows(bits, segment, part)

  prove every at in 512 * part..512 * part + 512 {
    every bit in 0..8 {
      has_bit(bits[bit][at / 8 % 8], bit_of(at)) == has_bit(segment[at], bit)
    }
  } by {
    (row, k, place) = (at / 64 % 8, at / 8 % 8, at % 8)
    bit_is_transposed(rows, fours, pairs, singles, k, bit, row, place)
    byte_of_a_word(segment, 512 * part + 64 * row + 8 * k, place, bit)
  }
}

proof fn byte_of_a_word(bytes: [u8], at: Int, place: Int, bit: Int) {
  require 0 <= at <= bytes.size - 8, 0 <= place < 8, 0 <= bit < 8
  claim has_bit(bytes.load_le64(at), 8 * place + bit) == has_bit(bytes[at + place], bit)

  prove u8.wrap(bytes.load_le64(at) >> (8 * place)) == bytes[at + place]
}

proof fn bit_is_transposed(
  rows: Members,
  fours: Members,
  pairs: Members,
  singles: Members,
  k: Int,
  bit: Int,
  row: Int,
  place: Int,
) {
  require 0 <= k < 8, 0 <= bit < 8, 0 <= row < 8, 0 <= place < 8
  require is_exchanged(rows, fours, 4, 0x0f0f_0f0f_0f0f_0f0f),
    is_exchanged(fours, pairs, 2, 0x3333_3333_3333_3333)
  require is_exchanged(pairs, singles, 1, 0x5555_5555_5555_5555)
  claim has_bit(singles[bit][k].rotate_right(bit), 8 * place + row)
    == has_bit(rows[row][k], 8 * place + bit)

  at = (8 * place + row + bit) % 64
  prove has_bit(singles[bit][k].rotate_right(bit), 8 * place + row) == has_bit(singles[bit][k], at)

  first = source_of(bit, at, 1)
  second = source_of(first.0, first.1, 2)
  bit_is_exchanged(pairs, singles, 1, 0x5555_5555_5555_5555, k, bit, at)
  bit_is_exchanged(fours, pairs, 2, 0x3333_3333_3333_3333, k, first.0, first.1)
  bit_is_exchanged(rows, fours, 4, 0x0f0f_0f0f_0f0f_0f0f, k, second.0, second.1)
  three_sources(bit, row, place)
}

// The row and the bit that an exchange takes this one from.
spec fn source_of(row: Int, at: Int, distance: Int) -> (Int, Int) {
  opaque

  require distance == 1 or distance == 2 or distance == 4
  claim if 0 <= row < 8 and 0 <= at < 64 { 0 <= result.0 < 8 and 0 <= result.1 < 64 }

  if (row & distance == 0) == (at & distance == 0) {
    (row & ~distance, at)
  } else {
    (row | distance, (at + 64 - distance) % 64)
  }
}

proof fn three_sources(bit: Int, row: Int, place: Int) {
  require 0 <= bit < 8, 0 <= row < 8, 0 <= place < 8

  spec first = source_of(bit, (8 * place + row + bit) % 64, 1)
  spec second = source_of(first.0, first.1, 2)
  claim source_of(second.0, second.1, 4) == (row, 8 * place + bit)
}

proof fn bit_is_exchanged(
  rows: Members,
  mixed: Members,
  distance: Int,
  mask: u64,
  k: Int,
  row: Int,
  at: Int,
) {
  require (distance, mask) is (1, 0x5555_5555_5555_5555)
    | (2, 0x3333_3333_3333_3333)
    | (4, 0x0f0f_0f0f_0f0f_0f0f)
  require is_exchanged(rows, mixed, distance, mask), 0 <= k < 8, 0 <= row < 8, 0 <= at < 64
  claim has_bit(mixed[row][k], at)
    == has_bit(rows[source_of(row, at, distance).0][k], source_of(row, at, distance).1)

  (a, b) = (rows[row & ~distance][k], rows[row | distance][k])
  prove has_bit(mask, at) == (at & distance == 0)
  prove has_bit(b.rotate_left(distance), at) == has_bit(b, (at + 64 - distance) % 64)

  bit_of_a_blend(a, b.rotate_left(distance), mask, at)
}

proof fn bit_of_a_blend(a: u64, b: u64, mask: u64, at: Int) {
  claim has_bit((a & mask) | (b & ~mask), at)
    == if has_bit(mask, at) { has_bit(a, at) } else { has_bit(b, at) }
  claim has_bit((a & ~mask) | (b & mask), at)
    == if has_bit(mask, at) { has_bit(b, at) } else { has_bit(a, at) }
}

proof fn bit_of_a_digit(members: u64, high: u64, low: u64, digit: Int, bit: Int) {
  require 0 <= digit < 4, 0 <= bit < 64
  claim has_bit(with_digit(members, high, low, digit), bit)
    == (has_bit(members, bit) and digit == 2 * Int(has_bit(high, bit)) + Int(has_bit(low, bit)))
}

proof fn part_is_held(before: Sets, after: Sets, segment: [u8], part: Int, rows: Members) {
  require 0 <= part < 8,
    segment.size == segment_size,
    are_bit_rows(rows, segment, part),
    is_set_from(before, after, part, rows)
  require every at in 0..512 * part { before.holds(at, segment[at]) }
  claim every at in 0..512 * part + 512 { after.holds(at, segment[at]) } by {
    (value, k, bit) = (segment[at], at / 8 % 8, bit_of(at))
    if at < 512 * part {
      prove before.holds(at, value)
    } else {
      byte_is_held(before, after, part, rows, value, k, bit)
    }
  }
}

proof fn byte_is_held(
  before: Sets,
  sets: Sets,
  part: Int,
  rows: Members,
  value: u8,
  k: Int,
  bit: Int,
) {
  require 0 <= part < 8, 0 <= k < 8, 0 <= bit < 64, is_set_from(before, sets, part, rows)
  require every i in 0..8 { has_bit(rows[i][k], bit) == has_bit(value, i) }
  claim has_bit(sets.members(value, part, k), bit)

  digits = [Int(value / 64), Int(value / 16 % 4), Int(value / 4 % 4), Int(value % 4)]
  prove every d in 0..4 {
    digits[d] == 2 * Int(has_bit(value, 7 - 2 * d)) + Int(has_bit(value, 6 - 2 * d))
  }

  prove every d in 0..3 { has_bit(sets.digits[d][digits[d]][part][k], bit) } by {
    bit_of_a_digit(u64.max_value(), rows[7 - 2 * d][k], rows[6 - 2 * d][k], digits[d], bit)
  }
}

proof fn digits_of_members(sets: Sets) {
  claim every value: u8 {
    if sets.has(value) { not is_blank(sets.digits[0][value / 64]) }
  }
}

// What `count_quad` is given.
spec data Quad { quad: Members, odd: Members, upper: Members }

// How many bytes have this lowest digit, in the first rows of lane k.
spec fn Quad.column(self, digit: Int, k: Int, rows: Int) -> Int {
  claim 0 <= result <= 64 * max(rows, 0)

  if not 0 < rows <= 8 or not 0 <= k < 8 { return 0 }
  row = rows - 1
  @column(digit, k, row)
    + with_digit(@quad[row][k], @upper[row][k], @odd[row][k], digit).count_ones()
}

// The same, in all of the first lanes.
spec fn Quad.total(self, digit: Int, lanes: Int) -> Int {
  claim 0 <= result <= 512 * max(lanes, 0)

  if lanes <= 0 { 0 } else { @total(digit, lanes - 1) + @column(digit, lanes - 1, 8) }
}

spec fn Quad.are_sums(self, sums: [[u64; 8]; 4], k: Int, rows: Int) -> Bool {
  (a, b, c, d) =
    (@column(0, k, rows), @column(1, k, rows), @column(2, k, rows), @column(3, k, rows))
  0 <= k < 8
    and sums[0][k] == a + b + c + d
    and sums[1][k] == b + d
    and sums[2][k] == c + d
    and sums[3][k] == d
}

spec fn packed_sums(a: Int, b: Int, c: Int, d: Int) -> Int {
  (a + b + c + d) + ((b + d) << 16) + ((c + d) << 32) + (d << 48)
}

spec fn field(packed: u64, number: Int) -> u16 {
  match number {
    0 => u16.wrap(packed)
    1 => u16.wrap(packed >> 16)
    2 => u16.wrap(packed >> 32)
    else => u16.wrap(packed >> 48)
  }
}

proof fn ones_split(word: u64, mask: u64) {
  claim word.count_ones() == (word & mask).count_ones() + (word & ~mask).count_ones()
}

proof fn counts_add_up(word: u64, upper: u64, odd: u64) {
  claim word.count_ones()
    == (word & upper).count_ones()
      + (word & ~upper & odd).count_ones()
      + (word & ~upper & ~odd).count_ones()
  claim (word & upper).count_ones()
    == (word & upper & odd).count_ones() + (word & upper & ~odd).count_ones()
  claim (word & odd).count_ones()
    == (word & upper & odd).count_ones() + (word & ~upper & odd).count_ones()
  claim word & odd & upper == word & upper & odd

  ones_split(word & odd, upper)
  prove word & odd & upper == word & upper & odd and word & odd & ~upper == word & ~upper & odd
}

proof fn fields_add_up(a: u64, b: u64, c: u64, d: u64) {
  require a < 1 << 16, b < 1 << 16, c < 1 << 16, d < 1 << 16
  claim a | (b << 16) | (c << 32) | (d << 48) == a + (b << 16) + (c << 32) + (d << 48)
}

proof fn fields_separate(total: u64, a: Int, b: Int, c: Int, d: Int) {
  require 0 <= a <= 4096,
    0 <= b <= 4096,
    0 <= c <= 4096,
    0 <= d <= 4096,
    total == packed_sums(a, b, c, d)
  claim total - (total >> 32) == (a + b) + (b << 16) + ((c + d) << 32) + (d << 48)
  claim (u64.wrap(total - (total >> 32)) >> 16) & 0x0000_ffff_0000_ffff == b + (d << 32)
  claim every low in 0..4 {
    field(u64.wrap(a + (b << 16) + (c << 32) + (d << 48)), low) == [a, b, c, d][low]
  }
}

proof fn one_member_counts(sets: Quad, digit: Int, row: Int, k: Int) {
  require 0 <= row < 8, 0 <= k < 8
  claim with_digit(sets.quad[row][k], sets.upper[row][k], sets.odd[row][k], digit) == 0
    or sets.total(digit, 8) > 0

  count = with_digit(sets.quad[row][k], sets.upper[row][k], sets.odd[row][k], digit).count_ones()
  prove every rows in row + 1..9 { sets.column(digit, k, rows) >= count }
  prove every lanes in k + 1..9 { sets.total(digit, lanes) >= count }
}
