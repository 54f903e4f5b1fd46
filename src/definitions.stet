// What each filter makes of a block, and how to get the block back. These are only for claims, so
// they share no code with the real filters, which are proved to give the same bytes.
part proofs/definitions, proofs/numbers, proofs/differences

import ./chains { Filter }

// Runs the filters from first to last.
pub spec fn applied(filters: [Filter], bytes: [u8]) -> [u8] {
  decreases filters.size
  claim result.size == bytes.size

  if filters.is_empty() { bytes } else { applied(filters[1..], filtered(filters[0], bytes)) }
}

// Undoes them from last to first.
pub spec fn undone(filters: [Filter], bytes: [u8]) -> [u8] {
  decreases filters.size
  claim result.size == bytes.size

  if filters.is_empty() { bytes } else { unfiltered(filters[0], undone(filters[1..], bytes)) }
}

pub spec fn filtered(filter: Filter, bytes: [u8]) -> [u8] {
  claim result.size == bytes.size

  match filter {
    :split(width) => split(width, bytes)
    :delta(width, stride) => differences(width, width * stride, bytes)
    :swap(width) => swapped(width, bytes)
    :bits => split(8, flipped(bytes))
  }
}

pub spec fn unfiltered(filter: Filter, bytes: [u8]) -> [u8] {
  claim result.size == bytes.size

  match filter {
    :split(width) => joined(width, bytes)
    :delta(width, stride) => totals(width, width * stride, bytes)
    :swap(width) => swapped(width, bytes)
    :bits => flipped(joined(8, bytes))
  }
}

// Every chain undoes exactly, for any bytes.
pub proof fn every_chain_undoes(filters: [Filter], bytes: [u8]) {
  decreases filters.size
  claim undone(filters, applied(filters, bytes)) == bytes

  if filters.first() is some(filter) {
    every_chain_undoes(filters[1..], filtered(filter, bytes))
    every_filter_undoes(filter, bytes)
  }
}

// Takes the bytes as a table with `width` columns.
pub spec fn cell(bytes: [u8], width: Int, row: Int, column: Int) -> u8 {
  opaque

  bytes.get(row * width + column) else 0
}

// Reverses the bytes of every whole element.
pub spec fn swapped(width: Int, bytes: [u8]) -> [u8] {
  opaque

  require width >= 1
  claim result.size == bytes.size

  range_list(0, bytes.size).map(at => {
    if at >= bytes.size / width * width {
      bytes[at]
    } else {
      cell(bytes, width, at / width, width - 1 - at % width)
    }
  })
}

// Exchanges the rows and columns of a table, and leaves the bytes after it.
pub spec fn transposed(rows: Int, columns: Int, bytes: [u8]) -> [u8] {
  opaque

  require rows >= 0, columns >= 0
  claim result.size == bytes.size

  range_list(0, bytes.size).map(at => {
    if at >= rows * columns { bytes[at] } else { cell(bytes, columns, at % rows, at / rows) }
  })
}

// Each element is a row before, and each plane is a row afterward.
pub spec fn split(width: Int, bytes: [u8]) -> [u8] {
  require width >= 1

  transposed(bytes.size / width, width, bytes)
}

pub spec fn joined(width: Int, bytes: [u8]) -> [u8] {
  require width >= 1

  transposed(width, bytes.size / width, bytes)
}

// The sizes of the numbers that filters work on.
pub spec fn is_number_width(width: Int) -> Bool {
  width == 1 or width == 2 or width == 4 or width == 8
}

// How many numbers fit in this many bytes.
pub spec fn modulus(width: Int) -> Int {
  match width {
    1 => 0x100
    2 => 0x1_0000
    4 => 0x1_0000_0000
    else => 0x1_0000_0000 * 0x1_0000_0000
  }
}

// The little-endian number that starts at a byte, or 0 if there's none.
pub spec fn number_at(bytes: [u8], width: Int, at: Int) -> Int {
  opaque

  require is_number_width(width)
  claim 0 <= result < modulus(width)

  if at < 0 or at + width > bytes.size { return 0 }
  match width {
    1 => Int(bytes[at])
    2 => Int(bytes.load_le16(at))
    4 => Int(bytes.load_le32(at))
    else => Int(bytes.load_le64(at))
  }
}

// Writes these numbers over the start of the bytes.
spec fn with_numbers(bytes: [u8], width: Int, numbers: [Int]) -> [u8] {
  opaque

  require is_number_width(width)
  claim result.size == bytes.size

  range_list(0, bytes.size).map(at => {
    if numbers.get(at / width) is some(number) { byte_of(number, at % width) } else { bytes[at] }
  })
}

spec fn byte_of(number: Int, place: Int) -> u8 {
  if place <= 0 { u8.wrap(number) } else { byte_of(number / 256, place - 1) }
}

// Takes a word as eight rows of eight bits, and exchanges rows with columns.
pub spec fn flipped_word(word: u64) -> u64 {
  opaque

  var flipped = u64(0)
  for row in 0..8 {
    for column in 0..8 {
      flipped |= ((word >> (8 * column + row)) & 1) << (8 * row + column)
    }
  }

  flipped
}

// In each eight bytes, the first gets the lowest bit of them all, the second the next, and so on.
pub spec fn flipped(bytes: [u8]) -> [u8] {
  opaque

  claim result.size == bytes.size

  with_numbers(
    bytes,
    8,
    range_list(0, bytes.size / 8).map(i => Int(flipped_word(bytes.load_le64(8 * i)))),
  )
}

// Adds two numbers, wrapping around.
pub spec fn plus(width: Int, a: Int, b: Int) -> Int {
  if a + b < modulus(width) { a + b } else { a + b - modulus(width) }
}

spec fn minus(width: Int, a: Int, b: Int) -> Int {
  if a >= b { a - b } else { a - b + modulus(width) }
}

// Subtracts from each number the one that's `lag` bytes before it.
pub spec fn differences(width: Int, lag: Int, bytes: [u8]) -> [u8] {
  opaque

  require is_number_width(width)
  claim result.size == bytes.size

  with_numbers(bytes, width, range_list(0, bytes.size / width).map(i => {
    minus(width, number_at(bytes, width, width * i), number_at(bytes, width, width * i - lag))
  }))
}

// Adds to each number all those that are a multiple of `lag` bytes before it.
pub spec fn totals(width: Int, lag: Int, bytes: [u8]) -> [u8] {
  opaque

  require is_number_width(width), lag > 0
  claim result.size == bytes.size

  with_numbers(
    bytes,
    width,
    range_list(0, bytes.size / width).map(i => total_at(width, lag, bytes, width * i)),
  )
}

spec fn total_at(width: Int, lag: Int, bytes: [u8], at: Int) -> Int {
  require is_number_width(width), lag > 0
  decreases max(at + 1, 0)
  claim 0 <= result < modulus(width)

  if at < 0 { return 0 }
  plus(width, number_at(bytes, width, at), total_at(width, lag, bytes, at - lag))
}
