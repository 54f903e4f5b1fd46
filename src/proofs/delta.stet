part of delta

// Each number of `sums` is the two others' added.
spec fn are_sums(width: Width, a: [u8], b: [u8], sums: [u8]) -> Bool {
  every at in 0..sums.size {
    if at % width == 0 {
      number_at(sums, width, at) == plus(width, number_at(a, width, at), number_at(b, width, at))
    }
  }
}

spec fn is_combined(width: Width, a: [u8], b: [u8], is_sum: Bool, out: [u8], at: Int) -> Bool {
  (x, y, z) = (number_at(a, width, at), number_at(b, width, at), number_at(out, width, at))
  if is_sum { z == plus(width, x, y) } else { x == plus(width, z, y) }
}

// The row's first `size` bytes have the numbers from `start` on. Those before the first are 0.
spec fn has_numbers(width: Width, row: [u8], size: Int, bytes: [u8], start: Int) -> Bool {
  every at in 0..size {
    if at % width == 0 {
      number_at(row, width, at) == number_at(bytes, width, start + at)
    }
  }
}

proof fn numbers_of_a_piece(width: Width, row: [u8], size: Int, bytes: [u8], start: Int) {
  require 0 <= size <= row.size, size % width == 0, 0 <= start <= bytes.size - size
  require row[..size] == bytes[start..start + size]
  claim has_numbers(width, row, size, bytes, start)

  prove every at in 0..size {
    if at % width == 0 {
      number_at(row, width, at) == number_at(bytes, width, start + at)
    }
  } by {
    prove at + width <= size by { cases width }
    definitions.same_number(width, row, at, bytes, start + at)
  }
}

// A run of whole numbers, from one on, is all before the leftover bytes.
proof fn numbers_are_whole(width: Width, bytes: [u8], start: Int, size: Int) {
  require start % width == 0, size % width == 0, start + size <= bytes.size
  claim start + size <= definitions.end_of(width, bytes) by { cases width }
  claim every at in 0..size {
    if at % width == 0 { (start + at) % width == 0 }
  } by {
    cases width
  }
}

proof fn row_of_differences(
  width: Width,
  lag: Int,
  source: [u8],
  start: Int,
  a: [u8],
  b: [u8],
  row: [u8],
) {
  require definitions.is_lag(width, lag), start % width == 0, row.size % width == 0
  require lag <= start <= source.size - row.size
  require a == source[start..start + row.size], b == source[start - lag..start - lag + row.size]
  require are_sums(width, row, b, a)
  claim row == differences(width, lag, source)[start..start + row.size]

  wanted = differences(width, lag, source)
  definitions.differences_are_steps(width, lag, source)
  numbers_are_whole(width, source, start, row.size)
  numbers_of_a_piece(width, a, row.size, source, start)
  numbers_of_a_piece(width, b, row.size, source, start - lag)
  prove every at in 0..row.size {
    if at % width == 0 {
      number_at(row, width, at) == number_at(wanted, width, start + at)
    }
  } by {
    prove definitions.is_step(width, lag, source, wanted, start + at)
  }

  definitions.same_numbers(width, row, wanted, start, row.size)
}

// Swapping a run of whole numbers gives that run of the swapped bytes.
proof fn piece_of_swapped(width: Width, bytes: [u8], start: Int, size: Int) {
  require start % width == 0, size % width == 0, 0 <= start, 0 <= size, start + size <= bytes.size
  claim definitions.swapped(width, bytes[start..start + size])
    == definitions.swapped(width, bytes)[start..start + size]

  piece = bytes[start..start + size]
  prove every at in 0..size {
    definitions.swapped(width, piece)[at] == definitions.swapped(width, bytes)[start + at]
  } by {
    byte_of_swapped(width, piece, at)
    byte_of_swapped(width, bytes, start + at)
    prove (start + at) % width == at % width and at < size - size % width by { cases width }
    numbers_are_whole(width, bytes, start, size)
  }
}

proof fn byte_of_swapped(width: Width, bytes: [u8], at: Int) {
  require 0 <= at < bytes.size
  claim if at < definitions.end_of(width, bytes) {
    bytes.get(at + width - 1 - 2 * (at % width)) == definitions.swapped(width, bytes)[at]
  } else {
    bytes[at] == definitions.swapped(width, bytes)[at]
  } by {
    cases width
  }
}

proof fn one_byte_is_its_own_swap(bytes: [u8]) { claim definitions.swapped(1, bytes) == bytes }
