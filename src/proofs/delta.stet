part of delta

// Each number of `sums` is the two others' added.
spec fn are_sums(width: Width, a: [u8], b: [u8], sums: [u8]) -> Bool {
  every at in 0..sums.size {
    if at % width == 0 {
      number_at(sums, width, at) == plus(width, number_at(a, width, at), number_at(b, width, at))
    }
  }
}

spec fn is_combined(width: Width, a: [u8], b: [u8], is_sum: Bool, out: [u8], at: Int) -> Bool {
  (x, y, z) = (number_at(a, width, at), number_at(b, width, at), number_at(out, width, at))
  if is_sum { z == plus(width, x, y) } else { x == plus(width, z, y) }
}

// The row's first `size` bytes have the numbers from `start` on. Those before the first are 0.
spec fn has_numbers(width: Width, row: [u8], size: Int, bytes: [u8], start: Int) -> Bool {
  every at in 0..size {
    if at % width == 0 {
      number_at(row, width, at) == number_at(bytes, width, start + at)
    }
  }
}

proof fn numbers_of_a_piece(width: Width, row: [u8], size: Int, bytes: [u8], start: Int) {
  require 0 <= size <= row.size, size % width == 0, 0 <= start <= bytes.size - size
  require row[..size] == bytes[start..start + size]
  claim has_numbers(width, row, size, bytes, start)
}

proof fn row_of_differences(
  width: Width,
  lag: Int,
  source: [u8],
  start: Int,
  a: [u8],
  b: [u8],
  row: [u8],
) {
  require definitions.is_lag(width, lag), start % width == 0, row.size % width == 0
  require lag <= start <= source.size - row.size
  require a == source[start..start + row.size], b == source[start - lag..start - lag + row.size]
  require are_sums(width, row, b, a)
  claim row == differences(width, lag, source)[start..start + row.size]

  wanted = differences(width, lag, source)
  definitions.differences_are_steps(width, lag, source)
  numbers_of_a_piece(width, b, row.size, source, start - lag)
  prove every at in 0..row.size {
    if at % width == 0 {
      number_at(row, width, at) == number_at(wanted, width, start + at)
    }
  } by {
    prove definitions.is_step(width, lag, source, wanted, start + at)
  }

  definitions.same_numbers(width, row, wanted, start, row.size)
}

// Swapping a run of whole numbers gives that run of the swapped bytes.
proof fn piece_of_swapped(width: Width, bytes: [u8], start: Int, size: Int) {
  require start % width == 0, size % width == 0, 0 <= start, 0 <= size, start + size <= bytes.size
  claim definitions.swapped(width, bytes[start..start + size])
    == definitions.swapped(width, bytes)[start..start + size]

  piece = bytes[start..start + size]
  prove every at in 0..size {
    definitions.swapped(width, piece)[at] == definitions.swapped(width, bytes)[start + at]
  } by {
    byte_of_swapped(width, piece, at)
    byte_of_swapped(width, bytes, start + at)
  }
}

proof fn byte_of_swapped(width: Width, bytes: [u8], at: Int) {
  require 0 <= at < bytes.size
  claim if at < definitions.end_of(width, bytes) {
    bytes.get(at + width - 1 - 2 * (at % width)) == definitions.swapped(width, bytes)[at]
  } else {
    bytes[at] == definitions.swapped(width, bytes)[at]
  }
}

proof fn one_byte_is_its_own_swap(bytes: [u8]) { claim definitions.swapped(1, bytes) == bytes }

// The first `done` bytes are whole numbers, and are right.
spec fn has_added(width: Width, lag: Int, from: [u8], to: [u8], done: Int) -> Bool {
  lag > 0
    and from.size == to.size
    and 0 <= done <= to.size
    and done % width == 0
    and every at in 0..done { to[at] == totals(width, lag, from)[at] }
}

proof fn row_of_totals(
  width: Width,
  lag: Int,
  from: [u8],
  start: Int,
  size: Int,
  steps: [u8],
  before: [u8],
  row: [u8],
) {
  require definitions.is_lag(width, lag),
    start % width == 0,
    size % width == 0,
    0 <= size <= row.size
  require 0 <= start <= from.size - row.size, steps == from[start..start + row.size]
  require has_numbers(width, before, size, totals(width, lag, from), start - lag)
  require are_sums(width, steps, before, row)
  claim has_numbers(width, row, size, totals(width, lag, from), start)
  claim every at in start..start + size { row[at - start] == totals(width, lag, from)[at] }

  wanted = totals(width, lag, from)
  definitions.totals_have_steps(width, lag, from)
  prove every at in 0..size {
    if at % width == 0 {
      number_at(row, width, at) == number_at(wanted, width, start + at)
    }
  } by {
    prove definitions.is_step(width, lag, wanted, from, start + at)
  }

  definitions.same_numbers(width, row, wanted, start, size)
}

// Where a row starts among the totals that are wanted.
data Place { lag: Int, wanted: List<u8>, start: Size }
  where lag == 1 or lag == 2 or lag == 4 or lag == 8

// The total that comes `distance` bytes before a number of the row, or else just before the row.
spec fn total_before(width: Width, place: Place, distance: Int, at: Int) -> Int {
  number_at(
    place.wanted,
    width,
    place.start + if at >= distance { at - distance } else { at % place.lag - place.lag },
  )
}

// Each number is the sum of the steps since that total.
spec fn has_runs(width: Width, place: Place, distance: Int, row: [u8]) -> Bool {
  every at in 0..row_size {
    if at % width == 0 {
      number_at(place.wanted, width, place.start + at)
        == plus(width, number_at(row, width, at), total_before(width, place, distance, at))
    }
  }
}

// The row repeats the totals that come just before `start`.
spec fn is_carried(width: Width, lag: Int, wanted: [u8], start: Int, row: [u8]) -> Bool {
  lag > 0 and every at in 0..row_size {
    if at % width == 0 {
      number_at(row, width, at) == number_at(wanted, width, start + at % lag - lag)
    }
  }
}

proof fn row_of_steps(width: Width, place: Place, from: [u8], row: [u8]) {
  require definitions.are_steps(width, place.lag, place.wanted, from), place.start % row_size == 0
  require place.start + row_size <= from.size, row == from[place.start..place.start + row_size]
  claim has_runs(width, place, place.lag, row)
}

proof fn runs_double(
  width: Width,
  place: Place,
  distance: Int,
  row: [u8; row_size],
  shifted: [u8; row_size],
  sums: [u8; row_size],
) {
  require distance > 0, distance % width == 0, distance % place.lag == 0
  require every k in 0..row_size {
    shifted[k] == if k < distance { 0 } else { row[k - distance] }
  }

  require has_runs(width, place, distance, row), are_sums(width, row, shifted, sums)
  claim has_runs(width, place, 2 * distance, sums)

  prove every at in 0..row_size {
    if at % width == 0 {
      number_at(place.wanted, width, place.start + at)
        == plus(width, number_at(sums, width, at), total_before(width, place, 2 * distance, at))
    }
  } by {
    if at < distance {} else {
      definitions.same_number(width, shifted, at, row, at - distance)
      prove (at - distance) % place.lag == at % place.lag
    }
  }
}

proof fn carry(width: Width, place: Place, row: [u8; row_size], carried: [u8; row_size]) {
  require place.lag % width == 0, has_numbers(width, row, row_size, place.wanted, place.start)
  require every k in 0..row_size { carried[k] == row[row_size - place.lag + k % place.lag] }
  claim is_carried(width, place.lag, place.wanted, place.start + row_size, carried)

  lag = place.lag
  prove every at in 0..row_size {
    if at % width == 0 {
      number_at(carried, width, at)
        == number_at(place.wanted, width, place.start + row_size + at % lag - lag)
    }
  }
}
