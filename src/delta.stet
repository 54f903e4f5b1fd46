// The filter that subtracts from each element the one that's a stride before it.
//
// Elements are little-endian integers, and the arithmetic wraps, so it's undone exactly whether
// they're signed, unsigned or really floats. The first `stride` elements have nothing before them,
// so they're copied as they are, and so are bytes at the end that don't fill an element.
part proofs/delta

import cpu/simd512
import ./definitions { differences, number_at, plus, totals }
import ./planes
import ./vectors { load, store }

// The size of an element in bytes.
pub type Width = Int where it == 1 or it == 2 or it == 4 or it == 8

// A distance in elements.
pub type Stride = Int where 1 <= it <= 65_535

// How many bytes are worked on at once.
const row_size = 64

// What `subtract_part` takes the differences of.
pub spec fn source_of(width: Width, swaps: Bool, from: [u8]) -> [u8] {
  if swaps { definitions.swapped(width, from) } else { from }
}

// Fills `to` with the filter's output from `start` on. If `swaps`, it first reverses the bytes of
// each element, as the filter `swap` does.
pub simd fn subtract_part(
  width: Width,
  stride: Stride,
  swaps: Bool,
  from: [u8],
  start: Size,
  edit to: [u8],
) {
  require start % width == 0, start + to.size <= from.size
  require to.size % width == 0 or start + to.size == from.size
  claim to
    == differences(width, width * stride, source_of(width, swaps, from))[start..start + to.size]

  proof one_byte_is_its_own_swap(from)

  // Literal arguments get their own copy of the loop.
  simd512.enable()
  match (width, swaps) {
    (1, _) => subtract_inline<1>(stride, false, from, start, edit to)
    (2, false) => subtract_inline<2>(stride, false, from, start, edit to)
    (2, true) => subtract_inline<2>(stride, true, from, start, edit to)
    (4, false) => subtract_inline<4>(stride, false, from, start, edit to)
    (4, true) => subtract_inline<4>(stride, true, from, start, edit to)
    (_, false) => subtract_inline<8>(stride, false, from, start, edit to)
    (_, true) => subtract_inline<8>(stride, true, from, start, edit to)
  }
}

inline fn subtract_inline<width>(
  stride: Stride,
  swaps: Bool,
  from: [u8],
  start: Size,
  edit to: [u8],
) {
  proved require start % width == 0, start + to.size <= from.size
  proved require to.size % width == 0 or start + to.size == from.size
  claim to
    == differences(width, width * stride, source_of(width, swaps, from))[start..start + to.size]

  (lag, end) = (width * stride, to.size - to.size % width)
  later = from[start..start + to.size]
  spec source = source_of(width, swaps, from)
  spec wanted = differences(width, lag, source)
  proof definitions.differences_are_steps(width, lag, source)
  proof definitions.first_steps(width, lag, source, wanted)

  // These have nothing before them.
  head = (lag - start).clamp(0, end)
  if head > 0 {
    if swaps {
      proof piece_of_swapped(width, from, start, head)
      planes.swap_order(width, later[..head], edit to[..head])
    } else {
      to[..head].copy_from(later[..head])
    }
  }

  if end - head >= row_size {
    // The first and last rows overlap the others, so that those start on a cache line.
    var at = head
    while at < end - row_size {
      invariant head <= at <= end and at % width == 0 and to[..at] == wanted[start..start + at]

      subtract_row<width, row_size>(swaps, from, start + at, lag, edit to, at)
      at = (at + row_size) & -row_size
    }

    subtract_row<width, row_size>(swaps, from, start + end - row_size, lag, edit to, end - row_size)
  } else {
    for at in head..end by width {
      invariant to[..at] == wanted[start..start + at]

      subtract_row<width, width>(swaps, from, start + at, lag, edit to, at)
    }
  }

  for at in end..to.size { to[at] = later[at] }
}

inline fn subtract_row<width, n>(
  swaps: Bool,
  from: [u8],
  from_at: Size,
  lag: Size,
  edit to: [u8],
  at: Size,
) {
  proved require definitions.is_lag(width, lag), from_at % width == 0
  claim at + n <= to.size and from_at + n <= from.size
  claim every i in 0..to.size {
    to[i]
      == if at <= i < at + n {
        differences(width, lag, source_of(width, swaps, from))[from_at + i - at]
      } else {
        (old to)[i]
      }
  }

  (a, b) = (load<n>(from, from_at), load<n>(from, from_at - lag))
  row = difference<width, n>(swaps, a, b)
  proof piece_of_swapped(width, from, from_at, n)
  proof piece_of_swapped(width, from, from_at - lag, n)
  proof row_of_differences(
    width,
    lag,
    source_of(width, swaps, from),
    from_at,
    source_of(width, swaps, a),
    source_of(width, swaps, b),
    row,
  )
  store(edit to, at, row)
}

// Undoes `subtract`.
pub simd fn add(width: Width, stride: Stride, from: [u8], edit to: [u8]) {
  require from.size == to.size
  claim to == totals(width, width * stride, from)

  simd512.enable()
  match width {
    1 => add_inline<1>(stride, from, edit to)
    2 => add_inline<2>(stride, from, edit to)
    4 => add_inline<4>(stride, from, edit to)
    else => add_inline<8>(stride, from, edit to)
  }
}

inline fn add_inline<width>(stride: Stride, from: [u8], edit to: [u8]) {
  proved require from.size == to.size
  claim to == totals(width, width * stride, from)

  (lag, end) = (width * stride, to.size - to.size % width)
  done = match lag {
    1 if width == 1 => add_within_rows<width, 1>(from, edit to)
    2 if width <= 2 => add_within_rows<width, 2>(from, edit to)
    4 if width <= 4 => add_within_rows<width, 4>(from, edit to)
    8 => add_within_rows<width, 8>(from, edit to)
    1..=16 => add_records<width, 16>(lag, from, edit to)
    17..=32 => add_records<width, 32>(lag, from, edit to)
    33..=64 => add_records<width, 64>(lag, from, edit to)
    else => add_far_rows<width>(lag, from, edit to)
  }

  for at in done..end by width {
    invariant has_added(width, lag, from, to, min(at, end))

    before = if at < lag { [u8(0); width] } else { load<width>(to, at - lag) }
    if at >= lag {
      proof numbers_of_a_piece(width, before, width, totals(width, lag, from), at - lag)
    }

    _ = add_row<width, width>(lag, from, at, before, edit to, proof_only(width))
  }

  to[end..].copy_from(from[end..])
}

// For a lag of 1, 2, 4 or 8 bytes. A row gets its own running totals by adding itself at twice the
// distance each time. This and the next two return how many bytes they've finished.
inline fn add_within_rows<width, lag>(from: [u8], edit to: [u8]) -> Size {
  proved require from.size == to.size, lag % width == 0
  claim has_added(width, lag, from, to, result)

  spec wanted = totals(width, lag, from)
  proof definitions.totals_have_steps(width, lag, from)
  var carried = [u8(0); row_size]
  for i in 0..from.size / row_size {
    invariant is_carried(width, lag, wanted, i * row_size, carried)

    spec place = Place { lag, wanted, start: i * row_size }
    var row = load<row_size>(from, i * row_size)
    proof row_of_steps(width, place, from, row)
    if lag <= 1 { row = add_shifted<width, 1>(row, proof_only(place)) }
    if lag <= 2 { row = add_shifted<width, 2>(row, proof_only(place)) }
    if lag <= 4 { row = add_shifted<width, 4>(row, proof_only(place)) }
    row = add_shifted<width, 8>(row, proof_only(place))
    row = add_shifted<width, 16>(row, proof_only(place))
    row = add_shifted<width, 32>(row, proof_only(place))
    row = sum<width, row_size>(row, carried)
    proof definitions.same_numbers(width, row, wanted, i * row_size, row_size)
    store(edit to, i * row_size, row)
    for k in 0..row_size { carried[k] = row[row_size - lag + k % lag] }
    proof carry(width, place, row, carried)
  }

  from.size / row_size * row_size
}

inline fn add_shifted<width, distance>(
  row: [u8; row_size],
  place: ProofOnly<Place>,
) -> [u8; row_size] {
  proved require distance % width == 0,
    distance % place.lag == 0,
    has_runs(width, place, distance, row)
  claim has_runs(width, place, 2 * distance, result)

  var shifted = [u8(0); row_size]
  for k in 0..row_size {
    shifted[k] = if k < distance { 0 } else { row[k - distance] }
  }

  sums = sum<width, row_size>(row, shifted)
  proof runs_double(width, place, distance, row, shifted, sums)
  sums
}

// For a lag of up to n bytes. The last record stays in a register, and what's stored past its end
// is overwritten by the next.
inline fn add_records<width, n>(lag: Size, from: [u8], edit to: [u8]) -> Size {
  proved require from.size == to.size, definitions.is_lag(width, lag), lag <= n
  claim has_added(width, lag, from, to, result)

  var record = [u8(0); n], at: Size = 0
  while at + n <= from.size {
    invariant has_added(width, lag, from, to, at)

    record = add_row<width, n>(lag, from, at, record, edit to, proof_only(lag))
    at += lag
  }

  at
}

inline fn add_far_rows<width>(lag: Size, from: [u8], edit to: [u8]) -> Size {
  proved require from.size == to.size, definitions.is_lag(width, lag), lag >= row_size
  claim has_added(width, lag, from, to, min(result, definitions.end_of(width, from)))

  spec wanted = totals(width, lag, from)
  proof definitions.totals_have_steps(width, lag, from)
  proof definitions.first_steps(width, lag, wanted, from)
  var at = min(lag, from.size)
  to[..at].copy_from(from[..at])
  while at + row_size <= from.size {
    invariant has_added(width, lag, from, to, min(at, definitions.end_of(width, from)))

    before = load<row_size>(to, at - lag)
    _ = add_row<width, row_size>(lag, from, at, before, edit to, proof_only(row_size))
    at = (at + row_size) & -row_size
  }

  at
}

// Stores and returns a row of sums. Only its first `size` bytes have to be right.
inline fn add_row<width, n>(
  lag: Size,
  from: [u8],
  at: Size,
  before: [u8; n],
  edit to: [u8],
  size: ProofOnly<Int>,
) -> [u8; n] {
  proved require definitions.is_lag(width, lag), 0 <= size <= n, size % width == 0
  proved require has_added(width, lag, from, to, at)
  proved require has_numbers(width, before, size, totals(width, lag, from), at - lag)
  claim has_added(width, lag, from, to, at + size)
  claim has_numbers(width, result, size, totals(width, lag, from), at)

  steps = load<n>(from, at)
  row = sum<width, n>(steps, before)
  proof row_of_totals(width, lag, from, at, size, steps, before, row)
  store(edit to, at, row)
  row
}

inline fn sum<width, n>(a: [u8; n], b: [u8; n]) -> [u8; n] { combine<width, n>(a, b, is_sum: true) }

inline fn difference<width, n>(swaps: Bool, a: [u8; n], b: [u8; n]) -> [u8; n] {
  claim are_sums(width, result, source_of(width, swaps, b), source_of(width, swaps, a))

  if not swaps { return combine<width, n>(a, b, is_sum: false) }
  combine<width, n>(swapped<width, n>(a), swapped<width, n>(b), is_sum: false)
}

inline fn swapped<width, n>(row: [u8; n]) -> [u8; n] {
  claim result == definitions.swapped(width, row)

  var out = [u8(0); n]
  for k in 0..n { out[k] = row[k ^ (width - 1)] }
  prove every k in 0..n { out[k] == definitions.swapped(width, row)[k] } by {
    byte_of_swapped(width, row, k)
  }

  out
}

// Returns a + b or a - b for each element.
inline fn combine<width, n>(a: [u8; n], b: [u8; n], is_sum: Bool) -> [u8; n] {
  claim if is_sum { are_sums(width, a, b, result) } else { are_sums(width, result, b, a) }

  var out = [u8(0); n]
  for k in 0..n / width {
    invariant every at in 0..width * k {
      if at % width == 0 { is_combined(width, a, b, is_sum, out, at) }
    }

    spec before = out
    match width {
      1 => out[k] = if is_sum { a[k] +% b[k] } else { a[k] -% b[k] }
      2 => {
        (x, y) = (a.load_le16(2 * k), b.load_le16(2 * k))
        out.store_le16(2 * k, if is_sum { x +% y } else { x -% y })
      }
      4 => {
        (x, y) = (a.load_le32(4 * k), b.load_le32(4 * k))
        out.store_le32(4 * k, if is_sum { x +% y } else { x -% y })
      }
      else => {
        (x, y) = (a.load_le64(8 * k), b.load_le64(8 * k))
        out.store_le64(8 * k, if is_sum { x +% y } else { x -% y })
      }
    }

    prove is_combined(width, a, b, is_sum, out, width * k)
    proof numbers_of_a_piece(width, out, width * k, before, 0)
  }

  out
}
