// The filter that subtracts from each element the one that's a stride before it.
//
// Elements are little-endian integers, and the arithmetic wraps, so it's undone exactly whether
// they're signed, unsigned or really floats. The first `stride` elements have nothing before them,
// so they're copied as they are, and so are bytes at the end that don't fill an element.

// The size of an element in bytes.
pub type Width = Int where it == 1 or it == 2 or it == 4 or it == 8

// A distance in elements.
pub type Stride = Int where 1 <= it <= 65_535

// From this many bytes apart, `add` works on vectors. Below it, a vector would have to wait for
// the one that was just stored.
const min_vector_lag = 32

pub simd fn subtract(width: Width, stride: Stride, from: [u8], edit to: [u8]) {
  require from.size == to.size

  (start, end) = copy_edges(width, stride, from, edit to)
  combine(width, from[start..end], from[..end - start], edit to[start..end], is_sum: false)
}

// Undoes `subtract`.
pub simd fn add(width: Width, stride: Stride, from: [u8], edit to: [u8]) {
  require from.size == to.size

  (start, end) = copy_edges(width, stride, from, edit to)
  lag = width * stride
  if lag >= min_vector_lag {
    for at in start..end by lag {
      size = min(lag, end - at)
      edit rows = to[at - lag..at + size]
      combine(width, from[at..at + size], rows[..lag][..size], edit rows[lag..], is_sum: true)
    }

    return
  }

  // A literal width gets its own copy of the loop.
  match width {
    1 => add_by_channel(1, stride, from, edit to)
    2 => add_by_channel(2, stride, from, edit to)
    4 => add_by_channel(4, stride, from, edit to)
    else => add_by_channel(8, stride, from, edit to)
  }
}

// Copies the bytes that the filter leaves alone, and returns the start and end of the others.
fn copy_edges(width: Width, stride: Stride, from: [u8], edit to: [u8]) -> (Size, Size) {
  end = from.size - from.size % width
  start = min(width * stride, end)
  to[..start].copy_from(from[..start])
  to[end..].copy_from(from[end..])
  (start, end)
}

// Stores a + b or a - b for each element. Each width has a loop in its own type, so that a vector
// holds as many elements as it can.
inline fn combine(width: Width, a: [u8], b: [u8], edit to: [u8], is_sum: Bool) {
  require a.size == to.size, b.size == to.size

  match width {
    1 => for i in 0..to.size {
      to[i] = if is_sum { a[i] +% b[i] } else { a[i] -% b[i] }
    }
    2 => for i in 0..to.size / 2 {
      (x, y) = (a.load_le16(2 * i), b.load_le16(2 * i))
      to.store_le16(2 * i, if is_sum { x +% y } else { x -% y })
    }
    4 => for i in 0..to.size / 4 {
      (x, y) = (a.load_le32(4 * i), b.load_le32(4 * i))
      to.store_le32(4 * i, if is_sum { x +% y } else { x -% y })
    }
    else => for i in 0..to.size / 8 {
      (x, y) = (a.load_le64(8 * i), b.load_le64(8 * i))
      to.store_le64(8 * i, if is_sum { x +% y } else { x -% y })
    }
  }
}

// Takes one interleaved channel at a time, so that its running total stays in a register.
inline fn add_by_channel(width: Width, stride: Stride, from: [u8], edit to: [u8]) {
  for channel in 0..stride {
    var total = u64(0)
    for at in channel * width..=from.size - width by stride * width {
      total +%= load(width, from, at)
      store(width, edit to, at, total)
    }
  }
}

inline fn load(width: Width, bytes: [u8], at: Size) -> u64 {
  match width {
    1 => u64(bytes[at])
    2 => u64(bytes.load_le16(at))
    4 => u64(bytes.load_le32(at))
    else => bytes.load_le64(at)
  }
}

inline fn store(width: Width, edit bytes: [u8], at: Size, value: u64) {
  match width {
    1 => bytes[at] = u8.wrap(value)
    2 => bytes.store_le16(at, u16.wrap(value))
    4 => bytes.store_le32(at, u32.wrap(value))
    else => bytes.store_le64(at, value)
  }
}
