// The filters that rearrange a buffer without doing arithmetic on it.
//
// Each reads one buffer and fills another of the same size. Bytes at the end that don't fill an
// element are copied as they are.

// The size of an element in bytes. It may be a whole record, such as three 32-bit coordinates.
pub type Width = Int where 2 <= it <= 255

// How many elements `split` moves at once. That many bytes are one vector.
const tile = 32

// Writes the first byte of every element, then the second byte of every element, and so on.
pub simd fn split(width: Width, from: [u8], edit to: [u8]) {
  require from.size == to.size

  // A literal width gets its own copy of the loop, which becomes vector shuffles.
  match width {
    2 => split_inline(2, from, edit to)
    3 => split_inline(3, from, edit to)
    4 => split_inline(4, from, edit to)
    8 => split_inline(8, from, edit to)
    else => split_inline(width, from, edit to)
  }

  copy_leftover(width, from, edit to)
}

inline fn split_inline(width: Width, from: [u8], edit to: [u8]) {
  count = from.size / width
  for t in 0..count / tile {
    elements = from[t * tile * width..(t + 1) * tile * width]
    for plane in 0..width {
      var row = [u8(0); tile]
      for k in 0..tile { row[k] = elements[k * width + plane] }
      at = plane * count + t * tile
      to[at..at + tile].copy_from(row)
    }
  }

  for i in count - count % tile..count {
    for plane in 0..width { to[plane * count + i] = from[i * width + plane] }
  }
}

// Undoes `split`.
pub simd fn join(width: Width, from: [u8], edit to: [u8]) {
  require from.size == to.size

  count = from.size / width
  match width {
    2 => join_inline(2, from, edit to)
    3 => join_inline(3, from, edit to)
    4 => join_inline(4, from, edit to)
    8 => join_inline(8, from, edit to)
    else => for plane in 0..width {
      for i, byte in from[plane * count..(plane + 1) * count] { to[i * width + plane] = byte }
    }
  }

  copy_leftover(width, from, edit to)
}

inline fn join_inline(width: Width, from: [u8], edit to: [u8]) {
  count = from.size / width
  for i in 0..count {
    for plane in 0..width { to[i * width + plane] = from[plane * count + i] }
  }
}

// Reverses the bytes of every element. It undoes itself.
pub simd fn swap_order(width: Width, from: [u8], edit to: [u8]) {
  require from.size == to.size

  match width {
    2 => swap_inline(2, from, edit to)
    4 => swap_inline(4, from, edit to)
    8 => swap_inline(8, from, edit to)
    else => swap_inline(width, from, edit to)
  }

  copy_leftover(width, from, edit to)
}

inline fn swap_inline(width: Width, from: [u8], edit to: [u8]) {
  for i in 0..from.size / width {
    for k in 0..width { to[i * width + k] = from[i * width + width - 1 - k] }
  }
}

// Writes the lowest bit of every byte, then the next bit of every byte, and so on. An element here
// is eight bytes, which give one byte to each of the eight planes.
pub simd fn split_bits(from: [u8], edit to: [u8]) {
  require from.size == to.size

  count = from.size / 8
  var words = [u8(0); 8 * tile]
  for t in 0..count / tile {
    elements = from[t * tile * 8..(t + 1) * tile * 8]
    for k in 0..tile {
      words.store_le64(k * 8, transpose(elements.load_le64(k * 8)))
    }

    for plane in 0..8 {
      var row = [u8(0); tile]
      for k in 0..tile { row[k] = words[k * 8 + plane] }
      at = plane * count + t * tile
      to[at..at + tile].copy_from(row)
    }
  }

  for i in count - count % tile..count {
    for plane, byte in transpose(from.load_le64(i * 8)).le_bytes() { to[plane * count + i] = byte }
  }

  copy_leftover(8, from, edit to)
}

// Undoes `split_bits`.
pub simd fn join_bits(from: [u8], edit to: [u8]) {
  require from.size == to.size

  join(8, from, edit to)
  for i in 0..to.size / 8 { to.store_le64(i * 8, transpose(to.load_le64(i * 8))) }
}

// Treats a word as eight rows of eight bits, and exchanges rows with columns. It swaps the corners
// of each 2x2 square, then of each 4x4 square, and then of the whole.
inline fn transpose(word: u64) -> u64 {
  claim every row in 0..8 {
    every column in 0..8 {
      (result >> (8 * row + column)) & 1 == (word >> (8 * column + row)) & 1
    }
  } by bits

  pairs = exchange(word, 0x00aa_00aa_00aa_00aa, 7)
  quads = exchange(pairs, 0x0000_cccc_0000_cccc, 14)
  exchange(quads, 0x0000_0000_f0f0_f0f0, 28)
}

// Exchanges each bit in the mask with the one that's `distance` places above it.
inline fn exchange(word: u64, mask: u64, distance: Int) -> u64 {
  differing = (word ^ (word >> distance)) & mask
  word ^ differing ^ (differing <<% distance)
}

fn copy_leftover(width: Width, from: [u8], edit to: [u8]) {
  end = from.size - from.size % width
  to[end..].copy_from(from[end..])
}
