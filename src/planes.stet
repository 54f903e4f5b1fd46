// The filters that rearrange a buffer without doing arithmetic on it.
//
// Each reads one buffer and fills another of the same size. Bytes at the end that don't fill an
// element are copied as they are.
import cpu/simd512
import ./vectors { load, store }

// The size of an element in bytes. It may be a whole record, such as three 32-bit coordinates.
pub type Width = Int where 2 <= it <= 255

// How many elements are moved at once. That many bytes are a row, which is one of AVX-512's
// vectors.
pub const tile = 64

type Row = [u8; tile]

// Writes the first byte of every element, then the second byte of every element, and so on.
pub fn split(width: Width, from: [u8], edit to: [u8]) {
  require from.size == to.size

  split_part(width, from, 0, edit to)
  copy_leftover(width, from, edit to)
}

// Puts some of the elements in their places in the planes, starting with number `first`.
pub simd fn split_part(width: Width, elements: [u8], first: Size, edit to: [u8]) {
  simd512.enable()
  (count, plane_size) = (elements.size / width, to.size / width)
  edit places = to[first..]
  done = match width {
    2 => split_numbers<2>(elements, plane_size, edit places)
    3 => split_triples(elements, plane_size, edit places)
    4 => split_numbers<4>(elements, plane_size, edit places)
    8 => split_numbers<8>(elements, plane_size, edit places)
    else => split_records(width, elements, plane_size, edit places)
  }

  for i in done..count {
    for plane in 0..width { places[plane * plane_size + i] = elements[i * width + plane] }
  }
}

// Undoes `split`.
pub simd fn join(width: Width, from: [u8], edit to: [u8]) {
  require from.size == to.size

  simd512.enable()
  done = match width {
    2 => join_numbers<2>(from, edit to)
    3 => join_triples(from, edit to)
    4 => join_numbers<4>(from, edit to)
    8 => join_numbers<8>(from, edit to)
    else => join_records(width, from, edit to)
  }

  count = from.size / width
  for i in done..count {
    for plane in 0..width { to[i * width + plane] = from[plane * count + i] }
  }

  copy_leftover(width, from, edit to)
}

// For a width `n` of 2, 4 or 8. It splits each row by itself, into n pieces, and then transposes
// the pieces. This and those like it return how many elements they've moved.
inline fn split_numbers<n>(from: [u8], plane_size: Size, edit to: [u8]) -> Size {
  tiles = from.size / (n * tile)
  for t in 0..tiles {
    elements = from[t * n * tile..][..n * tile]
    var rows = [[u8(0); tile]; n]
    for r in 0..n {
      row = load<tile>(elements, r * tile)
      for k in 0..tile { rows[r][k] = row[k % (tile / n) * n + k / (tile / n)] }
    }

    transpose_pieces(edit rows)
    for plane in 0..n { store(edit to, plane * plane_size + t * tile, rows[plane]) }
  }

  tiles * tile
}

inline fn join_numbers<n>(from: [u8], edit to: [u8]) -> Size {
  (tiles, plane_size) = (from.size / (n * tile), from.size / n)
  for t in 0..tiles {
    var rows = [[u8(0); tile]; n]
    for plane in 0..n {
      rows[plane] = load<tile>(from, plane * plane_size + t * tile)
    }

    transpose_pieces(edit rows)

    edit elements = to[t * n * tile..][..n * tile]
    for r in 0..n {
      var row = [u8(0); tile]
      for k in 0..tile { row[k] = rows[r][k % n * (tile / n) + k / n] }
      store(edit elements, r * tile, row)
    }
  }

  tiles * tile
}

inline fn split_triples(from: [u8], plane_size: Size, edit to: [u8]) -> Size {
  tiles = from.size / (3 * tile)
  for t in 0..tiles {
    elements = from[t * 3 * tile..][..3 * tile]
    for plane in 0..3 {
      var row = [u8(0); tile]
      for k in 0..tile { row[k] = elements[3 * k + plane] }
      store(edit to, plane * plane_size + t * tile, row)
    }
  }

  tiles * tile
}

inline fn join_triples(from: [u8], edit to: [u8]) -> Size {
  count = from.size / 3
  for i in 0..count {
    for plane in 0..3 { to[3 * i + plane] = from[plane * count + i] }
  }

  count
}

// For any other width. It takes 16 bytes of each record at a time. The last 16 of a wide record
// overlap the others, and those of a narrow one run on into the next record.
inline fn split_records(width: Width, from: [u8], plane_size: Size, edit to: [u8]) -> Size {
  tiles = max(from.size - overrun(width), 0) / (width * tile)
  for t in 0..tiles {
    for start in 0..width by 16 {
      column = max(min(start, width - 16), 0)
      records = from[t * tile * width + column..][..(tile - 1) * width + 16]
      var rows = [[u8(0); tile]; 16]
      for r in 0..16 {
        for quarter in 0..4 {
          at = (16 * quarter + r) * width
          for k in 0..16 { rows[r][16 * quarter + k] = records[at + k] }
        }
      }

      transpose_squares(edit rows)
      for r in 0..16 {
        plane = column + r
        if start <= plane < width { store(edit to, plane * plane_size + t * tile, rows[r]) }
      }
    }
  }

  tiles * tile
}

// Records are written in order, so what runs on past a narrow one is overwritten.
inline fn join_records(width: Width, from: [u8], edit to: [u8]) -> Size {
  (tiles, plane_size) = (max(from.size - overrun(width), 0) / (width * tile), from.size / width)
  for t in 0..tiles {
    for start in 0..width by 16 {
      column = max(min(start, width - 16), 0)
      var rows = [[u8(0); tile]; 16]
      for r in 0..16 {
        rows[r] = load<tile>(from, min(column + r, width - 1) * plane_size + t * tile)
      }

      transpose_squares(edit rows)

      edit records = to[t * tile * width + column..][..(tile - 1) * width + 16]
      for quarter in 0..4 {
        for r in 0..16 {
          at = (16 * quarter + r) * width
          for k in 0..16 { records[at + k] = rows[r][16 * quarter + k] }
        }
      }
    }
  }

  tiles * tile
}

inline fn overrun(width: Width) -> Size { max(16 - width, 0) }

// Treats n rows as n by n pieces. Each pass deals out the even pieces and then the odd ones.
inline fn transpose_pieces<n>(edit rows: [Row; n]) {
  rows = deal(rows)
  if n >= 4 { rows = deal(rows) }
  if n >= 8 { rows = deal(rows) }
}

inline fn deal<n>(rows: [Row; n]) -> [Row; n] {
  var dealt = [[u8(0); tile]; n]
  for r in 0..n {
    for k in 0..tile {
      at = (k / (tile / n) * 2 + r / (n / 2)) % n * (tile / n) + k % (tile / n)
      dealt[r][k] = if k < tile / 2 { rows[2 * r % n][at] } else { rows[2 * r % n + 1][at] }
    }
  }

  dealt
}

// Treats 16 rows as four squares of bytes, side by side, and transposes each.
inline fn transpose_squares(edit rows: [Row; 16]) { rows = riffle(riffle(riffle(riffle(rows)))) }

inline fn riffle(rows: [Row; 16]) -> [Row; 16] {
  var mixed = [[u8(0); tile]; 16]
  for r in 0..16 {
    for k in 0..tile {
      at = k / 16 * 16 + r % 2 * 8 + k % 16 / 2
      mixed[r][k] = if k % 2 == 0 { rows[r / 2][at] } else { rows[r / 2 + 8][at] }
    }
  }

  mixed
}

// Reverses the bytes of every element. It undoes itself.
pub simd fn swap_order(width: Width, from: [u8], edit to: [u8]) {
  require from.size == to.size

  // A literal width gets its own copy of the loop, which becomes vector shuffles.
  match width {
    2 => swap_inline(2, from, edit to)
    4 => swap_inline(4, from, edit to)
    8 => swap_inline(8, from, edit to)
    else => swap_inline(width, from, edit to)
  }

  copy_leftover(width, from, edit to)
}

inline fn swap_inline(width: Width, from: [u8], edit to: [u8]) {
  for i in 0..from.size / width {
    for k in 0..width { to[i * width + k] = from[i * width + width - 1 - k] }
  }
}

// Writes the lowest bit of every byte, then the next bit of every byte, and so on. An element here
// is eight bytes, which give one byte to each of the eight planes.
pub simd fn split_bits(from: [u8], edit to: [u8]) {
  require from.size == to.size

  simd512.enable()
  var words = [u8(0); 4096]
  for start in 0..from.size by words.size {
    part = from[start..].first_items(words.size)
    count = part.size / 8
    for i in 0..count { words.store_le64(8 * i, transpose(part.load_le64(8 * i))) }
    split_part(8, words[..8 * count], start / 8, edit to)
  }

  copy_leftover(8, from, edit to)
}

// Undoes `split_bits`.
pub simd fn join_bits(from: [u8], edit to: [u8]) {
  require from.size == to.size

  simd512.enable()
  join(8, from, edit to)
  for i in 0..to.size / 8 { to.store_le64(i * 8, transpose(to.load_le64(i * 8))) }
}

// Treats a word as eight rows of eight bits, and exchanges rows with columns. It swaps the corners
// of each 2x2 square, then of each 4x4 square, and then of the whole.
inline fn transpose(word: u64) -> u64 {
  claim every row in 0..8 {
    every column in 0..8 {
      (result >> (8 * row + column)) & 1 == (word >> (8 * column + row)) & 1
    }
  } by bits

  pairs = exchange(word, 0x00aa_00aa_00aa_00aa, 7)
  quads = exchange(pairs, 0x0000_cccc_0000_cccc, 14)
  exchange(quads, 0x0000_0000_f0f0_f0f0, 28)
}

// Exchanges each bit in the mask with the one that's `distance` places above it.
inline fn exchange(word: u64, mask: u64, distance: Int) -> u64 {
  differing = (word ^ (word >> distance)) & mask
  word ^ differing ^ (differing <<% distance)
}

fn copy_leftover(width: Width, from: [u8], edit to: [u8]) {
  end = from.size - from.size % width
  to[end..].copy_from(from[end..])
}
