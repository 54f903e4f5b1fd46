// The filters that rearrange a buffer without doing arithmetic on it.
//
// Each reads one buffer and fills another of the same size. Bytes at the end that don't fill an
// element are copied as they are.
part proofs/planes

import cpu/simd512
import ./definitions { cell }
import ./vectors { load, store }

// The size of an element in bytes. It may be a whole record, such as three 32-bit coordinates.
pub type Width = Int where 2 <= it <= max_width

pub const max_width = 255

// How many elements are moved at once. That many bytes are a row, which is one of AVX-512's
// vectors.
pub const tile = 64

type Row = [u8; tile]

// Writes the first byte of every element, then the second byte of every element, and so on.
pub fn split(width: Width, from: [u8], edit to: [u8]) {
  require from.size == to.size
  claim to == definitions.split(width, from)

  split_part(width, from, 0, edit to)
  copy_leftover(width, from, edit to)
}

// Puts some of the elements in their places in the planes, starting with number `first`.
pub simd fn split_part(width: Width, elements: [u8], first: Size, edit to: [u8]) {
  proved require first + elements.size / width <= to.size / width
  claim every plane in 0..width {
    every i in 0..first + elements.size / width {
      cell(to, to.size / width, plane, i)
        == if i < first {
          cell(old to, to.size / width, plane, i)
        } else {
          cell(elements, width, i - first, plane)
        }
    }
  }

  simd512.enable()
  (count, plane_size) = (elements.size / width, to.size / width)
  edit places = to[first..]
  spec before = places
  done = match width {
    2 => split_numbers<2>(elements, plane_size, edit places)
    3 => split_triples(elements, plane_size, edit places)
    4 => split_numbers<4>(elements, plane_size, edit places)
    8 => split_numbers<8>(elements, plane_size, edit places)
    else => split_records(width, elements, plane_size, edit places)
  }

  for i in done..count {
    for plane in 0..width {
      invariant is_splitting(width, elements, plane_size, before, places, i, 1, plane)

      store_in_plane(edit places, plane_size, plane, i, [elements[i * width + plane]])
    }
  }

  proof cells_of_an_edited_part(old to, to, plane_size, 0, first, to.size, count)
}

// Undoes `split`.
pub simd fn join(width: Width, from: [u8], edit to: [u8]) {
  require from.size == to.size
  claim to == definitions.joined(width, from)

  simd512.enable()
  done = match width {
    2 => join_numbers<2>(from, edit to)
    3 => join_triples(from, edit to)
    4 => join_numbers<4>(from, edit to)
    8 => join_numbers<8>(from, edit to)
    else => join_records(width, from, edit to)
  }

  join_singly(width, from, done, edit to)
  copy_leftover(width, from, edit to)
}

inline fn join_singly(width: Width, from: [u8], done: Size, edit to: [u8]) {
  proved require has_joined(width, from, to, done)
  claim has_joined(width, from, to, from.size / width)

  count = from.size / width
  for i in done..count {
    for plane in 0..width {
      invariant every at in 0..i * width + plane { to[at] == definitions.joined(width, from)[at] }

      to[i * width + plane] = from[plane * count + i]
    }
  }
}

inline fn store_in_plane<n>(edit to: [u8], plane_size: Size, plane: Size, at: Size, row: [u8; n]) {
  proved require at + n <= plane_size
  claim every other: Size {
    every i in 0..plane_size {
      cell(to, plane_size, other, i)
        == if other == plane and at <= i < at + n {
          row[i - at]
        } else {
          cell(old to, plane_size, other, i)
        }
    }
  }

  store(edit to, plane * plane_size + at, row)
}

// For a width `n` of 2, 4 or 8. It splits each row by itself, into n pieces, and then transposes
// the pieces. This and those like it return how many elements they've moved.
inline fn split_numbers<n>(from: [u8], plane_size: Size, edit to: [u8]) -> Size {
  proved require from.size / n <= plane_size
  claim has_split(n, from, plane_size, old to, to, result)

  tiles = from.size / (n * tile)
  for t in 0..tiles {
    elements = from[t * n * tile..][..n * tile]
    var rows = [[u8(0); tile]; n]
    for r in 0..n {
      invariant every done in 0..r {
        every k in 0..tile {
          rows[done][k] == elements[done * tile + k % (tile / n) * n + k / (tile / n)]
        }
      }

      row = load<tile>(elements, r * tile)
      for k in 0..tile { rows[r][k] = row[k % (tile / n) * n + k / (tile / n)] }
    }

    transpose_pieces(edit rows)

    for plane in 0..n {
      invariant is_splitting(n, from, plane_size, old to, to, t * tile, tile, plane)

      store_in_plane(edit to, plane_size, plane, t * tile, rows[plane])
    }
  }

  tiles * tile
}

inline fn join_numbers<n>(from: [u8], edit to: [u8]) -> Size {
  proved require from.size == to.size
  claim has_joined(n, from, to, result)

  spec wanted = definitions.joined(n, from)
  (tiles, plane_size) = (from.size / (n * tile), from.size / n)
  for t in 0..tiles {
    var rows = [[u8(0); tile]; n]
    for plane in 0..n {
      invariant every done in 0..plane {
        every k in 0..tile { rows[done][k] == wanted[(t * tile + k) * n + done] }
      }

      rows[plane] = load<tile>(from, plane * plane_size + t * tile)
      prove every k in 0..tile { rows[plane][k] == wanted[(t * tile + k) * n + plane] } by {
        byte_of_joined(n, from, t * tile + k, plane)
      }
    }

    transpose_pieces(edit rows)

    edit elements = to[t * n * tile..][..n * tile]
    for r in 0..n {
      invariant every at in 0..r * tile { elements[at] == wanted[t * n * tile + at] }

      var row = [u8(0); tile]
      for k in 0..tile { row[k] = rows[r][k % n * (tile / n) + k / n] }
      store(edit elements, r * tile, row)
    }
  }

  tiles * tile
}

inline fn split_triples(from: [u8], plane_size: Size, edit to: [u8]) -> Size {
  proved require from.size / 3 <= plane_size
  claim has_split(3, from, plane_size, old to, to, result)

  tiles = from.size / (3 * tile)
  for t in 0..tiles {
    elements = from[t * 3 * tile..][..3 * tile]
    for plane in 0..3 {
      invariant is_splitting(3, from, plane_size, old to, to, t * tile, tile, plane)

      var row = [u8(0); tile]
      for k in 0..tile { row[k] = elements[3 * k + plane] }
      store_in_plane(edit to, plane_size, plane, t * tile, row)
    }
  }

  tiles * tile
}

// `join` would go on to do just this anyway. But here the width is a constant, so the compiler can
// use vectors, and a file with `split:3` unpacks about nine times as fast.
inline fn join_triples(from: [u8], edit to: [u8]) -> Size {
  proved require from.size == to.size
  claim has_joined(3, from, to, result)

  join_singly(3, from, 0, edit to)
  from.size / 3
}

// For any other width. It takes 16 bytes of each record at a time. The last 16 of a wide record
// overlap the others, and those of a narrow one run on into the next record.
inline fn split_records(width: Width, from: [u8], plane_size: Size, edit to: [u8]) -> Size {
  proved require from.size / width <= plane_size
  claim has_split(width, from, plane_size, old to, to, result)

  tiles = max(from.size - overrun(width), 0) / (width * tile)
  for t in 0..tiles {
    for start in 0..width by 16 {
      column = max(min(start, width - 16), 0)
      var rows = gather(width, from[t * tile * width + column..][..(tile - 1) * width + 16])
      transpose_squares(edit rows)
      prove every r in 0..16 {
        every k in 0..tile { rows[r][k] == cell(from, width, t * tile + k, column + r) }
      } by {
        cell_of_a_tile(width, from, t * tile, column, k, r)
      }

      for r in 0..16 {
        invariant is_splitting(
          width,
          from,
          plane_size,
          old to,
          to,
          t * tile,
          tile,
          max(start, column + r),
        )

        plane = column + r
        if start <= plane < width {
          store_in_plane(edit to, plane_size, plane, t * tile, rows[r])
        }
      }
    }
  }

  tiles * tile
}

inline fn join_records(width: Width, from: [u8], edit to: [u8]) -> Size {
  proved require from.size == to.size
  claim has_joined(width, from, to, result)

  (tiles, plane_size) = (max(from.size - overrun(width), 0) / (width * tile), from.size / width)
  proof tiles_fit(width, from.size, tiles)
  for t in 0..tiles {
    invariant has_records(width, from, to, t * tile, 0)

    for start in 0..width by 16 {
      invariant has_records(width, from, to, t * tile, start)

      column = max(min(start, width - 16), 0)
      var rows = [[u8(0); tile]; 16]
      for r in 0..16 {
        invariant every done in 0..r {
          every k in 0..tile {
            rows[done][k] == cell(from, plane_size, min(column + done, width - 1), t * tile + k)
          }
        }

        rows[r] = load<tile>(from, min(column + r, width - 1) * plane_size + t * tile)
      }

      transpose_squares(edit rows)

      spec before = to
      spec offset = t * tile * width + column
      scatter(width, rows, edit to[t * tile * width + column..][..(tile - 1) * width + 16])
      spec records = to[offset..][..(tile - 1) * width + 16]
      proof cells_of_an_edited_part(
        before,
        to,
        width,
        t * tile,
        column,
        offset + records.size,
        min(width, 16),
      )
      prove every i in t * tile..t * tile + tile {
        every plane in column..min(column + 16, width) {
          cell(to, width, i, plane) == cell(from, plane_size, plane, i)
        }
      } by {
        (record, k) = (i - t * tile, plane - column)
        cell_of_a_tile(width, to, t * tile, column, record, k)
        prove cell(records, width, record, k) == rows[record % 16][record / 16 * 16 + k]
        prove rows[record % 16][record / 16 * 16 + k]
          == cell(from, plane_size, column + k, t * tile + record)
      }
    }
  }

  proof records_are_joined(width, from, to, tiles * tile)
  tiles * tile
}

// Takes the first 16 bytes of each of a tile's records, as four squares side by side.
inline fn gather(width: Width, records: [u8]) -> [Row; 16] {
  claim every r in 0..16 {
    every k in 0..tile {
      result[r][k] == cell(records, width, k / 16 * 16 + r, k % 16)
    }
  }

  var rows = [[u8(0); tile]; 16]
  for r in 0..16 {
    invariant every done in 0..r {
      every k in 0..tile {
        rows[done][k] == cell(records, width, k / 16 * 16 + done, k % 16)
      }
    }

    for quarter in 0..4 {
      invariant every done in 0..=r {
        every k in 0..tile {
          if done < r or k < 16 * quarter {
            rows[done][k] == cell(records, width, k / 16 * 16 + done, k % 16)
          }
        }
      }

      at = (16 * quarter + r) * width
      for k in 0..16 { rows[r][16 * quarter + k] = records[at + k] }
    }
  }

  rows
}

// Undoes `gather`. Records are written in order, so what runs on past a narrow one is overwritten.
inline fn scatter(width: Width, rows: [Row; 16], edit records: [u8]) {
  claim has_scattered(width, rows, old records, records, tile)

  for quarter in 0..4 {
    invariant has_scattered(width, rows, old records, records, 16 * quarter)

    for r in 0..16 {
      invariant has_scattered(width, rows, old records, records, 16 * quarter + r)

      spec before = records
      at = (16 * quarter + r) * width
      for k in 0..16 { records[at + k] = rows[r][16 * quarter + k] }
      proof cells_after_a_record(width, before, records, 16 * quarter + r)
      prove every k in 0..16 {
        cell(records, width, 16 * quarter + r, k) == rows[r][16 * quarter + k]
      }
    }
  }
}

inline fn overrun(width: Width) -> Size { max(16 - width, 0) }

// Treats n rows as n by n pieces. Each pass deals out the even pieces and then the odd ones.
inline fn transpose_pieces<n>(edit rows: [Row; n]) {
  claim every r in 0..n {
    every k in 0..tile {
      rows[r][k] == (old rows)[k / (tile / n)][r * (tile / n) + k % (tile / n)]
    }
  }

  rows = deal(rows)
  if n >= 4 { rows = deal(rows) }
  if n >= 8 { rows = deal(rows) }
}

inline fn deal<n>(rows: [Row; n]) -> [Row; n] {
  claim every r in 0..n {
    every k in 0..tile {
      result[r][k]
        == rows[2 * r % n + k / (tile / 2)][
          (k / (tile / n) * 2 + r / (n / 2)) % n * (tile / n) + k % (tile / n)
        ]
    }
  }

  var dealt = [[u8(0); tile]; n]
  for r in 0..n {
    for k in 0..tile {
      at = (k / (tile / n) * 2 + r / (n / 2)) % n * (tile / n) + k % (tile / n)
      dealt[r][k] = if k < tile / 2 { rows[2 * r % n][at] } else { rows[2 * r % n + 1][at] }
    }
  }

  dealt
}

// Treats 16 rows as four squares of bytes, side by side, and transposes each.
inline fn transpose_squares(edit rows: [Row; 16]) {
  claim every r in 0..16 {
    every k in 0..tile { rows[r][k] == (old rows)[k % 16][k / 16 * 16 + r] }
  }

  rows = riffle(riffle(riffle(riffle(rows))))
}

inline fn riffle(rows: [Row; 16]) -> [Row; 16] {
  claim every r in 0..16 {
    every k in 0..tile {
      result[r][k] == rows[r / 2 + k % 2 * 8][k / 16 * 16 + r % 2 * 8 + k % 16 / 2]
    }
  }

  var mixed = [[u8(0); tile]; 16]
  for r in 0..16 {
    for k in 0..tile {
      at = k / 16 * 16 + r % 2 * 8 + k % 16 / 2
      mixed[r][k] = if k % 2 == 0 { rows[r / 2][at] } else { rows[r / 2 + 8][at] }
    }
  }

  mixed
}

// Reverses the bytes of every element. It undoes itself.
pub simd fn swap_order(width: Width, from: [u8], edit to: [u8]) {
  require from.size == to.size
  claim to == definitions.swapped(width, from)

  // A literal width gets its own copy of the loop, which becomes vector shuffles.
  match width {
    2 => swap_inline(2, from, edit to)
    4 => swap_inline(4, from, edit to)
    8 => swap_inline(8, from, edit to)
    else => swap_inline(width, from, edit to)
  }

  copy_leftover(width, from, edit to)
}

inline fn swap_inline(width: Width, from: [u8], edit to: [u8]) {
  proved require from.size == to.size
  claim every at in 0..from.size / width * width { to[at] == definitions.swapped(width, from)[at] }

  for i in 0..from.size / width {
    for k in 0..width { to[i * width + k] = from[i * width + width - 1 - k] }
  }
}

// Writes the lowest bit of every byte, then the next bit of every byte, and so on. An element here
// is eight bytes, which give one byte to each of the eight planes.
pub simd fn split_bits(from: [u8], edit to: [u8]) {
  require from.size == to.size
  claim to == definitions.split(8, definitions.flipped(from))

  spec flipped = definitions.flipped(from)
  simd512.enable()
  var words = [u8(0); 4096]
  for start in 0..from.size by words.size {
    invariant has_planes(8, flipped, to, start / 8)

    part = from[start..].first_items(words.size)
    count = part.size / 8
    flip_words(part, edit words)
    proof definitions.piece_of_flipped(from, start, part, words[..8 * count])
    proof cells_of_a_piece(8, flipped, start / 8, words[..8 * count])
    split_part(8, words[..8 * count], start / 8, edit to)
  }

  spec planes = to
  copy_leftover(8, from, edit to)
  proof split_is_finished(8, flipped, planes, to)
}

inline fn flip_words(from: [u8], edit to: [u8]) {
  proved require from.size <= to.size
  claim definitions.are_flipped(from, to, from.size / 8)

  for i in 0..from.size / 8 {
    invariant definitions.are_flipped(from, to, i)

    to.store_le64(8 * i, transpose(from.load_le64(8 * i)))
  }
}

// Undoes `split_bits`.
pub simd fn join_bits(from: [u8], edit to: [u8]) {
  require from.size == to.size
  claim to == definitions.flipped(definitions.joined(8, from))

  simd512.enable()
  join(8, from, edit to)
  spec joined = to
  spec wanted = definitions.flipped(joined)
  proof definitions.words_of_flipped(joined)
  for i in 0..to.size / 8 {
    invariant every at in 0..to.size {
      to[at] == if at < 8 * i { wanted[at] } else { joined[at] }
    }

    to.store_le64(i * 8, transpose(to.load_le64(i * 8)))
    proof definitions.same_word(to, 8 * i, wanted, 8 * i)
  }
}

// Treats a word as eight rows of eight bits, and exchanges rows with columns. It swaps the corners
// of each 2x2 square, then of each 4x4 square, and then of the whole.
inline fn transpose(word: u64) -> u64 {
  claim every row in 0..8 {
    every column in 0..8 {
      (result >> (8 * row + column)) & 1 == (word >> (8 * column + row)) & 1
    }
  } by bits

  claim result == definitions.flipped_word(word) by bits

  pairs = exchange(word, 0x00aa_00aa_00aa_00aa, 7)
  quads = exchange(pairs, 0x0000_cccc_0000_cccc, 14)
  exchange(quads, 0x0000_0000_f0f0_f0f0, 28)
}

// Exchanges each bit in the mask with the one that's `distance` places above it.
inline fn exchange(word: u64, mask: u64, distance: Int) -> u64 {
  differing = (word ^ (word >> distance)) & mask
  word ^ differing ^ (differing <<% distance)
}

fn copy_leftover(width: Width, from: [u8], edit to: [u8]) {
  proved require from.size == to.size
  claim every at in 0..to.size {
    to[at] == if at < from.size / width * width { (old to)[at] } else { from[at] }
  }

  end = from.size - from.size % width
  to[end..].copy_from(from[end..])
}
