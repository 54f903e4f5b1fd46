part of planes

// The planes have the first `done` elements, and their other cells are as they were.
spec fn has_split(
  width: Int,
  from: [u8],
  plane_size: Int,
  before: [u8],
  to: [u8],
  done: Int,
) -> Bool {
  is_splitting(width, from, plane_size, before, to, done, 0, 0)
}

// The same, but the first few `planes` have `more` elements.
spec fn is_splitting(
  width: Int,
  from: [u8],
  plane_size: Int,
  before: [u8],
  to: [u8],
  done: Int,
  more: Int,
  planes: Int,
) -> Bool {
  width >= 1 and 0 <= done <= from.size / width and every plane: Size {
    every i in 0..plane_size {
      cell(to, plane_size, plane, i)
        == if plane < width and (i < done or plane < planes and i < done + more) {
          cell(from, width, i, plane)
        } else {
          cell(before, plane_size, plane, i)
        }
    }
  }
}

// The planes have the first `done` elements, or all of them if there are fewer.
pub spec fn has_planes(width: Width, from: [u8], to: [u8], done: Int) -> Bool {
  every plane in 0..width {
    every i in 0..min(done, from.size / width) {
      cell(to, from.size / width, plane, i) == cell(from, width, i, plane)
    }
  }
}

// The first `done` elements are back in their places.
spec fn has_joined(width: Width, from: [u8], to: [u8], done: Int) -> Bool {
  from.size == to.size
    and 0 <= done <= from.size / width
    and done * width <= to.size
    and every at in 0..done * width { to[at] == definitions.joined(width, from)[at] }
}

// The same by cells, with the first few `columns` of the next tile too.
spec fn has_records(width: Width, from: [u8], to: [u8], done: Int, columns: Int) -> Bool {
  every i in 0..done + tile {
    every plane in 0..width {
      if i < done or plane < columns {
        cell(to, width, i, plane) == cell(from, from.size / width, plane, i)
      }
    }
  }
}

spec fn has_scattered(
  width: Width,
  rows: [Row; 16],
  before: [u8],
  records: [u8],
  done: Int,
) -> Bool {
  keeps_columns(width, 16, before, records) and every i in 0..min(done, tile) {
    every k in 0..min(width, 16) { cell(records, width, i, k) == rows[i % 16][i / 16 * 16 + k] }
  }
}

// The cells from column `first` on are as they were.
spec fn keeps_columns(width: Int, first: Int, before: [u8], after: [u8]) -> Bool {
  every row: Size {
    every column in first..width {
      cell(after, width, row, column) == cell(before, width, row, column)
    }
  }
}

proof fn tiles_fit(width: Width, size: Size, tiles: Int) {
  require tiles == max(size - overrun(width), 0) / (width * tile)
  claim 0 <= tiles * tile <= size / width
}

proof fn byte_of_joined(width: Width, from: [u8], i: Int, plane: Int) {
  require 0 <= i < from.size / width, 0 <= plane < width
  claim 0 <= i * width + plane < from.size and 0 <= plane * (from.size / width) + i < from.size
  claim definitions.joined(width, from)[i * width + plane] == from[plane * (from.size / width) + i]
}

proof fn records_are_joined(width: Width, from: [u8], to: [u8], done: Int) {
  require from.size == to.size,
    0 <= done <= from.size / width,
    has_records(width, from, to, done, 0)
  claim has_joined(width, from, to, done)
}

proof fn cell_of_a_tile(width: Width, bytes: [u8], first: Int, column: Int, i: Int, k: Int) {
  require 0 <= first, 0 <= column, 0 <= i < tile, 0 <= k < 16
  require first * width + column + (tile - 1) * width + 16 <= bytes.size
  claim cell(bytes[first * width + column..][..(tile - 1) * width + 16], width, i, k)
    == cell(bytes, width, first + i, column + k)
}

// Only the first 16 bytes from the start of this record were written.
proof fn cells_after_a_record(width: Width, before: [u8], after: [u8], record: Size) {
  require before.size == after.size
  require every at in 0..after.size {
    if at < record * width or at >= record * width + 16 { after[at] == before[at] }
  }

  claim every row: Size {
    every column in 0..width {
      if row < record or column >= 16 {
        cell(after, width, row, column) == cell(before, width, row, column)
      }
    }
  }
}

// A part of a table starts at this row and column. If only its first `span` columns are changed,
// then nothing above it or to its left is.
proof fn cells_of_an_edited_part(
  before: [u8],
  after: [u8],
  width: Int,
  row: Int,
  column: Int,
  end: Int,
  span: Int,
) {
  require before.size == after.size, row >= 0, column >= 0, span >= 0, column + span <= width
  require 0 <= row * width + column <= end <= after.size
  require every at in 0..after.size {
    if at < row * width + column or at >= end { after[at] == before[at] }
  }

  require keeps_columns(
    width,
    span,
    before[row * width + column..end],
    after[row * width + column..end],
  )
  claim every r: Size {
    every c in 0..width {
      if r < row or c < column { cell(after, width, r, c) == cell(before, width, r, c) }
    }
  } by {
    start = row * width + column
    if r > row and c < column {
      prove cell(after[start..end], width, r - row - 1, width - column + c)
        == cell(before[start..end], width, r - row - 1, width - column + c)
    }
  }
}

// A piece of the bytes that starts with element `first` has the same cells.
pub proof fn cells_of_a_piece(width: Width, bytes: [u8], first: Int, piece: [u8]) {
  require first >= 0, first * width + piece.size <= bytes.size
  require piece == bytes[first * width..][..piece.size]
  claim first + piece.size / width <= bytes.size / width
  claim every i in first..first + piece.size / width {
    every plane in 0..width {
      cell(piece, width, i - first, plane) == cell(bytes, width, i, plane)
    }
  }
}

// The planes have every element, and then the leftover bytes are copied.
pub proof fn split_is_finished(width: Width, from: [u8], planes: [u8], to: [u8]) {
  require from.size == to.size, planes.size == to.size
  require has_planes(width, from, planes, from.size / width)
  require every at in 0..to.size {
    to[at] == if at < from.size / width * width { planes[at] } else { from[at] }
  }

  claim to == definitions.split(width, from)

  count = from.size / width
  definitions.cells_of_transposed(count, width, from)
}
