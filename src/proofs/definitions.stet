part of definitions

// A cell is inside its table, and no other has its place.
pub proof fn place_of_cell(rows: Int, width: Int, row: Int, column: Int) {
  require 0 <= row < rows, 0 <= column < width
  claim 0 <= row * width + column < rows * width
  claim (row * width + column) / width == row and (row * width + column) % width == column
}

pub proof fn cell_at_place(rows: Int, width: Int, at: Int) {
  require rows >= 0, width >= 0, 0 <= at < rows * width
  claim width > 0 and 0 <= at / width < rows and 0 <= at % width < width
  claim at / width * width + at % width == at
}

// Two tables with the same cells have the same bytes.
pub proof fn same_cells(rows: Int, width: Int, a: [u8], b: [u8]) {
  require rows >= 0, width >= 0, rows * width <= a.size, a.size == b.size
  require every row in 0..rows {
    every column in 0..width { cell(a, width, row, column) == cell(b, width, row, column) }
  }

  claim every at in 0..rows * width { a[at] == b[at] } by {
    prove cell(a, width, at / width, at % width) == cell(b, width, at / width, at % width)
  }
}

pub proof fn cells_of_swapped(width: Int, bytes: [u8]) {
  require width >= 1
  claim every at in bytes.size / width * width..bytes.size {
    swapped(width, bytes)[at] == bytes[at]
  }

  claim every row in 0..bytes.size / width {
    every column in 0..width {
      cell(swapped(width, bytes), width, row, column) == cell(bytes, width, row, width - 1 - column)
    }
  }
}

pub proof fn cells_of_transposed(rows: Int, columns: Int, bytes: [u8]) {
  require rows >= 0, columns >= 0, rows * columns <= bytes.size
  claim every at in rows * columns..bytes.size { transposed(rows, columns, bytes)[at] == bytes[at] }
  claim every column in 0..columns {
    every row in 0..rows {
      cell(transposed(rows, columns, bytes), rows, column, row) == cell(bytes, columns, row, column)
    }
  }
}

pub proof fn swap_undoes_itself(width: Int, bytes: [u8]) {
  require width >= 1
  claim swapped(width, swapped(width, bytes)) == bytes

  cells_of_swapped(width, bytes)
  cells_of_swapped(width, swapped(width, bytes))
  same_cells(bytes.size / width, width, swapped(width, swapped(width, bytes)), bytes)
}

pub proof fn join_undoes_split(width: Int, bytes: [u8]) {
  require width >= 1
  claim joined(width, split(width, bytes)) == bytes

  count = bytes.size / width
  cells_of_transposed(count, width, bytes)
  same_cells(count, width, joined(width, split(width, bytes)), bytes)
}

proof fn every_filter_undoes(filter: Filter, bytes: [u8]) {
  claim unfiltered(filter, filtered(filter, bytes)) == bytes

  // Each filter has its own reason.
  if filter is :split(width) { join_undoes_split(width, bytes) }
  if filter is :delta(width, stride) { totals_undo_differences(width, width * stride, bytes) }
  if filter is :swap(width) { swap_undoes_itself(width, bytes) }  // A swap is its own inverse.
  if filter is :bits {
    join_undoes_split(8, flipped(bytes))
    flip_undoes_itself(bytes)
  }
}
