// What each filter makes of a block, and how to get the block back. These are only for claims, so
// they share no code with the real filters, which are proved to give the same bytes.
part proofs/definitions

// Takes the bytes as a table with `width` columns.
pub spec fn cell(bytes: [u8], width: Int, row: Int, column: Int) -> u8 {
  opaque

  bytes.get(row * width + column) else 0
}

// Reverses the bytes of every whole element.
pub spec fn swapped(width: Int, bytes: [u8]) -> [u8] {
  opaque

  require width >= 1
  claim result.size == bytes.size

  range_list(0, bytes.size).map(at => {
    if at >= bytes.size / width * width {
      bytes[at]
    } else {
      cell(bytes, width, at / width, width - 1 - at % width)
    }
  })
}

// Exchanges the rows and columns of a table, and leaves the bytes after it.
pub spec fn transposed(rows: Int, columns: Int, bytes: [u8]) -> [u8] {
  opaque

  require rows >= 0, columns >= 0
  claim result.size == bytes.size

  range_list(0, bytes.size).map(at => {
    if at >= rows * columns { bytes[at] } else { cell(bytes, columns, at % rows, at / rows) }
  })
}

// Each element is a row before, and each plane is a row afterward.
pub spec fn split(width: Int, bytes: [u8]) -> [u8] {
  require width >= 1

  transposed(bytes.size / width, width, bytes)
}

pub spec fn joined(width: Int, bytes: [u8]) -> [u8] {
  require width >= 1

  transposed(width, bytes.size / width, bytes)
}
