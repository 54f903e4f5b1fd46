// Which blocks of a file the search looks at. They're whole blocks, so that what a chain does to
// the sample is just what it will do to them in the packed file.

const max_blocks = 4

// Returns the blocks' numbers, in order. A small file is taken whole. A larger one gives the middle
// block of each quarter, since a file's ends are often a header or padding.
pub fn choose(block_count: Size) -> List<Size> {
  claim result.size == min(block_count, 4)
  claim every number in result { number < block_count }
  claim every i in 1..result.size { result[i - 1] < result[i] }

  if block_count <= max_blocks { return List.filled_by(block_count, i => i) }
  List.filled_by(max_blocks, i => (2 * i + 1) * block_count / (2 * max_blocks))
}

test choose {
  0   => []
  3   => [0, 1, 2]
  5   => [0, 1, 3, 4]
  800 => [100, 300, 500, 700]
}
