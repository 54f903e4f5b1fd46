// Which blocks of a file the search looks at. They're whole blocks, so that what a chain does to
// the sample is just what it will do to them in the packed file.
import io
import ./packed { block_size }
import ./raw_file

const max_blocks = 4

// Returns the blocks' numbers, in order. A small file is taken whole. A larger one gives the middle
// block of each quarter, since a file's ends are often a header or padding.
pub fn choose(block_count: Size) -> List<Size> {
  claim result.size == min(block_count, 4)
  claim every number in result { number < block_count }
  claim every i in 1..result.size { result[i - 1] < result[i] }

  if block_count <= max_blocks { return List.filled_by(block_count, i => i) }
  List.filled_by(max_blocks, i => (2 * i + 1) * block_count / (2 * max_blocks))
}

// Samples the bytes from `start` to `end`, as if they were a file of their own.
pub fn read_sample(file: io.File, file_size: Size, start: Size, end: Size) -> List<List<u8>> {
  require start <= end <= file_size
  claim if succeeds { raw_file.refuse_longer returned _ }

  raw_file.refuse_longer(file, file_size)
  choose(packed.block_count(end - start)).map(number => {
    var block = List.filled(packed.size_of_block(end - start, number), u8(0))
    raw_file.read_block(file, start + number * block_size, edit block)
    block
  })
}

test choose {
  0   => []
  3   => [0, 1, 2]
  5   => [0, 1, 3, 4]
  800 => [100, 300, 500, 700]
}
