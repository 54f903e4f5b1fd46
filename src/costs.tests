test "cells are whole blocks that cover the file, and there's a limit to how many" (size: Size) {
  cells = Cells.of(size)
  expect cells.count() <= max_cells and cells.cell_size % block_size == 0
  expect cells.edge(0) == 0 and cells.edge(cells.count()) == size
  expect size == 0 or cells.edge(cells.count() - 1) < size
}

test "a cell is one block in a file of up to 4 GB" {
  expect Cells.of(each(0, 1, 1 << 32)).cell_size == block_size
  expect Cells.of((1 << 32) + 1).cell_size == 2 * block_size
}
