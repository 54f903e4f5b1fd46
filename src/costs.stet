// How many bytes each of a few chains packs each stretch of a file into. The file is measured in
// cells, which are single blocks unless there would be too many, so the table's size is bounded.
import ./chains { Chain }
import ./packed { Header, Part, block_count, block_size }

// That's 16 for each of the most parts that a file can have, and a cell is one block up to 4 GB.
const max_cells = 1 << 14

pub data Cells { file_size: Size, cell_size: Size } where cell_size > 0

// An empty file has one empty cell.
pub fn Cells.of(file_size: Size) -> Cells {
  Cells { file_size, cell_size: block_size * max(1, block_count(file_size).ceil_div(max_cells)) }
}

pub fn Cells.count(self) -> Size { max(1, @file_size.ceil_div(@cell_size)) }

// The offset at which a cell starts, and the one before it ends.
pub fn Cells.edge(self, cell: Size) -> Size { min(cell * @cell_size, @file_size) }

// `totals[n]` is the size of the frames of the first n cells.
pub type Column { pub readonly chain: Chain, totals: List<Size> }

// `sizes` has the size of each cell's frames.
pub fn Column.new(chain: Chain, sizes: [Size]) -> Column {
  var totals: List<Size> = [0]
  for i, size in sizes { totals.push(totals[i] + size) }
  Column { chain, totals }
}

// The size of the frames of the cells from `first` up to `end`.
pub fn Column.between(self, first: Size, end: Size) -> Size { @totals[end] - @totals[first] }

pub data Costs { cells: Cells, columns: List<Column> } where not columns.is_empty()

// The chain that does best on these cells. Ties go to the shorter, and then to the earlier.
pub fn Costs.best(self, first: Size, end: Size) -> read Column {
  @columns.min_by(column => (column.between(first, end), column.chain.filters.size))
    else panic("there's a column")
}

pub fn Costs.least(self, first: Size, end: Size) -> Size { @best(first, end).between(first, end) }

// The size of all the frames if each cell had the chain that does best on it.
pub fn Costs.least_total(self) -> Size {
  var total: Size = 0
  for cell in 0..@cells.count() { total += @least(cell, cell + 1) }
  total
}

// A way to pack the file, and the size of the whole packed file.
pub data Plan { header: Header, size: Size }

// Packs the whole file with one chain.
pub fn Costs.whole(self, column: Column) -> Plan {
  Plan {
    header: Header.whole(@cells.file_size, column.chain),
    size: packed.entry_size + column.between(0, @cells.count()) + packed.trailer_size,
  }
}

// Packs the cells between each two edges as a part, with the chain that does best on them.
pub fn Costs.plan(self, edges: [Size]) -> Plan {
  var parts = List<Part>(), size: Size = packed.trailer_size
  for i in 1..edges.size {
    column = @best(edges[i - 1], edges[i])
    parts.push(Part { end: @cells.edge(edges[i]), chain: column.chain })
    size += packed.entry_size + column.between(edges[i - 1], edges[i])
  }

  Plan { header: Header { parts }, size }
}
