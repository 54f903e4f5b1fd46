// Measures chains on every block of a file for `--parts`, and writes nothing.
import cores
import io
import ./buffers { Buffers }
import ./chains { Chain }
import ./coder { Encoder }
import ./costs { Cells, Column }
import ./packed { block_size }
import ./processor { Vectors }
import ./raw_file
import ./shelves { Shelf }

// One core's memory. `block` keeps a block of the original aside, as the input of every chain.
type Gauge { block: List<u8>, buffers: Buffers, encoder: Box<Encoder> }

fn Gauge.new(vectors: Vectors) -> Gauge {
  Gauge {
    block: List.filled(block_size, u8(0)),
    buffers: Buffers.new(),
    encoder: Box.of(Encoder.new(vectors)),
  }
}

locked port SpareGauges = Shelf<Gauge> { borrow, put_back }

// Works out the size of every frame that each of these chains would give, in one reading of the
// file.
pub fn measure(file: io.File, cells: Cells, chains: [Chain]) -> List<Column> {
  claim if succeeds { result.size == chains.size }
  claim if succeeds {
    every i, column in result { column.chain == chains[i] }
  }

  (numbers, vectors) = (List.filled_by(cells.count(), cell => Size(cell)), Vectors.detect())
  rows = with SpareGauges = Shelf.new<Gauge>() {
    cores.map(numbers, cell => {
      measure_blocks(file, cells.edge(cell), cells.edge(cell + 1), chains, vectors)
    })
  }

  List.filled_by(chains.size, i => Column.new(chains[i], rows.map(row => row[i])))
}

fn measure_blocks(
  file: io.File,
  start: Size,
  end: Size,
  chains: [Chain],
  vectors: Vectors,
) -> List<Size> {
  var gauge = SpareGauges.borrow() else Gauge.new(vectors)
  var sizes = List.filled(chains.size, Size(0))
  for at in start..end by block_size {
    edit block = gauge.block.first_items(end - at)
    raw_file.read_block(file, at, edit block)
    for i, chain in chains {
      gauge.buffers.load(block, chain.filters)
      sizes[i] += packed.frame_header_size + gauge.encoder.value.measure(gauge.buffers.bytes())
    }
  }

  SpareGauges.put_back(gauge)
  sizes
}
