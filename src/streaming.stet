// Packs and unpacks whole files, a batch of blocks at a time, so memory doesn't grow with the file.
import io
import parallel
import ./buffers { Buffers }
import ./coder { Encoder }
import ./packed { Damaged, Header, block_count, block_size, size_of_block }
import ./sampling

// How many blocks are worked on side by side.
const batch_size = 16

// The memory for one block of a batch, which every later batch uses again.
type Slot { block: Buffers = Buffers.new(), frame: List<u8> = [] }

// Passes the packed file to `write` in pieces, and returns its size.
pub fn pack(file: io.File, header: Header, write: fn([u8]) fails io.Error) -> Int {
  write(header.encode())

  var slots = List.filled_by(batch_size, _ => Slot {}), written = packed.header_size
  var encoders = List.filled(batch_size, Encoder.new(Chip.vector_width()))
  blocks = block_count(header.size)
  for first in 0..blocks by batch_size {
    edit batch = slots.first_items(blocks - first)
    for i in 0..batch.size {
      batch[i].block.resize(size_of_block(header.size, first + i))
      read_block(file, first + i, edit batch[i].block.bytes())
    }

    parallel.each_index(batch.size, i => {
      edit slot = batch[i]
      packed.pack_block(
        header.recipe,
        first + i,
        edit slot.block,
        edit encoders[i],
        edit slot.frame,
      )
    })

    for slot in batch {
      write(slot.frame)
      written += slot.frame.size
    }
  }

  // Some files, such as those in /proc, hold more than their size says.
  if file.read_exact(header.size, 1) is not none { fail file.error(:changed) }

  written
}

pub fn read_sample(file: io.File, file_size: Size) -> List<List<u8>> {
  sampling.choose(block_count(file_size)).map(number => {
    var block = List.filled(size_of_block(file_size, number), u8(0))
    read_block(file, number, edit block)
    block
  })
}

fn read_block(file: io.File, number: Size, edit into: [u8]) {
  if file.read_at(number * block_size, edit into) < into.size { fail file.error(:changed) }
}

pub fn read_header(edit input: io.Reader) -> Header {
  _ = input.fill(packed.header_size)
  header = Header.decode(input.buffered())
  input.skip(packed.header_size)
  header
}

// Passes the original to `write` in pieces. A piece is only passed on once its checksum matches.
pub fn unpack(edit input: io.Reader, header: Header, write: fn([u8]) fails io.Error) {
  var slots = List.filled_by(batch_size, _ => Slot {})
  blocks = block_count(header.size)
  for first in 0..blocks by batch_size {
    edit batch = slots.first_items(blocks - first)
    for i in 0..batch.size { read_frame(edit input, first + i, edit batch[i].frame) }

    batch.parallel_each((i, edit slot) => {
      packed.unpack_block(header, first + i, slot.frame, edit slot.block)
    })

    for slot in batch { write(slot.block.bytes()) }
  }

  if input.fill(1) > 0 { fail Damaged.trailing_bytes }
}

fn read_frame(edit input: io.Reader, number: Size, edit frame: List<u8>) {
  _ = input.fill(packed.frame_header_size)
  size = packed.frame_size(number, input.buffered())
  if input.fill(size) < size { fail Damaged.cut_short }
  frame.clear()
  frame.extend(input.buffered()[..size])
  input.skip(size)
}
