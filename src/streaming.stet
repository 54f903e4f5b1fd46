// Packs and unpacks whole files, a block at a time on each core, so memory doesn't grow with the
// file.
import cores
import crc
import io
import ./buffers { Buffers }
import ./coder { Encoder }
import ./output { Draft }
import ./packed { Damaged, Header, Tally, block_count, block_size, size_of_block }
import ./sampling
import ./processor { Vectors }

// Working memory that a core borrows for each block. What was put back last is lent first, so the
// rest is only touched when it's really needed.
port type Shelf<T: Owned> { items: List<T> = [] }

fn Shelf.borrow<T: Owned>(edit self) -> T? { @items.pop() }

fn Shelf.put_back<T: Owned>(edit self, take item: T) { @items.push(item) }

locked port SpareBuffers = Shelf<Buffers> { borrow, put_back }
locked port SpareFrames = Shelf<List<u8>> { borrow, put_back }
locked port SpareEncoders = Shelf<Box<Encoder>> { borrow, put_back }

// How many blocks are worked on side by side for a stream, which only the first core can write to.
const batch_size = 16

// Writes the packed file, and returns its size.
pub fn pack(file: io.File, header: Header, draft: Draft) -> Size {
  require header.has_trailer
  claim if succeeds { refuse_longer returned _ }

  draft.write_at(0, header.encode())
  vectors = Vectors.detect()
  (tally, _) = with SpareBuffers = Shelf<Buffers> {},
      SpareFrames = Shelf<List<u8>> {},
      SpareEncoders = Shelf<Box<Encoder>> {} {
    cores.fold_stream(
      Size(0),
      (edit count) => next_number(header, edit count),
      :in_order,
      Tally.new(header),
      (take number) => make_frame(file, header, number, vectors),
      (edit written, take frame) => {
        draft.write_at(written.size, frame)
        written.add(frame)
        SpareFrames.put_back(frame)
      },
    )
  }

  refuse_longer(file, header.size)
  draft.write_at(tally.size, tally.trailer())
  tally.size + packed.trailer_size
}

// The same, but passes it to `write` in pieces.
pub fn pack_to_stream(file: io.File, header: Header, write: fn([u8]) fails io.Error) -> Size {
  require header.has_trailer
  claim if succeeds { refuse_longer returned _ }

  write(header.encode())
  (blocks, vectors) = (block_count(header.size), Vectors.detect())
  var tally = Tally.new(header)
  with SpareBuffers = Shelf<Buffers> {},
      SpareFrames = Shelf<List<u8>> {},
      SpareEncoders = Shelf<Box<Encoder>> {} {
    for first in 0..blocks by batch_size {
      numbers = List.filled_by(min(batch_size, blocks - first), i => first + i)
      for frame in take cores.map(numbers, number => make_frame(file, header, number, vectors)) {
        write(frame)
        tally.add(frame)
        SpareFrames.put_back(frame)
      }
    }
  }

  refuse_longer(file, header.size)
  write(tally.trailer())
  tally.size + packed.trailer_size
}

fn make_frame(file: io.File, header: Header, number: Size, vectors: Vectors) -> List<u8> {
  var block = SpareBuffers.borrow() else Buffers.new(), frame = SpareFrames.borrow() else []
  var encoder = SpareEncoders.borrow() else Box.of(Encoder.new(vectors))
  block.resize(size_of_block(header.size, number))
  read_block(file, number, edit block.bytes())
  packed.pack_block(header.recipe, number, edit block, edit encoder.value, edit frame)
  SpareBuffers.put_back(block)
  SpareEncoders.put_back(encoder)
  frame
}

// Some files, such as those in /proc, hold more than their size says.
fn refuse_longer(file: io.File, size: Size) {
  if file.read_exact(size, 1) is not none { fail file.error(:changed) }
}

fn next_number(header: Header, edit count: Size) -> Size? {
  if count == block_count(header.size) { return none }
  count += 1
  count - 1
}

pub fn read_sample(file: io.File, file_size: Size) -> List<List<u8>> {
  claim if succeeds { refuse_longer returned _ }

  refuse_longer(file, file_size)
  sampling.choose(block_count(file_size)).map(number => {
    var block = List.filled(size_of_block(file_size, number), u8(0))
    read_block(file, number, edit block)
    block
  })
}

fn read_block(file: io.File, number: Size, edit into: [u8]) {
  if file.read_at(number * block_size, edit into) < into.size { fail file.error(:changed) }
}

pub fn read_header(edit input: io.Reader) -> Header {
  _ = input.fill(packed.header_size)
  header = Header.decode(input.buffered())
  input.skip(packed.header_size)
  header
}

// The rest of a packed file, after this many frames.
type Frames { input: io.Reader, tally: Tally, count: Size = 0 }

type Frame { number: Size, bytes: List<u8> }

// Writes the original. Each core writes its own blocks, straight from its buffers.
pub fn unpack(take input: io.Reader, header: Header, draft: Draft) {
  claim if succeeds { Frames.finish(_, header) returned _ }

  (_, rest) = with SpareBuffers = Shelf<Buffers> {} {
    cores.fold_stream(
      Frames { input, tally: Tally.new(header) },
      (edit frames) => frames.next(header),
      :in_order,
      (),
      (take frame) => restore(
        header,
        frame,
        block => draft.write_at(frame.number * block_size, block),
      ),
      (edit _, take _) => {},
    )
  }

  rest.finish(header)
}

// The same, but passes it to `write` in pieces.
pub fn unpack_to_stream(take input: io.Reader, header: Header, write: fn([u8]) fails io.Error) {
  claim if succeeds { Frames.finish(_, header) returned _ }

  var frames = Frames { input, tally: Tally.new(header) }
  var blocks = List.filled(batch_size, Buffers.new())
  for _ in 0..block_count(header.size) by batch_size {
    var batch = List<Frame>()
    while batch.size < batch_size and frames.next(header) is some(frame) { batch.push(frame) }
    blocks[..batch.size].parallel_each((i, edit block) => {
      claim if succeeds { packed.unpack_block returned _ }

      packed.unpack_block(header, batch[i].number, batch[i].bytes, edit block)
    })

    for block in blocks[..batch.size] { write(block.bytes()) }
  }

  frames.finish(header)
}

// A block is only passed on once its checksum matches.
fn restore(header: Header, frame: Frame, write: fn([u8]) fails io.Error) {
  claim if succeeds { packed.unpack_block returned _ }

  var block = SpareBuffers.borrow() else Buffers.new()
  packed.unpack_block(header, frame.number, frame.bytes, edit block)
  write(block.bytes())
  SpareBuffers.put_back(block)
}

// Checks what comes after the last frame.
fn Frames.finish(take self, header: Header) {
  claim if succeeds and header.has_trailer { Tally.check_trailer(old @tally, _) returned _ }
  claim if succeeds { last io.Reader.fill returned 0 }

  var input = take @input
  if header.has_trailer {
    _ = input.fill(packed.trailer_size)
    @tally.check_trailer(input.buffered())
    input.skip(packed.trailer_size)
  }

  if input.fill(1) > 0 { fail Damaged.trailing_bytes }
}

fn Frames.next(edit self, header: Header) -> Frame? {
  claim if succeeds and result is some(frame) {
    @tally.checksum == crc.crc64_of(old @tally.checksum, frame.bytes)
  }

  number = try next_number(header, edit @count)
  _ = @input.fill(packed.frame_header_size)
  size = packed.frame_size(number, @input.buffered())
  if @input.fill(size) < size { fail Damaged.cut_short }
  bytes = @input.buffered()[..size].list()
  @input.skip(size)
  @tally.add(bytes)
  Frame { number, bytes }
}
