// Packs, measures and unpacks whole files, a block at a time on each core, so memory doesn't grow
// with the file.
import cores
import crc
import io
import xxh
import ./buffers { Buffers }
import ./coder { Encoder }
import ./costs { Cells, Column }
import ./output { Draft }
import ./packed { Block, Damaged, Header, Progress, Tally, block_count, block_size, size_of_block }
import ./ranges { Range }
import ./recipes { Recipe }
import ./sampling
import ./processor { Vectors }

// Working memory that a core borrows for each block. What was put back last is lent first, so the
// rest is only touched when it's really needed.
port type Shelf<T: Owned> { items: List<T> = [] }

fn Shelf.borrow<T: Owned>(edit self) -> T? { @items.pop() }

fn Shelf.put_back<T: Owned>(edit self, take item: T) { @items.push(item) }

locked port SpareBuffers = Shelf<Buffers> { borrow, put_back }
locked port SpareFrames = Shelf<List<u8>> { borrow, put_back }
locked port SpareEncoders = Shelf<Box<Encoder>> { borrow, put_back }

// How many blocks are worked on side by side for a stream, which only the first core can write to.
const batch_size = 16

// How a file looked when it was opened, and the size that `--parts` worked out for it.
pub data Expected { stat: io.Stat, packed_size: Size? }

// A block's frame, and the fingerprint of the bytes that it was made from.
type Made { frame: List<u8>, fingerprint: u64 }

// The packed file so far, and the sum of its blocks' fingerprints.
type Written { tally: Tally, fingerprint: u64 = 0 }

fn Written.add(edit self, made: Made) {
  @tally.add(made.frame)
  @fingerprint +%= made.fingerprint
}

// The size of the packed file, once it has its trailer.
fn Written.whole_size(self) -> Size { @tally.size + packed.trailer_size }

// Writes the packed file, and returns its size.
pub fn pack(file: io.File, header: Header, expected: Expected, draft: Draft) -> Size {
  require header.has_trailer
  claim if succeeds { refuse_longer returned _ }

  draft.write_at(0, header.encode())
  vectors = Vectors.detect()
  (written, _) = with SpareBuffers = Shelf<Buffers> {},
      SpareFrames = Shelf<List<u8>> {},
      SpareEncoders = Shelf<Box<Encoder>> {} {
    cores.fold_stream(
      Progress {},
      (edit done) => header.next_block(edit done),
      :in_order,
      Written { tally: Tally.new(header) },
      (take block) => make_frame(file, block, vectors),
      (edit so_far, take made) => {
        draft.write_at(so_far.tally.size, made.frame)
        so_far.add(made)
        SpareFrames.put_back(take made.frame)
      },
    )
  }

  refuse_changed(file, header, expected, written)
  draft.write_at(written.tally.size, written.tally.trailer())
  written.whole_size()
}

// The same, but passes it to `write` in pieces.
pub fn pack_to_stream(
  file: io.File,
  header: Header,
  expected: Expected,
  write: fn([u8]) fails io.Error,
) -> Size {
  require header.has_trailer
  claim if succeeds { refuse_longer returned _ }

  write(header.encode())
  vectors = Vectors.detect()
  var written = Written { tally: Tally.new(header) }, done = Progress {}
  with SpareBuffers = Shelf<Buffers> {},
      SpareFrames = Shelf<List<u8>> {},
      SpareEncoders = Shelf<Box<Encoder>> {} {
    while done.end < header.size() {
      var batch = List<Block>()
      while batch.size < batch_size and header.next_block(edit done) is some(block) {
        batch.push(block)
      }

      for made in take cores.map(batch, block => make_frame(file, block, vectors)) {
        write(made.frame)
        written.add(made)
        SpareFrames.put_back(take made.frame)
      }
    }
  }

  refuse_changed(file, header, expected, written)
  write(written.tally.trailer())
  written.whole_size()
}

fn make_frame(file: io.File, block: Block, vectors: Vectors) -> Made {
  var buffers = SpareBuffers.borrow() else Buffers.new(), frame = SpareFrames.borrow() else []
  var encoder = SpareEncoders.borrow() else Box.of(Encoder.new(vectors))
  buffers.resize(block.size)
  read_block(file, block.start, edit buffers.bytes())
  fingerprint = fingerprint_of(block, buffers.bytes())
  packed.pack_block(block.recipe, block.number, edit buffers, edit encoder.value, edit frame)
  SpareBuffers.put_back(buffers)
  SpareEncoders.put_back(encoder)
  Made { frame, fingerprint }
}

// This is a primitive polynomial that was drawn at random. A standard one wouldn't do, since a
// record that ends with its own CRC has the same CRC of that kind whatever it holds.
const private_crc = crc.Crc64.of(0xc985_5058_59c4_4792)

// The CRC is for speed. Hashing it with the block's place keeps two changes from canceling in a
// sum.
fn fingerprint_of(block: Block, bytes: [u8]) -> u64 {
  xxh.xxh64(private_crc.update_raw(0, bytes).le_bytes(), u64(block.start))
}

// A write through a memory map, or one that began before the file was opened, can leave its size
// and time as they were. So once it's all packed, it's read again.
fn refuse_changed(file: io.File, header: Header, expected: Expected, written: Written) {
  claim if succeeds { read_fingerprint(_, header) returned written.fingerprint }

  // What `--parts` promises rests on the sizes that it measured, so those have to hold too.
  claim if succeeds {
    expected.packed_size is none or expected.packed_size == written.whole_size()
  }

  if expected.packed_size is some(planned) and planned != written.whole_size() {
    fail file.error(:changed)
  }

  if read_fingerprint(file, header) != written.fingerprint { fail file.error(:changed) }
  refuse_longer(file, header.size())
  if file.stat() != expected.stat { fail file.error(:changed) }
}

// The sum of the fingerprints of the file's blocks, as they are now.
fn read_fingerprint(file: io.File, header: Header) -> u64 {
  (sum, _) = with SpareFrames = Shelf<List<u8>> {} {
    cores.fold_stream(
      Progress {},
      (edit done) => header.next_block(edit done),
      :any_order,
      u64(0),
      (take block) => {
        var room = SpareFrames.borrow() else List.filled(block_size, u8(0))
        read_block(file, block.start, edit room[..block.size])
        fingerprint = fingerprint_of(block, room[..block.size])
        SpareFrames.put_back(room)
        fingerprint
      },
      (edit so_far, take fingerprint) => { so_far +%= fingerprint },
    )
  }

  sum
}

// Works out the size of every frame that each of these chains would give, in one reading of the
// file.
pub fn measure(file: io.File, cells: Cells, chains: [Recipe]) -> List<Column> {
  claim if succeeds { result.size == chains.size }
  claim if succeeds {
    every i, column in result { column.recipe == chains[i] }
  }

  (numbers, vectors) = (List.filled_by(cells.count(), cell => Size(cell)), Vectors.detect())
  rows = with SpareBuffers = Shelf<Buffers> {},
      SpareFrames = Shelf<List<u8>> {},
      SpareEncoders = Shelf<Box<Encoder>> {} {
    cores.map(numbers, cell => {
      measure_blocks(file, cells.edge(cell), cells.edge(cell + 1), chains, vectors)
    })
  }

  List.filled_by(chains.size, i => Column.new(chains[i], rows.map(row => row[i])))
}

fn measure_blocks(
  file: io.File,
  start: Size,
  end: Size,
  chains: [Recipe],
  vectors: Vectors,
) -> List<Size> {
  var buffers = SpareBuffers.borrow() else Buffers.new()
  var room = SpareFrames.borrow() else List.filled(block_size, u8(0))
  var encoder = SpareEncoders.borrow() else Box.of(Encoder.new(vectors))
  var sizes = List.filled(chains.size, Size(0))
  for at in start..end by block_size {
    edit block = room.first_items(end - at)
    read_block(file, at, edit block)
    for i, chain in chains {
      buffers.load(block, chain.filters)
      sizes[i] += packed.frame_header_size + encoder.value.measure(buffers.bytes())
    }
  }

  SpareBuffers.put_back(buffers)
  SpareFrames.put_back(room)
  SpareEncoders.put_back(encoder)
  sizes
}

// Some files, such as those in /proc, hold more than their size says.
fn refuse_longer(file: io.File, size: Size) {
  if file.read_exact(size, 1) is not none { fail file.error(:changed) }
}

// Samples the bytes from `start` to `end`, as if they were a file of their own.
pub fn read_sample(file: io.File, file_size: Size, start: Size, end: Size) -> List<List<u8>> {
  require start <= end <= file_size
  claim if succeeds { refuse_longer returned _ }

  refuse_longer(file, file_size)
  sampling.choose(block_count(end - start)).map(number => {
    var block = List.filled(size_of_block(end - start, number), u8(0))
    read_block(file, start + number * block_size, edit block)
    block
  })
}

fn read_block(file: io.File, start: Size, edit into: [u8]) {
  if file.read_at(start, edit into) < into.size { fail file.error(:changed) }
}

// It waits for no more of a stream than the header.
pub fn read_header(edit input: io.Reader) -> Header {
  var count = 1
  while input.fill(count * packed.entry_size) >= count * packed.entry_size
      and packed.has_more_entries(input.buffered(), count) {
    count += 1
  }

  header = Header.decode(input.buffered())
  input.skip(header.parts.size * packed.entry_size)
  header
}

// The rest of a packed file, after the frames of the blocks that are done.
type Frames { input: io.Reader, tally: Tally, done: Progress = Progress {} }

type Frame { block: Block, bytes: List<u8> }

// Writes a range of the original. Each core writes its own blocks, straight from its buffers.
pub fn unpack(take input: io.Reader, header: Header, range: Range, draft: Draft) {
  claim if succeeds { Frames.finish(_, header) returned _ }

  (_, rest) = with SpareBuffers = Shelf<Buffers> {} {
    cores.fold_stream(
      Frames { input, tally: Tally.new(header) },
      (edit frames) => frames.next_needed(header, range),
      :in_order,
      (),
      (take frame) => restore(frame, bytes => {
        if range.cut(frame.block, bytes) is some(piece) { draft.write_at(piece.at, piece.bytes) }
      }),
      (edit _, take _) => {},
    )
  }

  rest.finish(header)
}

// The same, but passes it to `write` in pieces.
pub fn unpack_to_stream(
  take input: io.Reader,
  header: Header,
  range: Range,
  write: fn([u8]) fails io.Error,
) {
  claim if succeeds { Frames.finish(_, header) returned _ }

  var frames = Frames { input, tally: Tally.new(header) }
  var blocks = List.filled(batch_size, Buffers.new())
  while frames.done.end < header.size() {
    var batch = List<Frame>()
    while batch.size < batch_size and frames.next_needed(header, range) is some(frame) {
      batch.push(frame)
    }

    blocks[..batch.size].parallel_each((i, edit block) => {
      claim if succeeds { packed.unpack_block returned _ }

      packed.unpack_block(batch[i].block, batch[i].bytes, edit block)
    })

    for i, frame in batch {
      if range.cut(frame.block, blocks[i].bytes()) is some(piece) { write(piece.bytes) }
    }
  }

  frames.finish(header)
}

// A block is only passed on once its checksum matches.
fn restore(frame: Frame, write: fn([u8]) fails io.Error) {
  claim if succeeds { packed.unpack_block returned _ }

  var block = SpareBuffers.borrow() else Buffers.new()
  packed.unpack_block(frame.block, frame.bytes, edit block)
  write(block.bytes())
  SpareBuffers.put_back(block)
}

// Checks what comes after the last frame.
fn Frames.finish(take self, header: Header) {
  claim if succeeds and header.has_trailer { Tally.check_trailer(old @tally, _) returned _ }
  claim if succeeds { last io.Reader.fill returned 0 }

  var input = take @input
  if header.has_trailer {
    _ = input.fill(packed.trailer_size)
    @tally.check_trailer(input.buffered())
    input.skip(packed.trailer_size)
  }

  if input.fill(1) > 0 { fail Damaged.trailing_bytes }
}

// Passes over the frames that a range doesn't need decoded. They're still read, so that the trailer
// finds any damage or mix. An old file has only its blocks' own checksums, so it needs them all.
fn Frames.next_needed(edit self, header: Header, range: Range) -> Frame? {
  // No byte of the range is passed over, and nor is any of an old file.
  claim if succeeds {
    reached = result?.block.start else header.size()
    range.misses(old @done.end, reached) and (header.has_trailer or reached <= old @done.end)
  }

  claim if succeeds and result is some(frame) { @done.end == frame.block.start + frame.block.size }

  while @next(header) is some(frame) {
    invariant range.misses(old @done.end, @done.end)
    invariant header.has_trailer or @done.end == old @done.end

    if range.overlaps(frame.block) or not header.has_trailer { return frame }
  }

  none
}

fn Frames.next(edit self, header: Header) -> Frame? {
  claim if succeeds and result is some(frame) {
    @tally.checksum == crc.crc64_of(old @tally.checksum, frame.bytes)
  }

  block = try header.next_block(edit @done)
  _ = @input.fill(packed.frame_header_size)
  size = packed.frame_size(block.number, @input.buffered())
  if @input.fill(size) < size { fail Damaged.cut_short }
  bytes = @input.buffered()[..size].list()
  @input.skip(size)
  @tally.add(bytes)
  Frame { block, bytes }
}
