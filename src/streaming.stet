// Packs and unpacks whole files, a block at a time on each core, so memory doesn't grow with the
// file.
import file_changes { Writer }
import io
import ./buffers { Buffers }
import ./coder { Encoder }
import ./output
import ./packed { Damaged, Header, block_count, block_size, size_of_block }
import ./sampling

// Working memory that a core borrows for each block, so there's never more than one for each core.
port type Shelf<T: Owned> { items: List<T> = [] }

fn Shelf.borrow<T: Owned>(edit self) -> T? { @items.pop() }

fn Shelf.put_back<T: Owned>(edit self, take item: T) { @items.push(item) }

locked port SpareBuffers = Shelf<Buffers> { borrow, put_back }
locked port SpareEncoders = Shelf<Box<Encoder>> { borrow, put_back }

// Writes the packed file to the output that `output.save_or_print` gave, and returns its size.
pub fn pack(
  file: io.File,
  header: Header,
  edit out: Writer?,
  write: fn([u8]) fails io.Error,
) -> Int {
  vectors = Chip.vector_width()
  (written, _) = with SpareBuffers = Shelf<Buffers> {}, SpareEncoders = Shelf<Box<Encoder>> {} {
    output.write_pieces(
      edit out,
      write,
      header.encode(),
      Size(0),
      (edit count) => next_number(header, edit count),
      number => {
        var block = SpareBuffers.borrow() else Buffers.new(), frame = List<u8>()
        var encoder = SpareEncoders.borrow() else Box.of(Encoder.new(vectors))
        block.resize(size_of_block(header.size, number))
        read_block(file, number, edit block.bytes())
        packed.pack_block(header.recipe, number, edit block, edit encoder.value, edit frame)
        SpareBuffers.put_back(block)
        SpareEncoders.put_back(encoder)
        frame
      },
    )
  }

  // Some files, such as those in /proc, hold more than their size says.
  if file.read_exact(header.size, 1) is not none { fail file.error(:changed) }

  written
}

fn next_number(header: Header, edit count: Size) -> Size? {
  if count == block_count(header.size) { return none }
  count += 1
  count - 1
}

pub fn read_sample(file: io.File, file_size: Size) -> List<List<u8>> {
  sampling.choose(block_count(file_size)).map(number => {
    var block = List.filled(size_of_block(file_size, number), u8(0))
    read_block(file, number, edit block)
    block
  })
}

fn read_block(file: io.File, number: Size, edit into: [u8]) {
  if file.read_at(number * block_size, edit into) < into.size { fail file.error(:changed) }
}

pub fn read_header(edit input: io.Reader) -> Header {
  _ = input.fill(packed.header_size)
  header = Header.decode(input.buffered())
  input.skip(packed.header_size)
  header
}

// The rest of a packed file, after this many frames.
type Frames { input: io.Reader, count: Size = 0 }

type Frame { number: Size, bytes: List<u8> }

// Writes the original. A block is only written once its checksum matches.
pub fn unpack(take input: io.Reader, header: Header, out: Path?) {
  var unread: Frames? = Frames { input }
  with SpareBuffers = Shelf<Buffers> {} {
    output.save_or_print(out, (edit writer, write) => {
      source = unread.take() else panic("an output is only filled once")
      (_, rest) = output.write_pieces(
        edit writer,
        write,
        [],
        source,
        (edit frames) => frames.next(header),
        frame => restore(header, frame),
      )
      rest.refuse_more()
    })
  }
}

fn restore(header: Header, frame: Frame) -> List<u8> {
  var block = SpareBuffers.borrow() else Buffers.new()
  packed.unpack_block(header, frame.number, frame.bytes, edit block)
  original = block.bytes().list()
  SpareBuffers.put_back(block)
  original
}

fn Frames.refuse_more(take self) {
  var input = take @input
  if input.fill(1) > 0 { fail Damaged.trailing_bytes }
}

fn Frames.next(edit self, header: Header) -> Frame? {
  number = try next_number(header, edit @count)
  _ = @input.fill(packed.frame_header_size)
  size = packed.frame_size(number, @input.buffered())
  if @input.fill(size) < size { fail Damaged.cut_short }
  bytes = @input.buffered()[..size].list()
  @input.skip(size)
  Frame { number, bytes }
}
