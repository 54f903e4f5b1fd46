// Reads a packed file from start to end, and restores its blocks, one at a time on each core.
import cores
import crc
import io
import ./buffers { Buffers }
import ./output { Draft, batch_size }
import ./packed { Block, Damaged, Digest, Header, Progress }
import ./ranges { Range }
import ./shelves { Shelf }

locked port SpareBuffers = Shelf<Buffers> { borrow, put_back }

// It waits for no more of a stream than the header.
pub fn read_header(edit input: io.Reader) -> Header {
  var count = 1
  while input.fill(count * packed.entry_size) >= count * packed.entry_size
      and packed.has_more_entries(input.buffered(), count) {
    count += 1
  }

  header = Header.decode(input.buffered())
  input.skip(header.parts.size * packed.entry_size)
  header
}

// The rest of a packed file, after the frames of the blocks that are done.
type Frames { input: io.Reader, digest: Digest, done: Progress = Progress {} }

type Frame { block: Block, bytes: List<u8> }

// Writes a range of the original. Each core writes its own blocks, straight from its buffers.
pub fn unpack(take input: io.Reader, header: Header, range: Range, draft: Draft) {
  claim if succeeds { Frames.finish(_, header) returned _ }

  (_, rest) = with SpareBuffers = Shelf.new<Buffers>() {
    cores.fold_stream(
      Frames { input, digest: Digest.new(header) },
      (edit frames) => frames.next_needed(header, range),
      :in_order,
      (),
      (take frame) => restore(frame, bytes => {
        if range.cut(frame.block, bytes) is some(piece) { draft.write_at(piece.at, piece.bytes) }
      }),
      (edit _, take _) => {},
    )
  }

  rest.finish(header)
}

// The same, but passes it to `write` in pieces.
pub fn unpack_to_stream(
  take input: io.Reader,
  header: Header,
  range: Range,
  write: fn([u8]) fails io.Error,
) {
  claim if succeeds { Frames.finish(_, header) returned _ }

  var frames = Frames { input, digest: Digest.new(header) }
  var blocks = List.filled(batch_size, Buffers.new())
  while frames.done.end < header.size() {
    var batch = List<Frame>()
    while batch.size < batch_size and frames.next_needed(header, range) is some(frame) {
      batch.push(frame)
    }

    blocks[..batch.size].parallel_each((i, edit block) => {
      claim if succeeds { packed.unpack_block returned _ }

      packed.unpack_block(batch[i].block, batch[i].bytes, edit block)
    })

    for i, frame in batch {
      if range.cut(frame.block, blocks[i].bytes()) is some(piece) { write(piece.bytes) }
    }
  }

  frames.finish(header)
}

// A block is only passed on once its checksum matches.
fn restore(frame: Frame, write: fn([u8]) fails io.Error) {
  claim if succeeds { packed.unpack_block returned _ }

  var block = SpareBuffers.borrow() else Buffers.new()
  packed.unpack_block(frame.block, frame.bytes, edit block)
  write(block.bytes())
  SpareBuffers.put_back(block)
}

// Checks what comes after the last frame.
fn Frames.finish(take self, header: Header) {
  claim if succeeds and header.has_trailer { Digest.check_trailer(old @digest, _) returned _ }
  claim if succeeds { last io.Reader.fill returned 0 }

  var input = take @input
  if header.has_trailer {
    _ = input.fill(packed.trailer_size)
    @digest.check_trailer(input.buffered())
    input.skip(packed.trailer_size)
  }

  if input.fill(1) > 0 { fail Damaged.trailing_bytes }
}

// Passes over the frames that a range doesn't need decoded. They're still read, so that the trailer
// finds any damage or mix. An old file has only its blocks' own checksums, so it needs them all.
fn Frames.next_needed(edit self, header: Header, range: Range) -> Frame? {
  // No byte of the range is passed over, and nor is any of an old file.
  claim if succeeds {
    reached = result?.block.start else header.size()
    range.misses(old @done.end, reached) and (header.has_trailer or reached <= old @done.end)
  }

  claim if succeeds and result is some(frame) { @done.end == frame.block.start + frame.block.size }

  while @next(header) is some(frame) {
    invariant range.misses(old @done.end, @done.end)
    invariant header.has_trailer or @done.end == old @done.end

    if range.overlaps(frame.block) or not header.has_trailer { return frame }
  }

  none
}

fn Frames.next(edit self, header: Header) -> Frame? {
  claim if succeeds and result is some(frame) {
    @digest.checksum == crc.crc64_of(old @digest.checksum, frame.bytes)
  }

  block = try header.next_block(edit @done)
  _ = @input.fill(packed.frame_header_size)
  size = packed.frame_size(block.number, @input.buffered())
  if @input.fill(size) < size { fail Damaged.cut_short }
  bytes = @input.buffered()[..size].list()
  @input.skip(size)
  @digest.add(bytes)
  Frame { block, bytes }
}
