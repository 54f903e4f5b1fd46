// Writes a packed file, a block at a time on each core, and refuses one whose original has changed.
import cores
import io
import ./buffers { Buffers }
import ./coder { Encoder }
import ./fingerprints
import ./output { Draft, batch_size }
import ./packed { Block, Digest, Header, Progress }
import ./processor { Vectors }
import ./raw_file
import ./shelves { Shelf }

// One core's memory. A frame isn't part of it, since that has to wait for its turn to be written.
type Packer { buffers: Buffers, encoder: Box<Encoder> }

fn Packer.new(vectors: Vectors) -> Packer {
  Packer { buffers: Buffers.new(), encoder: Box.of(Encoder.new(vectors)) }
}

locked port SparePackers = Shelf<Packer> { borrow, put_back }
locked port SpareFrames = Shelf<List<u8>> { borrow, put_back }

// How a file looked when it was opened, and the size that `--parts` worked out for it.
pub data Expected { stat: io.Stat, packed_size: Size? }

// A block's frame, and the fingerprint of the bytes that it was made from.
type Made { frame: List<u8>, fingerprint: u64 }

// The packed file so far, and the sum of its blocks' fingerprints.
type Written { digest: Digest, fingerprint: u64 = 0 }

// Counts a frame that has been written, and frees its room for another.
fn Written.add(edit self, take made: Made) {
  @digest.add(made.frame)
  @fingerprint +%= made.fingerprint
  SpareFrames.put_back(take made.frame)
}

// The size of the packed file, once it has its trailer.
fn Written.whole_size(self) -> Size { @digest.size + packed.trailer_size }

// Writes the packed file, and returns its size.
pub fn pack(file: io.File, header: Header, expected: Expected, draft: Draft) -> Size {
  require header.has_trailer
  claim if succeeds { raw_file.refuse_longer returned _ }

  write_file(file, header, expected, draft, (at, bytes) => draft.write_at(at, bytes))
}

// The same, but passes it to `write` in pieces.
pub fn pack_to_stream(
  file: io.File,
  header: Header,
  expected: Expected,
  write: fn([u8]) fails io.Error,
) -> Size {
  require header.has_trailer
  claim if succeeds { raw_file.refuse_longer returned _ }

  write_file(file, header, expected, none, (_, bytes) => write(bytes))
}

// Writes the header, the frames and the trailer, in that order. Only this core can call `write_at`,
// so if the output is a draft, the frames go straight to that.
fn write_file(
  file: io.File,
  header: Header,
  expected: Expected,
  draft: Draft?,
  write_at: fn(Size, [u8]) fails io.Error,
) -> Size {
  write_at(0, header.encode())
  written = with SparePackers = Shelf.new<Packer>(), SpareFrames = Shelf.new<List<u8>>() {
    match draft {
      some(open) => write_frames_as_made(file, header, open)
      none => write_frames_in_batches(file, header, write_at)
    }
  }

  refuse_changed(file, header, expected, written)
  write_at(written.digest.size, written.digest.trailer())
  written.whole_size()
}

fn write_frames_as_made(file: io.File, header: Header, draft: Draft) -> Written {
  vectors = Vectors.detect()
  (written, _) = cores.fold_stream(
    Progress {},
    (edit done) => header.next_block(edit done),
    :in_order,
    Written { digest: Digest.new(header) },
    (take block) => make_frame(file, block, vectors),
    (edit so_far, take made) => {
      draft.write_at(so_far.digest.size, made.frame)
      so_far.add(made)
    },
  )

  written
}

fn write_frames_in_batches(
  file: io.File,
  header: Header,
  write_at: fn(Size, [u8]) fails io.Error,
) -> Written {
  vectors = Vectors.detect()
  var written = Written { digest: Digest.new(header) }, done = Progress {}
  while done.end < header.size() {
    var batch = List<Block>()
    while batch.size < batch_size and header.next_block(edit done) is some(block) {
      batch.push(block)
    }

    for made in take cores.map(batch, block => make_frame(file, block, vectors)) {
      write_at(written.digest.size, made.frame)
      written.add(made)
    }
  }

  written
}

fn make_frame(file: io.File, block: Block, vectors: Vectors) -> Made {
  var packer = SparePackers.borrow() else Packer.new(vectors), frame = SpareFrames.borrow() else []
  edit buffers = packer.buffers
  buffers.resize(block.size)
  raw_file.read_block(file, block.start, edit buffers.bytes())
  fingerprint = fingerprints.of_block(block, buffers.bytes())
  packed.pack_block(block.chain, block.number, edit buffers, edit packer.encoder.value, edit frame)
  SparePackers.put_back(packer)
  Made { frame, fingerprint }
}

// A write through a memory map, or one that began before the file was opened, can leave its size
// and time as they were. So once it's all packed, it's read again.
fn refuse_changed(file: io.File, header: Header, expected: Expected, written: Written) {
  claim if succeeds {
    fingerprints.read_again(_, header) returned written.fingerprint
  }

  // What `--parts` promises rests on the sizes that it measured, so those have to hold too.
  claim if succeeds {
    expected.packed_size is none or expected.packed_size == written.whole_size()
  }

  if expected.packed_size is some(planned) and planned != written.whole_size() {
    fail file.error(:changed)
  }

  if fingerprints.read_again(file, header) != written.fingerprint { fail file.error(:changed) }
  raw_file.refuse_longer(file, header.size())
  if file.stat() != expected.stat { fail file.error(:changed) }
}
