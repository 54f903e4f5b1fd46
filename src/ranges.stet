// Which bytes of the original `unpack` is asked for, and which of them are in each block.
import ./packed { Block, Header, Progress }

// The bytes from `start` up to, but not including, `end`.
pub data Range { start: Size, end: Size } where start <= end

// At most `length` bytes of an original of this size, or all the rest. It's none if `from` is past
// the end.
pub fn Range.inside(size: Size, from: Size, length: Size?) -> Range? {
  claim (result is none) == (from > size)

  // It never has more than was asked for, and only has less if the original ends.
  claim if result is some(range) {
    range.start == from
      and range.end <= size
      and (range.end == size or range.end - from == length)
      and (length is not some(most) or range.end - from <= most)
  }

  if from > size { return none }
  Range { start: from, end: min(from + (length else size), size) }
}

// It has none of the bytes from `from` up to `to`.
pub spec fn Range.misses(self, from: Int, to: Int) -> Bool {
  every at in from..to { at < @start or @end <= at }
}

pub fn Range.overlaps(self, block: Block) -> Bool {
  claim result == not @misses(block.start, block.start + block.size)

  max(@start, block.start) < min(@end, block.start + block.size)
}

// Some bytes of the output, and where they go in it.
pub data Piece { at: Size, bytes: [u8] }

// What the output gets from a block, given the block's original bytes.
pub fn Range.cut(self, block: Block, bytes: [u8]) -> Piece? {
  require bytes.size == block.size

  if not @overlaps(block) { return none }
  (from, to) = (max(@start, block.start), min(@end, block.start + block.size))
  Piece { at: from - @start, bytes: bytes[from - block.start..to - block.start] }
}

// This is here for its claim: whatever the parts, the pieces of the blocks are exactly the range's
// bytes. Each goes where the last one ended, so a file gets the same as a stream.
pub fn join_pieces(header: Header, file: [u8], range: Range) -> List<u8>? {
  require file.size == header.size(), range.end <= file.size
  claim result is some(out) and out == file[range.start..range.end]

  var done = Progress {}, out = List<u8>()
  while header.next_block(edit done) is some(block) {
    invariant out == file[range.start..done.end.clamp(range.start, range.end)]

    if range.cut(block, file[block.start..done.end]) is some(piece) {
      if piece.at != out.size { return none }
      out.extend(piece.bytes)
    }
  }

  out
}

// So is this: ranges of any lengths that follow one another, and then all the rest, are the file.
pub fn join_ranges(header: Header, file: [u8], lengths: [Size]) -> List<u8>? {
  require file.size == header.size()
  claim result is some(out) and out == file

  var out = List<u8>()
  for length in lengths {
    invariant file.starts_with(out)

    out.append(try join_pieces(header, file, try Range.inside(file.size, out.size, length)))
  }

  out + try join_pieces(header, file, try Range.inside(file.size, out.size, none))
}
