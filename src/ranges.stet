// Which bytes of the original `unpack` is asked for, and which of them are in each block.
import ./packed { Block }

// The bytes from `start` up to, but not including, `end`.
pub data Range { start: Size, end: Size } where start <= end

// At most `length` bytes of an original of this size, or all the rest. It's none if `from` is past
// the end.
pub fn Range.inside(size: Size, from: Size, length: Size?) -> Range? {
  if from > size { return none }
  Range { start: from, end: min(from + (length else size), size) }
}

pub fn Range.overlaps(self, block: Block) -> Bool {
  max(@start, block.start) < min(@end, block.start + block.size)
}

// Some bytes of the output, and where they go in it.
pub data Piece { at: Size, bytes: [u8] }

// What the output gets from a block, given the block's original bytes.
pub fn Range.cut(self, block: Block, bytes: [u8]) -> Piece? {
  require bytes.size == block.size

  if not @overlaps(block) { return none }
  (from, to) = (max(@start, block.start), min(@end, block.start + block.size))
  Piece { at: from - @start, bytes: bytes[from - block.start..to - block.start] }
}
