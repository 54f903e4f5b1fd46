// Reads the file that's being searched or packed. If it isn't as long as it was, it has changed.
import io

// Some files, such as those in /proc, hold more than their size says.
pub fn refuse_longer(file: io.File, size: Size) {
  if file.read_exact(size, 1) is not none { fail file.error(:changed) }
}

pub fn read_block(file: io.File, start: Size, edit into: [u8]) {
  if file.read_at(start, edit into) < into.size { fail file.error(:changed) }
}
