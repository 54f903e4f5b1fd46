// Tells whether a file's bytes are still those that were packed. `pack` takes each block's
// fingerprint as it goes, and compares their sum with that of a second reading.
import cores
import crc
import io
import xxh
import ./packed { Block, Header, Progress, block_size }
import ./raw_file
import ./shelves { Shelf }

// This is a primitive polynomial that was drawn at random. A standard one wouldn't do, since a
// record that ends with its own CRC has the same CRC of that kind whatever it holds.
const private_crc = crc.Crc64.of(0xc985_5058_59c4_4792)

// The CRC is for speed. Hashing it with the block's place keeps two changes from canceling in a
// sum.
pub fn of_block(block: Block, bytes: [u8]) -> u64 {
  xxh.xxh64(private_crc.update_raw(0, bytes).le_bytes(), u64(block.start))
}

// Each has room for a block of the original.
locked port SpareBlocks = Shelf<List<u8>> { borrow, put_back }

// The sum of the fingerprints of the file's blocks, as they are now.
pub fn read_again(file: io.File, header: Header) -> u64 {
  (sum, _) = with SpareBlocks = Shelf.new<List<u8>>() {
    cores.fold_stream(
      Progress {},
      (edit done) => header.next_block(edit done),
      :any_order,
      u64(0),
      (take block) => {
        var room = SpareBlocks.borrow() else List.filled(block_size, u8(0))
        raw_file.read_block(file, block.start, edit room[..block.size])
        fingerprint = of_block(block, room[..block.size])
        SpareBlocks.put_back(room)
        fingerprint
      },
      (edit so_far, take fingerprint) => { so_far +%= fingerprint },
    )
  }

  sum
}
