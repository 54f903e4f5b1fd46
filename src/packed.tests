import ./plain

const chain = Recipe { filters: [:swap(2), :delta(2, 640), :split(12), :bits] }

test "a header, worked by hand" {
  (has_trailer, name) = each((true, "RFF2"), (false, "RFF1"))
  bytes = Header { size: 0x0102, recipe: chain, has_trailer }.encode()
  expect bytes.size == header_size
  expect bytes[..filters_at] == concat([name, [2, 1, 0, 0, 0, 0, 0, 0]])
  expect bytes[filters_at..checksum_at]
    == [3, 2, 0, 0, 2, 2, 0x80, 2, 1, 12, 0, 0, 4, 0, 0, 0, 0, 0, 0, 0, 0, 0, 0, 0]
}

test "a header carries its recipe and size" (header: Header) {
  expect Header.decode(header.encode()) == header
}

test "a header with any bit flipped is refused" {
  has_trailer = each(true, false)
  for bit in 0..8 * header_size {
    var bytes = Header { size: 1000, recipe: chain, has_trailer }.encode()
    bytes[bit / 8] ^= u8(1) << (bit % 8)
    if bit < 32 {
      expect Header.decode(bytes) fails :not_packed
    } else {
      expect Header.decode(bytes) fails :bad_header
    }
  }
}

test "damage can't make a new file pass for an old one" {
  var bytes = Header { size: 1000, recipe: chain }.encode()
  bytes[3] = '1'
  expect Header.decode(bytes) fails :bad_header
}

test "an impossible header is refused, even with the right checksum" {
  var bytes = Header { size: 1000, recipe: chain }.encode()

  // In turn: a huge size, an unknown kind, two bad widths, a stride on a swap, and a gap.
  (at, byte) = each((11, 0xff), (12, 5), (13, 1), (17, 3), (14, 1), (32, 4))
  bytes[at] = u8(byte)
  bytes.store_le32(checksum_at, crc.crc32(0, bytes[..checksum_at]))
  expect Header.decode(bytes) fails :bad_header
}

fn frame_of(recipe: Recipe, number: Size, bytes: [u8]) -> List<u8> {
  var block = Buffers.new(), encoder = Encoder.new(:wide), frame: List<u8> = [1, 2, 3]
  block.load(bytes)
  pack_block(recipe, number, edit block, edit encoder, edit frame)
  frame
}

fn unpacked(header: Header, number: Size, frame: [u8]) -> List<u8> {
  var block = Buffers.new()
  unpack_block(header, number, frame, edit block)
  block.bytes().list()
}

test "a block comes back through any recipe" (recipe: Recipe, size: u16, mask: u8, seed: u64) {
  bytes = plain.noise(1 + size % 10_000, seed).map(byte => byte & mask)
  frame = frame_of(recipe, 0, bytes)
  expect frame_size(0, frame) == frame.size
  expect unpacked(Header { size: bytes.size, recipe }, 0, frame) == bytes
}

test "a whole block and then a short one come back, in the same memory" {
  header = Header { size: block_size + 5003, recipe: chain }
  var packing = Buffers.new(), encoder = Encoder.new(:wide), unpacking = Buffers.new()
  for number in 0..2 {
    bytes = plain.noise(size_of_block(header.size, number), 1).map(byte => byte & 7)
    expect comes_back(header, number, bytes, "later", edit packing, edit encoder, edit unpacking)
  }
}

test "a frame in another's place is refused" {
  header = Header { size: block_size + 3, recipe: chain }
  expect unpacked(header, 1, frame_of(chain, 1, "abc")) == "abc".bytes
  expect unpacked(header, 1, frame_of(chain, 0, "abc")) fails :bad_block(1)
}

test "a flipped bit in a frame never gives wrong bytes" {
  bytes = each("abc", "aaaaaaaaaaaaaaaaaaab", "abracadabra".repeat(6)).bytes.list()
  header = Header { size: bytes.size, recipe: Recipe { filters: [:split(2)] } }
  good = frame_of(header.recipe, 0, bytes)
  for bit in 32..8 * good.size {
    var frame = copy good
    frame[bit / 8] ^= u8(1) << (bit % 8)
    got = unpacked(header, 0, frame) catch _ { continue }
    expect got == bytes  // Only padding was changed.
  }
}

test "a frame can't claim to be larger than a block of noise" {
  expect frame_size(7, u32(block_size + 64).le_bytes()) == block_size + 72
  expect frame_size(7, u32(block_size + 65).le_bytes()) fails :bad_block(7)
}
