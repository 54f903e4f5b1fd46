import ./plain

const four_filters = Chain { filters: [:swap(2), :delta(2, 640), :split(12), :bits] }

test "a header, worked by hand" {
  (has_trailer, name) = each((true, "RFF2"), (false, "RFF1"))
  bytes = Header { ..Header.whole(0x0102, four_filters), has_trailer }.encode()
  expect bytes.size == entry_size
  expect bytes[..filters_at] == concat([name, [2, 1, 0, 0, 0, 0, 0, 0]])
  expect bytes[filters_at..checksum_at]
    == [3, 2, 0, 0, 2, 2, 0x80, 2, 1, 12, 0, 0, 4, 0, 0, 0, 0, 0, 0, 0, 0, 0, 0, 0]
}

test "a header carries its recipe and size" (header: Header) {
  expect Header.decode(header.encode()) == header
}

test "a header with any bit flipped is refused" {
  has_trailer = each(true, false)
  for bit in 0..8 * entry_size {
    var bytes = Header { ..Header.whole(1000, four_filters), has_trailer }.encode()
    bytes[bit / 8] ^= u8(1) << (bit % 8)
    if bit < 32 {
      expect Header.decode(bytes) fails :not_packed
    } else {
      expect Header.decode(bytes) fails :bad_header
    }
  }
}

test "damage can't make a new file pass for an old one" {
  var bytes = Header.whole(1000, four_filters).encode()
  bytes[3] = '1'
  expect Header.decode(bytes) fails :bad_header
}

test "an impossible header is refused, even with the right checksum" {
  var bytes = Header.whole(1000, four_filters).encode()

  // In turn: a huge size, an unknown kind, two bad widths, a stride on a swap, and a gap.
  (at, byte) = each((11, 0xff), (12, 5), (13, 1), (17, 3), (14, 1), (32, 4))
  bytes[at] = u8(byte)
  bytes.store_le32(checksum_at, crc.crc32(0, bytes[..checksum_at]))
  expect Header.decode(bytes) fails :bad_header
}

fn frame_of(chain: Chain, number: Size, bytes: [u8]) -> List<u8> {
  var block = Buffers.new(), encoder = Encoder.new(:wide), frame: List<u8> = [1, 2, 3]
  block.load(bytes)
  pack_block(chain, number, edit block, edit encoder, edit frame)
  frame
}

fn blocks_of(header: Header) -> List<Block> {
  var done = Progress {}, blocks = List<Block>()
  while header.next_block(edit done) is some(block) { blocks.push(block) }
  blocks
}

fn unpacked(header: Header, number: Size, frame: [u8]) -> List<u8> {
  var buffers = Buffers.new()
  unpack_block(blocks_of(header)[number], frame, edit buffers)
  buffers.bytes().list()
}

test "a block comes back through any chain" (chain: Chain, size: u16, mask: u8, seed: u64) {
  bytes = plain.noise(1 + size % 10_000, seed).map(byte => byte & mask)
  frame = frame_of(chain, 0, bytes)
  expect frame_size(0, frame) == frame.size
  expect unpacked(Header.whole(bytes.size, chain), 0, frame) == bytes
}

test "a whole block and then a short one come back, in the same memory" {
  file = plain.noise(block_size + 5003, 1).map(byte => byte & 7)
  header = Header.whole(file.size, four_filters)
  var packing = Buffers.new(), encoder = Encoder.new(:wide), unpacking = Buffers.new()
  for number in 0..2 {
    done = Progress { blocks: number, end: number * block_size }
    expect comes_back(header, done, file, "later", edit packing, edit encoder, edit unpacking)
  }
}

test "a frame in another's place is refused" {
  header = Header.whole(block_size + 3, four_filters)
  expect unpacked(header, 1, frame_of(four_filters, 1, "abc")) == "abc".bytes
  expect unpacked(header, 1, frame_of(four_filters, 0, "abc")) fails :bad_block(1)
}

test "a flipped bit in a frame never gives wrong bytes" {
  bytes = each("abc", "aaaaaaaaaaaaaaaaaaab", "abracadabra".repeat(6)).bytes.list()
  header = Header.whole(bytes.size, Chain { filters: [:split(2)] })
  good = frame_of(header.parts[0].chain, 0, bytes)
  for bit in 32..8 * good.size {
    var frame = copy good
    frame[bit / 8] ^= u8(1) << (bit % 8)
    got = unpacked(header, 0, frame) catch _ { continue }
    expect got == bytes  // Only padding was changed.
  }
}

test "a frame can't claim to be larger than a block of noise" {
  expect frame_size(7, u32(block_size + 64).le_bytes()) == block_size + 72
  expect frame_size(7, u32(block_size + 65).le_bytes()) fails :bad_block(7)
}

fn ending_at(ends: [Size], chain: Chain = four_filters) -> Header {
  Header { parts: ends.map(end => Part { end, chain }) }
}

test "each part is cut into blocks from its own start, and they're numbered through the file" {
  header = Header {
    parts: [
      Part { end: 4, chain: Chain {} },
      Part { end: block_size + 9, chain: four_filters },
      Part { end: 2 * block_size + 9, chain: four_filters },
    ],
  }

  expect blocks_of(header) == [
    Block { number: 0, start: 0, size: 4, chain: Chain {} },
    Block { number: 1, start: 4, size: block_size, chain: four_filters },
    Block { number: 2, start: block_size + 4, size: 5, chain: four_filters },
    Block { number: 3, start: block_size + 9, size: block_size, chain: four_filters },
  ]
  expect blocks_of(ending_at([0])) == []
}

test "a header carries all of its parts" (first: Chain, others: List<(u32, Chain)>) {
  var parts: List<Part> = [Part { end: 1, chain: first }]
  for (size, chain) in others.first_items(max_parts - 1) {
    parts.push(Part { end: parts[parts.size - 1].end + 1 + size, chain })
  }

  expect Header.decode(Header { parts }.encode()) == Header { parts }
}

test "a header of several parts is refused if any bit is flipped, or it's cut anywhere" {
  good = ending_at([5, 70, 1000]).encode()
  for bit in 32..8 * good.size {
    var bytes = copy good
    bytes[bit / 8] ^= u8(1) << (bit % 8)
    expect Header.decode(bytes) fails :bad_header
    expect Header.decode(good[..bit / 8]) fails :cut_short
  }
}

test "entries that are missing, or are from another header, are refused" {
  (ours, theirs) = (ending_at([5, 70, 1000]).encode(), ending_at([6, 70, 1000]).encode())
  edge = each(1, 2) * entry_size
  expect Header.decode(concat([ours[..edge], theirs[edge..]])) fails :bad_header
  expect Header.decode(ours[edge..]) fails :bad_header
  expect Header.decode(concat([ours[..entry_size], ours[2 * entry_size..]])) fails :bad_header
}

fn entries(ends: [Size], last: Mark) -> List<u8> {
  var out = List<u8>()
  for i, end in ends {
    mark: Mark = if i == ends.size - 1 { last } else { :more }
    out.append(encode_entry(last_checksum(out), mark, Part { end, chain: four_filters }))
  }

  out
}

test "impossible parts are refused, even with the right checksums" {
  expect Header.decode(entries(each([0, 9], [9, 9], [9, 8]), :last)) fails :bad_header
  expect Header.decode(entries([8, 9], :old_file)) fails :bad_header
  expect Header.decode(entries(List.filled_by(1001, i => i + 1), :last)) fails :bad_header
  expect Header.decode(entries(List.filled_by(1000, i => i + 1), :last)).size() == 1000
}
