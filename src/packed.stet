// The packed file: a header, a frame for each block of the original, and a trailer. The original
// has one or more parts, and each is cut into 256 KB blocks from its own start. Numbers are
// little-endian. The header has an entry for each part:
//
//   4 bytes      "RFF2" for the last part, and "RFFP" for any other
//   8 bytes      where the part ends, which for the last is the size of the original
//   4 bytes x 6  the filters, and zeros for the rest. Each is a kind (1 split, 2 delta, 3 swap or
//                4 bits), a width and a stride (2 bytes), with 0 for those that it doesn't have
//   4 bytes      the CRC-32 of all that. It starts from the previous entry's, if there is one, so
//                that the entries of different headers don't fit together
//
// Its size is fixed, so a longer recipe can't cost more than it won. A frame is:
//
//   4 bytes      the size of the coded block
//   4 bytes      the CRC-32 of the original block. It starts from the block's number in the whole
//                file in place of 0, so that a frame that's out of order is caught
//   the rest     the block, filtered by itself and then coded
//
// The trailer ties all those together, so that some can't come from another file:
//
//   8 bytes      xz's CRC-64 of all the packed bytes before it
//
// Earlier builds wrote one part, with "RFF1" and no trailer. Their files are otherwise the same,
// and still unpack.
import crc
import ./buffers { Buffers }
import ./chains { Chain, Filter, max_filters }
import ./coder { Encoder }
import ./definitions { applied }
import ./delta
import ./planes

// Two buffers of this size fit in a core's cache.
pub const block_size = 1 << 18

pub const max_parts = 1000

pub const entry_size = 40
pub const frame_header_size = 8
pub const trailer_size = 8

const end_at = 4
const filters_at = 12
const checksum_at = 36

pub type Damaged =
  | not_packed
  | bad_header
  | cut_short
  | bad_block(Size)
  | bad_trailer
  | trailing_bytes

pub Damaged is Shown {
  fn text(self) -> Text {
    match self {
      :not_packed => "it isn't a packed file"
      :bad_header => "its header is damaged"
      :cut_short => "it's cut short"
      :bad_block(number) => "block {number} is damaged"
      :bad_trailer => "it's damaged, or is a mix of packed files"
      :trailing_bytes => "there's more data after its last block"
    }
  }
}

// A part starts where the one before it ends.
pub data Part { end: Size, chain: Chain }

pub data Header { parts: List<Part>, has_trailer: Bool = true }
  where is_layout(parts) and (has_trailer or parts.size == 1)

// No part is empty, unless it's all of an empty file.
fn is_layout(parts: [Part]) -> Bool {
  1 <= parts.size <= max_parts and every i in 1..parts.size { 0 < parts[i - 1].end < parts[i].end }
}

pub fn Header.whole(size: Size, chain: Chain) -> Header {
  Header { parts: [Part { end: size, chain }] }
}

// The size of the original.
pub fn Header.size(self) -> Size { @parts[@parts.size - 1].end }

// Some bytes of the original that are filtered by themselves, and go in one frame.
pub data Block { number: Size, start: Size, size: Size, chain: Chain } where size <= block_size

// How many blocks have been taken so far, and where they end.
pub data Progress { blocks: Size = 0, end: Size = 0 }

pub fn Header.next_block(self, edit done: Progress) -> Block? {
  // The blocks leave out no byte of the original, and have none twice.
  claim (result is none) == (old done.end >= @size())
  claim if result is some(block) {
    block.number == old done.blocks
      and done.blocks == block.number + 1
      and block.start == old done.end
      and done.end == block.start + block.size
      and block.start < done.end <= @size()
  }

  // Each has the chain of the part that it starts in, and is only short if it ends that part.
  claim if result is some(block) {
    every i, part in @parts {
      if block.start < part.end and (i == 0 or @parts[i - 1].end <= block.start) {
        block.chain == part.chain and done.end == min(block.start + block_size, part.end)
      }
    }
  }

  start = done.end
  part = try @parts.first_where(candidate => start < candidate.end)
  size = min(block_size, part.end - start)
  block = Block { number: done.blocks, start, size, chain: part.chain }
  done = Progress { blocks: block.number + 1, end: start + size }
  block
}

pub fn block_count(file_size: Size) -> Size { file_size.ceil_div(block_size) }

// The size of a block of a file that's in one part. Only the last can be short.
pub fn size_of_block(file_size: Size, number: Size) -> Size {
  require number < block_count(file_size)

  min(block_size, file_size - number * block_size)
}

table Mark | magic: Str {
  old_file | "RFF1"
  last     | "RFF2"
  more     | "RFFP"
}

fn Header.mark(self, index: Int) -> Mark {
  if index < @parts.size - 1 { :more } else if @has_trailer { :last } else { :old_file }
}

// The bytes start with this header.
spec fn spells(bytes: [u8], header: Header) -> Bool {
  every i, part in header.parts { has_entry(bytes, i, header.mark(i), part) }
}

spec fn has_entry(bytes: [u8], index: Int, mark: Mark, part: Part) -> Bool {
  bytes.slice(index * entry_size, (index + 1) * entry_size) is some(entry)
    and is_entry(entry, bytes.le32(index * entry_size - 4) else 0, mark, part)
}

spec fn is_entry(bytes: [u8], seed: u32, mark: Mark, part: Part) -> Bool {
  bytes.size == entry_size
    and bytes.starts_with(mark.magic)
    and bytes.load_le64(end_at) == part.end
    and (every slot in 0..max_filters { is_in_slot(bytes, slot, part.chain.filters) })
    and bytes.load_le32(checksum_at) == crc.crc32_of(seed, bytes[..checksum_at])
}

spec fn is_in_slot(bytes: [u8], slot: Int, filters: [Filter]) -> Bool {
  bytes.le32(filters_at + 4 * slot) is some(word)
    and if 0 <= slot < filters.size { word_filter(word) == filters[slot] } else { word == 0 }
}

// The packed file carries its own recipe and size, whatever comes after them.
pub proof fn header_reads_back(header: Header, file: [u8]) {
  require file.starts_with(header.encode())
  claim Header.decode(file) == header
}

pub fn Header.encode(self) -> List<u8> {
  claim result.size == entry_size * @parts.size and spells(result, self)

  var out = List<u8>()
  for i, part in @parts {
    invariant out.size == entry_size * i
    invariant every done in 0..i { has_entry(out, done, @mark(done), @parts[done]) }

    out.append(encode_entry(last_checksum(out), @mark(i), part))
  }

  out
}

fn last_checksum(entries: [u8]) -> u32 { entries.le32(entries.size - 4) else 0 }

fn encode_entry(seed: u32, mark: Mark, part: Part) -> List<u8> {
  claim is_entry(result, seed, mark, part)

  var out = copy mark.magic.bytes
  out.put_le64(u64(part.end))
  for slot, filter in part.chain.filters {
    invariant out.size == filters_at + 4 * slot and out.starts_with(mark.magic)
    invariant every done in 0..slot { is_in_slot(out, done, part.chain.filters) }

    out.put_le32(filter_word(filter))
  }

  out.grow_to(checksum_at, 0)
  out.put_le32(crc.crc32(seed, out))
  out
}

// Whether the input says that its header has more than this many entries.
pub fn has_more_entries(input: [u8], count: Size) -> Bool {
  require 1 <= count, count * entry_size <= input.size

  count < max_parts and input[(count - 1) * entry_size..].starts_with(Mark.more.magic)
}

// Reads the header at the start of the input.
pub fn Header.decode(input: [u8]) -> Header {
  claim never panics
  claim if succeeds { spells(input, result) }
  claim every header: Header {
    if spells(input, header) { succeeds and result == header }
  }

  prove every header: Header {
    if spells(input, header) { has_entry(input, 0, header.mark(0), header.parts[0]) }
  }

  if mark_of(input) is none { fail Damaged.not_packed }
  var parts = List<Part>()
  for i in 0..max_parts {
    invariant parts.size == i and every done in 0..i { has_entry(input, done, :more, parts[done]) }
    invariant every header: Header {
      if spells(input, header) { i < header.parts.size and parts == header.parts[..i] }
    }

    prove every header: Header {
      if spells(input, header) { has_entry(input, i, header.mark(i), header.parts[i]) }
    }

    entry = input.slice(i * entry_size, (i + 1) * entry_size) else fail Damaged.cut_short
    (mark, part) = decode_entry(entry, last_checksum(input[..i * entry_size]))
    parts.push(part)
    if mark is :more { continue }
    if not is_layout(parts) or (mark is :old_file and i > 0) { fail Damaged.bad_header }
    return Header { parts, has_trailer: mark is :last }
  }

  fail Damaged.bad_header
}

fn mark_of(input: [u8]) -> Mark? { Mark.all.first_where(mark => input.starts_with(mark.magic)) }

fn decode_entry(entry: [u8], seed: u32) -> (Mark, Part) {
  require entry.size == entry_size
  claim if succeeds { is_entry(entry, seed, result.0, result.1) }
  claim every mark: Mark, part: Part {
    if is_entry(entry, seed, mark, part) { succeeds and result == (mark, part) }
  }

  mark = mark_of(entry) else fail Damaged.bad_header
  if entry.load_le32(checksum_at) != crc.crc32(seed, entry[..checksum_at]) {
    fail Damaged.bad_header
  }

  end = Size.of(entry.load_le64(end_at)) else fail Damaged.bad_header
  var filters = List<Filter>()
  for slot in 0..max_filters {
    invariant filters.size <= slot and every done in 0..slot { is_in_slot(entry, done, filters) }

    word = entry.load_le32(filters_at + 4 * slot)
    if word == 0 { continue }
    if filters.size < slot { fail Damaged.bad_header }
    filters.push(word_filter(word) else fail Damaged.bad_header)
  }

  (mark, Part { end, chain: Chain { filters } })
}

fn filter_word(filter: Filter) -> u32 {
  claim result != 0 and word_filter(result) == filter

  match filter {
    :split(width) => u32(1 + 256 * width)
    :delta(width, stride) => u32(2 + 256 * width + 65_536 * stride)
    :swap(width) => u32(3 + 256 * width)
    :bits => 4
  }
}

fn word_filter(word: u32) -> Filter? {
  match (word % 256, word / 256 % 256, word / 65_536) {
    (1, width, 0) => :split(try planes.Width.of(width))
    (2, width, stride) => :delta(try delta.Width.of(width), try delta.Stride.of(stride))
    (3, width, 0) => :swap(try planes.Width.of(width))
    (4, 0, 0) => :bits
    else => none
  }
}

spec fn is_frame(frame: [u8], chain: Chain, number: Size, original: [u8]) -> Bool {
  frame.size >= frame_header_size
    and frame.load_le32(0) == frame.size - frame_header_size
    and frame.load_le32(4) == crc.crc32_of(u32.wrap(number), original)
    and coder.spells(frame[frame_header_size..], applied(chain.filters, original))
}

// Replaces `frame` with the frame of the block that's in the buffers.
pub fn pack_block(
  chain: Chain,
  number: Size,
  edit block: Buffers,
  edit encoder: Encoder,
  edit frame: List<u8>,
) {
  require block.bytes().size <= block_size
  claim is_frame(frame, chain, number, (old block).bytes())
  claim frame.size <= frame_header_size + coder.max_encoded_size((old block).bytes().size)

  frame.clear()
  frame.reserve(frame_header_size + coder.max_encoded_size(block.bytes().size))
  frame.put_le32(0)  // The size goes here, once it's known.
  frame.put_le32(checksum(number, block.bytes()))
  block.apply(chain)
  encoder.encode(block.bytes(), edit frame)
  frame.store_le32(0, u32(frame.size - frame_header_size))
}

// Returns the size of the whole frame that the input starts with.
pub fn frame_size(number: Size, input: [u8]) -> Size {
  claim never panics

  // A damaged size can't make the caller fill its memory.
  claim if succeeds { frame_header_size <= result <= block_size + 72 }
  claim if input.le32(0) is some(size) and size <= block_size + 64 {
    succeeds and result == frame_header_size + size
  }

  coded_size = input.le32(0) else fail Damaged.cut_short
  if coded_size > coder.max_encoded_size(block_size) { fail Damaged.bad_block(number) }
  frame_header_size + Int(coded_size)
}

// Leaves the original block in the buffers.
pub fn unpack_block(block: Block, frame: [u8], edit buffers: Buffers) {
  require frame.size >= frame_header_size
  claim never panics

  // A block is only accepted if it has the right size and checksum.
  claim if succeeds {
    buffers.bytes().size == block.size
      and crc.crc32_of(u32.wrap(block.number), buffers.bytes()) == frame.load_le32(4)
  }

  claim every original: List<u8> {
    if original.size == block.size and is_frame(frame, block.chain, block.number, original) {
      succeeds and buffers.bytes() == original
    }
  }

  prove every original: List<u8> {
    definitions.undone(block.chain.filters, applied(block.chain.filters, original)) == original
  } by {
    definitions.every_chain_undoes(block.chain.filters, original)
  }

  buffers.resize(block.size)
  if not coder.decode(frame[frame_header_size..], edit buffers.bytes()) {
    fail Damaged.bad_block(block.number)
  }

  buffers.undo(block.chain)
  if checksum(block.number, buffers.bytes()) != frame.load_le32(4) {
    fail Damaged.bad_block(block.number)
  }
}

fn checksum(number: Size, block: [u8]) -> u32 { crc.crc32(u32.wrap(number), block) }

// The size and the CRC-64 of as much of a packed file as has been written or read so far.
pub type Digest { pub readonly size: Size = 0, pub readonly checksum: u64 = 0 }

pub fn Digest.new(header: Header) -> Digest {
  claim result.checksum == crc.crc64_of(0, header.encode())

  var digest = Digest {}
  digest.add(header.encode())
  digest
}

pub fn Digest.add(edit self, bytes: [u8]) {
  claim @checksum == crc.crc64_of(old @checksum, bytes)

  @size += bytes.size
  @checksum = crc.crc64(@checksum, bytes)
}

pub fn Digest.trailer(self) -> [u8; 8] {
  claim result.le64(0) == @checksum

  @checksum.le_bytes()
}

// Checks the trailer that the input starts with.
pub fn Digest.check_trailer(self, input: [u8]) {
  claim never panics
  claim succeeds == (input.le64(0) == @checksum)

  stored = input.le64(0) else fail Damaged.cut_short
  if stored != @checksum { fail Damaged.bad_trailer }
}

// This is here for its claim: a block of the file that's packed comes back exactly and to its own
// place, by the recipe in the header. That's so for any parts, any chains and any processor,
// whatever was left in the working memory, and whatever follows the header and the frame.
pub fn comes_back(
  header: Header,
  done: Progress,
  file: [u8],
  later: [u8],
  edit packing: Buffers,
  edit encoder: Encoder,
  edit unpacking: Buffers,
) -> Bool {
  require file.size == header.size(), done.end < file.size
  claim succeeds and result

  var written = done, restored = done, frame = List<u8>()
  block = header.next_block(edit written) else return false
  packing.load(file[block.start..written.end])
  pack_block(block.chain, block.number, edit packing, edit encoder, edit frame)

  start = header.encode() + later.list()
  rest = frame + later.list()
  proof header_reads_back(header, start)
  found = Header.decode(start).next_block(edit restored) else return false
  unpack_block(found, rest[..frame_size(found.number, rest)], edit unpacking)
  restored == written and unpacking.bytes() == file[found.start..restored.end]
}
