// The packed file: a header, a frame for each 256 KB block of the original, and a trailer. Numbers
// are little-endian. The header is:
//
//   4 bytes      "RFF2"
//   8 bytes      the size of the original
//   4 bytes x 6  the filters, and zeros for the rest. Each is a kind (1 split, 2 delta, 3 swap or
//                4 bits), a width and a stride (2 bytes), with 0 for those that it doesn't have
//   4 bytes      the CRC-32 of all that
//
// Its size is fixed, so a longer recipe can't cost more than it won. A frame is:
//
//   4 bytes      the size of the coded block
//   4 bytes      the CRC-32 of the original block. It starts from the block's number in place of 0,
//                so that a frame that's out of order is caught
//   the rest     the block, filtered by itself and then coded
//
// The trailer ties those parts together, so that some can't come from another file:
//
//   8 bytes      xz's CRC-64 of all the packed bytes before it
//
// Earlier builds wrote "RFF1" and no trailer. Their files are otherwise the same, and still unpack.
import crc
import ./buffers { Buffers }
import ./coder { Encoder }
import ./definitions { applied }
import ./delta
import ./planes
import ./recipes { Filter, Recipe, max_filters }

// Two buffers of this size fit in a core's cache.
pub const block_size = 1 << 18

pub const header_size = 40
pub const frame_header_size = 8
pub const trailer_size = 8

const size_at = 4
const filters_at = 12
const checksum_at = 36

pub type Damaged =
  | not_packed
  | bad_header
  | cut_short
  | bad_block(Size)
  | bad_trailer
  | trailing_bytes

pub Damaged is Shown {
  fn text(self) -> Text {
    match self {
      :not_packed => "it isn't a packed file"
      :bad_header => "its header is damaged"
      :cut_short => "it's cut short"
      :bad_block(number) => "block {number} is damaged"
      :bad_trailer => "it's damaged, or is a mix of packed files"
      :trailing_bytes => "there's more data after its last block"
    }
  }
}

pub data Header { size: Size, recipe: Recipe, has_trailer: Bool = true }

fn magic(has_trailer: Bool) -> Str {
  if has_trailer { "RFF2" } else { "RFF1" }
}

pub fn block_count(file_size: Size) -> Size { file_size.ceil_div(block_size) }

// The size of a block of the original. Only the last can be short.
pub fn size_of_block(file_size: Size, number: Size) -> Size {
  require number < block_count(file_size)

  min(block_size, file_size - number * block_size)
}

// The bytes start with this header.
spec fn spells(bytes: [u8], header: Header) -> Bool {
  bytes.size >= header_size
    and bytes.starts_with(magic(header.has_trailer))
    and bytes.load_le64(size_at) == header.size
    and (every slot in 0..max_filters { is_in_slot(bytes, slot, header.recipe.filters) })
    and bytes.load_le32(checksum_at) == crc.crc32_of(0, bytes[..checksum_at])
}

spec fn is_in_slot(bytes: [u8], slot: Int, filters: [Filter]) -> Bool {
  bytes.le32(filters_at + 4 * slot) is some(word)
    and if 0 <= slot < filters.size { word_filter(word) == filters[slot] } else { word == 0 }
}

// The packed file carries its own recipe and size, whatever comes after them.
pub proof fn header_reads_back(header: Header, file: [u8]) {
  require file.starts_with(header.encode())
  claim Header.decode(file) == header

  prove spells(file, header)
}

pub fn Header.encode(self) -> List<u8> {
  claim result.size == header_size and spells(result, self)

  var out = copy magic(@has_trailer).bytes
  out.put_le64(u64(@size))
  for slot, filter in @recipe.filters {
    invariant out.size == filters_at + 4 * slot and out.starts_with(magic(@has_trailer))
    invariant every done in 0..slot { is_in_slot(out, done, @recipe.filters) }

    out.put_le32(filter_word(filter))
  }

  out.grow_to(checksum_at, 0)
  out.put_le32(crc.crc32(0, out))
  out
}

// Reads the header at the start of the input.
pub fn Header.decode(input: [u8]) -> Header {
  claim never panics
  claim if succeeds { spells(input, result) }
  claim every header: Header {
    if spells(input, header) { succeeds and result == header }
  }

  has_trailer = input.starts_with(magic(true))
  if not input.starts_with(magic(has_trailer)) { fail Damaged.not_packed }
  if input.size < header_size { fail Damaged.cut_short }
  if input.load_le32(checksum_at) != crc.crc32(0, input[..checksum_at]) { fail Damaged.bad_header }

  size = Size.of(input.load_le64(size_at)) else fail Damaged.bad_header
  var filters = List<Filter>()
  for slot in 0..max_filters {
    invariant filters.size <= slot and every done in 0..slot { is_in_slot(input, done, filters) }

    word = input.load_le32(filters_at + 4 * slot)
    if word == 0 { continue }
    if filters.size < slot { fail Damaged.bad_header }
    filters.push(word_filter(word) else fail Damaged.bad_header)
  }

  Header { size, recipe: Recipe { filters }, has_trailer }
}

fn filter_word(filter: Filter) -> u32 {
  claim result != 0 and word_filter(result) == filter

  match filter {
    :split(width) => u32(1 + 256 * width)
    :delta(width, stride) => u32(2 + 256 * width + 65_536 * stride)
    :swap(width) => u32(3 + 256 * width)
    :bits => 4
  }
}

fn word_filter(word: u32) -> Filter? {
  match (word % 256, word / 256 % 256, word / 65_536) {
    (1, width, 0) => :split(try planes.Width.of(width))
    (2, width, stride) => :delta(try delta.Width.of(width), try delta.Stride.of(stride))
    (3, width, 0) => :swap(try planes.Width.of(width))
    (4, 0, 0) => :bits
    else => none
  }
}

spec fn is_frame(frame: [u8], recipe: Recipe, number: Size, original: [u8]) -> Bool {
  frame.size >= frame_header_size
    and frame.load_le32(0) == frame.size - frame_header_size
    and frame.load_le32(4) == crc.crc32_of(u32.wrap(number), original)
    and coder.spells(frame[frame_header_size..], applied(recipe.filters, original))
}

// Replaces `frame` with the frame of the block that's in the buffers.
pub fn pack_block(
  recipe: Recipe,
  number: Size,
  edit block: Buffers,
  edit encoder: Encoder,
  edit frame: List<u8>,
) {
  require block.bytes().size <= block_size
  claim is_frame(frame, recipe, number, (old block).bytes())
  claim frame.size <= frame_header_size + coder.max_encoded_size((old block).bytes().size)

  frame.clear()
  frame.reserve(frame_header_size + coder.max_encoded_size(block.bytes().size))
  frame.put_le32(0)  // The size goes here, once it's known.
  frame.put_le32(checksum(number, block.bytes()))
  block.apply(recipe)
  encoder.encode(block.bytes(), edit frame)
  frame.store_le32(0, u32(frame.size - frame_header_size))
}

// Returns the size of the whole frame that the input starts with.
pub fn frame_size(number: Size, input: [u8]) -> Size {
  claim never panics

  // A damaged size can't make the caller fill its memory.
  claim if succeeds { frame_header_size <= result <= block_size + 72 }
  claim if input.le32(0) is some(size) and size <= block_size + 64 {
    succeeds and result == frame_header_size + size
  }

  coded_size = input.le32(0) else fail Damaged.cut_short
  if coded_size > coder.max_encoded_size(block_size) { fail Damaged.bad_block(number) }
  frame_header_size + Int(coded_size)
}

// Leaves the original block in the buffers.
pub fn unpack_block(header: Header, number: Size, frame: [u8], edit block: Buffers) {
  require number < block_count(header.size), frame.size >= frame_header_size
  claim never panics

  // A block is only accepted if it has the right size and checksum.
  claim if succeeds {
    block.bytes().size == size_of_block(header.size, number)
      and crc.crc32_of(u32.wrap(number), block.bytes()) == frame.load_le32(4)
  }

  claim every original: List<u8> {
    if original.size == size_of_block(header.size, number)
        and is_frame(frame, header.recipe, number, original) {
      succeeds and block.bytes() == original
    }
  }

  prove every original: List<u8> {
    definitions.undone(header.recipe.filters, applied(header.recipe.filters, original)) == original
  } by {
    definitions.every_chain_undoes(header.recipe.filters, original)
  }

  block.resize(size_of_block(header.size, number))
  if not coder.decode(frame[frame_header_size..], edit block.bytes()) {
    fail Damaged.bad_block(number)
  }

  block.undo(header.recipe)
  if checksum(number, block.bytes()) != frame.load_le32(4) { fail Damaged.bad_block(number) }
}

fn checksum(number: Size, block: [u8]) -> u32 { crc.crc32(u32.wrap(number), block) }

// The size and the CRC-64 of the parts of a packed file that have been written or read so far.
pub type Tally { pub readonly size: Size = 0, pub readonly checksum: u64 = 0 }

pub fn Tally.new(header: Header) -> Tally {
  claim result.checksum == crc.crc64_of(0, header.encode())

  var tally = Tally {}
  tally.add(header.encode())
  tally
}

pub fn Tally.add(edit self, part: [u8]) {
  claim @checksum == crc.crc64_of(old @checksum, part)

  @size += part.size
  @checksum = crc.crc64(@checksum, part)
}

pub fn Tally.trailer(self) -> [u8; 8] {
  claim result.le64(0) == @checksum

  @checksum.le_bytes()
}

// Checks the trailer that the input starts with.
pub fn Tally.check_trailer(self, input: [u8]) {
  claim never panics
  claim succeeds == (input.le64(0) == @checksum)

  stored = input.le64(0) else fail Damaged.cut_short
  if stored != @checksum { fail Damaged.bad_trailer }
}

// This is here for its claim: a block that's packed comes back exactly, by the recipe in the file's
// own header. That's so for any chain and any processor, whatever was left in the working memory,
// and whatever follows the header and the frame.
pub fn comes_back(
  header: Header,
  number: Size,
  original: [u8],
  later: [u8],
  edit packing: Buffers,
  edit encoder: Encoder,
  edit unpacking: Buffers,
) -> Bool {
  require number < block_count(header.size), original.size == size_of_block(header.size, number)
  claim succeeds and result

  var frame = List<u8>()
  packing.load(original)
  pack_block(header.recipe, number, edit packing, edit encoder, edit frame)

  start = header.encode() + later.list()
  rest = frame + later.list()
  proof header_reads_back(header, start)
  size = frame_size(number, rest)
  unpack_block(Header.decode(start), number, rest[..size], edit unpacking)
  unpacking.bytes() == original
}
