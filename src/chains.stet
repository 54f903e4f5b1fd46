// A chain is the filters for one part of a file, which run from first to last. It's written as in
// `swap:2,delta:2:1,split:2,bits`, or as `none` if it's empty.
import ./definitions { applied, differences }
import ./delta
import ./planes

pub const max_filters = 6

pub type Filter = split(planes.Width) | delta(delta.Width, delta.Stride) | swap(planes.Width) | bits

pub data Chain { filters: List<Filter> = [] } where filters.size <= max_filters

// Applies as many of the first filters as one pass over the bytes can, and returns how many. A pass
// mostly waits for memory, so a swap, a difference and a split cost little more than one of them.
pub fn apply_some(filters: [Filter], from: [u8], edit to: [u8]) -> Size {
  require not filters.is_empty(), from.size == to.size
  claim 1 <= result <= filters.size and applied(filters[result..], to) == applied(filters, from)

  swaps = filters is [:swap(swapped), :delta(subtracted, _), ..] and swapped == subtracted
  rest = filters[Int(swaps)..]
  match rest[0] {
    :delta(width, stride) => {
      if rest is [_, :split(record), ..] and record * planes.tile <= piece_size {
        subtract_and_split(width, stride, swaps, record, from, edit to)
        return Int(swaps) + 2
      }

      delta.subtract_part(width, stride, swaps, from, 0, edit to)
    }
    :split(width) => planes.split(width, from, edit to)
    :swap(width) => planes.swap_order(width, from, edit to)
    :bits => planes.split_bits(from, edit to)
  }

  Int(swaps) + 1
}

// This many differences stay in the nearest cache until they're split.
const piece_size = 4096

fn subtract_and_split(
  width: delta.Width,
  stride: delta.Stride,
  swaps: Bool,
  record: planes.Width,
  from: [u8],
  edit to: [u8],
) {
  proved require from.size == to.size, record * planes.tile <= piece_size
  claim to == definitions.split(
    record,
    differences(width, width * stride, delta.source_of(width, swaps, from)),
  )

  spec whole = differences(width, width * stride, delta.source_of(width, swaps, from))
  spec var parted = to
  var room = [u8(0); piece_size]
  step = piece_size.round_down(record * planes.tile)
  for start in 0..from.size by step {
    invariant start % record == 0
    invariant planes.has_planes(record, whole, parted, start / record) and parted.size == to.size
    invariant every at in 0..to.size {
      to[at]
        == if start >= from.size and at >= from.size / record * record {
          whole[at]
        } else {
          parted[at]
        }
    }

    edit piece = room[..min(step, from.size - start)]
    delta.subtract_part(width, stride, swaps, from, start, edit piece)
    proof planes.cells_of_a_piece(record, whole, start / record, piece)
    planes.split_part(record, piece, start / record, edit to)
    spec parted = to
    if piece.size < step {
      leftover = piece.size % record
      to.last_items(leftover).copy_from(piece.last_items(leftover))
    }
  }

  proof planes.split_is_finished(record, whole, parted, to)
}

pub fn Filter.undo(self, from: [u8], edit to: [u8]) {
  require from.size == to.size
  claim to == definitions.unfiltered(self, from)

  match self {
    :split(width) => planes.join(width, from, edit to)
    :delta(width, stride) => delta.add(width, stride, from, edit to)
    :swap(width) => planes.swap_order(width, from, edit to)
    :bits => planes.join_bits(from, edit to)
  }
}

pub Chain is Shown {
  fn text(self) -> Text {
    claim spells(result, self)

    if @filters.is_empty() { return "none" }
    words = @filters.map(filter_text)
    words.join(",")
  }
}

pub Chain is FromText {
  fn read(text: Str) -> Chain? {
    claim every chain: Chain {
      if spells(text, chain) { result == chain }
    }

    var filters = List<Filter>()
    if text != "none" {
      for i, word in text.split(',').list() {
        invariant filters.size == i
        invariant every done in 0..i { parse_filter(text.parts(',')[done]) == filters[done] }

        filters.push(try parse_filter(word))
      }
    }

    if filters.size <= max_filters { Chain { filters } } else { none }
  }
}

pub spec fn spells(text: Str, chain: Chain) -> Bool {
  if chain.filters.is_empty() { return text == "none" }
  words = text.parts(',')
  text != "none"
    and words.size == chain.filters.size
    and every i in 0..words.size { words[i] == filter_text(chain.filters[i]) }
}

// A chain that's printed can be given to `pack --recipe`.
pub proof fn text_reads_back(chain: Chain) { claim Chain.read(chain.text()) == chain }

fn filter_text(filter: Filter) -> Text {
  claim parse_filter(result) == filter
  claim not result.has(',') and result != "none"

  match filter {
    :split(width) => "split:{width}"
    :delta(width, stride) => "delta:{width}:{stride}"
    :swap(width) => "swap:{width}"
    :bits => "bits"
  }
}

fn parse_filter(word: Str) -> Filter? {
  match word.split(':').list() {
    ["split", width] => :split(try planes.Width.of(try width.parse_digits(10)))
    ["delta", width, stride] => :delta(
      try delta.Width.of(try width.parse_digits(10)),
      try delta.Stride.of(try stride.parse_digits(10)),
    )
    ["swap", width] => :swap(try planes.Width.of(try width.parse_digits(10)))
    ["bits"] => :bits
    else => none
  }
}
