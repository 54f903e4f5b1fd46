// The built-in coder. It cuts its input into segments of 4 KB, so that each plane that the filters
// make gets statistics of its own. A segment is a byte for its form, and then:
//
//   0 stored   its bytes
//   1 sparse   the commonest byte, how many others there are (2 bytes), and for each of those its
//              position (2 bytes) and its value
//   2 huffman  what huffman.stet describes
//
// Numbers are little-endian. The coder doesn't record the size of its input.
part proofs/coder, proofs/noise

import masks
import ./code_lengths { Forest, Lengths }
import ./code_reader { Reader }
import ./code_writer { Stream, stream_size }
import ./counting { Detail, Tally, full_detail, segment_of, segment_size }
import ./huffman
import ./processor { Vectors }

const stored_tag = 0
const sparse_tag = 1
const huffman_tag = 2

// The input is just these bytes, with each segment in one of the forms.
pub spec fn spells(input: [u8], bytes: [u8]) -> Bool {
  decreases bytes.size

  if bytes.is_empty() { return input.is_empty() }
  segment = bytes.first_items(segment_size)
  input.first() is some(tag)
    and starts_with_form(tag, input[1..], segment)
    and input.slice(1 + size_of_form(tag, input[1..], segment.size), input.size) is some(rest)
    and spells(rest, bytes[segment.size..])
}

spec fn starts_with_form(tag: u8, input: [u8], segment: [u8]) -> Bool {
  opaque

  size_of_form(tag, input, segment.size) <= input.size
    and if tag == stored_tag {
      input.starts_with(segment)
    } else if tag == sparse_tag {
      input.first() is some(common)
        and lists(input, segment, others(segment, common, segment.size))
        and input.le16(1) is some(count)
        and count == others(segment, common, segment.size).size
    } else {
      tag == huffman_tag and any lengths: Lengths { huffman.spells(input, lengths, segment) }
    }
}

spec fn size_of_form(tag: u8, input: [u8], size: Int) -> Int {
  claim size < 0 or result >= 0

  if tag == stored_tag { return size }
  if tag == sparse_tag { 3 + 3 * Int(input.le16(1) else 0) } else { huffman.size_in(input) }
}

// The positions before `end` that don't have the common byte.
spec fn others(segment: [u8], common: u8, end: Int) -> [Int] {
  claim result.size <= max(end, 0)
    and every position in result { 0 <= position < min(end, segment.size) }

  if not 0 < end <= segment.size { return [] }
  others(segment, common, end - 1) + if segment[end - 1] == common { [] } else { [end - 1] }
}

// After its first three bytes, the sparse form has these positions and their values.
spec fn lists(input: [u8], segment: [u8], positions: [Int]) -> Bool {
  3 + 3 * positions.size <= input.size and every i, position in positions {
    input.load_le16(3 + 3 * i) == position and segment.get(position) == input[5 + 3 * i]
  }
}

type Form = stored | sparse | huffman

// How to write a segment, and how many bytes that takes after the tag.
type Plan { form: Form, size: Size }

// The encoder plans this many segments at a time.
const batch_segments = code_lengths.max_trees
const batch_size = batch_segments * segment_size

// The encoder's working memory. Nothing in it carries over from one call to the next, and the width
// of the processor's vectors only chooses between ways to get the same bytes.
pub type Encoder {
  forest: Forest,
  tallies: [Tally; batch_segments],
  stream: Stream,
  vectors: Vectors,
}

pub fn Encoder.new(vectors: Vectors) -> Encoder {
  Encoder {
    forest: Forest.new(),
    tallies: [Tally {}; batch_segments],
    stream: [0; stream_size],
    vectors,
  }
}

// Returns the exact number of bytes that `encode` adds, without writing them.
//
// With less than full detail it's quicker, and returns a lower bound. That's because merging values
// can't make any form larger: fewer bytes differ from the commonest, fewer groups have a code, and
// the best code takes no more bits.
pub fn Encoder.measure(edit self, bytes: [u8], detail: Detail = full_detail) -> Size {
  var total: Size = 0
  for batch in bytes.chunks(batch_size) {
    @survey(batch, detail)
    for i in 0..batch.size.ceil_div(segment_size) {
      total += 1 + @plan(i, batch.chunk_up_to(i, segment_size).size).size
    }
  }

  total
}

// The same, with no encoder to hand.
fn encoded_size(bytes: [u8]) -> Size {
  var encoder = Encoder.new(:narrow)
  encoder.measure(bytes)
}

// The most that `encode` adds for an input of this size.
pub fn max_encoded_size(size: Size) -> Int { size + size.ceil_div(segment_size) }

pub fn Encoder.encode(edit self, bytes: [u8], edit out: List<u8>) {
  tested claim out.size == old out.size + encoded_size(bytes)
  claim out.size <= old out.size + max_encoded_size(bytes.size)
  claim (old out).is_prefix_of(out) and spells(out[old out.size..], bytes)

  for start in 0..bytes.size by batch_size {
    batch = bytes[start..].first_items(batch_size)
    @survey(batch, full_detail)
    for i in 0..batch.size.ceil_div(segment_size) {
      spec before = out
      segment = batch.chunk_up_to(i, segment_size)
      @encode_segment(i, segment, edit out)
      proof additions_join(old out, before, out, bytes[..start + i * segment_size], segment)
    }
  }
}

fn Encoder.survey(edit self, batch: [u8], detail: Detail) {
  claim if detail == full_detail { @has_surveyed(batch) }

  edit tallies = @tallies[..batch.size.ceil_div(segment_size)]
  counting.count(batch, @vectors, edit tallies, detail)

  // Noise would have the largest tree of all, so it gets none.
  for i in 0..batch.size / segment_size {
    if is_noise(tallies[i]) { tallies[i].quads = 0 }
  }

  @forest.build(tallies, makes_room: detail == full_detail)
}

// Whether a whole segment is sure to be stored. If two of its bytes match at most one time in 212,
// no code takes fewer than log2(212) bits a byte. That's 3,957 bytes, and the rest takes 140.
fn is_noise(tally: Tally) -> Bool {
  // Neither the sparse form nor any code would be smaller.
  claim if result and tally.counts.sum() == segment_size {
    every count in tally.counts { 3 + 3 * (segment_size - count) >= segment_size }
  }

  claim if result and tally.counts.sum() == segment_size {
    every lengths: Lengths {
      if is_a_code_for(tally.counts, lengths) {
        huffman.encoded_size(tally.quads, 0) + bits_of(tally.counts, lengths, 256).ceil_div(8)
          >= segment_size
      }
    }
  }

  if tally.quads != u64.max_value() { return false }
  var matches = u32(0)
  for value, count in tally.counts {
    invariant if tally.counts.sum() == segment_size { matches == squares(tally.counts, value) }

    proof squares_fit(tally.counts, value + 1)
    matches +%= u32(count) * u32(count)
  }

  prove every lengths: Lengths { is_above_the_tangent(tally.counts, lengths, 256) } by {
    above_the_tangent(tally.counts, lengths, 256)
  }

  matches <= segment_size * segment_size / 212
}

// Chooses the smallest form for a segment of the batch that was last surveyed.
fn Encoder.plan(self, index: Size, size: Size) -> Plan {
  claim result.size <= size and (result.form is :stored or @tallies[index].quads != 0)

  var best = Plan { form: :stored, size }
  if @tallies[index].quads == 0 { return best }

  others = size - Int(@forest.commonest[index])
  if 3 + 3 * others < best.size { best = Plan { form: :sparse, size: 3 + 3 * others } }
  if others > 0 {
    coded = huffman.encoded_size(@tallies[index].quads, @forest.bits[index])
    if coded < best.size { best = Plan { form: :huffman, size: coded } }
  }

  best
}

fn Encoder.encode_segment(edit self, index: Size, segment: [u8], edit out: List<u8>) {
  proved require 0 < segment.size <= segment_size, index < batch_segments
  proved require @tallies[index].quads == 0 or @tallies[index].covers(segment)
  claim has_added(old out, out, segment) and @tallies == old @tallies

  tally = @tallies[index]
  (plan, start) = (@plan(index, segment.size), out.size)
  match plan.form {
    :stored => {
      out.push(stored_tag)
      out.extend(segment)
    }
    :sparse => {
      out.push(sparse_tag)
      common = tally.counts.find_unit_or_end(u16(@forest.commonest[index]))
      encode_sparse(segment, u8(common), edit out)
    }
    :huffman => {
      out.push(huffman_tag)
      huffman.encode(segment, @forest.lengths(index, tally), @vectors, edit @stream, edit out)
    }
  }

  // The search goes by the plans, and `unpack` refuses a frame that's larger than they allow.
  if out.size != start + 1 + plan.size { panic("a segment takes the bytes that were planned") }
}

// Fills `to`. Returns false unless the input is exactly that many bytes' worth of segments.
pub fn decode(input: [u8], edit to: [u8]) -> Bool {
  claim every original: List<u8> {
    if original.size == to.size and spells(input, original) { result and to == original }
  }

  var reader = Reader.new(), at: Size = 0
  for start in 0..to.size by segment_size {
    invariant every original: List<u8> {
      if original.size == to.size and spells(input, original) {
        has_decoded(input, at, original, to, min(start, to.size))
      }
    }

    tag = input.get(at) else return false
    edit segment = to[start..min(start + segment_size, to.size)]
    used = decode_segment(tag, input[at + 1..], edit reader, edit segment) else return false
    at += 1 + used
  }

  at == input.size
}

// Returns how much of the input the segment took, or none if it's damaged.
fn decode_segment(tag: u8, input: [u8], edit reader: Reader, edit to: [u8]) -> Size? {
  require to.size <= segment_size
  claim if result is some(size) { size <= input.size }
  claim every original: List<u8> {
    if original.size == to.size and starts_with_form(tag, input, original) {
      result == size_of_form(tag, input, to.size) and to == original
    }
  }

  if tag == sparse_tag { return decode_sparse(input, edit to) }
  if tag == huffman_tag { return huffman.decode(input, edit reader, edit to) }
  if tag != stored_tag { return none }
  to.copy_from(try input.slice(0, to.size))
  to.size
}

simd fn encode_sparse(segment: [u8], common: u8, edit out: List<u8>) {
  proved require segment.size <= segment_size
  claim (old out).is_prefix_of(out) and is_form(sparse_tag, out[old out.size..], segment)

  out.push(common)
  count_at = out.size
  out.put_le16(0)
  spec head = out

  // The others are rare, so look for them 64 bytes at a time.
  whole = segment.size / 64 * 64
  for start in 0..whole by 64 {
    invariant has_listed(head, out, segment, others(segment, common, start))

    var left = masks.bitmask_x64(k => segment[start + k] != common)
    spec var done = 0
    while left != 0 {
      invariant 0 <= done <= 64
        and has_listed(head, out, segment, others(segment, common, start + done))
      invariant every k in 0..64 {
        has_bit(left, k) == (k >= done and segment[start + k] != common)
      }

      next = masks.first_set_bit(left)
      put_other(
        segment,
        start + next,
        edit out,
        proof_only(head),
        proof_only(others(segment, common, start + next)),
      )
      left = masks.clear_first_set_bit(left)
      spec done = next + 1
    }

    proof no_others_between(segment, common, start, left, done, 64)
  }

  for position in whole..segment.size {
    if segment[position] != common {
      put_other(
        segment,
        position,
        edit out,
        proof_only(head),
        proof_only(others(segment, common, position)),
      )
    }
  }

  out.store_le16(count_at, u16((out.size - count_at - 2) / 3))
}

inline fn put_other(
  segment: [u8],
  position: Size,
  edit out: List<u8>,
  head: ProofOnly<List<u8>>,
  earlier: ProofOnly<List<Int>>,
) {
  proved require has_listed(head, out, segment, earlier)
  claim has_listed(head, out, segment, earlier + [position])

  out.put_le16(u16(position))
  out.push(segment[position])
}

fn decode_sparse(input: [u8], edit to: [u8]) -> Size? {
  claim if result is some(size) { size <= input.size }
  claim every original: List<u8> {
    if original.size == to.size and starts_with_form(sparse_tag, input, original) {
      result == size_of_form(sparse_tag, input, to.size) and to == original
    }
  }

  common = try input.get(0)
  to.fill(common)
  count = Int(try input.le16(1))
  if 3 + 3 * count > input.size { return none }
  for i in 0..count {
    invariant every original: List<u8> {
      if original.size == to.size and starts_with_form(sparse_tag, input, original) {
        has_patched(to, original, common, i)
      }
    }

    position = input.load_le16(3 + 3 * i)

    if position >= to.size { return none }
    to[position] = input[5 + 3 * i]
  }

  3 + 3 * count
}
