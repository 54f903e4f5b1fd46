import ./plain
import ./plain_coder

// Processors with and without wide vectors have to write the same.
fn encoded(bytes: [u8]) -> List<u8> {
  var wide = Encoder.new(:wide), narrow = Encoder.new(:narrow)
  var out = List<u8>(), narrow_out = List<u8>()
  wide.encode(bytes, edit out)
  narrow.encode(bytes, edit narrow_out)
  expect out == narrow_out
  expect out.size == encoded_size(bytes)
  out
}

fn decoded(input: [u8], size: Size) -> List<u8>? {
  var out = List.filled(size, u8(0xa5))
  if decode(input, edit out) { out } else { none }
}

test "the format, worked by hand" {
  expect encoded([]) == []
  expect encoded([4, 5, 6]) == [stored_tag, 4, 5, 6]
  expect encoded([7, 7, 7, 7, 7, 9, 7, 7]) == [sparse_tag, 7, 1, 0, 5, 0, 9]
  expect encoded([7; segment_size + 1]) == [sparse_tag, 7, 0, 0, stored_tag, 7]
}

test "each kind of data gets the form that suits it" {
  noise = plain.noise(segment_size, 6)
  expect encoded(noise) == concat([[stored_tag], noise])

  // Two bits for each byte, a mask, one group of lengths and the lanes' ends.
  narrow = encoded(noise.map(byte => byte & 3))
  expect narrow[0] == huffman_tag and narrow.size == 1 + 1024 + 4 + 4 + 8

  expect encoded(noise.map(byte => u8(byte == 0)))[0] == sparse_tag
}

test "a sparse segment's other bytes are found at every position" {
  for position in 0..200 {
    var bytes = List.filled(200, u8(7))
    bytes[position] = 9
    expect encoded(bytes) == [sparse_tag, 7, 1, 0, u8(position), 0, 9]
  }
}

// A stretch of noise. Bytes below the floor become 0, so that every form gets used.
data Stretch { size: u16, mask: u8, floor: u8 }

test "decoding undoes encoding" (stretches: List<Stretch>, seed: u64) {
  var bytes = List<u8>()
  for stretch in stretches.first_items(3) {
    for byte in plain.noise(stretch.size % 6000, seed) {
      bytes.push(if byte < stretch.floor { 0 } else { byte & stretch.mask })
    }
  }

  out = encoded(bytes)
  expect out == plain_coder.encode(bytes)
  expect decoded(out, bytes.size) == bytes
}

test "peaks of any width are coded as the plain version codes them" (
  center: u8,
  width: u8,
  seed: u64,
) {
  bytes = plain_coder.peaked(segment_size + 300, center, 0.1 * F64(1.025).powi(width), seed)
  out = encoded(bytes)
  expect out == plain_coder.encode(bytes)
  expect decoded(out, bytes.size) == bytes
}

// Segments of every form, with trees of many sizes, and then a short one.
fn medley(segments: Size) -> List<u8> {
  var bytes = List<u8>()
  for i in 0..segments {
    bytes.extend(
      plain_coder.peaked(segment_size, u8.wrap(37 * i), 0.05 * F64(1.9).powi(i % 14), u64(i))
    )
  }

  bytes + plain.noise(77, 1)
}

test "the claim on the size holds past the end of a batch, in an encoder that has been used before" {
  // A generated test can't be given enough steps to check that claim on more than a few KB.
  set_max_claim_steps(300_000_000)
  bytes = medley(batch_segments + 3)
  var encoder = Encoder.new(each(Vectors.all))
  for input in [bytes[..], bytes[5 * segment_size..][..2 * segment_size + 9]] {
    var out: List<u8> = [1, 2, 3]
    encoder.encode(input, edit out)
    expect out[3..] == plain_coder.encode(input)
    expect encoder.measure(input) == out.size - 3
    expect decoded(out[3..], input.size) == input.list()
  }
}

test "the size doesn't depend on the order of the segments, or of the bytes in them" {
  bytes = medley(14)[..14 * segment_size].list()
  expect encoded_size(bytes.reversed()) == encoded_size(bytes)
}

test "noise on both sides of where a code starts to pay" {
  noise = plain.noise(segment_size, 7)
  var tags = Set<u8>()
  for narrowed in 1600..3000 by 100 {
    bytes = noise[..narrowed].map(byte => byte & 0x7f) + noise[narrowed..].list()
    out = encoded(bytes)
    expect out == plain_coder.encode(bytes)
    tags.add(out[0])
  }

  expect tags.keys() == [stored_tag, huffman_tag]
}

test "less detail never measures more than the real size" (width: u8, mask: u8, seed: u64) {
  peak = plain_coder.peaked(segment_size + 9, u8.wrap(seed), 0.1 * F64(1.025).powi(width), seed)
  var encoder = Encoder.new(:wide)
  for bytes in [peak, peak.map(byte => byte & mask)] {
    size = plain_coder.encode(bytes).size
    for detail in 4..full_detail { expect encoder.measure(bytes, detail) <= size }
    expect encoder.measure(bytes) == size
  }
}

fn check_lower_bounds(bytes: [u8], edit encoder: Encoder) {
  size = plain_coder.encode(bytes).size
  for detail in 4..full_detail { expect encoder.measure(bytes, detail) <= size }
}

// When the high bits say nothing, only the limit on a code's length separates the bound from the
// size.
test "a lower bound holds where it's tightest, even if its tree is too deep" {
  var encoder = Encoder.new(:wide)
  for values in 13..=16 {
    for rare in 0..=16 by 4 {
      var bytes = List<u8>(), counts = (1, 1)
      for value in 0..values {
        bytes.grow_by(counts.0, u8(value))
        counts = (counts.1, counts.0 + counts.1)
      }

      for value in 16..16 + rare { bytes.push(u8(value)) }
      bytes.grow_to(segment_size, u8(values - 1))
      check_lower_bounds(bytes, edit encoder)

      // Making room for long codes doesn't find the best code, so a bound mustn't pay for it.
      if values == 16 and rare == 0 { expect encoder.measure(bytes, 4) < encoder.measure(bytes) }
    }
  }
}

test "a lower bound holds for a few values with any counts" (
  runs: List<(u8, u16)>,
  rest: u8,
  mask: u8,
) {
  var bytes = List<u8>(), encoder = Encoder.new(:wide)
  for (value, count) in runs { bytes.grow_by(count % 600, value & mask) }
  bytes.grow_to(segment_size, rest & mask)
  check_lower_bounds(bytes[..segment_size], edit encoder)
}

test "input that's too short, too long or impossible is refused" {
  out = encoded(each("abc", "aaaaaaaaaaaaaaaaaaab", "abbabaab".repeat(9)))
  size = if out[0] == stored_tag { 3 } else if out[0] == sparse_tag { 20 } else { 72 }
  expect decoded(out, size) is not none
  for cut in 0..out.size { expect decoded(out[..cut], size) is none }
  expect decoded(out + [0], size) is none

  expect decoded([3, 0], 1) is none
  expect decoded([sparse_tag, 7, 1, 0, 8, 0, 9], 8) is none
}
