// A slow and obvious encoder for the format at the top of coder.stet and huffman.stet. It shares no
// code with the real one, and breaks every tie as that has to.
import random

// Returns noise whose values fall off on both sides of `center`, by half in about every `spread`.
pub fn peaked(size: Size, center: u8, spread: F64, seed: u64) -> List<u8> {
  var rng = random.new(seed)
  List.filled_by(size, _ => {
    distance = u8.wrap((-spread * (1.0 - rng.float()).log2()).to_int_clamped(0, 1 << 20))
    if rng.below(2) == 0 { center +% distance } else { center -% distance }
  })
}

pub fn count(bytes: [u8]) -> [u16; 256] {
  var counts = [u16(0); 256]
  for byte in bytes { counts[byte] += 1 }
  counts
}

// Returns the depth of each leaf in Huffman's tree. A new branch goes after its equals.
fn depths(weights: [Int]) -> List<Int> {
  var trees = weights.map(weight => (weight, [0].list()))
  while trees.size > 1 {
    (first, second) = (trees.remove(0), trees.remove(0))
    weight = first.0 + second.0
    at = trees.partition_point(tree => tree.0 <= weight)
    trees.insert(at, (weight, (first.1 + second.1).map(depth => depth + 1)))
  }

  trees[0].1
}

// Returns the length of each value's code. At least two values have to occur.
pub fn code_lengths(counts: [u16; 256]) -> [u8; 256] {
  rarest_first = List
    .filled_by(256, value => value)
    .filter(value => counts[value] > 0)
    .sorted_by(value => counts[value])
  var sorted =
    depths(rarest_first.map(value => Int(counts[value]))).map(depth => min(depth, 11)).sorted()

  // While there are too many codes, pair one of the longest with the longest that's under the
  // limit.
  while sorted.sum(length => 2048 >> length) > 2048 {
    at = sorted.partition_point(length => length < 11) - 1
    _ = sorted.pop()
    sorted[at] += 1
    sorted.insert(at, sorted[at])
  }

  var lengths = [u8(0); 256]
  for rank, length in sorted.reversed() { lengths[rarest_first[rank]] = u8(length) }
  lengths
}

pub fn huffman(bytes: [u8], lengths: [u8; 256]) -> List<u8> {
  var out = List.filled(4, u8(0))
  for group in 0..32 {
    eight = lengths[8 * group..8 * group + 8]
    if eight.all(length => length == 0) { continue }
    out[group / 8] |= u8(1) << (group % 8)
    for pair in eight.chunks(2) { out.push(pair[0] + 16 * pair[1]) }
  }

  var codes = [0; 256], next = 0
  for length in 1..=11 {
    next *= 2
    for value in 0..256 {
      if lengths[value] == length { (codes[value], next) = (next, next + 1) }
    }
  }

  var stream = List<u8>(), position = 0
  for lane in 0..4 {
    start = lane * (bytes.size / 4)
    for byte in bytes[start..if lane == 3 { bytes.size } else { start + bytes.size / 4 }] {
      for bit in reverse 0..Int(lengths[byte]) {
        if position % 8 == 0 { stream.push(0) }
        stream[position / 8] |= u8((codes[byte] >> bit) & 1) << (7 - position % 8)
        position += 1
      }
    }

    out.put_le16(u16(position))
  }

  out + stream
}

fn sparse(segment: [u8], common: u8) -> List<u8> {
  var out: List<u8> = [common]
  out.put_le16(u16(segment.count(byte => byte != common)))
  for position, byte in segment {
    if byte == common { continue }
    out.put_le16(u16(position))
    out.push(byte)
  }

  out
}

// Writes each segment in every form, and keeps the first of the smallest.
pub fn encode(bytes: [u8]) -> List<u8> {
  var out = List<u8>()
  for segment in bytes.chunks(4096) {
    counts = count(segment)
    var common = 0
    for value in 0..256 {
      if counts[value] >= counts[common] { common = value }
    }

    var forms: List<List<u8>> = [segment.list(), sparse(segment, u8(common))]
    if counts[common] < segment.size { forms.push(huffman(segment, code_lengths(counts))) }
    tag = forms.find_min_by(form => form.size) else panic("there are at least two forms")
    out.push(u8(tag))
    out.extend(forms[tag])
  }

  out
}
