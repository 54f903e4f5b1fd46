import ./code_reader { max_bits }
import ./plain
import ./plain_coder

// Returns none if there are fewer than two different bytes.
fn encoded(bytes: [u8]) -> List<u8>? {
  if bytes.all(byte => byte == bytes[0]) { return none }
  var tallies = [counting.Tally {}], forest = code_lengths.Forest.new(), out = List<u8>()
  counting.count(bytes, :narrow, edit tallies)
  forest.build(tallies)
  lengths = forest.lengths(0, tallies[0])
  var stream = [u8(0xa5); code_writer.stream_size]
  encode(bytes, lengths, :wide, edit stream, edit out)
  expect out == plain_coder.huffman(bytes, plain_coder.code_lengths(tallies[0].counts))
  expect out.size == encoded_size(tallies[0].quads, forest.bits[0])
  out
}

fn decoded(input: [u8], size: Size) -> List<u8>? {
  var out = List.filled(size, u8(0)), reader = Reader.new()
  used = try decode(input, edit reader, edit out)
  expect used == input.size
  out
}

test "the format, worked by hand" {
  // The codes of 9, 1 and 10 are 0, 10 and 11.
  expect encoded([9, 1, 9, 9, 10])
    == [0b11, 0, 0, 0, 0x20, 0, 0, 0, 0x10, 0x02, 0, 0, 1, 0, 3, 0, 4, 0, 7, 0, 0b0_10_0_0_11_0]
}

test "decoding undoes encoding" (bytes: List<u8>) {
  input = bytes.first_items(max_input)
  if encoded(input) is some(out) { expect decoded(out, input.size) == input.list() }
}

test "every remainder of a lane and of a word, up to the largest input" {
  for size in each(range(2, 50), range(max_input - 20, max_input + 1)) {
    bytes = plain.noise(size, 5)
    expect decoded(encoded(bytes) else panic("noise varies"), size) == bytes
  }
}

fn range(from: Int, to: Int) -> List<Int> { List.filled_by(to - from, i => from + i) }

test "the longest codes, one after another" {
  var bytes = List.filled_by(200, i => u8(i + 10))
  for value in 0..6 { bytes.grow_by(2000 >> value, u8(value)) }
  bytes.truncate(max_input)
  expect decoded(encoded(bytes) else panic("they vary"), bytes.size) == bytes
}

test "a whole segment of two values, of values that differ in their low six bits, and of others" {
  mask = u8(each(0x01, 0x80, 0x03, 0x3f, 0x41, 0xc1, 0x7f, 0xff))
  bytes = plain.noise(max_input, 5).map(byte => (byte & mask) -% 2)
  expect decoded(encoded(bytes) else panic("noise varies"), max_input) == bytes
}

test "input that's cut short anywhere is refused" {
  out = encoded("abracadabra, abracadabra") else panic("they vary")
  for size in 0..out.size { expect decoded(out[..size], 24) is none }
}

test "impossible lengths and lanes are refused" {
  var out = encoded([9, 1, 9, 9, 10]) else panic("they vary")

  // In turn: too many codes, too few, one that's too long, and lanes that end in the wrong place.
  (at, byte) = each((4, 0x10), (4, 0x30), (5, 0x0c), (12, 2), (18, 8), (13, 0xff), (19, 0xff))
  out[at] = u8(byte)
  expect decoded(out, 5) is none
}

test "lanes that start at the greatest position and use the longest codes stay in bounds" {
  var lengths: Lengths = [0; 256], out = List<u8>()
  for value in 0..=max_length { lengths[value] = u8(min(value + 1, max_length)) }
  write_lengths(lengths, edit out)
  for _ in 0..lanes { out.put_le16(max_bits) }
  out.grow_by(max_bits / 8, 0xff)
  expect decoded(out, max_input) is none
}

test "a whole segment of two values is refused unless each has a code of one bit" {
  var out = encoded(plain.noise(max_input, 5).map(byte => byte & 1)) else panic("noise varies")

  // In turn: a longer code, a third value, and a lane that ends in the wrong place.
  (at, byte) = each((4, 0x21), (5, 0x01), (8, 1))
  out[at] = u8(byte)
  expect decoded(out, max_input) is none
}

test "lanes of very different speeds, in a reader that has been used before" (seed: u64) {
  var reader = Reader.new(), back = [u8(0); max_input]
  for quiet in 0..lanes {
    var bytes = plain_coder.peaked(max_input, 0, F64(seed % 30) / F64(1 + 3 * quiet) + 0.3, seed)
    bytes.chunk(quiet, max_input / lanes).fill(0)
    out = encoded(bytes) else panic("they vary")
    expect decode(out, edit reader, edit back) == out.size
    expect back == bytes
  }
}
