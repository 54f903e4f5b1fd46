import ./plain
import ./plain_coder

// Tries both ways to count, whichever this machine would choose.
fn check(segment: [u8]) {
  var expected = Tally { counts: plain_coder.count(segment) }
  for byte in segment { expected.quads |= u64(1) << (byte / 4) }
  expect count_singly(segment) == expected

  var tallies = [Tally { counts: [7; 256], quads: 7 }]
  count_by_sets<8>(segment, edit tallies)
  expect tallies[0] == expected
}

test "a peak of any width" (center: u8, width: u8, seed: u64) {
  check(plain_coder.peaked(segment_size, center, F64(width) / 8.0, seed))
}

test "noise, and each value by itself or with one other" {
  check(plain.noise(segment_size, 1))
  for value in 0..256 {
    var segment = [u8(value); segment_size]
    check(segment)
    segment[16 * value + value % 16] = u8.wrap(77 * value + 1)
    check(segment)
  }
}

test "the last segment may be short" (vectors: Vectors) {
  var tallies = [Tally {}; 2]
  count([9; segment_size + 5], vectors, edit tallies)
  expect tallies.map(tally => Int(tally.counts[9])) == [segment_size, 5]
}

test "less detail counts just the low bits" (width: u8, seed: u64) {
  segment = plain_coder.peaked(segment_size, u8.wrap(seed), F64(width) / 8.0, seed)
  var tallies = [Tally {}]
  for detail in reverse 4..=full_detail {
    count(segment, :wide, edit tallies, detail)
    expect tallies[0] == count_singly(segment.map(byte => byte & u8((1 << detail) - 1)))
  }
}
