part of coder

// Every value that occurs has a code, and there's room for them all.
spec fn is_a_code_for(counts: [u16; 256], lengths: Lengths) -> Bool {
  (every value in 0..256 { counts[value] == 0 or lengths[value] > 0 })
    and room_of(lengths, 256) <= 2048
}

// These three add up the values below `end`.
spec fn room_of(lengths: Lengths, end: Int) -> Int {
  if not 0 < end <= 256 { return 0 }
  room_of(lengths, end - 1) + if lengths[end - 1] == 0 { 0 } else { 2048 >> lengths[end - 1] }
}

spec fn bits_of(counts: [u16; 256], lengths: Lengths, end: Int) -> Int {
  if not 0 < end <= 256 { return 0 }
  bits_of(counts, lengths, end - 1) + Int(counts[end - 1]) * lengths[end - 1]
}

spec fn squares(counts: [u16; 256], end: Int) -> Int {
  if not 0 < end <= 256 { return 0 }
  squares(counts, end - 1) + Int(counts[end - 1]) * counts[end - 1]
}

proof fn squares_fit(counts: [u16; 256], end: Int) {
  require 0 <= end <= 256
  decreases end
  claim if counts.sum() == segment_size {
    0 <= squares(counts, end) <= segment_size * counts[..end].sum() <= segment_size * segment_size
  }

  claim every value in 0..end {
    squares(counts, end) >= 2 * 512 * Int(counts[value]) - 512 * 512
  }

  claim squares(counts, end) >= 0

  if end > 0 { squares_fit(counts, end - 1) }
}

// A straight-line form of the entropy bound, which is tight where 212 values are equally common.
spec fn is_above_the_tangent(counts: [u16; 256], lengths: Lengths, end: Int) -> Bool {
  require 0 <= end <= 256

  (any value in 0..end { counts[value] > 0 and lengths[value] == 0 })
    or 10_000 * bits_of(counts, lengths, end)
        + 747 * squares(counts, end)
        + 28_850 * room_of(lengths, end)
      >= 106_130 * counts[..end].sum()
}

proof fn above_the_tangent(counts: [u16; 256], lengths: Lengths, end: Int) {
  require 0 <= end <= 256
  decreases end
  claim is_above_the_tangent(counts, lengths, end)

  if end > 0 {
    above_the_tangent(counts, lengths, end - 1)
    if lengths[end - 1] > 0 { one_value_is_above(counts[end - 1], lengths[end - 1]) }
  }
}

proof fn one_value_is_above(count: Int, length: Int) {
  require count >= 0, 1 <= length <= 11
  claim 10_000 * count * length + 747 * count * count + 28_850 * (2048 >> length)
      >= 106_130 * count by {
    cases length
  }
}
