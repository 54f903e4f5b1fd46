fn counts_of(first: [u16]) -> Counts {
  var counts = [u16(0); 256]
  counts[..first.size].copy_from(first)
  counts
}

// The total bits of an unlimited Huffman code, which is the sum of its branches' weights.
fn fewest_bits(counts: Counts) -> Int {
  var weights = counts.filter(count => count > 0).map(count => Int(count)), total = 0
  while weights.size > 1 {
    weights.sort()
    merged = weights.remove(0) + weights.remove(0)
    total += merged
    weights.push(merged)
  }

  total
}

fn check(counts: Counts) {
  lengths = choose(counts) else {
    expect counts.count(count => count > 0) < 2
    return
  }

  var share = 0, bits = 0
  for value, length in lengths {
    expect (length > 0) == (counts[value] > 0)
    if length > 0 { share += 2048 >> length }
    bits += Int(length) * counts[value]
  }

  expect share == 2048  // No code starts another, and no string of bits is left over.
  if lengths.all(length => length < max_length) { expect bits == fewest_bits(counts) }
}

test "worked by hand" {
  expect choose(counts_of([1, 8, 0, 2, 1])).map(lengths => lengths[..6].list())
    == [3, 1, 0, 2, 3, 0]
  expect choose(counts_of([0, 9])) is none
  expect choose(counts_of([])) is none
}

test "the code is complete, and the shortest unless it meets the limit" (counts: List<u16>) {
  check(counts_of(counts.first_items(256)))
}

test "every value is used" {
  check([1; 256])
  check([65_535; 256])
}

test "a tree that's too deep is cut to the limit" {
  var counts = [each(u16(0), u16(1)); 256]
  (counts[0], counts[1]) = (1, 1)
  for i in 2..24 { counts[i] = counts[i - 1] + counts[i - 2] }
  check(counts)
  expect choose(counts).map(lengths => lengths[0]) == max_length
}
