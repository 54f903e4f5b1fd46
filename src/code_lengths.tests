import ./counting { Counts }
import ./plain_coder

fn counts_of(first: [u16]) -> Counts {
  var counts = [u16(0); 256]
  counts[..first.size].copy_from(first)
  counts
}

// The total bits of an unlimited Huffman code, which is the sum of its branches' weights.
fn fewest_bits(counts: Counts) -> Int {
  var weights = counts.filter(count => count > 0).map(count => Int(count)), total = 0
  while weights.size > 1 {
    weights.sort()
    merged = weights.remove(0) + weights.remove(0)
    total += merged
    weights.push(merged)
  }

  total
}

fn tally_of(counts: Counts) -> Tally {
  var tally = Tally { counts }
  for value, count in counts { tally.quads |= u64(count > 0) << (value / 4) }
  tally
}

// Builds the trees side by side, and compares each with the plain version's.
fn compare(batch: [Counts], edit forest: Forest) {
  tallies = batch.map(tally_of)
  forest.build(tallies)
  for tree, counts in batch {
    expect counts.max() == u16(forest.commonest[tree])
    if counts.count(count => count > 0) < 2 { continue }
    expected = plain_coder.code_lengths(counts)
    var bits = 0
    for value, length in forest.lengths(tree, tallies[tree]) {
      expect length == expected[value]
      bits += Int(length) * counts[value]
    }

    expect forest.bits[tree] == bits
  }
}

// Returns the plain version's lengths. If a segment can have these counts, a forest has to agree.
fn choose(counts: Counts) -> [u8; 256]? {
  if counts.sum(count => Int(count)) <= segment_size {
    var forest = Forest.new()
    compare([counts], edit forest)
  }

  if counts.count(count => count > 0) < 2 { return none }
  plain_coder.code_lengths(counts)
}

fn check(counts: Counts) {
  lengths = choose(counts) else {
    expect counts.count(count => count > 0) < 2
    return
  }

  var share = 0, bits = 0
  for value, length in lengths {
    expect (length > 0) == (counts[value] > 0)
    if length > 0 { share += 2048 >> length }
    bits += Int(length) * counts[value]
  }

  expect share == 2048  // No code starts another, and no string of bits is left over.
  if lengths.all(length => length < max_length) { expect bits == fewest_bits(counts) }
}

test "worked by hand" {
  expect choose(counts_of([1, 8, 0, 2, 1])).map(lengths => lengths[..6].list())
    == [3, 1, 0, 2, 3, 0]
  expect choose(counts_of([0, 9])) is none
  expect choose(counts_of([])) is none
}

test "the code is complete, and the shortest unless it meets the limit" (counts: List<u16>) {
  check(counts_of(counts.first_items(256)))
}

test "every value is used" {
  check([1; 256])
  check([65_535; 256])
}

test "a tree that's too deep is cut to the limit" {
  var counts = [each(u16(0), u16(1)); 256]
  (counts[0], counts[1]) = (1, 1)
  for i in 2..each(16, 24) { counts[i] = counts[i - 1] + counts[i - 2] }
  check(counts)
  expect choose(counts).map(lengths => lengths[0]) == max_length
}

test "trees of all sizes side by side, in a forest that has been used before" (
  batches: List<List<(u16, u8)>>,
  seed: u64,
) {
  var forest = Forest.new()
  for peaks in batches.first_items(2) {
    batch = peaks.first_items(max_trees).map(((size, width)) => {
      spread = 0.1 * F64(1.025).powi(width)
      plain_coder.count(plain_coder.peaked(segment_size - size % segment_size, width, spread, seed))
    })

    compare(batch, edit forest)
  }
}

test "a full batch, whose trees overfill by different amounts" {
  var forest = Forest.new()
  batch = List.filled_by(max_trees, i => {
    plain_coder.count(plain_coder.peaked(segment_size, 0, F64(i), u64(i)))
  })

  compare(batch, edit forest)
  compare(batch.reversed(), edit forest)
}
