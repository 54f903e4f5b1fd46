import ./plain

test "every chain matches the plain filters and is undone, in buffers that have been used before" (
  jobs: List<(Chain, u16)>,
  seed: u64,
) {
  var buffers = Buffers.new()
  for (chain, size) in jobs.first_items(4) {
    original = plain.noise(size % 3000, seed)
    buffers.load(original)
    buffers.apply(chain)
    expect buffers.bytes() == plain.apply(chain, original)
    buffers.undo(chain)
    expect buffers.bytes() == original
  }
}

test "filters run from first to last" {
  var buffers = Buffers.new()
  buffers.load([1, 0, 1, 3, 2, 0, 9])
  buffers.apply(Chain { filters: [:swap(2), :delta(2, 1), :split(2)] })
  expect buffers.bytes() == [0, 3, 0xfd, 1, 0, 0, 9]
}

test "filters that share a pass match the plain ones, across the edges of its pieces" {
  (width, swaps) = (each(1, 2, 4, 8), each(false, true))
  var buffers = Buffers.new()
  for (stride, record, size) in [
    (1, 2, 8192),
    (3, 8, 4099),
    (23, 23, 6001),
    (1100, 3, 9007),
    (2, 64, 4200),
    (2, 65, 4200),
    (1, 5, 7),
  ] {
    var filters: List<Filter> = [:delta(width, stride), :split(record)]
    if swaps { filters.insert(0, :swap(max(width, 2))) }
    original = plain.noise(size, 1)
    for count in 1..=filters.size {
      buffers.load(original, filters[..count])
      expect buffers.bytes() == plain.apply(Chain { filters: filters[..count] }, original)
    }
  }
}

test "the longest chain is undone in another pair of buffers, with every kind of leftover" {
  chain = Chain { filters: [:swap(8), :delta(8, 3), :split(23), :bits, :delta(2, 40), :swap(3)] }
  var packing = Buffers.new(), unpacking = Buffers.new()
  for size in reverse 4090..4114 {
    expect is_undone(chain, plain.noise(size, 1), edit packing, edit unpacking)
  }
}
