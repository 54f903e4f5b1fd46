import ./plain

test "every chain matches the plain filters and is undone, in buffers that have been used before" (
  jobs: List<(Recipe, u16)>,
  seed: u64,
) {
  var buffers = Buffers.new()
  for (recipe, size) in jobs.first_items(4) {
    original = plain.noise(size % 3000, seed)
    buffers.load(original)
    buffers.apply(recipe)
    expect buffers.bytes() == plain.apply(recipe, original)
    buffers.undo(recipe)
    expect buffers.bytes() == original
  }
}

test "filters run from first to last" {
  var buffers = Buffers.new()
  buffers.load([1, 0, 1, 3, 2, 0, 9])
  buffers.apply(Recipe { filters: [:swap(2), :delta(2, 1), :split(2)] })
  expect buffers.bytes() == [0, 3, 0xfd, 1, 0, 0, 9]
}
