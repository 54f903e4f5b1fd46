test "the neighbors of a chain" {
  neighbors = Moves.new([2], [4]).neighbors(Recipe { filters: [:delta(2, 9), :split(2)] })
  expect neighbors.map(recipe => "{recipe}") == [
    "split:2",
    "delta:2:9",
    "delta:2:9,delta:1:2,split:2",
    "delta:2:9,delta:2:1,split:2",
    "delta:2:9,swap:2,delta:2:1,split:2",
    "delta:2:9,split:2,split:4",
    "delta:2:9,split:2,bits",
  ]
}

test "a chain of the greatest length can only get shorter" {
  neighbors = Moves.new([2], [4]).neighbors(Recipe { filters: [Filter.bits; max_filters].list() })
  expect neighbors.map(recipe => recipe.filters.size) == [max_filters - 1; max_filters]
}
