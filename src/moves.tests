test "the neighbors of a chain" {
  neighbors = Moves.new([2], [4]).neighbors(Chain { filters: [:delta(2, 9), :split(2)] })
  expect neighbors.map(chain => "{chain}") == [
    "split:2",
    "delta:2:9",
    "delta:2:9,delta:1:2,split:2",
    "delta:2:9,delta:2:1,split:2",
    "delta:2:9,swap:2,delta:2:1,split:2",
    "delta:1:18,split:2",
    "delta:2:9,split:2,split:4",
    "delta:2:9,split:2,bits",
  ]
}

test "a chain of the greatest length can only get shorter" {
  neighbors = Moves.new([2], [4]).neighbors(Chain { filters: [Filter.bits; max_filters].list() })
  expect neighbors.map(chain => chain.filters.size) == [max_filters - 1; max_filters]
}

test "a long row only gets the differences that reach it" {
  moves = Moves.new([1], [2])
  expect moves.openings([131_070]).map(chain => "{chain}") == [
    "delta:2:65535",
    "delta:2:65535,split:2",
    "delta:2:65535,bits",
    "swap:2,delta:2:65535",
    "swap:2,delta:2:65535,split:2",
    "swap:2,delta:2:65535,bits",
  ]

  expect moves.openings([131_072])[0] == Chain { filters: [:delta(4, 32_768)] }
  expect moves.openings([65_537]).is_empty()
}

test with_width {
  :delta(1, 2880), 4   => :delta(4, 720)
  :delta(2, 3), 4      => :delta(2, 3)
  :delta(8, 65_535), 1 => :delta(8, 65_535)
  :split(8), 4         => :split(8)
}

fn shorter(text: Str) -> Text {
  chain = Chain.read(text) else panic("it's a chain")
  shorter_forms(chain).map(form => "{form}").join(" ")
}

test shorter {
  "none"                              => ""
  "split:8,bits,split:2"              => ""
  "split:16,split:16"                 => ""
  "swap:2,delta:1:2,swap:4"           => ""
  "delta:1:5,split:5,split:51,bits"   => "delta:1:5,split:255,bits"
  "split:2,split:3,split:4"           => "split:6,split:4 split:24 split:2,split:12"
  "split:16,split:16,split:16"        => "split:128,split:32"
  "swap:2,delta:1:2,swap:2,delta:1:4" => "delta:1:2,delta:1:4"
}
