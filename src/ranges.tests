import ./chains { Chain }

test Range.inside {
  46, 0, none     => Range { start: 0, end: 46 }
  46, 11, 4       => Range { start: 11, end: 15 }
  46, 36, 10      => Range { start: 36, end: 46 }
  46, 36, 1 << 56 => Range { start: 36, end: 46 }
  46, 11, 0       => Range { start: 11, end: 11 }
  46, 46, none    => Range { start: 46, end: 46 }
  46, 47, 0       => none
  0, 0, 5         => Range { start: 0, end: 0 }
  0, 1, none      => none
}

// What a range takes from a block that's bytes 10 to 14 of the original.
fn taken(start: Size, end: Size) -> Text? {
  block = Block { number: 1, start: 10, size: 5, chain: Chain {} }
  piece = try Range { start, end }.cut(block, "abcde")
  "{piece.bytes.utf8_lossy()} at {piece.at}"
}

test taken {
  0, 99  => "abcde at 10"
  10, 15 => "abcde at 0"
  7, 11  => "a at 3"
  11, 14 => "bcd at 0"
  14, 99 => "e at 0"
  0, 10  => none
  15, 99 => none
  12, 12 => none
}

test "ranges join up across parts" (lengths: List<u8>) {
  header = Header { parts: [3, 4, 11].map(end => packed.Part { end, chain: Chain {} }) }
  expect join_ranges(header, "hello world", lengths.map(n => Size(n % 6)))
    == "hello world".bytes.list()
}
