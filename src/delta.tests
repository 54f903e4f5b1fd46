import ./plain

fn subtracted(width: Width, stride: Stride, bytes: [u8]) -> List<u8> {
  var out = List.filled(bytes.size, u8(0xa5))
  subtract_part(width, stride, false, bytes, 0, edit out)
  out
}

test subtracted {
  1, 1, [5, 7, 6]                => [5, 2, 255]
  1, 2, [5, 70, 6, 72, 8]        => [5, 70, 1, 2, 2]
  2, 1, [0xff, 0, 0x01, 1, 0x33] => [0xff, 0, 2, 0, 0x33]
  8, 1, [1, 2, 3]                => [1, 2, 3]
  4, 65_535, []                  => []
}

fn check(width: Width, stride: Stride, bytes: [u8]) {
  differences = subtracted(width, stride, bytes)
  expect differences == plain.subtract(width, stride, bytes)

  var restored = List.filled(bytes.size, u8(0x5a))
  add(width, stride, differences, edit restored)
  expect restored == bytes
}

test "any delta matches the plain version, and is undone" (
  width: Width,
  stride: Stride,
  size: u16,
  seed: u64,
) {
  check(width, stride, plain.noise(size % 10_000, seed))
}

test "strides on both sides of each vector loop's limit, at every small size" {
  width = each(1, 2, 4, 8)
  for stride in [1, 2, 3, 4, 8, 37].list() + [16, 32, 64].flat_map(lag => around(lag / width)) {
    for size in 0..130 { check(width, stride, plain.noise(size, 3)) }
    check(width, stride, plain.noise(1001, 4))
  }
}

fn around(stride: Int) -> List<Int> { [stride - 1, stride, stride + 1] }
