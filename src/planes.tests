import ./plain

// The output starts full of junk, as a reused buffer does.
fn run(from: [u8], filter: fn([u8], edit [u8])) -> List<u8> {
  var to = List.filled(from.size, u8(0xa5))
  filter(from, edit to)
  to
}

test "worked by hand, with leftover bytes" {
  expect run("aAbBcC.", (from, edit to) => split(2, from, edit to)) == "abcABC.".bytes
  expect run("abcdefgh..", (from, edit to) => swap_order(4, from, edit to)) == "dcbahgfe..".bytes
  expect run([1, 1, 1, 1, 0, 0, 0, 0x82, 7], (from, edit to) => split_bits(from, edit to))
    == [0x0f, 0x80, 0, 0, 0, 0, 0, 0x80, 7]
}

fn check_width(width: Width, bytes: [u8]) {
  planes = run(bytes, (from, edit to) => split(width, from, edit to))
  expect planes == plain.split(width, bytes)
  expect run(planes, (from, edit to) => join(width, from, edit to)) == bytes

  swapped = run(bytes, (from, edit to) => swap_order(width, from, edit to))
  expect swapped == plain.swap_order(width, bytes)
  expect run(swapped, (from, edit to) => swap_order(width, from, edit to)) == bytes
}

test "any width matches the plain version, and is undone" (width: Width, size: u16, seed: u64) {
  check_width(width, plain.noise(size % 10_000, seed))
}

test "the widths that have their own loops, at every size up to two tiles and a bit" {
  for width in [2, 3, 4, 5, 8] {
    for size in 0..(2 * tile + 2) * width { check_width(width, plain.noise(size, 1)) }
  }
}

test "records on both sides of 16 bytes, that end near the edge of a tile" {
  for width in [6, 15, 16, 17, 23, 32, 33, 255] {
    for spare in -1..12 { check_width(width, plain.noise(tile * width + spare, 1)) }
  }
}

test "bit planes of several KB" {
  bytes = plain.noise(each(4096, 4099, 9001), 2)
  expect run(bytes, (from, edit to) => split_bits(from, edit to)) == plain.split_bits(bytes)
}

test "bit planes match the plain version and are undone, at every size up to two tiles and a bit" {
  for size in 0..(2 * tile + 2) * 8 {
    bytes = plain.noise(size, 2)
    planes = run(bytes, (from, edit to) => split_bits(from, edit to))
    expect planes == plain.split_bits(bytes)
    expect run(planes, (from, edit to) => join_bits(from, edit to)) == bytes
  }
}
