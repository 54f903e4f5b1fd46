import ./plain

// Repeats a pattern, with a little noise on each byte.
fn repeating(period: Size, size: Size) -> List<u8> {
  (pattern, jitter) = (plain.noise(period, 1), plain.noise(size, 2))
  List.filled_by(size, i => pattern[i % period] / 2 + jitter[i] % 8)
}

test "a record's size is found, and not a multiple of it" {
  period = each(2, 3, 13, 64, max_record)
  expect guess([repeating(period, 2000)]).record == period
}

test "a row's size is found, even beside a short last block" {
  period = each(max_record + 1, 777)
  expect guess([repeating(period, 4000), [1, 2, 3]]).rows.first() == period
}

test "a row is found even if the low bytes only match four rows apart" {
  columns = plain.noise(300, 3)
  var bytes = List<u8>()
  for i in 0..4500 {
    bytes.put_le16(u16(100 * Int(columns[i % 300]) + 64 * (i / 300)))
  }

  expect guess([bytes]).rows.has(600)
}

test "a sample that's too small has no periods" {
  expect guess([]) == Periods { record: none, rows: [] }
  expect guess([[7]]) == Periods { record: none, rows: [] }
  expect guess([[7, 7]]) == Periods { record: 1, rows: [] }
}

fn plain_distance(block: [u8], lag: Size) -> Int {
  var total = 0
  for start in block.size / 2..block.size by max(256, (block.size / 2).ceil_div(13)) {
    for at in start..min(start + 256, block.size) {
      apart = (Int(block[at]) - Int(block[at - lag])).abs()
      total += min(min(apart, 256 - apart), 16)
    }
  }

  total
}

test "the closest lag is the first with the least plain distance" (size: u16, mask: u8, seed: u64) {
  bytes = plain.noise(2 * (2 + size % 9000), seed).map(byte => byte & mask)
  blocks = bytes.chunks(bytes.size / 2).list()
  end = bytes.size / 4 + 1
  first = max(1, end - 10)
  expected = List.filled_by(end - first, i => {
    (blocks.sum(block => plain_distance(block, first + i)), first + i)
  })

  (least, best) = closest(blocks, first, end)
  expect expected.min() == (least, Int(best))
}
