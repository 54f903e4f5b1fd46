import ./plain

// Repeats a pattern, with a little noise on each byte.
fn repeating(period: Size, size: Size) -> List<u8> {
  (pattern, jitter) = (plain.noise(period, 1), plain.noise(size, 2))
  List.filled_by(size, i => pattern[i % period] / 2 + jitter[i] % 8)
}

test "a record's size is found, and not a multiple of it" {
  period = each(2, 3, 13, 64, max_record)
  expect guess([repeating(period, 2000)]).record == period
}

test "a row's size is found, even beside a short last block" {
  period = each(max_record + 1, 777)
  expect guess([repeating(period, 4000), [1, 2, 3]]).rows.first() == period
}

test "a row is found even if the low bytes only match four rows apart" {
  columns = plain.noise(300, 3)
  var bytes = List<u8>()
  for i in 0..4500 {
    bytes.put_le16(u16(100 * Int(columns[i % 300]) + 64 * (i / 300)))
  }

  expect guess([bytes]).rows.has(600)
}

test "a sample that's too small has no periods" {
  expect guess([]) == Periods { record: none, rows: [] }
  expect guess([[7]]) == Periods { record: none, rows: [] }
  expect guess([[7, 7]]) == Periods { record: 1, rows: [] }
}
