import random

test "every network sorts, and leaves the other rows alone" {
  var rng = random.new(1)
  for count in 0..=256 by step {
    var rows = List.filled(256, [u16(0); columns])
    for edit row in rows {
      for k in 0..columns { row[k] = u16(rng.below(2 + k * k * k)) }
    }

    before = copy rows
    sort_columns(edit rows, count)
    expect rows[count..] == before[count..]
    for k in 0..columns {
      expect rows[..count].map(row => row[k]) == before[..count].map(row => row[k]).sorted()
    }
  }
}
