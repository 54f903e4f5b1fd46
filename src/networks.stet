// Sorts the columns of a table all at once, by comparing whole rows in an order that's fixed.

pub const columns = 32

// There's a network for each multiple of this many rows, up to 256.
pub const step = 8

const networks = List.filled_by(256 / step + 1, i => merge_exchange(i * step))

// Sorts the first `count` rows.
pub inline fn sort_columns(edit rows: [[u16; columns]], count: Size) {
  require rows.size == 256, count <= 256, count % step == 0

  for (i, j) in networks[count / step] {
    var low = [u16(0); columns], high = [u16(0); columns]
    for k in 0..columns {
      low[k] = min(rows[i][k], rows[j][k])
      high[k] = max(rows[i][k], rows[j][k])
    }

    for k in 0..columns { rows[i][k] = low[k] }
    for k in 0..columns { rows[j][k] = high[k] }
  }
}

// Returns the pairs of rows that Batcher's odd-even merge sort compares.
fn merge_exchange(count: Size) -> List<(u8, u8)> {
  var pairs = List<(u8, u8)>(), run = 1
  while run < count {
    var gap = run
    while gap > 0 {
      for start in gap % run..count - gap by 2 * gap {
        for i in start..min(start + gap, count - gap) {
          if i / (2 * run) == (i + gap) / (2 * run) { pairs.push((u8(i), u8(i + gap))) }
        }
      }

      gap /= 2
    }

    run *= 2
  }

  pairs
}
