// Guesses the sizes of a sample's records and rows, from the distances at which its bytes resemble
// each other. These only give the search more to try, so a wrong guess just costs time.
import parallel

// A period of up to this many bytes is a record, which can be split into planes.
const max_record = 255

// A block has to hold several rows for a difference between them to pay.
const max_row = 65_535

// Only a few windows of each block are compared. They're spread out, since one place may resemble
// another by chance.
const window_size = 256
const max_windows = 13

// Bytes that differ by more than this all count the same, so that the noisy low bytes of wide
// numbers don't drown the others.
const unrelated = 16

// Sizes in bytes. There are none if the sample is too small to tell.
pub data Periods { record: Int?, rows: List<Int> }

pub fn guess(sample: [List<u8>]) -> Periods {
  // Only a file's last block can be short, and it's left out if so.
  size = sample.map(block => block.size).max() else 0
  blocks = sample.filter_map(block => if block.size == size { block[..] } else { none })

  distances = parallel.filled_by(min(max_row, size / 2) + 1, lag => {
    blocks.sum(block => distance_at(block, lag))
  })

  Periods { record: period_between(distances, 1, max_record), rows: likely_rows(distances) }
}

// If readings climb steadily, their low bytes can match several rows apart better than they do in
// neighboring rows. So the closest divisor of the best period is worth a try too.
fn likely_rows(distances: [Int]) -> List<Int> {
  best = period_between(distances, max_record + 1, max_row) else return []
  divisor = divisors(best, max_record + 1).min_by(lag => distances[lag]) else return [best]
  [best, divisor]
}

// Finds the lag in the range with the least distance. Multiples of a period fit about as well as it
// does, so this returns that lag's first divisor whose distance is within a tenth of its own.
fn period_between(distances: [Int], low: Size, high: Size) -> Int? {
  in_range = try distances.slice(low, min(high + 1, distances.size))
  best = low + try in_range.find_min_by(distance => distance)
  divisors(best, low).first_where(lag => 10 * distances[lag] <= 11 * distances[best]) else best
}

// Returns the divisors from `low` up, without the number itself.
fn divisors(number: Size, low: Size) -> List<Int> {
  var found = List<Int>()
  for divisor in low..number {
    if number % divisor == 0 { found.push(divisor) }
  }

  found
}

// How much the bytes in the block's second half differ from those that are `lag` before them.
simd fn distance_at(block: [u8], lag: Size) -> Int {
  require lag <= block.size / 2

  half = block.size / 2
  var total = u32(0)
  for start in half..block.size by max(window_size, half.ceil_div(max_windows)) {
    later = block[start..].first_items(window_size)
    earlier = block[start - lag..start - lag + later.size]
    for i in 0..later.size {
      total += u32(min(min(later[i] -% earlier[i], earlier[i] -% later[i]), unrelated))
    }
  }

  total
}
