// Guesses the sizes of a sample's records and rows, from the distances at which its bytes resemble
// each other. These only give the search more to try, so a wrong guess just costs time.
import parallel
import cpu/simd512
import ./vectors { load }

// A period of up to this many bytes is a record, which can be split into planes.
const max_record = 255

// A block has to hold two rows for a difference between them to pay.
const max_row = 131_072

// A difference of single bytes can't reach a row that's this long, so only even sizes count.
const min_long_row = 65_536

// Only a few windows of each block are compared. They're spread out, since one place may resemble
// another by chance.
const window_size = 256
const max_windows = 13

// Bytes that differ by more than this all count the same, so that the noisy low bytes of wide
// numbers don't drown the others.
const unrelated = 16

const lags_per_job = 2048

// Sizes in bytes. There are none if the sample is too small to tell.
pub data Periods { record: Int?, rows: List<Int>, long_rows: List<Int> = [] }

pub fn guess(sample: [List<u8>]) -> Periods {
  // Only a file's last block can be short, and it's left out if so.
  size = sample.map(block => block.size).max() else 0
  blocks = sample.filter_map(block => if block.size == size { block[..] } else { none })

  longest = min(max_row, size / 2)
  rows = likely_rows(blocks, max_record + 1, min(longest, min_long_row - 1))

  // A sample that's too small for any other row is too small for a long one.
  long_rows = if rows is [row, ..] { long_rows_that_beat(blocks, row, longest) } else { [] }
  Periods { record: period_between(blocks, 1, min(max_record, longest)), rows, long_rows }
}

// A long row leaves much of each block with nothing to subtract, so it has to fit clearly better
// than the best shorter row.
fn long_rows_that_beat(blocks: [[u8]], row: Size, longest: Size) -> List<Int> {
  found = likely_rows(blocks, min_long_row, longest, step: 2)
  best = found.first() else return []
  if is_about_as_close(distance(blocks, row), distance(blocks, best)) { [] } else { found }
}

// If readings climb steadily, their low bytes can match several rows apart better than they do in
// neighboring rows. So the closest divisor of the best period is worth a try too.
fn likely_rows(blocks: [[u8]], low: Size, high: Size, step: Size = 1) -> List<Int> {
  best = period_between(blocks, low, high, step) else return []
  divisor = divisors(best, low).min_by(lag => distance(blocks, lag)) else return [best]
  [best, divisor]
}

// Finds the lag in the range with the least distance. Multiples of a period fit about as well as it
// does, so this returns that lag's first divisor whose distance is about as small as its own.
fn period_between(blocks: [[u8]], low: Size, high: Size, step: Size = 1) -> Int? {
  if low > high { return none }
  (least, best) = try parallel
    .filled_by((high + 1 - low).ceil_div(lags_per_job), job => {
      first = low + job * lags_per_job
      closest(blocks, first, min(first + lags_per_job, high + 1), step)
    })
    .min()
  divisors(best, low).first_where(lag => is_about_as_close(distance(blocks, lag), least)) else best
}

fn is_about_as_close(other: Int, least: Int) -> Bool { 10 * other <= 11 * least }

fn distance(blocks: [[u8]], lag: Size) -> Int { closest(blocks, lag, lag + 1).0 }

// Returns the least distance at any lag in the range, and the first lag that has it.
simd fn closest(blocks: [[u8]], first: Size, end: Size, step: Size = 1) -> (Int, Size) {
  simd512.enable()
  var least = Int.max_value(), best = first
  for lag in first..end by step {
    var total = 0
    for block in blocks {
      total += distance_at(block, lag)
      if total >= least { break }
    }

    if total < least { (least, best) = (total, lag) }
  }

  (least, best)
}

// Returns the divisors from `low` up, without the number itself.
fn divisors(number: Size, low: Size) -> List<Int> {
  var found = List<Int>()
  for divisor in low..=number / 2 {
    if number % divisor == 0 { found.push(divisor) }
  }

  found
}

// How much the bytes in the block's second half differ from those that are `lag` before them.
inline fn distance_at(block: [u8], lag: Size) -> Int {
  require lag <= block.size / 2

  // A byte has room for the sum of one place in every window.
  var sums = [[u8(0); 64]; window_size / 64], total = u32(0)
  half = block.size / 2
  for start in half..block.size by max(window_size, half.ceil_div(max_windows)) {
    if start + window_size > block.size {
      for at in start..block.size { total += u32(gap(block[at], block[at - lag])) }
      break
    }

    (later, earlier) = (block[start..][..window_size], block[start - lag..][..window_size])
    for row in 0..sums.size {
      (a, b) = (load<64>(later, 64 * row), load<64>(earlier, 64 * row))
      for k in 0..64 { sums[row][k] +%= gap(a[k], b[k]) }
    }
  }

  // And 16 bits have room for the sum of them all.
  var pairs = [u16(0); 32], whole = u16(0)
  for row in 0..sums.size {
    bytes = sums[row]
    for k in 0..32 {
      pairs[k] +%= (bytes.load_le16(2 * k) & 0xff) + (bytes.load_le16(2 * k) >> 8)
    }
  }

  for k in 0..32 { whole +%= pairs[k] }
  total + whole
}

expect max_windows * unrelated <= 255

inline fn gap(a: u8, b: u8) -> u8 { min(u8.wrap(i32(i8.wrap(a -% b)).abs()), unrelated) }
