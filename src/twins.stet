// Finds chains that have to give the same size, so that the search only measures one of them.
part proofs/twins

import ./chains { Filter }
import ./counting { segment_of, segment_size }
import ./definitions { applied, differences, filtered, number_at, split, swapped }
import ./planes

// Returns a size that every block's is a multiple of, even if the last is short.
pub fn unit_of(sample: [List<u8>]) -> Size {
  claim every block in sample { is_multiple(block.size, result) }

  var unit: Size = 0
  for block in sample { unit = unit.gcd(block.size) }
  unit
}

pub spec fn is_multiple(size: Int, unit: Int) -> Bool {
  size == 0 or (unit > 0 and size % unit == 0)
}

// On every block whose size is a multiple of `unit`, the two chains give bytes that are alike.
pub spec fn are_twins(a: [Filter], b: [Filter], unit: Int) -> Bool {
  every block: List<u8> {
    if is_multiple(block.size, unit) { are_alike(applied(a, block), applied(b, block)) }
  }
}

// The coder's size depends only on how often each byte occurs in each segment, in any order.
pub spec fn are_alike(a: [u8], b: [u8]) -> Bool { is_permutation(tallies(a), tallies(b)) }

spec fn tallies(bytes: [u8]) -> [[Int]] {
  range_list(0, bytes.size.ceil_div(segment_size)).map(i => counts_of(segment_of(bytes, i)))
}

spec fn counts_of(bytes: [u8]) -> [Int] {
  opaque

  range_list(0, 256).map(value => bytes.count_of(u8.wrap(value)))
}

// Returns a chain that's coded in just as many bytes, for any block whose size is a multiple of
// `unit`. Most twins get the same one.
pub fn simplest(filters: [Filter], unit: Size) -> List<Filter> {
  claim are_twins(result, filters, unit)

  var chain = filters.list(), at = 0
  while at < chain.size {
    if rewritten(chain[at..], unit) is some(rest) {
      proof twins_after(chain[..at], rest, chain[at..], unit)
      chain.truncate(at)
      chain.append(rest)
      at = 0
    } else {
      at += 1
    }
  }

  chain
}

// Applies a rule at the start of these filters, which are the last of a chain. Each rule removes a
// filter or puts two in order, so they can't go on forever.
fn rewritten(filters: [Filter], unit: Size) -> List<Filter>? {
  claim if result is some(twin) { are_twins(twin, filters, unit) }

  prove every block: List<u8> {
    if is_multiple(block.size, unit) { obeys_the_rules(filters, unit, block) }
  } by {
    rules_hold(filters, unit, block)
  }

  start: List<Filter> = match filters {
    // These only move bytes within a segment, or move whole segments.
    [:swap(width)] if segment_size % width == 0 => return []
    [:swap(width), :split(record)]
      if record % width == 0 and unit % (record * segment_size) == 0 => [filters[1]]

    // These leave the bytes just the same.
    [:swap(a), :swap(b), ..] if a == b => []
    [:split(a), :split(b), ..] if unit % (a * b) == 0 => [:split(try planes.Width.of(a * b))]
    [first, second, ..] if goes_after(first, second, unit) => [second, first]
    else => return none
  }

  start + filters[2..].list()
}

// Whether the two can run in either order, and this isn't the usual one.
fn goes_after(first: Filter, second: Filter, unit: Size) -> Bool {
  match (first, second) {
    (:delta(width, stride), :delta(next_width, next_stride)) =>
      width == next_width and stride > next_stride
    (:swap(a), :swap(b)) => a > b and a % b == 0
    (:swap(width), :delta(1, stride)) => stride % width == 0 and unit % width == 0
    else => false
  }
}
