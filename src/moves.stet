// Which chains the search tries next, from one that it has kept.
import ./chains { Chain, Filter, max_filters }
import ./delta
import ./planes

const number_widths = [1, 2, 4, 8]

// A move adds one filter, or two if the first can't gain anything by itself.
pub type Moves { differences: List<List<Filter>>, shuffles: List<Filter> }

// `lags` are the distances in bytes at which to subtract, and `widths` are the sizes of element to
// split.
pub fn Moves.new(lags: [Int], widths: [Int]) -> Moves {
  Moves {
    differences: differences_at(lags),
    shuffles: widths.map(width => Filter.split(width)) + [:bits],
  }
}

fn differences_at(lags: [Int]) -> List<List<Filter>> {
  var differences = List<List<Filter>>()
  for lag in lags {
    for width in number_widths {
      difference = delta_at(lag, width) else continue
      differences.push([difference])

      // A swap leaves the count of each byte as it was, so it would never stay in the beam alone.
      if width > 1 { differences.push([:swap(width), difference]) }
    }
  }

  differences
}

// Each difference at these lags, alone and before each shuffle.
pub fn Moves.openings(self, lags: [Int]) -> List<Chain> {
  var chains = List<List<Filter>>()
  for difference in differences_at(lags) {
    chains.push(difference)
    for shuffle in @shuffles { chains.push(difference + [shuffle]) }
  }

  chains.map(form => Chain { filters: form })
}

pub fn Moves.neighbors(self, chain: Chain) -> List<Chain> {
  filters = chain.filters
  var chains = List<List<Filter>>()

  // Dropping a filter lets a shorter chain win a tie, even if the beam never passed through it.
  for i in 0..filters.size { chains.push(filters[..i].list() + filters[i + 1..].list()) }

  // A difference goes in before the first shuffle, while the elements are still whole.
  whole = filters.find_where(filter => filter is :split(_) | :bits) else filters.size
  for difference in @differences {
    chains.push(filters[..whole].list() + difference + filters[whole..].list())
  }

  // Narrow differences often lead at first, and only lose to wide ones once there are several.
  for width in number_widths {
    chains.push(filters.map(filter => with_width(filter, width)))
  }

  for shuffle in @shuffles { chains.push(filters + [shuffle]) }

  chains
    .filter(form => form.size <= max_filters and form != filters)
    .map(form => Chain { filters: form })
}

// Gives a difference another width, if its distance in bytes can stay the same.
fn with_width(filter: Filter, width: delta.Width) -> Filter {
  :delta(old_width, old_stride) = filter else return filter
  delta_at(old_width * old_stride, width) else filter
}

// The difference of this width whose distance is `lag` bytes, if there is one.
fn delta_at(lag: Int, width: delta.Width) -> Filter? {
  if lag % width != 0 { return none }
  Filter.delta(width, try delta.Stride.of(lag / width))
}

// Shorter chains that may write just the same bytes, and that dropping one filter doesn't give.
pub fn shorter_forms(chain: Chain) -> List<Chain> {
  filters = chain.filters
  var chains = List<List<Filter>>()
  for last in 1..filters.size {
    for first in 0..last {
      (before, after) = (filters[..first].list(), filters[last + 1..].list())
      if merged_splits(filters[first..last + 1]) is some(splits) {
        chains.push(before + splits + after)
      }

      // Two swaps cancel out, unless what's between them depends on the order of the bytes.
      if filters[first] is :swap(_) and filters[first] == filters[last] {
        chains.push(before + filters[first + 1..last].list() + after)
      }
    }
  }

  chains.map(form => Chain { filters: form })
}

// If these are all splits, returns fewer that make the same number of planes.
fn merged_splits(filters: [Filter]) -> List<Filter>? {
  var count = 1, merged = List<Filter>()
  for filter in filters {
    :split(width) = filter else return none
    count *= width
  }

  for width in reverse 2..=planes.max_width {
    while count % width == 0 {
      merged.push(:split(width))
      count /= width
    }
  }

  if merged.size < filters.size { merged } else { none }
}
