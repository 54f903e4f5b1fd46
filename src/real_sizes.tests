// The size that the tests hold the search and its judge to. It takes none of their shortcuts.
import ./chains { Chain, Filter }
import ./coder { Encoder }
import ./plain

// Codes the sample for real, after the plain filters.
pub fn real_size(filters: [Filter], sample: [List<u8>]) -> Int {
  var encoder = Encoder.new(:narrow), out = List<u8>()
  for block in sample {
    encoder.encode(plain.apply(Chain { filters }, block), edit out)
  }

  out.size
}
