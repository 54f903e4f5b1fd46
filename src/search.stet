// The beam search for the chain that codes a sample in the fewest bytes.
import cores
import parallel
import ./buffers { Buffers }
import ./chains { Chain, Filter }
import ./coder { Encoder }
import ./findings { Findings, Trial }
import ./judging { Entry, Judge }
import ./moves { Moves, shorter_forms }
import ./packed
import ./periods { Periods }
import ./processor { Vectors }

// How many chains are kept after each round.
pub type BeamWidth = Int where 1 <= it <= 1024

// The sample is a few blocks of the file. The search takes shortcuts to its sizes, so the two that
// the rules rest on are checked by packing the sample.
pub fn run(sample: [List<u8>], beam_width: BeamWidth, vectors: Vectors) -> Findings {
  claim result.winner.size == packed_size(result.winner.chain, sample, vectors)
  claim result.unfiltered_size == packed_size(Chain {}, sample, vectors)

  // The winner really does no worse than no filter, and only has a filter if that gains something.
  claim result.winner.chain.filters.is_empty()
    or packed_size(result.winner.chain, sample, vectors) < packed_size(Chain {}, sample, vectors)

  found = explore(sample, beam_width, vectors)
  if found.winner.size != packed_size(found.winner.chain, sample, vectors)
      or found.unfiltered_size != packed_size(Chain {}, sample, vectors) {
    panic("the search's sizes are what `pack` writes")
  }

  found
}

// How many bytes `pack` writes for these blocks, apart from the headers.
pub fn packed_size(chain: Chain, sample: [List<u8>], vectors: Vectors) -> Int {
  parallel
    .map(sample, bytes => {
      var block = Buffers.new(), encoder = Box.of(Encoder.new(vectors)), frame = List<u8>()
      block.load(bytes)
      packed.pack_block(chain, 0, edit block, edit encoder.value, edit frame)
      frame.size - packed.frame_header_size
    })
    .sum()
}

// Searches with the usual moves, and then again if the sample has long rows.
fn explore(sample: [List<u8>], beam_width: BeamWidth, vectors: Vectors) -> Findings {
  guessed = periods.guess(sample)
  var search = Search.new(sample, beam_width, vectors)
  search.improve(moves_for(guessed))

  // Long rows only come in now, since from the start they can crowd out a chain that would have
  // done better. They start afresh, since the beam's chains may have no room for another filter.
  wider = moves_for(guessed, guessed.long_rows)
  if search.try_new(entries_of(wider.openings(guessed.long_rows))) { search.improve(wider) }
  search.findings
}

// A search that's under way. `seen` has every chain that it has tried.
type Search {
  sample: [List<u8>],
  beam_width: BeamWidth,
  judge: Judge,
  findings: Findings,
  seen: Set<List<Filter>>,
}

// It begins by measuring the sample with no filter.
fn Search.new(sample: [List<u8>], beam_width: BeamWidth, vectors: Vectors) -> Search {
  (judge, sizes) =
    Judge.new(beam_width, cores.count(), vectors).measure([Entry { filters: [] }], sample)
  Search { sample, beam_width, judge, findings: Findings.new(sizes[0]), seen: Set.of([[]]) }
}

// Each round tries the neighbors of the best few chains so far. It ends when they have no new ones,
// and the winner has no shorter form left to try.
fn Search.improve(edit self, moves: Moves) {
  loop {
    if @try_new(@neighbors(moves)) { continue }

    // These come last, or they'd fill the beam with forms of one chain.
    if not @try_new(entries_of(shorter_forms(@findings.winner.chain))) { return }
  }
}

fn Search.neighbors(self, moves: Moves) -> List<Entry> {
  @findings.best(@beam_width).flat_map(kept => {
    moves.neighbors(kept.chain).map(chain => Entry {
      filters: chain.filters,
      stem: chain.filters.common_prefix(kept.chain.filters).size,
    })
  })
}

// These have no stem, since they don't grow from a chain of the beam.
fn entries_of(chains: [Chain]) -> List<Entry> {
  chains.map(chain => Entry { filters: chain.filters })
}

// Measures those that haven't been tried, as one round. Returns whether there were any.
fn Search.try_new(edit self, take entries: List<Entry>) -> Bool {
  var round = List<Entry>()
  for entry in take entries {
    if @seen.add(entry.filters) { round.push(entry) }
  }

  if round.is_empty() { return false }
  (judge, sizes) = @judge.measure(round, @sample)
  @judge = judge
  for i, entry in round {
    @findings.add(Trial { chain: Chain { filters: entry.filters }, size: sizes[i] })
  }

  true
}

// The sizes of ordinary numbers are always tried, and the sample's own periods as well.
fn moves_for(found: Periods, long_rows: List<Int> = []) -> Moves {
  var lags: List<Int> = [1, 2, 4, 8], widths: List<Int> = [2, 4, 8]
  if found.record is some(record) and record > 1 {
    lags.push_unique(record)
    widths.push_unique(record)
  }

  Moves.new(lags + found.rows + long_rows, widths)
}
