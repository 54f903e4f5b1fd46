// The beam search for the chain that codes a sample in the fewest bytes.
import parallel
import ./buffers { Buffers }
import ./coder { Encoder }
import ./findings { Findings, Trial }
import ./moves { Moves }
import ./periods { Periods }
import ./recipes { Recipe }

// How many chains are kept after each round.
pub type BeamWidth = Int where it >= 1

// How many chains are measured side by side, each in its own pair of buffers.
const workers = 16

type Bench { buffers: Buffers = Buffers.new(), encoder: Encoder }

// The sample is a few blocks of the file. Each round tries the neighbors of the best few chains so
// far, and the search ends when they have no new ones.
pub fn run(sample: [List<u8>], beam_width: BeamWidth) -> Findings {
  moves = moves_for(periods.guess(sample))
  var benches = List.filled(workers, Bench { encoder: Encoder.new(Chip.vector_width()) })
  var findings = Findings.new(measure(Recipe {}, sample, edit benches[0]))
  var seen = Set.of([Recipe {}])
  loop {
    var round = List<Trial>()
    for kept in findings.best(beam_width) {
      for recipe in moves.neighbors(kept.recipe) {
        if seen.add(recipe) { round.push(Trial { recipe, size: 0 }) }
      }
    }

    if round.is_empty() { return findings }

    share = round.size.ceil_div(workers)
    parallel.each_index(round.size.ceil_div(share), worker => {
      for edit trial in round.chunk_up_to(worker, share) {
        trial.size = measure(trial.recipe, sample, edit benches[worker])
      }
    })

    for trial in round { findings.add(trial) }
  }
}

// The sizes of ordinary numbers are always tried, and the sample's own periods as well.
fn moves_for(found: Periods) -> Moves {
  var lags: List<Int> = [1, 2, 4, 8], widths: List<Int> = [2, 4, 8]
  if found.record is some(record) and record > 1 {
    lags.push_unique(record)
    widths.push_unique(record)
  }

  Moves.new(lags + found.rows, widths)
}

// This is what the coder would really write, and not an estimate.
fn measure(recipe: Recipe, sample: [List<u8>], edit bench: Bench) -> Size {
  var size: Size = 0
  for block in sample {
    bench.buffers.load(block, recipe.filters)
    size += bench.encoder.measure(bench.buffers.bytes())
  }

  size
}
