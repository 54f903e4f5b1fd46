// The beam search for the chain that codes a sample in the fewest bytes.
import cores
import ./findings { Findings, Trial }
import ./judging { Entry, Judge }
import ./moves { Moves }
import ./periods { Periods }
import ./recipes { Recipe }
import ./processor { Vectors }

// How many chains are kept after each round.
pub type BeamWidth = Int where it >= 1

// The sample is a few blocks of the file. Each round tries the neighbors of the best few chains so
// far, and the search ends when they have no new ones.
pub fn run(sample: [List<u8>], beam_width: BeamWidth) -> Findings {
  moves = moves_for(periods.guess(sample))
  var (judge, sizes) =
    Judge.new(beam_width, cores.count(), Vectors.detect()).measure([Entry { filters: [] }], sample)
  var findings = Findings.new(sizes[0]), seen = Set.of([Recipe {}])
  loop {
    var round = List<Entry>()
    for kept in findings.best(beam_width) {
      for recipe in moves.neighbors(kept.recipe) {
        stem = recipe.filters.common_prefix(kept.recipe.filters).size
        if seen.add(recipe) { round.push(Entry { filters: recipe.filters, stem }) }
      }
    }

    if round.is_empty() { return findings }

    (judge, sizes) = judge.measure(round, sample)
    for i, entry in round {
      findings.add(Trial { recipe: Recipe { filters: entry.filters }, size: sizes[i] })
    }
  }
}

// The sizes of ordinary numbers are always tried, and the sample's own periods as well.
fn moves_for(found: Periods) -> Moves {
  var lags: List<Int> = [1, 2, 4, 8], widths: List<Int> = [2, 4, 8]
  if found.record is some(record) and record > 1 {
    lags.push_unique(record)
    widths.push_unique(record)
  }

  Moves.new(lags + found.rows, widths)
}
