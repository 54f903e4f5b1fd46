// What `--parts` does before anything is written: it gathers a few chains, measures each of them on
// every block, and then divides the file among them.
import io
import ./chains { Chain }
import ./costs { Cells, Costs, Plan }
import ./dividing
import ./measuring
import ./processor { Vectors }
import ./sampling
import ./scouting { Scout }
import ./search { BeamWidth }

// These suit the usual sizes of numbers, so they tell most kinds apart before any search.
const common_chains: List<Chain> = [
  Chain { filters: [:delta(1, 1)] },
  Chain { filters: [:delta(2, 1), :split(2)] },
  Chain { filters: [:delta(8, 1), :split(8)] },
]

// `usual` is the chain that the file would get without `--parts`.
pub fn plan(file: io.File, file_size: Size, usual: Chain, beam_width: BeamWidth) -> Plan {
  cells = Cells.of(file_size)
  columns = measuring.measure(file, cells, [Chain {}, usual] + common_chains)
  var costs = Costs { cells, columns }
  add_chains(file, beam_width, edit costs)
  dividing.choose(costs, costs.whole(costs.columns[0]), costs.whole(costs.columns[1]))
}

// Each chain costs a reading of the whole file, and a column of the table.
const max_chains = 64

// It gives up after this many searches in a row that each take less than 0.5% off the file.
const max_misses = 8

// Searches one cell at a time, and adds the winners that look promising.
fn add_chains(file: io.File, beam_width: BeamWidth, edit costs: Costs) {
  (cells, vectors) = (costs.cells, Vectors.detect())
  var scout = Scout.new(), misses = 0
  while misses < max_misses and costs.columns.size < max_chains {
    cell = scout.next(costs) else return
    sample = sampling.read_sample(file, cells.file_size, cells.edge(cell), cells.edge(cell + 1))
    known = search.packed_size(costs.best(cell, cell + 1).chain, sample, vectors)
    winner = search.run(sample, beam_width, vectors).winner

    // It's promising if the same gain on all the cells like this one would take 0.1% off the file.
    total = costs.least_total()
    if i128(known - winner.size) * scout.kindred_size(costs) > i128(known) * (total / 1000) {
      costs.columns.append(measuring.measure(file, cells, [winner.chain]))
    }

    misses = if total - costs.least_total() > total / 200 { 0 } else { misses + 1 }
  }
}
