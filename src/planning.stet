// What `--parts` does before anything is written: it measures a few chains on every block, and then
// divides the file among them.
import io
import ./costs { Cells, Costs, Plan }
import ./dividing
import ./recipes { Recipe }
import ./streaming

// These suit the usual sizes of numbers.
const common_chains: List<Recipe> = [
  Recipe { filters: [:delta(1, 1)] },
  Recipe { filters: [:delta(2, 1), :split(2)] },
  Recipe { filters: [:delta(8, 1), :split(8)] },
]

// `usual` is the chain that the file would get without `--parts`.
pub fn plan(file: io.File, file_size: Size, usual: Recipe) -> Plan {
  cells = Cells.of(file_size)
  columns = streaming.measure(file, cells, [Recipe {}, usual] + common_chains)
  costs = Costs { cells, columns }
  dividing.choose(costs, costs.whole(costs.columns[0]), costs.whole(costs.columns[1]))
}
