// Divides a file into parts, going by what each chain costs on each cell.
import ./costs { Costs, Plan }
import ./packed { entry_size, max_parts }

// Returns the baseline, which is the smaller of the first two, unless there's a plan that's at
// least 1% smaller.
pub fn choose(costs: Costs, unfiltered: Plan, usual: Plan) -> Plan {
  claim result.size <= unfiltered.size and result.size <= usual.size
  claim (result == unfiltered and unfiltered.size <= usual.size)
    or (result == usual and usual.size < unfiltered.size)
    or 100 * result.size <= 99 * min(unfiltered.size, usual.size)

  baseline = if usual.size < unfiltered.size { usual } else { unfiltered }
  goal = baseline.size - baseline.size.ceil_div(100)
  divided = costs.plan(edges_of_parts(costs, goal))
  if divided.size <= goal { divided } else { baseline }
}

// Every cell starts as a part, and the two neighbors that lose least by it are joined, over and
// over. Chains that are nearly as good as each other would take turns by chance, so up to 1% of the
// size is given up for fewer parts, as long as that doesn't miss the goal.
fn edges_of_parts(costs: Costs, goal: Size) -> List<Size> {
  count = costs.cells.count()
  var edges = List.filled_by(count + 1, cell => Size(cell))
  var losses = List.filled_by(count - 1, part => loss_by_joining(costs, edges, part))
  var size = packed.trailer_size, least = Int.max_value()
  for cell in 0..count { size += entry_size + costs.least(cell, cell + 1) }

  while losses.find_min_by(loss => loss) is some(part) {
    if edges.size - 1 <= max_parts {
      least = min(least, size)
      if losses[part] > 0 and size + losses[part] > min(least + least / 100, goal) { break }
    }

    size += losses.remove(part)
    _ = edges.remove(part + 1)
    for neighbor in max(part - 1, 0)..min(part + 1, losses.size) {
      losses[neighbor] = loss_by_joining(costs, edges, neighbor)
    }
  }

  edges
}

// How much the packed file grows if this part and the next become one.
fn loss_by_joining(costs: Costs, edges: [Size], part: Size) -> Int {
  (first, middle, end) = (edges[part], edges[part + 1], edges[part + 2])
  costs.least(first, end) - costs.least(first, middle) - costs.least(middle, end) - entry_size
}
