// Chooses where `--parts` searches for more chains. Cells that every chain so far packs to about
// the same sizes are probably of one kind, so it favors those that are unlike any that were
// searched.
import ./costs { Costs }

pub type Scout { searched: List<Size> = [] }

pub fn Scout.new() -> Scout { Scout {} }

// Returns none once every cell has been searched.
pub fn Scout.next(edit self, costs: Costs) -> Size? {
  // Even a cell that looks just like another has a chance, since two kinds may both look like noise
  // until one's chain is found.
  chances = List.filled_by(costs.cells.count(), cell => {
    if @searched.has(cell) { return 0 }
    costs.least(cell, cell + 1) * (1 + distance(costs, cell, @searched).pow(2))
  })

  // Steps of the golden ratio spread out evenly, and don't keep time with kinds that take turns.
  var left = chances.sum().mul_div((@searched.size + 1) * 618_034 % 1_000_000, 1_000_000, :floor)
    else panic("it's less than the sum")
  for cell, chance in chances {
    left -= chance
    if left < 0 {
      @searched.push(cell)
      return cell
    }
  }

  none
}

// The packed size of the cells that are at least as like the latest one searched as any other.
pub fn Scout.kindred_size(self, costs: Costs) -> Size {
  (earlier, latest) = (@searched[..@searched.size - 1], @searched.last_items(1))
  var size: Size = 0
  for cell in 0..costs.cells.count() {
    if distance(costs, cell, latest) <= distance(costs, cell, earlier) {
      size += costs.least(cell, cell + 1)
    }
  }

  size
}

// How unlike a cell is to the closest of these others, from 0 to 100.
fn distance(costs: Costs, cell: Size, others: [Size]) -> Int {
  var least = 100
  for other in others {
    var most = 0
    for column in costs.columns {
      (a, b) = (column.between(cell, cell + 1), column.between(other, other + 1))
      most = max(most, 100 * (a - b).abs() / (a + b))
      if most >= least { break }
    }

    least = min(least, most)
  }

  least
}
