import ./chains { Chain }
import ./costs { Cells, Column }
import ./packed { block_size }
import ./recipes { Recipe }

const candidates: List<Chain> = [
  Chain {},
  Chain { filters: [:bits] },
  Chain { filters: [:split(2)] },
]

// Each row has a block's size with each of the chains, of which `bits` is the usual winner.
fn chosen(rows: [[Size; 3]]) -> Plan {
  columns = List.filled_by(3, i => Column.new(candidates[i], rows.map(row => row[i])))
  costs = Costs { cells: Cells.of(rows.size * block_size), columns }
  choose(costs, costs.whole(columns[0]), costs.whole(columns[1]))
}

fn summary(rows: [[Size; 3]]) -> Text {
  plan = chosen(rows)
  "{Recipe.of(plan.header)} {plan.size}"
}

test "the baseline is the smaller of the usual file and the unfiltered one, which wins a tie" {
  expect summary([[9952, 9951, 20_000]]) == "bits 9999"
  expect summary([[9952, 9952, 20_000]]) == "none 10000"
  expect summary([[9952, 9953, 20_000]]) == "none 10000"
}

test "another chain has to save 1% of the whole file" {
  expect summary([[20_000, 9952, 9852]]) == "split:2 9900"
  expect summary([[20_000, 9952, 9853]]) == "bits 10000"
  expect summary([[20_000, 9953, 9853]]) == "bits 10001"
}

test "so do more parts, with their entries in the header" {
  expect summary([[9000, 5000, 9000], [9000, 4952, 4812]]) == "bits/262144=split:2 9900"
  expect summary([[9000, 5000, 9000], [9000, 4952, 4813]]) == "bits 10000"
}

test "chains that are nearly as good as each other don't take turns" {
  steady: List<[Size; 3]> = List.filled_by(8, i => [90_000, 50_000, 49_500 + 1500 * (i % 2)])
  expect summary(steady + [[10_000, 90_000, 90_000]]) == "bits/2097152=none 410088"
}

test "but a slight lead gets a part if it lasts long enough to save 1%" {
  rows: List<[Size; 3]> = List.filled_by(8, i => [90_000, 50_000, 48_000 + 4000 * (i / 4)])
  expect summary(rows) == "split:2/1048576=bits 392088"
}

test "of two chains that tie on a part, it gets the shorter" {
  expect summary([[9000, 500, 9000], [500, 9000, 500]]) == "bits/262144=none 1088"
}

test "kinds that take turns too often for the limit still get nearly 1,000 parts" {
  (odd, even) = ([Size(9000), 1000, 9000], [Size(9000), 9000, 1000])
  plan = chosen(List.filled_by(1200, i => if i % 2 == 0 { even } else { odd }))

  // At best, 100 blocks get the wrong chain.
  least = 1100 * 1000 + 100 * 9000 + 1000 * 40 + 8
  expect 990 <= plan.header.parts.size <= 1000 and plan.size <= least + least / 100
}

test "but only the baseline if 1,000 parts can't save 1%" {
  // With 2,000 parts it would be 1.3% smaller. The last block is noise.
  (odd, even) = ([Size(9000), 1000, 1200], [Size(9000), 1200, 1000])
  rows = List.filled_by(2000, i => if i % 2 == 0 { even } else { odd })
  expect summary(rows + [[7_000_000; 3]]) == "bits 9200048"
}

test "a plan's size is that of its parts" (drawn: List<[u16; 3]>, last: [u16; 3]) {
  rows = (drawn + [last]).map(row => [Size(row[0]), Size(row[1]), Size(row[2])])
  plan = chosen(rows)
  var size = 40 * plan.header.parts.size + 8
  for block, row in rows {
    part = plan.header.parts.first_where(part => part.end > block * block_size)
      else panic("every block is in a part")
    expect part.end % block_size == 0
    size += row[candidates.find(part.chain) else panic("it's one of the candidates")]
  }

  baseline = 48 + min(rows.sum(row => row[0]), rows.sum(row => row[1]))
  expect plan.size == size and plan.header.size() == rows.size * block_size
  expect (size == baseline and plan.header.parts.size == 1) or 100 * size <= 99 * baseline
}
