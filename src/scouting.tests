import ./chains { Chain }
import ./costs { Cells, Column }
import ./packed { block_size }

// Each row has a block's size with no filter, and with one.
fn costs_of(rows: [(Size, Size)]) -> Costs {
  Costs {
    cells: Cells.of(rows.size * block_size),
    columns: [
      Column.new(Chain {}, rows.map(row => row.0)),
      Column.new(Chain { filters: [:bits] }, rows.map(row => row.1)),
    ],
  }
}

fn first_choices(rows: [(Size, Size)], count: Size) -> List<Size> {
  var scout = Scout.new(), chosen = List<Size>()
  while chosen.size < count and scout.next(costs_of(rows)) is some(cell) { chosen.push(cell) }
  chosen
}

test "it comes to each cell once, and then stops" (drawn: List<(u16, u16)>) {
  rows = drawn.first_items(20).map(((a, b)) => (Size(12 + Int(a)), Size(12 + Int(b))))
  if rows.is_empty() { return }  // main.tests has an empty file.
  expect first_choices(rows, 21).sorted() == List.filled_by(rows.size, i => i)
}

test "one odd block among many is soon chosen, wherever it is" {
  odd = each(0..40)
  rows: List<(Size, Size)> = List.filled_by(40, i => (9000, if i == odd { 3000 } else { 9000 + i }))
  expect first_choices(rows, 3).has(odd)
}

test "blocks that all look alike are chosen from all over the file" {
  chosen = first_choices(List.filled(800, (Size(9000), Size(9000))), 8)
  for quarter in 0..4 { expect chosen.any(cell => cell / 200 == quarter) }
}

test "a cell stands for those that are most like it" {
  costs = costs_of([(9000, 100), (9000, 101), (5000, 9000), (5001, 9000), (9000, 102)])
  expect Scout { searched: [2] }.kindred_size(costs) == 10_304
  expect Scout { searched: [2, 0] }.kindred_size(costs) == 303
  expect Scout { searched: [0, 2] }.kindred_size(costs) == 10_001
}
