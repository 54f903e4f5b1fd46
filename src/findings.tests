test "a tie goes to the shorter chain, whichever came first" {
  short = Trial { recipe: Recipe { filters: [:split(2)] }, size: 50 }
  long = Trial { recipe: Recipe { filters: [:swap(2), :split(2)] }, size: 50 }
  var findings = Findings.new(100)
  for trial in each([short, long], [long, short]) { findings.add(trial) }
  expect findings.winner == short
  expect findings.best(2) == [short, long]
}

test "the list of the best starts with the winner" (trials: List<(Recipe, u8)>) {
  var findings = Findings.new(2)
  for (recipe, size) in trials { findings.add(Trial { recipe, size: size % 4 }) }
  expect findings.best(1) == [findings.winner]
}
