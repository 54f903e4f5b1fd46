test "a tie goes to the shorter chain, whichever came first" {
  short = Trial { chain: Chain { filters: [:split(2)] }, size: 50 }
  long = Trial { chain: Chain { filters: [:swap(2), :split(2)] }, size: 50 }
  var findings = Findings.new(100)
  for trial in each([short, long], [long, short]) { findings.add(trial) }
  expect findings.winner == short
  expect findings.best(2) == [short, long]
}

test "the list of the best starts with the winner" (trials: List<(Chain, u8)>) {
  var findings = Findings.new(2)
  for (chain, size) in trials { findings.add(Trial { chain, size: size % 4 }) }
  expect findings.best(1) == [findings.winner]
}
