// The chains that a search has tried, and which of them wins.
import ./chains { Chain }

// A chain, and how many bytes the sample is coded in after it. If that's too many to get into the
// beam, `size` is just a lower bound that's also too many.
pub data Trial { chain: Chain, size: Size }

pub type Findings {
  pub readonly unfiltered_size: Size,
  pub readonly trials: List<Trial>,
  pub readonly winner: Trial,
}
  claim @trials.has(@winner)

  // The winner never does worse than no filter, and only has a filter if that gains something.
  claim @winner.size <= @unfiltered_size
  claim @winner.size < @unfiltered_size or @winner.chain.filters.is_empty()

  // Nothing that was tried does better, and ties go to the shorter chain.
  claim every trial in @trials { @winner.size <= trial.size }
  claim every trial in @trials {
    if trial.size == @winner.size { @winner.chain.filters.size <= trial.chain.filters.size }
  }

pub fn Findings.new(unfiltered_size: Size) -> Findings {
  claim result.unfiltered_size == unfiltered_size

  winner = Trial { chain: Chain {}, size: unfiltered_size }
  Findings { unfiltered_size, trials: [winner], winner }
}

// Of two chains with the same size and length, the one that was added first stays ahead.
pub fn Findings.add(edit self, trial: Trial) {
  claim @trials == old @trials + [trial] and @unfiltered_size == old @unfiltered_size

  if rank(trial) < rank(@winner) { @winner = trial }
  @trials.push(trial)
}

// Returns the best few trials, starting with the winner.
pub fn Findings.best(self, count: Int) -> List<Trial> {
  require count >= 0

  @trials.sorted_by(trial => rank(trial)).first_items(count).list()
}

fn rank(trial: Trial) -> (Size, Size) { (trial.size, trial.chain.filters.size) }
