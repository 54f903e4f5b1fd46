import sim
import ./chains { Chain }
import ./plain
import ./plain_coder
import ./real_sizes { real_size }

// Readings whose bytes each have their own spread, so that a byte in the wrong place shows.
fn readings(size: Size, seed: u64) -> List<u8> {
  noise = plain.noise(size, seed)
  List.filled_by(size, i => noise[i] >> (i % 4 * 2))
}

// Each has its first filter as its stem.
fn entries_of(chains: [Str]) -> List<Entry> {
  chains.map(text => {
    chain = Chain.read(text) else panic("it's a chain")
    Entry { filters: chain.filters, stem: min(chain.filters.size, 1) }
  })
}

fn real_sizes_of(entries: [Entry], sample: [List<u8>]) -> List<Int> {
  entries.map(entry => real_size(entry.filters, sample))
}

test "chains that are twins on whole blocks are measured apart if the last block is short" {
  entries = entries_of([
    "split:2",
    "swap:2,split:2",
    "split:4",
    "split:2,split:2",
    "swap:4,delta:1:4,split:4",
    "delta:1:4,swap:4,split:4",
  ])

  var sample = [readings(16_384, 1), readings(each(9003, 10_002, 12_288), 2)]
  if each(false, true) { sample.reverse() }
  (_, sizes) = Judge.new(entries.size, 1, :wide).measure(entries, sample)
  expect sizes.map(size => Int(size)) == real_sizes_of(entries, sample)
}

// Returns what the judge says of the second round.
fn second_round(beam_width: Int, first: [Str], second: [Str], sample: [List<u8>]) -> List<Int> {
  (judge, _) = Judge.new(beam_width, 1, :wide).measure(entries_of(first), sample)
  judge.measure(entries_of(second), sample).1.map(size => Int(size))
}

test "a chain that's behind on the first block and then catches up gets its exact size" {
  // A difference spreads out the first block's values, but leaves next to nothing of the second.
  sample = [
    plain_coder.peaked(8192, 0, each(1.0, 2.0, 4.0), 1),
    List.filled_by(8192, i => u8.wrap(i)),
  ]
  expect second_round(1, ["none"], ["delta:1:1"], sample)
    == real_sizes_of(entries_of(["delta:1:1"]), sample)
}

test "a twin of an earlier round's chain takes one place in the beam" {
  sample = [readings(16_384, 1)]
  (best, next) = (real_size([:split(4)], sample), real_size([:split(2)], sample))
  expect best + 1 < next
  expect second_round(3, ["none", "split:4"], ["split:2,split:2", "split:2"], sample)
    == [best, next]
  expect second_round(2, ["none", "split:4"], ["split:2,split:2", "split:2"], sample)
    == [best, best + 1]
}

const contest = [
  "none",
  "bits",
  "split:2",
  "split:4",
  "split:2,split:2",
  "split:4,bits",
  "swap:2",
  "swap:2,split:2",
  "delta:1:4",
  "delta:1:4,split:2",
  "delta:1:4,split:4",
  "delta:1:4,bits",
  "delta:4:1,split:4",
  "delta:2:2,split:4",
]

// A test's `work_through` finishes each job before it takes the next, so this plays the cores.
test "in whatever order jobs finish, a size is exact unless it's a lower bound that misses the beam" (
  beam: u8,
  workers: u8,
  seed: u64,
) {
  (entries, beam_width) = (entries_of(contest), 1 + Int(beam % 4))
  sample = [readings(8192, seed), plain_coder.peaked(4096 + 4 * (workers % 3), 0, 2.0, seed)]
  keys = twins_of(entries, sample)
  var judge = Judge.new(beam_width, 1 + workers % 4, :wide), running = List<Job>()
  judge.enter(entries, keys, sample.size)
  while not judge.waiting.is_empty() or not running.is_empty() {
    if running.size < judge.workers and judge.next_job() is some(job) {
      running.push(job)
    } else {
      judge.record(running.remove(Sim.below(running.size)).run(sample))
    }
  }

  exact = real_sizes_of(entries, sample)
  best = exact.sorted()[..beam_width].list()
  expect judge.beam.map(sizes => sizes.sum()) == best
  for i, key in keys {
    size = judge.known[key].sum()
    expect size == exact[i] or best[beam_width - 1] < size < exact[i]
  }
}
