import random
import ./buffers { Buffers }
import ./coder { Encoder }
import ./plain
import ./real_sizes { real_size }

// Little-endian readings that move by up to `step` at a time.
fn walk(count: Size, width: Int, step: Int, seed: u64) -> List<u8> {
  var rng = random.new(seed), bytes = List<u8>(), reading = 1 << 30
  for _ in 0..count {
    reading += rng.below(step + 1)
    bytes.extend(u64(reading).le_bytes()[..width])
  }

  bytes
}

fn winner(bytes: [u8]) -> Text { "{run([bytes.list()], 2, :wide).winner.chain}" }

test "noise, one repeated byte and nothing at all get no filter" {
  expect winner(plain.noise(2000, 7)) == "none"
  expect winner([9; 2000]) == "none"
  expect winner([]) == "none"
  expect run([], 1, :wide).winner == Trial { chain: Chain {}, size: 0 }
}

test "readings that drift get a difference and then planes" {
  expect winner(walk(4096, 2, 200, 1)) == "delta:2:1,split:2"
}

test "big-endian readings are swapped first" {
  expect winner(plain.swap_order(2, walk(4096, 2, 200, 1))) == "swap:2,delta:2:1,split:2"
}

test "rows that resemble each other are subtracted" {
  (columns, jitter) = (plain.noise(701, 1), plain.noise(8192, 2))
  expect winner(List.filled_by(8192, i => columns[i % 701] / 2 + jitter[i] % 4))
    .starts_with("delta:1:701")
}

test "bytes that only vary in their lowest bit are transposed" {
  // This is enough for each plane to fill a segment of the coder.
  expect winner(plain.noise(8 * 4096, 8).map(byte => byte & 1)) == "bits"
}

// Records in which each byte has a range of its own. They're too noisy for their size to be
// guessed.
fn noisy_records(width: Int, size: Size, seed: u64) -> List<u8> {
  noise = plain.noise(size, seed)
  List.filled_by(size, i => u8.wrap(noise[i] / 2 + 37 * (i % width)))
}

test "two splits don't win if one does the same" {
  expect winner(noisy_records(16, 16 * 4096, 1)) == "split:16"
}

test "the winner really does no worse than no filter, and needs each of its filters" (
  blocks: List<(u8, u8)>,
  width: u8,
  beam_width: u8,
  vectors: Vectors,
  seed: u64,
) {
  sample = blocks.first_items(2).map(((count, step)) => walk(count, 1 + width % 4, step, seed))
  found = run(sample, 1 + beam_width % 2, vectors)
  filters = found.winner.chain.filters
  size = real_size(filters, sample)
  expect size == found.winner.size
  expect found.unfiltered_size == real_size([], sample)
  expect size <= found.unfiltered_size

  for i in 0..filters.size {
    var shorter = copy filters
    _ = shorter.remove(i)
    expect real_size(shorter, sample) > size
  }
}

// Measures every chain in full, one after another.
fn plain_run(sample: [List<u8>], beam_width: BeamWidth) -> Findings {
  guessed = periods.guess(sample)
  var moves = moves_for(guessed)
  var findings = Findings.new(real_size([], sample)), seen = Set.of([Chain {}])
  var encoder = Encoder.new(:narrow), buffers = Buffers.new()
  loop {
    tried = seen.size
    var round = findings.best(beam_width).flat_map(kept => moves.neighbors(kept.chain))
    if round.all(chain => seen.has(chain)) { round = shorter_forms(findings.winner.chain) }
    if round.all(chain => seen.has(chain)) {
      moves = moves_for(guessed, guessed.long_rows)
      round = moves.openings(guessed.long_rows)
    }

    for chain in round {
      if not seen.add(chain) { continue }
      var size = 0
      for block in sample {
        buffers.load(block, chain.filters)
        size += encoder.measure(buffers.bytes())
      }

      findings.add(Trial { chain, size })
    }

    if seen.size == tried { return findings }
  }
}

fn compare(sample: [List<u8>], beam_width: BeamWidth) {
  expected = plain_run(sample, beam_width)
  for vectors in Vectors.all {
    found = run(sample, beam_width, vectors)
    expect found.trials.map(trial => trial.chain) == expected.trials.map(trial => trial.chain)
    expect found.best(beam_width) == expected.best(beam_width)
    for i, trial in found.trials { expect trial.size <= expected.trials[i].size }
  }
}

test "it tries the same chains as a plain search, and keeps the same ones" {
  (width, step, beam_width) = each((2, 9, 1), (2, 200, 3), (4, 3000, 2), (3, 50, 2))
  compare(walk(8300 / width, width, step, 1).chunks(4096).map(block => block.list()), beam_width)
}

test "so it does if the winner has a shorter form" { compare([noisy_records(16, 16 * 4096, 1)], 2) }

test "so it does if the last block is short, and ends partway through a reading" {
  (width, size) = each((2, 14_001), (4, 13_322))
  compare(walk(4 * 4096, width, 200, 2)[..size].chunks(8192).map(block => block.list()), 3)
}

test "so it does if the rows are long" {
  set_time_limit(120s)
  (columns, jitter) = (plain.noise(65_538, 1), plain.noise(2 * 65_538, 2))
  sample = [List.filled_by(2 * 65_538, i => columns[i % 65_538] / 2 + jitter[i] % 4)]
  expect "{run(sample, 1, :wide).winner.chain}".contains("delta:2:32769")
  compare(sample, 1)
}
