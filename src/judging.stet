// Measures the chains of each round of the search. Only those that get into the beam need an exact
// size. For the others it's enough to show that they're larger, which takes far less work.
import parallel
import ./buffers { Buffers }
import ./chains { Filter }
import ./coder { Encoder }
import ./counting { Detail, full_detail }
import ./definitions { applied }
import ./twins
import ./processor { Vectors }

// A chain to measure. Its first `stem` filters are likely to be those of the chains next to it.
pub data Entry { filters: List<Filter>, stem: Size = 0 } where stem <= filters.size

// What's known of an entry's size. Each block of the sample takes at least `sizes` bytes. `detail`
// is the least that has been enough so far. It stands for this many `copies` of `twin` in the
// round.
type Score {
  twin: List<Filter>,
  copies: Size = 0,
  entry: Entry,
  sizes: List<Size>,
  is_exact: List<Bool>,
  detail: Detail,
}

// One core's memory. `stem` is a block after the filters that a job's chains share.
type Bench { encoder: Encoder, buffers: Buffers = Buffers.new(), stem: List<u8> = [] }

// A few chains with the same stem. `pace` has the sizes of the beam's last chain, once it's full.
type Job { scores: List<Score>, pace: List<Size>?, bench: Box<Bench> }

// Larger jobs share more work, but learn later that the beam has improved.
const max_job = 8

pub type Judge {
  beam_width: Int,
  least_detail: Detail,
  workers: Size,
  idle: List<Box<Bench>>,

  // The sizes of the best chains so far, from the smallest.
  beam: List<List<Size>> = [],

  // The next to measure is last.
  waiting: List<Score> = [],

  // The sizes of every chain so far, by its simplest twin.
  known: Map<List<Filter>, List<Size>> = Map(),
}

pub fn Judge.new(beam_width: Int, workers: Size, vectors: Vectors) -> Judge {
  idle = List.filled_by(workers, _ => Box.of(Bench { encoder: Encoder.new(vectors) }))
  Judge { beam_width, least_detail: counting.least_detail(vectors), workers, idle }
}

// Returns the size of the sample after each chain. One that's larger than the beam's last chain
// counts as one byte larger, so that the answers don't depend on which jobs finish first.
pub fn Judge.measure(take self, entries: [Entry], sample: [List<u8>]) -> (Judge, List<Size>) {
  var judge = self
  keys = twins_of(entries, sample)
  judge.enter(entries, keys, sample.size)

  workers = judge.workers
  judge = parallel.work_through(
    judge,
    at_once: workers,
    next: (edit agenda) => agenda.next_job(),
    run: (take job) => job.run(sample),
    finish: (edit agenda, take job) => agenda.record(job),
  )

  limit = judge.pace().map(sizes => sizes.sum() + 1)
  totals = keys.map(key => {
    total = (judge.known.get(key) else panic("every job has finished")).sum()
    Size(min(total, limit else total))
  })

  (judge, totals)
}

// Entries that get the same twin are only measured once.
fn twins_of(entries: [Entry], sample: [List<u8>]) -> List<List<Filter>> {
  claim result.size == entries.size
  claim every i, entry in entries {
    every block in sample {
      twins.are_alike(applied(result[i], block), applied(entry.filters, block))
    }
  }

  unit = twins.unit_of(sample)
  entries.map(entry => twins.simplest(entry.filters, unit))
}

// Lines up the entries that have no earlier twin.
fn Judge.enter(edit self, entries: [Entry], keys: [List<Filter>], blocks: Size) {
  var scores = Map<List<Filter>, Score>()
  for i, twin in keys {
    if copy @known.get(twin) is some(sizes) {
      @rank(sizes)
    } else {
      scores.get_or_insert_by(twin, () => Score {
        twin,
        entry: entries[i],
        sizes: List.filled(blocks, 0),
        is_exact: List.filled(blocks, false),
        detail: @least_detail,
      }).copies += 1
    }
  }

  // The sooner good chains are found, the sooner others can be given up, and most end with a split.
  @waiting = scores.values().reversed()
  @waiting.sort_by(score => score.entry.filters is [.., :split(_)])
}

// A chain that was given up is larger than the whole beam, so it's dropped again.
fn Judge.rank(edit self, sizes: [Size]) {
  @beam.insert(@beam.partition_point(other => other.sum() <= sizes.sum()), sizes)
  @beam.truncate(@beam_width)
}

fn Judge.pace(self) -> List<Size>? { @beam.get(@beam_width - 1) }

// Jobs get smaller as the round ends, so that the cores finish together.
fn Judge.next_job(edit self) -> Job? {
  size = min(max_job, @waiting.size.ceil_div(2 * @workers))
  var scores: List<Score> = [try @waiting.pop()]
  while scores.size < size and @waiting.last() is some(next) and next.stem() == scores[0].stem() {
    scores.push(@waiting.remove(@waiting.size - 1))
  }

  Job { scores, pace: @pace(), bench: @idle.pop() else panic("there's a bench for each worker") }
}

fn Judge.record(edit self, take job: Job) {
  for score in job.scores {
    for _ in 0..score.copies { @rank(score.sizes) }
    @known[score.twin] = score.sizes
  }

  @idle.push(take job.bench)
}

fn Score.stem(self) -> [Filter] { @entry.filters[..@entry.stem] }

// Afterward each score is exact, or else larger than the pace. The first sweep uses no more detail
// than it takes to stay behind the pace, and the second finishes the chains that caught up.
fn Job.run(take self, sample: [List<u8>]) -> Job {
  claim result.pace == @pace
    and every score in result.scores { score.is_settled(@pace, sample.size) }

  var job = self
  if copy job.pace is some(pace) {
    for index, block in sample { job.sweep(index, block, pace[..index + 1].sum()) }
  }

  for index, block in sample { job.sweep(index, block, none) }

  job
}

// The first few blocks' sizes are exact, unless the chain is already larger than the pace.
spec fn Score.is_settled(self, pace: List<Size>?, blocks: Int) -> Bool {
  (pace is some(sizes) and @sizes.sum() > sizes.sum())
    or every index in 0..blocks { @is_exact.get(index) == true }
}

// Measures a block for each chain that needs it: exactly, or until the chain's total passes `goal`.
fn Job.sweep(edit self, index: Size, block: [u8], goal: Int?) {
  claim @pace == old @pace and @scores.size == old @scores.size
  claim goal is not none or every i, score in @scores {
    if (old @scores)[i].is_settled(@pace, index) { score.is_settled(@pace, index + 1) }
  }

  limit = @pace.map(sizes => sizes.sum()) else Int.max_value()
  count = @scores.count(score => score.needs(index, limit))
  if count == 0 { return }

  edit bench = @bench.value
  shared = if count > 1 { @scores[0].entry.stem } else { 0 }
  if shared > 0 {
    bench.buffers.load(block, @scores[0].stem())
    bench.buffers.set_aside(edit bench.stem)
  }

  source = if shared > 0 { bench.stem[..block.size] } else { block }
  for edit score in @scores {
    if not score.needs(index, limit) { continue }
    bench.buffers.load(source, score.entry.filters[shared..])
    score.refine(index, bench.buffers.bytes(), goal, edit bench.encoder)
  }
}

fn Score.needs(self, index: Size, limit: Int) -> Bool {
  @sizes.sum() <= limit and not @is_exact[index]
}

fn Score.refine(edit self, index: Size, filtered: [u8], goal: Int?, edit encoder: Encoder) {
  claim goal is not none or @is_exact == (old @is_exact).with_item_at(index, true)

  if goal is some(total) {
    enough = total - @sizes.sum()
    while @detail < full_detail {
      // So few bits of each byte may not be enough even if they're noise.
      if filtered.size * @detail / 8 + filtered.size / 256 > enough {
        @sizes[index] = encoder.measure(filtered, @detail)
        if @sizes[index] > enough { return }
      }

      @detail += 1
    }
  }

  @sizes[index] = encoder.measure(filtered)
  @is_exact[index] = true
}
