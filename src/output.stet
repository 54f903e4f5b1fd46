// Writes a command's output in order, while all the cores work on the pieces that come next.
import cores
import file_changes { Writer }
import io
import tasks

// Like `io.save_or_print`, but `fill` gets a Writer if the output is a regular file, since any core
// can write to one. Otherwise it gets none, and has to use the function.
pub fn save_or_print<E>(
  out: Path?,
  fill: fn(edit Writer?, fn([u8]) fails io.Error) fails E | io.Error,
) {
  if out is some(path) {
    var has_begun = false
    file_changes.save_by_writer(path, (edit writer) => {
      has_begun = true
      var file: Writer? = writer.take()
      fill(edit file, _ => panic("a file is written by its Writer"))
      writer = file.take() else panic("the Writer is put back")

      // This waits for any sync that's under way, so that the save's own sync covers every byte.
      if writer.position() >= sync_step { writer.sync() }
    }) catch io.Error(error) {
      // A pipe or a device is refused at once. So is a bad path, which is reported below.
      if has_begun { fail error }
    }

    if has_begun { return }
  }

  var no_file: Writer? = none
  io.save_or_print(out, write => fill(edit no_file, write))
}

// How many pieces are made side by side for a stream, which only the first core can write to.
const batch_size = 16

// Writes `head`, and then what `work` makes of each job that `next` takes from the source. Returns
// how many bytes that was, and what's left of the source.
pub fn write_pieces<Q: Owned, J: Owned, E: Copy>(
  edit file: Writer?,
  write: fn([u8]) fails io.Error,
  head: [u8],
  take source: Q,
  next: concurrent fn(edit Q) -> J? fails E | io.Error,
  work: concurrent fn(J) -> List<u8> fails E | io.Error,
) -> (Size, Q) {
  if file.take() is some(taken) {
    var writer = taken
    writer.add(head)
    (filled, rest) = cores.fold_stream(
      source,
      next,
      :in_order,
      writer,
      (take job) => work(job),
      (edit out, take piece) => add_and_sync(edit out, piece),
    )
    size = filled.position()
    file = filled
    return (size, rest)
  }

  write(head)
  var rest = source, size: Size = head.size
  loop {
    var jobs = List<J>()
    while jobs.size < batch_size and next(edit rest) is some(job) { jobs.push(job) }
    for piece in cores.map(jobs, job => work(job)) {
      write(piece)
      size += piece.size
    }

    if jobs.size < batch_size { return (size, rest) }
  }
}

// The disk would otherwise be idle until the sync that ends the save, which takes as long as all
// the rest. So a sync is started after this many bytes.
const sync_step = 16 << 20

fn add_and_sync(edit writer: Writer, piece: [u8]) {
  writer.add(piece)
  if writer.position() % sync_step >= piece.size { return }

  // A sync goes on after its wait has timed out, and the next one reports how it ended.
  tasks.limit_waits(1us, () => writer.sync()) catch io.Error { reason: :busy | :canceled, .. } {}
}
