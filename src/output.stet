// Saves a command's output, all or nothing, in a way that lets every core write to it.
import file_changes { SaveOptions }
import file_details
import io
import sockets
import system { FileId }
import tasks

// The hidden file that takes the output's name once it's whole.
pub type Draft { file: FileId, name: Text }

pub fn Draft.write_at(self, at: Size, bytes: [u8]) {
  @file.write_at(at, bytes) catch reason { fail io.Error { path: @name, reason } }
}

// Does what `io.save_or_print` does, and gives the source to one of two functions to make the
// output. A regular file is made by `fill`, and anything else, such as a pipe or a link, by
// `stream`. A draft is also synced along the way, whenever it has grown by `sync_step` bytes.
pub fn save_or_print<S: Owned, T: Owned, E>(
  out: Path?,
  take source: S,
  fill: fn(take S, Draft) -> T fails E | io.Error,
  stream: fn(take S, fn([u8]) fails io.Error) -> T fails E | io.Error,
  sync_step: Size = 8 << 20,
) -> T {
  var unused: S? = source, outcome: T? = none
  cancel_at_signal(out, () => {
    if out is some(path) {
      save_regular(path, sync_step, draft => {
        if unused.take() is some(taken) { outcome = fill(taken, draft) }
      }) catch io.Error(error) {
        // If there can't even be a draft, the usual way says why.
        if unused is none { fail error }
      }
    }

    if unused is not none {
      io.save_or_print(out, write => {
        if unused.take() is some(taken) { outcome = stream(taken, write) }
      })
    }
  })

  outcome else panic("a save that succeeds has been filled")
}

// A signal would otherwise end the program at once, and leave the draft behind. A pipe or a device
// has no draft, and may block where a cancel can't reach, so there a signal is left to do that.
fn cancel_at_signal<E>(out: Path?, save: fn() fails E | io.Error) {
  path = out else return save()
  if io.stat(path) is some(found) and found.kind is not :file { return save() }

  (_, received) = sockets.until_signal([:int, :term, :hup], 5s, save)
  if received is some(signal) { Signals.exit_with_signal(signal) }
}

// Does nothing unless the path is free, or is a regular file's.
fn save_regular<E>(path: Path, sync_step: Size, fill: fn(Draft) fails E | io.Error) {
  if io.stat_no_follow(path) is some(found) and found.kind is not :file { return }
  last = path.name() else return
  name = last.bytes.utf8() else return
  if not path.display().ends_with(name) { return }
  :ok(handle) = Disk.open_to_change(:path(path)) else return
  folder = file_details.folder_of(io.File.of(handle, path.display()))

  file_changes.with_uncommitted_file_in(folder, name, SaveOptions { mode: 0o666 }, pending => {
    file = pending.file
    tasks.cancel_when(
      () => fill(Draft { file, name: path.display() }),
      () => keep_syncing(file, sync_step),
    )
    pending.commit() catch error { fail io.error(path, error.reason) }
  })
}

// How often `keep_syncing` looks at the draft.
const sync_pause = 3ms

// The disk would otherwise be idle until the sync in `commit`, which would take as long as all the
// rest. If a sync fails, so does every later write, and so does `commit`.
fn keep_syncing(file: FileId, sync_step: Size) {
  var synced = 0
  while tasks.sleep(sync_pause) is :woke {
    while not tasks.is_canceled() and Disk.size(file) is :ok(size) and size - synced >= sync_step {
      synced = size
      _ = tasks.uncanceled(forever, () => Disk.sync_yielding(file, false))
    }
  }
}
