// Saves a command's output, all or nothing, in a way that lets every core write to it.
import file_details
import io
import sockets
import system { FileId }
import tasks
import unix { Metadata }

// The hidden file that takes the output's name once it's whole.
pub type Draft { file: FileId, name: Text }

pub fn Draft.write_at(self, at: Size, bytes: [u8]) {
  @file.write_at(at, bytes) catch reason { fail io.Error { path: @name, reason } }
}

// The permissions that a new output asks for. The umask may take more away.
pub type Mode = Int where 0 < it <= 0o777

pub const usual_mode = 0o666

// The mode for an output that's made from this input.
pub fn mode_for(input: Metadata) -> Mode {
  // Nobody gains a permission that a regular file denies them, and nothing else is taken away.
  claim if input.kind is :file { result & 0o077 & ~input.mode == 0 } else { result == 0o666 }
  claim result & 0o711 == 0o600 and input.mode & 0o066 & ~result == 0

  if input.kind is :file { 0o600 | (input.mode & 0o066) } else { usual_mode }
}

// Does what `io.save_or_print` does, and gives the source to one of two functions to make the
// output. A new or regular file is made by `fill`, and anything else, such as a pipe or a link to a
// file that exists, by `stream`. A new file has `mode` from the start, and an old one keeps its
// own. A draft is also synced along the way, whenever it has grown by `sync_step` bytes.
pub fn save_or_print<S: Owned, T: Owned, E>(
  out: Path?,
  mode: Mode,
  take source: S,
  fill: fn(take S, Draft) -> T fails E | io.Error,
  stream: fn(take S, fn([u8]) fails io.Error) -> T fails E | io.Error,
  sync_step: Size = 8 << 20,
) -> T {
  claim before save_regular(_, given) { given == mode }

  var unused: S? = source, outcome: T? = none, draft_error: io.Error? = none
  cancel_at_signal(out, () => {
    if out is some(path) {
      save_regular(path, mode, sync_step, draft => {
        if unused.take() is some(taken) { outcome = fill(taken, draft) }
      }) catch io.Error(error) {
        // If there can't even be a draft, the usual way says why.
        if unused is none { fail error }
        draft_error = error
      }
    }

    if unused is not none {
      io.save_or_print(out, write => {
        // The usual way takes no mode, so it mustn't be the one to make a new file.
        if out is some(path) and io.stat(path) is none {
          fail draft_error.take() else io.error(path, :changed)
        }

        if unused.take() is some(taken) { outcome = stream(taken, write) }
      })
    }
  })

  outcome else panic("a save that succeeds has been filled")
}

// A signal would otherwise end the program at once, and leave the draft behind. A pipe or a device
// has no draft, and may block where a cancel can't reach, so there a signal is left to do that.
fn cancel_at_signal<E>(out: Path?, save: fn() fails E | io.Error) {
  path = out else return save()
  if io.stat(path) is some(found) and found.kind is not :file { return save() }

  (_, received) = sockets.until_signal([:int, :term, :hup], 5s, save)
  if received is some(signal) { Signals.exit_with_signal(signal) }
}

// Does nothing unless the path is free, is a regular file's, or is a link to a name that's free.
fn save_regular<E>(path: Path, mode: Mode, sync_step: Size, fill: fn(Draft) fails E | io.Error) {
  claim before Disk.draft(_, _, _, given) { given == mode }

  target = if io.stat(path) is none { file_details.resolve_link(path) } else { path }
  if io.stat_no_follow(target) is some(found) and found.kind is not :file { return }
  last = target.name() else return
  if not target.display().ends_with(system.decode_file_name(last.bytes)) { return }

  // std's saves that take a mode need a folder that can be listed, which a drop box can't.
  folder = match Disk.open_to_change(:path(target)) {
    :ok(handle) => handle
    :failed(reason) => fail io.error(path, reason)
  }

  file = match Disk.draft(folder, last.bytes, :writable, mode) {
    :ok(handle) => io.File.of(handle, path.display())
    :failed(reason) => fail io.error(path, reason)
  }

  fill_and_publish(file, sync_step, fill) catch error {
    _ = Disk.unlink(file.handle)
    _ = Disk.close(file.handle)
    fail error
  }

  io.sync_parent(target)
}

fn fill_and_publish<E>(file: io.File, sync_step: Size, fill: fn(Draft) fails E | io.Error) {
  draft = Draft { file: file.handle.id(), name: file.name }
  tasks.cancel_when(() => fill(draft), () => keep_syncing(draft.file, sync_step))
  file.sync()
  match Disk.publish(file.handle, even_if_canceled: false, stays_open: true) {
    :done => {}
    :failed(reason) => fail file.error(reason)
    :canceled => fail file.error(:canceled)
    else => fail file.error(:other)
  }
}

// How often `keep_syncing` looks at the draft.
const sync_pause = 3ms

// The disk would otherwise be idle until the last sync, which would take as long as all the rest.
// If a sync fails, so does every later write, and so does the last sync.
fn keep_syncing(file: FileId, sync_step: Size) {
  var synced = 0
  while tasks.sleep(sync_pause) is :woke {
    while not tasks.is_canceled() and Disk.size(file) is :ok(size) and size - synced >= sync_step {
      synced = size
      _ = tasks.uncanceled(forever, () => Disk.sync_yielding(file, false))
    }
  }
}
