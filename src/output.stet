// Saves a command's output, all or nothing, in a way that lets every core write to it.
import file_details
import io
import sockets
import system { FileId, FsError, OpenFile }
import tasks
import unix
import ./permissions { Access, Mode, mode_for }

// The hidden file that takes the output's name once it's whole.
pub type Draft { file: FileId, name: Text }

pub fn Draft.write_at(self, at: Size, bytes: [u8]) {
  @file.write_at(at, bytes) catch reason { fail io.Error { path: @name, reason } }
}

// How many blocks are worked on side by side for a stream, which only the first core can write to.
pub const batch_size = 16

// A failure that comes too late to leave the old output as it was. Any other does leave it.
pub type TooLate =
  | unsynced(io.Error)         // The new one has its name, but that may not be on the disk.
  | unsure(io.Error)           // The disk can't tell whether it has.
  | signaled(unix.SignalKind)  // It's saved, and the program has yet to end by this signal.

// Does what `io.save_or_print` does, and gives the source to one of two functions to make the
// output. A new or regular file is made by `fill`, and anything else, such as a pipe, by `stream`.
// A new file is never more open than `input`, and an old one keeps its mode. A draft is also synced
// along the way, whenever it has grown by `sync_step` bytes.
pub fn save_or_print<S: Owned, T: Owned, E>(
  out: Path?,
  input: Access?,
  take source: S,
  fill: fn(take S, Draft) -> T fails E | io.Error,
  stream: fn(take S, fn([u8]) fails io.Error) -> T fails E | io.Error,
  sync_step: Size = 8 << 20,
) -> T {
  claim before save_regular(_, given) { given == input }

  var unused: S? = source, outcome: T? = none, draft_error: io.Error? = none
  cancel_at_signal(out, () => {
    if out is some(path) {
      save_regular(path, input, sync_step, draft => {
        if unused.take() is some(taken) { outcome = fill(taken, draft) }
      }) catch io.Error(error) {
        // If there can't even be a draft, the usual way says why.
        if unused is none { fail error }
        draft_error = error
      }
    }

    if unused is not none {
      io.save_or_print(out, write => {
        // The usual way takes no mode, and doesn't say when it fails too late. So it mustn't be the
        // one to make a file or to replace one.
        if draft_error.take() is some(error) { fail error }
        if out is some(path) and io.stat(path) is none { fail io.error(path, :changed) }

        if unused.take() is some(taken) { outcome = stream(taken, write) }
      })
    }
  })

  outcome else panic("a save that succeeds has been filled")
}

// A signal would otherwise end the program at once, and leave the draft behind. A pipe or a device
// has no draft, and may block where a cancel can't reach, so there a signal is left to do that.
fn cancel_at_signal<E>(out: Path?, save: fn() fails E | io.Error) {
  path = out else return save()
  if io.stat(path) is some(found) and found.kind is not :file { return save() }

  (_, received) = sockets.until_signal([:int, :term, :hup], 5s, save)
  if received is some(signal) { fail TooLate.signaled(signal) }
}

// Does nothing unless the path is free, or is a regular file's, or is a link to either.
fn save_regular<E>(
  path: Path,
  input: Access?,
  sync_step: Size,
  fill: fn(Draft) fails E | io.Error,
) {
  claim before open_draft(input: given) { given == input }

  if io.stat(path) is some(found) and found.kind is not :file { return }

  // A link to a standard stream is denied, or in /dev is left as it is, even if that's a file.
  target = file_details.resolve_link(path) catch io.Error { reason: :denied, .. } { return }
  if io.stat_no_follow(target) is some(found) and found.kind is not :file { return }
  last = target.name() else return
  if not target.display().ends_with(system.decode_file_name(last.bytes)) { return }

  // std's saves that take a mode need a folder that can be listed, which a drop box can't.
  folder = match Disk.open_to_change(:path(target)) {
    :ok(handle) => handle
    :failed(reason) => fail io.error(path, reason)
  }

  file = open_draft(folder, last.bytes, path, input)
  fill_and_sync(file, sync_step, fill) catch error {
    _ = discard(file)
    fail error
  }

  publish(file)
  io.sync_parent(target) catch error { fail TooLate.unsynced(file.error(error.reason)) }
}

// Which group a new file gets depends on its folder and its disk, and a mode can't be widened
// later without knowing the umask. So the first draft has a mode that suits any group, and gives
// way to another if the one that it got may have more.
fn open_draft(folder: OpenFile, name: [u8], path: Path, input: Access?) -> io.File {
  claim before Disk.draft(_, _, _, given) {
    given == mode_for(input, none)
      or (last group_of returned group and given == mode_for(input, group))
  }

  claim if succeeds {
    last Disk.draft(_, _, _, given) returned _
      and last group_of returned group
      and given == mode_for(input, group)
  }

  cautious = mode_for(input, none)
  first = new_draft(folder, name, path, cautious)
  first_group = group_of(first)
  mode = mode_for(input, first_group)
  if mode == cautious { return first }
  _ = discard(first)

  second = new_draft(folder, name, path, mode)
  if group_of(second) == first_group { return second }
  _ = discard(second)
  fail io.error(path, :changed)
}

fn new_draft(folder: OpenFile, name: [u8], path: Path, mode: Mode) -> io.File {
  match Disk.draft(folder, name, :writable, mode) {
    :ok(handle) => io.File.of(handle, path.display())
    :failed(reason) => fail io.error(path, reason)
  }
}

// Discards the draft if it fails.
fn group_of(draft: io.File) -> Int {
  file_details.metadata_of(draft).group catch error {
    _ = discard(draft)
    fail error
  }
}

// Returns whether it was removed.
fn discard(draft: io.File) -> Bool {
  removal = Disk.unlink(draft.handle)
  _ = Disk.close(draft.handle)
  removal is :done
}

fn fill_and_sync<E>(file: io.File, sync_step: Size, fill: fn(Draft) fails E | io.Error) {
  draft = Draft { file: file.handle.id(), name: file.name }
  tasks.cancel_when(() => fill(draft), () => keep_syncing(draft.file, sync_step))
  file.sync()
}

fn publish(draft: io.File) {
  reason: FsError = match Disk.publish(draft.handle, even_if_canceled: false, stays_open: true) {
    :done => return
    :failed(why) => why
    :canceled => :canceled
    else => :other
  }

  // A failing disk may have renamed it all the same, unless it's still there to be removed.
  was_removed = discard(draft)
  if reason is :other and not was_removed { fail TooLate.unsure(draft.error(reason)) }
  fail draft.error(reason)
}

// How often `keep_syncing` looks at the draft.
const sync_pause = 3ms

// The disk would otherwise be idle until the last sync, which would take as long as all the rest.
// If a sync fails, so does every later write, and so does the last sync.
fn keep_syncing(file: FileId, sync_step: Size) {
  var synced = 0
  while tasks.sleep(sync_pause) is :woke {
    while not tasks.is_canceled() and Disk.size(file) is :ok(size) and size - synced >= sync_step {
      synced = size
      _ = tasks.uncanceled(forever, () => Disk.sync_yielding(file, false))
    }
  }
}
