// Saves a command's output, all or nothing, in a way that lets every core write to it.
import file_details
import io
import sockets
import system { FileId, FsError, OpenFile }
import tasks
import unix
import ./permissions { Access, Mode, mode_for }

// The hidden file that takes the output's name once it's whole.
pub type Draft { file: FileId, name: Text }

pub fn Draft.write_at(self, at: Size, bytes: [u8]) {
  @file.write_at(at, bytes) catch reason { fail io.Error { path: @name, reason } }
}

// How many blocks are worked on side by side for a stream, which only the first core can write to.
pub const batch_size = 16

// A failure that comes too late to leave the old output as it was. Any other does leave it.
pub type TooLate =
  | unsynced(io.Error)         // The new one has its name, but that may not be on the disk.
  | unsure(io.Error)           // The disk can't tell whether it has.
  | signaled(unix.SignalKind)  // It's saved, and the program has yet to end by this signal.

// Does what `io.save_or_print` does, and gives the source to one of two functions to make the
// output.
// - A new or regular file, or a link to either, gets a draft, which `fill` writes. A new file is
//   never more open than `input`, and an old one keeps its mode. The draft is also synced along the
//   way, whenever it has grown by `sync_step` bytes.
// - Anything else is written in order, by `stream`.
pub fn save_or_print<S: Owned, T: Owned, E>(
  out: Path?,
  input: Access?,
  take source: S,
  fill: fn(take S, Draft) -> T fails E | io.Error,
  stream: fn(take S, fn([u8]) fails io.Error) -> T fails E | io.Error,
  sync_step: Size = 8 << 20,
) -> T {
  claim before save_draft(_, given) { given == input }

  var held: S? = source

  // Standard output, a pipe or a device has no draft to clean up, and may block where a cancel
  // can't reach. So a signal is left to end the program.
  if out is not some(path) or is_special(io.stat(path)) {
    return save_stream(out, write => stream(hand_over(edit held), write))
  }

  cancel_at_signal(() => {
    target = find_target(path) catch error { fail explained(path, error) }
    match target {
      some(file) => save_draft(file, input, sync_step, draft => fill(hand_over(edit held), draft))
      none => save_stream(path, write => stream(hand_over(edit held), write))
    }
  })
}

// A closure can't give away what it captures, but it can empty an optional.
fn hand_over<S: Owned>(edit held: S?) -> S { held.take() else panic("an output is made once") }

// Whether there's something there that isn't a regular file.
fn is_special(found: io.Stat?) -> Bool { found is some(stat) and stat.kind is not :file }

// A signal would otherwise end the program at once, and leave the draft behind.
fn cancel_at_signal<T: Owned, E>(save: fn() -> T fails E | io.Error | TooLate) -> T {
  (saved, received) = sockets.until_signal([:int, :term, :hup], 5s, save)
  if received is some(signal) { fail TooLate.signaled(signal) }
  saved
}

fn save_stream<T: Owned, E>(
  out: Path?,
  stream: fn(fn([u8]) fails io.Error) -> T fails E | io.Error,
) -> T {
  var streamed: T? = none
  io.save_or_print(out, write => {
    // std's save takes no mode, and doesn't say when it fails too late. So it mustn't be the one to
    // make a file, if this output has gone meanwhile.
    if out is some(path) and io.stat(path) is none { fail io.error(path, :changed) }

    streamed = stream(write)
  })

  streamed else panic("a save that succeeds has been written")
}

// The file that a draft will replace or create. `given` is its path as the user gave it, which is
// for messages, `real` is where that leads, and `name` is its name in that folder.
type Target { given: Path, real: Path, name: List<u8> }

// Follows any links. Returns none if they lead to nothing that a draft could replace. That's so for
// /dev/stdout, even if the shell has redirected it to a file, and for a path that ends in a slash.
fn find_target(path: Path) -> Target? {
  // A link to a standard stream is denied, or in /dev is left as it is.
  real = file_details.resolve_link(path) catch io.Error { reason: :denied, .. } { return none }
  if is_special(io.stat_no_follow(real)) { return none }
  last = try real.name()
  if not real.display().ends_with(system.decode_file_name(last.bytes)) { return none }
  Target { given: path, real, name: last.bytes }
}

fn save_draft<T: Owned, E>(
  target: Target,
  input: Access?,
  sync_step: Size,
  fill: fn(Draft) -> T fails E | io.Error,
) -> T {
  claim before open_draft(input: given) { given == input }

  // The folder has to stay open for as long as the draft is.
  path = target.given
  folder = open_folder(target) catch error { fail explained(path, error) }
  file = open_draft(folder, target.name, path, input) catch error { fail explained(path, error) }
  filled = fill_and_sync(file, sync_step, fill) catch error {
    _ = discard(file)
    fail error
  }

  publish(file)
  io.sync_parent(target.real) catch error { fail TooLate.unsynced(file.error(error.reason)) }
  filled
}

// If there can't even be a draft, std's save is left to say why. Should it find nothing wrong, it's
// stopped by our own error before it writes anything.
fn explained(path: Path, error: io.Error) -> io.Error {
  io.save_or_print(path, _ => fail error) catch usual { return usual }
  error
}

// std's saves that take a mode need a folder that can be listed, which a drop box can't.
fn open_folder(target: Target) -> OpenFile {
  match Disk.open_to_change(:path(target.real)) {
    :ok(handle) => handle
    :failed(reason) => fail io.error(target.given, reason)
  }
}

// Which group a new file gets depends on its folder and its disk, and a mode can't be widened
// later without knowing the umask. So the first draft has a mode that suits any group, and gives
// way to another if the one that it got may have more.
fn open_draft(folder: OpenFile, name: [u8], path: Path, input: Access?) -> io.File {
  claim before Disk.draft(_, _, _, given) {
    given == mode_for(input, none)
      or (last group_of returned group and given == mode_for(input, group))
  }

  claim if succeeds {
    last Disk.draft(_, _, _, given) returned _
      and last group_of returned group
      and given == mode_for(input, group)
  }

  cautious = mode_for(input, none)
  first = new_draft(folder, name, path, cautious)
  first_group = group_of(first)
  mode = mode_for(input, first_group)
  if mode == cautious { return first }
  _ = discard(first)

  second = new_draft(folder, name, path, mode)
  if group_of(second) == first_group { return second }
  _ = discard(second)
  fail io.error(path, :changed)
}

fn new_draft(folder: OpenFile, name: [u8], path: Path, mode: Mode) -> io.File {
  match Disk.draft(folder, name, :writable, mode) {
    :ok(handle) => io.File.of(handle, path.display())
    :failed(reason) => fail io.error(path, reason)
  }
}

// Discards the draft if it fails.
fn group_of(draft: io.File) -> Int {
  file_details.metadata_of(draft).group catch error {
    _ = discard(draft)
    fail error
  }
}

// Returns whether it was removed.
fn discard(draft: io.File) -> Bool {
  removal = Disk.unlink(draft.handle)
  _ = Disk.close(draft.handle)
  removal is :done
}

fn fill_and_sync<T: Owned, E>(
  file: io.File,
  sync_step: Size,
  fill: fn(Draft) -> T fails E | io.Error,
) -> T {
  draft = Draft { file: file.handle.id(), name: file.name }
  filled = tasks.cancel_when(() => fill(draft), () => keep_syncing(draft.file, sync_step))
  file.sync()
  filled
}

fn publish(draft: io.File) {
  reason: FsError = match Disk.publish(draft.handle, even_if_canceled: false, stays_open: true) {
    :done => return
    :failed(why) => why
    :canceled => :canceled
    else => :other
  }

  // A failing disk may have renamed it all the same, unless it's still there to be removed.
  was_removed = discard(draft)
  if reason is :other and not was_removed { fail TooLate.unsure(draft.error(reason)) }
  fail draft.error(reason)
}

// How often `keep_syncing` looks at the draft.
const sync_pause = 3ms

// The disk would otherwise be idle until the last sync, which would take as long as all the rest.
// If a sync fails, so does every later write, and so does the last sync.
fn keep_syncing(file: FileId, sync_step: Size) {
  var synced = 0
  while tasks.sleep(sync_pause) is :woke {
    while not tasks.is_canceled() and Disk.size(file) is :ok(size) and size - synced >= sync_step {
      synced = size
      _ = tasks.uncanceled(forever, () => Disk.sync_yielding(file, false))
    }
  }
}
