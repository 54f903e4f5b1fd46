import cli
import io
import system
import ./chains { Chain }
import ./costs { Plan }
import ./findings { Trial }
import ./output
import ./packed { Damaged, Header }
import ./packing
import ./permissions
import ./planning
import ./processor { Vectors }
import ./ranges { Range }
import ./recipes { Recipe }
import ./sampling
import ./search
import ./unpacking

// Finds the chain of reversible filters that makes a raw numeric file compress best.
// PACKED and OUT may be -, for standard input and output.
type Command =
  | find(file: cli.File, FindOptions)                       // print the best chains for a file
  | pack(file: cli.File, out: cli.FileOrDash, PackOptions)  // filter and compress a file
  // restore the original, or just the bytes that --from and --length choose
  | unpack(packed: cli.FileOrDash, out: cli.FileOrDash, UnpackOptions)
  | show(packed: cli.FileOrDash)  // print the recipe that a packed file carries

// This is read from its text, so that even a number that's too large for an Int is told the limit.
data Beam { width: search.BeamWidth }

Beam is Shown {
  fn text(self) -> Text { "{@width}" }
}

Beam is FromText {
  misfit = "must be 1 to 1024"

  fn read(text: Str) -> Beam? { Beam { width: try search.BeamWidth.of(try text.to_int()) } }
}

const default_beam = Beam { width: 8 }

data FindOptions {
  beam: Beam = default_beam,  // how many chains to keep in each round, from 1 to 1024
  parts: Bool,                // only print the recipe and the size that pack --parts would give
}

data PackOptions {
  beam: Beam = default_beam,  // how many chains to keep in each round, from 1 to 1024
  parts: Bool,                // find the parts of the file that need chains of their own

  // use this chain, such as delta:2:1,split:2, or one for each part of the file, as in
  // CHAIN/START=CHAIN/START=CHAIN, where a START is a byte offset, and a CHAIN may be auto, to
  // search for it in just that part
  recipe: Recipe?,
} where not parts or recipe is none, "--parts can't be used with --recipe"

// It may have any number of digits. One that's too large for a size is past the end of every file.
data ByteCount { bytes: Size }

ByteCount is Shown {
  fn text(self) -> Text { "{@bytes}" }
}

ByteCount is FromText {
  misfit = "must be a number of bytes, in decimal digits"

  fn read(text: Str) -> ByteCount? { ByteCount { bytes: try text.bytes.parse_size_clamped() } }
}

data UnpackOptions {
  // the offset in the original of the first byte to write, counting from 0
  from: ByteCount = ByteCount { bytes: 0 },

  length: ByteCount?,  // the most bytes to write (all the rest by default)
}

Command is cli.Cli
FindOptions is cli.Cli { beam as "-b --beam N", parts as "-p --parts" }

PackOptions is cli.Cli {
  beam as "-b --beam N", parts as "-p --parts", recipe as "-r --recipe RECIPE"
}

UnpackOptions is cli.Cli { from as "--from N", length as "--length N" }

table Refusal     | message: LogLine {
  output_is_input | "the output would overwrite the input"
  not_a_file      | "FILE has to be a regular file, since it's sampled before it's read"
}

type PastTheEnd { original_size: Size }

// Files are only changed by saving an output, which is all or nothing.
claim never uses files except [files.read, output.save_or_print, output.Draft.write_at]

fn open_raw(path: Path) -> io.File {
  file = io.open(path)
  if file.stat().kind is not :file { fail Refusal.not_a_file }
  file
}

// A path that's none is a standard stream, which the shell may have redirected to any file.
fn refuse_to_overwrite(input: Path?, out: Path?) {
  claim if succeeds { io.is_same_file never returned true }
  claim if succeeds and input is not none and out is not none { io.is_same_file returned false }
  claim if succeeds { io.is_same_file returned false or is_two_way returned true }

  from: Path = input else "/dev/stdin"
  if (input is none or out is none) and is_two_way(from) { return }
  if io.is_same_file(from, out else "/dev/stdout") { fail Refusal.output_is_input }
}

// One terminal or socket may well be both streams, since what's written to it isn't what's read.
fn is_two_way(path: Path) -> Bool {
  io.stat(path) is some(found) and found.kind is :char_device | :socket
}

fn find(path: Path, options: FindOptions) {
  claim never uses files except [files.read]

  refuse_to_overwrite(path, none)
  file = open_raw(path)
  if options.parts {
    plan = file.fail_if_changed(() => find_parts(file, options.beam))
    return io.write_stdout("{summary(plan.header, plan.size)}\n")
  }

  sample = file.fail_if_changed(() => {
    size = file.size()
    sampling.read_sample(file, size, 0, size)
  })

  found = search.run(sample, options.beam.width, Vectors.detect())

  sample_size = sample.sum(block => block.size).with_commas()
  var report = "tried {found.trials.size} chains on a sample of {sample_size} bytes\n"
  var rows = found.best(options.beam.width)
  rows.push_unique(Trial { chain: Chain {}, size: found.unfiltered_size })
  for row in rows {
    report.add("{row.size.with_commas().pad_start(11)}  {row.chain}\n")
  }

  io.write_stdout("{report}recipe: {found.winner.chain}\n")
}

fn pack(path: Path, out: Path?, options: PackOptions) {
  claim before output.save_or_print(saved) { refuse_to_overwrite(path, saved) returned _ }
  claim before output.save_or_print(_, given) { permissions.access_of returned given }

  // `unpack` refuses a file that has no trailer, so one that's written after the check vouches for
  // it, even on a stream.
  claim before packed.Digest.trailer(_) { packing.refuse_changed returned _ }

  refuse_to_overwrite(path, out)
  raw = open_raw(path)
  opened = raw.stat()

  // A search can't be canceled, so it has to be over before there's a draft to clean up.
  plan: Plan? = if options.parts { find_parts(raw, options.beam) } else { none }
  header =
    plan?.header else choose_header(raw, options.recipe else recipes.one_search, options.beam)
  expected = packing.Expected { stat: opened, packed_size: plan?.size }
  packed_size = output.save_or_print(
    out,
    permissions.access_of(raw),
    raw,
    fill: (take file, draft) => packing.pack(file, header, expected, draft),
    stream: (take file, write) => packing.pack_to_stream(file, header, expected, write),
  )

  // This goes to standard error, since the packed file may be on standard output.
  io.print_error(summary(header, packed_size))
}

fn choose_header(file: io.File, recipe: Recipe, beam: Beam) -> Header {
  size = file.size()
  recipe.header(size, (start, end) => {
    search.run(
      sampling.read_sample(file, size, start, end),
      beam.width,
      Vectors.detect(),
    ).winner.chain
  })
}

fn find_parts(file: io.File, beam: Beam) -> Plan {
  usual = choose_header(file, recipes.one_search, beam)
  planning.plan(file, usual.size(), usual.parts[0].chain, beam.width)
}

fn summary(header: Header, packed_size: Size) -> Text {
  "recipe: {Recipe.of(header)}\n{change_text(header.size(), packed_size)}"
}

fn change_text(before: Int, after: Int) -> Text {
  ratio = F64(before) / F64(after)
  "{before.with_commas()} -> {after.with_commas()} bytes ({ratio.to_fixed(2)}x)"
}

// Also returns who may use it. That's taken from the open file, since by now its name could lead to
// another.
fn open_packed(path: Path?) -> (io.Reader, permissions.Access?) {
  file = io.open(path else return (io.stdin(), permissions.access_of_stdin()))
  access = permissions.access_of(file)
  (file.into_reader(), access)
}

fn unpack(path: Path?, out: Path?, options: UnpackOptions) {
  claim before output.save_or_print(saved) { refuse_to_overwrite(path, saved) returned _ }
  claim before output.save_or_print(_, given) {
    if path is none {
      permissions.access_of_stdin returned given
    } else {
      permissions.access_of returned given
    }
  }

  claim before output.save_or_print(_) { Range.inside returned some(_) }

  refuse_to_overwrite(path, out)
  var (input, access) = open_packed(path)
  header = unpacking.read_header(edit input)
  range = Range.inside(header.size(), options.from.bytes, options.length?.bytes)
    else fail PastTheEnd { original_size: header.size() }
  output.save_or_print(
    out,
    access,
    input,
    fill: (take frames, draft) => unpacking.unpack(frames, header, range, draft),
    stream: (take frames, write) => unpacking.unpack_to_stream(frames, header, range, write),
  )
}

fn show(path: Path?) {
  claim never uses files except [files.read]

  refuse_to_overwrite(path, none)
  var input = io.reader_or_stdin(path)
  header = unpacking.read_header(edit input)
  io.write_stdout("recipe: {Recipe.of(header)}\noriginal: {header.size().with_commas()} bytes\n")
}

fn run(command: Command) {
  match command {
    :find(file, options) => find(file.path(), options)
    :pack(file, out, options) => pack(file.path(), out.path(), options)
    :unpack(file, out, options) => unpack(file.path(), out.path(), options)
    :show(file) => show(file.path())
  }
}

fn report_too_late(late: output.TooLate) -> u8 {
  match late {
    :unsynced(error) => io.report(
      2,
      "refilter: {error}, but the new output is in place, whole, and may not survive a power cut",
    )
    :unsure(error) =>
      io.report(2, "refilter: {error}, and the output may be the old one or the whole new one")
    :signaled(signal) => {
      io.print_error("refilter: it was stopped, but the new output is in place, whole")
      Signals.exit_with_signal(signal)
      signal.exit_code()
    }
  }
}

fn main() -> u8 {
  command = cli.read<Command>("refilter") catch e { return cli.report(e) }
  run(command) catch e {
    return match e {
      Damaged(damage) =>
        io.report(1, "refilter: can't read the input: {system.unquoted_line(damage.text())}")
      Refusal(refusal) => io.report(2, "refilter: {refusal.message}")
      PastTheEnd(past) => {
        size = system.unquoted_line(past.original_size.with_commas())
        io.report(2, "refilter: --from is past the end of the original, which has {size} bytes")
      }
      output.TooLate(late) => report_too_late(late)
      io.Error(error) => io.report(2, "refilter: {error}")
    }
  }

  0
}
