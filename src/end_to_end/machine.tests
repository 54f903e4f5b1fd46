// Helpers that run the real main on a simulated machine, for main.tests and the tests in this
// folder.
import file_details
import server/scenarios {
  CommandResult, HostProcess, main_host, read_file_bytes, run_command, start_command, write_file,
}
import ../main

// 1,000 16-bit readings that rise by 259, and a leftover byte.
pub fn ramp() -> List<u8> {
  var bytes = List<u8>()
  for i in 0..1000 { bytes.put_le16(u16.wrap(259 * i)) }
  bytes + [42]
}

pub const seven_readings = "0010 0020 0030 0040 0050 0060 0070\n"

pub const run_log = "run 7\n0010 0020 0030 0040 0050 0060 0070\ndone\n"

fn make_link() -> u8 {
  file_details.make_symlink("old", "link") catch _ { return 1 }
  0
}

// Runs a scene in which "in" holds the ramp, "old" holds "old", and "link" leads to "old".
pub fn with_tool(scene: fn()) {
  scenarios.run(
    main.main,
    autostart: false,
    files: [("in", ramp()), ("old", "old")],
    other_programs: _ => make_link(),
    () => {
      expect run_command("", program: "ln") == CommandResult {}
      scene()
    },
  )
}

pub const outputs: List<Text> = ["old", "link", "-"]

// Runs a command with one of those outputs. What it streams goes to "old" too, if it succeeds.
pub fn run_into(out: Str, command: Str, input: [u8] = []) -> CommandResult {
  if out != "-" { return run_command("{command} {out}", input) }
  process = start_command("{command} -", piped_input: input)
  _ = process.wait_for_exit(10m)
  keep_streamed(process)
}

// The result of a command that has ended.
pub fn result_of(process: HostProcess) -> CommandResult {
  exit_code = process.exit_code() else panic("it has ended")
  CommandResult { exit_code, stdout: process.stdout(), stderr: process.stderr() }
}

// The same, but if it succeeded, its standard output goes to "old" instead.
pub fn keep_streamed(process: HostProcess) -> CommandResult {
  if process.exit_code() == 0 { write_file("old", process.stdout_bytes()) }
  CommandResult { ..result_of(process), stdout: "" }
}

pub fn failure(exit_code: Int, message: Str) -> CommandResult {
  CommandResult { exit_code, stderr: "refilter: {message}\n" }
}

// Packs these bytes from "in" to "p", and returns the packed file.
pub fn packed_with(bytes: [u8], options: Str) -> List<u8> {
  write_file("in", bytes)
  expect run_command("pack in p {options}").exit_code == 0
  read_file_bytes("p") else panic("pack succeeded")
}

pub fn pack_ramp() -> List<u8> { packed_with(ramp(), "--recipe delta:2:1,split:2") }

pub fn pack_run_log() -> List<u8> {
  packed_with(run_log, "-r none/6=delta:1:5,split:5/21=delta:2:1,bits/41=swap:2")
}

// Each command that saves, by name and through a link, to "old".
pub fn each_save() -> Text {
  "{each("pack in -r bits", "unpack p")} {each("old", "link")}"
}

// Every name on the disk, hidden ones included.
pub fn names_on_disk() -> List<Text> { main_host().edit_disk(disk => disk.files.keys().sorted()) }
