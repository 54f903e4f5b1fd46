// The everyday commands, run on a simulated machine. end_to_end/ has a file for each other subject.
import file_details
import unix
import server/scenarios {
  CommandResult, check_all_or_nothing, main_host, read_file, read_file_bytes, remove_file,
  run_command, start_command, write_file,
}
import ./end_to_end/faults { at_each_failing_call, at_each_file_operation }
import ./end_to_end/machine {
  each_save, failure, names_on_disk, pack_ramp, ramp, result_of, run_into, with_tool,
}

test "pack prints the recipe, and the packed file carries it" with scenarios {
  with_tool(() => {
    expect run_command("pack in p --recipe delta:2:1,split:2")
      == CommandResult { stderr: "recipe: delta:2:1,split:2\n2,001 -> 453 bytes (4.42x)\n" }
    expect run_command("show p")
      == CommandResult { stdout: "recipe: delta:2:1,split:2\noriginal: 2,001 bytes\n" }
    expect run_command("unpack p out") == CommandResult {}
    expect read_file_bytes("out") == ramp()
  })
}

test "find lists the best chains beside no filter, and pack uses the winner" with scenarios {
  with_tool(() => {
    // Two differences leave only three bytes that aren't 0.
    report = """
      tried 172 chains on a sample of 2,001 bytes
               13  delta:2:1,delta:1:2
               13  delta:2:1,delta:2:1
            2,002  none
      recipe: delta:2:1,delta:1:2

      """
    expect run_command("find in --beam 2") == CommandResult { stdout: report }
    expect run_command("pack in p --beam 2")
      == CommandResult { stderr: "recipe: delta:2:1,delta:1:2\n2,001 -> 69 bytes (29.00x)\n" }
    expect run_command("unpack p out") == CommandResult {}
    expect read_file_bytes("out") == ramp()
  })
}

test "find gives a tie to the shorter chain" with scenarios {
  with_tool(() => {
    write_file("in", List.filled_by(640, i => u8('0' + i % 64)))
    report = """
      tried 141 chains on a sample of 640 bytes
               34  delta:1:1
               34  delta:1:1,split:2
              525  none
      recipe: delta:1:1

      """
    expect run_command("find in -b 2") == CommandResult { stdout: report }
  })
}

test "an empty file" with scenarios {
  with_tool(() => {
    write_file("in", "")
    expect run_command("find in -b 1").stdout
      .ends_with(" 0 bytes\n          0  none\nrecipe: none\n")
    expect run_command("pack in p")
      == CommandResult { stderr: "recipe: none\n0 -> 48 bytes (0.00x)\n" }
    expect run_command("unpack p old") == CommandResult {}
    expect read_file("old") == ""
  })
}

test "any file comes back through any recipe" (bytes: List<u8>, recipe: Recipe) with scenarios {
  with_tool(() => {
    write_file("in", bytes)
    packing = run_command("pack in p --recipe {recipe}")
    expect packing.exit_code == 0
    expect run_command("unpack p out") == CommandResult {}
    expect read_file_bytes("out") == bytes

    for out in ["link", "-"] {
      expect run_into(out, "pack in --recipe {recipe}") == packing
      expect read_file_bytes("old") == read_file_bytes("p")
      expect run_into(out, "unpack p") == CommandResult {}
      expect read_file_bytes("old") == bytes
    }
  })
}

test "unpack reads and writes the standard streams" with scenarios {
  with_tool(() => {
    expect run_command("pack old p -r swap:2").exit_code == 0
    input = read_file_bytes("p") else panic("pack succeeded")
    expect run_command("unpack - -", input) == CommandResult { stdout: "old" }
  })
}

test "whatever fails, the output is the old file or the whole new one" with scenarios {
  command = each(
    "pack in old -r bits",
    "pack in link -r bits",
    "unpack p old",
    "unpack p link",
    "unpack p old --from 5 --length 9",
  )
  with_tool(() => {
    _ = pack_ramp()
    check_all_or_nothing(command)
  })
}

test "an output outlasts runs that fail, and is replaced by the next that succeeds" with scenarios {
  scan = "scan 12\n0105 0210 0315 0420\n0106 0211 0316 0421\n"
  with_tool(() => {
    write_file("in", scan)
    expect run_command("pack in old -r delta:4:32768,split:4").exit_code == 0
    expect run_command("show old")
      == CommandResult { stdout: "recipe: delta:4:32768,split:4\noriginal: 48 bytes\n" }

    expect run_command("pack missing old") == failure(2, "\"missing\": no such file or folder")
    expect run_command(
      "unpack - old",
      "this is not a packed file, though it is longer than a header\n",
    ) == failure(1, "can't read the input: it isn't a packed file")
    expect run_command("unpack old -") == CommandResult { stdout: scan }

    write_file("in", "")
    expect run_command("pack in old --parts").exit_code == 0
    expect run_command("show old") == CommandResult { stdout: "recipe: none\noriginal: 0 bytes\n" }
    expect run_command("unpack old -") == CommandResult {}
  })
}

const in_place = "the new output is in place, whole"

test "if the output's folder can't be synced, the message says that it's in place" with scenarios {
  (command, out) = (each("pack in -r delta:2:1,split:2", "unpack p"), each("old", "link", "new"))
  with_tool(() => {
    whole = pack_ramp()

    // The file itself is synced first.
    main_host().edit_disk(disk => { disk.syncs_before_failure = 1 })
    expect run_into(out, command) == failure(
      2,
      "\"{out}\": the system reported an error, but {in_place}, and may not survive a power cut",
    )
    made = read_file_bytes(if out == "link" { "old" } else { out })
    expect made == if command.starts_with("pack") { whole } else { ramp() }
  })
}

// Checks that "old" is what a run said that it is.
fn check_report(run: CommandResult, before: Text?, whole: List<u8>?) {
  if run.exit_code == 0 or run.stderr.contains(in_place) {
    expect read_file_bytes("old") == whole
  } else if run.stderr.contains("may be the old one or the whole new one") {
    expect read_file("old") == before or read_file_bytes("old") == whole
  } else {
    expect read_file_bytes("old") == before.map(text => text.bytes.list())
  }
}

test "whichever calls on the disk fail, a run leaves the output as it was, or says that it didn't"
    with scenarios {
  (command, before) = (each_save(), each<Text?>("old", none))

  // After the first, the next call may fail too, or a later one, or all the rest.
  later = each<List<Int>>([], [0], [1], [3], List.filled(50, 0))
  with_tool(() => {
    _ = pack_ramp()
    expect run_command(command).exit_code == 0
    whole = read_file_bytes("old")
    at_each_failing_call(
      command,
      later,
      prepare: () => {
        write_file("old", before else "")
        if before is none { remove_file("old") }
      },
      check: saving => {
        expect saving.exit_code is 0 | 2
        check_report(saving, before, whole)
      },
    )
  })
}

test "Ctrl-C while unpacking leaves no draft behind" with scenarios {
  with_tool(() => {
    good = pack_ramp()
    names = names_on_disk()
    unpacking = start_command("unpack - old")
    unpacking.type_bytes(good[..100])
    expect unpacking.wait_for_exit(1s) is none

    unpacking.signal(:int)
    expect unpacking.wait_for_exit(1s) == 130
    expect names_on_disk() == names and read_file("old") == "old"
  })
}

test "wherever a signal stops a command, it leaves the old output or the new one, and nothing else"
    with scenarios {
  command = each("pack in old -b 1", "pack in link -b 1", "unpack p old", "unpack p link")
  signal = each(unix.SignalKind.int, :term, :hup)
  with_tool(() => {
    _ = pack_ramp()
    expect run_command(command).exit_code == 0
    (names, whole) = (names_on_disk(), read_file_bytes("old"))
    at_each_file_operation(
      command,
      prepare: () => write_file("old", "old"),
      meanwhile: process => process.signal(signal),
      check: (process, was_sent) => {
        expect names_on_disk() == names
        expect process.exit_code() == if was_sent { Int(signal.exit_code()) } else { 0 }
        check_report(result_of(process), "old", whole)
      },
    )
  })
}

fn set_mode(name: Str, mode: Int) {
  main_host()
    .run_function(() => file_details.chmod("./{name}", mode) catch _ { panic("it exists") })
}

fn metadata(name: Str) -> unix.Metadata? {
  main_host().run_function(() => file_details.metadata("./{name}", false) catch _ { none })
}

fn mode_of(name: Str) -> Int? { metadata(name)?.mode }

test "a private file stays private if it's packed in parts" with scenarios {
  with_tool(() => {
    set_mode("in", 0o600)
    expect run_command("pack in p {each("-r none/1=auto -b 1", "-p -b 1")}").exit_code == 0
    expect run_command("unpack p out") == CommandResult {}
    expect mode_of("p") == 0o600 and mode_of("out") == 0o600
  })
}

test "a private file packs and unpacks to a private one" with scenarios {
  with_tool(() => {
    set_mode("in", 0o600)
    _ = pack_ramp()
    expect mode_of("p") == 0o600
    expect run_command("unpack p out") == CommandResult {}
    expect mode_of("out") == 0o600
    expect run_command("unpack p piece --from 5") == CommandResult {}
    expect mode_of("piece") == 0o600
  })
}

// Packs "in", and gives both files this mode. With "old" gone, "link" leads to a new file too.
fn prepare_new_output(mode: Int) {
  _ = pack_ramp()
  for name in ["in", "p"] { set_mode(name, mode) }
  remove_file("old")
}

test "a new output has the usual permissions, less those that the input denies to other people" (
  bits: u16,
  mask: u8,
) with scenarios {
  (command, mode, umask) = (each_save(), Int(bits % 0o1000) | 0o400, Int(mask % 0o100))
  with_tool(() => {
    main_host().edit_disk(disk => { disk.default_umask = umask })
    prepare_new_output(mode)
    expect run_command(command).exit_code == 0

    shared_bits = [0o040, 0o020, 0o004, 0o002].filter(bit => mode & bit != 0 and umask & bit == 0)
    expect mode_of("old") == 0o600 + shared_bits.sum()
  })
}

fn set_group(name: Str, group: Int) {
  main_host()
    .run_function(() => file_details.chown("./{name}", none, group) catch _ { panic("it exists") })
}

// What someone who doesn't own a file may do with it, if they're in these groups.
fn rights(file: unix.Metadata, groups: [Int]) -> Int {
  if groups.has(file.group) { (file.mode >> 3) & 7 } else { file.mode & 7 }
}

// Whether nobody gains a right by any file on the disk, hidden ones included.
fn admits_nobody_new(input: unix.Metadata) -> Bool {
  people: List<List<Int>> = [[], [0], [1], [0, 1]]
  names_on_disk().filter(name => not name.starts_with("\0")).filter_map(metadata).all(file => {
    people.all(groups => rights(file, groups) & ~rights(input, groups) == 0)
  })
}

// A new file is in my own group, which is 0, unless its folder is set-group-ID. The fake disk has
// no ACLs, so test/round_trips.py tries those.
fn prepare_groups(mode: Int, input_group: Int, folder_group: Int?) -> unix.Metadata {
  prepare_new_output(mode)
  for name in ["in", "p"] { set_group(name, input_group) }
  if folder_group is not none {
    main_host().run_function(() => share_folder(folder_group) catch _ { panic("it exists") })
  }

  main_host().edit_disk(disk => { disk.default_umask = 0 })
  metadata("in") else panic("it exists")
}

fn share_folder(group: Int?) {
  file_details.chown(".", none, group)
  file_details.chmod(".", 0o2755)
}

test "whatever the mode and the groups, a new output gives nobody more, and takes no more away"
    with scenarios {
  (command, input_group, folder_group) = (each_save(), each(0, 1), each<Int?>(none, 1))
  with_tool(() => {
    for group_rights in [0, 2, 4, 7] {
      for other_rights in [0, 3, 4, 6] {
        mode = 0o600 + 8 * group_rights + other_rights
        input = prepare_groups(mode, input_group, folder_group)
        expect run_command(command).exit_code == 0 and admits_nobody_new(input)

        made = metadata("old") else panic("it was saved")
        expect made.group == (folder_group else 0)
        both = group_rights & other_rights & 6
        expect made.mode
          == if made.group == input_group { mode & 0o666 } else { 0o600 + 0o11 * both }
      }
    }
  })
}

test "at no point does anybody gain a right by an unfinished output in another group"
    with scenarios {
  (command, mode) = (each_save(), each(0o640, 0o604))
  (input_group, folder_group) = each<(Int, Int?)>((1, none), (0, 1))
  with_tool(() => {
    input = prepare_groups(mode, input_group, folder_group)
    at_each_file_operation(
      command,
      prepare: () => { _ = prepare_groups(mode, input_group, folder_group) },
      meanwhile: _ => { expect admits_nobody_new(input) },
      check: (saving, _) => { expect saving.exit_code() == 0 },
    )
  })
}

// Hidden files included. The fake disk also lists one that was removed while it was open, under a
// name that begins with NUL, but nobody can reach that.
fn is_all_private() -> Bool {
  names_on_disk().all(name => name.starts_with("\0") or mode_of(name) == 0o600)
}

test "at no point is a private file's output open to others, even unfinished" with scenarios {
  command = each_save()
  with_tool(
    () => at_each_file_operation(
      command,
      prepare: () => prepare_new_output(0o600),
      meanwhile: _ => { expect is_all_private() },
      check: (saving, _) => { expect saving.exit_code() == 0 and is_all_private() },
    )
  )
}

test "whichever call on the disk fails, no output of a private file is open to others"
    with scenarios {
  command = each_save()
  with_tool(
    () => at_each_failing_call(
      command,
      later: [],
      prepare: () => prepare_new_output(0o600),
      check: _ => { expect is_all_private() },
    )
  )
}

test "whenever the input or the old output is removed, a new output is still private"
    with scenarios {
  (command, removed) = (each_save(), each(["old"], ["in", "p"]))
  with_tool(
    () => at_each_file_operation(
      command,
      prepare: () => {
        prepare_new_output(0o600)
        if removed.has("old") {
          write_file("old", "old")
          set_mode("old", 0o600)
        }
      },
      meanwhile: _ => for name in removed { remove_file(name) },
      check: (_, _) => { expect is_all_private() },
    )
  )
}

test "a new output can go in a folder that can't be listed" with scenarios {
  command = each_save()
  with_tool(() => {
    prepare_new_output(0o600)
    main_host().run_function(() => file_details.chmod(".", 0o300) catch _ { panic("it exists") })
    expect run_command(command).exit_code == 0 and mode_of("old") == 0o600
  })
}
