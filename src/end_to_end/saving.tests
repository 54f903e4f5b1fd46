// What becomes of the output if a run fails or is stopped by a signal.
import unix
import server/scenarios {
  CommandResult, check_all_or_nothing, main_host, read_file, read_file_bytes, remove_file,
  run_command, start_command, write_file,
}
import ./faults { at_each_failing_call, at_each_file_operation }
import ./machine {
  each_save, failure, names_on_disk, pack_ramp, ramp, result_of, run_into, with_tool,
}

test "whatever fails, the output is the old file or the whole new one" with scenarios {
  command = each(
    "pack in old -r bits",
    "pack in link -r bits",
    "unpack p old",
    "unpack p link",
    "unpack p old --from 5 --length 9",
  )
  with_tool(() => {
    _ = pack_ramp()
    check_all_or_nothing(command)
  })
}

test "an output outlasts runs that fail, and is replaced by the next that succeeds" with scenarios {
  scan = "scan 12\n0105 0210 0315 0420\n0106 0211 0316 0421\n"
  with_tool(() => {
    write_file("in", scan)
    expect run_command("pack in old -r delta:4:32768,split:4").exit_code == 0
    expect run_command("show old")
      == CommandResult { stdout: "recipe: delta:4:32768,split:4\noriginal: 48 bytes\n" }

    expect run_command("pack missing old") == failure(2, "\"missing\": no such file or folder")
    expect run_command(
      "unpack - old",
      "this is not a packed file, though it is longer than a header\n",
    ) == failure(1, "can't read the input: it isn't a packed file")
    expect run_command("unpack old -") == CommandResult { stdout: scan }

    write_file("in", "")
    expect run_command("pack in old --parts").exit_code == 0
    expect run_command("show old") == CommandResult { stdout: "recipe: none\noriginal: 0 bytes\n" }
    expect run_command("unpack old -") == CommandResult {}
  })
}

const in_place = "the new output is in place, whole"

test "if the output's folder can't be synced, the message says that it's in place" with scenarios {
  (command, out) = (each("pack in -r delta:2:1,split:2", "unpack p"), each("old", "link", "new"))
  with_tool(() => {
    whole = pack_ramp()

    // The file itself is synced first.
    main_host().edit_disk(disk => { disk.syncs_before_failure = 1 })
    expect run_into(out, command) == failure(
      2,
      "\"{out}\": the system reported an error, but {in_place}, and may not survive a power cut",
    )
    made = read_file_bytes(if out == "link" { "old" } else { out })
    expect made == if command.starts_with("pack") { whole } else { ramp() }
  })
}

// Checks that "old" is what a run said that it is.
fn check_report(run: CommandResult, before: Text?, whole: List<u8>?) {
  if run.exit_code == 0 or run.stderr.contains(in_place) {
    expect read_file_bytes("old") == whole
  } else if run.stderr.contains("may be the old one or the whole new one") {
    expect read_file("old") == before or read_file_bytes("old") == whole
  } else {
    expect read_file_bytes("old") == before.map(text => text.bytes.list())
  }
}

test "whichever calls on the disk fail, a run leaves the output as it was, or says that it didn't"
    with scenarios {
  (command, before) = (each_save(), each<Text?>("old", none))

  // After the first, the next call may fail too, or a later one, or all the rest.
  later = each<List<Int>>([], [0], [1], [3], List.filled(50, 0))
  with_tool(() => {
    _ = pack_ramp()
    expect run_command(command).exit_code == 0
    whole = read_file_bytes("old")
    at_each_failing_call(
      command,
      later,
      prepare: () => {
        write_file("old", before else "")
        if before is none { remove_file("old") }
      },
      check: saving => {
        expect saving.exit_code is 0 | 2
        check_report(saving, before, whole)
      },
    )
  })
}

test "Ctrl-C while unpacking leaves no draft behind" with scenarios {
  with_tool(() => {
    good = pack_ramp()
    names = names_on_disk()
    unpacking = start_command("unpack - old")
    unpacking.type_bytes(good[..100])
    expect unpacking.wait_for_exit(1s) is none

    unpacking.signal(:int)
    expect unpacking.wait_for_exit(1s) == 130
    expect names_on_disk() == names and read_file("old") == "old"
  })
}

test "wherever a signal stops a command, it leaves the old output or the new one, and nothing else"
    with scenarios {
  command = each("pack in old -b 1", "pack in link -b 1", "unpack p old", "unpack p link")
  signal = each(unix.SignalKind.int, :term, :hup)
  with_tool(() => {
    _ = pack_ramp()
    expect run_command(command).exit_code == 0
    (names, whole) = (names_on_disk(), read_file_bytes("old"))
    at_each_file_operation(
      command,
      prepare: () => write_file("old", "old"),
      meanwhile: process => process.signal(signal),
      check: (process, was_sent) => {
        expect names_on_disk() == names
        expect process.exit_code() == if was_sent { Int(signal.exit_code()) } else { 0 }
        check_report(result_of(process), "old", whole)
      },
    )
  })
}
