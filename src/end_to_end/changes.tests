// Files that change while they're searched or packed.
import server/scenarios {
  CommandResult, main_host, read_file, read_file_bytes, run_command, write_file,
}
import ../packed
import ./faults { at_each_file_operation }
import ./machine { failure, keep_streamed, outputs, result_of, with_tool }

const changed_meanwhile = failure(2, "\"in\": it has changed since it was read")

test "a file that changes meanwhile is packed as it was or as it is, or else refused"
    with scenarios {
  set_time_limit(120s)
  (out, size) = (each(outputs), packed.block_size + 2)
  (original, changed) = (List.filled(size, u8(1)), List.filled(size + each(-1, 0, 1), u8(2)))
  with_tool(() => {
    var refusals = 0
    at_each_file_operation(
      "pack in -r none {out}",
      prepare: () => {
        write_file("in", original)
        write_file("old", "old")
      },
      meanwhile: _ => write_file("in", changed),
      check: (process, _) => {
        packing = if out == "-" { keep_streamed(process) } else { result_of(process) }
        if packing.exit_code == 0 {
          expect run_command("unpack old back") == CommandResult {}
          expect read_file_bytes("back") == original or read_file_bytes("back") == changed
        } else {
          expect packing == changed_meanwhile and read_file("old") == "old"
          refusals += 1
        }
      },
    )

    // Even a change that keeps the size is noticed.
    expect refusals > 0
  })
}

// Nothing tells of this change but the bytes, as when they're written through a memory map.
fn change_silently(bytes: [u8]) {
  main_host().edit_disk(disk => { disk.files["in"] = bytes })
}

test "whenever a file changes unannounced, it's packed as it was or as it is, or else refused"
    with scenarios {
  // Each byte is a block, and there are more of them than are read at once.
  (original, changed) = ("a".repeat(18), "b".repeat(18))
  recipe = List.filled_by(17, i => "/{i + 1}=none").join("")
  command = "pack in {each("old", "-")} -r none{recipe}"
  with_tool(
    () => at_each_file_operation(
      command,
      prepare: () => {
        write_file("in", original)
        write_file("old", "old")
      },
      meanwhile: _ => change_silently(changed),
      check: (packing, was_changed) => {
        written = packing.stdout_bytes()
        unpacking =
          run_command("unpack {if written.is_empty() { "old" } else { "-" }} back", written)
        if packing.exit_code() == 0 {
          expect unpacking == CommandResult {}
          expect read_file("back") == original or read_file("back") == changed
        } else {
          expect was_changed
          expect packing.exit_code() == 2 and packing.stderr() == changed_meanwhile.stderr
          expect unpacking.exit_code == 1 and read_file("old") == "old"
        }
      },
    )
  )
}

test "--parts on a file that changes meanwhile gives its answer before or after, or refuses it"
    with scenarios {
  (command, changed) = (each("find in -p -b 1", "pack in p -p -b 1"), each("b", "abc").repeat(20))
  original = "ab".repeat(30)
  with_tool(() => {
    answers = [original, changed].map(text => {
      write_file("in", text)
      run_command(command)
    })

    at_each_file_operation(
      command,
      prepare: () => write_file("in", original),
      meanwhile: _ => write_file("in", changed),
      check: (process, _) => {
        expect answers.has(result_of(process)) or result_of(process) == changed_meanwhile
      },
    )
  })
}
