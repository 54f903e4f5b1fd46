// The everyday commands, run on a simulated machine. end_to_end/ has a file for each other subject.
import file_details
import unix
import server/scenarios {
  CommandResult, check_all_or_nothing, main_host, read_file, read_file_bytes, remove_file,
  run_command, start_command, write_file,
}
import ./end_to_end/faults { at_each_failing_call, at_each_file_operation }
import ./end_to_end/format {
  file_with_parts, from_hex, old_file_with_a_recipe, old_header, three_frames,
}
import ./end_to_end/machine {
  each_save, failure, keep_streamed, names_on_disk, outputs, pack_ramp, pack_run_log, packed_with,
  ramp, result_of, run_into, run_log, seven_readings, with_tool,
}

test "pack prints the recipe, and the packed file carries it" with scenarios {
  with_tool(() => {
    expect run_command("pack in p --recipe delta:2:1,split:2")
      == CommandResult { stderr: "recipe: delta:2:1,split:2\n2,001 -> 453 bytes (4.42x)\n" }
    expect run_command("show p")
      == CommandResult { stdout: "recipe: delta:2:1,split:2\noriginal: 2,001 bytes\n" }
    expect run_command("unpack p out") == CommandResult {}
    expect read_file_bytes("out") == ramp()
  })
}

test "find lists the best chains beside no filter, and pack uses the winner" with scenarios {
  with_tool(() => {
    // Two differences leave only three bytes that aren't 0.
    report = """
      tried 172 chains on a sample of 2,001 bytes
               13  delta:2:1,delta:1:2
               13  delta:2:1,delta:2:1
            2,002  none
      recipe: delta:2:1,delta:1:2

      """
    expect run_command("find in --beam 2") == CommandResult { stdout: report }
    expect run_command("pack in p --beam 2")
      == CommandResult { stderr: "recipe: delta:2:1,delta:1:2\n2,001 -> 69 bytes (29.00x)\n" }
    expect run_command("unpack p out") == CommandResult {}
    expect read_file_bytes("out") == ramp()
  })
}

test "find gives a tie to the shorter chain" with scenarios {
  with_tool(() => {
    write_file("in", List.filled_by(640, i => u8('0' + i % 64)))
    report = """
      tried 141 chains on a sample of 640 bytes
               34  delta:1:1
               34  delta:1:1,split:2
              525  none
      recipe: delta:1:1

      """
    expect run_command("find in -b 2") == CommandResult { stdout: report }
  })
}

test "an empty file" with scenarios {
  with_tool(() => {
    write_file("in", "")
    expect run_command("find in -b 1").stdout
      .ends_with(" 0 bytes\n          0  none\nrecipe: none\n")
    expect run_command("pack in p")
      == CommandResult { stderr: "recipe: none\n0 -> 48 bytes (0.00x)\n" }
    expect run_command("unpack p old") == CommandResult {}
    expect read_file("old") == ""
  })
}

test "any file comes back through any recipe" (bytes: List<u8>, recipe: Recipe) with scenarios {
  with_tool(() => {
    write_file("in", bytes)
    packing = run_command("pack in p --recipe {recipe}")
    expect packing.exit_code == 0
    expect run_command("unpack p out") == CommandResult {}
    expect read_file_bytes("out") == bytes

    for out in ["link", "-"] {
      expect run_into(out, "pack in --recipe {recipe}") == packing
      expect read_file_bytes("old") == read_file_bytes("p")
      expect run_into(out, "unpack p") == CommandResult {}
      expect read_file_bytes("old") == bytes
    }
  })
}

test "an old file with a recipe is refused if a byte is changed or added" with scenarios {
  with_tool(() => {
    var changed = old_file_with_a_recipe()
    changed[changed.size - 2] = '1'
    write_file("p", changed)
    expect run_command("unpack p - --length 0")
      == failure(1, "can't read the input: block 0 is damaged")

    write_file("p", old_file_with_a_recipe() + ['x'])
    expect run_command("unpack p new")
      == failure(1, "can't read the input: there's more data after its last block")
    expect read_file("new") is none
  })
}

test "neighbors with the same chain stay apart" with scenarios {
  text = "run 7\n0010 0020 0030 0040 0050 0060 0070\ndone\n"
  recipe = "none/6=delta:1:5,split:5/21=delta:1:5,split:5/41=swap:2"
  with_tool(() => {
    write_file("in", text)
    packing = run_command("pack in p --recipe {recipe}")
    expect packing.exit_code == 0 and packing.stderr.starts_with("recipe: {recipe}\n")
    expect run_command("show p")
      == CommandResult { stdout: "recipe: {recipe}\noriginal: 46 bytes\n" }
    expect run_command("unpack p -") == CommandResult { stdout: text }
  })
}

test "a start may have leading zeros, and one at the file's end is dropped" with scenarios {
  with_tool(() => {
    write_file("in", seven_readings)
    packing = run_command("pack in p -r swap:2/007=bits/035=split:5")
    expect packing.exit_code == 0 and packing.stdout == ""
    expect packing.stderr.starts_with("recipe: swap:2/7=bits\n")
    expect run_command("unpack p -") == CommandResult { stdout: seven_readings }
  })
}

test "any file comes back through any parts, which are no larger than when packed separately" (
  bytes: List<u8>,
  first: Recipe,
  others: List<(u8, Recipe)>,
) with scenarios {
  var recipe = "{first}", used = "{first}", start = 0, kept: List<(Int, Recipe)> = [(0, first)]
  for (gap, chain) in others.first_items(4) {
    start += 1 + gap % 16
    recipe.add("/{start}={chain}")
    if start >= bytes.size { continue }
    used.add("/{start}={chain}")
    kept.push((start, chain))
  }

  with_tool(() => {
    whole = packed_with(bytes, "-r {recipe}")
    expect run_command("show p").stdout.starts_with("recipe: {used}\n")
    expect run_into(each(outputs), "unpack p") == CommandResult {}
    expect read_file_bytes("old") == bytes
    expect packed_with(bytes, "-r {used}") == whole

    var separate = 0
    for i, (from, chain) in kept {
      to = if i + 1 < kept.size { kept[i + 1].0 } else { bytes.size }
      separate += packed_with(bytes[from..to], "-r {chain}").size
    }

    expect whole.size <= separate
  })
}

test "auto stands for the winner on its part's bytes alone" with scenarios {
  letters = List.filled_by(640, i => u8('0' + i % 64))
  with_tool(() => {
    recipe = "auto/3=auto/643=bits/647=swap:2/5000000000=auto"
    bytes = concat(["HDR", letters, "end\n"])
    searched = packed_with(bytes, "-b 1 -r {recipe}")
    expect run_command("show p")
      == CommandResult { stdout: "recipe: none/3=delta:1:1/643=bits\noriginal: 647 bytes\n" }
    expect packed_with(bytes, "-r none/3=delta:1:1/643=bits") == searched

    expect packed_with(ramp(), "-b 2 -r auto") == packed_with(ramp(), "-b 2")
  })
}

test "--parts can't be given with a recipe" with scenarios {
  with_tool(() => {
    expect run_command("pack in p {each("--parts -r none", "--recipe auto -p")}")
      == failure(2, "--parts can't be used with --recipe (see --help)")
    expect read_file("p") is none
  })
}

test "find --parts prints the recipe and the size, and writes no file" with scenarios {
  (text, sizes) = each((seven_readings, "35 -> 91 bytes (0.38x)"), ("", "0 -> 48 bytes (0.00x)"))
  with_tool(() => {
    write_file("in", text)
    names = names_on_disk()
    expect run_command("find in --parts") == CommandResult { stdout: "recipe: none\n{sizes}\n" }
    expect names_on_disk() == names
  })
}

test "--parts writes the baseline, or a file that's 1% smaller, just as find says" (
  steps: List<u8>,
  repeats: u8,
) with scenarios {
  var bytes = List<u8>(), reading = u16(0)
  for _ in 0..=repeats % 8 {
    for step in steps.first_items(40) {
      reading +%= u16(step)
      bytes.put_le16(reading)
    }
  }

  with_tool(() => {
    (unfiltered, usual) = (packed_with(bytes, "-r none"), packed_with(bytes, "-b 1"))
    baseline = if unfiltered.size <= usual.size { unfiltered } else { usual }
    found = run_command("find in -p -b 1")
    expect run_into(each("link", "-"), "pack in -p -b 1") == CommandResult { stderr: found.stdout }
    written = read_file_bytes("old") else panic("pack succeeded")
    expect written == baseline or 100 * written.size <= 99 * baseline.size
    expect packed_with(bytes, "-r {found.stdout.lines()[0].trim_prefix("recipe: ")}") == written
  })
}

test "a start that doesn't rise, or a seventh filter, is a bad command line" with scenarios {
  recipe = each("none/20=bits/20=swap:2", "bits,bits,bits,bits,bits,bits,bits")
  with_tool(() => {
    refusal = run_command("pack in p -r {recipe}")
    expect refusal.exit_code == 2 and refusal.stdout == "" and read_file("p") is none
    expect refusal.stderr.starts_with("refilter: --recipe must be")
  })
}

test "show checks the whole recipe, and waits for no block" with scenarios {
  with_tool(() => {
    var header = file_with_parts()[..80].list()
    showing = start_command("show -")
    showing.type_bytes(header[..50])
    expect showing.wait_for_exit(1s) is none
    showing.type_bytes(header[50..])
    expect showing.wait_for_exit(1s) == 0

    expect run_command("show -", header[..79]) == failure(1, "can't read the input: it's cut short")
    header[60] ^= 4
    expect run_command("show -", header)
      == failure(1, "can't read the input: its header is damaged")
  })
}

test "a damaged block's number counts through all the parts" with scenarios {
  with_tool(() => {
    var bytes = file_with_parts()
    bytes[bytes.size - 11] ^= 1
    expect run_into(each(outputs), "unpack -", bytes)
      == failure(1, "can't read the input: block 2 is damaged")
    expect read_file("old") == "old"
  })
}

test "unpack reads and writes the standard streams" with scenarios {
  with_tool(() => {
    expect run_command("pack old p -r swap:2").exit_code == 0
    input = read_file_bytes("p") else panic("pack succeeded")
    expect run_command("unpack - -", input) == CommandResult { stdout: "old" }
  })
}

test "a range gives just its bytes, and stops at the end of the original" with scenarios {
  with_tool(() => {
    input = pack_run_log()
    for (options, wanted) in [
      ("--from 11 --length 4", "0020"),
      ("--length 27 --from 16", "0030 0040 0050 0060 0070\ndo"),
      ("--length 6", "run 7\n"),
      ("--from 41", "done\n"),
      ("--from 36 --length 5000000000", "0070\ndone\n"),
      ("--from {"0".repeat(40)}36 --length {"9".repeat(40)}", "0070\ndone\n"),
      ("--from 46", ""),
      ("--from 11 --length 0", ""),
    ] {
      expect run_command("unpack p - {options}") == CommandResult { stdout: wanted }
      expect run_command("unpack - - {options}", input) == CommandResult { stdout: wanted }
      for out in ["old", "link"] {
        write_file("old", "old")
        expect run_command("unpack p {out} {options}") == CommandResult {}
        expect read_file("old") == wanted
      }
    }
  })
}

test "ranges that follow one another give any file back, through any parts" (
  bytes: List<u8>,
  parts: List<(u8, Recipe)>,
  lengths: List<u8>,
) with scenarios {
  var recipe = "none", start = 0
  for (gap, chain) in parts.first_items(4) {
    start += 1 + gap % 16
    recipe.add("/{start}={chain}")
  }

  out = each(outputs)
  with_tool(() => {
    _ = packed_with(bytes, "-r {recipe}")
    var from = 0
    for length in lengths.first_items(3).map(n => Int(n % 24)) {
      expect run_into(out, "unpack p --from {from} --length {length}") == CommandResult {}
      wanted = bytes[from..].first_items(length)
      expect read_file_bytes("old") == wanted.list()
      from += wanted.size
    }

    expect run_into(out, "unpack p --from {from}") == CommandResult {}
    expect read_file_bytes("old") == bytes[from..].list()
  })
}

test "a range of an old file can cross its blocks" with scenarios {
  with_tool(() => {
    write_file("p", from_hex(old_header + three_frames.join("")))
    expect run_into(each(outputs), "unpack p --from 524286 --length 5") == CommandResult {}
    expect read_file("old") == "''aaa"
  })
}

test "--from past the end gives the original's size, and writes nothing" with scenarios {
  with_tool(() => {
    for (original, from, size) in [
      (run_log.bytes.list(), "47", "46"),
      (ramp(), "2002 --length 0", "2,001"),
      (ramp(), "9".repeat(40), "2,001"),
      ([], "1", "0"),
    ] {
      _ = packed_with(original, "-r none")
      names = names_on_disk()
      for out in ["old", "link", "new", "-"] {
        expect run_command("unpack p {out} --from {from}")
          == failure(2, "--from is past the end of the original, which has {size} bytes")
      }

      expect names_on_disk() == names and read_file("old") == "old"
    }
  })
}

test "the help names both options for a range" with scenarios {
  with_tool(() => {
    help = run_command(each("--help", "unpack --help")).stdout
    expect help.contains("--from") and help.contains("--length")
  })
}

test "a range's numbers are decimal digits alone" with scenarios {
  option = each("--from", "--length")
  with_tool(() => {
    _ = pack_run_log()
    for text in ["1k", "", "+4", "-4", "-0", "0x10", "1_0", "1,000", "4.0", "1e1", "٤"] {
      expect run_command("unpack p new {option}={text}")
        == failure(2, "{option} must be a number of bytes, in decimal digits (see --help)")
    }

    expect run_command("unpack p - --from 4 --length 1k").exit_code == 2
    expect read_file("new") is none
  })
}

test "a damaged file is refused, and the output is left alone" with scenarios {
  with_tool(() => {
    good = pack_ramp()
    var bad_header = copy good, bad_block = copy good, bad_trailer = copy good
    bad_header[5] ^= 1
    bad_block[200] ^= 1
    bad_trailer[good.size - 1] ^= 1
    for (bytes, reason) in [
      (ramp(), "it isn't a packed file"),
      (bad_header, "its header is damaged"),
      (bad_block, "block 0 is damaged"),
      (bad_trailer, "it's damaged, or is a mix of packed files"),
      (good[..20].list(), "it's cut short"),
      (good[..40].list(), "it's cut short"),
      (good[..46].list(), "it's cut short"),
      (good[..good.size - 9].list(), "it's cut short"),
      (good[..good.size - 8].list(), "it's cut short"),
      (good[..good.size - 1].list(), "it's cut short"),
      (good + [0], "there's more data after its last block"),
    ] {
      write_file("p", bytes)
      refusal = failure(1, "can't read the input: {reason}")
      for out in ["old", "link", "new"] { expect run_command("unpack p {out}") == refusal }
      expect read_file("old") == "old" and read_file("new") is none

      printed = run_command("unpack - -", bytes)
      expect (printed.exit_code, printed.stderr) == (refusal.exit_code, refusal.stderr)
    }
  })
}

test "a byte that's changed anywhere is refused, whatever the range" with scenarios {
  options = each("--length 0", "--length 3", "--from 11 --length 4", "--from 46")
  with_tool(() => {
    good = pack_run_log()
    for at in 0..good.size {
      var bytes = copy good
      bytes[at] ^= 1
      for out in outputs {
        expect run_into(out, "unpack - {options}", bytes).exit_code == 1
      }
    }

    expect read_file("old") == "old"
  })
}

test "outside a range, a new file's trailer finds damage, and an old file's blocks are checked"
    with scenarios {
  (options, out) = (each("--length 0", "--from 262144 --length 3"), each(outputs))
  with_tool(() => {
    var bytes = file_with_parts()
    bytes[bytes.size - 11] ^= 1
    expect run_into(out, "unpack - {options}", bytes)
      == failure(1, "can't read the input: it's damaged, or is a mix of packed files")

    for number in [0, 2] {
      var frames = three_frames.map(from_hex)
      frames[number][9] ^= 1
      expect run_into(out, "unpack - {options}", from_hex(old_header) + frames.join([]))
        == failure(1, "can't read the input: block {number} is damaged")
    }

    expect read_file("old") == "old"
  })
}

test "a range is refused if the file is cut short or goes on" with scenarios {
  good = each(file_with_parts(), from_hex(old_header + three_frames.join("")))
  (out, command) = (each(outputs), "unpack - --length {each(0, 2)}")
  with_tool(() => {
    expect run_into(out, command, good[..good.size - 1])
      == failure(1, "can't read the input: it's cut short")
    expect run_into(out, command, good + [0])
      == failure(1, "can't read the input: there's more data after its last block")
    expect read_file("old") == "old"
  })
}

test "the start of one packed file joined to the rest of another is refused" with scenarios {
  with_tool(() => {
    first = packed_with("A".repeat(600_000), "-r none")
    second = packed_with("B".repeat(600_000), "-r none")
    edge = packed.entry_size + packed.frame_size(0, first[packed.entry_size..])
    write_file("p", concat([first[..edge], second[edge..]]))
    for out in ["old", "link", "new", "-"] {
      unpacking = run_command("unpack p {out}")
      expect unpacking.exit_code == 1
      expect unpacking.stderr.starts_with("refilter: can't read the input:")

      // Whether a range takes from one of them or from both.
      for range in ["--length 2", "--from 262143 --length 2", "--from 599999"] {
        piece = run_command("unpack p {out} {range}")
        expect (piece.exit_code, piece.stderr) == (1, unpacking.stderr)
      }
    }

    expect read_file("old") == "old" and read_file("new") is none
  })
}

const changed_meanwhile = failure(2, "\"in\": it has changed since it was read")

test "a file that changes meanwhile is packed as it was or as it is, or else refused"
    with scenarios {
  set_time_limit(120s)
  (out, size) = (each(outputs), packed.block_size + 2)
  (original, changed) = (List.filled(size, u8(1)), List.filled(size + each(-1, 0, 1), u8(2)))
  with_tool(() => {
    var refusals = 0
    at_each_file_operation(
      "pack in -r none {out}",
      prepare: () => {
        write_file("in", original)
        write_file("old", "old")
      },
      meanwhile: _ => write_file("in", changed),
      check: (process, _) => {
        packing = if out == "-" { keep_streamed(process) } else { result_of(process) }
        if packing.exit_code == 0 {
          expect run_command("unpack old back") == CommandResult {}
          expect read_file_bytes("back") == original or read_file_bytes("back") == changed
        } else {
          expect packing == changed_meanwhile and read_file("old") == "old"
          refusals += 1
        }
      },
    )

    // Even a change that keeps the size is noticed.
    expect refusals > 0
  })
}

// Nothing tells of this change but the bytes, as when they're written through a memory map.
fn change_silently(bytes: [u8]) {
  main_host().edit_disk(disk => { disk.files["in"] = bytes })
}

test "whenever a file changes unannounced, it's packed as it was or as it is, or else refused"
    with scenarios {
  // Each byte is a block, and there are more of them than are read at once.
  (original, changed) = ("a".repeat(18), "b".repeat(18))
  recipe = List.filled_by(17, i => "/{i + 1}=none").join("")
  command = "pack in {each("old", "-")} -r none{recipe}"
  with_tool(
    () => at_each_file_operation(
      command,
      prepare: () => {
        write_file("in", original)
        write_file("old", "old")
      },
      meanwhile: _ => change_silently(changed),
      check: (packing, was_changed) => {
        written = packing.stdout_bytes()
        unpacking =
          run_command("unpack {if written.is_empty() { "old" } else { "-" }} back", written)
        if packing.exit_code() == 0 {
          expect unpacking == CommandResult {}
          expect read_file("back") == original or read_file("back") == changed
        } else {
          expect was_changed
          expect packing.exit_code() == 2 and packing.stderr() == changed_meanwhile.stderr
          expect unpacking.exit_code == 1 and read_file("old") == "old"
        }
      },
    )
  )
}

test "--parts on a file that changes meanwhile gives its answer before or after, or refuses it"
    with scenarios {
  (command, changed) = (each("find in -p -b 1", "pack in p -p -b 1"), each("b", "abc").repeat(20))
  original = "ab".repeat(30)
  with_tool(() => {
    answers = [original, changed].map(text => {
      write_file("in", text)
      run_command(command)
    })

    at_each_file_operation(
      command,
      prepare: () => write_file("in", original),
      meanwhile: _ => write_file("in", changed),
      check: (process, _) => {
        expect answers.has(result_of(process)) or result_of(process) == changed_meanwhile
      },
    )
  })
}

test "mistakes on the command line" with scenarios {
  with_tool(() => {
    expect run_command("pack x p -r none") == failure(2, "\"x\": no such file or folder")
    expect run_command("pack in p -r split:1").exit_code == 2
    expect run_command("pack in p --beam 0").exit_code == 2
    expect read_file("p") is none

    for command in [
      "pack in ./in",
      "pack in ./in -r none",
      "unpack in in",
      "pack old link",
      "unpack link old",
    ] {
      expect run_command(command) == failure(2, "the output would overwrite the input")
    }

    expect read_file_bytes("in") == ramp()
  })
}

test "a mistyped beam is refused before any work, even with a recipe" with scenarios {
  with_tool(() => {
    for command in ["pack in new -b 100000 -r none", "find in --beam 1025"] {
      refusal = run_command(command)
      expect refusal.exit_code == 2 and refusal.stdout == "" and read_file("new") is none
      expect refusal.stderr.contains("beam") and refusal.stderr.contains("1024")
    }
  })
}

fn each_beam_option() -> Str {
  each("pack in new -r none -b", "pack in new --beam", "find in -b", "find in --beam")
}

test "no command takes a beam above 1,024, however large" (excess: u16, zeros: u8) with scenarios {
  beam = "{1025 + Int(excess)}{"0".repeat(Int(zeros % 32))}"
  command = "{each_beam_option()} {beam}"
  with_tool(() => {
    names = names_on_disk()
    expect run_command(command) == failure(2, "--beam must be 1 to 1024 (see --help)")
    expect names_on_disk() == names
  })
}

// The widest search is too slow to simulate, so test/round_trips.py runs it.
test "the narrowest and the widest beam are allowed" with scenarios {
  with_tool(() => {
    expect run_command("pack in p -r none --beam {each(1, 1024)}").exit_code == 0
  })
}

test "whatever fails, the output is the old file or the whole new one" with scenarios {
  command = each(
    "pack in old -r bits",
    "pack in link -r bits",
    "unpack p old",
    "unpack p link",
    "unpack p old --from 5 --length 9",
  )
  with_tool(() => {
    _ = pack_ramp()
    check_all_or_nothing(command)
  })
}

test "an output outlasts runs that fail, and is replaced by the next that succeeds" with scenarios {
  scan = "scan 12\n0105 0210 0315 0420\n0106 0211 0316 0421\n"
  with_tool(() => {
    write_file("in", scan)
    expect run_command("pack in old -r delta:4:32768,split:4").exit_code == 0
    expect run_command("show old")
      == CommandResult { stdout: "recipe: delta:4:32768,split:4\noriginal: 48 bytes\n" }

    expect run_command("pack missing old") == failure(2, "\"missing\": no such file or folder")
    expect run_command(
      "unpack - old",
      "this is not a packed file, though it is longer than a header\n",
    ) == failure(1, "can't read the input: it isn't a packed file")
    expect run_command("unpack old -") == CommandResult { stdout: scan }

    write_file("in", "")
    expect run_command("pack in old --parts").exit_code == 0
    expect run_command("show old") == CommandResult { stdout: "recipe: none\noriginal: 0 bytes\n" }
    expect run_command("unpack old -") == CommandResult {}
  })
}

const in_place = "the new output is in place, whole"

test "if the output's folder can't be synced, the message says that it's in place" with scenarios {
  (command, out) = (each("pack in -r delta:2:1,split:2", "unpack p"), each("old", "link", "new"))
  with_tool(() => {
    whole = pack_ramp()

    // The file itself is synced first.
    main_host().edit_disk(disk => { disk.syncs_before_failure = 1 })
    expect run_into(out, command) == failure(
      2,
      "\"{out}\": the system reported an error, but {in_place}, and may not survive a power cut",
    )
    made = read_file_bytes(if out == "link" { "old" } else { out })
    expect made == if command.starts_with("pack") { whole } else { ramp() }
  })
}

// Checks that "old" is what a run said that it is.
fn check_report(run: CommandResult, before: Text?, whole: List<u8>?) {
  if run.exit_code == 0 or run.stderr.contains(in_place) {
    expect read_file_bytes("old") == whole
  } else if run.stderr.contains("may be the old one or the whole new one") {
    expect read_file("old") == before or read_file_bytes("old") == whole
  } else {
    expect read_file_bytes("old") == before.map(text => text.bytes.list())
  }
}

test "whichever calls on the disk fail, a run leaves the output as it was, or says that it didn't"
    with scenarios {
  (command, before) = (each_save(), each<Text?>("old", none))

  // After the first, the next call may fail too, or a later one, or all the rest.
  later = each<List<Int>>([], [0], [1], [3], List.filled(50, 0))
  with_tool(() => {
    _ = pack_ramp()
    expect run_command(command).exit_code == 0
    whole = read_file_bytes("old")
    at_each_failing_call(
      command,
      later,
      prepare: () => {
        write_file("old", before else "")
        if before is none { remove_file("old") }
      },
      check: saving => {
        expect saving.exit_code is 0 | 2
        check_report(saving, before, whole)
      },
    )
  })
}

test "Ctrl-C while unpacking leaves no draft behind" with scenarios {
  with_tool(() => {
    good = pack_ramp()
    names = names_on_disk()
    unpacking = start_command("unpack - old")
    unpacking.type_bytes(good[..100])
    expect unpacking.wait_for_exit(1s) is none

    unpacking.signal(:int)
    expect unpacking.wait_for_exit(1s) == 130
    expect names_on_disk() == names and read_file("old") == "old"
  })
}

test "wherever a signal stops a command, it leaves the old output or the new one, and nothing else"
    with scenarios {
  command = each("pack in old -b 1", "pack in link -b 1", "unpack p old", "unpack p link")
  signal = each(unix.SignalKind.int, :term, :hup)
  with_tool(() => {
    _ = pack_ramp()
    expect run_command(command).exit_code == 0
    (names, whole) = (names_on_disk(), read_file_bytes("old"))
    at_each_file_operation(
      command,
      prepare: () => write_file("old", "old"),
      meanwhile: process => process.signal(signal),
      check: (process, was_sent) => {
        expect names_on_disk() == names
        expect process.exit_code() == if was_sent { Int(signal.exit_code()) } else { 0 }
        check_report(result_of(process), "old", whole)
      },
    )
  })
}

fn set_mode(name: Str, mode: Int) {
  main_host()
    .run_function(() => file_details.chmod("./{name}", mode) catch _ { panic("it exists") })
}

fn metadata(name: Str) -> unix.Metadata? {
  main_host().run_function(() => file_details.metadata("./{name}", false) catch _ { none })
}

fn mode_of(name: Str) -> Int? { metadata(name)?.mode }

test "a private file stays private if it's packed in parts" with scenarios {
  with_tool(() => {
    set_mode("in", 0o600)
    expect run_command("pack in p {each("-r none/1=auto -b 1", "-p -b 1")}").exit_code == 0
    expect run_command("unpack p out") == CommandResult {}
    expect mode_of("p") == 0o600 and mode_of("out") == 0o600
  })
}

test "a private file packs and unpacks to a private one" with scenarios {
  with_tool(() => {
    set_mode("in", 0o600)
    _ = pack_ramp()
    expect mode_of("p") == 0o600
    expect run_command("unpack p out") == CommandResult {}
    expect mode_of("out") == 0o600
    expect run_command("unpack p piece --from 5") == CommandResult {}
    expect mode_of("piece") == 0o600
  })
}

// Packs "in", and gives both files this mode. With "old" gone, "link" leads to a new file too.
fn prepare_new_output(mode: Int) {
  _ = pack_ramp()
  for name in ["in", "p"] { set_mode(name, mode) }
  remove_file("old")
}

test "a new output has the usual permissions, less those that the input denies to other people" (
  bits: u16,
  mask: u8,
) with scenarios {
  (command, mode, umask) = (each_save(), Int(bits % 0o1000) | 0o400, Int(mask % 0o100))
  with_tool(() => {
    main_host().edit_disk(disk => { disk.default_umask = umask })
    prepare_new_output(mode)
    expect run_command(command).exit_code == 0

    shared_bits = [0o040, 0o020, 0o004, 0o002].filter(bit => mode & bit != 0 and umask & bit == 0)
    expect mode_of("old") == 0o600 + shared_bits.sum()
  })
}

fn set_group(name: Str, group: Int) {
  main_host()
    .run_function(() => file_details.chown("./{name}", none, group) catch _ { panic("it exists") })
}

// What someone who doesn't own a file may do with it, if they're in these groups.
fn rights(file: unix.Metadata, groups: [Int]) -> Int {
  if groups.has(file.group) { (file.mode >> 3) & 7 } else { file.mode & 7 }
}

// Whether nobody gains a right by any file on the disk, hidden ones included.
fn admits_nobody_new(input: unix.Metadata) -> Bool {
  people: List<List<Int>> = [[], [0], [1], [0, 1]]
  names_on_disk().filter(name => not name.starts_with("\0")).filter_map(metadata).all(file => {
    people.all(groups => rights(file, groups) & ~rights(input, groups) == 0)
  })
}

// A new file is in my own group, which is 0, unless its folder is set-group-ID. The fake disk has
// no ACLs, so test/round_trips.py tries those.
fn prepare_groups(mode: Int, input_group: Int, folder_group: Int?) -> unix.Metadata {
  prepare_new_output(mode)
  for name in ["in", "p"] { set_group(name, input_group) }
  if folder_group is not none {
    main_host().run_function(() => share_folder(folder_group) catch _ { panic("it exists") })
  }

  main_host().edit_disk(disk => { disk.default_umask = 0 })
  metadata("in") else panic("it exists")
}

fn share_folder(group: Int?) {
  file_details.chown(".", none, group)
  file_details.chmod(".", 0o2755)
}

test "whatever the mode and the groups, a new output gives nobody more, and takes no more away"
    with scenarios {
  (command, input_group, folder_group) = (each_save(), each(0, 1), each<Int?>(none, 1))
  with_tool(() => {
    for group_rights in [0, 2, 4, 7] {
      for other_rights in [0, 3, 4, 6] {
        mode = 0o600 + 8 * group_rights + other_rights
        input = prepare_groups(mode, input_group, folder_group)
        expect run_command(command).exit_code == 0 and admits_nobody_new(input)

        made = metadata("old") else panic("it was saved")
        expect made.group == (folder_group else 0)
        both = group_rights & other_rights & 6
        expect made.mode
          == if made.group == input_group { mode & 0o666 } else { 0o600 + 0o11 * both }
      }
    }
  })
}

test "at no point does anybody gain a right by an unfinished output in another group"
    with scenarios {
  (command, mode) = (each_save(), each(0o640, 0o604))
  (input_group, folder_group) = each<(Int, Int?)>((1, none), (0, 1))
  with_tool(() => {
    input = prepare_groups(mode, input_group, folder_group)
    at_each_file_operation(
      command,
      prepare: () => { _ = prepare_groups(mode, input_group, folder_group) },
      meanwhile: _ => { expect admits_nobody_new(input) },
      check: (saving, _) => { expect saving.exit_code() == 0 },
    )
  })
}

// Hidden files included. The fake disk also lists one that was removed while it was open, under a
// name that begins with NUL, but nobody can reach that.
fn is_all_private() -> Bool {
  names_on_disk().all(name => name.starts_with("\0") or mode_of(name) == 0o600)
}

test "at no point is a private file's output open to others, even unfinished" with scenarios {
  command = each_save()
  with_tool(
    () => at_each_file_operation(
      command,
      prepare: () => prepare_new_output(0o600),
      meanwhile: _ => { expect is_all_private() },
      check: (saving, _) => { expect saving.exit_code() == 0 and is_all_private() },
    )
  )
}

test "whichever call on the disk fails, no output of a private file is open to others"
    with scenarios {
  command = each_save()
  with_tool(
    () => at_each_failing_call(
      command,
      later: [],
      prepare: () => prepare_new_output(0o600),
      check: _ => { expect is_all_private() },
    )
  )
}

test "whenever the input or the old output is removed, a new output is still private"
    with scenarios {
  (command, removed) = (each_save(), each(["old"], ["in", "p"]))
  with_tool(
    () => at_each_file_operation(
      command,
      prepare: () => {
        prepare_new_output(0o600)
        if removed.has("old") {
          write_file("old", "old")
          set_mode("old", 0o600)
        }
      },
      meanwhile: _ => for name in removed { remove_file(name) },
      check: (_, _) => { expect is_all_private() },
    )
  )
}

test "a new output can go in a folder that can't be listed" with scenarios {
  command = each_save()
  with_tool(() => {
    prepare_new_output(0o600)
    main_host().run_function(() => file_details.chmod(".", 0o300) catch _ { panic("it exists") })
    expect run_command(command).exit_code == 0 and mode_of("old") == 0o600
  })
}
