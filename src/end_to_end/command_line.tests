// Command lines that are refused, and the help.
import server/scenarios { read_file, read_file_bytes, run_command }
import ./machine { failure, names_on_disk, pack_run_log, ramp, with_tool }

test "mistakes on the command line" with scenarios {
  with_tool(() => {
    expect run_command("pack x p -r none") == failure(2, "\"x\": no such file or folder")
    expect run_command("pack in p -r split:1").exit_code == 2
    expect run_command("pack in p --beam 0").exit_code == 2
    expect read_file("p") is none

    for command in [
      "pack in ./in",
      "pack in ./in -r none",
      "unpack in in",
      "pack old link",
      "unpack link old",
    ] {
      expect run_command(command) == failure(2, "the output would overwrite the input")
    }

    expect read_file_bytes("in") == ramp()
  })
}

test "--parts can't be given with a recipe" with scenarios {
  with_tool(() => {
    expect run_command("pack in p {each("--parts -r none", "--recipe auto -p")}")
      == failure(2, "--parts can't be used with --recipe (see --help)")
    expect read_file("p") is none
  })
}

test "a start that doesn't rise, or a seventh filter, is a bad command line" with scenarios {
  recipe = each("none/20=bits/20=swap:2", "bits,bits,bits,bits,bits,bits,bits")
  with_tool(() => {
    refusal = run_command("pack in p -r {recipe}")
    expect refusal.exit_code == 2 and refusal.stdout == "" and read_file("p") is none
    expect refusal.stderr.starts_with("refilter: --recipe must be")
  })
}

test "a mistyped beam is refused before any work, even with a recipe" with scenarios {
  with_tool(() => {
    for command in ["pack in new -b 100000 -r none", "find in --beam 1025"] {
      refusal = run_command(command)
      expect refusal.exit_code == 2 and refusal.stdout == "" and read_file("new") is none
      expect refusal.stderr.contains("beam") and refusal.stderr.contains("1024")
    }
  })
}

fn each_beam_option() -> Str {
  each("pack in new -r none -b", "pack in new --beam", "find in -b", "find in --beam")
}

test "no command takes a beam above 1,024, however large" (excess: u16, zeros: u8) with scenarios {
  beam = "{1025 + Int(excess)}{"0".repeat(Int(zeros % 32))}"
  command = "{each_beam_option()} {beam}"
  with_tool(() => {
    names = names_on_disk()
    expect run_command(command) == failure(2, "--beam must be 1 to 1024 (see --help)")
    expect names_on_disk() == names
  })
}

// The widest search is too slow to simulate, so test/search.py runs it.
test "the narrowest and the widest beam are allowed" with scenarios {
  with_tool(() => {
    expect run_command("pack in p -r none --beam {each(1, 1024)}").exit_code == 0
  })
}

test "the help names both options for a range" with scenarios {
  with_tool(() => {
    help = run_command(each("--help", "unpack --help")).stdout
    expect help.contains("--from") and help.contains("--length")
  })
}

test "a range's numbers are decimal digits alone" with scenarios {
  option = each("--from", "--length")
  with_tool(() => {
    _ = pack_run_log()
    for text in ["1k", "", "+4", "-4", "-0", "0x10", "1_0", "1,000", "4.0", "1e1", "٤"] {
      expect run_command("unpack p new {option}={text}")
        == failure(2, "{option} must be a number of bytes, in decimal digits (see --help)")
    }

    expect run_command("unpack p - --from 4 --length 1k").exit_code == 2
    expect read_file("new") is none
  })
}
