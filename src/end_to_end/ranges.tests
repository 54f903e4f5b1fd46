// Unpacking just a range of the original.
import server/scenarios { CommandResult, read_file, read_file_bytes, run_command, write_file }
import ../chains { Chain }
import ./format { from_hex, old_header, three_frames }
import ./machine {
  failure, names_on_disk, outputs, pack_run_log, packed_with, ramp, run_into, run_log, with_tool,
}

test "a range gives just its bytes, and stops at the end of the original" with scenarios {
  with_tool(() => {
    input = pack_run_log()
    for (options, wanted) in [
      ("--from 11 --length 4", "0020"),
      ("--length 27 --from 16", "0030 0040 0050 0060 0070\ndo"),
      ("--length 6", "run 7\n"),
      ("--from 41", "done\n"),
      ("--from 36 --length 5000000000", "0070\ndone\n"),
      ("--from {"0".repeat(40)}36 --length {"9".repeat(40)}", "0070\ndone\n"),
      ("--from 46", ""),
      ("--from 11 --length 0", ""),
    ] {
      expect run_command("unpack p - {options}") == CommandResult { stdout: wanted }
      expect run_command("unpack - - {options}", input) == CommandResult { stdout: wanted }
      for out in ["old", "link"] {
        write_file("old", "old")
        expect run_command("unpack p {out} {options}") == CommandResult {}
        expect read_file("old") == wanted
      }
    }
  })
}

test "ranges that follow one another give any file back, through any parts" (
  bytes: List<u8>,
  parts: List<(u8, Chain)>,
  lengths: List<u8>,
) with scenarios {
  var recipe = "none", start = 0
  for (gap, chain) in parts.first_items(4) {
    start += 1 + gap % 16
    recipe.add("/{start}={chain}")
  }

  out = each(outputs)
  with_tool(() => {
    _ = packed_with(bytes, "-r {recipe}")
    var from = 0
    for length in lengths.first_items(3).map(n => Int(n % 24)) {
      expect run_into(out, "unpack p --from {from} --length {length}") == CommandResult {}
      wanted = bytes[from..].first_items(length)
      expect read_file_bytes("old") == wanted.list()
      from += wanted.size
    }

    expect run_into(out, "unpack p --from {from}") == CommandResult {}
    expect read_file_bytes("old") == bytes[from..].list()
  })
}

test "a range of an old file can cross its blocks" with scenarios {
  with_tool(() => {
    write_file("p", from_hex(old_header + three_frames.join("")))
    expect run_into(each(outputs), "unpack p --from 524286 --length 5") == CommandResult {}
    expect read_file("old") == "''aaa"
  })
}

test "--from past the end gives the original's size, and writes nothing" with scenarios {
  with_tool(() => {
    for (original, from, size) in [
      (run_log.bytes.list(), "47", "46"),
      (ramp(), "2002 --length 0", "2,001"),
      (ramp(), "9".repeat(40), "2,001"),
      ([], "1", "0"),
    ] {
      _ = packed_with(original, "-r none")
      names = names_on_disk()
      for out in ["old", "link", "new", "-"] {
        expect run_command("unpack p {out} --from {from}")
          == failure(2, "--from is past the end of the original, which has {size} bytes")
      }

      expect names_on_disk() == names and read_file("old") == "old"
    }
  })
}
