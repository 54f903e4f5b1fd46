// Packed files that are damaged, cut short or mixed.
import server/scenarios { read_file, run_command, start_command, write_file }
import ../packed
import ./format { file_with_parts, from_hex, old_file_with_a_recipe, old_header, three_frames }
import ./machine {
  failure, outputs, pack_ramp, pack_run_log, packed_with, ramp, run_into, with_tool,
}

test "a damaged file is refused, and the output is left alone" with scenarios {
  with_tool(() => {
    good = pack_ramp()
    var bad_header = copy good, bad_block = copy good, bad_trailer = copy good
    bad_header[5] ^= 1
    bad_block[200] ^= 1
    bad_trailer[good.size - 1] ^= 1
    for (bytes, reason) in [
      (ramp(), "it isn't a packed file"),
      (bad_header, "its header is damaged"),
      (bad_block, "block 0 is damaged"),
      (bad_trailer, "it's damaged, or is a mix of packed files"),
      (good[..20].list(), "it's cut short"),
      (good[..40].list(), "it's cut short"),
      (good[..46].list(), "it's cut short"),
      (good[..good.size - 9].list(), "it's cut short"),
      (good[..good.size - 8].list(), "it's cut short"),
      (good[..good.size - 1].list(), "it's cut short"),
      (good + [0], "there's more data after its last block"),
    ] {
      write_file("p", bytes)
      refusal = failure(1, "can't read the input: {reason}")
      for out in ["old", "link", "new"] { expect run_command("unpack p {out}") == refusal }
      expect read_file("old") == "old" and read_file("new") is none

      printed = run_command("unpack - -", bytes)
      expect (printed.exit_code, printed.stderr) == (refusal.exit_code, refusal.stderr)
    }
  })
}

test "an old file with a recipe is refused if a byte is changed or added" with scenarios {
  with_tool(() => {
    var changed = old_file_with_a_recipe()
    changed[changed.size - 2] = '1'
    write_file("p", changed)
    expect run_command("unpack p - --length 0")
      == failure(1, "can't read the input: block 0 is damaged")

    write_file("p", old_file_with_a_recipe() + ['x'])
    expect run_command("unpack p new")
      == failure(1, "can't read the input: there's more data after its last block")
    expect read_file("new") is none
  })
}

test "show checks the whole recipe, and waits for no block" with scenarios {
  with_tool(() => {
    var header = file_with_parts()[..80].list()
    showing = start_command("show -")
    showing.type_bytes(header[..50])
    expect showing.wait_for_exit(1s) is none
    showing.type_bytes(header[50..])
    expect showing.wait_for_exit(1s) == 0

    expect run_command("show -", header[..79]) == failure(1, "can't read the input: it's cut short")
    header[60] ^= 4
    expect run_command("show -", header)
      == failure(1, "can't read the input: its header is damaged")
  })
}

test "a damaged block's number counts through all the parts" with scenarios {
  with_tool(() => {
    var bytes = file_with_parts()
    bytes[bytes.size - 11] ^= 1
    expect run_into(each(outputs), "unpack -", bytes)
      == failure(1, "can't read the input: block 2 is damaged")
    expect read_file("old") == "old"
  })
}

test "a byte that's changed anywhere is refused, whatever the range" with scenarios {
  options = each("--length 0", "--length 3", "--from 11 --length 4", "--from 46")
  with_tool(() => {
    good = pack_run_log()
    for at in 0..good.size {
      var bytes = copy good
      bytes[at] ^= 1
      for out in outputs {
        expect run_into(out, "unpack - {options}", bytes).exit_code == 1
      }
    }

    expect read_file("old") == "old"
  })
}

test "outside a range, a new file's trailer finds damage, and an old file's blocks are checked"
    with scenarios {
  (options, out) = (each("--length 0", "--from 262144 --length 3"), each(outputs))
  with_tool(() => {
    var bytes = file_with_parts()
    bytes[bytes.size - 11] ^= 1
    expect run_into(out, "unpack - {options}", bytes)
      == failure(1, "can't read the input: it's damaged, or is a mix of packed files")

    for number in [0, 2] {
      var frames = three_frames.map(from_hex)
      frames[number][9] ^= 1
      expect run_into(out, "unpack - {options}", from_hex(old_header) + frames.join([]))
        == failure(1, "can't read the input: block {number} is damaged")
    }

    expect read_file("old") == "old"
  })
}

test "a range is refused if the file is cut short or goes on" with scenarios {
  good = each(file_with_parts(), from_hex(old_header + three_frames.join("")))
  (out, command) = (each(outputs), "unpack - --length {each(0, 2)}")
  with_tool(() => {
    expect run_into(out, command, good[..good.size - 1])
      == failure(1, "can't read the input: it's cut short")
    expect run_into(out, command, good + [0])
      == failure(1, "can't read the input: there's more data after its last block")
    expect read_file("old") == "old"
  })
}

test "the start of one packed file joined to the rest of another is refused" with scenarios {
  with_tool(() => {
    first = packed_with("A".repeat(600_000), "-r none")
    second = packed_with("B".repeat(600_000), "-r none")
    edge = packed.entry_size + packed.frame_size(0, first[packed.entry_size..])
    write_file("p", concat([first[..edge], second[edge..]]))
    for out in ["old", "link", "new", "-"] {
      unpacking = run_command("unpack p {out}")
      expect unpacking.exit_code == 1
      expect unpacking.stderr.starts_with("refilter: can't read the input:")

      // Whether a range takes from one of them or from both.
      for range in ["--length 2", "--from 262143 --length 2", "--from 599999"] {
        piece = run_command("unpack p {out} {range}")
        expect (piece.exit_code, piece.stderr) == (1, unpacking.stderr)
      }
    }

    expect read_file("old") == "old" and read_file("new") is none
  })
}
