// Recipes with parts, and `--parts`.
import server/scenarios { CommandResult, read_file_bytes, run_command, write_file }
import ../chains { Chain }
import ./machine { names_on_disk, outputs, packed_with, ramp, run_into, seven_readings, with_tool }

test "neighbors with the same chain stay apart" with scenarios {
  text = "run 7\n0010 0020 0030 0040 0050 0060 0070\ndone\n"
  recipe = "none/6=delta:1:5,split:5/21=delta:1:5,split:5/41=swap:2"
  with_tool(() => {
    write_file("in", text)
    packing = run_command("pack in p --recipe {recipe}")
    expect packing.exit_code == 0 and packing.stderr.starts_with("recipe: {recipe}\n")
    expect run_command("show p")
      == CommandResult { stdout: "recipe: {recipe}\noriginal: 46 bytes\n" }
    expect run_command("unpack p -") == CommandResult { stdout: text }
  })
}

test "a start may have leading zeros, and one at the file's end is dropped" with scenarios {
  with_tool(() => {
    write_file("in", seven_readings)
    packing = run_command("pack in p -r swap:2/007=bits/035=split:5")
    expect packing.exit_code == 0 and packing.stdout == ""
    expect packing.stderr.starts_with("recipe: swap:2/7=bits\n")
    expect run_command("unpack p -") == CommandResult { stdout: seven_readings }
  })
}

test "any file comes back through any parts, which are no larger than when packed separately" (
  bytes: List<u8>,
  first: Chain,
  others: List<(u8, Chain)>,
) with scenarios {
  var recipe = "{first}", used = "{first}", start = 0, kept: List<(Int, Chain)> = [(0, first)]
  for (gap, chain) in others.first_items(4) {
    start += 1 + gap % 16
    recipe.add("/{start}={chain}")
    if start >= bytes.size { continue }
    used.add("/{start}={chain}")
    kept.push((start, chain))
  }

  with_tool(() => {
    whole = packed_with(bytes, "-r {recipe}")
    expect run_command("show p").stdout.starts_with("recipe: {used}\n")
    expect run_into(each(outputs), "unpack p") == CommandResult {}
    expect read_file_bytes("old") == bytes
    expect packed_with(bytes, "-r {used}") == whole

    var separate = 0
    for i, (from, chain) in kept {
      to = if i + 1 < kept.size { kept[i + 1].0 } else { bytes.size }
      separate += packed_with(bytes[from..to], "-r {chain}").size
    }

    expect whole.size <= separate
  })
}

test "auto stands for the winner on its part's bytes alone" with scenarios {
  letters = List.filled_by(640, i => u8('0' + i % 64))
  with_tool(() => {
    recipe = "auto/3=auto/643=bits/647=swap:2/5000000000=auto"
    bytes = concat(["HDR", letters, "end\n"])
    searched = packed_with(bytes, "-b 1 -r {recipe}")
    expect run_command("show p")
      == CommandResult { stdout: "recipe: none/3=delta:1:1/643=bits\noriginal: 647 bytes\n" }
    expect packed_with(bytes, "-r none/3=delta:1:1/643=bits") == searched

    expect packed_with(ramp(), "-b 2 -r auto") == packed_with(ramp(), "-b 2")
  })
}

test "find --parts prints the recipe and the size, and writes no file" with scenarios {
  (text, sizes) = each((seven_readings, "35 -> 91 bytes (0.38x)"), ("", "0 -> 48 bytes (0.00x)"))
  with_tool(() => {
    write_file("in", text)
    names = names_on_disk()
    expect run_command("find in --parts") == CommandResult { stdout: "recipe: none\n{sizes}\n" }
    expect names_on_disk() == names
  })
}

test "--parts writes the baseline, or a file that's 1% smaller, just as find says" (
  steps: List<u8>,
  repeats: u8,
) with scenarios {
  var bytes = List<u8>(), reading = u16(0)
  for _ in 0..=repeats % 8 {
    for step in steps.first_items(40) {
      reading +%= u16(step)
      bytes.put_le16(reading)
    }
  }

  with_tool(() => {
    (unfiltered, usual) = (packed_with(bytes, "-r none"), packed_with(bytes, "-b 1"))
    baseline = if unfiltered.size <= usual.size { unfiltered } else { usual }
    found = run_command("find in -p -b 1")
    expect run_into(each("link", "-"), "pack in -p -b 1") == CommandResult { stderr: found.stdout }
    written = read_file_bytes("old") else panic("pack succeeded")
    expect written == baseline or 100 * written.size <= 99 * baseline.size
    expect packed_with(bytes, "-r {found.stdout.lines()[0].trim_prefix("recipe: ")}") == written
  })
}
