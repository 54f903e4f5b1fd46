// The everyday commands, run on a simulated machine. end_to_end/ has a file for each other subject.
import server/scenarios { CommandResult, read_file, read_file_bytes, run_command, write_file }
import ./end_to_end/machine { ramp, run_into, with_tool }

test "pack prints the recipe, and the packed file carries it" with scenarios {
  with_tool(() => {
    expect run_command("pack in p --recipe delta:2:1,split:2")
      == CommandResult { stderr: "recipe: delta:2:1,split:2\n2,001 -> 453 bytes (4.42x)\n" }
    expect run_command("show p")
      == CommandResult { stdout: "recipe: delta:2:1,split:2\noriginal: 2,001 bytes\n" }
    expect run_command("unpack p out") == CommandResult {}
    expect read_file_bytes("out") == ramp()
  })
}

test "find lists the best chains beside no filter, and pack uses the winner" with scenarios {
  with_tool(() => {
    // Two differences leave only three bytes that aren't 0.
    report = """
      tried 172 chains on a sample of 2,001 bytes
               13  delta:2:1,delta:1:2
               13  delta:2:1,delta:2:1
            2,002  none
      recipe: delta:2:1,delta:1:2

      """
    expect run_command("find in --beam 2") == CommandResult { stdout: report }
    expect run_command("pack in p --beam 2")
      == CommandResult { stderr: "recipe: delta:2:1,delta:1:2\n2,001 -> 69 bytes (29.00x)\n" }
    expect run_command("unpack p out") == CommandResult {}
    expect read_file_bytes("out") == ramp()
  })
}

test "find gives a tie to the shorter chain" with scenarios {
  with_tool(() => {
    write_file("in", List.filled_by(640, i => u8('0' + i % 64)))
    report = """
      tried 141 chains on a sample of 640 bytes
               34  delta:1:1
               34  delta:1:1,split:2
              525  none
      recipe: delta:1:1

      """
    expect run_command("find in -b 2") == CommandResult { stdout: report }
  })
}

test "an empty file" with scenarios {
  with_tool(() => {
    write_file("in", "")
    expect run_command("find in -b 1").stdout
      .ends_with(" 0 bytes\n          0  none\nrecipe: none\n")
    expect run_command("pack in p")
      == CommandResult { stderr: "recipe: none\n0 -> 48 bytes (0.00x)\n" }
    expect run_command("unpack p old") == CommandResult {}
    expect read_file("old") == ""
  })
}

test "any file comes back through any chain" (bytes: List<u8>, chain: Chain) with scenarios {
  with_tool(() => {
    write_file("in", bytes)
    packing = run_command("pack in p --recipe {chain}")
    expect packing.exit_code == 0
    expect run_command("unpack p out") == CommandResult {}
    expect read_file_bytes("out") == bytes

    for out in ["link", "-"] {
      expect run_into(out, "pack in --recipe {chain}") == packing
      expect read_file_bytes("old") == read_file_bytes("p")
      expect run_into(out, "unpack p") == CommandResult {}
      expect read_file_bytes("old") == bytes
    }
  })
}

test "unpack reads and writes the standard streams" with scenarios {
  with_tool(() => {
    expect run_command("pack old p -r swap:2").exit_code == 0
    input = read_file_bytes("p") else panic("pack succeeded")
    expect run_command("unpack - -", input) == CommandResult { stdout: "old" }
  })
}
