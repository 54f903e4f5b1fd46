// Packed files whose bytes are written out, in the old format, in the new one and with parts.
import codec
import server/scenarios { CommandResult, read_file, read_file_bytes, run_command, write_file }
import ./machine { failure, outputs, ramp, run_into, with_tool }

pub fn from_hex(hex: Str) -> List<u8> { codec.from_hex(hex) else panic("it's hex") }

test "files that an earlier build packed still unpack" with scenarios {
  spell = "abracadabra".repeat(6).bytes.list()

  // In turn: differences in the sparse form, planes in a Huffman code, and bits as they are.
  (hex, original) = each(
    (
      "52464631d107000000000000020201000201020000000000000000000000000000000000bb5e23cb"
        + "0d000000e502512201000300020003030001d00727",
      ramp(),
    ),
    (
      "524646314200000000000000030300000102000000000000000000000000000000000000419e4cd9"
        + "2700000002e2ff8d020050000010330300000300002200420062008a00eb311cbf240ff5903c0ff5"
        + "903f5988e5f900",
      spell,
    ),
    (
      "524646314200000000000000040000000000000000000000000000000000000000000000bcad628f"
        + "4300000002e2ff8d00b9cc652e7399cb5c16b398c52c66318b400002108000042000000000000000"
        + "000422108108442002ffffffffffffffffffffffffffffffff00000000000000007261",
      spell,
    ),
  )

  with_tool(() => {
    write_file("p", from_hex(hex))
    expect run_command("unpack p out") == CommandResult {}
    expect read_file_bytes("out") == original
  })
}

// An earlier build packed "run 1009: 0010 0020 0030\n" into this, with swap:2,split:5.
pub fn old_file_with_a_recipe() -> List<u8> {
  from_hex(
    "5246463119000000000000000302000001050000000000000000000000000000000000007816364a"
      + "1a00000049074b55007531302030723930323020303030306e20312033303a30300a"
  )
}

test "an old file with a recipe unpacks to standard output" with scenarios {
  with_tool(() => {
    write_file("p", old_file_with_a_recipe())
    expect run_command("unpack p -") == CommandResult { stdout: "run 1009: 0010 0020 0030\n" }
    expect run_command("unpack - - --from 0010 --length 4", old_file_with_a_recipe())
      == CommandResult { stdout: "0010" }
  })
}

// The header and the frames of `three_blocks`, as an earlier build packed it.
pub const old_header = "524646312300080000000000" + "00".repeat(24) + "3e4e1f60"

pub const three_frames: List<Text> = [
  "00010000116c7f10" + "01230000".repeat(64),
  "000100000c62177a" + "01270000".repeat(64),
  "040000006f23115c" + "01610000",
]

fn three_blocks() -> Text { "#".repeat(262_144) + "'".repeat(262_144) + "a".repeat(35) }

test "an old file of several blocks still unpacks and shows" with scenarios {
  with_tool(() => {
    write_file("p", from_hex(old_header + three_frames.join("")))
    expect run_command("show p")
      == CommandResult { stdout: "recipe: none\noriginal: 524,323 bytes\n" }
    expect run_command("unpack p out") == CommandResult {}
    expect read_file("out") == three_blocks()
    expect run_command("unpack p -") == CommandResult { stdout: three_blocks() }

    write_file("p", from_hex(old_header + three_frames[..2].join("")))
    expect run_command("unpack p new") == failure(1, "can't read the input: it's cut short")
    write_file("p", from_hex(old_header + three_frames.join("") + "00"))
    expect run_command("unpack p new")
      == failure(1, "can't read the input: there's more data after its last block")
  })
}

// These bytes were worked out apart from the program. Users have files like this one, so if the
// format changes again, it still has to unpack.
test "a new file of several blocks is just what the format says, and unpacks" with scenarios {
  header = "524646322300080000000000" + "00".repeat(24) + "2bff083b"
  expected = from_hex(header + three_frames.join("") + "92e6157e0ff6031a")
  with_tool(() => {
    write_file("p", expected)
    expect run_command("unpack p out") == CommandResult {}
    expect read_file("out") == three_blocks()
    expect run_command("unpack p -") == CommandResult { stdout: three_blocks() }

    expect run_into(each(outputs), "pack out -r none").exit_code == 0
    expect read_file_bytes("old") == expected
  })
}

// These bytes were also worked out apart from the program. The first part is "abc", and the second
// is the last two of `three_blocks`.
pub fn file_with_parts() -> List<u8> {
  first = "52464650030000000000000003030000" + "00".repeat(20) + "648efbc3"
  second = "524646322600040000000000" + "00".repeat(24) + "ead4281a"
  frames = "04000000c241243500636261" + three_frames[1..].join("")
  from_hex(first + second + frames + "bb935324538d5e04")
}

test "a file with parts is just what the format says, and unpacks and shows" with scenarios {
  original = "abc" + "'".repeat(262_144) + "a".repeat(35)
  with_tool(() => {
    write_file("p", file_with_parts())
    expect run_command("show p")
      == CommandResult { stdout: "recipe: swap:3/3=none\noriginal: 262,182 bytes\n" }
    expect run_command("unpack p out") == CommandResult {}
    expect read_file("out") == original
    expect run_command("unpack - -", file_with_parts()) == CommandResult { stdout: original }

    expect run_into(each(outputs), "pack out -r swap:3/3=none").exit_code == 0
    expect read_file_bytes("old") == file_with_parts()
  })
}
