# refilter

`refilter` compresses files of raw numbers, such as the arrays that instruments write, and gives every
byte back when you unpack them.

Such files look like noise to a byte compressor until they're rearranged. A *filter* is one reversible
way to rearrange them, such as replacing each reading with its difference from the one before, and a
*chain* is a few filters in a row. `refilter` tries many chains on a sample of your file, applies the
winner, and compresses the result with a simple built-in coder. The packed file carries its *recipe*,
which says what chain was used for each part of it, so you needn't remember anything to unpack it.

## Packing and unpacking a file
Build the program with `stet build -o refilter`. This example makes a file of big-endian 16-bit
readings, packs it, and checks that it comes back the same:

    $ python3 -c 'import math, struct; open("wave.raw", "wb").write(b"".join(
        struct.pack(">h", int(20000 * math.sin(i / 90))) for i in range(1000000)))'
    $ ./refilter pack wave.raw wave.rff
    recipe: swap:2,delta:2:1,swap:2,delta:2:20923,delta:1:4,split:2
    2,000,000 -> 280,838 bytes (7.12x)
    $ ./refilter unpack wave.rff back.raw && cmp wave.raw back.raw

`show` prints the recipe that a packed file carries. `find` searches as `pack` does, but writes no file.
It lists the best chains, each with the number of bytes that it packs the sample into:

    $ ./refilter show wave.rff
    recipe: swap:2,delta:2:1,swap:2,delta:2:20923,delta:1:4,split:2
    original: 2,000,000 bytes
    $ ./refilter find wave.raw
    tried 728 chains on a sample of 951,424 bytes
        134,796  swap:2,delta:2:1,swap:2,delta:2:20923,delta:1:4,split:2
        134,799  swap:2,delta:2:1,delta:1:41846,swap:2,delta:2:2,split:2
        134,799  swap:2,delta:2:1,swap:2,delta:2:20923,delta:2:2,split:2
        134,850  swap:2,delta:2:1,delta:1:41846,delta:1:4,split:2
        136,695  swap:2,delta:2:1,swap:2,delta:2:20923,delta:1:4,split:4
        136,699  swap:2,delta:2:1,swap:2,delta:2:20923,delta:2:2,split:4
        136,701  swap:2,delta:2:1,delta:1:41846,swap:2,delta:2:2,split:4
        136,866  swap:2,delta:2:1,delta:1:41846,delta:1:4,split:4
        951,657  none
    recipe: swap:2,delta:2:1,swap:2,delta:2:20923,delta:1:4,split:2

The search keeps the few best chains in each round, and tries variations of them in the next.
`--beam N` sets how many it keeps, from 1 to 1,024, and the default is 8. To skip the search, give a
chain of your own, as in `pack --recipe delta:2:1,split:2`.

A packed file or an output may be `-`, for standard input or output, so `pack` prints its recipe on
standard error. The exit code is 1 for a damaged packed file, and 2 for a bad command line or a file
that can't be read or written.

**Let your recorder finish before you pack a file and delete the original.** `pack` refuses a file that
it sees change, but [it can't see every change](#a-file-thats-still-being-written).

## The filters
A chain is `none`, or up to six of these with commas between them. They run from left to right on
each 256 KB block. Bytes at the end of a block that don't fill an element stay as they are.

| Filter | What it does |
|-|-|
| `split:W` | Writes the first byte of every W-byte element, then every second byte, and so on. W is 2 to 255 |
| `delta:W:S` | Subtracts from each little-endian W-byte integer the one that's S elements before it, wrapping around. W is 1, 2, 4 or 8, and S is 1 to 65,535 |
| `swap:W` | Reverses the bytes of each W-byte element. W is 2 to 255 |
| `bits` | Writes the lowest bit of every byte, then the next bit of every byte, and so on. An element is 8 bytes |

## Unpacking a range
`unpack` takes two options, alone or together, to write just some bytes of the original:
- `--from N` is the offset of the first one, counting from 0. It's 0 by default.
- `--length N` is the most that it writes. By default that's all the rest.

Here are four readings from the middle of the file above:

    $ ./refilter unpack wave.rff - --from 1000000 --length 8 | od -An -td2 --endian=big
      18780  18855  18928  18999

N is decimal digits alone. A range may begin and end anywhere, and one that runs past the original's
end stops there. A length of 0, or a `--from` equal to the original's size, gives an empty output. A
larger `--from` exits with 2, writes nothing and tells you that size.

Only the blocks that hold the range are decoded, but all of the packed file is still read and checked,
so damage is refused even outside the range.

## Files with several kinds of data
A file that isn't alike throughout can have a chain for each part. `pack --parts`, or `-p`, finds the
parts and their chains. Here some doubles follow the readings above:

    $ python3 -c 'import math, struct; open("slow.raw", "wb").write(b"".join(
        struct.pack("<d", 100 + math.sin(i / 900)) for i in range(500000)))'
    $ cat wave.raw slow.raw > both.raw
    $ ./refilter pack both.raw both.rff
    recipe: delta:8:5655,delta:8:1,delta:8:1,delta:1:8,split:8
    6,000,000 -> 1,375,762 bytes (4.36x)
    $ ./refilter pack both.raw both.rff --parts
    recipe: swap:2,delta:2:1,delta:1:41846,delta:1:4,split:2/1835008=swap:2,delta:2:4,delta:2:4,delta:2:4,split:8/2097152=delta:8:5655,delta:8:1,delta:8:1,delta:1:8,delta:1:8,split:8
    6,000,000 -> 795,148 bytes (7.55x)

`--parts` measures a few chains on every block, searches for more in blocks that are unlike those that
it has searched, and divides the file among them. Its baseline is the smaller of the file that `pack`
would write without it and that of `--recipe none`, which wins a tie. It writes exactly the baseline,
unless it finds a way that's at least 1% smaller. `--beam` applies to its searches, and `--recipe`
can't be given with it. `find --parts` prints the same two lines on standard output, and writes no file.

It has two limits that you may notice:
- With very many kinds of data, it can miss nearly all of the gain, and it doesn't say so. On 200 joined
  images of different widths, it gave about four times the size that `auto` at each start did.
- The starts that it finds are multiples of 256 KB, so it doesn't realign numbers that follow a header
  or a piece of an odd size.

If you know where the parts start, you can avoid both. Give a recipe with 1 to 1,000 parts, as
`CHAIN/START=CHAIN/START=CHAIN`, and write `auto` for any chain that you want it to search for:

    $ ./refilter pack both.raw both.rff --recipe auto/2000000=auto
    recipe: swap:2,delta:2:1,swap:2,delta:2:20923,delta:1:4,split:2/2000000=delta:8:5655,delta:8:1,delta:8:1,delta:1:8,delta:1:8,split:8
    6,000,000 -> 750,114 bytes (8.00x)

- The first part starts at byte 0. Each other start is a byte offset in decimal digits, larger than the
  one before, so `none/4=delta:8:1,split:8` suits doubles after a 4-byte header.
- Each part is cut into blocks from its own start, and filtered as a file of its own would be.
- A part that starts at or past the file's end is dropped, except the first.
- `auto` stands for the winner that `find` gives on that part's bytes alone, with the same beam.

`pack` and `show` print the recipe that was really used, and giving it to `--recipe` makes the same
packed file. `unpack` needs no option. Each part after the first adds 40 bytes to the header.

## What's proved
The program is written in Stet, whose compiler proves claims about code, and `stet prove --thorough`
checks them. The proofs are about the code that runs, vector loops included. The claims are beside that
code, and the longer lemmas are in src/proofs/.

The proofs cover the steps, and not a whole command. Reading the command line, and the loops that read a
file, pass its blocks to those steps and write the results, are only tested, except where it says
otherwise below.

**Getting your file back**
- Every chain undoes exactly, on bytes of any size, leftover ones included. Each filter does what
  src/definitions.stet says.
- A block that was packed comes back exactly, by the recipe in the header, on any processor
  (`comes_back` in src/packed.stet). It isn't proved that packing never crashes.
- The blocks cover the file with no gap or overlap, wherever the parts start. Each is inside one part,
  and has that part's chain.
- The header reads back with all its parts, and the recipe that's printed gives the same parts again.
- Your recipe's parts get the starts and the chains that you gave, and only those at or past the file's
  end are dropped. That `auto` searches the right bytes is only tested.
- Applying or undoing a chain on a block can't crash and allocates no memory, so it stays in its two
  buffers.

**Ranges**
- A range starts at `--from`, and has `--length` bytes unless the original ends first. It's refused
  just when `--from` is past the end.
- The pieces that are cut from the blocks are exactly the range's bytes, each at its right place in the
  output. Ranges that follow one another, joined, are the whole file (`join_pieces` and `join_ranges`
  in src/ranges.stet).
- `unpack` skips no block that has a byte of the range, and no block at all of a file in the
  [old format](#files-in-the-old-format), `RFF1`.

**Damage and failures**
- No bytes can crash the code that decodes a header or a block, and it refuses one whose CRC-32 doesn't
  match. A block that a range skips isn't decoded, so only the checksum of the whole file covers it.
- Whatever the range, `unpack` only succeeds after it has reached the end of its input, and has found
  that the checksum at the end matches the one that it worked out. An `RFF1` file has no such checksum.
  That `pack` writes the right one, and that it catches a mix of packed files, are only tested.
- `pack` only makes the checksum at the end once its second reading has given the same checksum as the
  first. That each reading covers every byte, and that a change makes them differ, are only tested.
- Files are only changed through src/output.stet, and never by `find` or `show`. That a save is all or
  nothing is only tested.
- `pack` and `unpack` only save after checking that the output isn't the input. That the check is right,
  even through links and redirections, is only tested.

**Permissions**
- Leaving aside the two files' owners, the mode that's asked for a new output gives nobody a permission
  that the input's mode denies them, whichever groups they're in. If the input has an ACL, it gives them
  none. Nothing else is taken from the usual mode.
- That the input's mode, group and ACL and the output's group are read correctly, and that every new
  output has that mode from the start, are only tested.
- The proof is only about the mode. People that the default ACL of the output's folder names can still
  get as much as the output's group does.

**The search**
- Going by the sizes that the search recorded, no chain that it tried beats the winner on the sample,
  and no shorter one ties with it. That no chain is recorded as worse than it is, and that `pack` uses
  the winner, are only tested. Nothing is proved about which chains are tried.
- To save time, the search measures only one of two chains that should do equally well. It's proved
  that they give the coder 4 KB pieces with the same counts of each byte. That the packed size depends
  only on those counts is only tested.
- When the coder takes 4 KB for noise and stores it as it is, neither of its other two forms would have
  been smaller. That assumes that it counted the bytes correctly, which is only tested.
- The sample's blocks are all different and inside the file, and are all of a file of up to 1 MB.

**Finding the parts**
- Going by the sizes that it worked out, `--parts` chooses the baseline, or else a file that's at least
  1% smaller. That those sizes are right, the baseline's included, is only tested. Nothing is proved
  about how good its parts are.

## What's checked at run time
Only a bug could fail one of these, and the program then panics without saving an output file.
- The winner does no worse on the sample than no filter. Every search ends by packing the sample both
  ways, and checks that the sizes are the ones that it recorded.
- A packed block is never larger than `unpack` accepts. Each 4 KB is checked to take the bytes that
  were planned for it.
- Each Huffman code can be decoded. It's checked before it's used.

`pack --parts` also checks that it wrote just as many bytes as it had worked out. If not, it fails as it
does for a file that has changed.

## What's only tested
`stet test --thorough --scripts` runs the tests. They check the following, on the cases that they try:
- The filters and the encoder match slow and obvious versions, and whole files come back exactly, as
  files and as streams. Both ways refuse the same damage.
- `pack` refuses a file that changes meanwhile, even through a memory map or by one long write, and
  `unpack` refuses what it had streamed.
- Damage outside a range is refused, in old files and new, and a range takes little memory.
- A file with parts is no larger than they are when packed separately. `--parts` comes within 10% of
  the pieces on three and six kinds, keeps each of six steady signals in one part, and gives the same on
  any number of cores.
- Files in the old format, in the new one and with parts unpack, from bytes that are written out in the
  tests.
- An output's mode is never more open than it should be, even unfinished, through a link, under a
  default ACL, in a set-group-ID folder, from standard input, or when a call on the disk fails.
- Huffman codes are as short as they should be, and measuring gives the size that encoding does. That
  last is a `tested claim`. It's too costly for generated inputs of more than a few KB, so the coder's
  tests check it directly, and one has it checked on 140 KB.
- The search tries and keeps the same chains as one that measures each in full, whatever the order in
  which its jobs finish and the number of cores.
- No filter can be dropped from the winner for free, and no run of its filters does the same as a single
  one. It does as well as a hand-picked chain on nine kinds of data, and comes within 10% of one on
  images with rows of up to 131,072 bytes.
- A kill, a power cut or a failing disk leaves the old output or the whole new one, in simulation, and
  Ctrl-C, SIGTERM or SIGHUP also leaves no temporary file.
- A run that a failing disk or one of those signals stops says so if it has replaced the output.

## Finer points
NOTES.md has the rules that must always hold, and some smaller ones that aren't given here.

### What the search can find
The search scores a chain by the exact size that the coder gives the sample, which is up to four
whole blocks. It tries the usual sizes of numbers, and the record and row sizes that it detects. It
finds rows of up to 131,072 bytes, which is half a block, in a file that holds at least two. Above 65,535
bytes their size has to be even, for a `delta` to reach them.

### When a run fails or is stopped
A run that fails leaves your files as they were, with one exception: it can fail at the very end, once
the new output has taken the old one's place. If the disk then can't sync the output's folder, the run
exits with 2, and says that the new output is in place, whole, and may not survive a power cut.

Ctrl-C, SIGTERM and SIGHUP remove the unfinished output. SIGQUIT, SIGXCPU, SIGUSR1, SIGUSR2 and SIGALRM
leave it behind, as a hidden `.NAME.*.saving~` beside the output. The old output is safe.

### A file that's still being written
Once `pack` has packed a whole file, it reads it all again, and compares a 64-bit checksum of its bytes,
its size and its time. If any differs, it exits with 2, says that the file has changed, and leaves the
output as it was. What it wrote to a stream then has no checksum at its end, so `unpack` refuses it. A
file that's only open or mapped still packs.

These changes can still slip through:
- A writer may pause for both readings. You get what the file held then, which may be half a recording.
- Bytes may change after they've been read for the second time. Unless that changes the file's size or
  time before the check ends, you get the file as it was before that change.
- Bytes may change and change back between their two readings, or the checksum may match by chance.

`find` only goes by the file's size and time.

### Who can read an output
A new output gets the usual permissions, less each one for the group or others that the input lacks, so
with umask 022 a file of mode 0600 or 0400 gives 0600, and 0777 gives 0644. That holds while it's
unfinished too.
- If its group isn't the input's, its group and others get only what the input gives to both. So 0640
  and 0604 give 0600, and 0644 stays 0644.
- If the input has an ACL, they get nothing.
- Standard input that's a regular file counts as if you'd named it. If the input is a pipe or the like,
  the usual permissions apply.
- An existing output keeps its own mode. Owners, groups, ACLs and times aren't copied.

### Files in the old format
A packed file begins with `RFF2`, or with `RFFP` if it has several parts. It ends with a checksum of all
of it, so `unpack` refuses a mix of packed files, such as an interrupted copy can leave.

Files in the old format begin with `RFF1`. They still unpack, but **they lack this protection**, so a mix
of two of them can unpack with no error. To protect one, unpack it and pack it again. A range of one is
slower too, since every block has to be decoded to check it.

A build that writes `RFF1` can't read the other two, and one without `--parts` can't read `RFFP`.

### Speed and memory
These times are for five kinds of synthetic signal, each packed with the default search and then
unpacked. They were taken on four cores of a shared Xeon, with the inputs in memory and each output
synced to a disk that takes about 2.3 GB/s. They vary by a quarter with the machine's load.

| Job | Time | Memory |
|-|-|-|
| Pack forty files of 4 MB | 2.5 s | 10 MB |
| Unpack them | 0.3 s | 6 MB |
| Pack five files of 2 GB | 3.5 s | 10 to 11 MB |
| Unpack them | 4.7 s | 6 MB |

A small file's time goes to the search, which takes about half as long again if it finds rows of 64 KB
or more. A large one unpacks at about the disk's speed. Packing is fastest with AVX-512. Other processors
write the same files, but take about three times as long.

`pack` reads its file twice, to see whether it has changed. The second reading adds up to a third to the
time for a large recording, and up to 85% for a file of zeros, but takes no more memory. A file that's
too large for the system's cache comes from the disk twice, which can double the time.

`--parts` reads the file once more for each chain that it finds. With six kinds that take turns every
4 MB, it packed 25 MB in 0.6 s and 2 GB in 6 s. Its table of sizes stops growing at 4 GB, and files of
up to 40 GB took under 20 MB of memory.

A range's time goes by the size of the packed file. These are for 2 GB, with the packed file in memory:

| Packed size | All of it, to disk | 1 MB | 1 MB from `RFF1`, to a file | The same, to a stream |
|-|-|-|-|-|
| 167 MB | 1.1 s | 0.05 s | 0.25 s | 0.4 s |
| 641 MB | 1.1 s | 0.15 s | 0.4 s | 0.7 s |
| 2 GB (noise) | 1.1 s | 0.4 s | 0.55 s | 0.75 s |

## Finding your way in the code
Start at src/main.stet, which has the four commands.

| Subject | Modules in src/ |
|-|-|
| Filters, chains and recipes | definitions, planes, delta, chains, buffers and recipes |
| The search | search, sampling, periods, moves, judging, twins and findings |
| `--parts` | planning, measuring, scouting, costs and dividing |
| The coder | coder, counting, huffman and the modules that they import |
| Packed files | packed, packing, fingerprints, unpacking and ranges |
| Saving an output | output and permissions |

The coder writes each 4 KB as it is, as exceptions to one byte, or in a Huffman code. The format is
described at the top of src/packed.stet, src/coder.stet and src/huffman.stet.

A module's tests are beside it, in a .tests file. Those in src/main.tests and src/end_to_end/ run whole
commands on a simulated machine. The scripts in test/ run the built program on files of a real size, and
they need `--thorough`, since the build that `stet test` makes without it is too slow for them.
