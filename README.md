# refilter

Raw arrays from instruments look like noise to a byte compressor until they're rearranged.
`refilter` samples a file, runs a beam search for the chain of reversible filters that makes it
compress best, and applies the winner before a simple built-in coder. The packed file carries its
own recipe.

Build it with `stet build -o refilter`, and try it on some big-endian 16-bit readings:

    $ python3 -c 'import math, struct; open("wave.raw", "wb").write(b"".join(
        struct.pack(">h", int(20000 * math.sin(i / 90))) for i in range(1000000)))'
    $ ./refilter find wave.raw
    tried 728 chains on a sample of 951,424 bytes
        134,796  swap:2,delta:2:1,swap:2,delta:2:20923,delta:1:4,split:2
        134,799  swap:2,delta:2:1,delta:1:41846,swap:2,delta:2:2,split:2
        134,799  swap:2,delta:2:1,swap:2,delta:2:20923,delta:2:2,split:2
        134,850  swap:2,delta:2:1,delta:1:41846,delta:1:4,split:2
        136,695  swap:2,delta:2:1,swap:2,delta:2:20923,delta:1:4,split:4
        136,699  swap:2,delta:2:1,swap:2,delta:2:20923,delta:2:2,split:4
        136,701  swap:2,delta:2:1,delta:1:41846,swap:2,delta:2:2,split:4
        136,866  swap:2,delta:2:1,delta:1:41846,delta:1:4,split:4
        951,657  none
    recipe: swap:2,delta:2:1,swap:2,delta:2:20923,delta:1:4,split:2
    $ ./refilter pack wave.raw wave.rff
    recipe: swap:2,delta:2:1,swap:2,delta:2:20923,delta:1:4,split:2
    2,000,000 -> 280,838 bytes (7.12x)
    $ ./refilter show wave.rff
    recipe: swap:2,delta:2:1,swap:2,delta:2:20923,delta:1:4,split:2
    original: 2,000,000 bytes
    $ ./refilter unpack wave.rff back.raw && cmp wave.raw back.raw

`--beam N` sets how many chains are kept in each round, from 1 to 1,024 (8 by default), and
`pack --recipe CHAIN` uses that chain in place of a search. `pack` prints its recipe on standard error. A packed file or an
output may be `-`. The exit code is 1 for a damaged packed file, and 2 for a bad command line or a file
that can't be read or written.

A run that fails leaves your files as they were, with one exception: it can fail at the very end, once
the new output has taken the old one's place. If the disk then can't sync the output's folder, the run
exits with 2, and says that the new output is in place, whole, and may not survive a power cut.

SIGQUIT, SIGXCPU, SIGUSR1, SIGUSR2 and SIGALRM leave the unfinished output behind, as a hidden
`.NAME.*.saving~` beside the output. The old output is safe.

A packed file ends with a checksum of all of it, so `unpack` refuses a mix of packed files, such as an
interrupted copy can leave. Files from earlier builds, which begin with `RFF1` and not `RFF2`, still
unpack, but **they lack this protection**: a mix of two of them can unpack with no error. To protect
one, unpack it and pack it again. Earlier builds can't read the new files.

A new output gets the usual permissions, less each one for the group or others that the input lacks, so
with umask 022 a file of mode 0600 or 0400 gives 0600, and 0777 gives 0644. That holds while it's
unfinished too.
- If its group isn't the input's, its group and others get only what the input gives to both. So 0640
  and 0604 give 0600, and 0644 stays 0644.
- If the input has an ACL, they get nothing.
- Standard input that's a regular file counts as if you'd named it. If the input is a pipe or the like,
  the usual permissions apply.
- An existing output keeps its own mode. Owners, groups, ACLs and times aren't copied.

## A file that's still being written
Once `pack` has packed a whole file, it reads it all again, and compares a 64-bit checksum of its bytes,
its size and its time. If any differs, it exits with 2, says that the file has changed, and leaves the
output as it was. What it wrote to a stream then has no checksum at its end, so `unpack` refuses it. A
file that's only open or mapped still packs.

The second reading adds up to a third to the time for a large recording, and up to 85% for a file of
zeros. A file that's too large for the system's cache comes from the disk twice, which can double the
time. It takes no more memory.

These can still slip through, so let your recorder finish before you delete an original:
- A writer that pauses for both readings. You get what the file held then, which may be half a recording.
- A change to bytes that have already been read for the second time, unless it changes the file's size
  or time before the check ends. You get the file as it was before that change.
- Bytes that change and change back between their two readings, or a checksum that matches by chance.

`find` only goes by the file's size and time.

## Unpacking a range
`unpack` takes two options, alone or together, to write just some bytes of the original:
- `--from N` is the offset of the first one, counting from 0. It's 0 by default.
- `--length N` is the most that it writes. By default that's all the rest.

Here are four readings from the middle of the file above:

    $ ./refilter unpack wave.rff - --from 1000000 --length 8 | od -An -td2 --endian=big
      18780  18855  18928  18999

N is decimal digits alone. A range may begin and end anywhere, and one that runs past the original's
end stops there. A length of 0, or a `--from` equal to the original's size, gives an empty output. A
larger `--from` exits with 2, writes nothing and tells you that size.

Only the blocks that hold the range are decoded, but all of the packed file is still read and checked,
so damage or a mix is refused even outside the range. An `RFF1` file has no checksum of all of it, so
there every block is decoded to check it, which is slower.

## Parts
A file that isn't alike throughout can have a chain for each part. `pack --parts`, or `-p`, finds the
parts and their chains. Here some doubles follow the readings above:

    $ python3 -c 'import math, struct; open("slow.raw", "wb").write(b"".join(
        struct.pack("<d", 100 + math.sin(i / 900)) for i in range(500000)))'
    $ cat wave.raw slow.raw > both.raw
    $ ./refilter pack both.raw both.rff
    recipe: delta:8:5655,delta:8:1,delta:8:1,delta:1:8,split:8
    6,000,000 -> 1,375,762 bytes (4.36x)
    $ ./refilter pack both.raw both.rff --parts
    recipe: swap:2,delta:2:1,delta:1:41846,delta:1:4,split:2/1835008=swap:2,delta:2:4,delta:2:4,delta:2:4,split:8/2097152=delta:8:5655,delta:8:1,delta:8:1,delta:1:8,delta:1:8,split:8
    6,000,000 -> 795,148 bytes (7.55x)

It measures a few chains on every block, searches for more in blocks that are unlike those that it
has searched, and divides the file among them. The baseline is the smaller of the file that `pack`
would write without it and that of `--recipe none`, which wins a tie. It writes exactly the baseline,
unless it finds a way that's at least 1% smaller. `--beam` applies to its searches, and `--recipe`
can't be given with it. `find --parts` prints the same two lines on standard output, and writes no file.

With very many kinds of data, `--parts` can miss nearly all of the gain, and it doesn't say so. On 200
joined images of different widths, it gave about four times the size that `auto` at each start did.

The starts that it finds are multiples of 256 KB, so it doesn't realign numbers that follow a header or
a piece of an odd size. If you know where the parts start, or if a header
puts your numbers out of step, give a recipe with 1 to 1,000 parts, as `CHAIN/START=CHAIN/START=CHAIN`:

    $ ./refilter pack both.raw both.rff --recipe auto/2000000=auto
    recipe: swap:2,delta:2:1,swap:2,delta:2:20923,delta:1:4,split:2/2000000=delta:8:5655,delta:8:1,delta:8:1,delta:1:8,delta:1:8,split:8
    6,000,000 -> 750,114 bytes (8.00x)

- The first part starts at byte 0. Each other start is a byte offset in decimal digits, larger than the
  one before, so `none/4=delta:8:1,split:8` suits doubles after a 4-byte header.
- Each part is cut into blocks from its own start, and filtered as a file of its own would be.
- A part that starts at or past the file's end is dropped, except the first.
- `auto` stands for the winner that `find` gives on that part's bytes alone, with the same beam.

`pack` and `show` print the recipe that was really used, and giving it to `--recipe` makes the same
packed file. `unpack` needs no option. Each part after the first adds 40 bytes to the header. A file
of several parts begins with `RFFP`, and builds from before parts can't read it.

## Filters
A chain is `none`, or up to six of these with commas between them. They run from left to right on
each 256 KB block. Bytes at the end of a block that don't fill an element stay as they are.

| Filter | What it does |
|-|-|
| `split:W` | Writes the first byte of every W-byte element, then every second byte, and so on. W is 2 to 255 |
| `delta:W:S` | Subtracts from each little-endian W-byte integer the one that's S elements before it, wrapping around. W is 1, 2, 4 or 8, and S is 1 to 65,535 |
| `swap:W` | Reverses the bytes of each W-byte element. W is 2 to 255 |
| `bits` | Writes the lowest bit of every byte, then the next bit of every byte, and so on. An element is 8 bytes |

The search scores a chain by the exact size that the coder gives the sample, which is up to four
whole blocks. It tries the usual sizes of numbers, and the record and row sizes that it detects. It
finds rows of up to 131,072 bytes, which is half a block, in a file that holds at least two. Above 65,535
bytes their size has to be even, for a `delta` to reach them.

The coder writes each 4 KB as it is, as exceptions to one byte, or in a Huffman code. The format is at
the top of src/packed.stet, src/coder.stet and src/huffman.stet.

## Speed
The load is a day's recordings, of five kinds of synthetic signal, each packed with the default
search and then unpacked. It ran on four cores of a shared Xeon, with the inputs in memory and each
output synced to a disk that takes about 2.3 GB/s. Times vary by a quarter with the machine's load.

| | Before tuning | Now | Memory now |
|-|-|-|-|
| Pack forty files of 4 MB | 14.6 s | 2.5 s | 10 MB |
| Unpack them | 0.4 s | 0.3 s | 6 MB |
| Pack five files of 2 GB | 11.0 s | 3.5 s | 10 to 11 MB |
| Unpack them | 9.4 s | 4.7 s | 6 MB |

A small file's time goes to the search, which takes about half as long again if it finds rows of 64 KB
or more. A large one unpacks at about the disk's speed. The search gives up on a chain once it's sure to
miss the beam, so it finds just what measuring them all would.
Counting bytes and writing codes are fastest with AVX-512. Other processors write the same files, but
take about three times as long to pack them.

`--parts` reads the file once more for each chain that it finds. With six kinds that take turns every
4 MB, it packed 25 MB in 0.6 s and 2 GB in 6 s. Its table of sizes stops growing at 4 GB, and files of
up to 40 GB took under 20 MB of memory.

A range's time goes by the size of the packed file. These are for 2 GB, with the packed file in memory:

| Packed size | All of it, to disk | 1 MB | 1 MB from `RFF1`, to a file | The same, to a stream |
|-|-|-|-|-|
| 167 MB | 1.1 s | 0.05 s | 0.25 s | 0.4 s |
| 641 MB | 1.1 s | 0.15 s | 0.4 s | 0.7 s |
| 2 GB (noise) | 1.1 s | 0.4 s | 0.55 s | 0.75 s |

## What's proved
The proofs are about the code that runs, vector loops included. The claims are beside that code, and
the longer lemmas are in src/proofs/.

They cover the steps, and not a whole command. Reading the command line, and the loops that read a
file, pass its blocks to those steps and write the results, are only tested, except where it says
otherwise below.

**Getting your file back**
- Every chain undoes exactly, on bytes of any size, leftover ones included. Each filter does what
  src/definitions.stet says.
- A block that was packed comes back exactly, by the recipe in the header, on any processor
  (`comes_back` in src/packed.stet). It isn't proved that packing never crashes.
- The blocks cover the file with no gap or overlap, wherever the parts start. Each is inside one part,
  and has that part's chain.
- The header reads back with all its parts, and the recipe that's printed gives the same parts again.
- Your recipe's parts get the starts and the chains that you gave, and only those at or past the file's
  end are dropped. That `auto` searches the right bytes is only tested.
- Applying or undoing a chain on a block can't crash and allocates no memory, so it stays in its two
  buffers.

**Ranges**
- A range starts at `--from`, and has `--length` bytes unless the original ends first. It's refused
  just when `--from` is past the end.
- The pieces that are cut from the blocks are exactly the range's bytes, each at its right place in the
  output. Ranges that follow one another, joined, are the whole file (`join_pieces` and `join_ranges`
  in src/ranges.stet).
- `unpack` skips no block that has a byte of the range, and no block at all of an `RFF1` file.

**Damage and failures**
- No bytes can crash the code that decodes a header or a block, and it refuses one whose CRC-32 doesn't
  match. A block that a range skips isn't decoded, so only the checksum of the whole file covers it.
- Whatever the range, `unpack` only succeeds after it has reached the end of its input, and has found
  that the checksum at the end matches the one that it worked out. An `RFF1` file has no such checksum.
  That `pack` writes the right one, and that it catches a mix of packed files, are only tested.
- `pack` only makes the checksum at the end once its second reading has given the same checksum as the
  first. That each reading covers every byte, and that a change makes them differ, are only tested.
- Files are only changed through src/output.stet, and never by `find` or `show`. That a save is all or
  nothing is only tested.
- `pack` and `unpack` only save after checking that the output isn't the input. That the check is right,
  even through links and redirections, is only tested.

**Permissions**
- Leaving aside the two files' owners, the mode that's asked for a new output gives nobody a permission
  that the input's mode denies them, whichever groups they're in. If the input has an ACL, it gives them
  none. Nothing else is taken from the usual mode.
- That the input's mode, group and ACL and the output's group are read correctly, and that every new
  output has that mode from the start, are only tested.
- That's about the mode. People that the default ACL of the output's folder names can still get as much
  as the output's group does.

**The search**
- Going by the sizes that the search recorded, no chain that it tried beats the winner on the sample,
  and no shorter one ties with it. That no chain is recorded as worse than it is, and that `pack` uses
  the winner, are only tested. Nothing is proved about which chains are tried.
- To save time, the search measures only one of two chains that should do equally well. It's proved
  that they give the coder 4 KB pieces with the same counts of each byte. That the packed size depends
  only on those counts is only tested.
- When the coder takes 4 KB for noise and stores it as it is, neither of its other two forms would have
  been smaller. That assumes that it counted the bytes correctly, which is only tested.
- The sample's blocks are all different and inside the file, and are all of a file of up to 1 MB.

**Finding the parts**
- Going by the sizes that it worked out, `--parts` chooses the baseline, or else a file that's at least
  1% smaller. That those sizes are right, the baseline's included, is only tested. Nothing is proved
  about how good its parts are.

## What's checked at run time
Only a bug could fail one of these, and the program then panics without saving an output file.
- The winner does no worse on the sample than no filter. Every search ends by packing the sample both
  ways, and checks that the sizes are the ones that it recorded.
- A packed block is never larger than `unpack` accepts. Each 4 KB is checked to take the bytes that
  were planned for it.
- Each Huffman code can be decoded. It's checked before it's used.

`pack --parts` also checks that it wrote just as many bytes as it had worked out. If not, it fails as it
does for a file that has changed.

## What's only tested
- That the filters and the encoder match slow and obvious versions, and that whole files round-trip,
  as files and as streams. Both ways refuse the same damage.
- That `pack` refuses a file that changes meanwhile, even through a memory map or by one long write, and
  that `unpack` refuses what it had streamed.
- That damage outside a range is refused, in old files and new, and that a range takes little memory.
- That a file with parts is no larger than they are when packed separately. That `--parts` comes within
  10% of the pieces on three and six kinds, keeps each of six steady signals in one part, and gives
  the same on any number of cores.
- That files in the old format, in the new one and with parts unpack, from bytes that are written
  out in the tests.
- That an output's mode is never more open than it should be, even unfinished, through a link, under a
  default ACL, in a set-group-ID folder, from standard input, or when a call on the disk fails.
- That Huffman codes are as short as they should be, and that measuring gives the size that encoding
  does. That last is a `tested claim`. It's too costly for generated inputs of more than a few KB, so
  the coder's tests check it directly, and one has it checked on 140 KB.
- That the search tries and keeps the same chains as one that measures each in full, whatever the
  order in which its jobs finish and the number of cores.
- That no filter can be dropped from the winner for free, that no run of its filters does the same
  as a single one, and that it does as well as a hand-picked chain on nine kinds of data. On images with
  rows of up to 131,072 bytes, that it comes within 10% of one.
- That a kill, a power cut or a failing disk leaves the old output or the whole new one, in
  simulation, and that Ctrl-C, SIGTERM or SIGHUP also leaves no temporary file.
- That a run that a failing disk or one of those signals stops says so if it has replaced the output.
