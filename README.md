# refilter

Raw arrays from instruments look like noise to a byte compressor until they're rearranged.
`refilter` samples a file, runs a beam search for the chain of reversible filters that makes it
compress best, and applies the winner before a simple built-in coder. The packed file carries its
own recipe.

Build it with `stet build -o refilter`, and try it on some big-endian 16-bit readings:

    $ python3 -c 'import math, struct; open("wave.raw", "wb").write(b"".join(
        struct.pack(">h", int(20000 * math.sin(i / 90))) for i in range(1000000)))'
    $ ./refilter find wave.raw
    tried 691 chains on a sample of 951,424 bytes
        134,796  swap:2,delta:2:1,swap:2,delta:2:20923,delta:1:4,split:2
        134,799  swap:2,delta:2:1,delta:1:41846,swap:2,delta:2:2,split:2
        134,799  swap:2,delta:2:1,swap:2,delta:2:20923,delta:2:2,split:2
        134,850  swap:2,delta:2:1,delta:1:41846,delta:1:4,split:2
        136,695  swap:2,delta:2:1,swap:2,delta:2:20923,delta:1:4,split:4
        136,699  swap:2,delta:2:1,swap:2,delta:2:20923,delta:2:2,split:4
        136,701  swap:2,delta:2:1,delta:1:41846,swap:2,delta:2:2,split:4
        136,866  swap:2,delta:2:1,delta:1:41846,delta:1:4,split:4
        951,657  none
    recipe: swap:2,delta:2:1,swap:2,delta:2:20923,delta:1:4,split:2
    $ ./refilter pack wave.raw wave.rff
    recipe: swap:2,delta:2:1,swap:2,delta:2:20923,delta:1:4,split:2
    2,000,000 -> 280,830 bytes (7.12x)
    $ ./refilter show wave.rff
    recipe: swap:2,delta:2:1,swap:2,delta:2:20923,delta:1:4,split:2
    original: 2,000,000 bytes
    $ ./refilter unpack wave.rff back.raw && cmp wave.raw back.raw

`--beam N` sets how many chains are kept in each round (8 by default), and `pack --recipe CHAIN`
skips the search. `pack` prints its recipe on standard error. A packed file or an output may be `-`.
The exit code is 1 for a damaged packed file, and 2 for a bad command line or a file that can't be
read or written.

## Filters
A recipe is `none`, or up to six of these with commas between them. They run from left to right on
each 256 KB block. Bytes at the end of a block that don't fill an element stay as they are.

| Filter | What it does |
|-|-|
| `split:W` | Writes the first byte of every W-byte element, then every second byte, and so on. W is 2 to 255 |
| `delta:W:S` | Subtracts from each little-endian W-byte integer the one that's S elements before it, wrapping around. W is 1, 2, 4 or 8, and S is 1 to 65,535 |
| `swap:W` | Reverses the bytes of each W-byte element. W is 2 to 255 |
| `bits` | Writes the lowest bit of every byte, then the next bit of every byte, and so on. An element is 8 bytes |

The search scores a chain by the exact size that the coder gives the sample, which is up to four
whole blocks. It tries the usual sizes of numbers, and the record and row sizes that it detects. The
coder writes each 4 KB as it is, as exceptions to one byte, or in a Huffman code. The format is at
the top of src/packed.stet, src/coder.stet and src/huffman.stet.

## Speed
The load is a day's recordings, of five kinds of synthetic signal, each packed with the default
search and then unpacked. It ran on four cores of a shared Xeon, with the inputs in memory and each
output synced to a disk that takes about 2.3 GB/s. Times vary by a quarter with the machine's load.

| | Before tuning | Now | Memory now |
|-|-|-|-|
| Pack forty files of 4 MB | 14.6 s | 2.5 s | 10 MB |
| Unpack them | 0.4 s | 0.3 s | 6 MB |
| Pack five files of 2 GB | 11.0 s | 2.8 s | 10 to 11 MB |
| Unpack them | 9.4 s | 4.7 s | 6 MB |

A small file's time goes to the search, and a large one unpacks at about the disk's speed. The search
gives up on a chain once it's sure to miss the beam, so it finds just what measuring them all would.
Counting bytes and writing codes are fastest with AVX-512. Other processors write the same files, but
take about three times as long to pack them.

## What's proved
- Going by the sizes that the search recorded, the winner is no larger than no filter or any other
  chain that was tried, and no shorter chain that was tried ties with it. A chain that misses the beam
  is recorded with a lower bound. Measuring, and that those bounds are right, are only tested.
- Applying or undoing a chain allocates no memory, so it stays in its two buffers.
- No bytes can crash the code that decodes a header, or decodes and unfilters a block. The loop that
  reads the file and calls it is only tested.
- Each filter's entry in the header reads back as that filter.
- The 8x8 transpose inside `bits` puts every bit in its place.
- The blocks chosen for the sample are all different and inside the file, and are all of a small one.

## What's only tested, or checked at run time
- That every chain undoes exactly, leftover bytes included, is tested. So is that the filters and
  the encoder match slow and obvious versions, and that the coder and whole packed files round-trip.
- That the search tries and keeps the same chains as one that measures each in full is tested, and so
  is that the number of cores changes nothing.
- That the search's sizes are what `pack` really writes, that no filter can be dropped from the
  winner for free, and that it does as well as a hand-picked chain on nine kinds of data, are tested.
- The header and each block are checked against a CRC-32 on every unpack.
- That a kill, a power cut or a failing disk leaves the old output or the whole new one is tested in
  simulation.
