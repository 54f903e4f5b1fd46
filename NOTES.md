# Notes

## Open questions
None.

## Rules that must always hold
1. I get my file back exactly, whatever the chains and wherever its blocks and parts start, including
   bytes that don't fill an element. A range gives exactly those bytes of it, so ranges that follow one
   another from byte 0 to the end, joined, are my whole file.
2. The packed file is all that I need to unpack it, since it carries its recipe. Every file that I've
   already packed still unpacks exactly.
3. A damaged packed file is refused, whatever the range, even an empty one. It doesn't crash the program,
   or pass off wrong bytes as mine. So if `unpack` succeeds, I get a file that was packed, or my range of
   it, and never a mix, but for a checksum's chance. The exception is an old file, which begins with
   `RFF1`. It only has a checksum for each block, so a mix of two can pass.
4. If `pack` succeeds, what it packed matched my file once it had packed it all, but for a checksum's
   chance. If it refuses the file as changed, `unpack` refuses what it wrote to a stream.
5. A run that fails leaves my files as they were, unless it fails at the very end. Then it says so:
   - If the disk can't sync the output's folder, it exits with 2, and says that the new output is in
     place, whole, and may not survive a power cut.
   - If the disk fails both to rename the unfinished output and to remove it, it exits with 2, and says
     that the output may be the old one or the whole new one.
   - If Ctrl-C, SIGTERM or SIGHUP comes while the folder is being synced, it says that the new output is
     in place, and ends by the signal. Only one that comes later still, as the program exits, ends it
     with no message.
6. The mode of a new output that's made from a regular file, even through standard input, never admits
   a group or others that the file kept out, even while it's unfinished.
7. The winner never packs the sample into more bytes than no filter does.
8. Of two chains that were tried and do equally well, I get the shorter one.
9. With `--parts`, the whole packed file is never larger than without it, or than with no filter. It's
   exactly the smaller of those two (no filter, if they tie), unless it's at least 1% smaller.
10. A packed file is no larger than its parts packed separately with the same chains.
11. The same file and options give the same packed file, on any processor and number of cores. So does
    the recipe that's printed, given to `--recipe`.
12. However long the chain or the file, the filters work in two buffers that are reused. Each core
    has its own pair. In the search, and while `--parts` measures, it also keeps one block aside, as the
    input of several chains. Unpacking to a stream has a pair for each of the 16 blocks that it works on
    at a time.

## Other rules
**The search**
- "Best" means with the built-in coder, among the chains that the beam reaches.
- A file of up to 1 MB is sampled whole. A larger one gives the middle block of each quarter.
- If the sampled blocks aren't like the rest, the whole file can pack larger with the winner than with
  no filter. So can a part whose chain is `auto`.
- The chains that are tried include the winner with a filter dropped, its splits merged or two swaps
  canceled. An unrelated shorter chain that wasn't tried can still tie by chance.
- Any gain counts, so the winner may have a filter that saves only a few bytes of the sample. Of two
  chains with the same size and length, the one that was tried first wins.
- A row of 65,536 bytes or more is only tried if the sample's bytes match clearly better at that distance
  than at any shorter row's, and only once the search without it is over. So it never makes a winner worse.
- The coder's statistics change every 4 KB, so splitting seldom helps a file of just a few KB.

**Finding the parts**
- `--parts` searches single blocks, and stops after eight in a row that each take less than 0.5% off the
  file, or once it has 64 chains. So blocks that look just like their neighbors under every chain so
  far, such as repeated rows of noise amid noise, may get no chain of their own.
- An edge between two parts has to save more than an eighth of the smaller one's packed size, or 1% of
  the file's. That's what keeps a steady signal in one part.
- If more than 1,000 parts are left, the edges that save least are given up.
- Above 4 GB, its starts are multiples of enough blocks to leave 16,384 places for them.
- It may give one part, with a chain that beats the usual winner on the whole file.

**The command line**
- A beam outside 1 to 1,024 is a bad command line, even with a `--recipe` that doesn't use it.
- A part's start, `--from` and `--length` may have leading zeros, and any number of digits.
- The whole recipe has to be well formed, with at most 1,000 parts, even those that are then dropped.
- A `--from` past the end is refused as soon as the header has been checked, so it exits with 2 even if
  the rest of the file is damaged.

**Inputs and outputs**
- The file to search or pack has to be a regular file that's as long as it says, unlike those in /proc.
  `pack` and `find` fail if its size or time changes meanwhile, even if its bytes don't.
- An existing output is replaced, but only by a whole one. An output that's the input is refused, even
  if it's reached by a link, or by redirecting standard input or output.
- An input that's named by a link, or as /dev/stdin, limits a new output's permissions if it leads to a
  regular file.
- "An ACL" is a POSIX one, so NFSv4's and macOS's aren't seen. An input that can't be asked whether it has
  one, such as standard input that I couldn't open myself, counts as having one.
- Ctrl-C, SIGTERM or SIGHUP removes the unfinished output, and the program ends by that signal. After
  SIGKILL, a power cut or a disk that stalls for 5 s, a hidden `.NAME.*.saving~` may be left beside it.

**Damage**
- When unpacking to a pipe, blocks before a damaged one may already have been written. A mix is only
  found at the end, so all of it may have been. The exit code is still 1.
- If a packed file is damaged in several places, which one is named can depend on whether the output
  is a file or a stream.
- A damaged block's number counts from 0 at the start of the file, through all its parts.
- In a new file, it's the trailer that finds damage outside a range, so the message may name no block,
  or a later one than the first that's damaged.
- In an old file, damage that leaves every block's bytes as they were, such as to padding, isn't
  refused. In a new one it is.
- `show` only reads and checks the header, which holds the whole recipe.
