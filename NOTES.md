# Notes

## Open questions
None.

## Rules that must always hold
1. I get my file back exactly, whatever the chains and wherever its parts start, including bytes that
   don't fill an element.
2. The winner never packs the sample into more bytes than no filter does.
3. Of two chains that were tried and do equally well, I get the shorter one.
4. The packed file is all that I need to unpack it: it carries its recipe.
5. A damaged packed file is refused. It doesn't crash the program, or pass off wrong bytes as mine.
   An old file, which begins with `RFF1`, only has a checksum for each block, so a mix of two can pass.
6. A run that fails leaves my files as they were, or says that it didn't. The one exception is a failure
   at the very end, once the new output is in place, as when the disk can't sync its folder. The run then
   exits with 2, and says that the new output is in place, whole, and may not survive a power cut.
7. However long the chain or the file, the filters work in two buffers that are reused. Each core
   has its own pair. In the search, and while `--parts` measures, it also keeps one block aside, as the
   input of several chains.
   Unpacking to a stream has a pair for each of the 16 blocks that it works on at a time.
8. If `unpack` succeeds on a newly packed file, I get exactly a file that was packed, or the range of it
   that I asked for, and never a mix, but for a checksum's chance.
9. Every file that I've already packed still unpacks exactly.
10. The mode of a new output that's made from a regular file, even through standard input, never admits
    a group or others that the file kept out, even while it's unfinished.
11. With `--parts`, the whole packed file is never larger than without it, or than with no filter. It's
    exactly the smaller of those two (no filter, if they tie), unless it's at least 1% smaller.
12. A packed file is no larger than its parts packed separately with the same chains. With one part,
    it's byte for byte what builds without parts wrote.
13. The recipe that's printed, given to `--recipe`, makes the same packed file.
14. A range gives exactly those bytes of my original, whatever the chains and wherever its blocks and
    parts start.
15. Ranges that follow one another from byte 0 to the end, joined, are my whole file.
16. If `pack` succeeds, what it packed matched my file once it had packed it all, but for a checksum's
    chance. If it refuses the file as changed, `unpack` refuses what it wrote to a stream.

## Other rules
- Rule 2 is about the sample. If the sampled blocks aren't like the rest, the whole file can pack larger
  with the winner than with no filter. So can a part whose chain is `auto`.
- Rule 3 is about the chains that are tried, which include the winner with a filter dropped, its splits
  merged or two swaps canceled. An unrelated shorter chain can still tie by chance.
- "Best" means with the built-in coder, among the chains that the beam reaches.
- A row of 65,536 bytes or more is only tried if the sample's bytes match clearly better at that distance
  than at any shorter row's, and only once the search without it is over. So it never makes a winner worse.
- A beam outside 1 to 1,024 is a bad command line, even with a `--recipe` that doesn't use it.
- A part's start may have leading zeros, and any number of digits. The whole recipe has to be well
  formed, with at most 1,000 parts, even those that are then dropped.
- `--parts` doesn't try everything, so it can miss a gain:
  - It searches single blocks, and stops after eight in a row that each take less than 0.5% off the
    file, or once it has 64 chains. So a few blocks that look just like their neighbors under every
    chain so far, such as repeated rows of noise amid noise, may get no chain of their own.
  - An edge between two parts has to save more than an eighth of the smaller one's packed size, or 1%
    of the file's. That's what keeps a steady signal in one part.
  - If more than 1,000 parts are left, the edges that save least are given up.
  - Its starts are multiples of 256 KB, and above 4 GB of enough blocks to leave 16,384 places for them.
    So it doesn't realign numbers that follow a header or a piece of an odd size.
- `--parts` may give one part, with a chain that beats the usual winner on the whole file.
- Any gain counts in a search, so the winner may have a filter that saves only a few bytes of the
  sample. Of two chains with the same size and length, the one that was tried first wins.
- The same file and options give the same packed file, on any processor and number of cores.
- A file of up to 1 MB is sampled whole. A larger one gives the middle block of each quarter.
- The coder's statistics change every 4 KB, so splitting seldom helps a file of just a few KB.
- The file to search or pack has to be a regular file that's as long as it says, unlike those in /proc.
  `pack` and `find` fail if its size or time changes meanwhile, even if its bytes don't.
- An existing output is replaced, but only by a whole one. An output that's the input is refused, even
  if it's reached by a link, or by redirecting standard input or output.
- An input that's named by a link, or as /dev/stdin, limits a new output's permissions if it leads to a
  regular file.
- "An ACL" is a POSIX one, so NFSv4's and macOS's aren't seen. An input that can't be asked whether it has
  one, such as standard input that I couldn't open myself, counts as having one.
- Ctrl-C, SIGTERM or SIGHUP removes the unfinished output, and the program ends by that signal. After
  SIGKILL, a power cut or a disk that stalls for 5 s, a hidden `.NAME.*.saving~` may be left beside it.
- Rule 6's exception has two rarer forms. If the disk fails both to rename the unfinished output and to
  remove it, the message says that the output may be the old one or the whole new one. If one of those
  signals comes while the folder is being synced, the program says that the new output is in place, and
  ends by the signal. One that comes later still, as the program exits, ends it with no message.
- When unpacking to a pipe, blocks before a damaged one may already have been written. A mix is only
  found at the end, so all of it may have been. The exit code is still 1.
- If a packed file is damaged in several places, which one is named can depend on whether the output
  is a file or a stream.
- In an old file, damage that leaves every block's bytes as they were, such as to padding, isn't
  refused. In a new one it is.
- A damaged block's number counts from 0 at the start of the file, through all its parts.
- Rules 5 and 8 hold for every range, even an empty one, so damage outside the range is refused too.
  In a new file, it's the trailer that finds such damage, so the message may name no block, or a later
  one than the first that's damaged.
- `--from` and `--length` may have leading zeros, and any number of digits.
- A `--from` past the end is refused as soon as the header has been checked, so it exits with 2 even if
  the rest of the file is damaged.
- `show` only reads and checks the header, which holds the whole recipe.
