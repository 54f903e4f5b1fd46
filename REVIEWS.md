# Reviews

## 2027-01-07, at 6e5d70b

### What I tried
- 7,300 generated files of up to a few MB, with skewed counts, odd sizes, random chains, up to 41 parts,
  `auto` and `--parts`. Each was unpacked whole and in ranges, to a file and to a stream, packed again
  from its printed recipe, and damaged and cut short. Rules 2 and 11 were checked too. All were right.
- 550 searches: each size that `find` printed was exact, and no winner had a filter to spare.
- 2 GB that `--parts` put in 1,000 parts (8 s, 15 MB), a sparse 9 GB file, 1,000 `auto` parts (7 s),
  and a beam of 1,024 (4 s, or 30 s with `--parts` on 11 MB). Two files packed the same without AVX-512.
- Odd numbers, recipes and paths, links, closed and non-blocking streams, pipes that stall for 70 s,
  a full or failing disk, six runs with one output, and the program piped into itself.

### Bugs
**1. A file that's written through a memory map while it's packed is packed torn, with exit code 0.**
A recorder that uses `mmap` or `numpy.memmap` writes this way.

    import mmap, os, subprocess as s
    f = open("rec.raw", "w+b"); f.truncate(1 << 26); m = mmap.mmap(f.fileno(), 0)
    m[:] = os.urandom(len(m)); m[0] = m[-1] = 1
    p = s.Popen(["tmp/main", "pack", "rec.raw", "-"], stdout=s.PIPE)
    packed = p.stdout.read(100_000)  # pack is now under way
    m[0] = 2; m[-1] = 2
    packed += p.stdout.read()
    back = s.run(["tmp/main", "unpack", "-", "-"], input=packed, stdout=s.PIPE, check=True).stdout
    print(p.wait(), back[0], back[-1])

- Right: `pack` exits with 2, since NOTES.md says that "`pack` and `find` fail if it changes meanwhile".
  It does if the change is made with `os.pwrite`. By rule 1, a run that succeeds gives my file back.
- Seen, on every run: `0 1 2`. The file's first and last bytes were 1 1, then 2 1, then 2 2, so it never
  held what was packed, and neither command warns. It's the same with a named output, and with
  `--parts` if the change leaves the packed size as it was.

**2. A run that fails at the very end has already replaced the old output.** It's minor: it takes a
failing disk, and the new output is whole. Here the disk fails to sync the output's folder:

    echo old > out
    strace -f -o /dev/null -P "$PWD" -e inject=fsync:error=EIO tmp/main pack in.raw out

- Right: by rule 6, "a run that fails leaves my files as they were", so an exit code of 2 means that
  `out` still holds `old`.
- Seen: `refilter: "out": the system reported an error` and exit code 2, but `out` is the new packed
  file, and the message doesn't say so. `unpack` does the same.

### For the owner to decide
These are known gaps, or may be meant. I saw each one, and each could hurt a user.
- **A private file's output can be readable by more people.** Rule 10 holds, but only for the mode.
  - An input of mode 0640 in group 1234 gives 0640 in my own group, whose members couldn't read it.
  - An input whose ACL lets one colleague read it, and not its group, gives 0640 with no ACL, so the
    whole group can read the output.
  - `unpack - out < private.rff` gives 0644 from a file of mode 0600.
- **Rows of 65,536 bytes or more aren't found,** though `delta` can reach them, and README.md and
  NOTES.md give no such limit. 4 MB of 32-bit pixels, with an offset for each column, packs to 756,813
  bytes at 16,383 pixels a row. At 16,384 it takes 1,885,749, with or without `--parts`, where
  `--recipe delta:4:16384,split:4` gives 1,048,151.
- **A short header costs a lot, with no hint.** 4 MB of doubles packs to 328,732 bytes. After a 4-byte
  header it takes 884,506, with or without `--parts`, where `--recipe none/4=auto` gives 328,784.
- **A mix of two `RFF1` files passes for a range too.** Four bytes across the join came out as two from
  each file, with exit code 0. The same mix of new files exits with 1, but a stream already has the
  range's bytes by then, so a pipeline that ignores the exit code won't know.
