# Reviews

## 2027-01-07, at 6e5d70b

### What I tried
- 7,300 generated files of up to a few MB, with skewed counts, odd sizes, random chains, up to 41 parts,
  `auto` and `--parts`. Each was unpacked whole and in ranges, to a file and to a stream, packed again
  from its printed recipe, and damaged and cut short. Rules 2 and 11 were checked too. All were right.
- 550 searches: each size that `find` printed was exact, and no winner had a filter to spare.
- 2 GB that `--parts` put in 1,000 parts (8 s, 15 MB), a sparse 9 GB file, 1,000 `auto` parts (7 s),
  and a beam of 1,024 (4 s, or 30 s with `--parts` on 11 MB). Two files packed the same without AVX-512.
- Odd numbers, recipes and paths, links, closed and non-blocking streams, pipes that stall for 70 s,
  a full or failing disk, six runs with one output, and the program piped into itself.

### Bugs
**1. A file that's written through a memory map while it's packed is packed torn, with exit code 0.**
A recorder that uses `mmap` or `numpy.memmap` writes this way.

    import mmap, os, subprocess as s
    f = open("rec.raw", "w+b"); f.truncate(1 << 26); m = mmap.mmap(f.fileno(), 0)
    m[:] = os.urandom(len(m)); m[0] = m[-1] = 1
    p = s.Popen(["tmp/main", "pack", "rec.raw", "-"], stdout=s.PIPE)
    packed = p.stdout.read(100_000)  # pack is now under way
    m[0] = 2; m[-1] = 2
    packed += p.stdout.read()
    back = s.run(["tmp/main", "unpack", "-", "-"], input=packed, stdout=s.PIPE, check=True).stdout
    print(p.wait(), back[0], back[-1])

- Right: `pack` exits with 2, since NOTES.md says that "`pack` and `find` fail if it changes meanwhile".
  It does if the change is made with `os.pwrite`. By rule 1, a run that succeeds gives my file back.
- Seen, on every run: `0 1 2`. The file's first and last bytes were 1 1, then 2 1, then 2 2, so it never
  held what was packed, and neither command warns. It's the same with a named output, and with
  `--parts` if the change leaves the packed size as it was.

**2. A run that fails at the very end has already replaced the old output.** It's minor: it takes a
failing disk, and the new output is whole. Here the disk fails to sync the output's folder:

    echo old > out
    strace -f -o /dev/null -P "$PWD" -e inject=fsync:error=EIO tmp/main pack in.raw out

- Right: by rule 6, "a run that fails leaves my files as they were", so an exit code of 2 means that
  `out` still holds `old`.
- Seen: `refilter: "out": the system reported an error` and exit code 2, but `out` is the new packed
  file, and the message doesn't say so. `unpack` does the same.

### For the owner to decide
These are known gaps, or may be meant. I saw each one, and each could hurt a user.
- **A private file's output can be readable by more people.** Rule 10 holds, but only for the mode.
  - An input of mode 0640 in group 1234 gives 0640 in my own group, whose members couldn't read it.
  - An input whose ACL lets one colleague read it, and not its group, gives 0640 with no ACL, so the
    whole group can read the output.
  - `unpack - out < private.rff` gives 0644 from a file of mode 0600.
- **Rows of 65,536 bytes or more aren't found,** though `delta` can reach them, and README.md and
  NOTES.md give no such limit. 4 MB of 32-bit pixels, with an offset for each column, packs to 756,813
  bytes at 16,383 pixels a row. At 16,384 it takes 1,885,749, with or without `--parts`, where
  `--recipe delta:4:16384,split:4` gives 1,048,151.
- **A short header costs a lot, with no hint.** 4 MB of doubles packs to 328,732 bytes. After a 4-byte
  header it takes 884,506, with or without `--parts`, where `--recipe none/4=auto` gives 328,784.
- **A mix of two `RFF1` files passes for a range too.** Four bytes across the join came out as two from
  each file, with exit code 0. The same mix of new files exits with 1, but a stream already has the
  range's bytes by then, so a pipeline that ignores the exit code won't know.

## 2027-01-07, a second look, at 2c26baf
The code is as it was for the review above, so its bugs and gaps are still open.

### What I tried
- Four earlier builds, made from the history, on 227 generated files. The `RFF1` files of b92bd93 and
  32546ac unpacked exactly, whole and in ranges. `pack` wrote the same bytes as 89c9e48 and 213d876, and
  no winner was worse than the untuned search's. `find` printed the same on 1, 3, 4 and 64 cores, and 28
  of the files packed the same without AVX-512.
- The search against hand-picked chains, on 68 files: 3 to 1,024 channels of five kinds of number,
  masked images, padded records and packets. It was never 0.1% worse.
- `--parts` on 300 mixes of three or six kinds, in any order. Each came within 7% of its pieces.
- 1,500 signals at random moments, which always left the old output or the whole new one. The input
  renamed, replaced, removed, grown or emptied during a run, and the output's folder moved or removed.
- Outputs with another owner, an ACL, a hard link, or a long or non-UTF-8 name, appending through
  /dev/stdout and /dev/fd, a full or closed standard error, and low limits on file size, stack, memory
  and open files, the last with up to 256 cores.

### Bugs
**3. A file that's being filled by one long `write` is packed half written, with exit code 0.** It breaks
the same rule as bug 1, but with no memory map, which is the only exception that README.md names. The
write has to begin before `pack` does, and leave the size as it was, as when a recorder saves a large
array into a file that it has made room in.

    import os, subprocess as s, threading, time
    N = 1 << 30
    f = open("rec.raw", "w+b"); f.truncate(N)
    t = threading.Thread(target=os.pwrite, args=(f.fileno(), b"B" * N, 0))
    t.start(); time.sleep(0.02)
    code = s.run(["tmp/main", "pack", "rec.raw", "rec.rff"]).returncode
    t.join()
    back = s.run(["tmp/main", "unpack", "rec.rff", "-"], stdout=s.PIPE, check=True).stdout
    print(code, back.count(b"B"), back.count(0))

- Right: `pack` exits with 2, since NOTES.md says that "`pack` and `find` fail if it changes meanwhile".
  It does if the same bytes are written 1 MB at a time.
- Seen, on six runs of six: exit code 0 and no warning, as in `0 166887424 906854400`. So over 80% of the
  recording came back as zeros, and whoever then deletes the original loses it.

### For the owner to decide
These are known gaps, or may be meant. I saw each one.
- **With many kinds, `--parts` can miss nearly all of the gain.** NOTES.md gives its limits on searching,
  but speaks of "a few blocks". These are 16-bit images of 1 MB, joined. Image i is 1,000 + 7i pixels
  wide, with an offset for each column and two bits of noise. Sizes are in millions of bytes:

  | Images | No option | `--parts` | `--recipe` with `auto` at each image's start |
  |-|-|-|-|
  | 60 | 49.6 | 11.3 | 11.3 |
  | 100 | 83.2 | 44.9 | 19.0 |
  | 200 | 167.0 | 164.4 | 38.2 |
  | 300 | 250.9 | 250.9, in one part | 57.8 |

  Nothing tells the user that it gave up. It also missed 8 MB of repeated rows amid 101 MB of noise, in
  three places of six.
- **A range of an `RFF1` file may be no quicker than unpacking all of it.** The ticket asks for "clearly
  quicker", and for old files to work. README.md says that they're slower, but its table has them at no
  more than 0.75 s against 1.1 s. For 2 GB of 23-byte records that 32546ac packed, all of it to disk took
  1.23 s, and 1 MB took 1.18 s to a stream or 0.89 s to a file. On two cores that's 2.20, 2.13 and 1.70 s.
  Each is the median of seven runs. Such records in a new file take 0.11 s. That's the price of refusing
  damage outside the range.
- **More signals leave the unfinished output behind than NOTES.md lists.** SIGQUIT (Ctrl-\\), SIGXCPU,
  SIGUSR1, SIGUSR2 and SIGALRM each leave the hidden `.NAME.*.saving~`, which may be gigabytes. A batch
  scheduler may send the middle three. The old output is safe.
- **`--parts` can give more than three parts for each piece,** which its ticket ruled out. It did in 16 of
  the 300 mixes, with up to 12 parts for three pieces. Each had a smooth grid of floats, 1,440 wide, on
  which two chains took turns. Those files were smaller than their pieces, so only the recipe is longer.
