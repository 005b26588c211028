# Reviews

## 2027-01-07, at 970cc3f

One minor bug, in which mistake is reported. I found no wrong translation, read count or plan.

### Bug: a later bad move is reported instead of the earliest

Run `echo 'r 400000' | tmp/main vm.map`, where vm.map is:

    guest 400000 400000 4M 4K rw
    host 0 0 16M 4K rwx
    move 0
    move 400000 to c01000

- **Right answer:** exit 1, naming line 3 and `not mapped`. NOTES.md says that of several moves that
  can't be made, the one on the earliest line is reported, and only excepts a shared TARGET. The
  ticket counts `unaligned` and `repeated` among the moves that can't be made.
- **What it did:** exit 1, with `vm.map:4: unaligned target: a 2M page starts at a multiple of 2M`.
  A later `move 401000`, or a later repeated region, also comes ahead of line 3.

The file is still refused, and for a real mistake, so only the order is wrong.

### For the owner to decide

These are all as README.md or NOTES.md describes them.
- **A TARGET may cover the guest's own tables, with no warning.** With the first two lines above and
  `move 400000 to 0`, a writable region lies on all of them, and the command exits with 0. So it can
  give figures for a move that would wreck a real guest.
- **Some TARGETs that the ticket allows are refused.** With those two lines, `move 400000 to 600000`
  is `shared`, and `move 400000 to 1000000` is `not mapped by the host`. Both can be run if they're
  written out as `guest` lines. This is the first open question in NOTES.md.
- **Of two regions with one TARGET, the earlier is blamed,** even if it only stays where it is.
  `move 400000 to 400000` and then `move 600000 to 400000` gives `shared` for the first, and doesn't
  name the second.
- **A trace that's overwritten during a plan can give a wild promise.** One such plan said `100.0%
  removed` and exited with 0, where the untouched trace gives 0.1%. The ticket accepts this.

### What I tried

- About 5,900 random machines against a separate model in Python, with no difference. They had all
  three page sizes, aliases, addresses at each limit, both forms of move, swaps and stores of 0 to
  65536 slots. About 4,000 were valid, and for those I compared `--each`, the reads by level, both
  rankings and the plan. 1,268 plans were appended to their mappings, and each kept its promise.
  The rest were refused for the model's reason.
- A trace that's cut short, grows, is replaced, is reached through a link or is the command's own
  output. Also pipes, a full disk, byte-order marks, CR LF, no last line feed, comments that look
  like moves, three plans appended in turn, and one, two and four cores.
- 20 million accesses, with up to three million mappings, 204,800 moves with `to`, a 127 TB guest
  and a host that maps a million pages to one frame. A million mappings with a thousand `to` moves
  took 1.2 seconds. The slowest run was a plan that moved all of a 400 GB guest, at 18 seconds.
- I didn't try a processor without AVX-512.

## 2027-01-07, second review, at 52edf6c

I found no new bug. The one above is still there, as the code hasn't changed.

### For the owner to decide

- **A large mapping file that's overwritten in place while it loads can give a mixed report.** I
  changed each `rw-` to `r--` in the file of `examples/make_scattered.py`, without truncating it,
  just after starting the command. The guest refuses 6 of my 100,000 accesses with the old file, and
  16,841 with the new. Eight of 20 runs gave a number in between, and exited with 0. README.md only
  warns of this for a plan's trace. Replacing the file by a rename is safe.
- **A plan can make things worse, and a larger one can be worse than a smaller.** Take `guest 0 0 2G
  4K rw` over `host 0 0 2G 1G rwx`. For `r 0` and `r 200000`, `--plan 1` prints a move and `-12.5%
  removed`, and exits with 0. For 100,000 reads at random, `--plan 500` removes 6.9%, and `--plan
  1024` only 5.5%. The figures are printed, and NOTES.md allows this.
- **One line at the top of guest-physical memory rules out every plan that has a move.** With `guest
  0 0 64M 4K rw`, `host 0 0 1G 1G rwx` and `guest 10000000 fffffffff000 4K 4K rw`, `--plan 1` for
  `r 0` exits with 1 and `no room`, though nearly all of that memory is free. README.md allows this.
- **Setting up can cost more than README.md's "2.5 GB, and ten seconds".** A report on one access
  took 3.2 GB and 25 to 30 seconds with `guest 0 0 127T 2M rw`, `guest ffff800000000000 0 127T 2M rw`
  and `host 0 0 255T 2M rwx`. These are within the default `--max-tables`, but no real machine's size.
- **A lone CR doesn't end a comment.** So a trace with only CR line ends that starts with a comment
  gives `The trace has no accesses.` and exits with 0. README.md only offers LF and CR LF.

### What I tried

- About 1,100 valid random machines against a new model in Python, with no difference. Each trace
  was spread over many pieces by long comments, and kept changing which mappings it used, so that
  the stores could settle and be upset again. Each had under 1,000 accesses, so that the rounded
  rows gave exact counts. I compared the reads by level, every mix of shortcuts, all nine pairs of
  page sizes, and the reads in `--each` and in a plan's moves. These machines had no `move` lines.
- The code for a processor without AVX-512, by running 61 of those and the database example under
  valgrind. Also `STET_CORES` from 1 to 64, six of them on one processor, and 24 runs at once.
- 6,000 damaged mapping lines and 6,000 damaged trace lines. The quick readers and the plain ones
  gave the same reports and the same errors.
- 4.4 billion accesses, a mistake on line 4,400,000,001, a line of 5 GB, 130,000 pages in as many
  gigabytes, and 2 TB of host pages that all lead to one zero page (12 seconds).
- Standard input as a terminal, a socket, a non-blocking pipe, a 1 MB pipe, closed, and idle after a
  bad line. Also a byte-order mark that comes in parts, stopping and continuing, a mapping file
  that's cut short while it loads, odd file names, and options at their limits.
- I didn't try an ARM processor, or a build by `stet release`.
