# Reviews

## 2027-01-07, at 970cc3f

One minor bug, in which mistake is reported. I found no wrong translation, read count or plan.

### Bug: a later bad move is reported instead of the earliest

Run `echo 'r 400000' | tmp/main vm.map`, where vm.map is:

    guest 400000 400000 4M 4K rw
    host 0 0 16M 4K rwx
    move 0
    move 400000 to c01000

- **Right answer:** exit 1, naming line 3 and `not mapped`. NOTES.md says that of several moves that
  can't be made, the one on the earliest line is reported, and only excepts a shared TARGET. The
  ticket counts `unaligned` and `repeated` among the moves that can't be made.
- **What it did:** exit 1, with `vm.map:4: unaligned target: a 2M page starts at a multiple of 2M`.
  A later `move 401000`, or a later repeated region, also comes ahead of line 3.

The file is still refused, and for a real mistake, so only the order is wrong.

### For the owner to decide

These are all as README.md or NOTES.md describes them.
- **A TARGET may cover the guest's own tables, with no warning.** With the first two lines above and
  `move 400000 to 0`, a writable region lies on all of them, and the command exits with 0. So it can
  give figures for a move that would wreck a real guest.
- **Some TARGETs that the ticket allows are refused.** With those two lines, `move 400000 to 600000`
  is `shared`, and `move 400000 to 1000000` is `not mapped by the host`. Both can be run if they're
  written out as `guest` lines. This is the first open question in NOTES.md.
- **Of two regions with one TARGET, the earlier is blamed,** even if it only stays where it is.
  `move 400000 to 400000` and then `move 600000 to 400000` gives `shared` for the first, and doesn't
  name the second.
- **A trace that's overwritten during a plan can give a wild promise.** One such plan said `100.0%
  removed` and exited with 0, where the untouched trace gives 0.1%. The ticket accepts this.

### What I tried

- About 5,900 random machines against a separate model in Python, with no difference. They had all
  three page sizes, aliases, addresses at each limit, both forms of move, swaps and stores of 0 to
  65536 slots. About 4,000 were valid, and for those I compared `--each`, the reads by level, both
  rankings and the plan. 1,268 plans were appended to their mappings, and each kept its promise.
  The rest were refused for the model's reason.
- A trace that's cut short, grows, is replaced, is reached through a link or is the command's own
  output. Also pipes, a full disk, byte-order marks, CR LF, no last line feed, comments that look
  like moves, three plans appended in turn, and one, two and four cores.
- 20 million accesses, with up to three million mappings, 204,800 moves with `to`, a 127 TB guest
  and a host that maps a million pages to one frame. A million mappings with a thousand `to` moves
  took 1.2 seconds. The slowest run was a plan that moved all of a 400 GB guest, at 18 seconds.
- I didn't try a processor without AVX-512.
