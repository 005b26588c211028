# nestwalk

Shows what address translation costs inside a virtual machine, and which page sizes and walk
shortcuts remove the most memory reads.

Give it a guest's mappings, its host's, and a trace of accesses. It builds both layers' four-level
tables in simulated memory, and walks them together, which takes up to 24 reads for one access.

    stet build
    python3 examples/make_trace.py 1000000 | tmp/main examples/database.map

The report has reads per access by level and by page size, with and without shortcuts, and then two
rankings. Here are some of their rows:

    Shortcuts, best first                                      reads  per access  removed
      tlb 64, guest-walk 16, nested-tlb 16, host-walk 16   2,252,118       2.252    90.5%
      guest-walk 16                                        7,132,848       7.133    69.8%
      host-walk 16                                         9,531,550       9.532    59.6%
      nested-tlb 16                                       11,582,120      11.582    50.9%
      tlb 64                                              13,675,472      13.675    42.0%
      none                                                23,597,392      23.597     0.0%

    Reads per access, best pages first  tables  no shortcuts  removed  with shortcuts  removed
      guest up to 1G, host up to 1G         12        10.101    57.2%           0.302    86.6%
      guest up to 4K, host up to 1G      1,048        14.149    40.0%           1.197    46.9%
      as given                           2,066        23.597     0.0%           2.252     0.0%

`--each` lists every access instead:

    $ printf 'x 400123\nx 400456\nw 400000\nw 7f007fe00000\n' | tmp/main examples/database.map --each
    x 0x400123 -> 0x101000123 (13 reads)
    x 0x400456 -> 0x101000456 (0 reads)
    w 0x400000 -> guest fault: not allowed (1 read)
    w 0x7f007fe00000 -> host fault: not allowed at 0xbfe00000 (12 reads)

`--plan N` says where to spend N large pages instead. Of the regions that the trace touches and that
can be moved (see below), it chooses the N with the most reads, with the shortcuts as the options
set them. Ties go to the lower address.

    $ python3 examples/make_trace.py 1000000 > trace
    $ tmp/main --plan 3 examples/database.map trace
    move 0x400000  # 267,377 accesses, 379,976 reads
    move 0x600000  # 32,564 accesses, 117,141 reads
    move 0xffffffff80200000  # 6,351 accesses, 18,783 reads
    # not chosen: 543,589 accesses, 1,629,448 reads
    # not mapped: 150,119 accesses, 106,770 reads
    # total: 1,000,000 accesses, 2,252,118 reads
    # after the moves: 1,647,025 reads, 26.9% removed

Append those lines to the mappings just as they're printed, and the report's total with shortcuts is
just the reads after the moves. If the mappings don't end in a line feed, the plan starts with an
empty line. A plan starts from any moves that the mappings have, and counts their regions as
`already large`. It suggests only plain moves, and can't be used with `--each`.

A plan reads the trace twice, so TRACE has to be an ordinary file.

Neither input may be overwritten during any run. The command may not notice, and its figures may
then mix the old contents with the new. Replacing an input by a rename is safe.

It exits with 1 for a mistake in an input, with 2 for a wrong option or a file that can't be read or
written, and otherwise with 0. If the output of `--each` is closed early, as by `| head`, it ends
quietly with 141.

## Input

The command is `tmp/main [options] MAPPINGS [TRACE]`, and reads standard input if there's no TRACE.
Addresses are hexadecimal, with or without `0x`, and `#` starts a comment. Either file may have
CR LF line ends, and may start with a UTF-8 byte-order mark. A carriage return alone doesn't end a
line. Anything after one on its line but spaces, tabs and more carriage returns is a mistake, even
in a comment, and comes ahead of any other mistake on that line.

    #     from     to          length page permissions
    guest 0x400000 0x200000    64K    4K   r-x   # guest-virtual to guest-physical
    host  0x0      0x100000000 1G     2M   rwx   # guest-physical to host-physical
    tables 0x100000                              # optional
    move  0x600000                               # any number of these
    move  0x800000 to 0xc00000                   # and of these

- A page is `4K`, `2M` or `1G`, and both addresses and the length are multiples of it. A length
  looks like `8192`, `0x2000`, `8K`, `2M`, `1G` or `1T`. One layer's lines may come in any order,
  but can't map an address twice.
- Guest-virtual addresses are canonical 48-bit ones, in either half. Guest-physical addresses have
  48 bits, and host-physical ones 52.
- The guest's tables go in the lowest guest-physical pages that the host maps as readable, from the
  `tables` address up. The host has to map enough of those.

A trace has one access on each line: `r`, `w` or `x`, and a guest-virtual address.

### Moves

A region is an aligned 2M of guest-virtual addresses. A `move` line moves the one that starts at
ADDRESS, before the trace runs. Its two forms may be mixed, in any order.
- A plain `move ADDRESS` takes fresh memory. The region becomes one 2M guest page over one new 2M
  host page, each with the permissions that its layer gave before. The host's old mappings stay.
- `move ADDRESS to TARGET` changes only the guest. The region becomes one 2M guest page that leads
  to TARGET, with the guest permissions that it had. TARGET is a guest-physical address below 2^48,
  and a multiple of 2M.

Plain moves, lowest region first, take consecutive 2M pages of guest-physical and of host-physical
memory. In each, those start at the first multiple of 2M at or past the end of all that the `guest`
and `host` lines and the TARGETs name. If they'd pass either address limit, there's `no room`, which
is a mistake. The mappings also have to be valid without their moves, which includes `--max-tables`.

In either form, it's a mistake to give an unaligned address, to repeat a region, or to name one that
can't be moved. That's judged on the mappings without their moves, and the reason is the first of
these that applies:

| Reason | What it means |
|-|-|
| `not mapped` | Either layer leaves some of the region unmapped. |
| `mixed permissions` | Its permissions differ within either layer. |
| `already large` | Both layers map it with pages of 2M or 1G. |
| `in a 1G page` | Its guest page is 1G. |
| `shared` | Two guest-virtual addresses, one or both in it, lead to the same host-physical address. |

No move may change an access's fate, or which addresses share memory. So a TARGET is a mistake for
the first of these reasons that applies:

| Reason | What it means |
|-|-|
| `not mapped by the host` | The host leaves some of its 2M unmapped, and the guest allows some kind of access to the region. |
| `different host permissions` | Of the accesses that the guest allows, the host would refuse one that it allowed before, or allow one that it refused. |
| `shared` | Once all the moves are made, an address of the region would share memory with another. |

A region may go to its own memory, or to memory that another moved region has left.

Of several moves that can't be made, the earliest line is reported. A line that can't be read, or a
bad `guest` or `host` line, comes ahead of them all, wherever it stands. A shared TARGET
is judged last. It's blamed on the earliest `to` line whose region would share memory within
itself, with an unmoved address, or with a region that an earlier line moves. Whenever the last
applies, the message ends `shared with line N`, for the earliest such line.

## What it tries

Each shortcut is a direct-mapped store with N slots for each level. N is a power of two up to 65536,
or 0 to turn it off. The report tries none, each alone, all but each, and all.

| Option | Default | It remembers | A hit skips |
|-|-|-|-|
| `--tlb N` | 64 | a guest-virtual page's host-physical page | the whole walk |
| `--guest-walk N` | 16 | where a lower guest table is in host memory | the guest levels above it, and the host walks for them and for it |
| `--nested-tlb N` | 16 | a guest-physical page's host-physical page | one host walk |
| `--host-walk N` | 16 | where a lower host table is | the host levels above it |

For page sizes, it maps the same addresses to the same places with pages of up to 4K, 2M and 1G in
each layer. Where alignment or permissions rule out a large page, smaller ones are used. A size is
listed as not tried if the host has no room for the guest's tables, or if a layer would need more
than `--max-tables` tables (262144 by default).

## Speed

Memory doesn't grow with the number of accesses, though each line is held whole. On four cores with
AVX-512, the whole report for a file of 20 million accesses takes about 0.4 seconds, and about 0.6
without AVX-512. It needs 10 MB for the database example, and 23 MB for the million mappings of
`examples/make_scattered.py`. Layers that come near the default `--max-tables` can take 2.5 GB, and
ten seconds to set up.

A plan for a million scattered pages and 20 million accesses takes about 3 seconds and 120 MB, or
some 15 seconds if the accesses are spread over hundreds of gigabytes. Its first pass is on one
core. A report on a million mappings with a thousand moves, of either form, takes half a second
longer than without, and that same memory.

`--each` makes every walk in full, one read after another. The report counts the same reads, but
shares the work among its 28 combinations:
- Mappings never change, so the host's walks for the guest's tables are made once for each region of
  guest addresses (`machine.stet`). Tables for other page sizes are numbered, but not built.
- Each access is walked through the tables once (`walks.stet`). That gives a mark for each read that
  each combination would make (`classes.stet`).
- The combinations lie side by side in the lanes of a vector. Each store is tried in all lanes at
  once, and a hit clears the marks of the reads that it skips (`study.stet`).
- Pieces of the trace pass through those stages in order, on several cores (`relay.stet`).

## What's proved, checked and tested

In short, it's proved that each access gets the right result, that no move changes which accesses
succeed, and that the counts add up. The exact numbers of reads in the report, and the total that a
plan promises, are only tested.

### Proved

These hold for any mappings, any trace and any sizes of stores, within the limits that the next
section gives.

The translation (`mappings.stet`, `targets.stet`):
- An access succeeds exactly when both layers allow it, and its result is the guest translation
  followed by the host's.
- A fault names a layer that refuses the access, with the right reason. It names the host only if
  the guest allowed the access.
- The mappings that are accepted consist of whole, aligned pages, and none maps an address twice.
- The tables lead each address to just the place and permissions that the mappings give it, and lead
  nowhere if it isn't mapped. That goes for the report's (`tree.stet`) and for those of `--each`
  (`tables.stet`).
- The guest's tables only go in pages that the host lets it read.

With `--each` (`walker.stet`):
- Each walk gives that result, whatever the shortcuts, and whatever accesses came before it.
- With no shortcuts, it counts exactly the reads of a full walk, down to the page size that the
  mappings give. No shortcut adds to the count at any level.

In the report (`study.stet`):
- Each access is counted once, and as the right one of these: a success with its two page sizes, a
  guest fault or a host fault.
- Each page size that's tried keeps every mapped address's target and permissions.
- No row of a table or a ranking counts more reads with shortcuts than without.
- No count wraps around, however long the trace is.
- The reads by level add up to the total, and so do those by page size. The shortcut ranking's rows
  for none and for all are those same totals. If every store is off, it's only tested that the
  totals with and without shortcuts are equal.
- The rounded reads per access by level add up to the rounded total, and each is within 0.001 of
  exact. So two equal counts may be shown 0.001 apart, even with and without shortcuts.
- A store starts empty, and a lookup never mistakes one page or table entry for another.
- On several cores, each stage of the work takes the pieces of the trace one at a time, in turn
  (`relay.stet`).

Moves and plans (`moves.stet`, `regions.stet`, `sharing.stet`, `plan.stet`):
- A move of either form never changes whether an access succeeds, which layer refuses it and why, or
  which guest-virtual addresses share memory.
- A plain move's region ends up as a 2M guest page over a 2M host page, within the address limits.
  One with `to` ends up as a 2M guest page that leads to TARGET, with the permissions that it had.
- The host's mappings all stay as they were. It gains one for each plain move, and none for a move
  with `to`.
- A region never counts as movable if it's `not mapped`, has `mixed permissions`, is `in a 1G page`
  or is `shared`. The fifth reason, `already large`, is only tested.
- A plan's rows add up to its total, in accesses and in reads.
- A plan lists the N movable regions with the most reads, or all if there are fewer. They come
  costliest first, and a tie goes to the lower address. Finding those regions in the trace, and
  counting their reads, is only tested.

The inputs (`trace.stet`, `mapping_file.stet`):
- Given a line that has text after a carriage return, each input's plain reader refuses it. It's
  only tested that every such line reaches that reader, in a small input or a large one, and which
  message and line number it's given.

### Where the proofs stop

- Carriage returns apart, they start from the mappings and accesses that were read, and end at the
  numbers that are to be printed.
- They're about calls that return. It isn't proved that the program never stops with an internal
  error, nor that it accepts every valid mapping file.
- The report's rules for a whole trace are proved for one core (`Study.run_piece`). That several
  cores give the same report is only tested.
- They don't say how many reads a shortcut saves, only that it adds none. Code that counted too few
  reads with shortcuts would pass them, and so would a store that never hit.
- They cover the report's stores one lookup at a time. It's only tested that the right lookups are
  made, that a store has enough bits for the machine's addresses, and that each hit is counted.
- They don't say that a harmless move is accepted. Code that refused every move would pass them.
- It's only tested that a move leaves the page sizes of the guest's other addresses alone.

### Checked at run time

If one of these failed, the program would stop instead of printing a wrong answer.
- With `--each`, every walk's result is still compared with the translation.
- The report has to have counted as many accesses as its cores read.
- A plan's total has to be the report's total with shortcuts, which is counted alongside it.
- At most 65,535 accesses are counted at a time, which the proof that no count wraps relies on.

### Only tested

- How many reads the report counts, with and without shortcuts, and under which level and page size.
  On generated mappings and traces, each of its combinations has to agree with `--each`, which in
  turn is compared with a slow model that builds no tables. `test/machines.py` compares the built
  program's report with its `--each` on 24 made-up machines.
- How many tables there are, which page each of the guest's goes in, and that resizing uses the
  largest pages that fit.
- That the cores don't change the counts. Their work is run in many orders, on fixed and generated
  traces.
- That every region which can be moved is accepted, which reason the others get, just where the
  fresh pages lie, and which row of a plan each access and its reads go in. These are compared with
  the slow model.
- That no harmless TARGET is refused, which is compared with the slow model page by page. Which
  reason a harmful one gets is tested on examples.
- Which of several mistakes is reported. Every order of three lines of 16 kinds is tried. Which
  lines a shared TARGET's message names is compared with the slow model.
- That a plan keeps its promise. The figure comes from appending its moves to the mappings and
  running the report. Tests append whole plans as printed, one after another, also to mappings that
  have moves with `to` or no last line feed. `test/plans.py` does so with a million mappings, and
  with up to 20 million accesses.
- Reading the two inputs, cutting the trace into pieces, and printing, including that the printed
  columns add up and the rankings are in order. The quick readers for large inputs are compared
  with the plain ones.
- That an input which is replaced by a rename is read as all old or all new. The rename is tried
  before each file operation of a run.
