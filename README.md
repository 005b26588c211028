# nestwalk

nestwalk shows what address translation costs inside a virtual machine, and what would make it
cheaper. It's for engineers who choose page sizes, or the sizes of a processor's translation caches.

Every address in a virtual machine is translated twice. The guest's page tables lead from a
guest-virtual address to a guest-physical one, and the host's lead from there to host-physical
memory. Even the guest's own tables have to be found through the host's. So the *walk* through the
tables for one access can take 24 memory reads.

Two things cut that cost. Larger pages end a walk sooner. A *shortcut*, such as a TLB, is a small
store that remembers part of an earlier walk, so that a later one can skip those reads. You give
nestwalk both layers' mappings and a trace of accesses. It builds the tables in simulated memory,
counts the reads, and ranks the page sizes and the shortcuts by how many they remove.

## Running it

These commands build the program, make up a million accesses for a database in a 4 GB virtual
machine, and print the end of the report on them:

    $ stet build
    $ python3 examples/make_trace.py 1000000 > tmp/trace
    $ tmp/main examples/database.map tmp/trace | tail -n 23
    Shortcuts, best first                                      reads  per access  removed
      tlb 64, guest-walk 16, nested-tlb 16, host-walk 16   2,252,118       2.252    90.5%
      tlb 64, guest-walk 16, host-walk 16                  2,286,664       2.287    90.3%
      guest-walk 16, nested-tlb 16, host-walk 16           2,960,860       2.961    87.5%
      tlb 64, nested-tlb 16, host-walk 16                  3,912,237       3.912    83.4%
      tlb 64, guest-walk 16, nested-tlb 16                 4,688,166       4.688    80.1%
      guest-walk 16                                        7,132,848       7.133    69.8%
      host-walk 16                                         9,531,550       9.532    59.6%
      nested-tlb 16                                       11,582,120      11.582    50.9%
      tlb 64                                              13,675,472      13.675    42.0%
      none                                                23,597,392      23.597     0.0%

    Reads per access, best pages first  tables  no shortcuts  removed  with shortcuts  removed
      guest up to 1G, host up to 1G         12        10.101    57.2%           0.302    86.6%
      guest up to 2M, host up to 1G         14        11.599    50.8%           0.531    76.4%
      guest up to 1G, host up to 2M         15        13.602    42.4%           0.676    70.0%
      guest up to 4K, host up to 1G      1,048        14.149    40.0%           1.197    46.9%
      guest up to 2M, host up to 2M         17        15.600    33.9%           0.731    67.5%
      guest up to 1G, host up to 4K      2,063        17.252    26.9%           1.566    30.5%
      guest up to 4K, host up to 2M      1,051        18.999    19.5%           1.549    31.2%
      guest up to 2M, host up to 4K      2,065        19.750    16.3%           1.842    18.2%
      as given                           2,066        23.597     0.0%           2.252     0.0%
      guest up to 4K, host up to 4K      3,099        23.999    -1.7%           2.570   -14.1%

As given, an access takes 23.597 reads, and all four shortcuts together bring that down to 2.252.
Pages of up to 1G in both layers would remove 86.6% of what's left. The start of the report, which
`tail` leaves out here, counts the faults, and sorts the reads by table level and by page size.

Options set the sizes of the shortcuts. Each is a direct-mapped store with N slots for each level of
table. N is a power of two up to 65536, or 0 to turn it off. The report tries none of them, each
alone, all but each, and all.

| Option | Default | It remembers | A hit skips |
|-|-|-|-|
| `--tlb N` | 64 | a guest-virtual page's host-physical page | the whole walk |
| `--guest-walk N` | 16 | where a lower guest table is in host memory | the guest levels above it, and the host walks for them and for it |
| `--nested-tlb N` | 16 | a guest-physical page's host-physical page | one host walk |
| `--host-walk N` | 16 | where a lower host table is | the host levels above it |

`--each` lists every access in place of the report:

    $ printf 'x 400123\nx 400456\nw 400000\nw 7f007fe00000\n' | tmp/main examples/database.map --each
    x 0x400123 -> 0x101000123 (13 reads)
    x 0x400456 -> 0x101000456 (0 reads)
    w 0x400000 -> guest fault: not allowed (1 read)
    w 0x7f007fe00000 -> host fault: not allowed at 0xbfe00000 (12 reads)

`--plan N` says where to spend N large pages. It prints `move` lines that you can append to the
mappings. Each moves one *region*, which is an aligned 2M of guest-virtual addresses, into a 2M page
in both layers.

    $ tmp/main --plan 3 examples/database.map tmp/trace
    move 0x400000  # 267,377 accesses, 379,976 reads
    move 0x600000  # 32,564 accesses, 117,141 reads
    move 0xffffffff80200000  # 6,351 accesses, 18,783 reads
    # not chosen: 543,589 accesses, 1,629,448 reads
    # not mapped: 150,119 accesses, 106,770 reads
    # total: 1,000,000 accesses, 2,252,118 reads
    # after the moves: 1,647,025 reads, 26.9% removed

## How far to trust it

It's proved that each access gets the guest translation followed by the host's, with any shortcuts,
and that a fault names the layer responsible. It's also proved that the reads add up to their total,
that no shortcut adds a read, and that no move changes which accesses succeed or share memory.

The exact numbers of reads in the report, and the total that a plan promises, are only tested. So is
nearly all the code that reads the inputs and prints. The last section has the details.

## The exact rules

The command is `tmp/main [options] MAPPINGS [TRACE]`, and it reads standard input if there's no
TRACE. It exits with 1 for a mistake in an input, with 2 for a wrong option or a file that can't be
read or written, and otherwise with 0. If the output of `--each` is closed early, as by `| head`, it
ends quietly with 141.

Neither input may be overwritten during any run. The command may not notice, and its figures may
then mix the old contents with the new. Replacing an input by a rename is safe.

### Input

Addresses are hexadecimal, with or without `0x`, and `#` starts a comment. Either file may have
CR LF line ends, and may start with a UTF-8 byte-order mark. A carriage return alone doesn't end a
line. Anything after one on its line but spaces, tabs and more carriage returns is a mistake, even
in a comment, and comes ahead of any other mistake on that line.

    #     from     to          length page permissions
    guest 0x400000 0x200000    64K    4K   r-x   # guest-virtual to guest-physical
    host  0x0      0x100000000 1G     2M   rwx   # guest-physical to host-physical
    tables 0x100000                              # optional
    move  0x600000                               # any number of these
    move  0x800000 to 0xc00000                   # and of these

- Both layers have x86-64's tables, with four levels of 512 entries.
- A page is `4K`, `2M` or `1G`, and both addresses and the length are multiples of it. A length
  looks like `8192`, `0x2000`, `8K`, `2M`, `1G` or `1T`. One layer's lines may come in any order,
  but can't map an address twice.
- Guest-virtual addresses are canonical 48-bit ones, in either half. Guest-physical addresses have
  48 bits, and host-physical ones 52.
- The guest's tables go in the lowest guest-physical pages that the host maps as readable, from the
  `tables` address up. The host has to map enough of those.

A trace has one access on each line: `r`, `w` or `x`, and a guest-virtual address.

### Page sizes

The report maps the same addresses to the same places with pages of up to 4K, 2M and 1G in each
layer. Where alignment or permissions rule out a large page, smaller ones are used. A size is listed
as not tried if the host has no room for the guest's tables, or if a layer would need more than
`--max-tables` tables (262144 by default).

### Moves

A `move` line moves the region that starts at ADDRESS, before the trace runs. Its two forms may be
mixed, in any order.
- A plain `move ADDRESS` takes fresh memory. The region becomes one 2M guest page over one new 2M
  host page, each with the permissions that its layer gave before. The host's old mappings stay.
- `move ADDRESS to TARGET` changes only the guest. The region becomes one 2M guest page that leads
  to TARGET, with the guest permissions that it had. TARGET is a guest-physical address below 2^48,
  and a multiple of 2M.

Plain moves, lowest region first, take consecutive 2M pages of guest-physical and of host-physical
memory. In each, those start at the first multiple of 2M at or past the end of all that the `guest`
and `host` lines and the TARGETs name. If they'd pass either address limit, there's `no room`, which
is a mistake. The mappings also have to be valid without their moves, which includes `--max-tables`.

In either form, it's a mistake to give an unaligned address, to repeat a region, or to name one that
can't be moved. That's judged on the mappings without their moves, and the reason is the first of
these that applies:

| Reason | What it means |
|-|-|
| `not mapped` | Either layer leaves some of the region unmapped. |
| `mixed permissions` | Its permissions differ within either layer. |
| `already large` | Both layers map it with pages of 2M or 1G. |
| `in a 1G page` | Its guest page is 1G. |
| `shared` | Two guest-virtual addresses, one or both in it, lead to the same host-physical address. |

No move may change an access's fate, or which addresses share memory. So a TARGET is a mistake for
the first of these reasons that applies:

| Reason | What it means |
|-|-|
| `not mapped by the host` | The host leaves some of its 2M unmapped, and the guest allows some kind of access to the region. |
| `different host permissions` | Of the accesses that the guest allows, the host would refuse one that it allowed before, or allow one that it refused. |
| `shared` | Once all the moves are made, an address of the region would share memory with another. |

A region may go to its own memory, or to memory that another moved region has left.

Of several moves that can't be made, the earliest line is reported. A line that can't be read, or a
bad `guest` or `host` line, comes ahead of them all, wherever it stands. A shared TARGET
is judged last. It's blamed on the earliest `to` line whose region would share memory within
itself, with an unmoved address, or with a region that an earlier line moves. Whenever the last
applies, the message ends `shared with line N`, for the earliest such line.

### Plans

Of the regions that the trace touches and that can be moved, a plan chooses the N with the most
reads, with the shortcuts as the options set them. Ties go to the lower address. It suggests only
plain moves. It starts from any moves that the mappings have, and counts their regions as
`already large`.

If you append a plan to the mappings just as it's printed, the report's total with shortcuts is
exactly the reads after the moves. If the mappings don't end in a line feed, the plan starts with an
empty line. A plan reads the trace twice, so TRACE has to be an ordinary file. It can't be used with
`--each`.

**A plan can add reads,** as it does over 1G host pages. A moved region has a 2M host page of its
own, so a shortcut that remembers the 1G page no longer helps it. Such a plan is still printed, and
its last line shows a negative share removed.

**If a guest maps all its memory a second time,** as Linux's direct map does, its regions are
`shared`. A plan then has nothing to move until you leave that line out of the mappings.

## Speed

Memory doesn't grow with the number of accesses, though each line is held whole. On four cores with
AVX-512, the whole report for a file of 20 million accesses takes about 0.4 seconds, and about 0.6
without AVX-512. It needs 10 MB for the database example, and 23 MB for the million mappings of
`examples/make_scattered.py`.

Layers that come near the default `--max-tables` cost far more. With `guest 0 0 127T 2M rw`,
`guest ffff800000000000 0 127T 2M rw` and `host 0 0 255T 2M rwx`, setting up took 3.3 GB and 15
seconds.

A plan for a million scattered pages and 20 million accesses takes about 3 seconds and 120 MB, or
some 15 seconds if the accesses are spread over hundreds of gigabytes. Its first pass is on one
core. A report on a million mappings with a thousand moves, of either form, takes half a second
longer than without, and that same memory.

## What's proved, checked and tested

### Proved

These hold for any mappings, any trace and any sizes of stores, within the limits that the next
section gives.

The translation (`mappings.stet`, `destinations.stet`):
- An access succeeds exactly when both layers allow it, and its result is the guest translation
  followed by the host's.
- A fault names a layer that refuses the access, with the right reason. It names the host only if
  the guest allowed the access.
- The mappings that are accepted consist of whole, aligned pages, and none maps an address twice.
- The tables lead each address to just the place and permissions that the mappings give it, and lead
  nowhere if it isn't mapped. That goes for the report's (`tree.stet`) and for those of `--each`
  (`tables.stet`).
- The guest's tables only go in pages that the host lets it read.

With `--each` (`walker.stet`):
- Each walk gives that result, whatever the shortcuts, and whatever accesses came before it.
- With no shortcuts, it counts exactly the reads of a full walk, down to the page size that the
  mappings give. No shortcut adds to the count at any level.

In the report (`study.stet`):
- Each access is counted once, and as the right one of these: a success with its two page sizes, a
  guest fault or a host fault.
- Each page size that's tried keeps every mapped address's target and permissions.
- No row of a table or a ranking counts more reads with shortcuts than without.
- No count wraps around, however long the trace is.
- The reads by level add up to the total, and so do those by page size. The shortcut ranking's rows
  for none and for all are those same totals. If every store is off, it's only tested that the
  totals with and without shortcuts are equal.
- The rounded reads per access by level add up to the rounded total, and each is within 0.001 of
  exact. So two equal counts may be shown 0.001 apart, even with and without shortcuts.
- A store starts empty, and a lookup never mistakes one page or table entry for another.
- On several cores, each stage of the work takes the pieces of the trace one at a time, in turn
  (`relay.stet`).

Moves and plans (`moves.stet`, `judging.stet`, `regions.stet`, `sharing.stet`, `plan.stet`):
- A move of either form never changes whether an access succeeds, which layer refuses it and why, or
  which guest-virtual addresses share memory.
- A plain move's region ends up as a 2M guest page over a 2M host page, within the address limits.
  One with `to` ends up as a 2M guest page that leads to its own line's TARGET, with the
  permissions that it had.
- The host's mappings all stay as they were. It gains one for each plain move, and none for a move
  with `to`.
- A region never counts as movable if it's `not mapped`, has `mixed permissions`, is `in a 1G page`
  or is `shared`. The fifth reason, `already large`, is only tested.
- A plan's rows add up to its total, in accesses and in reads.
- A plan lists the N movable regions with the most reads, or all if there are fewer. They come
  costliest first, and a tie goes to the lower address. Finding those regions in the trace, and
  counting their reads, is only tested.

The inputs (`trace.stet`, `mapping_file.stet`):
- Given a line that has text after a carriage return, each input's plain reader refuses it. It's
  only tested that every such line reaches that reader, in a small input or a large one, and which
  message and line number it's given.

### Where the proofs stop

- Carriage returns apart, they start from the mappings and accesses that were read, and end at the
  numbers that are to be printed.
- They're about calls that return. It isn't proved that the program never stops with an internal
  error, nor that it accepts every valid mapping file.
- The report's rules for a whole trace are proved for one core (`Study.run_piece`). That several
  cores give the same report is only tested.
- They don't say how many reads a shortcut saves, only that it adds none. Code that counted too few
  reads with shortcuts would pass them, and so would a store that never hit.
- They cover the report's stores one lookup at a time. It's only tested that the right lookups are
  made, that a store has enough bits for the machine's addresses, and that each hit is counted.
- They don't say that a harmless move is accepted. Code that refused every move would pass them.
- It's only tested that a move leaves the page sizes of the guest's other addresses alone.

### Checked at run time

If one of these failed, the program would stop instead of printing a wrong answer.
- With `--each`, every walk's result is still compared with the translation.
- The report has to have counted as many accesses as its cores read.
- A plan's total has to be the report's total with shortcuts, which is counted alongside it.
- At most 65,535 accesses are counted at a time, which the proof that no count wraps relies on.

### Only tested

- How many reads the report counts, with and without shortcuts, and under which level and page size.
  On generated mappings and traces, each of its combinations has to agree with `--each`, which in
  turn is compared with a slow model that builds no tables. `test/machines.py` compares the built
  program's report with its `--each` on 24 made-up machines.
- How many tables there are, which page each of the guest's goes in, and that resizing uses the
  largest pages that fit.
- That the cores don't change the counts. Their work is run in many orders, on fixed and generated
  traces.
- That every region which can be moved is accepted, which reason the others get, just where the
  fresh pages lie, and which row of a plan each access and its reads go in. These are compared with
  the slow model.
- That no harmless TARGET is refused, which is compared with the slow model page by page. Which
  reason a harmful one gets is tested on examples.
- Which of several mistakes is reported. Every order of three lines of 16 kinds is tried. Which
  lines a shared TARGET's message names is compared with the slow model.
- That a plan keeps its promise. The figure comes from appending its moves to the mappings and
  running the report. Tests append whole plans as printed, one after another, also to mappings that
  have moves with `to` or no last line feed. `test/plans.py` does so with a million mappings, and
  with up to 20 million accesses.
- Reading the two inputs, cutting the trace into pieces, and printing, including that the printed
  columns add up and the rankings are in order. The quick readers for large inputs are compared
  with the plain ones.
- That an input which is replaced by a rename is read as all old or all new. The rename is tried
  before each file operation of a run.
- How much memory a plan needs. `test/memory.py` holds a million scattered pages to 120 MB. On three
  shapes of mappings, with and without moves, it also checks that no command holds their text twice,
  and that a plan needs about as much as the larger of its two passes would alone.
