# Notes

## Open questions about the spec
None.

## Rules that must always hold
1. Every result is the guest translation followed by the host translation, whatever the shortcuts
   and the page sizes.
2. An access succeeds only if both layers allow it, and a fault names the layer responsible. If both
   would refuse it, that's the guest, since it translates first.
3. The reads that are counted are the ones that a full walk makes, and a shortcut never adds any.
4. The reads listed by level add up to the total, and so do those listed by page size.
5. A move, in either form, never changes whether an access succeeds, which layer refuses it and why,
   or which guest-virtual addresses share memory. One with `to` adds and changes no host mapping.
6. A plan's rows add up to the report's total with shortcuts. With the plan's bytes appended to the
   mappings just as printed, that total is exactly what the plan promised.
7. Text after a carriage return is never silently skipped, however large the input, from a file or
   a pipe.
8. Of several bad moves, the earliest is reported, in the sense that README.md gives.
9. A plan holds just one copy of the mappings' text, with or without moves already in it.

## Other rules
Walks:
- Only table entries count as reads. The access itself doesn't, and no accessed or dirty bit is set.
- A fault is a result, so it doesn't change the exit code, and its reads count like any others.
- A guest-virtual address that isn't canonical is a guest fault, and costs no reads. For a move and
  in a plan, its region is `not mapped`.
- Each permission stands alone, so a page may be writable or executable without being readable.
- Mappings never change during a trace, and a write changes no memory. So the guest's tables may
  share a page with data, even in a TARGET, and no store is ever flushed.
- Stores start empty. A slot is picked by the low bits of the address's prefix at that level.
- The TLB keeps only accesses that succeeded, at the smaller of the two page sizes. An access that
  its entry doesn't allow is walked again. The other stores keep what a faulting walk found.

Tables:
- The guest's tables are laid out in the order that rising addresses first need them, and skip any
  page whose host frame already holds one. The host's lie from 2^52 up, where no mapping can reach.
- If the host doesn't map the `tables` address as readable, or the guest's tables have too little
  room, the mappings are refused before any access. So no walk faults on its way to a guest table.

Inputs:
- A line's length has no limit.
- A trace file is read as far as the size that it had when it was opened, both times for a plan. If
  it's cut short meanwhile, it counts as a file that can't be read.
- With `--each`, a bad trace line ends the list early. Without it, no report is printed.

Moves:
- Only guest-virtual addresses make a region `shared`. A host mapping that no guest line leads to
  doesn't, and nor does a guest table that lies in the region's memory.
- A move's line is checked in this order: its address's alignment, its TARGET's alignment and limit,
  whether it repeats a region, and then README.md's reasons.
- A malformed, unaligned or second `tables` line counts as a line that can't be read. So does a move
  whose TARGET isn't a 64-bit number, though if its address is unaligned too, the message says that.
- A lack of room for the guest's tables or for fresh pages, or too many tables without the moves,
  comes after the moves that can't be made, but ahead of a shared TARGET.

Reports and plans:
- Page sizes are ranked by their reads without shortcuts, and then by those with them. In a tie,
  fewer shortcuts come first, and so do the given pages and then the smaller ones.
- A percentage that rounds to zero is `0.0%`, with no sign.
- If a plan's moves would have no room, or would take the host over `--max-tables`, the command
  exits with 1 and doesn't try fewer.
- A plan for a trace with no accesses has no rows but its total and `# nothing to move`.
