# Notes

## Open questions about the spec
None.

## Rules that must always hold
1. Every result is the guest translation followed by the host translation.
2. No shortcut and no choice of page size ever changes a result.
3. An access succeeds only if both layers allow it.
4. A fault names the layer responsible.
5. The reads listed by level add up to the total, and so do those listed by page size.
6. The reads that are counted are the ones that a full walk makes, and a shortcut never adds any.
7. A move, in either form, never changes whether an access succeeds, which layer refuses it and why,
   or which guest-virtual addresses share memory.
8. A plan's rows add up to its total, which is the report's total with shortcuts.
9. With a plan's bytes appended to the mappings just as printed, the report's total with shortcuts is
   exactly what the plan promised.
10. A move with `to` adds no host mapping, and changes none.
11. Text after a carriage return is never silently skipped, however large the input, from a file or
    a pipe.
12. Of several bad moves, the earliest is reported, in the sense that README.md gives.

## Other rules
- Both layers have x86-64's shape: four levels of 512 entries, with pages of 4K, 2M and 1G.
- Mappings that leave the guest's tables no readable room are refused before any access is tried, so
  a walk never faults on its way to a guest table.
- A line's length has no limit.
- If both layers would refuse an access, the fault is the guest's, since it translates first.
- A fault is a result, so it doesn't change the exit code, and its reads count like any others.
- A guest-virtual address that isn't canonical is a guest fault, and costs no reads.
- Only table entries count as reads. The access itself doesn't, and no accessed or dirty bit is set.
- Each permission stands alone, so a page may be writable or executable without being readable.
- Mappings never change during a trace, and a write changes no memory. So the guest's tables may
  share a page with data, and no store is ever flushed.
- The guest's tables are laid out in the order that rising addresses first need them. They skip any
  page whose host frame already holds one. A `tables` address that the host doesn't map as readable
  is refused.
- The host's tables lie from 2^52 up, where no mapping can reach them.
- Stores start empty. A slot is picked by the low bits of the address's prefix at that level.
- The TLB keeps only accesses that succeeded, at the smaller of the two page sizes. An access that
  its entry doesn't allow is walked again. The other stores keep what a faulting walk found.
- Page sizes are ranked by their reads without shortcuts, and then by those with them.
- A percentage that rounds to zero is `0.0%`, with no sign.
- Rankings keep ties in a fixed order: fewer shortcuts first, and the given or smaller pages first.
- A trace file is read as far as the size that it had when it was opened. If it's cut short
  meanwhile, it counts as a file that can't be read.
- With `--each`, a bad trace line ends the list early. Without it, no report is printed.
- An address that isn't canonical is in a region that's `not mapped`, for a move and in a plan.
- Only guest-virtual addresses make a region `shared`. A host mapping that no guest line leads to
  doesn't, and nor does a guest table that lies in the region's memory.
- A move's own line is checked in this order: its address's alignment, its TARGET's alignment and
  limit, whether it repeats a region, and then README.md's reasons.
- A malformed, unaligned or second `tables` line counts as a line that can't be read. So does a move
  whose TARGET isn't a 64-bit number, though if its address is unaligned too, the message says that.
- A lack of room for the guest's tables or for fresh pages, or too many tables without the moves,
  comes after the moves that can't be made, but ahead of a shared TARGET.
- A TARGET may hold the guest's tables.
- A plan is printed even if its moves add reads. If they'd have no room, or would take the host over
  `--max-tables`, the command exits with 1 and doesn't try fewer.
- A plan for a trace with no accesses has no rows but its total and `# nothing to move`.
- `--plan` reads its trace twice, both times as far as the size that it had when it was opened.
